// Uploads wait on the awake disk, and are passed on in a batch when another disk is running anyway.
import ./ledger
import ./state { Move, State }

pub const max_batch = 1000

// Returns the oldest held files, as many as bring the awake disk down to what it keeps. They go to
// a running disk of those `allowed`, and all to one as far as they fit, since files that came
// together are often read together.
pub fn next_batch(state: State, allowed: [Text], now: Moment, failed: Set<Text>) -> List<Move> {
  disks = state.disks.all().to_list()
  awake = state.awake_disk()
  var targets = disks
    .filter(((name, disk)) => name != awake and allowed.has(name) and disk.is_running(now))
    .map(((name, disk)) => Room { disk: name, free: ledger.free_space(disk) })
  targets.sort_by(room => -room.free)

  var batch = List<Move>()
  var excess = state.blobs.sum_by(it => it.holding, awake) - state.bytes_to_keep
  for row in state.blobs.all_by(it => it.holding_by_age).under(awake) {
    if excess <= 0 or targets.is_empty() or batch.size == max_batch { break }
    (id, blob) = (row.key(), row.value())
    if failed.has(id) { continue }
    edit target = targets.first_where(room => room.free >= blob.size) else continue
    target.free -= blob.size
    excess -= blob.size
    batch.push(Move { name: blob.file_name(), blob: id, to: target.disk })
  }

  batch
}

data Room { disk: Text, free: Int }
