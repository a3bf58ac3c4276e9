// Which disk an upload goes to.
import ./ledger
import ./power { Cause }
import ./state { ByteCount, State }

// With `needs_sweep`, the upload fits only once the disk's unwanted blobs are deleted.
pub data Choice { disk: Text, needs_sweep: Bool }

pub fn Choice.cause(self) -> Cause {
  if @needs_sweep { :cleanup } else { :upload }
}

// Prefers the awake disk, then one that's running, and only then one that has to be woken. Of
// those it takes the emptiest, which has the most room for the held uploads that will follow.
// Sweeping the disks in `swept` has been tried, and those in `away` are left out.
pub fn choose(
  state: State,
  size: ByteCount,
  now: Moment,
  swept: [Text],
  away: [Text] = [],
) -> Choice? {
  with_room = state.disks.all().to_list().filter(((name, disk)) => {
    unwanted = if swept.has(name) { 0 } else { state.blobs.sum_by(it => it.unwanted, name) }
    not away.has(name) and size <= ledger.free_space(disk) + unwanted
  })

  (name, disk) = try with_room.max_by(((_, disk)) => {
    (disk.drive is none, disk.is_running(now), ledger.free_space(disk))
  })

  Choice { disk: name, needs_sweep: size > ledger.free_space(disk) }
}
