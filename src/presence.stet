// Telling whether a disk is there, or is away because its drive is unplugged. The server puts a
// marker in a disk's folder before its first blob, so an empty mount point isn't taken for it.
import error
import tasks
import ./drives
import ./state { State, database }
import ./volumes

// The disks that were away when they were last looked for.
pub locked port Away = AwayDisks { note, has }

pub type AwayDisks { names: Set<Text> = Set() }

pub fn AwayDisks.new() -> AwayDisks { AwayDisks {} }

// Returns true if this is news.
pub fn AwayDisks.note(edit self, disk: Str, is_away: Bool) -> Bool {
  if @names.has(disk) == is_away { return false }
  if is_away { _ = @names.add(disk) } else { _ = @names.swap_remove(disk) }
  true
}

pub fn AwayDisks.has(self, disk: Str) -> Bool { @names.has(disk) }

// Looks for a disk, which has to be running. If it's there, its folder then has its marker.
pub fn is_there(disk: Str) -> Bool {
  claim if succeeds and result {
    volumes.has_marker(disk) returned true or volumes.mark(disk) returned _
  }

  recognize(disk) catch e {
    if tasks.is_canceled() { fail error.stopped("the look for a disk was canceled") }
    if Away.note(disk, true) { Log.line("disk {disk} is away: {e}") }
    return false
  }

  if Away.note(disk, false) { Log.line("disk {disk} is back") }
  true
}

// Fails unless the folder is the disk's own.
fn recognize(disk: Str) {
  // This comes first, or another upload could make the disk look used after its marker was missed.
  state = database.state()

  // A new disk's marker is made even if it's there, since it may not be durable yet.
  if not state.disk(disk).is_marked and state.count_blobs_on(disk) == 0 {
    return volumes.mark(disk)
  }

  if volumes.has_marker(disk) { return }
  if not has_first_old_blob(state, disk) and not has_its_blobs(state, disk, volumes.list(disk)) {
    fail error.other("its folder has no .disk-{disk}, and doesn't have its files")
  }

  volumes.mark(disk)
}

// This usually settles it for a disk that was filled before there were markers. Listing a million
// blobs would take more CPU time than a request has.
fn has_first_old_blob(state: State, disk: Str) -> Bool {
  if state.disk(disk).is_marked { return false }
  first = state.blobs.all_with_key(it => it.holding, disk).limit(1).keys().first() else return false
  volumes.has_blob(disk, first)
}

// One blob is enough for a disk that was filled before there were markers. Otherwise a few strays
// in a mount point could be taken for the disk.
fn has_its_blobs(state: State, disk: Str, names: [Text]) -> Bool {
  if not state.disk(disk).is_marked { return names.any(id => state.blobs.get(id)?.disk == disk) }
  0 < names.count(id => state.blobs.get(id)?.disk == disk) == state.count_blobs_on(disk)
}

// Returns true if a chore's disks are all running and there. Looking uses a disk, so a chore leaves
// one that was away alone, until a download or an upload has found it.
pub fn are_ready(disks: [Text]) -> Bool {
  claim if succeeds and result {
    every disk in disks { is_there(disk) returned true }
  }

  if disks.any(disk => Away.has(disk)) { return false }
  for disk in disks {
    if not drives.may_go_on(disks) { return false }
    if not drives.while_running(disks, () => is_there(disk)) { return false }
  }

  true
}
