// Telling whether a disk is there, or is away because its drive is unplugged. The server puts a
// marker in a disk's folder before its first blob, so an empty mount point isn't taken for it.
import error
import tasks
import ./drives
import ./state { State, database }
import ./volumes

// The disks that were away when they were last looked for.
pub locked port Away = AwayDisks { note, has }

pub type AwayDisks { names: Set<Text> = Set() }

pub fn AwayDisks.new() -> AwayDisks { AwayDisks {} }

// Returns true if this is news.
pub fn AwayDisks.note(edit self, disk: Str, is_away: Bool) -> Bool {
  if @names.has(disk) == is_away { return false }
  if is_away { _ = @names.add(disk) } else { _ = @names.swap_remove(disk) }
  true
}

pub fn AwayDisks.has(self, disk: Str) -> Bool { @names.has(disk) }

pub type Presence = there | away

// Looks for a disk, which has to be running, and tells the log and the chores if it has gone away
// or come back. If the folder is the disk's own but has no marker, this makes one, and makes a new
// disk's folder too.
pub fn look_for(disk: Str) -> Presence {
  claim if succeeds and result is :there {
    volumes.has_marker(disk) returned true or volumes.mark(disk) returned _
  }

  find_or_make_marker(disk) catch e {
    if tasks.is_canceled() { fail error.stopped("the look for a disk was canceled") }
    if Away.note(disk, true) { Log.line("disk {disk} is away: {e}") }
    return :away
  }

  if Away.note(disk, false) { Log.line("disk {disk} is back") }
  :there
}

// What the saved records say of a disk, which decides how its folder is known without a marker.
type Past = unused | marked | filled_before_markers

fn past_of(state: State, disk: Str) -> Past {
  if state.disk(disk).is_marked { return :marked }
  if state.count_blobs_on(disk) == 0 { :unused } else { :filled_before_markers }
}

// Fails unless the folder is the disk's own.
fn find_or_make_marker(disk: Str) {
  // This comes first, or another upload could make the disk look used after its marker was missed.
  state = database.state()
  past = past_of(state, disk)

  // An unused disk's marker is made even if it's there, since it may not be durable yet.
  if past is not :unused and volumes.has_marker(disk) { return }
  is_own_folder = match past {
    :unused => true
    :marked => has_every_blob(state, disk, volumes.list(disk))
    :filled_before_markers =>
      has_first_blob(state, disk) or has_any_blob(state, disk, volumes.list(disk))
  }

  if not is_own_folder {
    fail error.other("its folder has no {volumes.marker_name(disk)}, and doesn't have its files")
  }

  volumes.mark(disk)
}

// A disk that has lost its marker needs all of its blobs, or a few strays in a mount point could be
// taken for it. If it has no blobs, nothing tells it from an empty mount point.
fn has_every_blob(state: State, disk: Str, names: [Text]) -> Bool {
  found = names.count(name => is_blob_on(state, disk, name))
  found > 0 and found == state.count_blobs_on(disk)
}

// One blob is enough for a disk that never had a marker to lose.
fn has_any_blob(state: State, disk: Str, names: [Text]) -> Bool {
  names.any(name => is_blob_on(state, disk, name))
}

// This usually settles `has_any_blob` without a listing. Listing a million blobs would take more
// CPU time than a request has.
fn has_first_blob(state: State, disk: Str) -> Bool {
  first = state.blobs.all_with_key(it => it.holding, disk).limit(1).keys().first() else return false
  volumes.has_blob(disk, first)
}

fn is_blob_on(state: State, disk: Str, id: Str) -> Bool { state.blobs.get(id)?.disk == disk }

// Looking for a disk uses it, so the chores leave one that was away alone, until a download or an
// upload has found it. This touches no disk.
pub fn are_open_to_chores(disks: [Text]) -> Bool { not disks.any(disk => Away.has(disk)) }

// The chores do look for the awake disk, since it has no wake-up at which to be found again.
pub fn look_for_awake_disk_if_away() {
  awake = database.state().awake_disk()
  if Away.has(awake) and drives.may_go_on([awake]) { _ = look_for(awake) }
}

// Returns true if a chore's disks are all running and there.
pub fn are_ready(disks: [Text]) -> Bool {
  claim if succeeds and result {
    every disk in disks { look_for(disk) returned :there }
  }

  if not are_open_to_chores(disks) { return false }
  for disk in disks {
    if not drives.may_go_on(disks) { return false }
    if drives.while_running(disks, () => look_for(disk)) is :away { return false }
  }

  true
}
