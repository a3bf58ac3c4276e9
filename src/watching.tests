// Runs the server over a layer that notes each call to a disk's folder, and can slow those calls
// down. It doesn't look at the server's records, so a test can hold those against it.
import sim
import system { At, FileAccess, FileId, FolderAccess, OpenFile, OpenMode }
import tasks
import server/scenarios { wait }
import ./disks { Disks, small_disks }
import ./folders
import ./home
import ./main

// A test that runs a watched server says `with scenarios, Watcher = Notebook()`.
pub locked port Watcher = Notebook {
  note,
  touches_of,
  note_open,
  disk_of,
  set_delay,
  delay,
  hang_after,
  take_hang,
}

pub type Notebook {
  touches: Map<Text, List<Moment>> = Map(),
  open_files: List<(FileId, Text?)> = [],
  delays: Map<Call, Duration> = Map(),
  calls_until_hang: Int = -1,
}

pub fn Notebook.new() -> Notebook { Notebook {} }

pub fn Notebook.note(edit self, disk: Str, at: Moment) { @touches.get_or_insert(disk, []).push(at) }

pub fn Notebook.touches_of(self, disk: Str) -> List<Moment> { @touches.get(disk) else [] }

pub fn Notebook.note_open(edit self, file: FileId, disk: Text?) { @open_files.push((file, disk)) }

pub fn Notebook.disk_of(self, file: FileId) -> Text? {
  (try @open_files.last_where(((id, _)) => id == file)).1
}

pub type Call = read | sync | remove

// Each such call in a disk's folder takes this long from now on.
pub fn Notebook.set_delay(edit self, call: Call, delay: Duration) { @delays[call] = delay }

pub fn Notebook.delay(self, call: Call) -> Duration { @delays.get(call) else 0s }

// After this many more calls to the disks' folders, one blocks the core for `hang_seconds`.
pub fn Notebook.hang_after(edit self, calls: Int) { @calls_until_hang = calls }

pub fn Notebook.take_hang(edit self) -> Bool {
  replace(edit @calls_until_hang, @calls_until_hang - 1) == 0
}

const hang_seconds = 6

fn disk_in(path: Path) -> Text? { (try path.display().cut_text("disks/").1).cut('/').0 }

fn disk_at(at: At) -> Text? {
  match at {
    :path(path) | :in_parent(_, path) => disk_in(path)
    :below(folder, _) => Watcher.disk_of(folder)
  }
}

fn touch(disk: Text?) {
  name = disk else return
  Watcher.note(name, Clock.now())
  if not Watcher.take_hang() { return }

  // The disk that a call hangs on is busy all the while.
  for _ in 0..hang_seconds {
    Sim.delay(1000)
    Watcher.note(name, Clock.now())
  }
}

// The delay blocks the core, as a slow disk does.
fn touch_slowly(call: Call, disk: Text?) {
  touch(disk)
  if disk is not none and Watcher.delay(call) > 0s { Sim.delay(Watcher.delay(call).ms()) }
}

data WatchedDisk {}

WatchedDisk is Disk {
  fn open(self, at: At, mode: OpenMode, access: FileAccess) -> Disk.open {
    touch(disk_at(at))
    opened = Disk.open(at, mode, access)
    if opened is :ok(file) { Watcher.note_open(file.id(), disk_at(at)) }
    opened
  }

  fn read_at(self, file: OpenFile, at: Int, edit into: [u8]) -> Disk.read_at {
    touch_slowly(:read, Watcher.disk_of(file.id()))
    Disk.read_at(file, at, edit into)
  }

  fn read_at_yielding(self, file: OpenFile, at: Int, edit into: [u8]) -> Disk.read_at_yielding {
    touch_slowly(:read, Watcher.disk_of(file.id()))
    Disk.read_at_yielding(file, at, edit into)
  }

  fn write_at(self, file: OpenFile, at: Int, data: [u8]) -> Disk.write_at {
    touch(Watcher.disk_of(file.id()))
    Disk.write_at(file, at, data)
  }

  fn sync_yielding(self, file: OpenFile, whole: Bool) -> Disk.sync_yielding {
    disk = Watcher.disk_of(file.id())
    touch(disk)
    if disk is not none and Watcher.delay(:sync) > 0s { _ = tasks.sleep(Watcher.delay(:sync)) }
    Disk.sync_yielding(file, whole)
  }

  forward open_like,
    open_to_change,
    open_above,
    save_target,
    draft,
    draft_in_turn,
    draft_like,
    create_to_replace,
    publish,
    copy_range,
    sync,
    resize,
    reserve,
    truncate_and_reopen,
    size,
    stat_file,
    lock,
    is_locked,
    sync_parent,
    unlink,
    keep_open,
    free_space,
    close,
    real_path
}

data WatchedFs {}

WatchedFs is Fs {
  fn stat_path(self, at: At) -> Fs.stat_path {
    touch(disk_at(at))
    Fs.stat_path(at)
  }

  fn list(self, at: At) -> Fs.list {
    touch(disk_at(at))
    Fs.list(at)
  }

  fn mkdir(self, at: At, access: FolderAccess) -> Fs.mkdir {
    touch(disk_at(at))
    Fs.mkdir(at, access)
  }

  fn remove(self, at: At) -> Fs.remove {
    touch_slowly(:remove, disk_at(at))
    Fs.remove(at)
  }

  forward begin, read, write, list_with_stat, prefetch, mkdir_above, rename
}

fn watched_main() -> u8 {
  with Disk = WatchedDisk {}, Fs = WatchedFs {} { main.main() }
}

pub fn with_disks(disks: Disks, scene: fn()) { home.with_program(watched_main, disks, scene) }

// Counts the times that a real drive with this idle time would have had to start.
pub fn spin_ups(disk: Str, idle: Duration) -> Int {
  touches = Watcher.touches_of(disk)
  var count = 0
  for i, at in touches {
    if i == 0 or at - touches[i - 1] >= idle { count += 1 }
  }

  count
}

test "the watcher sees a write, a read and a removal" with scenarios, Watcher = Notebook() {
  with_disks(small_disks(), () => {
    owner = home.log_in_owner()
    home.spread_two_files(owner)
    expect owner.get("/files/l").status() == 200
    expect spin_ups("left", 60s) == 2 and spin_ups("right", 60s) == 1

    touches = Watcher.touches_of("left").size
    expect owner.delete("/files/l").status() == 204
    wait(2s)
    expect Watcher.touches_of("left").size > touches
  })
}

test "the watcher sees a look for a disk" with scenarios, Watcher = Notebook() {
  with_disks(small_disks(), () => {
    owner = home.log_in_owner()
    expect home.upload(owner, "l", 200).text_at("disk") == "left"
    scenarios.remove_file(folders.path_of("left", "l"))

    // One call looks for the marker, and one fails to open the copy.
    touches = Watcher.touches_of("left").size
    expect owner.get("/files/l").status() == 503
    expect Watcher.touches_of("left").size == touches + 2
  })
}
