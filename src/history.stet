// The record of downloads, and its numbered form for a replay.
import ./ledger
import ./power { Model }
import ./replay { Read }
import ./state { ByteCount, Download, Shelf, State }

const max_downloads = 20_000

pub fn record(edit state: State, name: Str, now: Moment) {
  state.downloads.insert(state.downloads_recorded, Download { at: now, name })
  state.downloads.remove(state.downloads_recorded - max_downloads)
  state.downloads_recorded += 1
}

// Gives a renamed file's downloads its new name.
pub fn rename(edit state: State, from: Str, to: Str) {
  claim every number: Int {
    state.downloads.row(number) == match (old state).downloads.row(number) {
      some(was) => some(Download { at: was.at, name: if was.name == from { to } else { was.name } })
      none => none
    }
  }

  if from == to { return }
  for (number, download) in state.downloads.all().to_list() {
    if download.name == from {
      state.downloads.put(number, Download { ..download, name: to })
    }
  }
}

// The files on sleeping disks that were downloaded, all the shelved files, and their downloads. The
// other downloads cost nothing, whatever is moved. `disk_names` and `free_space` end with the awake
// disk's, which stands for the shelf.
pub data History {
  disk_names: List<Text> = [],
  models: List<Model> = [],
  free_space: List<Int> = [],
  shelf: Shelf = Shelf {},
  file_names: List<Text> = [],
  blobs: List<Text> = [],
  sizes: List<ByteCount> = [],
  layout: List<Size> = [],
  reads: List<Read> = [],
}

// The number that a layout has for a shelved file.
pub fn History.on_shelf(self) -> Size { @models.size }

// Returns the energy of moving a file from where it is to this disk.
pub fn History.cost_to_move(self, file: Size, disk: Size) -> Int {
  from = @layout[file]
  if from == disk { return 0 }
  if from == @on_shelf() { return @models[disk].cost_of_shelf_copy(@sizes[file]) }
  if disk == @on_shelf() { return @models[from].cost_of_shelf_copy(@sizes[file]) }
  power.cost_of_copy(@sizes[file], @models[from], @models[disk])
}

// The first disks are just those that can sleep, each with its own model and free space.
spec fn has_sleeping_disks_of(history: History, state: State) -> Bool {
  history.models.size <= history.disk_names.size
    and history.free_space.size == history.disk_names.size
    and (every number, model in history.models {
      state.disks.row(history.disk_names[number]) is some(disk)
        and disk.drive?.model == model
        and history.free_space[number] == disk.capacity - disk.used
    })
    and every name: Text {
      if can_sleep(state, name) { history.disk_names.has(name) }
    }
}

// After them comes the awake disk, with as much of its free space as the shelf could take.
spec fn has_disks_of(history: History, state: State) -> Bool {
  awake = history.models.size
  has_sleeping_disks_of(history, state)
    and history.disk_names.size == awake + 1
    and history.shelf == state.shelf
    and state.disks.row(history.disk_names[awake]) is some(disk)
    and disk.drive is none
    and history.free_space[awake] == min(disk.capacity - disk.used, state.shelf.capacity)
}

spec fn can_sleep(state: State, disk: Str) -> Bool { state.disks.row(disk)?.drive is not none }

// Each file comes once, with its own blob, size and disk, and none is a held upload.
spec fn has_files_of(history: History, state: State) -> Bool {
  count = history.file_names.size
  history.blobs.size == count
    and history.sizes.size == count
    and history.layout.size == count
    and (every file, name in history.file_names {
      may_be_planned(state, name)
        and state.files.row(name)?.blob == history.blobs[file]
        and state.blobs.row(history.blobs[file]) is some(blob)
        and history.sizes[file] == blob.size
        and history.disk_names.get(history.layout[file]) == blob.disk
    })
    and every later in 0..count {
      every file in 0..later { history.file_names[file] != history.file_names[later] }
    }
}

// The downloads of files that are now on the shelf, or on a disk that can sleep.
spec fn replayed(downloads: [Download], state: State) -> [Download] {
  downloads.filter(download => may_be_planned(state, download.name))
}

spec fn may_be_planned(state: State, name: Str) -> Bool {
  file = state.files.row(name) else return false
  blob = state.blobs.row(file.blob) else return false
  blob.is_shelved or can_sleep(state, blob.disk)
}

// The reads are these downloads, in the same order.
spec fn has_reads_of(history: History, downloads: [Download]) -> Bool {
  history.reads.size == downloads.size and every i, request in history.reads {
    request.at == downloads[i].at and history.file_names.get(request.file) == downloads[i].name
  }
}

pub fn gather(state: State) -> History {
  claim has_disks_of(result, state) and has_files_of(result, state)
  claim has_reads_of(result, replayed(state.downloads.all().values(), state))

  var history = sleeping_disks(state), numbers = Map<Text, Size>()
  add_shelf(edit history, state)
  add_downloads(edit history, edit numbers, state, state.downloads.all().values())
  add_unread_shelved(edit history, edit numbers, state)
  history
}

fn sleeping_disks(state: State) -> History {
  claim has_sleeping_disks_of(result, state) and result.disk_names.size == result.models.size
  claim has_files_of(result, state) and result.reads.is_empty() and result.file_names.is_empty()

  var history = History {}
  for (name, disk) in state.disks.all().to_list() {
    drive = disk.drive else continue
    history.disk_names.push(name)
    history.models.push(drive.model)
    history.free_space.push(ledger.free_space(disk))
  }

  history
}

// Free space that the shelf couldn't use is left out, so that each upload doesn't make a new
// history for the hourly plan.
fn add_shelf(edit history: History, state: State) {
  awake = state.awake_disk()
  history.disk_names.push(awake)
  history.free_space.push(min(ledger.free_space(state.disk(awake)), state.shelf.capacity))
  history.shelf = state.shelf
}

spec fn are_numbers_in(numbers: Map<Text, Size>, history: History) -> Bool {
  (every name, file in numbers { history.file_names.get(file) == name })
    and every file, name in history.file_names { numbers.get(name) == file }
}

fn add_downloads(
  edit history: History,
  edit numbers: Map<Text, Size>,
  state: State,
  downloads: [Download],
) {
  proved require has_disks_of(history, state) and has_files_of(history, state)
  proved require are_numbers_in(numbers, history) and history.reads.is_empty()
  claim has_disks_of(history, state) and has_files_of(history, state)
  claim are_numbers_in(numbers, history) and has_reads_of(history, replayed(downloads, state))

  for done, download in downloads {
    // The history is always a true one, of the downloads so far.
    invariant has_disks_of(history, state) and has_files_of(history, state)
    invariant are_numbers_in(numbers, history)
    invariant has_reads_of(history, replayed(downloads[..done], state))

    file = add_file(edit history, edit numbers, state, download.name) else continue
    history.reads.push(Read { at: download.at, file })
  }
}

// These are the first that a plan takes off the shelf.
fn add_unread_shelved(edit history: History, edit numbers: Map<Text, Size>, state: State) {
  proved require has_disks_of(history, state) and has_files_of(history, state)
  proved require are_numbers_in(numbers, history)
  claim has_disks_of(history, state) and has_files_of(history, state)
  claim history.reads == old history.reads
  claim every file, name in old history.file_names { history.file_names.get(file) == name }

  for blob in state.blobs.all_by(it => it.shelved).values() {
    invariant are_numbers_in(numbers, history)

    _ = add_file(edit history, edit numbers, state, blob.file_name())
  }
}

// Adds a file if it's new, and returns its number. Returns none if it's deleted or held.
fn add_file(
  edit history: History,
  edit numbers: Map<Text, Size>,
  state: State,
  name: Str,
) -> Size? {
  stored = try state.files.get(name)
  blob = state.blob_of(stored)
  if state.is_held(blob) { return none }
  disk = history.disk_names.find(blob.disk) else panic("the history has every disk")
  file = numbers.get_or_insert(name, history.file_names.size)
  if file == history.file_names.size {
    history.file_names.push(name)
    history.blobs.push(stored.blob)
    history.sizes.push(blob.size)
    history.layout.push(disk)
  }

  file
}
