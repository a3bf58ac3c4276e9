// The record of downloads, and its numbered form for a replay.
import ./ledger
import ./power { Model }
import ./replay { Read }
import ./state { ByteCount, Download, State }

const max_downloads = 20_000

pub fn record(edit state: State, name: Str, now: Moment) {
  state.downloads.insert(state.downloads_recorded, Download { at: now, name })
  state.downloads.remove(state.downloads_recorded - max_downloads)
  state.downloads_recorded += 1
}

// The sleeping disks, the files on them that were downloaded, and those downloads. The other
// downloads cost nothing, whatever is moved.
pub data History {
  disk_names: List<Text> = [],
  models: List<Model> = [],
  free_space: List<Int> = [],
  file_names: List<Text> = [],
  blobs: List<Text> = [],
  sizes: List<ByteCount> = [],
  layout: List<Size> = [],
  reads: List<Read> = [],
}

// Returns the energy of moving a file from where it is to this disk.
pub fn History.cost_to_move(self, file: Size, disk: Size) -> Int {
  if @layout[file] == disk { return 0 }
  power.cost_of_copy(@sizes[file], @models[@layout[file]], @models[disk])
}

// The disks are just those that can sleep, each with its own model and free space.
spec fn has_disks_of(history: History, state: State) -> Bool {
  history.models.size == history.disk_names.size
    and history.free_space.size == history.disk_names.size
    and (every number, name in history.disk_names {
      state.disks.row(name) is some(disk)
        and disk.drive?.model == history.models[number]
        and history.free_space[number] == disk.capacity - disk.used
    })
    and every name: Text {
      if can_sleep(state, name) { history.disk_names.has(name) }
    }
}

spec fn can_sleep(state: State, disk: Str) -> Bool { state.disks.row(disk)?.drive is not none }

// Each file comes once, with its own blob, size and disk.
spec fn has_files_of(history: History, state: State) -> Bool {
  count = history.file_names.size
  history.blobs.size == count
    and history.sizes.size == count
    and history.layout.size == count
    and (every file, name in history.file_names {
      state.files.row(name)?.blob == history.blobs[file]
        and state.blobs.row(history.blobs[file]) is some(blob)
        and history.sizes[file] == blob.size
        and history.disk_names.get(history.layout[file]) == blob.disk
    })
    and every later in 0..count {
      every file in 0..later { history.file_names[file] != history.file_names[later] }
    }
}

// The downloads of files that are now on a disk that can sleep.
spec fn costly(downloads: [Download], state: State) -> [Download] {
  downloads.filter(download => is_on_sleeping_disk(state, download.name))
}

spec fn is_on_sleeping_disk(state: State, name: Str) -> Bool {
  file = state.files.row(name) else return false
  blob = state.blobs.row(file.blob) else return false
  can_sleep(state, blob.disk)
}

// The reads are these downloads, in the same order.
spec fn has_reads_of(history: History, downloads: [Download]) -> Bool {
  history.reads.size == downloads.size and every i, request in history.reads {
    request.at == downloads[i].at and history.file_names.get(request.file) == downloads[i].name
  }
}

pub fn gather(state: State) -> History {
  claim has_disks_of(result, state) and has_files_of(result, state)
  claim has_reads_of(result, costly(state.downloads.all().values(), state))

  var history = sleeping_disks(state)
  add_downloads(edit history, state, state.downloads.all().values())
  history
}

fn sleeping_disks(state: State) -> History {
  claim has_disks_of(result, state) and has_files_of(result, state)
  claim result.reads.is_empty() and result.file_names.is_empty()

  var history = History {}
  for (name, disk) in state.disks.all().to_list() {
    drive = disk.drive else continue
    history.disk_names.push(name)
    history.models.push(drive.model)
    history.free_space.push(ledger.free_space(disk))
  }

  history
}

fn add_downloads(edit history: History, state: State, downloads: [Download]) {
  proved require has_disks_of(history, state) and has_files_of(history, state)
  proved require history.reads.is_empty() and history.file_names.is_empty()
  claim has_disks_of(history, state) and has_files_of(history, state)
  claim has_reads_of(history, costly(downloads, state))

  var numbers = Map<Text, Size>()
  for done, download in downloads {
    invariant has_disks_of(history, state) and has_files_of(history, state)
    invariant has_reads_of(history, costly(downloads[..done], state))
    invariant every name, file in numbers { history.file_names.get(file) == name }
    invariant every file, name in history.file_names { numbers.get(name) == file }

    stored = state.files.get(download.name) else continue
    blob = state.blob_of(stored)
    disk = history.disk_names.find(blob.disk) else continue
    file = numbers.get_or_insert(download.name, history.file_names.size)
    if file == history.file_names.size {
      history.file_names.push(download.name)
      history.blobs.push(stored.blob)
      history.sizes.push(blob.size)
      history.layout.push(disk)
    }

    history.reads.push(Read { at: download.at, file })
  }
}
