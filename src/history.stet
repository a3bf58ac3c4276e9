// The record of downloads, and its numbered form for a replay.
import ./ledger
import ./power { Model }
import ./replay { Read }
import ./state { ByteCount, Download, State }

const max_downloads = 20_000

pub fn record(edit state: State, name: Str, now: Moment) {
  state.downloads.insert(state.downloads_recorded, Download { at: now, name })
  state.downloads.remove(state.downloads_recorded - max_downloads)
  state.downloads_recorded += 1
}

// The sleeping disks, the files on them that were downloaded, and those downloads. The other
// downloads cost nothing, whatever is moved.
pub data History {
  disk_names: List<Text> = [],
  models: List<Model> = [],
  free_space: List<Int> = [],
  file_names: List<Text> = [],
  blobs: List<Text> = [],
  sizes: List<ByteCount> = [],
  layout: List<Size> = [],
  reads: List<Read> = [],
}

// Returns the energy of moving a file from where it is to this disk.
pub fn History.cost_to_move(self, file: Size, disk: Size) -> Int {
  if @layout[file] == disk { return 0 }
  power.cost_of_copy(@sizes[file], @models[@layout[file]], @models[disk])
}

pub fn gather(state: State) -> History {
  var history = History {}
  for (name, disk) in state.disks.all().to_list() {
    drive = disk.drive else continue
    history.disk_names.push(name)
    history.models.push(drive.model)
    history.free_space.push(ledger.free_space(disk))
  }

  var numbers = Map<Text, Size>()
  for download in state.downloads.all().values() {
    stored = state.files.get(download.name) else continue
    blob = state.blob_of(stored)
    disk = history.disk_names.find(blob.disk) else continue
    file = numbers.get_or_insert(download.name, history.file_names.size)
    if file == history.file_names.size {
      history.file_names.push(download.name)
      history.blobs.push(stored.blob)
      history.sizes.push(blob.size)
      history.layout.push(disk)
    }

    history.reads.push(Read { at: download.at, file })
  }

  history
}
