// A replay that follows files as they're moved. A read's cost depends only on when its disk was
// last read, so a move is priced from its own files' reads, however many others there are.
import bitset { BitSet }
import ./history { History }

// A read is known by its index in the history. Each disk's set ends with a mark of its own, which
// is numbered after all the reads, so that every read has something that follows it. A shelved
// file's reads are in no set.
pub type Timeline {
  history: read History,
  pub readonly layout: List<Size>,
  reads_of_file: List<List<Size>>,
  reads_on_disk: List<BitSet>,
  last_used: List<Moment?>,  // for each read and mark, when its disk was last read before it
}

pub fn Timeline.new(history: History) -> Timeline {
  (reads, disks) = (history.reads.size, history.models.size)
  var timeline = Timeline {
    history,
    layout: history.layout,
    reads_of_file: List.filled(history.layout.size, List<Size>()),
    reads_on_disk: List.filled_by(disks, disk => BitSet.of([reads + disk])),
    last_used: List.filled(reads + disks, none),
  }

  for index, request in history.reads { timeline.reads_of_file[request.file].push(index) }
  for file, disk in history.layout { timeline.put_on(file, disk) }
  timeline
}

pub fn Timeline.count_reads(self, files: [Size]) -> Int {
  files.sum(file => @reads_of_file[file].size)
}

// A disk's time from a wake-up until it next sleeps. `first` and `last` are reads, and `files` has
// the file of each read from one to the other.
pub data Run { disk: Size, first: Size, last: Size, files: List<Size> = [] }

// Returns the runs of all the disks, in the order that they began.
pub fn Timeline.runs(self) -> List<Run> {
  var runs = List<Run>(), latest_run = List.filled(@history.models.size, 0)
  for index, request in @history.reads {
    disk = @layout[request.file]
    if disk == @history.on_shelf() { continue }
    if not @history.models[disk].is_running(@last_used[index], request.at) {
      latest_run[disk] = runs.size
      runs.push(Run { disk, first: index, last: index })
    }

    edit run = runs[latest_run[disk]]
    run.last = index
    run.files.push(request.file)
  }

  runs
}

// Returns true if the disk is running as the run begins, or is read before the run ends.
pub fn Timeline.is_running_during(self, disk: Size, run: Run) -> Bool {
  (models, reads) = (@history.models[..], @history.reads[..])
  next = next_from(@reads_on_disk[disk], run.first)
  if models[disk].is_running(@last_used[next], reads[run.first].at) { return true }
  later = reads.get(next) else return false
  next <= run.last or models[run.disk].is_running(reads[run.last].at, later.at)
}

// Returns the energy that this saves in the replay, which may be negative.
pub fn Timeline.move_file(edit self, file: Size, to: Size) -> Int {
  before = @take_off(file)
  @put_on(file, to)
  after = @take_off(file)
  @put_on(file, to)
  before - after
}

// Returns the energy that moving these files would save in the replay, which may be negative. They
// all have to be on the disk `from`, and are left there.
pub fn Timeline.try_moving(edit self, files: [Size], from: Size, to: Size) -> Int {
  var saving = 0
  for file in files { saving += @take_off(file) }
  for file in files { @put_on(file, to) }
  for file in files { saving -= @take_off(file) }
  for file in files { @put_on(file, from) }
  saving
}

// It goes backward, so that looking for the next read never passes the file's own next one.
fn Timeline.put_on(edit self, file: Size, disk: Size) {
  @layout[file] = disk
  if disk == @history.on_shelf() { return }
  for index in reverse @reads_of_file[file] {
    next = next_from(@reads_on_disk[disk], index)
    @reads_on_disk[disk].add(index)
    @last_used[index] = replace(edit @last_used[next], some(@history.reads[index].at))
  }
}

// Returns the energy that the file's reads had added: their own, and the difference that each made
// to its disk's next.
fn Timeline.take_off(edit self, file: Size) -> Int {
  disk = @layout[file]
  if disk == @history.on_shelf() { return 0 }
  model = @history.models[disk]
  var energy = 0
  for index in @reads_of_file[file] {
    @reads_on_disk[disk].remove(index)
    next = next_from(@reads_on_disk[disk], index)
    (before, at) = (@last_used[index], @history.reads[index].at)
    @last_used[next] = before
    energy += model.cost_of_use(before, at)
    if @history.reads.get(next) is some(later) {
      energy += model.cost_of_use(at, later.at) - model.cost_of_use(before, later.at)
    }
  }

  energy
}

fn next_from(reads: BitSet, index: Size) -> Size {
  reads.first_from(index) else panic("each disk's reads end with its mark")
}
