// The search for a layout that keeps files together if they're read together, and shelves those
// that are read most. It only suggests: proposals.stet decides, by a replay of its own.
part shelving

import bitset { BitSet }
import ./history { History }
import ./replay { Read }
import ./timeline { Run, Timeline }

// Each of the search's three stages stops with the best that it has after this much work, in about
// a third of a second. A unit is about what it takes to try one read on another disk.
const max_work = 10_000_000
const work_per_group = 10
const work_per_file = 2

// A stretch of reads with no gap in which every drive would fall asleep.
data Burst { from: Size, to: Size }

type Search {
  history: read History,
  timeline: Timeline,
  free_space: List<Int>,
  shelf_room: Int,
  newcomers_from: List<Int>,  // for each sleeping disk, how many of its files go to the shelf
  leavers_to: List<Int>,      // and how many it gets from there
  costly_reads: List<Read>,   // those of files that aren't shelved, which the bursts divide
  bursts: List<Burst>,
  bursts_of_file: List<List<Size>>,
  work: Int = 0,
}

// Some files that are on one disk, and the disk that they'd go to.
data Step { files: List<Size>, to: Size, saving: Int }

pub fn suggest_layout(history: History) -> List<Size> {
  var search = start_search(history)
  groups = search.groups()
  while search.gather_groups(groups) {}

  // A steady reader joins the bursts into one, but the other disks' runs stay apart. This stage has
  // a limit of its own, so that the first can't crowd it out.
  search.work = 0
  while search.move_runs() {}

  // The shelf comes last, so that it isn't spent on files that only needed gathering. Filling it
  // changes the runs, and moving those may leave more to shelve.
  if history.shelf.capacity > 0 {
    search.work = 0
    var ranking = search.rank_files()
    while search.fill_shelf(edit ranking) {
      while search.take_back_moves() or search.move_runs() {}
    }
  }

  search.timeline.layout
}

// Tries each group once, and returns true if anything moved.
fn Search.gather_groups(edit self, groups: [List<Size>]) -> Bool {
  var has_improved = false
  for group in groups {
    if @improve(group, []) { has_improved = true }
  }

  has_improved
}

// Tries each run's files on the disks that ran during it, and returns true if anything moved. That
// changes the runs, so only a pass that moves nothing shows that no such saving is left.
fn Search.move_runs(edit self) -> Bool {
  var runs_of = Map<List<Size>, List<Run>>()
  for run in take @timeline.runs() {
    @work += work_per_group + run.files.size
    runs_of.get_or_insert(Set.of(run.files).keys().sorted(), []).push(run)
  }

  // The commonest get the room first. Then the quickest to try come first, in case of the limit.
  var has_improved = false
  in_order =
    runs_of.entry_list().sorted_by(entry => (-entry.value.size, @timeline.count_reads(entry.key)))
  for entry in in_order {
    if @work > max_work { break }
    (files, runs) = (entry.key, entry.value)
    @work += runs.size * @history.models.size
    beside = List
      .filled_by(@history.models.size, disk => Size(disk))
      .filter(disk => runs.any(run => @timeline.is_running_during(disk, run)))
    if @improve(files, beside) { has_improved = true }
  }

  has_improved
}

// Takes the group's best step for as long as there is one, and returns true if there was any.
fn Search.improve(edit self, group: [Size], other_disks: [Size]) -> Bool {
  var has_improved = false
  while @best_step(group, other_disks) is some(step) {
    for file in step.files { _ = @move_file(file, step.to) }
    has_improved = true
  }

  has_improved
}

fn start_search(history: History) -> Search {
  longest_idle = history.models.map(model => model.idle_time()).max() else 0s
  var bursts = List<Burst>(), bursts_of_file = List.filled(history.layout.size, List<Size>())
  costly_reads = history.reads.filter(request => history.layout[request.file] != history.on_shelf())
  var from = 0
  for index, request in costly_reads {
    if bursts_of_file[request.file].last() != some(bursts.size) {
      bursts_of_file[request.file].push(bursts.size)
    }

    to = index + 1
    if costly_reads.get(to) is some(next) and request.at <= next.at < request.at + longest_idle {
      continue
    }

    bursts.push(Burst { from, to })
    from = to
  }

  Search {
    history,
    timeline: Timeline(history),
    free_space: history.free_space,
    shelf_room: history.shelf.room(),
    newcomers_from: List.filled(history.models.size, 0),
    leavers_to: List.filled(history.models.size, 0),
    costly_reads,
    bursts,
    bursts_of_file,
  }
}

// Returns the sets of files to try gathering. First come the families that overlapping bursts link,
// such as an album that's browsed a few photos at a time. Then come the files of single bursts,
// with the commonest first, for when a whole family doesn't fit or isn't worth moving.
fn Search.groups(self) -> List<List<Size>> {
  var counts = Map<List<Size>, Int>()
  for burst in @bursts { counts.increment(Set.of(@files_of(burst)).keys().sorted()) }
  by_count = counts.entry_list().sorted_by(entry => -entry.value).map(entry => entry.key)
  (@families() + by_count).filter(group => group.size > 1)
}

fn Search.files_of(self, burst: Burst) -> List<Size> {
  @costly_reads[burst.from..burst.to].map(request => request.file)
}

fn Search.families(self) -> List<List<Size>> {
  var families = List<List<Size>>(), seen_files = Set<Size>(), seen_bursts = Set<Size>()
  for first in 0..@history.layout.size {
    if not seen_files.add(first) { continue }
    var family = List<Size>(), waiting: List<Size> = [first]
    while waiting.pop() is some(file) {
      family.push(file)
      for burst in @bursts_of_file[file] {
        if not seen_bursts.add(burst) { continue }
        for other in @files_of(@bursts[burst]) {
          if seen_files.add(other) { waiting.push(other) }
        }
      }
    }

    families.push(family)
  }

  families
}

// Returns the best way to take the group off one of its disks and onto another of them or one of
// `other_disks`, if any saves energy. Those disks run together when the group is read, so the move
// will get its chance.
fn Search.best_step(edit self, group: [Size], other_disks: [Size]) -> Step? {
  disks = Set.of(group.map(file => @timeline.layout[file])).keys()
  targets = disks + other_disks.filter(disk => not disks.has(disk))
  @work += work_per_group + group.size * targets.size
  var best: Step? = none
  for from in disks {
    files = group.filter(file => @timeline.layout[file] == from)
    has_leaver = files.any(file => @history.layout[file] == @history.on_shelf())
    for to in targets {
      if @work > max_work { return best }
      if to == from or @space_needed(files, to) > @free_space[to] { continue }
      if has_leaver and @newcomers_from[to] == 0 { continue }
      saving = @try_moving(files, from, to)
      if saving > (best?.saving else 0) { best = Step { files, to, saving } }
    }
  }

  best
}

// The space that a file leaves isn't counted as free, so a plan's moves fit in any order.
fn Search.space_needed(self, files: [Size], disk: Size) -> Int {
  files.sum(file => if @history.layout[file] == disk { 0 } else { @history.sizes[file] })
}

// Returns the energy that moving these files would save, after paying for the move.
fn Search.try_moving(edit self, files: [Size], from: Size, to: Size) -> Int {
  @work += @timeline.count_reads(files)
  copying = files.sum(file => @history.cost_to_move(file, to) - @history.cost_to_move(file, from))
  @timeline.try_moving(files, from, to) - copying
}

// Returns the energy that this saves in the replay, without the copying.
fn Search.move_file(edit self, file: Size, to: Size) -> Int {
  @count_on(@timeline.layout[file], file, -1)
  @count_on(to, file, 1)
  @timeline.move_file(file, to)
}

// Counts a file that comes to this disk, or with -1, one that leaves it.
fn Search.count_on(edit self, disk: Size, file: Size, count: Int) {
  (home, bytes) = (@history.layout[file], count * @history.sizes[file])
  if disk == @history.on_shelf() { @shelf_room -= bytes }
  if disk == home { return }
  @free_space[disk] -= bytes
  if disk == @history.on_shelf() { @newcomers_from[home] += count }
  if home == @history.on_shelf() { @leavers_to[disk] += count }
}
