// Holds the search to what it must find, by a slow model that's written from README.md's words.
import random
import ./power { Model }
import ./proposals
import ./replay { Read }
import ./state { ByteCount, Shelf }

// A disk's time from a wake-up until it next sleeps, and the files that were read from it.
data Awake { disk: Size, from: Moment, until: Moment, files: List<Size> = [] }

// The reads have to be in order of time.
fn times_awake(history: History, layout: [Size]) -> List<Awake> {
  var times = List<Awake>()
  for disk, model in history.models {
    var own = List<Awake>()
    for request in history.reads.filter(request => layout[request.file] == disk) {
      if own.all(time => time.until <= request.at) {
        own.push(Awake { disk, from: request.at, until: request.at })
      }

      edit latest = own[own.size - 1]
      latest.until = request.at + Duration.from_seconds(model.idle_seconds)
      latest.files.push(request.file)
    }

    times.append(own)
  }

  times
}

fn energy_with_copying(history: History, layout: [Size]) -> Int {
  var energy = replay.cost_of(history.reads, layout, history.models).millijoules
  for file, disk in layout { energy += history.cost_to_move(file, disk) }
  energy
}

fn has_room_for(history: History, layout: [Size]) -> Bool {
  var room = copy history.free_space
  for file, disk in layout {
    if disk != history.layout[file] { room[disk] -= history.sizes[file] }
  }

  shelf = history.models.size
  newcomers_disks = files_on(layout, shelf).map(file => history.layout[file])
  leavers = files_on(history.layout, shelf).filter(file => layout[file] != shelf)
  room.all(bytes => bytes >= 0)
    and bytes_on_shelf(history, layout) <= history.shelf.capacity
    and leavers.all(file => newcomers_disks.has(layout[file]))
}

fn files_on(layout: [Size], disk: Size) -> List<Size> {
  List.filled_by(layout.size, file => Size(file)).filter(file => layout[file] == disk)
}

fn bytes_on_shelf(history: History, layout: [Size]) -> Int {
  files_on(layout, history.models.size).sum(file => Int(history.sizes[file]))
}

// Returns a better layout that fits, if one run's files can go to a disk that ran during it.
fn saving_left(history: History, layout: [Size]) -> List<Size>? {
  times = times_awake(history, layout)
  for run in times {
    for other in times.filter(other => other.from < run.until and run.from < other.until) {
      var moved = copy layout
      for file in run.files { moved[file] = other.disk }
      is_better = energy_with_copying(history, moved) < energy_with_copying(history, layout)
      if is_better and has_room_for(history, moved) { return moved }
    }
  }

  none
}

// Two to four unlike disks, and up to 12 files whose copying may cost more than a wake-up. In most
// homes a frame reads file 0 for some or all of the time. Whole seconds make many ties.
fn draw_history(edit rng: random.Rng) -> History {
  (disks, files) = (2 + rng.below(3), 2 + rng.below(11))
  var history = History {}
  for _ in 0..disks {
    history.free_space.push(rng.below(8) * 5_000_000)
    history.models.push(Model {
      idle_seconds: [4, 4, 6, 20][rng.below(4)],
      wake_joules: [0, 30, 200, 200][rng.below(4)],
      running_watts: [0, 5, 5, 20][rng.below(4)],
      megabytes_per_second: [1, 100][rng.below(2)],
    })
  }

  for _ in 0..files {
    history.sizes.push((1 + rng.below(3)) * 5_000_000)
    history.layout.push(rng.below(disks))
  }

  frame_seconds = rng.below(100)
  for second in 0..60 {
    at = Moment.from_seconds(second)
    if second < frame_seconds and second % 2 == 0 { history.reads.push(Read { at, file: 0 }) }
    if rng.below(5) > 0 { continue }
    for _ in 0..=rng.below(3) { history.reads.push(Read { at, file: rng.below(files) }) }
  }

  history
}

test "whatever was read, no run's files are left that would save energy on a disk beside them" (
  seed: u64,
) {
  var rng = random.new(seed)
  for _ in 0..100 {
    history = draw_history(edit rng)
    planned = proposals.study(history).proposal?.layout else history.layout
    expect saving_left(history, planned) is none
  }
}

fn downloads_of(history: History, file: Size) -> Int {
  history.reads.count(request => request.file == file)
}

fn by_rank(history: History, files: [Size]) -> List<Size> {
  files.sorted_by(file => {
    (-F64(downloads_of(history, file)) / F64(history.sizes[file]), history.file_names[file][..])
  })
}

// Shelves the newcomers, and sends the lowest-ranked files to the disk if they need the room.
fn with_shelved(history: History, layout: [Size], newcomers: [Size], disk: Size) -> List<Size> {
  var moved = copy layout, shelved = by_rank(history, files_on(layout, history.models.size))
  for file in newcomers { moved[file] = history.models.size }
  while bytes_on_shelf(history, moved) > history.shelf.capacity {
    moved[shelved.pop() else break] = disk
  }

  moved
}

// Returns a better layout that fits, if one of a disk's downloaded files can be shelved, or its
// first so many. That's tried with the files where the layout has them, and also where they really
// are.
fn shelf_saving_left(history: History, layout: [Size]) -> List<Size>? {
  shelf = history.models.size
  energy = energy_with_copying(history, layout)
  for disk in 0..shelf {
    for is_real in [false, true] {
      files = by_rank(history, files_on(if is_real { history.layout } else { layout }, disk))
        .filter(file => layout[file] != shelf and downloads_of(history, file) > 0)
      first_few = List.filled_by(files.size, last => copy files[..last + 1])
      for newcomers in first_few + files.chunks(1).map(one => copy one) {
        var moved = with_shelved(history, layout, newcomers, disk)
        for file in files_on(layout, shelf) {
          is_turned_back = is_real and moved[file] != shelf and history.layout[file] != shelf
          if is_turned_back { moved[file] = history.layout[file] }
        }

        if has_room_for(history, moved) and energy_with_copying(history, moved) < energy {
          return moved
        }
      }
    }
  }

  none
}

// The shelf takes up to eight of the smallest files. Some files are on it already, and the names
// are in no order.
fn draw_history_with_shelf(edit rng: random.Rng) -> History {
  var history = draw_history(edit rng)
  history.shelf.capacity = (1 + rng.below(8)) * 5_000_000
  history.free_space.push(rng.below(10) * 5_000_000)
  for file, size in copy history.sizes {
    history.file_names.push("{rng.below(10)}-{file}")
    if rng.below(3) > 0 or size > history.shelf.room() { continue }
    history.layout[file] = history.models.size
    history.shelf.used += size
  }

  history
}

test "whatever was read and shelved, the plan fits, and leaves nothing to shelve or to gather" (
  seed: u64,
) {
  set_time_limit(120s)
  var rng = random.new(seed)
  for _ in 0..100 {
    history = draw_history_with_shelf(edit rng)
    planned = proposals.study(history).proposal?.layout else history.layout
    expect planned == suggest_layout(history) and has_room_for(history, planned)
    expect shelf_saving_left(history, planned) is none
    expect saving_left(history, planned) is none
  }
}

const drowsy = Model { idle_seconds: 4, wake_joules: 200, running_watts: 5 }

// Three like disks. File 0 is too large to move, and the others have 100 bytes. The reads are each
// a second and a file.
fn history_of(layout: [Size], free_space: [Int], reads: [(Int, Size)]) -> History {
  History {
    models: [drowsy, drowsy, drowsy],
    free_space,
    sizes: List.filled_by(layout.size, file => ByteCount(if file == 0 { 1 << 30 } else { 100 })),
    layout,
    reads: reads.map(((second, file)) => Read { at: Moment.from_seconds(second), file }),
  }
}

// A frame reads file 0 every 3 s, and each visit reads its files at once, 6 s after the last.
fn under_a_frame(visits: [List<Size>]) -> List<(Int, Size)> {
  var reads = List<(Int, Size)>()
  for number, files in visits {
    reads.push((6 * number, 0))
    for file in files { reads.push((6 * number, file)) }
    reads.push((6 * number + 3, 0))
  }

  reads
}

test "a pair is gathered after 19,900 quick downloads by a frame" {
  reads = List.filled(19_900, (0, Size(0))) + under_a_frame([[1], [2], [3, 4], [3, 4], [3, 4]])
  found = proposals.study(history_of([0, 1, 2, 1, 2], [0, 100, 100], reads)).proposal
  expect found?.before.wakeups == 9 and found?.after.wakeups == 6
  expect found?.arriving_bytes.sum() == 100
}

test "a full history of different pairs under a frame is all gathered, within the limit on work" {
  pairs = 5000
  layout = List.filled_by(2 * pairs + 1, file => Size(if file == 0 { 0 } else { 1 + file % 2 }))
  reads = under_a_frame(List.filled_by(pairs, pair => [2 * pair + 1, 2 * pair + 2]))
  found = proposals.study(history_of(layout, [0, 50 * pairs, 50 * pairs], reads)).proposal
  expect found?.after.wakeups == pairs + 1
}

test "a pair is gathered under a frame though the clock was set back between its visits" {
  visits = under_a_frame([[1], [2], [3, 4]])
  found = proposals.study(history_of([0, 1, 2, 1, 2], [0, 100, 100], visits + visits)).proposal

  // Each of the pair's visits saves one. The disk that it leaves is then read twice at one moment,
  // which saves a third.
  expect found?.before.wakeups == 10 and found?.after.wakeups == 7
}

test "the last room beside a frame goes to the file that's read most" {
  reads = under_a_frame([[1], [2], [2], [3]])
  expect suggest_layout(history_of([0, 1, 1, 1], [100, 0, 0], reads)) == [0, 1, 0, 1]
}

test "a file isn't sent to a cheaper disk that never runs with its own, since it couldn't be moved" {
  history = History {
    ..history_of([0, 1], [100, 0, 0], [(0, 0), (4, 1), (8, 0)]),
    models: [Model { ..drowsy, wake_joules: 1 }, drowsy, drowsy],
  }

  expect suggest_layout(history) == [0, 1]
}

// Each slide is only worth moving once the next has gone to the frame's disk, so a pass moves one.
test "a search that's too long stops at its limit, and proposes what it has found" {
  set_time_limit(120s)
  slides = 2000
  layout = List.filled_by(slides + 1, file => Size(if file == 0 { 0 } else { 1 + file % 2 }))
  reads = List.filled_by(20_000, i => (3 * i, Size(if i < slides { i + 1 } else { 0 })))
  found = proposals.study(history_of(layout, [50 * slides - 100, 0, 0], reads)).proposal
  expect found is some(proposal) and 0 < proposal.arriving_bytes[0] < 50 * slides - 100
}

test "a frame whose photo is shelved doesn't hide an album that's read a few files at a time" {
  visits = under_a_frame([[1, 2], [1, 2], [3, 4], [3, 4], [2, 3]])
  found = proposals.study(history_of([3, 0, 0, 1, 1], [1000, 1000, 0, 0], visits)).proposal
  expect found?.before.wakeups == 6 and found?.after.wakeups == 5
}

// The same disks, with a shelf that's numbered 3. The files are named by their numbers.
fn with_shelf(history: History, capacity: ByteCount, sizes: [ByteCount]) -> History {
  sized = History { ..history, sizes }
  History {
    ..sized,
    shelf: Shelf { capacity, used: bytes_on_shelf(sized, history.layout) },
    free_space: history.free_space + [Int(capacity)],
    file_names: List.filled_by(sizes.size, file => file.zero_pad(5)),
  }
}

// Each of these files is read by itself, 6 s after the last.
fn one_by_one(files: [Size]) -> List<(Int, Size)> {
  List.filled_by(files.size, visit => (6 * visit, files[visit]))
}

test "the shelf's last room goes to the file that saves most, and then by name" {
  history = history_of([0, 1, 1], [0, 0, 0], one_by_one([0, 1, 1, 2, 2]))
  expect suggest_layout(with_shelf(history, 100, [100, 100, 100])) == [0, 3, 1]
}

test "the files that leave the shelf are the lowest-ranked, and as few as make room" {
  history = history_of([3, 3, 3, 3, 1], [999, 999, 999], one_by_one([0, 1, 2, 4, 4, 4]))
  expect suggest_layout(with_shelf(history, 400, [100, 100, 100, 100, 150])) == [3, 3, 1, 1, 3]
}

test "the shelf isn't spent on a file that only needs gathering" {
  reads = [(0, Size(0)), (0, 1), (6, 0), (6, 1), (12, 2)]
  history = history_of([0, 1, 1], [100, 0, 0], reads)
  expect suggest_layout(with_shelf(history, 100, [5000, 100, 100])) == [0, 0, 3]
}

test "an empty file is shelved like any other, but not if there's no shelf" {
  history = history_of([0, 3], [0, 0, 0], one_by_one([0]))
  expect suggest_layout(with_shelf(history, 1, [0, 0])) == [3, 3]
  expect suggest_layout(with_shelf(history, 0, [0, 0])) == [0, 3]
}

test "a full history of different files is all shelved, within the limit on work" {
  files = List.filled_by(20_000, file => Size(file))
  history = history_of(files.map(file => Size(file % 3)), [0, 0, 0], one_by_one(files))
  sizes = files.map(file => ByteCount(1 + file % 7))
  expect suggest_layout(with_shelf(history, 1_000_000, sizes)).all(disk => disk == 3)
}

// Every small file would save a wake-up on the empty shelf, but none is worth the large one's
// place.
test "offers that a better one has spoiled don't use up the limit on work" {
  files = List.filled_by(20_000, visit => Size(if visit < 10_000 { 0 } else { visit - 9999 }))
  history = history_of(List.filled(10_001, 0), [0, 0, 0], one_by_one(files))
  sizes = List.filled_by(10_001, file => ByteCount(if file == 0 { 1000 } else { 1 }))
  shelved = with_shelf(history, 1000, sizes)
  var search = start_search(shelved), ranking = search.rank_files()
  expect search.fill_shelf(edit ranking) and search.work < max_work / 10
  expect files_on(search.timeline.layout, 3) == [0]
}

test "files aren't sent to a frame's disk by a plan that shelves its photo" {
  visits = under_a_frame([[1, 2], [1, 2], [1, 2]] + List.filled(100, List<Size>()))
  history = history_of([0, 1, 1], [1000, 0, 0], visits)
  expect suggest_layout(with_shelf(history, 0, [100, 400, 400])) == [0, 0, 0]
  expect suggest_layout(with_shelf(history, 100, [100, 400, 400])) == [3, 1, 1]
}
