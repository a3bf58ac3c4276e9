// Holds the search to what it must find, by a slow model that's written from README.md's words.
import random
import ./power { Model }
import ./proposals
import ./replay { Read }
import ./state { ByteCount }

// A disk's time from a wake-up until it next sleeps, and the files that were read from it.
data Awake { disk: Size, from: Moment, until: Moment, files: List<Size> = [] }

// The reads have to be in order of time.
fn times_awake(history: History, layout: [Size]) -> List<Awake> {
  var times = List<Awake>()
  for disk, model in history.models {
    var own = List<Awake>()
    for request in history.reads.filter(request => layout[request.file] == disk) {
      if own.all(time => time.until <= request.at) {
        own.push(Awake { disk, from: request.at, until: request.at })
      }

      edit latest = own[own.size - 1]
      latest.until = request.at + Duration.from_seconds(model.idle_seconds)
      latest.files.push(request.file)
    }

    times.append(own)
  }

  times
}

fn energy_with_copying(history: History, layout: [Size]) -> Int {
  var energy = replay.cost_of(history.reads, layout, history.models).millijoules
  for file, disk in layout { energy += history.cost_to_move(file, disk) }
  energy
}

fn has_room_for(history: History, layout: [Size]) -> Bool {
  var room = copy history.free_space
  for file, disk in layout {
    if disk != history.layout[file] { room[disk] -= history.sizes[file] }
  }

  room.all(bytes => bytes >= 0)
}

// Returns a better layout that fits, if one run's files can go to a disk that ran during it.
fn saving_left(history: History, layout: [Size]) -> List<Size>? {
  times = times_awake(history, layout)
  for run in times {
    for other in times.filter(other => other.from < run.until and run.from < other.until) {
      var moved = copy layout
      for file in run.files { moved[file] = other.disk }
      is_better = energy_with_copying(history, moved) < energy_with_copying(history, layout)
      if is_better and has_room_for(history, moved) { return moved }
    }
  }

  none
}

// Two to four unlike disks, and up to 12 files whose copying may cost more than a wake-up. In most
// homes a frame reads file 0 for some or all of the time. Whole seconds make many ties.
fn draw_history(edit rng: random.Rng) -> History {
  (disks, files) = (2 + rng.below(3), 2 + rng.below(11))
  var history = History {}
  for _ in 0..disks {
    history.free_space.push(rng.below(8) * 5_000_000)
    history.models.push(Model {
      idle_seconds: [4, 4, 6, 20][rng.below(4)],
      wake_joules: [0, 30, 200, 200][rng.below(4)],
      running_watts: [0, 5, 5, 20][rng.below(4)],
      megabytes_per_second: [1, 100][rng.below(2)],
    })
  }

  for _ in 0..files {
    history.sizes.push((1 + rng.below(3)) * 5_000_000)
    history.layout.push(rng.below(disks))
  }

  frame_seconds = rng.below(100)
  for second in 0..60 {
    at = Moment.from_seconds(second)
    if second < frame_seconds and second % 2 == 0 { history.reads.push(Read { at, file: 0 }) }
    if rng.below(5) > 0 { continue }
    for _ in 0..=rng.below(3) { history.reads.push(Read { at, file: rng.below(files) }) }
  }

  history
}

test "whatever was read, no run's files are left that would save energy on a disk beside them" (
  seed: u64,
) {
  var rng = random.new(seed)
  for _ in 0..100 {
    history = draw_history(edit rng)
    planned = proposals.study(history).proposal?.layout else history.layout
    expect saving_left(history, planned) is none
  }
}

const drowsy = Model { idle_seconds: 4, wake_joules: 200, running_watts: 5 }

// Three like disks. File 0 is too large to move, and the others have 100 bytes. The reads are each
// a second and a file.
fn history_of(layout: [Size], free_space: [Int], reads: [(Int, Size)]) -> History {
  History {
    models: [drowsy, drowsy, drowsy],
    free_space,
    sizes: List.filled_by(layout.size, file => ByteCount(if file == 0 { 1 << 30 } else { 100 })),
    layout,
    reads: reads.map(((second, file)) => Read { at: Moment.from_seconds(second), file }),
  }
}

// A frame reads file 0 every 3 s, and each visit reads its files at once, 6 s after the last.
fn under_a_frame(visits: [List<Size>]) -> List<(Int, Size)> {
  var reads = List<(Int, Size)>()
  for number, files in visits {
    reads.push((6 * number, 0))
    for file in files { reads.push((6 * number, file)) }
    reads.push((6 * number + 3, 0))
  }

  reads
}

test "a pair is gathered after 19,900 quick downloads by a frame" {
  reads = List.filled(19_900, (0, Size(0))) + under_a_frame([[1], [2], [3, 4], [3, 4], [3, 4]])
  found = proposals.study(history_of([0, 1, 2, 1, 2], [0, 100, 100], reads)).proposal
  expect found?.before.wakeups == 9 and found?.after.wakeups == 6
  expect found?.arriving_bytes.sum() == 100
}

test "a full history of different pairs under a frame is all gathered, within the limit on work" {
  pairs = 5000
  layout = List.filled_by(2 * pairs + 1, file => Size(if file == 0 { 0 } else { 1 + file % 2 }))
  reads = under_a_frame(List.filled_by(pairs, pair => [2 * pair + 1, 2 * pair + 2]))
  found = proposals.study(history_of(layout, [0, 50 * pairs, 50 * pairs], reads)).proposal
  expect found?.after.wakeups == pairs + 1
}

test "a pair is gathered under a frame though the clock was set back between its visits" {
  visits = under_a_frame([[1], [2], [3, 4]])
  found = proposals.study(history_of([0, 1, 2, 1, 2], [0, 100, 100], visits + visits)).proposal

  // Each of the pair's visits saves one. The disk that it leaves is then read twice at one moment,
  // which saves a third.
  expect found?.before.wakeups == 10 and found?.after.wakeups == 7
}

test "the last room beside a frame goes to the file that's read most" {
  reads = under_a_frame([[1], [2], [2], [3]])
  expect suggest_layout(history_of([0, 1, 1, 1], [100, 0, 0], reads)) == [0, 1, 0, 1]
}

test "a file isn't sent to a cheaper disk that never runs with its own, since it couldn't be moved" {
  history = History {
    ..history_of([0, 1], [100, 0, 0], [(0, 0), (4, 1), (8, 0)]),
    models: [Model { ..drowsy, wake_joules: 1 }, drowsy, drowsy],
  }

  expect suggest_layout(history) == [0, 1]
}

// Each slide is only worth moving once the next has gone to the frame's disk, so a pass moves one.
test "a search that's too long stops at its limit, and proposes what it has found" {
  set_time_limit(120s)
  slides = 2000
  layout = List.filled_by(slides + 1, file => Size(if file == 0 { 0 } else { 1 + file % 2 }))
  reads = List.filled_by(20_000, i => (3 * i, Size(if i < slides { i + 1 } else { 0 })))
  found = proposals.study(history_of(layout, [50 * slides - 100, 0, 0], reads)).proposal
  expect found is some(proposal) and 0 < proposal.arriving_bytes[0] < 50 * slides - 100
}

test "a frame whose photo is shelved doesn't hide an album that's read a few files at a time" {
  visits = under_a_frame([[1, 2], [1, 2], [3, 4], [3, 4], [2, 3]])
  found = proposals.study(history_of([3, 0, 0, 1, 1], [1000, 1000, 0, 0], visits)).proposal
  expect found?.before.wakeups == 6 and found?.after.wakeups == 5
}
