import ./power { Model }
import ./replay { Read }
import ./samples { model }
import ./state { ByteCount, Shelf }

// Three like disks, and files of 100 bytes. Each visit reads its files at once, an hour after the
// last.
fn history_of(
  layout: [Size],
  visits: [List<Size>],
  free_space: [Int] = [1000, 1000, 1000],
) -> History {
  var reads = List<Read>()
  for hour, files in visits {
    for file in files {
      reads.push(Read { at: Moment.from_seconds(hour * 3600), file })
    }
  }

  sizes = layout.map(_ => ByteCount(100))
  History { models: [model, model, model], free_space, sizes, layout, reads }
}

test "files that are read together are gathered on one disk" {
  proposal = propose(history_of([0, 1, 2, 2], [[0, 1, 2], [3], [2, 1, 0]])) else panic("it saves")
  expect Set.of(proposal.layout[..3]).size == 1 and proposal.layout[3] == 2
  expect proposal.before == Cost { wakeups: 7, millijoules: 2_800_000 }
  expect proposal.after == Cost { wakeups: 3, millijoules: 1_200_000 }
}

test "nothing is proposed for files that are read apart, or are together already" {
  expect propose(history_of([0, 1], [[0], [1], [0]])) is none
  expect propose(history_of([0, 0], [[0, 1], [0, 1]])) is none
  expect propose(history_of([], [])) is none
}

test "a group goes where there's room, or stays" {
  expect propose(history_of([0, 1], [[0, 1]], [99, 100, 1000]))?.layout == [1, 1]
  expect propose(history_of([0, 1], [[0, 1]], [100, 99, 1000]))?.layout == [0, 0]
  expect propose(history_of([0, 1], [[0, 1]], [99, 99, 1000])) is none
}

test "a file goes with the companion that it's read with most" {
  visits: List<List<Size>> = [[0, 1], [1, 2], [1, 2]]
  expect propose(history_of([0, 0, 1], visits, [0, 100, 0]))?.layout == [0, 1, 1]
}

test "an album is gathered though no single visit's files are worth moving" {
  visits: List<List<Size>> = [[0, 1], [0, 1], [2, 3], [2, 3], [1, 2]]
  expect propose(history_of([0, 0, 1, 1], visits))?.after.wakeups == 5
}

test "a move has to pay for its own copying" {
  // Copying 4 GB takes both drives 40 s, which is the 400 joules that a visit saves.
  once = History {
    ..history_of([0, 1], [[0, 1]], [1 << 40, 1 << 40, 0]),
    sizes: [4_000_000_000, 4_000_000_000],
  }

  expect propose(once) is none
  twice = History { ..once, reads: history_of([0, 1], [[0, 1], [0, 1]]).reads }
  expect propose(twice)?.moving_millijoules == 400_000
}

test "a layout that costs the same or more is turned down" {
  history = history_of([0, 0], [[0, 1]])
  expect judge(history, [1, 1]) is none and judge(history, [0, 1]) is none
}

test "a layout that doesn't fit is turned down, even if others leave to make room" {
  expect judge(history_of([0, 1], [[0, 1]], [1000, 100, 0]), [1, 1])?.arriving_bytes == [0, 100, 0]
  expect judge(history_of([0, 1], [[0, 1]], [1000, 99, 0]), [1, 1]) is none
  expect judge(history_of([0, 1, 1], [[0, 1]], [1000, 99, 0]), [1, 1, 0]) is none
}

// File 0 is on the shelf, and files 1 and 2 are each read from a disk of their own.
fn with_full_shelf(capacity: ByteCount, free_on_awake: Int) -> History {
  history = history_of([3, 0, 1], [[1], [2]], [100, 100, 100, free_on_awake])
  History { ..history, shelf: Shelf { capacity, used: 100 } }
}

test "the shelf's limit counts the files that leave it, but the awake disk's free space doesn't" {
  expect judge(with_full_shelf(100, 100), [0, 3, 1])?.shelf_growth == 0
  expect judge(with_full_shelf(100, 99), [0, 3, 1]) is none
  expect judge(with_full_shelf(200, 100), [3, 3, 1])?.shelf_growth == 100
  expect judge(with_full_shelf(199, 100), [3, 3, 1]) is none
}

test "a file only leaves the shelf for a disk that a newcomer comes from" {
  expect judge(with_full_shelf(100, 100), [1, 0, 3]) is not none
  expect judge(with_full_shelf(100, 100), [each(0, 2), 0, 3]) is none
}

test "a copy to or from the shelf is priced by its sleeping disk alone" {
  slow = Model { ..model, megabytes_per_second: 1, running_watts: 7 }
  history = History { ..with_full_shelf(100, 100), models: [slow, model, model] }
  expect cost_of_moves(History { ..history, sizes: [2001, 1000, 100_001] }, [0, 3, 3])
    == 3 * 7 + 1 * 7 + 2 * 5
}

type Small = Int where 0 <= it < 6
type OneOfThree = Int where 0 <= it < 3

// The times are in no order, as when the clock has been set back.
test "whatever was read, a proposal saves energy and its moves all fit" (
  files: [(OneOfThree, u8); 6],
  free_space: [u8; 3],
  reads: List<(u8, Small)>,
) {
  history = History {
    models: [model, Model { ..model, idle_seconds: 4 }, Model { ..model, running_watts: 50 }],
    free_space: free_space.map(bytes => Int(bytes)),
    sizes: files.map(file => ByteCount(file.1)),
    layout: files.map(file => Size(file.0)),
    reads: reads.map(((second, file)) => Read { at: Moment.from_seconds(second), file }),
  }

  if propose(history) is some(proposal) {
    expect proposal.after.millijoules + proposal.moving_millijoules < proposal.before.millijoules
  }

  // This looks at the search's own answer, since one that didn't fit would just be turned down.
  var room = copy history.free_space
  for file, disk in grouping.suggest_layout(history) {
    if disk != history.layout[file] { room[disk] -= history.sizes[file] }
  }

  expect room.all(bytes => bytes >= 0)
}
