import ./samples { model }

fn read_at(seconds: Int, file: Size) -> Read { Read { at: Moment.from_seconds(seconds), file } }

test "two files that are read together cost less on one disk" {
  reads = [read_at(0, 0), read_at(10, 1), read_at(1000, 0), read_at(1000, 1)]
  expect cost_of(reads, [0, 1], [model, model]) == Cost { wakeups: 4, millijoules: 1_600_000 }
  expect cost_of(reads, [1, 1], [model, model]) == Cost { wakeups: 2, millijoules: 850_000 }
  expect cost_of([], [], []) == Cost {}
}

// A slow model, which looks at each drive once a second, with a countdown to when it sleeps.
fn cost_by_the_second(uses_at: [(Int, Size)], models: [Model]) -> Cost {
  var cost = Cost {}
  end = (uses_at.last()?.0 else 0) + 1000
  for disk, drive in models {
    var countdown = 0
    for second in 0..end {
      if uses_at.has((second, disk)) {
        if countdown == 0 {
          cost.wakeups += 1
          cost.millijoules += drive.wake_joules * 1000
        }

        countdown = drive.idle_seconds
      }

      if countdown > 0 {
        cost.millijoules += drive.running_watts * 1000
        countdown -= 1
      }
    }
  }

  cost
}

type Gap = Int where 0 <= it <= 70
type OneOfThree = Int where 0 <= it < 3
type DiskOrShelf = Int where 0 <= it <= 3

test "a replay costs what the drives would use, second by second" (
  steps: List<(Gap, OneOfThree)>,
  layout: [DiskOrShelf; 3],
) {
  models = [
    model,
    Model { idle_seconds: 4, wake_joules: 7, running_watts: 11 },
    Model { idle_seconds: 30, wake_joules: 0, running_watts: 1 },
  ]

  var second = 0, reads = List<Read>(), uses_at = List<(Int, Size)>()
  for (gap, file) in steps {
    second += gap
    reads.push(read_at(second, file))
    uses_at.push((second, layout[file]))
  }

  expect cost_of(reads, layout.map(disk => Size(disk)), models)
    == cost_by_the_second(uses_at, models)
}
