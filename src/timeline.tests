import ./power { Model }
import ./replay { Read }
import ./samples { model }

type File = Int where 0 <= it < 5
type Disk = Int where 0 <= it <= 3  // The last is the shelf.

// The times are in no order, as when the clock has been set back.
test "each move saves just what two whole replays say" (
  layout: [Disk; 5],
  reads: List<(u8, File)>,
  moves: List<(List<File>, Disk, Disk)>,
) {
  history = History {
    models: [model, Model { ..model, idle_seconds: 4 }, Model { ..model, running_watts: 50 }],
    layout: layout.map(disk => Size(disk)),
    reads: reads.map(((second, file)) => Read { at: Moment.from_seconds(second), file }),
  }

  var timeline = Timeline(history), expected = copy history.layout
  for (wanted, from, to) in moves {
    files = Set.of(wanted).keys().filter(file => expected[file] == from).map(file => Size(file))
    before = replay.cost_of(history.reads, expected, history.models)
    for file in files { expected[file] = to }
    after = replay.cost_of(history.reads, expected, history.models)
    expect timeline.try_moving(files, from, to) == before.millijoules - after.millijoules
    expect files.sum(file => timeline.move_file(file, to)) == before.millijoules - after.millijoules
    expect timeline.layout == expected
  }
}
