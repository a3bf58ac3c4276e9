// States for the tests that need no server.
import server/saved_state
import ./ledger
import ./power { Drive, Model }
import ./state { ByteCount, Disk, Move, State }

pub const noon = Moment.from_seconds(1_800_014_400)

// A lone request costs 100 + 60 * 5 = 400 joules.
pub const model = Model { idle_seconds: 60, wake_joules: 100, running_watts: 5 }

// The awake disk "ssd" holds 100 bytes, and the sleeping "left" and "right" hold 1,000 each.
pub fn empty_home() -> State {
  var state = State { bytes_to_keep: 50 }
  state.disks.put("ssd", Disk { capacity: 100 })
  for name in ["left", "right"] {
    state.disks.put(name, Disk { capacity: 1000, drive: Drive { model } })
  }

  state
}

// Adds a file of Ann's, whose blob's id is like "a@left".
pub fn add_file(edit state: State, name: Str, disk: Str, size: ByteCount) {
  id = "{name}@{disk}"
  ledger.reserve(edit state, id, disk, size, noon)
  ledger.publish(edit state, saved_state.fake_tx("ann", noon), name, id, "hash")
}

// Adds a file on left, with a waiting move to the shelf and a copy, such as "a@shelf", that's been
// written for it.
pub fn begin_shelving(edit state: State, name: Str, size: ByteCount) -> Move {
  add_file(edit state, name, "left", size)
  move = Move { name, blob: "{name}@left", to: "ssd" }
  state.moves.put(name, move)
  ledger.reserve(edit state, "{name}@shelf", "ssd", size, noon)
  move
}

// The same disks, with a shelf of 30 bytes that has these files.
pub fn home_with_shelf(files: [(Text, Int)]) -> State {
  var state = empty_home()
  state.shelf.capacity = 30
  for (name, size) in files {
    move = begin_shelving(edit state, name, size)
    ledger.finish_move(edit state, move, "{name}@shelf", "hash")
    ledger.release(edit state, move.blob)
  }

  state
}

pub fn shelved_in(state: State) -> List<Text> {
  state.files.all()
    .to_list()
    .filter(((_, file)) => state.blob_of(file).is_shelved)
    .map(row => row.0)
}
