// States for the tests that need no server.
import server/saved_state
import ./ledger
import ./power { Drive, Model }
import ./state { ByteCount, Disk, State }

pub const noon = Moment.from_seconds(1_800_014_400)

// A lone request costs 100 + 60 * 5 = 400 joules.
pub const model = Model { idle_seconds: 60, wake_joules: 100, running_watts: 5 }

// The awake disk "ssd" holds 100 bytes, and the sleeping "left" and "right" hold 1,000 each.
pub fn empty_home() -> State {
  var state = State { bytes_to_keep: 50 }
  state.disks.put("ssd", Disk { capacity: 100 })
  for name in ["left", "right"] {
    state.disks.put(name, Disk { capacity: 1000, drive: Drive { model } })
  }

  state
}

// Adds a file of Ann's, whose blob's id is like "a@left".
pub fn add_file(edit state: State, name: Str, disk: Str, size: ByteCount) {
  id = "{name}@{disk}"
  ledger.reserve(edit state, id, disk, size, noon)
  ledger.publish(edit state, saved_state.fake_tx("ann", noon), name, id, "hash")
}
