// What a test puts in disks.json. These aren't the server's own types, so that its names for the
// fields and its defaults are tested too. A field that's none is left out of the file.
import json { Json }

pub data Awake {
  name: Text = "ssd",
  capacity: Int,
  keep_percent: Int? = none,
  shelf_percent: Int? = none,
}

pub data Sleeper { name: Text, capacity: Int, idle_seconds: Int? = none, wake_joules: Int? = none }

pub data Disks { awake: Awake, sleeping: List<Sleeper> = [] }
pub Disks is Json

// A sleeping disk with the shortest idle time. A lone request costs 200 + 4 * 5 = 220 joules.
pub fn drowsy(name: Str, capacity: Int) -> Sleeper { Sleeper { name, capacity, idle_seconds: 4 } }

// The disks of most scenes. A lone request to left or right costs 100 + 60 * 5 = 400 joules.
pub fn small_disks(idle_seconds: Int = 60, shelf_percent: Int? = none) -> Disks {
  Disks {
    awake: Awake { capacity: 100, shelf_percent },
    sleeping: [
      Sleeper { name: "left", capacity: 1000, idle_seconds, wake_joules: 100 },
      Sleeper { name: "right", capacity: 1000, idle_seconds, wake_joules: 100 },
    ],
  }
}

// The name and the capacity of each of `small_disks`.
pub const capacities: List<(Text, Int)> = [("ssd", 100), ("left", 1000), ("right", 1000)]

// An awake disk that keeps no held file once a runs, and the drowsy disk a.
pub fn ssd_and_a(ssd: Int = 100, a: Int = 1000) -> Disks {
  Disks { awake: Awake { capacity: ssd, keep_percent: 0 }, sleeping: [drowsy("a", a)] }
}

// The same, with a second drowsy disk, b.
pub fn ssd_a_and_b(a: Int = 1000, b: Int = 900) -> Disks {
  Disks { ..ssd_and_a(), sleeping: [drowsy("a", a), drowsy("b", b)] }
}

// An awake disk of 1,000 bytes with a shelf, and the drowsy disk a.
pub fn shelf_and_a(keep_percent: Int = 0, shelf_percent: Int? = 30, a: Int = 5000) -> Disks {
  Disks { awake: Awake { capacity: 1000, keep_percent, shelf_percent }, sleeping: [drowsy("a", a)] }
}

pub fn awake_only(capacity: Int, shelf_percent: Int? = none) -> Disks {
  Disks { awake: Awake { capacity, shelf_percent } }
}

test "a field that isn't given is left out of the file" {
  expect json.encode(awake_only(7)) == `{"awake":{"name":"ssd","capacity":7},"sleeping":[]}`
}
