// The file in which the owner describes the disks, and how the saved state follows it.
import json { Json }
import settings
import ./power { Drive, IdleSeconds, Joules, Model, Speed, Watts }
import ./state { Blob, ByteCount, Disk, State }

// A disk's name is also its folder's.
type DiskName = Text where is_disk_name(it), "must be 1 to 32 of a-z, 0-9, _ and -"

fn is_disk_name(name: Str) -> Bool {
  1 <= name.size <= 32 and name.bytes.all(byte => byte is 'a'..='z' | '0'..='9' | '_' | '-')
}

type Percent = Int where 0 <= it <= 100

// Reading from the awake disk costs nothing, so it keeps its newest files, up to `keep_percent`
// full, and a shelf of much-read files, up to `shelf_percent`.
data AwakeDisk {
  name: DiskName,
  capacity: ByteCount,
  keep_percent: Percent = 50,
  shelf_percent: Percent = 0,
} where keep_percent + shelf_percent <= 100, "keep_percent and shelf_percent add up to over 100"

// The defaults are those of an ordinary 3.5-inch drive.
data SleepingDisk {
  name: DiskName,
  capacity: ByteCount,
  idle_seconds: IdleSeconds = 600,
  wake_joules: Joules = 200,
  running_watts: Watts = 5,
  megabytes_per_second: Speed = 100,
}

// A drive keeps its counts from one start to the next, even if its model changes. One that's asleep
// stays so.
fn SleepingDisk.drive(self, saved: Drive?, now: Moment) -> Drive {
  model = Model {
    idle_seconds: @idle_seconds,
    wake_joules: @wake_joules,
    running_watts: @running_watts,
    megabytes_per_second: @megabytes_per_second,
  }

  var drive = saved else return Drive { model }
  drive.note_sleep(now)
  Drive { ..drive, model }
}

pub data Setup is Json { awake: AwakeDisk, sleeping: List<SleepingDisk> }

pub fn read() -> Setup {
  settings.json_file<Setup>(settings.path("DISKS") else "disks.json")
}

// Makes the saved disks those of this setup. It fails if that would lose or overfill one.
pub fn Setup.apply(self, edit state: State, now: Moment) {
  described_before = (describe_disks(state), state.shelf.capacity)
  names: List<Text> = [@awake.name] + @sleeping.map(disk => disk.name)
  if Set.of(names).size != names.size {
    fail settings.invalid("DISKS", "two disks have the same name")
  }

  for (name, disk) in state.disks.all().to_list() {
    if names.has(name) { continue }

    // An empty file uses no space, so `used` doesn't tell.
    if disk.used > 0 or state.count_blobs_on(name) > 0 {
      fail settings.invalid("DISKS", "disk {name} is missing, but it has files")
    }

    state.disks.remove(name)
  }

  state.bytes_to_keep = @awake.capacity * @awake.keep_percent / 100
  put_disk(edit state, @awake.name, @awake.capacity, drive: none)
  for disk in @sleeping {
    put_disk(
      edit state,
      disk.name,
      disk.capacity,
      disk.drive(state.disks.get(disk.name)?.drive, now),
    )
  }

  resize_shelf(edit state, @awake.capacity * @awake.shelf_percent / 100)

  // The waiting moves were planned for other disks, or another shelf.
  if (describe_disks(state), state.shelf.capacity) != described_before {
    for name in state.moves.all().keys() { state.moves.remove(name) }
  }
}

fn describe_disks(state: State) -> List<(Text, ByteCount, Model?)> {
  state.disks.all().to_list().map(((name, disk)) => (name, disk.capacity, disk.drive?.model))
}

fn put_disk(edit state: State, name: Str, capacity: ByteCount, drive: Drive?) {
  saved = state.disks.get(name) else Disk { capacity }
  if saved.used > capacity {
    fail settings.invalid("DISKS", "disk {name} already holds {saved.used} bytes")
  }

  state.disks.put(name, Disk { ..saved, capacity, drive })
}

// Files that no longer fit become held uploads, the largest first. Those on a disk that's no longer
// the awake one become ordinary files there.
fn resize_shelf(edit state: State, capacity: ByteCount) {
  shelved = state.blobs.all_by(it => it.shelved).to_list()
  for (id, _) in shelved.sorted_by(((_, blob)) => (-blob.size, blob.file_name())) {
    blob = state.blobs.get(id) else panic("it was just listed")
    if state.shelf.used <= capacity and state.disk(blob.disk).drive is none { continue }
    state.shelf.used -= blob.bytes_on_shelf()
    state.blobs.put(id, Blob { ..blob, is_shelved: false })
  }

  state.shelf.capacity = capacity
}
