// The file in which the owner describes the disks, and how the saved state follows it.
import json { Json }
import settings
import ./state { ByteCount, Disk, State }

// A disk's name is also its folder's.
type DiskName = Text where is_disk_name(it), "must be 1 to 32 of a-z, 0-9, _ and -"

fn is_disk_name(name: Str) -> Bool {
  1 <= name.size <= 32 and name.bytes.all(byte => byte is 'a'..='z' | '0'..='9' | '_' | '-')
}

data AwakeDisk { name: DiskName, capacity: ByteCount }
data SleepingDisk { name: DiskName, capacity: ByteCount }

pub data Setup is Json { awake: AwakeDisk, sleeping: List<SleepingDisk> }

pub fn read() -> Setup {
  settings.json_file<Setup>(settings.path("DISKS") else "disks.json")
}

// Makes the saved disks those of this setup.
pub fn Setup.apply(self, edit state: State) {
  names = [@awake.name] + @sleeping.map(disk => disk.name)
  if Set.of(names).size != names.size {
    fail settings.invalid("DISKS", "two disks have the same name")
  }

  for name in state.disks.all().keys() {
    if not names.has(name) { state.disks.remove(name) }
  }

  state.disks.put(@awake.name, Disk { capacity: @awake.capacity, can_sleep: false })
  for disk in @sleeping {
    state.disks.put(disk.name, Disk { capacity: disk.capacity, can_sleep: true })
  }
}
