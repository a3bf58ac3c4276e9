// What the owner sees of the disks.
import json { Json }
import server/http { Request, Staff }
import server/verbs { Verbs }
import ./power { Wakeups }
import ./state { Disk, database }

pub fn add_routes(edit router: http.Router<Text>) { router.read("GET /disks", show_disks) }

type Energy = Decimal(3)

fn joules(millijoules: Int) -> Energy { Energy.units(millijoules) }

type Power = always_awake | running | asleep

data WakeupsView { total: Int, download: Int, upload: Int, cleanup: Int }

data DiskView {
  name: Text,
  power: Power,
  capacity: Int,
  used: Int,
  wakeups: WakeupsView,
  joules: Energy,
}

data DisksView is Json { disks: List<DiskView> }

fn view_disk(name: Str, disk: Disk, now: Moment) -> DiskView {
  wakeups = disk.drive?.wakeups else Wakeups {}
  DiskView {
    name,
    power: match disk.drive {
      none => :always_awake
      some(drive) => if drive.is_running(now) { :running } else { :asleep }
    },
    capacity: disk.capacity,
    used: disk.used,
    wakeups: WakeupsView {
      total: wakeups.total(),
      download: wakeups.download,
      upload: wakeups.upload,
      cleanup: wakeups.cleanup,
    },
    joules: joules(disk.drive?.millijoules else 0),
  }
}

fn show_disks(_: Staff<Text>, request: Request) -> DisksView {
  now = Clock.now()
  database.read(request, state => {
    DisksView {
      disks: state.disks.all().to_list().map(((name, disk)) => view_disk(name, disk, now)),
    }
  })
}
