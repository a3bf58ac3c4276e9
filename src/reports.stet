// What the owner sees of the disks.
import json { Json }
import server/http { Request, Staff }
import server/verbs { Verbs }
import ./state { database }

pub fn add_routes(edit router: http.Router<Text>) { router.read("GET /disks", show_disks) }

data DiskView { name: Text, capacity: Int, used: Int, can_sleep: Bool }
data DisksView is Json { disks: List<DiskView> }

fn show_disks(_: Staff<Text>, request: Request) -> DisksView {
  database.read(request, state => {
    disks = state.disks.all().to_list().map(((name, disk)) => {
      DiskView { name, capacity: disk.capacity, used: disk.used, can_sleep: disk.can_sleep }
    })

    DisksView { disks }
  })
}
