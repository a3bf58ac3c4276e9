// The work that's done in the background.
import tasks
import server/http
import ./state { database }
import ./sweeping

pub fn add_work(edit router: http.Router<Text>) { router.background(do_chores) }

fn do_chores() {
  while tasks.sleep(1s) is :woke {
    var failed = Set<Text>()
    sweeping.abandon_unfinished()
    for disk in database.state().disks.all().keys() { sweeping.sweep(disk, edit failed) }
  }
}
