// Waking the disks, and keeping them running. Code comes through here before it touches a disk's
// bytes.
import tasks
import server/rules
import ./power { Cause, Drive }
import ./state { State, database }

fn edit_drive(edit state: State, name: Str, change: fn(edit Drive)) {
  var disk = state.disk(name)
  if edit disk.drive is some(drive) {
    change(edit drive)
    state.disks.put(name, disk)
  }
}

// Uses a disk for someone's request, even if it has to be woken.
pub fn wake(edit state: State, disk: Str, cause: Cause, now: Moment) {
  edit_drive(edit state, disk, drive => drive.wake(cause, now))
}

// Uses these disks if all of them are running, and otherwise returns false and uses none.
pub fn use_if_running(edit state: State, disks: [Text], now: Moment) -> Bool {
  claim if result {
    every name in disks { (old state).disks.row(name)?.is_running(now) == true }
  }

  claim result or identical(state, old state)

  if not disks.all(disk => state.disk(disk).is_running(now)) { return false }
  keep_running(edit state, disks, now)
  true
}

fn keep_running(edit state: State, disks: [Text], now: Moment) {
  for disk in disks {
    edit_drive(edit state, disk, drive => drive.keep_running(now))
  }
}

// Runs a transfer on disks that were just used, and doesn't let them fall asleep until it ends.
pub fn while_busy<T: Owned, E>(disks: [Text], transfer: fn() -> T fails E) -> T fails E {
  idle_times = disks.filter_map(disk => database.state().disk(disk).drive?.model.idle_time())
  shortest = idle_times.min() else return transfer()
  tasks.cancel_when(transfer, () => {
    while tasks.sleep(min(shortest / 4, 5s)) is :woke {
      database.change(
        rules.no_caller(),
        (state, tx) => keep_running(edit state, disks, tx.now),
      ) catch e {
        if not tasks.is_canceled() { Log.line("couldn't note a busy disk: {e}") }
      }
    }
  })
}
