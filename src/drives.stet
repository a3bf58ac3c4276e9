// Waking the disks, and keeping them running. Code comes through here before it touches a disk's
// bytes.
import error
import tasks
import server/rules
import ./power { Cause, Drive }
import ./state { State, database }

fn edit_drive(edit state: State, name: Str, change: fn(edit Drive)) {
  var disk = state.disk(name)
  if edit disk.drive is some(drive) {
    change(edit drive)
    state.disks.put(name, disk)
  }
}

// Uses a disk for someone's request, even if it has to be woken.
pub fn wake(edit state: State, disk: Str, cause: Cause, now: Moment) {
  edit_drive(edit state, disk, drive => drive.wake(cause, now))
}

// Uses these disks if all of them are running, and otherwise returns false and uses none.
pub fn use_if_running(edit state: State, disks: [Text], now: Moment) -> Bool {
  claim if result {
    every name in disks { (old state).disks.row(name)?.is_running(now) == true }
  }

  claim result or identical(state, old state)

  if not disks.all(disk => state.disk(disk).is_running(now)) { return false }
  for disk in disks {
    edit_drive(edit state, disk, drive => drive.keep_running(now))
  }

  true
}

// Makes each drive that's asleep stay so until it's woken, whatever the clock does.
pub fn note_sleep() {
  disks = database.state().disks.all().values()
  now = Clock.now()
  if not disks.any(disk => disk.drive?.has_dozed_off(now) == true) { return }
  database.change(rules.no_caller(), (state, tx) => {
    tx.allow_when_full()
    for disk in state.disks.all().keys() {
      edit_drive(edit state, disk, drive => drive.note_sleep(tx.now))
    }
  })
}

// Uses these disks for a chore, as `use_if_running` does, in a change of its own.
pub fn note_chore(disks: [Text]) -> Bool {
  claim if succeeds and result {
    any use_if_running(_, used, _) returned true { used == disks }
  }

  database.change(rules.no_caller(), (state, tx) => {
    tx.allow_when_full()
    use_if_running(edit state, disks, tx.now)
  })
}

// How often a drive's use is noted during a long transfer.
fn heartbeat_of(drive: Drive) -> Duration { min(drive.model.idle_time() / 4, 5s) }

pub fn was_just_used(state: State, disks: [Text], now: Moment) -> Bool {
  claim if result {
    every name in disks { state.disks.row(name)?.is_running(now) == true }
  }

  disks.all(disk => {
    drive = state.disk(disk).drive else return true
    drive.last_used is some(last) and 0 <= now.ms() - last.ms() < heartbeat_of(drive).ms()
  })
}

// A chore asks this before each of its steps, and stops if the answer is false. Its heartbeat can
// come too late, as when the machine is suspended, or the chore's own calls block the core.
pub fn may_go_on(disks: [Text]) -> Bool {
  claim if succeeds and result {
    (any was_just_used(_, asked, _) returned true { asked == disks })
      or any use_if_running(_, asked, _) returned true { asked == disks }
  }

  was_just_used(database.state(), disks, Clock.now()) or note_chore(disks)
}

// Runs a request's transfer on a disk that was just woken for it, and doesn't let that fall asleep
// until it ends. If it does so anyway, the transfer goes on, and that counts as another wake-up.
pub fn while_busy<T: Owned, E>(disk: Str, cause: Cause, transfer: fn() -> T fails E) -> T fails E {
  with_heartbeat([disk], transfer, () => {
    database.change(rules.no_caller(), (state, tx) => wake(edit state, disk, cause, tx.now))
  })
}

// Runs a chore on disks that were just used, and keeps them running. It never starts one again.
pub fn while_running<T: Owned, E>(disks: [Text], chore: fn() -> T fails E) -> T fails E {
  with_heartbeat(disks, chore, () => { _ = note_chore(disks) })
}

// Returns none if none of these disks can sleep.
fn heartbeat_for(disks: [Text]) -> Duration? {
  disks.filter_map(disk => database.state().disk(disk).drive.map(heartbeat_of)).min()
}

fn with_heartbeat<T: Owned, E>(
  disks: [Text],
  work: fn() -> T fails E,
  beat: concurrent fn() fails error.Error,
) -> T fails E {
  shortest = heartbeat_for(disks) else return work()
  tasks.cancel_when(work, () => {
    while tasks.sleep(shortest) is :woke {
      beat() catch e {
        if not tasks.is_canceled() { Log.line("couldn't note a busy disk: {e}") }
      }
    }
  })
}
