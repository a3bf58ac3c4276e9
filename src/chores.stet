// The work that's done in the background, on whichever disks happen to be running.
import tasks
import server/http
import server/rules
import ./drives
import ./holding
import ./moving
import ./planning
import ./state { Move, State, database }
import ./sweeping

pub fn add_work(edit router: http.Router<Text>) { router.background(do_chores) }

fn count_wakeups(state: State) -> Int {
  state.disks.all().values().sum(disk => disk.drive?.wakeups.total() else 0)
}

fn do_chores() {
  // A blob whose chore has failed is left alone until a disk next wakes. Each try uses its disk, so
  // trying again and again would never let that sleep.
  var failed = Set<Text>(), wakeups = 0
  while tasks.sleep(1s) is :woke {
    if replace(edit wakeups, count_wakeups(database.state())) != wakeups { failed = Set() }
    note_sleep()
    sweeping.abandon_unfinished()
    for disk in database.state().disks.all().keys() { sweeping.sweep(disk, edit failed) }
    make_moves(planning.moves_to_try(database.state(), Clock.now(), failed), edit failed)
    make_moves(holding.next_batch(database.state(), Clock.now(), failed), edit failed)
  }
}

fn note_sleep() {
  disks = database.state().disks.all().values()
  now = Clock.now()
  if not disks.any(disk => disk.drive?.has_dozed_off(now) == true) { return }
  database.change(rules.no_caller(), (state, tx) => {
    tx.allow_when_full()
    drives.note_sleep(edit state, tx.now)
  })
}

fn make_moves(moves: [Move], edit failed: Set<Text>) {
  for move in moves {
    moving.try_move(move) catch e {
      if tasks.is_canceled() { return }
      Log.line("couldn't move blob {move.blob} to {move.to}: {e}")
      failed.add(move.blob)
    }
  }
}
