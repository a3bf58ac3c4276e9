// The work that's done in the background, on whichever disks happen to be running.
import tasks
import server/http
import server/saved_state
import ./drives
import ./holding
import ./moving
import ./planning
import ./power
import ./presence { Away }
import ./state { Move, State, database }
import ./sweeping
import ./volumes

pub fn add_work(edit router: http.Router<Text>) {
  router.background(do_chores)
  router.background(watch_for_sleep)
  router.background(sweeping.serve_cleanups)
}

// This has a task of its own, so that a long chore doesn't hold it up.
fn watch_for_sleep() {
  while tasks.sleep(1s) is :woke {
    drives.note_sleep() catch e {
      if tasks.is_canceled() { return }
      Log.line("couldn't note a sleeping disk: {e}")
      _ = tasks.sleep(1m)
    }
  }
}

fn count_wakeups(state: State) -> Int {
  state.disks.all().values().sum(disk => disk.drive?.wakeups.total() else 0)
}

// The latest check found this disk running.
spec fn was_found_running(disk: Str) -> Bool {
  last drives.may_go_on(disks) returned true and disks.has(disk)
}

fn do_chores() {
  // A chore never wakes a disk, and only looks for one or uses its blobs while it's running.
  claim never uses power.Drive.wake
  claim never uses files except [
    volumes.copy_blob,
    volumes.remove,
    presence.look_for,
    saved_state.Store,
  ]
  claim before presence.look_for(disk) { was_found_running(disk) }
  claim before volumes.open(disk, _) { was_found_running(disk) }
  claim before volumes.write(disk, _, _, _) { was_found_running(disk) }
  claim before volumes.remove(disk, _) { was_found_running(disk) }

  // A blob whose chore has failed is left alone until a disk next wakes. Each try uses its disk, so
  // trying again and again would never let that sleep.
  var failed = Set<Text>(), wakeups = 0
  var has_backlog = List<Text>()  // the disks that were getting more than one batch of held files
  var plan = 0, were_given_files = List<Text>()
  while tasks.sleep(1s) is :woke {
    has_woken = replace(edit wakeups, count_wakeups(database.state())) != wakeups
    is_new_plan = replace(edit plan, database.state().latest_plan) != plan
    if has_woken { failed = Set() }
    sweeping.abandon_unfinished()

    // The awake disk has no wake-up at which to be found again.
    awake = database.state().awake_disk()
    if Away.has(awake) and drives.may_go_on([awake]) { _ = presence.look_for(awake) }

    to_tidy = disks_to_tidy(database.state(), Clock.now(), has_backlog)
    for disk in to_tidy { sweeping.sweep(disk, edit failed) }

    // A newcomer that has found no room isn't tried at just any time. Room can come from a trickle
    // of deletions, and those mustn't keep its disk running.
    to_shelve_from = if has_woken or is_new_plan {
      database.state().disks.all().keys()
    } else {
      to_tidy + were_given_files
    }

    planned = planning.moves_to_try(database.state(), Clock.now(), to_shelve_from, failed)
    for source in make_moves(planned, edit failed) { sweeping.sweep(source, edit failed) }

    targets = if Away.has(awake) {
      List<Text>()
    } else {
      to_tidy.filter(disk => not Away.has(disk))
    }

    batch = holding.next_batch(database.state(), targets, Clock.now(), failed)
    _ = make_moves(batch, edit failed)
    were_given_files = if batch.is_empty() { [] } else { to_tidy }
    has_backlog = if batch.size == holding.max_batch { to_tidy } else { [] }
  }
}

// Returns the disks that may be swept and given held files.
fn disks_to_tidy(state: State, now: Moment, has_backlog: [Text]) -> List<Text> {
  state.disks.all().keys().filter(name => {
    has_backlog.has(name) or (state.disk(name).drive?.may_be_tidied(now) else true)
  })
}

// Returns the disks that files were copied from.
fn make_moves(moves: [Move], edit failed: Set<Text>) -> List<Text> {
  var sources = List<Text>()
  for move in moves {
    source = moving.try_move(move) catch e {
      if tasks.is_canceled() { break }
      Log.line("couldn't move blob {move.blob} to {move.to}: {e}")
      failed.add(move.blob)
      continue
    }

    sources.push_unique(source else continue)
  }

  sources
}
