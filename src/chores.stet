// The work that's done in the background, on whichever disks happen to be running.
import tasks
import server/http
import server/saved_state
import ./drives
import ./holding
import ./moving
import ./power
import ./presence
import ./state { Move, State, database }
import ./sweeping
import ./volumes
import ./wanted_moves

pub fn add_work(edit router: http.Router<Text>) {
  router.background(do_chores)
  router.background(watch_for_sleep)
  router.background(sweeping.serve_cleanups)
}

// This has a task of its own, so that a long chore doesn't hold it up.
fn watch_for_sleep() {
  while tasks.sleep(1s) is :woke {
    drives.note_sleep() catch e {
      if tasks.is_canceled() { return }
      Log.line("couldn't note a sleeping disk: {e}")
      _ = tasks.sleep(1m)
    }
  }
}

// The latest check found this disk running.
spec fn was_found_running(disk: Str) -> Bool {
  last drives.may_go_on(disks) returned true and disks.has(disk)
}

fn do_chores() {
  // A chore never wakes a disk, and only looks for one or uses its blobs while it's running.
  claim never uses power.Drive.wake
  claim never uses files except [
    volumes.copy_blob,
    volumes.remove,
    presence.look_for,
    saved_state.Store,
  ]
  claim before presence.look_for(disk) { was_found_running(disk) }
  claim before volumes.open(disk, _) { was_found_running(disk) }
  claim before volumes.write(disk, _, _, _) { was_found_running(disk) }
  claim before volumes.remove(disk, _) { was_found_running(disk) }

  // A blob whose chore has failed is left alone until a disk next wakes. Each try uses its disk, so
  // trying again and again would never let that sleep.
  var failed = Set<Text>(), previous = Round {}
  while tasks.sleep(1s) is :woke { previous = do_round(previous, edit failed) }
}

// What one round of chores saw and did, which the next one goes by.
data Round {
  wakeups: Int = 0,  // of all the disks, as it began
  latest_plan: Int = 0,
  tidied: List<Text> = [],  // the disks that it could sweep and give held files to
  batch_size: Int = 0,      // how many held files it tried to pass on, to any of those
}

fn do_round(previous: Round, edit failed: Set<Text>) -> Round {
  var round = Round {
    wakeups: count_wakeups(database.state()),
    latest_plan: database.state().latest_plan,
  }

  if round.wakeups != previous.wakeups { failed = Set() }
  sweeping.abandon_unfinished()
  presence.look_for_awake_disk_if_away()

  round.tidied = disks_to_tidy(database.state(), Clock.now(), previous)
  for disk in round.tidied { sweeping.sweep(disk, edit failed) }
  follow_plan(round, previous, edit failed)
  round.batch_size = pass_on_held_files(round.tidied, edit failed)
  round
}

fn count_wakeups(state: State) -> Int {
  state.disks.all().values().sum(disk => disk.drive?.wakeups.total() else 0)
}

// A full batch may have left a backlog, so its disks are tidied again however long it took.
fn disks_to_tidy(state: State, now: Moment, previous: Round) -> List<Text> {
  state.disks.all().keys().filter(name => {
    (previous.batch_size == holding.max_batch and previous.tidied.has(name))
      or (state.disk(name).drive?.may_be_tidied(now) else true)
  })
}

// Makes the plan's moves that can be made now, and sweeps up the blobs that they leave behind.
fn follow_plan(round: Round, previous: Round, edit failed: Set<Text>) {
  moves = planned_moves_to_try(database.state(), Clock.now(), round, previous, failed)
  for source in make_moves(moves, edit failed) { sweeping.sweep(source, edit failed) }
}

// Returns the plan's waiting moves, if any could be made: each takes two sleeping disks, or one and
// the shelf. Newcomers to the shelf come last, once the others have made room.
fn planned_moves_to_try(
  state: State,
  now: Moment,
  round: Round,
  previous: Round,
  failed: Set<Text>,
) -> List<Move> {
  running = state.disks.all().values().count(disk => disk.drive?.is_running(now) == true)
  needed = if state.shelf.capacity > 0 { 1 } else { 2 }
  if running < needed { return [] }
  moves = state.moves.all().values().filter(move => not failed.has(move.blob))
  awake = state.awake_disk()
  newcomers = moves.filter(move => {
    move.to == awake
      and wanted_moves.source_of(state, move) is some(blob)
      and may_shelve_from(blob.disk, round, previous)
  })

  moves.filter(move => move.to != awake) + newcomers
}

// A newcomer that has found no room isn't tried at just any time. Room can come from a trickle of
// deletions, and those mustn't keep its disk running.
fn may_shelve_from(disk: Str, round: Round, previous: Round) -> Bool {
  has_woken = round.wakeups != previous.wakeups
  is_new_plan = round.latest_plan != previous.latest_plan

  // Held files leave room on the awake disk, whichever disk they went to.
  follows_batch = previous.batch_size > 0 and previous.tidied.has(disk)
  has_woken or is_new_plan or round.tidied.has(disk) or follows_batch
}

// Passes a batch of held files on to these disks, and returns how many it tried.
fn pass_on_held_files(disks: [Text], edit failed: Set<Text>) -> Int {
  awake = database.state().awake_disk()
  targets = disks.filter(disk => presence.are_open_to_chores([awake, disk]))
  batch = holding.next_batch(database.state(), targets, Clock.now(), failed)
  _ = make_moves(batch, edit failed)
  batch.size
}

// Returns the disks that files were copied from.
fn make_moves(moves: [Move], edit failed: Set<Text>) -> List<Text> {
  var sources = List<Text>()
  for move in moves {
    source = moving.try_move(move) catch e {
      if tasks.is_canceled() { break }
      Log.line("couldn't move blob {move.blob} to {move.to}: {e}")
      failed.add(move.blob)
      continue
    }

    sources.push_unique(source else continue)
  }

  sources
}
