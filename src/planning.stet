// Turning a proposal into a saved plan, each hour and when the owner asks.
import cores
import error
import tasks
import server/http
import server/rules
import ./history { History }
import ./proposals { Proposal }
import ./state { Move, Plan, State, database }

const max_plans = 100

pub fn add_work(edit router: http.Router<Text>) { router.background(plan_hourly) }

fn plan_hourly() {
  var last_planned = History {}
  while tasks.sleep(1h) is :woke {
    recorded = history.gather(database.state())
    if recorded == last_planned { continue }
    _ = make_plan(recorded) catch error.Error { status: 409, .. } { continue }
    last_planned = recorded
  }
}

// Replaces the waiting moves with those that the history now calls for. Returns the new plan's
// number, or none if no rearrangement saves energy.
pub fn make_plan(recorded: History) -> Int? {
  proposal = cores.compute(() => proposals.propose(recorded))
    else fail error.unavailable("the search was interrupted")
  database.change(rules.no_caller(), (state, tx) => adopt(edit state, recorded, proposal, tx.now))
}

fn adopt(edit state: State, recorded: History, found: Proposal?, now: Moment) -> Int? {
  for file, name in recorded.file_names {
    if state.files.get(name)?.blob != some(recorded.blobs[file]) {
      fail error.conflict("files changed during the search, so try again", code: "changed")
    }
  }

  for name in state.moves.all().keys() { state.moves.remove(name) }
  proposal = try found
  var bytes = 0
  for file, disk in proposal.layout {
    if disk == recorded.layout[file] { continue }
    name = recorded.file_names[file]
    state.moves.insert(name, Move {
      name,
      blob: recorded.blobs[file],
      to: recorded.disk_names[disk],
    })

    bytes += recorded.sizes[file]
  }

  state.latest_plan += 1
  state.plans.remove(state.latest_plan - max_plans)
  state.plans.insert(state.latest_plan, Plan {
    proposed_at: now,
    downloads: recorded.reads.size,
    before: proposal.before,
    after: proposal.after,
    moving_millijoules: proposal.moving_millijoules,
    files: state.moves.size(),
    bytes,
  })

  state.latest_plan
}

// Returns the plan's moves that are still to be made, if any could be: each takes two disks.
pub fn moves_to_try(state: State, now: Moment, failed: Set<Text>) -> List<Move> {
  running = state.disks.all().values().count(disk => disk.drive?.is_running(now) == true)
  if running < 2 { return [] }
  state.moves.all().values().filter(move => not failed.has(move.blob))
}
