// Turning a proposal into a saved plan, each hour and when the owner asks.
import cores
import error
import tasks
import server/http
import server/rules
import ./history { History }
import ./ledger
import ./proposals { Finding }
import ./state { Move, Plan, State, database }
import ./wanted_moves

const max_plans = 100

pub fn add_work(edit router: http.Router<Text>) { router.background(plan_hourly) }

fn plan_hourly() {
  var last_planned = History {}, moves_planned = 0
  while tasks.sleep(1h) is :woke {
    recorded = history.gather(database.state())

    // A file that's renamed and then back loses its move, though the history is the same.
    if recorded == last_planned and database.state().moves.size() == moves_planned { continue }
    _ = make_plan(recorded) catch error.Error { status: 409, .. } { continue }
    last_planned = recorded
    moves_planned = database.state().moves.size()
  }
}

// Replaces the waiting moves with those that the history now calls for. Returns the new plan's
// number, or none if no rearrangement saves energy.
pub fn make_plan(recorded: History) -> Int? {
  finding = cores.compute(() => proposals.study(recorded))
    else fail error.unavailable("the search was interrupted")
  database.change(rules.no_caller(), (state, tx) => {
    // The search takes that copy's room for used, so it might undo the very move that has it.
    if wanted_moves.is_copying_for_plan(state) {
      fail error.conflict("a planned move is being made, so try again after it", code: "moving")
    }

    adopt(edit state, finding, tx.now)
  })
}

fn adopt(edit state: State, finding: Finding, now: Moment) -> Int? {
  // It's refused just if the files or the room have changed since the history was gathered.
  claim succeeds == (has_same_blobs(old state, finding.history) and has_room(old state, finding))
  claim if succeeds and finding.proposal is none {
    result is none and state.moves.entries().is_empty()
  }

  // The plan shows the proposal's figures, and the waiting moves lead to its layout.
  claim if succeeds and finding.proposal is some(proposal) {
    result == state.latest_plan
      and are_moves_to(state, finding.history, proposal.layout)
      and state.plans.row(state.latest_plan) is some(plan)
      and plan.downloads == finding.history.reads.size
      and plan.before == proposal.before
      and plan.after == proposal.after
      and plan.moving_millijoules == proposal.moving_millijoules
      and plan.bytes == proposal.arriving_bytes.sum()
      and plan.files == state.moves.size()
  }

  if not is_up_to_date(state, finding) {
    fail error.conflict("files changed during the search, so try again", code: "changed")
  }

  state.moves.clear()
  proposal = try finding.proposal
  add_moves(edit state, finding.history, proposal.layout)
  state.latest_plan += 1
  state.plans.remove(state.latest_plan - max_plans)
  state.plans.insert(state.latest_plan, Plan {
    proposed_at: now,
    downloads: finding.history.reads.size,
    before: proposal.before,
    after: proposal.after,
    moving_millijoules: proposal.moving_millijoules,
    files: state.moves.size(),
    bytes: proposal.arriving_bytes.sum(),
  })

  state.latest_plan
}

spec fn has_same_blobs(state: State, recorded: History) -> Bool {
  every file, name in recorded.file_names {
    state.files.row(name) is some(stored) and recorded.blobs.get(file) == stored.blob
  }
}

spec fn has_room(state: State, finding: Finding) -> Bool {
  recorded = finding.history
  proposal = finding.proposal else return true
  growth = proposals.growth_of_shelf(recorded, proposal.layout)
  state.shelf.used + growth <= state.shelf.capacity and every number, name in recorded.disk_names {
    state.disks.row(name) is some(disk)
      and disk.used + proposals.bytes_arriving(recorded, proposal.layout, number) <= disk.capacity
  }
}

fn is_up_to_date(state: State, finding: Finding) -> Bool {
  claim result == (has_same_blobs(state, finding.history) and has_room(state, finding))

  recorded = finding.history
  for file, name in recorded.file_names {
    if state.files.get(name)?.blob != some(recorded.blobs[file]) { return false }
  }

  proposal = finding.proposal else return true
  for disk, name in recorded.disk_names {
    if proposal.arriving_bytes[disk] > ledger.free_space(state.disk(name)) { return false }
  }

  proposal.shelf_growth <= state.shelf.room()
}

// This move takes the file, at the blob that was replayed, to another disk, as the layout says.
spec fn is_move_of(move: Move, recorded: History, layout: [Size], file: Int) -> Bool {
  disk = layout.get(file) else return false
  recorded.layout.get(file) != disk
    and recorded.file_names.get(file) == move.name
    and recorded.blobs.get(file) == move.blob
    and recorded.disk_names.get(disk) == move.to
}

spec fn has_move_of(state: State, recorded: History, layout: [Size], file: Int) -> Bool {
  name = recorded.file_names.get(file) else return false
  state.moves.row(name) is some(move) and is_move_of(move, recorded, layout, file)
}

// Each file that the layout puts elsewhere has its move, and there are no other moves.
spec fn are_moves_to(state: State, recorded: History, layout: [Size]) -> Bool {
  (every file, disk in layout {
    recorded.layout.get(file) == disk or has_move_of(state, recorded, layout, file)
  })
    and every name: Text {
      if state.moves.row(name) is some(move) {
        move.name == name
          and any file in 0..layout.size { is_move_of(move, recorded, layout, file) }
      }
    }
}

fn add_moves(edit state: State, recorded: History, layout: [Size]) {
  proved require every name: Text { state.moves.row(name) is none }
  claim are_moves_to(state, recorded, layout)

  for file, disk in layout {
    if disk == recorded.layout[file] { continue }
    name = recorded.file_names[file]
    state.moves.insert(name, Move {
      name,
      blob: recorded.blobs[file],
      to: recorded.disk_names[disk],
    })
  }
}
