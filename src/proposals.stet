// Whether a rearrangement is worth proposing.
import ./grouping
import ./history { History }
import ./replay { Cost }

// `before` and `after` are what the recorded downloads cost, as the files lie now and in `layout`.
pub data Proposal { layout: List<Size>, before: Cost, after: Cost, moving_millijoules: Int }

pub fn propose(history: History) -> Proposal? {
  claim if result is some(proposal) {
    proposal.before.millijoules == replay.energy(history.reads, history.layout, history.models)
      and proposal.after.millijoules
        == replay.energy(history.reads, proposal.layout, history.models)
      and proposal.after.millijoules < proposal.before.millijoules
  }

  judge(history, grouping.suggest_layout(history))
}

// Accepts a layout if it saves more on the recorded downloads than it takes to move the files.
fn judge(history: History, take layout: List<Size>) -> Proposal? {
  before = replay.cost_of(history.reads, history.layout, history.models)
  after = replay.cost_of(history.reads, layout, history.models)
  var moving_millijoules = 0
  for file, disk in layout { moving_millijoules += history.cost_to_move(file, disk) }
  if after.millijoules + moving_millijoules >= before.millijoules { return none }
  Proposal { layout, before, after, moving_millijoules }
}
