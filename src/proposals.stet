// Whether a rearrangement is worth proposing.
import ./grouping
import ./history { History }
import ./replay { Cost }

// `before` and `after` are what the recorded downloads cost, as the files lie now and in `layout`.
// `arriving_bytes` is what each disk would have to take.
pub data Proposal {
  layout: List<Size>,
  before: Cost,
  after: Cost,
  moving_millijoules: Int,
  arriving_bytes: List<Int>,
}

// A copy keeps both drives running, for as many whole milliseconds as the slower one needs.
spec fn copy_energy(history: History, layout: [Size], file: Int) -> Int {
  old_disk = history.layout.get(file) else return 0
  new_disk = layout.get(file) else return 0
  if old_disk == new_disk { return 0 }
  from = history.models.get(old_disk) else return 0
  to = history.models.get(new_disk) else return 0
  bytes = history.sizes.get(file) else return 0
  bytes_per_ms = min(from.megabytes_per_second, to.megabytes_per_second) * 1000
  bytes.ceil_div(bytes_per_ms) * (from.running_watts + to.running_watts)
}

spec fn moving_energy(history: History, layout: [Size]) -> Int {
  range_list(0, layout.size).sum(file => copy_energy(history, layout, file))
}

// The size of the files that this layout brings to a disk. Those that leave it aren't taken off,
// so moves that fit do so in any order.
pub spec fn bytes_arriving(history: History, layout: [Size], disk: Int) -> Int {
  range_list(0, layout.size).sum(file => size_if_arriving(history, layout, file, disk))
}

spec fn size_if_arriving(history: History, layout: [Size], file: Int, disk: Int) -> Int {
  is_arriving = layout.get(file) == some(disk) and history.layout.get(file) != some(disk)
  if is_arriving { history.sizes.get(file) else 0 } else { 0 }
}

spec fn is_worth_it(history: History, layout: [Size]) -> Bool {
  replay.energy(history.reads, layout, history.models) + moving_energy(history, layout)
    < replay.energy(history.reads, history.layout, history.models)
}

spec fn fits(history: History, layout: [Size]) -> Bool {
  every disk, free in history.free_space { bytes_arriving(history, layout, disk) <= free }
}

// The proposal's figures are true, it saves more than its copying takes, and its moves fit.
pub spec fn is_sound(history: History, proposal: Proposal) -> Bool {
  layout = proposal.layout
  layout.size == history.layout.size
    and replay.is_cost_of(proposal.before, history.reads, history.layout, history.models)
    and replay.is_cost_of(proposal.after, history.reads, layout, history.models)
    and proposal.moving_millijoules == moving_energy(history, layout)
    and proposal.moving_millijoules >= 0
    and is_worth_it(history, layout)
    and fits(history, layout)
    and proposal.arriving_bytes.size == history.free_space.size
    and every disk, bytes in proposal.arriving_bytes {
      bytes == bytes_arriving(history, layout, disk)
    }
}

// What a search found for a history. Only this module can make one.
pub type Finding { pub readonly history: History, pub readonly proposal: Proposal? }
  claim if @proposal is some(proposal) { is_sound(@history, proposal) }

pub fn study(history: History) -> Finding {
  claim result.history == history and result.proposal == propose(history)

  Finding { history, proposal: propose(history) }
}

fn propose(history: History) -> Proposal? {
  claim if result is some(proposal) { is_sound(history, proposal) }
  claim if result is some(proposal) { proposal.after.millijoules < proposal.before.millijoules }

  judge(history, grouping.suggest_layout(history))
}

// Accepts a layout if it fits, and saves more on the recorded downloads than it takes to move the
// files.
fn judge(history: History, take layout: List<Size>) -> Proposal? {
  require layout.size == history.layout.size
  claim if result is some(proposal) { proposal.layout == layout and is_sound(history, proposal) }
  claim if is_worth_it(history, layout) and fits(history, layout) { result is not none }

  before = replay.cost_of(history.reads, history.layout, history.models)
  after = replay.cost_of(history.reads, layout, history.models)
  moving_millijoules = cost_of_moves(history, layout)
  if after.millijoules + moving_millijoules >= before.millijoules { return none }

  arriving_bytes = count_arriving(history, layout)
  for disk, free in history.free_space {
    if arriving_bytes[disk] > free { return none }
  }

  Proposal { layout, before, after, moving_millijoules, arriving_bytes }
}

fn cost_of_moves(history: History, layout: [Size]) -> Int {
  claim result == moving_energy(history, layout) and result >= 0

  var millijoules = 0
  for file, disk in layout {
    invariant millijoules == range_list(0, file).sum(done => copy_energy(history, layout, done))

    millijoules += history.cost_to_move(file, disk)
  }

  millijoules
}

fn count_arriving(history: History, layout: [Size]) -> List<Int> {
  claim result.size == history.free_space.size
  claim every disk, bytes in result { bytes == bytes_arriving(history, layout, disk) }

  var arriving = List.filled(history.free_space.size, 0)
  for file, to in layout {
    invariant every disk, bytes in arriving {
      bytes == range_list(0, file).sum(done => size_if_arriving(history, layout, done, disk))
    }

    if to != history.layout[file] { arriving[to] += history.sizes[file] }
  }

  arriving
}
