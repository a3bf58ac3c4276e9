// Whether a rearrangement is worth proposing.
import ./grouping
import ./history { History }
import ./replay { Cost }

// `before` and `after` are what the recorded downloads cost, as the files lie now and in `layout`.
// `arriving_bytes` is what each disk would have to take, and `shelf_growth` is how much more the
// shelf would hold.
pub data Proposal {
  layout: List<Size>,
  before: Cost,
  after: Cost,
  moving_millijoules: Int,
  arriving_bytes: List<Int>,
  shelf_growth: Int,
}

// A copy keeps both drives running, for as many whole milliseconds as the slower one needs. To or
// from the shelf, only the sleeping one counts.
spec fn copy_energy(history: History, layout: [Size], file: Int) -> Int {
  old_disk = history.layout.get(file) else return 0
  new_disk = layout.get(file) else return 0
  if old_disk == new_disk { return 0 }
  bytes = history.sizes.get(file) else return 0
  match (history.models.get(old_disk), history.models.get(new_disk)) {
    (some(from), some(to)) => {
      bytes_per_ms = min(from.megabytes_per_second, to.megabytes_per_second) * 1000
      bytes.ceil_div(bytes_per_ms) * (from.running_watts + to.running_watts)
    }
    (some(drive), none) | (none, some(drive)) =>
      bytes.ceil_div(drive.megabytes_per_second * 1000) * drive.running_watts
    (none, none) => 0
  }
}

spec fn moving_energy(history: History, layout: [Size]) -> Int {
  range_list(0, layout.size).sum(file => copy_energy(history, layout, file))
}

// The size of the files that this layout brings to a disk. Those that leave it aren't taken off,
// so moves that fit do so in any order.
pub spec fn bytes_arriving(history: History, layout: [Size], disk: Int) -> Int {
  range_list(0, layout.size).sum(file => size_if_arriving(history, layout, file, disk))
}

spec fn size_if_arriving(history: History, layout: [Size], file: Int, disk: Int) -> Int {
  is_arriving = layout.get(file) == some(disk) and history.layout.get(file) != some(disk)
  if is_arriving { history.sizes.get(file) else 0 } else { 0 }
}

// The size of the files that this layout puts on the shelf, less those that it takes off.
pub spec fn growth_of_shelf(history: History, layout: [Size]) -> Int {
  range_list(0, layout.size).sum(file => {
    size_if_shelved(history, layout, file) - size_if_shelved(history, history.layout, file)
  })
}

spec fn size_if_shelved(history: History, layout: [Size], file: Int) -> Int {
  if layout.get(file) == some(history.models.size) { history.sizes.get(file) else 0 } else { 0 }
}

spec fn goes(history: History, layout: [Size], file: Int, from: Int, to: Int) -> Bool {
  history.layout.get(file) == some(from) and layout.get(file) == some(to)
}

// A file only leaves the shelf for a disk that a newcomer comes from.
spec fn leavers_meet_newcomers(history: History, layout: [Size]) -> Bool {
  shelf = history.models.size
  every leaver, disk in layout {
    if disk != shelf and history.layout.get(leaver) == some(shelf) {
      any newcomer in 0..layout.size { goes(history, layout, newcomer, disk, shelf) }
    }
  }
}

spec fn is_worth_it(history: History, layout: [Size]) -> Bool {
  replay.energy(history.reads, layout, history.models) + moving_energy(history, layout)
    < replay.energy(history.reads, history.layout, history.models)
}

spec fn fits(history: History, layout: [Size]) -> Bool {
  (every disk, free in history.free_space { bytes_arriving(history, layout, disk) <= free })
    and history.shelf.used + growth_of_shelf(history, layout) <= history.shelf.capacity
    and leavers_meet_newcomers(history, layout)
}

// The proposal's figures are true, it saves more than its copying takes, and its moves fit.
pub spec fn is_sound(history: History, proposal: Proposal) -> Bool {
  layout = proposal.layout
  layout.size == history.layout.size
    and replay.is_cost_of(proposal.before, history.reads, history.layout, history.models)
    and replay.is_cost_of(proposal.after, history.reads, layout, history.models)
    and proposal.moving_millijoules == moving_energy(history, layout)
    and proposal.moving_millijoules >= 0
    and is_worth_it(history, layout)
    and fits(history, layout)
    and proposal.shelf_growth == growth_of_shelf(history, layout)
    and proposal.arriving_bytes.size == history.free_space.size
    and every disk, bytes in proposal.arriving_bytes {
      bytes == bytes_arriving(history, layout, disk)
    }
}

// What a search found for a history. Only this module can make one.
pub type Finding { pub readonly history: History, pub readonly proposal: Proposal? }
  claim if @proposal is some(proposal) { is_sound(@history, proposal) }

pub fn study(history: History) -> Finding {
  claim result.history == history and result.proposal == propose(history)

  Finding { history, proposal: propose(history) }
}

fn propose(history: History) -> Proposal? {
  claim if result is some(proposal) { is_sound(history, proposal) }
  claim if result is some(proposal) { proposal.after.millijoules < proposal.before.millijoules }

  judge(history, grouping.suggest_layout(history))
}

// Accepts a layout if it fits, and saves more on the recorded downloads than it takes to move the
// files.
fn judge(history: History, take layout: List<Size>) -> Proposal? {
  require layout.size == history.layout.size
  claim if result is some(proposal) { proposal.layout == layout and is_sound(history, proposal) }
  claim if is_worth_it(history, layout) and fits(history, layout) { result is not none }

  before = replay.cost_of(history.reads, history.layout, history.models)
  after = replay.cost_of(history.reads, layout, history.models)
  moving_millijoules = cost_of_moves(history, layout)
  if after.millijoules + moving_millijoules >= before.millijoules { return none }

  arriving_bytes = count_arriving(history, layout)
  for disk, free in history.free_space {
    if arriving_bytes[disk] > free { return none }
  }

  shelf_growth = count_shelf_growth(history, layout)
  if shelf_growth > history.shelf.room() or has_stray_leaver(history, layout) { return none }
  Proposal { layout, before, after, moving_millijoules, arriving_bytes, shelf_growth }
}

fn cost_of_moves(history: History, layout: [Size]) -> Int {
  claim result == moving_energy(history, layout) and result >= 0

  var millijoules = 0
  for file, disk in layout {
    invariant millijoules == range_list(0, file).sum(done => copy_energy(history, layout, done))

    millijoules += history.cost_to_move(file, disk)
  }

  millijoules
}

fn count_arriving(history: History, layout: [Size]) -> List<Int> {
  claim result.size == history.free_space.size
  claim every disk, bytes in result { bytes == bytes_arriving(history, layout, disk) }

  var arriving = List.filled(history.free_space.size, 0)
  for file, to in layout {
    invariant every disk, bytes in arriving {
      bytes == range_list(0, file).sum(done => size_if_arriving(history, layout, done, disk))
    }

    if to != history.layout[file] { arriving[to] += history.sizes[file] }
  }

  arriving
}

fn count_shelf_growth(history: History, layout: [Size]) -> Int {
  claim result == growth_of_shelf(history, layout)

  var growth = 0
  for file, to in layout {
    if to == history.on_shelf() { growth += history.sizes[file] }
    if history.layout[file] == history.on_shelf() { growth -= history.sizes[file] }
  }

  growth
}

fn has_stray_leaver(history: History, layout: [Size]) -> Bool {
  claim result == not leavers_meet_newcomers(history, layout)

  shelf = history.on_shelf()
  var has_newcomer = List.filled(shelf + 1, false)
  for file, to in layout {
    invariant every disk, has in has_newcomer {
      has == any newcomer in 0..file { goes(history, layout, newcomer, disk, shelf) }
    }

    if to == shelf { has_newcomer[history.layout[file]] = true }
  }

  for file, to in layout {
    if to != shelf and history.layout[file] == shelf and not has_newcomer[to] { return true }
  }

  false
}
