// What a list of downloads would cost with the files laid out in a given way. Files and disks are
// numbered from 0, and a layout has each file's disk. The shelf is numbered after the sleeping
// disks, and has no model, since reading from it costs nothing.
import ./power { Model }

pub data Read { at: Moment, file: Size }

pub data Cost { wakeups: Int = 0, millijoules: Int = 0 }

// When a disk was last read from, in these reads.
pub spec fn last_read(reads: [Read], layout: [Size], disk: Int) -> Moment? {
  last = reads.last() else return none
  if layout.get(last.file) == some(disk) {
    last.at
  } else {
    last_read(reads[..reads.size - 1], layout, disk)
  }
}

// The energy of these reads. One that finds its drive running keeps it so for as much longer as
// the time since the read before. Any other pays for a wake-up and a whole idle time.
pub spec fn energy(reads: [Read], layout: [Size], models: [Model]) -> Int {
  last = reads.last() else return 0
  disk = layout.get(last.file) else return 0
  earlier = reads[..reads.size - 1]
  model = models.get(disk) else return energy(earlier, layout, models)
  idle_ms = model.idle_seconds * 1000
  energy(earlier, layout, models) + match last_read(earlier, layout, disk) {
    some(before) if 0 <= last.at.ms() - before.ms() < idle_ms =>
      (last.at.ms() - before.ms()) * model.running_watts
    else => model.wake_joules * 1000 + idle_ms * model.running_watts
  }
}

// How many of these reads are a disk's first, or don't come within the idle time after its last.
pub spec fn wakeups(reads: [Read], layout: [Size], models: [Model]) -> Int {
  last = reads.last() else return 0
  disk = layout.get(last.file) else return 0
  earlier = reads[..reads.size - 1]
  model = models.get(disk) else return wakeups(earlier, layout, models)
  wakeups(earlier, layout, models) + match last_read(earlier, layout, disk) {
    some(before) if 0 <= last.at.ms() - before.ms() < model.idle_seconds * 1000 => 0
    else => 1
  }
}

pub spec fn is_cost_of(cost: Cost, reads: [Read], layout: [Size], models: [Model]) -> Bool {
  cost.millijoules == energy(reads, layout, models)
    and cost.wakeups == wakeups(reads, layout, models)
}

// Every drive starts asleep, and a download takes no time.
pub fn cost_of(reads: [Read], layout: [Size], models: [Model]) -> Cost {
  claim is_cost_of(result, reads, layout, models)

  var last_used = List<Moment?>.filled(models.size, none), cost = Cost {}
  for done, request in reads {
    // `last_used` is all that the rest of the replay needs to know of the reads so far.
    invariant every disk in 0..models.size {
      last_used[disk] == last_read(reads[..done], layout, disk)
    }

    disk = layout[request.file]
    if disk == models.size { continue }
    if not models[disk].is_running(last_used[disk], request.at) { cost.wakeups += 1 }
    cost.millijoules += models[disk].cost_of_use(last_used[disk], request.at)
    last_used[disk] = request.at
  }

  cost
}
