// What a list of downloads would cost with the files laid out in a given way. Files and disks are
// numbered from 0, and a layout has each file's disk.
import ./power { Model }

pub data Read { at: Moment, file: Size }

pub data Cost { wakeups: Int = 0, millijoules: Int = 0 }

// Every drive starts asleep, and a download takes no time.
pub fn cost_of(reads: [Read], layout: [Size], models: [Model]) -> Cost {
  var last_used = List<Moment?>.filled(models.size, none), cost = Cost {}
  for request in reads {
    disk = layout[request.file]
    if not models[disk].is_running(last_used[disk], request.at) { cost.wakeups += 1 }
    cost.millijoules += models[disk].cost_of_use(last_used[disk], request.at)
    last_used[disk] = request.at
  }

  cost
}
