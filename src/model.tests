// A plain map of the files, which a scene holds the server to, one step at a time. The scene has to
// run a watched server, on `small_disks`.
import server/scenarios { TestClient, kill, start, wait }
import ./disks { capacities }
import ./folders { bytes_on }
import ./home
import ./watching { Watcher }

pub type Name = a | b | c | d | e
pub type FileSize = tiny | held | large | huge

table size_of(size: FileSize) -> Size {
  :tiny  => 1
  :held  => 45
  :large => 300
  :huge  => 700
}

pub type Step =
  | put(Name, FileSize)
  | get(Name, Name)
  | delete(Name)
  | rename(Name, Name)
  | plan
  | pause
  | rest
  | crash

const sleepers: List<Text> = ["left", "right"]

fn count_wakeups(owner: TestClient) -> Int {
  sleepers.sum(disk => home.wakeups_of(owner, disk, "total"))
}

// What shows that a disk has been used: its power, its energy and the calls to its folder.
fn signs_of_use(owner: TestClient, disk: Str) -> (Text, Text, Int) {
  report = home.report_on(owner, disk)
  (report.at("power").text(), report.at("joules").json(), Watcher.touches_of(disk).size)
}

fn files_and_space(owner: TestClient) -> (Text, List<Int>) {
  (owner.get("/files").body, sleepers.map(disk => home.used_on(owner, disk)))
}

// Takes a step on both the server and `bodies`. Their answers have to agree, only a transfer may
// have woken a disk, and no disk may be overfilled.
pub fn take_step(owner: TestClient, edit bodies: Map<Text, Text>, step: Step) {
  wakeups = count_wakeups(owner)
  asleep = sleepers
    .filter(disk => home.power_of(owner, disk) == "asleep")
    .map(disk => (copy disk, home.wakeups_of(owner, disk, "total"), signs_of_use(owner, disk)))
  match step {
    :put(name, size) => {
      status = home.upload(owner, name.name, size_of(size)).status()
      if status == 507 {
        expect capacities.all(
          ((disk, capacity)) => home.used_on(owner, disk) + size_of(size) > capacity
        )
      } else {
        expect status == if bodies.has(name.name) { 200 } else { 201 }
        bodies[name.name] = home.contents(name.name, size_of(size))
      }
    }
    :get(first, second) => for name in [first.name, second.name] {
      got = owner.get("/files/{name}")
      expect if bodies.get(name) is some(body) { got.body == body } else { got.status() == 404 }
    }
    :delete(name) => {
      expected = if bodies.swap_remove(name.name) is none { 404 } else { 204 }
      expect owner.delete("/files/{name.name}").status() == expected
    }
    :rename(from, to) => {
      moved = bodies.swap_remove(from.name)
      expect home.rename(owner, from.name, to.name).status()
        == if moved is none { 404 } else { 200 }
      if moved is some(body) { bodies[to.name] = body }
    }
    :plan => {
      // It's only refused if a move gets in the way of the search.
      before = files_and_space(owner)
      status = home.plan(owner).status()
      expect status == 200 or (status == 409 and files_and_space(owner) != before)
    }
    :pause => wait(1500ms)
    :rest => home.rest()
    :crash => {
      kill()
      start([])
    }
  }

  expect step is :put(_, _) | :get(_, _) or count_wakeups(owner) == wakeups
  for (disk, its_wakeups, signs) in asleep {
    expect home.wakeups_of(owner, disk, "total") > its_wakeups or signs_of_use(owner, disk) == signs
  }

  for disk in sleepers {
    expect watching.spin_ups(disk, 60s) == home.wakeups_of(owner, disk, "total")
  }

  for (disk, capacity) in capacities {
    expect bytes_on(disk) <= home.used_on(owner, disk) <= capacity
  }
}

// Writes to every disk, and leaves chores waiting on the sleeping ones, which drawn steps seldom do
// by themselves: a planned move, a blob to sweep on `disk_to_sweep`, and the held file "d" to pass
// on. Returns the files' bodies.
pub fn leave_chores_waiting(owner: TestClient, disk_to_sweep: Str) -> Map<Text, Text> {
  var bodies = Map<Text, Text>()
  var steps: List<Step> = [:put(:a, :large), :rest, :put(:b, :large)]

  // "c" follows "b" to right, unless that has fallen asleep.
  if disk_to_sweep == "left" { steps.push(:rest) }
  steps.extend([:put(:c, :large), :rest, :get(:a, :b), :rest, :plan])
  for step in steps { take_step(owner, edit bodies, step) }
  expect home.disk_of(owner, "c") == disk_to_sweep
  expect owner.get("/plans").int_at("plans.0.files") == 1

  last_steps: List<Step> = [:delete(:c), :put(:d, :held), :put(:e, :held), :pause]
  for step in last_steps { take_step(owner, edit bodies, step) }
  expect bodies.keys().sorted() == ["a", "b", "d", "e"]
  bodies
}
