// The shelf, as the family and the owner see it.
import json
import tasks
import server/scenarios { TestClient, checkpoint, consistently, kill, start, wait }
import ./disks { Disks, drowsy, shelf_and_a }
import ./home { plan, shelf_of, visit, wakeups_in }
import ./watching { Notebook, Watcher }

with scenarios

fn with_shelf(scene: fn()) { home.with_disks(shelf_and_a(), scene) }

// Leaves "film" and these files on a, which is asleep.
fn store_on_a(files: [(Text, Size)]) -> TestClient {
  owner = home.log_in_owner()
  for (name, size) in files { expect home.upload(owner, name, size).status() == 201 }
  expect home.upload(owner, "film", 2000).text_at("disk") == "a"
  wait(8s)
  for (name, _) in files { expect home.disk_of(owner, name) == "a" }
  owner
}

fn moves_of(owner: TestClient) -> List<Text> {
  moves = json.parse(owner.get("/moves").body).at("moves").items().map(item => item.tree())
  moves.map(move => "{move.at("name").text()}: {move.at("from").text()} > {move.at("to").text()}")
}

// Returns the file's disk, or "shelf".
fn place_of(owner: TestClient, name: Str) -> Text {
  info = owner.get("/info/{name}")
  if info.json_at("shelved") == "false" { return info.text_at("disk") }
  expect info.json_at("shelved") == "true" and info.text_at("disk") == "ssd"
  "shelf"
}

fn wakeups_of_a(owner: TestClient) -> Int { home.wakeups_of(owner, "a", "total") }

fn look_at_list(size: Size = 100) -> TestClient {
  owner = store_on_a([("list", size)])
  visit(owner, ["film"])
  visit(owner, ["list"], times: 3)
  owner
}

// Leaves these files on the shelf, and "film" on a.
fn shelve(files: [(Text, Size)]) -> TestClient {
  owner = store_on_a(files)
  for (name, _) in files { visit(owner, [name], times: 3) }
  expect plan(owner).int_at("plan.files") == files.size
  visit(owner, ["film"])
  for (name, _) in files { expect place_of(owner, name) == "shelf" }
  owner
}

test "a much-read file is shelved when its disk next runs, and then wakes nothing" {
  with_shelf(() => {
    owner = look_at_list()
    asleep = owner.get("/disks").body
    made = plan(owner)
    expect moves_of(owner) == ["list: a > ssd"] and wakeups_in(made) == (4, 1)
    expect made.json_at("plan.before.joules") == "880.000"
    expect made.json_at("plan.after.joules") == "220.000"
    expect made.json_at("plan.moving_joules") == "0.005"
    expect made.json_at("plan.saved_joules") == "659.995"
    wait(1m)
    expect owner.get("/disks").body == asleep and place_of(owner, "list") == "a"

    wakeups = wakeups_of_a(owner)
    visit(owner, ["film"])
    expect place_of(owner, "list") == "shelf" and shelf_of(owner) == (100, 300)
    expect owner.get("/files?prefix=list").json_at("files.0.shelved") == "true"
    expect home.used_on(owner, "a") == 2000

    visit(owner, ["list"], times: 3)
    expect owner.get("/files/list").body == home.contents("list", 100)
    expect wakeups_of_a(owner) == wakeups + 1
  })
}

test "nothing is shelved without a shelf, or if it's too large" {
  (setup, size) = each((shelf_and_a(shelf_percent: none), 100), (shelf_and_a(), 301))
  home.with_disks(setup, () => { expect plan(look_at_list(size)).json_at("plan") == "null" })
}

test "a frame's photos are all shelved, though no one of them is worth it" {
  with_shelf(() => {
    photos = List.filled_by(10, i => ("photo{i}", Size(25)))
    owner = store_on_a(photos)
    began = checkpoint().at
    for second in 0..30 {
      expect owner.get("/files/photo{second % 10}").status() == 200
      if second == 15 { expect owner.get("/files/film").status() == 200 }
      wait(Duration.from_ms(began + (second + 1) * 1000 - checkpoint().at))
    }

    wait(6s)
    made = plan(owner)
    expect moves_of(owner) == photos.map(((name, _)) => "{name}: a > ssd")
    expect wakeups_in(made) == (1, 1) and made.json_at("plan.after.joules") == "220.000"
    expect made.text_at("plan.before.joules").to_float() is some(joules) and 364.9 < joules < 365.1
  })
}

test "a shelved file outlasts a kill, and is no part of the held uploads" {
  with_shelf(() => {
    owner = shelve([("list", 100)])
    home.restart_with(shelf_and_a(keep_percent: 20))
    for i in 1..=4 {
      expect home.upload(owner, "h{i}", 100).json_at("shelved") == "false"
    }

    visit(owner, ["film"])
    expect ["h1", "h2", "h3", "h4", "list"].map(name => place_of(owner, name))
      == ["a", "a", "ssd", "ssd", "shelf"]
    expect home.upload(owner, "large", 700).text_at("disk") == "ssd"
  })
}

test "a replaced file stays shelved while it fits, and is then an ordinary upload" {
  with_shelf(() => {
    owner = shelve([("list", 100)])
    expect home.upload(owner, "list", 300).json_at("shelved") == "true"
    expect shelf_of(owner) == (300, 300)

    expect home.upload(owner, "list", 301).json_at("shelved") == "false"
    expect place_of(owner, "list") == "ssd" and shelf_of(owner) == (0, 300)
    visit(owner, ["film"])
    expect place_of(owner, "list") == "a"
  })
}

test "deleting a shelved file frees its place at once" {
  with_shelf(() => {
    owner = shelve([("list", 100)])
    expect owner.delete("/files/list").status() == 204
    expect shelf_of(owner) == (0, 300)
  })
}

test "a smaller shelf makes its largest file a held upload, and wakes nothing" {
  with_shelf(() => {
    owner = shelve([("x", 150), ("y", 100), ("z", 50)])
    asleep = home.report_on(owner, "a")
    home.restart_with(shelf_and_a(shelf_percent: 15))
    wait(5s)
    expect ["x", "y", "z"].map(name => place_of(owner, name)) == ["ssd", "shelf", "shelf"]
    expect shelf_of(owner) == (150, 150) and home.report_on(owner, "a") == asleep

    visit(owner, ["film"])
    expect ["x", "y", "z"].map(name => place_of(owner, name)) == ["a", "shelf", "shelf"]
  })
}

test "one plan both shelves and gathers" {
  two_sleepers = Disks { ..shelf_and_a(), sleeping: [drowsy("b", 5000), drowsy("a", 5000)] }
  home.with_disks(two_sleepers, () => {
    owner = home.log_in_owner()
    expect home.upload(owner, "list", 100).status() == 201
    expect home.upload(owner, "film", 2000).text_at("disk") == "a"
    wait(8s)
    expect home.upload(owner, "subs", 400).status() == 201
    expect home.upload(owner, "filler", 1001).text_at("disk") == "b"
    wait(8s)
    visit(owner, ["film", "subs"], times: 3)
    visit(owner, ["list"], times: 3)

    expect wakeups_in(plan(owner)) == (9, 3)
    expect moves_of(owner) is ["film: a > b", "list: a > ssd"] | ["list: a > ssd", "subs: b > a"]
    visit(owner, ["film", "subs"])
    expect place_of(owner, "list") == "shelf" and place_of(owner, "film") == place_of(owner, "subs")
  })
}

test "a file isn't shelved until held uploads have left room on the awake disk" {
  with_shelf(() => {
    owner = look_at_list()
    expect home.upload(owner, "held", 950).text_at("disk") == "ssd"
    expect plan(owner).json_at("plan") == "null"

    visit(owner, ["film"])
    expect plan(owner).status() == 200
    expect moves_of(owner) == ["list: a > ssd"]
  })
}

test "a held upload isn't shelved, but may come back once it's been passed on" {
  with_shelf(() => {
    owner = store_on_a([])
    expect home.upload(owner, "list", 100).text_at("disk") == "ssd"
    visit(owner, ["list"], times: 3)
    expect plan(owner).json_at("plan") == "null"

    visit(owner, ["film"])
    expect plan(owner).status() == 200
    expect moves_of(owner) == ["list: a > ssd"]
  })
}

// Leaves "old" on the shelf, which it fills, and a plan to swap it for "new".
fn plan_swap() -> TestClient {
  owner = store_on_a([("old", 300), ("new", 200)])
  visit(owner, ["old"], times: 2)
  expect plan(owner).int_at("plan.files") == 1
  visit(owner, ["film"])
  expect place_of(owner, "old") == "shelf"
  visit(owner, ["new"], times: 2)
  expect plan(owner).json_at("plan") == "null"

  visit(owner, ["new"], times: 3)
  made = plan(owner)
  expect moves_of(owner) == ["new: a > ssd", "old: ssd > a"]
  expect made.int_at("plan.downloads_replayed") == 8 and wakeups_in(made) == (6, 3)
  expect made.json_at("plan.saved_joules") == "659.990"
  owner
}

test "a better file takes a shelved one's place, and both move at one wake-up" {
  with_shelf(() => {
    owner = plan_swap()
    wakeups = wakeups_of_a(owner)
    expect owner.get("/files/film").status() == 200
    expect consistently(6s, () => shelf_of(owner).0 <= 300)
    expect place_of(owner, "old") == "a" and place_of(owner, "new") == "shelf"
    expect shelf_of(owner) == (200, 300) and wakeups_of_a(owner) == wakeups + 1
    expect home.used_on(owner, "ssd") == 200 and home.used_on(owner, "a") == 2300
  })
}

test "a newcomer waits until the shelf has room, and isn't copied meanwhile" {
  with_shelf(() => {
    owner = plan_swap()
    expect home.upload(owner, "old", 101).json_at("shelved") == "true"
    visit(owner, ["film"])
    expect moves_of(owner) == ["new: a > ssd"] and home.power_of(owner, "a") == "asleep"

    expect home.upload(owner, "old", 100).json_at("shelved") == "true"
    visit(owner, ["film"])
    expect place_of(owner, "new") == "shelf" and shelf_of(owner) == (300, 300)
  })
}

test "a shelved file stays if the plan to take it off is withdrawn" {
  with_shelf(() => {
    owner = plan_swap()
    home.restart_with(shelf_and_a(shelf_percent: 31))
    visit(owner, ["film"])
    expect moves_of(owner) == [] and place_of(owner, "old") == "shelf"
  })
}

// Returns the shelved files' names, once it has checked their sizes against the owner's report.
fn check_shelf(owner: TestClient) -> List<Text> {
  files = json.parse(owner.get("/files").body).at("files").items().map(item => item.tree())
  shelved = files.filter(file => file.at("shelved").bool())
  (used, capacity) = shelf_of(owner)
  expect shelved.sum(file => file.at("size").int()) == used and used <= capacity
  expect shelved.all(file => file.at("disk").text() == "ssd")
  shelved.map(file => file.at("name").text())
}

test "whatever fails during a swap, both files are kept and the shelf isn't overfilled" {
  set_time_limit(5m)
  with_shelf(() => {
    owner = plan_swap()
    simulate(() => {
      _ = owner.get("/files/film")
      wait(2500ms)
    })

    scenarios.power_loss()
    start([])
    expect shelf_of(owner).0 is 300 | 0 | 200
    visit(owner, ["film"])
    expect check_shelf(owner) == ["new"] and place_of(owner, "old") == "a"
    expect home.used_on(owner, "ssd") == 200 and home.used_on(owner, "a") == 2300
    home.expect_contents(owner, [("old", 300), ("new", 200)])
  })
}

test "two uploads, a move and a plan that race for the shelf's last room never overfill it"
    with Watcher = Notebook() {
  set_time_limit(5m)
  watching.with_disks(shelf_and_a(), () => {
    owner = shelve([("x", 100), ("y", 100)])
    expect home.upload(owner, "new", 100).status() == 201
    visit(owner, ["film"])
    visit(owner, ["new"], times: 2)
    expect plan(owner).int_at("plan.files") == 1

    // The uploads end before the newcomer's copy begins, during it, or after it.
    Watcher.set_delay(:sync, 1s)
    head_start = each(0s, 500ms, 3s)
    simulate(only: [], () => {
      _ = owner.get("/files/film")
      wait(head_start)
      _ = tasks.all(
        () => tasks.map(["x", "y"], name => home.upload(owner, name, 200).status()),
        () => plan(owner),
      )
    })

    wait(10s)
    _ = check_shelf(owner)
    home.expect_contents(owner, [("x", 200), ("y", 200), ("new", 100)])
  })
}

type Name = old | new | third
type Fifties = Int where 1 <= it <= 7
type Percent = Int where 0 <= it <= 50

type Step =
  | put(Name, Fifties)
  | look(Name)
  | film
  | delete(Name)
  | rename(Name, Name)
  | replan
  | crash
  | resize(Percent)

test "after any steps, a file has only left the shelf for a reason, and no move has woken a disk" (
  steps: [Step; 12],
) with Watcher = Notebook() {
  set_time_limit(5m)
  watching.with_disks(shelf_and_a(), () => {
    owner = plan_swap()
    var bodies =
      Map.of([("old", 300), ("new", 200)], ((name, size)) => (name, home.contents(name, size)))
    for step in steps {
      (shelved, wakeups) = (check_shelf(owner), wakeups_of_a(owner))
      var may_leave = shelved.filter(name => moves_of(owner).has("{name}: ssd > a"))
      var may_wake = false
      match step {
        :put(name, fifties) => {
          may_wake = home.upload(owner, name.name, 50 * fifties).text_at("disk") == "a"
          bodies[name.name] = home.contents(name.name, 50 * fifties)
          may_leave.push(name.name)
        }
        :look(name) => if bodies.has(name.name) {
          may_wake = place_of(owner, name.name) == "a"
          visit(owner, [name.name], times: 3)
        }
        :film => {
          may_wake = true
          visit(owner, ["film"])
        }
        :delete(name) => if bodies.swap_remove(name.name) is not none {
          expect owner.delete("/files/{name.name}").status() == 204
          may_leave.push(name.name)
        }
        :rename(from, to) => if bodies.swap_remove(from.name) is some(body) {
          place = place_of(owner, from.name)
          expect home.rename(owner, from.name, to.name).status() == 200
          expect place_of(owner, to.name) == place
          bodies[to.name] = body
          if from != to { may_leave.push(from.name) }
          if place != "shelf" { may_leave.push(to.name) }
        }
        :replan => expect plan(owner).status() == 200
        :crash => {
          kill()
          start([])
        }
        :resize(percent) => {
          if percent * 10 < shelf_of(owner).0 { may_leave = copy shelved }
          home.restart_with(shelf_and_a(shelf_percent: percent))
        }
      }

      // This lets the chores finish, so that the checks see one state.
      wait(6s)
      still_shelved = check_shelf(owner)
      expect shelved.all(name => still_shelved.has(name) or may_leave.has(name))
      expect may_wake or wakeups_of_a(owner) == wakeups
      expect watching.spin_ups("a", 4s) == wakeups_of_a(owner)
    }

    for name, body in bodies { expect owner.get("/files/{name}").body == body }
  })
}
