// The whole server under crashes, races and generated requests.
import tasks
import server/access_test { Customer }
import server/request_search
import server/scenarios { TestClient, anonymous, power_loss, start, wait }
import server/two_worlds
import ./disks { Awake, Disks, Sleeper, capacities, small_disks }
import ./folders { bytes_on }
import ./home
import ./model { Step, leave_chores_waiting, take_step }
import ./watching { Notebook, Watcher }

with scenarios

fn expect_within_capacity() {
  for (disk, capacity) in capacities { expect bytes_on(disk) <= capacity }
}

// Reads every file, which wakes their disks, and lets the chores finish. Then nothing may be left
// on the disks but the files themselves.
fn expect_just(owner: TestClient, files: [(Text, Int)]) {
  home.expect_contents(owner, files)
  wait(4s)
  expect owner.get("/files").int_at("files.size") == files.size
  for (disk, _) in capacities { expect bytes_on(disk) == home.used_on(owner, disk) }
  expect capacities.sum(((disk, _)) => bytes_on(disk)) == files.sum(((_, size)) => size)
}

test "whatever fails, an upload is whole or absent, and one that was confirmed is kept" {
  set_time_limit(5m)
  home.with_server(() => {
    owner = home.log_in_owner()
    expect home.upload(owner, "a", 20).status() == 201
    reply = simulate(() => home.upload(owner, "a", 30))

    // If no reply came, the upload may still be finishing. What's seen after that has to last too.
    wait(2s)
    size = owner.get("/info/a").int_at("size")
    expect size == 30 or (size == 20 and reply.end is not :status(200))
    expect home.upload(owner, "b", 5).status() == 201
    power_loss()
    start([])
    expect_just(owner, [("a", size), ("b", 5)])
  })
}

test "whatever fails during a move, the file is kept and no space is lost" {
  set_time_limit(5m)
  home.with_server(() => {
    owner = home.log_in_owner()
    home.spread_two_files(owner)

    // Reading this at the end wakes left, which may have slept before it was swept.
    expect home.upload(owner, "stays", 150).text_at("disk") == "left"
    home.rest()
    for name in ["l", "r"] { _ = owner.get("/files/{name}") }
    home.rest()
    expect home.plan(owner).int_at("plan.files") == 1
    simulate(() => {
      for name in ["l", "r"] { _ = owner.get("/files/{name}") }
      wait(2500ms)
    })

    expect_within_capacity()
    power_loss()
    start([])
    expect_just(owner, [("l", 200), ("r", 200), ("stays", 150)])
    expect home.disk_of(owner, "l") == home.disk_of(owner, "r")
  })
}

test "uploads that race for the last space never overfill a disk" {
  home.with_server(() => {
    (owner, ann) = (home.log_in_owner(), home.add_member("ann"))
    statuses = simulate(only: [], () => {
      tasks.map_index(4, i => home.upload(if i < 2 { owner } else { ann }, "f{i}", 600).status())
    })

    expect statuses.sorted() == [201, 201, 507, 507]
    expect_within_capacity()
  })
}

test "when two members upload the same new name, it's the first one's" {
  home.with_server(() => {
    family = [home.add_member("ann"), home.add_member("bo")]
    replies = simulate(only: [], () => tasks.map(family, member => home.upload(member, "a", 10)))
    expect replies.map(reply => reply.status()).sorted() == [201, 403]
    expect replies.any(reply => reply.body == family[0].get("/info/a").body)
  })
}

test "a slow download keeps its blob through a move, which still counts against the disk" {
  large_disks = Disks {
    awake: Awake { capacity: 1_000_000, keep_percent: 0 },
    sleeping: [Sleeper { name: "left", capacity: 9_000_000 }],
  }

  home.with_disks(large_disks, () => {
    owner = home.log_in_owner()
    expect home.upload(owner, "film", 900_000).text_at("disk") == "ssd"
    home.begin_download("slow", owner, "film")
    wait(1s)

    expect home.upload(owner, "overflow", 200_000).text_at("disk") == "left"
    wait(5s)
    expect home.disk_of(owner, "film") == "left"
    expect home.used_on(owner, "ssd") == 900_000 and bytes_on("ssd") == 900_000

    scenarios.close("slow")
    wait(3s)
    expect home.used_on(owner, "ssd") == 0 and bytes_on("ssd") == 0
  })
}

test "after any steps, the files match a plain map, and only transfers have woken a disk" (
  starts_empty: Bool,
  steps: [Step; 16],
) with Watcher = Notebook() {
  set_time_limit(5m)
  watching.with_disks(small_disks(), () => {
    owner = home.log_in_owner()
    var bodies = if starts_empty {
      Map<Text, Text>()
    } else {
      leave_chores_waiting(owner, disk_to_sweep: "right")
    }

    for step in steps { take_step(owner, edit bodies, step) }
    expect owner.get("/files").int_at("files.size") == bodies.size
    for name, body in bodies { expect owner.get("/files/{name}").body == body }
  })
}

fn set_up_customer(name: Str) -> Customer {
  member = home.add_member(name)
  for size in [10, 60, 300] { _ = home.upload(member, "{name}/{size}", size) }
  _ = member.get("/files/{name}/300")
  Customer {
    people: [member],
    staff: [home.log_in_owner()],
    staff_only: ["/disks", "/plans", "/moves", "/members/*"],
  }
}

test "each route refuses those who aren't in the family, and a report refuses all but the owner" {
  set_time_limit(5m)
  access_test.run(home.with_server, set_up_customer, [:shared("/*")])
}

test "a stranger or a removed member can't tell that a file is there" {
  set_time_limit(5m)
  two_worlds.run(home.with_server, worlds => {
    (ann, bo) = (home.add_member("ann"), home.add_member("bo"))
    expect home.upload(bo, "souvenir", 10).status() == 201
    expect home.log_in_owner().delete(home.path_of_member("bo")).status() == 204
    _ = worlds.secretly(
      owner: ann,
      outsiders: [anonymous(), bo],
      () => home.upload(ann, "diary", 200),
    )
    worlds.also_get(["/files/diary", "/info/diary", "/files?prefix=d"])
  })
}

// This sends thousands of generated requests, and fails if one breaks a rule in state.stet, causes
// a panic or gets a 500.
test "no sequence of requests breaks a rule" (seed: request_search.Seed) {
  request_search.run(home.with_server, seed, set_up_customer)
}
