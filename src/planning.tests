import server/saved_state
import server/scenarios { TestClient, kill, start, wait }
import ./disks { small_disks, ssd_a_and_b }
import ./folders
import ./home
import ./samples { add_file, empty_home, noon }

const pair: List<(Text, Int)> = [("l", 200), ("r", 200)]

// Leaves "l" and "r" on two sleeping disks, after three visits that read both.
fn set_up() -> TestClient {
  owner = home.log_in_owner()
  home.spread_two_files(owner)
  for _ in 0..3 {
    home.expect_contents(owner, pair)
    home.rest()
  }

  owner
}

test "a plan shows its savings, waits for both disks to run, and then saves wake-ups"
    with scenarios {
  home.with_server(() => {
    owner = set_up()
    asleep = owner.get("/disks").body
    made = home.plan(owner)
    expect home.wakeups_in(made) == (6, 3)
    expect made.json_at("plan.before.joules") == "2400.000"
    expect made.text_at("plan.saved_joules").to_float() is some(saved) and 1199.0 < saved < 1200.0
    expect owner.get("/moves").json_at("moves")
      == `[{"name":"l","size":200,"from":"left","to":"right"}]`

    kill()
    start([])
    wait(5s)
    expect owner.get("/disks").body == asleep
    for file in pair {
      home.expect_contents(owner, [file])
      home.rest()
    }

    expect owner.get("/plans").int_at("plans.0.files_waiting") == 1

    for name in ["l", "r"] { _ = owner.get("/files/{name}") }
    wait(3s)
    plans = owner.get("/plans")
    expect plans.int_at("plans.0.files_moved") == 1 and plans.int_at("plans.0.files_waiting") == 0
    expect home.disk_of(owner, "l") == "right" and home.used_on(owner, "left") == 0

    home.rest()
    home.expect_contents(owner, pair)
    home.rest()
    expect home.wakeups_of(owner, "left", "download") == 5
    expect home.wakeups_of(owner, "right", "download") == 6
    expect home.plan(owner).json_at("plan") == "null"
  })
}

test "the server plans by itself, once for each new history" with scenarios {
  home.with_server(() => {
    owner = set_up()
    expect owner.get("/plans").int_at("plans.size") == 0
    wait(3h)
    expect owner.get("/plans").int_at("plans.size") == 1
    expect owner.get("/moves").int_at("moves.size") == 1
  })
}

test "the server plans again when a file that's renamed and back has lost its move" with scenarios {
  home.with_server(() => {
    owner = set_up()
    wait(1h)
    for (from, to) in [("l", "x"), ("x", "l")] {
      expect home.rename(owner, from, to).status() == 200
    }

    expect owner.get("/moves").int_at("moves.size") == 0
    wait(3h)
    expect owner.get("/plans").int_at("plans.size") == 2
    expect owner.get("/moves").int_at("moves.size") == 1
  })
}

test "a move is dropped when its file, its reason or the disks change" with scenarios {
  home.with_server(() => {
    owner = set_up()
    expect home.plan(owner).int_at("plan.files_waiting") == 1
    match each(0..5) {
      0 => expect owner.delete("/files/l").status() == 204
      1 => expect home.upload(owner, "l", 5).status() == 200
      2 => {
        expect owner.delete("/files/r").status() == 204
        expect home.plan(owner).json_at("plan") == "null"
      }
      3 => home.restart_with(small_disks(shelf_percent: 1))
      else => home.restart_with(small_disks(idle_seconds: 90))
    }

    expect owner.get("/moves").int_at("moves.size") == 0
  })
}

test "a plan replays the downloads that used a disk, even if they failed, and no others"
    with scenarios {
  home.with_disks(ssd_a_and_b(), () => {
    owner = home.log_in_owner()
    expect owner.put("/files/empty", "", :text).int_at("size") == 0
    for (name, size) in [("h", 50), ("x", 200)] {
      expect home.upload(owner, name, size).status() == 201
    }

    home.let_sleep(owner)
    for name in ["empty", "h", "x"] { expect home.disk_of(owner, name) == "a" }
    home.store_on(owner, "b", [("y", 200)])
    home.let_sleep(owner)

    asleep = owner.get("/disks").body
    etag = "\"{owner.get("/info/x").text_at("sha256")}\""
    expect owner.get("/files/empty").status() == 200
    expect owner.with_header("if-none-match", etag).get("/files/x").status() == 304
    expect owner.with_header("range", "bytes=200-").get("/files/x").status() == 416
    expect owner.get("/disks").body == asleep

    scenarios.write_file(folders.path_of("b", "y"), home.contents("y", 100))
    home.expect_contents(owner, [("x", 200)])
    expect owner.get("/files/y").status() == 503
    home.let_sleep(owner)
    made = home.plan(owner)
    expect made.int_at("plan.downloads_replayed") == 2 and home.wakeups_in(made) == (2, 1)
  })
}

test "the waiting moves are listed by name, a page at a time" with scenarios {
  home.with_disks(ssd_a_and_b(), () => {
    owner = home.log_in_owner()
    home.store_on(owner, "a", [("p", 110), ("r", 110), ("q", 110)])
    home.let_sleep(owner)
    home.store_on(owner, "b", [("z", 570)])
    home.let_sleep(owner)
    home.store_on(owner, "a", [("filler", 600)])
    home.let_sleep(owner)
    home.download(owner, ["r", "q", "p", "z"])
    home.let_sleep(owner)
    expect home.plan(owner).int_at("plan.files") == 3

    first = owner.get("/moves?limit=2")
    expect first.int_at("moves.size") == 2
    expect first.json_at("moves.0") == `{"name":"p","size":110,"from":"a","to":"b"}`
    expect first.json_at("moves.1") == `{"name":"q","size":110,"from":"a","to":"b"}`
    rest = owner.get("/moves?limit=2&from={first.text_at("next")}")
    expect rest.json_at("moves") == `[{"name":"r","size":110,"from":"a","to":"b"}]`
    expect rest.json_at("next") == "null"
    for (limit, status) in [(1000, 200), (0, 400), (1001, 400)] {
      expect owner.get("/moves?limit={limit}").status() == status
    }
  })
}

test "only the owner sees the reports" with scenarios {
  home.with_server(() => {
    ann = home.add_member("ann")
    for path in ["/disks", "/plans", "/moves"] { expect ann.get(path).status() == 403 }
    expect ann.post("/plans", "").status() == 403
  })
}

fn home_with_a_pair() -> State {
  var state = empty_home()
  for (name, disk) in [("l", "left"), ("r", "right")] {
    add_file(edit state, name, disk, 10)
    history.record(edit state, name, noon)
  }

  state
}

test "a proposal is refused if its files changed during the search" {
  var state = home_with_a_pair()
  recorded = history.gather(state)
  add_file(edit state, "r", "ssd", 10)
  expect adopt(edit state, proposals.study(recorded), noon) fails error.Error { status: 409, .. }
}

test "a proposal is refused if an upload took its room during the search" {
  var state = home_with_a_pair()
  finding = proposals.study(history.gather(state))
  for disk in ["left", "right"] { add_file(edit state, disk, disk, 980) }
  expect adopt(edit state, finding, noon) == 1

  for disk in ["left", "right"] { ledger.reserve(edit state, disk, disk, 1, noon) }
  expect adopt(edit state, finding, noon) fails error.Error { status: 409, .. }
}

test "a move that's withdrawn during its copy isn't made" {
  var state = home_with_a_pair()
  recorded = history.gather(state)
  expect adopt(edit state, proposals.study(recorded), noon) == 1
  move = state.moves.all().values()[0]
  ledger.reserve(edit state, "copy", move.to, 10, noon)
  expect adopt(edit state, proposals.study(History {}), noon) is none
  ledger.finish_move(edit state, move, "copy", "hash")
  expect state.files.get(move.name)?.blob == move.blob
    and state.blobs.get("copy")?.status == :unwanted
}

test "the latest 100 plans are kept" {
  var state = home_with_a_pair()
  finding = proposals.study(history.gather(state))
  for number in 1..=101 { expect adopt(edit state, finding, noon) == number }
  expect state.plans.size() == 100 and not state.plans.has(1)
}

test "an upload that's half sent doesn't hold up planning" with scenarios {
  home.with_server(() => {
    owner = home.log_in_owner()
    (size, disk) = each((80, "ssd"), (200, "left"))
    home.begin_upload("upload", owner, "a", size, home.contents("a", size / 2))
    expect home.used_on(owner, disk) == size

    made = home.plan(owner)
    expect made.status() == 200 and made.json_at("plan") == "null"
  })
}

test "a proposal is refused if one of its files was renamed during the search" {
  var state = home_with_a_pair()
  finding = proposals.study(history.gather(state))
  ledger.rename(edit state, saved_state.fake_tx("ann", noon), "l", each("new", "r"))
  expect adopt(edit state, finding, noon) fails error.Error { status: 409, .. }
}
