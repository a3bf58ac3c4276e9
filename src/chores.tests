import server/scenarios { TestClient, checkpoint, move_clock, wait }
import ./disks { Awake, Disks, Sleeper, small_disks }
import ./home
import ./watching { Notebook, Watcher }

with scenarios

fn minute_sleeper(name: Str, capacity: Int) -> Sleeper {
  Sleeper { name, capacity, idle_seconds: 60 }
}

// The awake disk has room for every small upload here, but keeps none once another disk runs.
fn eager_disks(ssd: Int = 100) -> Disks {
  Disks {
    awake: Awake { capacity: ssd, keep_percent: 0 },
    sleeping: [minute_sleeper("left", 9000), minute_sleeper("right", 100)],
  }
}

// Returns with the files "old0" to "old7" on left, which has just been used.
fn store_old_files() -> TestClient {
  owner = home.log_in_owner()
  for i in 0..8 {
    expect home.upload(owner, "old{i}", 200).text_at("disk") == "left"
  }

  owner
}

test "a steady trickle of uploads or deletions doesn't keep a disk running" {
  home.with_disks(eager_disks(), () => {
    owner = store_old_files()
    is_upload = each(true, false)
    for i in 0..8 {
      wait(20s)
      if is_upload {
        expect home.upload(owner, "new{i}", 5).text_at("disk") == "ssd"
      } else {
        expect owner.delete("/files/old{i}").status() == 204
      }
    }

    expect home.power_of(owner, "left") == "asleep"
  })
}

type OldFile = Int where 0 <= it < 8
type Gap = Int where 0 <= it < 60

// None of these needs a sleeping disk.
type Errand =
  | add
  | replace(OldFile)
  | delete(OldFile)
  | rename(OldFile, OldFile)
  | read_held
  | list
  | plan

test "whatever else goes on, a disk is left alone soon after the last request that needed it" (
  errands: [(Gap, Errand); 8],
) with Watcher = Notebook() {
  set_time_limit(5m)
  watching.with_disks(eager_disks(), () => {
    owner = store_old_files()
    var last_needed = checkpoint().at
    for i, (gap, errand) in errands {
      wait(Duration.from_seconds(gap))
      match errand {
        :add => expect home.upload(owner, "new{i}", 5).text_at("disk") == "ssd"
        :replace(file) => expect home.upload(owner, "old{file}", 5).text_at("disk") == "ssd"
        :delete(file) => expect owner.delete("/files/old{file}").status() is 204 | 404
        :rename(from, to) => {
          expected = owner.get("/info/old{from}").status()
          expect home.rename(owner, "old{from}", "old{to}").status() == expected
        }
        :read_held => {
          expect home.upload(owner, "new{i}", 5).status() == 201
          expect owner.get("/files/new{i}").status() == 200

          // If it was passed on in the meantime, that download did need the disk.
          if home.disk_of(owner, "new{i}") == "left" { last_needed = checkpoint().at }
        }
        :list => expect owner.get("/files").status() == 200
        :plan => expect home.plan(owner).status() == 200
      }
    }

    wait(2s)
    expect Watcher.touches_of("left").all(at => at.ms() - last_needed < 32_000)
  })
}

test "a backlog of held files is all passed on, however long that takes" with Watcher = Notebook() {
  set_time_limit(5m)
  watching.with_disks(eager_disks(ssd: 1010), () => {
    owner = home.log_in_owner()
    for i in 0..1010 { expect owner.put("/files/{i}", "x", :text).status() == 201 }
    Watcher.set_delay(:sync, 40ms)  // So the first batch takes 40 s.
    expect home.upload(owner, "overflow", 200).text_at("disk") == "left"
    wait(100s)
    expect home.used_on(owner, "ssd") == 0 and home.used_on(owner, "left") == 1210
  })
}

// Left has the default idle time, of ten minutes.
fn ssd_and_left(left: Int) -> Disks {
  Disks { awake: Awake { capacity: 100 }, sleeping: [Sleeper { name: "left", capacity: left }] }
}

test "a file's old version is swept after an upload, however long that took" {
  home.with_disks(ssd_and_left(2000), () => {
    owner = home.log_in_owner()
    expect home.upload(owner, "film", 500).text_at("disk") == "left"
    slow = owner.with_slow_body(each(45s, 5s, 12m)).with_timeout(15m)
    expect home.upload(slow, "film", 450).status() == 200
    wait(3s)
    expect home.used_on(owner, "left") == 450
  })
}

test "a file that's deleted during a long download is swept after it" with Watcher = Notebook() {
  watching.with_disks(ssd_and_left(900_000), () => {
    owner = home.log_in_owner()
    expect home.upload(owner, "film", 900_000).text_at("disk") == "left"
    Watcher.set_delay(:read, 4s)
    began = checkpoint().at
    (got, deleted) = tasks.all(
      () => owner.with_timeout(5m).get("/files/film"),
      () => {
        wait(1s)
        owner.delete("/files/film")
      },
    )

    expect got.body == home.contents("film", 900_000) and deleted.status() == 204
    expect checkpoint().at - began > 45_000
    wait(3s)
    expect home.used_on(owner, "left") == 0
  })
}

test "a planned move's old copy is swept, though its disk's last request was a while ago" {
  home.with_server(() => {
    owner = home.log_in_owner()
    home.spread_two_files(owner)
    for name in ["l", "r"] { _ = owner.get("/files/{name}") }
    home.rest()
    expect home.plan(owner).int_at("plan.files") == 1
    for name in ["l", "r"] {
      _ = owner.get("/files/{name}")
      wait(40s)
    }

    expect home.used_on(owner, "left") == 0 and home.used_on(owner, "right") == 400
  })
}

const three_sleepers = Disks {
  awake: Awake { capacity: 100 },
  sleeping: [
    minute_sleeper("left", 1000),
    minute_sleeper("right", 1000),
    minute_sleeper("third", 900),
  ],
}

// Returns with "l", "r" and "t" each on a sleeping disk of its own.
fn spread_three_files() -> TestClient {
  owner = home.log_in_owner()
  home.spread_two_files(owner)
  expect home.upload(owner, "t", 200).text_at("disk") == "third"
  home.rest()
  owner
}

fn begin_slow_planned_move(owner: TestClient, takes: Duration = 200s) {
  for name in ["l", "r"] { _ = owner.get("/files/{name}") }
  home.rest()
  expect home.plan(owner).int_at("plan.files") == 1
  Watcher.set_delay(:sync, takes)
  for name in ["l", "r"] { _ = owner.get("/files/{name}") }
}

fn begin_slow_batch(owner: TestClient) {
  expect home.upload(owner, "held", 80).text_at("disk") == "ssd"
  Watcher.set_delay(:sync, 200s)
  expect owner.get("/files/l").status() == 200
  wait(2s)
}

fn begin_slow_sweep(owner: TestClient) {
  expect owner.get("/files/l").status() == 200
  for i in 0..7 {
    expect home.upload(owner, "{i}", 101).text_at("disk") == "left"
  }

  home.rest()
  for i in 0..7 { expect owner.delete("/files/{i}").status() == 204 }
  Watcher.set_delay(:remove, 25s)
  expect owner.get("/files/l").status() == 200
}

test "a disk that falls asleep during any long chore isn't started by an earlier date"
    with Watcher = Notebook() {
  watching.with_disks(three_sleepers, () => {
    owner = spread_three_files()
    match each(0..3) {
      0 => begin_slow_sweep(owner)
      1 => begin_slow_batch(owner)
      else => begin_slow_planned_move(owner)
    }

    expect owner.get("/files/t").status() == 200
    wait(130s)
    move_clock(-120s)
    expect home.power_of(owner, "third") == "asleep"
  })
}

test "planning again doesn't throw away a copy for taking the room that it was given"
    with Watcher = Notebook() {
  watching.with_disks(small_disks(), () => {
    owner = home.log_in_owner()
    home.spread_two_files(owner, 400)
    begin_slow_planned_move(owner)
    wait(100s)
    _ = home.plan(owner)
    wait(110s)
    expect home.disk_of(owner, "l") == "right"
  })
}

test "whoever plans meanwhile, and whatever the room, a move takes one copy and the disks then sleep"
    with Watcher = Notebook() {
  set_time_limit(5m)
  watching.with_disks(small_disks(), () => {
    owner = home.log_in_owner()
    is_hourly = each(true, false)
    home.spread_two_files(owner, each(200, 334, 500))
    takes = if is_hourly { 61m } else { 200s }
    begin_slow_planned_move(owner, takes)
    wait(100s)
    if not is_hourly { _ = home.plan(owner) }
    for _ in 0..takes.seconds() / 20 { wait(20s) }
    expect home.disk_of(owner, "l") == "right" and home.used_on(owner, "left") == 0
    for disk in ["left", "right"] { expect home.power_of(owner, disk) == "asleep" }
    expect home.plan(owner).json_at("plan") == "null"
  })
}

test "passing held files on doesn't hold up planning" with Watcher = Notebook() {
  watching.with_disks(three_sleepers, () => {
    owner = spread_three_files()
    begin_slow_batch(owner)
    expect home.used_on(owner, "left") == 280 and home.disk_of(owner, "held") == "ssd"
    expect home.plan(owner).status() == 200
  })
}

const shelf_and_left = Disks {
  awake: Awake { capacity: 200, keep_percent: 0, shelf_percent: 50 },
  sleeping: [minute_sleeper("left", 9000)],
}

// Stores these files of 10 bytes on left, beside "film", and downloads each by itself.
fn read_from_left(owner: TestClient, names: [Text]) {
  for name in names { expect home.upload(owner, name, 10).status() == 201 }
  expect home.upload(owner, "film", 500).text_at("disk") == "left"
  home.rest()
  for name in names {
    expect owner.get("/files/{name}").status() == 200
    home.rest()
  }
}

test "making room for newcomers bit by bit doesn't keep their disk running" {
  home.with_disks(shelf_and_left, () => {
    owner = home.log_in_owner()
    read_from_left(owner, ["list"])
    expect home.plan(owner).int_at("plan.files") == 1
    read_from_left(owner, List.filled_by(8, i => "photo{i}"))
    expect home.plan(owner).int_at("plan.files") == 8
    expect home.upload(owner, "list", 100).json_at("shelved") == "true"

    expect owner.get("/files/film").status() == 200
    for i in 1..=8 {
      wait(20s)
      expect home.upload(owner, "list", 100 - 10 * i).json_at("shelved") == "true"
    }

    expect home.power_of(owner, "left") == "asleep"
    expect owner.get("/moves").int_at("moves.size") == 7

    expect owner.get("/files/film").status() == 200
    wait(3s)
    expect owner.get("/moves").int_at("moves.size") == 0
  })
}

test "a new plan shelves a file at once if its disk is still running" {
  home.with_disks(shelf_and_left, () => {
    owner = home.log_in_owner()
    read_from_left(owner, ["list"])
    expect owner.get("/files/film").status() == 200
    wait(45s)
    expect home.plan(owner).int_at("plan.files") == 1
    wait(3s)
    expect owner.get("/info/list").json_at("shelved") == "true"
    expect home.used_on(owner, "left") == 500
  })
}

test "a newcomer takes the room that held uploads leave, however long that took"
    with Watcher = Notebook() {
  watching.with_disks(shelf_and_left, () => {
    owner = home.log_in_owner()
    read_from_left(owner, ["list"])
    expect home.plan(owner).int_at("plan.files") == 1
    expect home.upload(owner, "held", 200).text_at("disk") == "ssd"
    Watcher.set_delay(:sync, 40s)
    expect owner.get("/files/film").status() == 200
    wait(200s)
    expect owner.get("/info/list").json_at("shelved") == "true"
  })
}
