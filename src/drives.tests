import tasks
import server/scenarios {
  TestClient, checkpoint, consistently, kill, move_clock, set_disk_fault, start, wait,
}
import ./disks { Awake, Disks, drowsy, small_disks }
import ./home { power_of, wakeups_of }
import ./watching { Notebook, Watcher }

with scenarios

test "wake-ups are counted by cause, and outlast a restart" {
  home.with_server(() => {
    owner = home.log_in_owner()
    home.spread_two_files(owner)
    for _ in 0..3 { expect owner.get("/files/l").body == home.contents("l", 200) }
    expect power_of(owner, "left") == "running" and power_of(owner, "right") == "asleep"

    kill()
    start([])
    expect home.report_on(owner, "left").at("wakeups").json()
      == `{"total":2,"download":1,"upload":1,"cleanup":0}`
    expect home.report_on(owner, "right").at("joules").float() == 400.0
    wait(61s)
    expect power_of(owner, "left") == "asleep"
  })
}

test "a request that needs no bytes neither wakes a disk nor touches its folder" {
  home.with_server(() => {
    owner = home.log_in_owner()
    home.spread_two_files(owner)
    before = owner.get("/disks").body

    // From here on, the server hangs if it touches a disk's folder, even as it starts.
    set_disk_fault(:stalled("data/disks"))
    kill()
    start([])

    expect owner.get("/files").int_at("files.size") == 2
    etag = "\"{owner.get("/info/l").text_at("sha256")}\""
    expect owner.call("HEAD", "/files/l", "").status() == 405
    expect owner.with_header("if-none-match", etag).get("/files/l").status() == 304
    expect owner.with_header("if-match", `"other"`).get("/files/l").status() == 412
    expect owner.with_header("range", "bytes=200-").get("/files/l").status() == 416
    expect home.upload(owner, "huge", 801).status() == 507
    expect owner.delete("/files/r").status() == 204
    wait(5s)
    expect owner.get("/disks").body == before

    expect owner.with_timeout(2s).get("/files/l").end is :gave_up
    set_disk_fault(:ok)
    expect owner.with_header("range", "bytes=0-2").get("/files/l").body == "l.."
    expect power_of(owner, "left") == "running"
  })
}

test "a deleted file's bytes wait until their disk runs, or an upload needs the space" {
  home.with_server(() => {
    owner = home.log_in_owner()
    home.spread_two_files(owner, 600)
    expect owner.delete("/files/l").status() == 204
    wait(5s)
    expect home.used_on(owner, "left") == 600

    expect home.upload(owner, "big", 900).text_at("disk") == "left"
    expect wakeups_of(owner, "left", "cleanup") == 1 and wakeups_of(owner, "left", "total") == 2
    expect home.used_on(owner, "left") == 900
  })
}

test "a disk stays running through a transfer that's longer than its idle time" {
  home.with_server(() => {
    owner = home.log_in_owner()
    expect home.upload(owner.with_slow_body(100s).with_timeout(200s), "a", 200).status() == 201
    expect owner.get("/files/a").status() == 200
    expect wakeups_of(owner, "left", "total") == 1
  })
}

// These fall asleep after 4 s, and take files that are read in several chunks.
const drowsy_disks = Disks {
  awake: Awake { capacity: 100 },
  sleeping: [drowsy("left", 9_000_000), drowsy("right", 9_000_000)],
}

test "a disk stays running through a long download" with Watcher = Notebook() {
  watching.with_disks(drowsy_disks, () => {
    owner = home.log_in_owner()
    expect home.upload(owner, "film", 900_000).text_at("disk") == "left"
    home.rest()

    Watcher.set_delay(:read, 1s)
    (got, kept_running) = tasks.all(
      () => owner.get("/files/film"),
      () => {
        wait(500ms)
        consistently(8s, () => power_of(owner, "left") == "running")
      },
    )

    expect kept_running and got.body == home.contents("film", 900_000)
    expect power_of(owner, "left") == "running" and wakeups_of(owner, "left", "download") == 1
    expect watching.spin_ups("left", 4s) == 2
  })
}

test "a download that finds its disk asleep goes on, and counts a wake-up"
    with Watcher = Notebook() {
  watching.with_disks(drowsy_disks, () => {
    owner = home.log_in_owner()
    expect home.upload(owner, "film", 900_000).text_at("disk") == "left"
    home.rest()

    Watcher.set_delay(:read, 1s)
    (got, _) = tasks.all(
      () => owner.get("/files/film"),
      () => {
        wait(2s)
        move_clock(1h)
      },
    )

    expect got.body == home.contents("film", 900_000) and wakeups_of(owner, "left", "download") == 2
  })
}

const film_size = 4_200_000

// Returns as the file "film" is about to be copied from left to right, in five chunks.
fn begin_long_move() -> TestClient {
  owner = home.log_in_owner()
  for (name, size, disk) in [("film", film_size, "left"), ("notes", 4_700_000, "right")] {
    expect home.upload(owner, name, size).text_at("disk") == disk
    home.rest()
  }

  peek_at(owner, ["film", "notes"])
  home.rest()
  expect home.plan(owner).int_at("plan.files") == 1
  peek_at(owner, ["film", "notes"])
  owner
}

fn peek_at(client: TestClient, names: [Str]) {
  for name in names {
    expect client.with_header("range", "bytes=0-0").get("/files/{name}").status() == 206
  }
}

test "both disks stay running through a long move" with Watcher = Notebook() {
  watching.with_disks(drowsy_disks, () => {
    owner = begin_long_move()

    // Slow reads block the core between chunks, and a slow sync is one long wait.
    if each(true, false) { Watcher.set_delay(:read, 1500ms) } else { Watcher.set_delay(:sync, 8s) }
    began = checkpoint().at
    while home.disk_of(owner, "film") == "left" {
      for disk in ["left", "right"] { expect power_of(owner, disk) == "running" }
      wait(300ms)
    }

    expect checkpoint().at - began > 7000
    for disk in ["left", "right"] { expect wakeups_of(owner, disk, "total") == 3 }
  })
}

// The disks fall asleep behind a chore's back, as they do when the machine is suspended.
fn expect_chore_to_stop(owner: TestClient) {
  move_clock(each(5m, -5m))
  wait(2s)  // The call that had begun ends.
  before = (owner.get("/disks").body, Watcher.touches_of("left"), Watcher.touches_of("right"))
  wait(20s)
  expect (owner.get("/disks").body, Watcher.touches_of("left"), Watcher.touches_of("right"))
    == before
  for disk in ["left", "right"] { expect power_of(owner, disk) == "asleep" }
  for call in watching.Call.all { Watcher.set_delay(call, 0s) }
}

test "a move stops if its disks fall asleep, and is made after the next wake-up"
    with Watcher = Notebook() {
  watching.with_disks(drowsy_disks, () => {
    owner = begin_long_move()
    Watcher.set_delay(:read, 1500ms)
    wait(2s)
    expect home.used_on(owner, "right") > 4_700_000
    expect_chore_to_stop(owner)
    expect home.disk_of(owner, "film") == "left"

    peek_at(owner, ["film", "notes"])
    wait(3s)
    expect home.disk_of(owner, "film") == "right" and home.used_on(owner, "left") == 0
    expect owner.get("/files/film").body == home.contents("film", film_size)
  })
}

test "a sweep stops if its disk falls asleep, and ends after the next wake-up"
    with Watcher = Notebook() {
  watching.with_disks(drowsy_disks, () => {
    owner = home.log_in_owner()
    for i in 0..8 {
      expect home.upload(owner, "f{i}", 200).text_at("disk") == "left"
    }

    home.rest()
    for i in 1..8 { expect owner.delete("/files/f{i}").status() == 204 }
    peek_at(owner, ["f0"])
    Watcher.set_delay(:remove, 1500ms)
    wait(2s)
    expect_chore_to_stop(owner)
    expect 200 < home.used_on(owner, "left") < 1600

    peek_at(owner, ["f0"])
    wait(2s)
    expect home.used_on(owner, "left") == 200
  })
}

test "a disk that has slept isn't started by an earlier date or a longer idle time"
    with Watcher = Notebook() {
  watching.with_disks(small_disks(), () => {
    owner = home.log_in_owner()
    expect home.upload(owner, "l", 200).text_at("disk") == "left"
    match each(0..3) {
      0 => {
        wait(65s)
        expect owner.delete("/files/l").status() == 204
        move_clock(-65s)  // to just after its last use
      }
      1 => {
        move_clock(-90s)  // to before its last use, which then comes round again
        expect owner.delete("/files/l").status() == 204
      }
      else => {
        move_clock(65s)
        expect owner.delete("/files/l").status() == 204
        home.restart_with(small_disks(idle_seconds: 600))
      }
    }

    touches = Watcher.touches_of("left")
    wait(100s)
    expect power_of(owner, "left") == "asleep" and home.used_on(owner, "left") == 200
    expect Watcher.touches_of("left") == touches
  })
}

test "a transfer that finds its disk asleep counts a wake-up, and not the time in between" {
  home.with_server(() => {
    owner = home.log_in_owner()
    (saved, _) = tasks.all(
      () => home.upload(owner.with_slow_body(12s), "a", 200),
      () => {
        wait(1s)
        move_clock(24h)
      },
    )

    expect saved.status() == 201 and wakeups_of(owner, "left", "upload") == 2
    expect 800.0 < home.report_on(owner, "left").at("joules").float() < 860.0
  })
}

test "files can be downloaded when nothing can be saved" {
  home.with_server(() => {
    owner = home.log_in_owner()
    home.spread_two_files(owner)
    set_disk_fault(each(:full, :error))
    expect owner.get("/files/l").body == home.contents("l", 200)
  })
}

test "downloads go on though a disk's falling asleep can't be saved" {
  home.with_server(() => {
    owner = home.log_in_owner()
    expect home.upload(owner, "l", 200).text_at("disk") == "left"
    set_disk_fault(each(:full, :error))
    since = checkpoint()
    wait(150s)
    expect owner.get("/files/l").body == home.contents("l", 200)

    // It's tried as the disk falls asleep, and again a minute later.
    expect since.log_lines().count(line => line.contains("note a sleeping disk")) == 2
  })
}

test "a move doesn't write to a disk that fell asleep during a hung read"
    with Watcher = Notebook() {
  watching.with_disks(drowsy_disks, () => {
    owner = begin_long_move()
    Watcher.set_delay(:read, 6s)
    wait(20s)
    expect watching.spin_ups("right", 4s) == wakeups_of(owner, "right", "total")
  })
}

fn count_touches() -> Int {
  Watcher.touches_of("left").size + Watcher.touches_of("right").size
}

test "whichever call of a move hangs, no disk starts without a counted wake-up"
    with Watcher = Notebook() {
  set_time_limit(5m)
  watching.with_disks(drowsy_disks, () => {
    owner = begin_long_move()
    (calls, touches) = (each(0..=24), count_touches())
    Watcher.hang_after(calls)
    wait(20s)
    for disk in ["left", "right"] {
      expect watching.spin_ups(disk, 4s) == wakeups_of(owner, disk, "total")
    }

    // The last choice is past the move's end, so every one of its calls has had a turn.
    if calls == 24 { expect 0 < count_touches() - touches <= 24 }
  })
}

// The store's clock stands still through such a step, and the report's doesn't.
test "a small step back of the clock costs a running disk no wake-up" {
  home.with_server(() => {
    owner = home.log_in_owner()
    expect home.upload(owner, "l", 200).text_at("disk") == "left"
    move_clock(-20s)
    wait(each(3s, 30s))
    expect owner.get("/files/l").status() == 200 and wakeups_of(owner, "left", "total") == 1
  })
}
