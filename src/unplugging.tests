// Disks whose folders are taken away, and put back.
import json
import tasks
import server/rules
import server/saved_state
import server/scenarios { TestClient, checkpoint, kill, start, wait }
import ./disks { small_disks, ssd_a_and_b, ssd_and_a }
import ./folders { Gap, bytes_on, marker_of, plug_in, unplug }
import ./home
import ./main
import ./model { Name, leave_chores_waiting }
import ./state { database }
import ./watching { Notebook, Watcher }

with scenarios

test "an unplugged disk keeps its deleted files' space, and is given nothing until it's back" {
  home.with_disks(ssd_and_a(), () => {
    owner = home.log_in_owner()
    for (name, size) in [("x", 600), ("y", 200)] {
      expect home.upload(owner, name, size).text_at("disk") == "a"
    }

    home.let_sleep(owner)
    expect home.upload(owner, "held", 50).text_at("disk") == "ssd"
    expect owner.delete("/files/x").status() == 204
    unplug("a", each(Gap.all))
    for is_restarted in [false, true] {
      if is_restarted {
        kill()
        start([])
      }

      (since, wakeups) = (checkpoint(), home.wakeups_of(owner, "a", "download"))
      expect owner.get("/files/y").status() == 503
      home.let_sleep(owner)
      expect home.used_on(owner, "a") == 800 and home.disk_of(owner, "held") == "ssd"
      expect owner.get("/files/held").body == home.contents("held", 50)
      expect home.wakeups_of(owner, "a", "download") == wakeups + 1
      expect since.log_lines().count(line => line.contains("disk a is away")) == 1

      expect home.upload(owner, "w", 150).status() == 503
      expect owner.get("/info/w").status() == 404 and home.used_on(owner, "a") == 800
      home.let_sleep(owner)
    }

    plug_in("a")
    expect owner.get("/files/y").body == home.contents("y", 200)
    home.let_sleep(owner)
    expect home.disk_of(owner, "held") == "a" and home.used_on(owner, "a") == 250
    expect home.upload(owner, "z", 700).status() == 201
    expect home.used_on(owner, "a") == 950 and bytes_on("a") == 950
  })
}

test "a disk that has lost its only copy isn't away" {
  home.with_disks(ssd_and_a(), () => {
    owner = home.log_in_owner()
    expect home.upload(owner, "y", 200).text_at("disk") == "a"
    home.let_sleep(owner)
    scenarios.remove_file(folders.path_of("a", "y"))
    expect owner.get("/files/y").status() == 503
    expect owner.delete("/files/y").status() == 204
    expect home.upload(owner, "z", 1000).text_at("disk") == "a"
  })
}

table FileSize | bytes: Size {
  held         | 45
  large        | 300
  huge         | 700
}

table DiskName | capacity: Int {
  ssd          | 100
  left         | 1000
  right        | 1000
}

// A `pull` unplugs its disk, or plugs it in again.
type Step =
  | put(Name, FileSize)
  | get(Name, Name)
  | delete(Name)
  | pull(DiskName, Gap)
  | pause
  | rest
  | crash

fn space_on(owner: TestClient, disk: Str) -> (Int, Int) {
  (bytes_on(disk), home.used_on(owner, disk))
}

// This goes by the listed files, so it counts the space of deleted ones.
fn disks_with_room(owner: TestClient, size: Size) -> List<Text> {
  files = json.parse(owner.get("/files").body)
    .at("files")
    .items()
    .map(file => { (file.at("disk").text(), file.at("size").int()) })

  DiskName.all
    .filter(
      disk => size + files.filter(file => file.0 == disk.name).sum(file => file.1) <= disk.capacity
    )
    .map(disk => copy disk.name)
}

test "whichever disks are unplugged, no file is lost, no room is missed, and no disk is overfilled" (
  steps: [Step; 14],
) with Watcher = Notebook() {
  set_time_limit(5m)
  watching.with_disks(small_disks(), () => {
    owner = home.log_in_owner()
    var bodies = leave_chores_waiting(owner, disk_to_sweep: "left")
    var away = Map<Text, (Int, Int)>()  // the space on each, as it was unplugged
    for step in steps {
      match step {
        :put(name, size) => {
          had_room = disks_with_room(owner, size.bytes)
          reply = home.upload(owner, name.name, size.bytes)
          if reply.status() < 300 {
            expect not away.has(reply.text_at("disk"))
            bodies[name.name] = home.contents(name.name, size.bytes)
          } else {
            // A move that was under way may have taken the room, but none changes a disk that's
            // away.
            wait(200ms)
            with_room = disks_with_room(owner, size.bytes).filter(disk => had_room.has(disk))
            expect with_room.all(disk => away.has(disk))
            expect reply.status() == if with_room.is_empty() { 507 } else { 503 }
          }
        }
        :get(first, second) => for name in [first.name, second.name] {
          body = bodies.get(name) else continue
          is_away = away.has(home.disk_of(owner, name))
          got = owner.get("/files/{name}")
          expect if is_away { got.status() == 503 } else { got.body == body }
        }
        :delete(name) => if bodies.swap_remove(name.name) is not none {
          expect owner.delete("/files/{name.name}").status() == 204
        }
        :pull(disk, gap) => if away.swap_remove(disk.name) is none {
          unplug(disk.name, gap)
          wait(200ms)  // A chore may have been under way.
          away[disk.name] = space_on(owner, disk.name)
        } else {
          plug_in(disk.name)
        }
        :pause => wait(1500ms)
        :rest => home.rest()
        :crash => {
          kill()
          start([])
        }
      }

      for disk, space in away { expect space_on(owner, disk) == space }
      for disk in DiskName.all {
        expect bytes_on(disk.name) <= home.used_on(owner, disk.name) <= disk.capacity
      }

      for disk in ["left", "right"] {
        expect watching.spin_ups(disk, 60s) == home.wakeups_of(owner, disk, "total")
      }
    }

    for disk in away.keys() { plug_in(disk) }
    for name, body in bodies { expect owner.get("/files/{name}").body == body }
  })
}

test "a disk whose files have all been swept is still missed" {
  home.with_disks(ssd_and_a(), () => {
    owner = home.log_in_owner()
    expect home.upload(owner, "x", 600).text_at("disk") == "a"
    expect owner.delete("/files/x").status() == 204
    home.let_sleep(owner)
    kill()
    start([])
    unplug("a", each(Gap.all))
    expect home.used_on(owner, "a") == 0 and home.upload(owner, "w", 150).status() == 503
    plug_in("a")
    expect home.upload(owner, "w", 150).text_at("disk") == "a"
  })
}

test "a new drive takes a dead one's place once it's given the marker" {
  home.with_disks(ssd_and_a(), () => {
    owner = home.log_in_owner()
    expect home.upload(owner, "lost", 600).text_at("disk") == "a"
    unplug("a", :empty_folder)
    scenarios.write_file("data/disks/a/lost+found/stray", "")
    expect home.upload(owner, "new", 400).status() == 503

    scenarios.write_file(marker_of("a"), "")
    expect home.upload(owner, "new", 400).text_at("disk") == "a"
    expect owner.get("/files/lost").status() == 503 and owner.delete("/files/lost").status() == 204
    expect home.upload(owner, "newer", 600).text_at("disk") == "a"
  })
}

test "a folder with no marker is still the disk's if it has all of its copies, but not for a few" {
  home.with_disks(ssd_and_a(), () => {
    owner = home.log_in_owner()
    for name in ["x", "y"] { expect home.upload(owner, name, 200).text_at("disk") == "a" }
    scenarios.remove_file(marker_of("a"))
    has_all = each(true, false)
    if not has_all { scenarios.remove_file(folders.path_of("a", "x")) }

    expect home.upload(owner, "w", 150).status() == if has_all { 201 } else { 503 }
    expect (scenarios.read_file(marker_of("a")) is not none) == has_all
  })
}

test "held uploads wait for the awake disk too, and then go on" {
  home.with_disks(ssd_and_a(), () => {
    owner = home.log_in_owner()
    expect home.upload(owner, "y", 200).text_at("disk") == "a"
    home.let_sleep(owner)
    for name in ["held", "gone"] { expect home.upload(owner, name, 40).text_at("disk") == "ssd" }
    unplug("ssd", each(Gap.all))
    since = checkpoint()
    expect owner.delete("/files/gone").status() == 204 and owner.get("/files/y").status() == 200
    home.let_sleep(owner)
    expect home.used_on(owner, "ssd") == 80 and home.used_on(owner, "a") == 200
    expect since.log_lines().count(line => line.contains("disk ssd is away")) == 1

    plug_in("ssd")
    expect owner.get("/files/y").status() == 200
    home.let_sleep(owner)
    expect home.used_on(owner, "ssd") == 0 and home.used_on(owner, "a") == 240
  })
}

test "a planned move waits for either of its disks, and lets both sleep meanwhile"
    with Watcher = Notebook() {
  watching.with_disks(small_disks(), () => {
    owner = home.log_in_owner()
    _ = leave_chores_waiting(owner, disk_to_sweep: "left")
    disk = each("left", "right")
    unplug(disk, each(Gap.all))
    for name in ["a", "b"] { _ = owner.get("/files/{name}") }
    wait(65s)
    expect not owner.get("/disks").contains("running")
    expect owner.get("/moves").int_at("moves.size") == 1

    // The other disk has taken the held file that there was no room to keep.
    expect home.disk_of(owner, "d") == if disk == "left" { "right" } else { "left" }

    plug_in(disk)
    home.download(owner, ["a", "b"])
    wait(3s)
    expect home.disk_of(owner, "a") == home.disk_of(owner, "b")
  })
}

test "a sweep frees nothing more once its disk is unplugged" with Watcher = Notebook() {
  watching.with_disks(ssd_and_a(), () => {
    owner = home.log_in_owner()
    for i in 0..8 {
      expect home.upload(owner, "f{i}", 101).text_at("disk") == "a"
    }

    home.let_sleep(owner)
    for i in 1..8 { expect owner.delete("/files/f{i}").status() == 204 }
    Watcher.set_delay(:remove, 900ms)
    expect owner.get("/files/f0").status() == 200
    wait(3s)
    unplug("a", each(Gap.all))
    wait(20s)
    expect 101 < bytes_on("a") <= home.used_on(owner, "a") < 808
  })
}

test "an upload whose disk is unplugged midway gets 500, and its space is freed once that's back" {
  home.with_disks(ssd_and_a(), () => {
    owner = home.log_in_owner()
    home.store_on(owner, "a", [("y", 200)])
    body = home.contents("w", 300)
    home.begin_upload("slow", owner, "w", 300, body[..150])
    unplug("a", each(Gap.all))
    expect home.finish_upload("slow", body[150..]) == 500
    expect home.names_of_files(owner) == ["y"]
    home.let_sleep(owner)
    expect home.used_on(owner, "a") == 500

    plug_in("a")
    home.expect_contents(owner, [("y", 200)])
    home.let_sleep(owner)
    expect home.used_on(owner, "a") == 200 and bytes_on("a") == 200
  })
}

test "two disks in each other's places are both away, until they're swapped back" {
  home.with_disks(ssd_a_and_b(), () => {
    owner = home.log_in_owner()
    home.store_on(owner, "a", [("x", 600)])
    home.store_on(owner, "b", [("y", 600)])
    home.let_sleep(owner)
    since = checkpoint()
    folders.swap_places("a", "b")
    for name in ["x", "y"] { expect owner.get("/files/{name}").status() == 503 }
    expect home.upload(owner, "w", 200).status() == 503
    home.let_sleep(owner)

    folders.swap_places("a", "b")
    home.expect_contents(owner, [("x", 600), ("y", 600)])
    for disk in ["a", "b"] {
      away = "disk {disk} is away: its folder has no .disk-{disk}, and doesn't have its files"
      for news in ["disk {disk} is away", away, "disk {disk} is back"] {
        expect since.log_lines().count(line => line.contains(news)) == 1
      }
    }
  })
}

// With FORGET, it first leaves the records as they were before there were markers.
fn forgetful_main() -> u8 {
  if Env.get("FORGET") is not none {
    forget_markers() catch e { panic("couldn't change the records: {e}") }
  }

  main.main()
}

fn forget_markers() {
  with saved_state.Store = database.open() {
    database.change(
      rules.no_caller(),
      (state, _) => for name in state.disks.all().keys() {
        _ = state.disks.update(name, disk => { disk.is_marked = false })
      },
    )
  }
}

test "a disk that was filled before there were markers is missed, and then found by its files" {
  home.with_program(forgetful_main, ssd_and_a(), () => {
    owner = home.log_in_owner()
    for name in ["y", "z"] { expect home.upload(owner, name, 200).text_at("disk") == "a" }
    (lost, kept) = each(("y", "z"), ("z", "y"))
    scenarios.remove_file(folders.path_of("a", lost))
    expect home.upload(owner, "x", 200).text_at("disk") == "a"
    home.let_sleep(owner)
    expect owner.delete("/files/x").status() == 204
    kill()
    scenarios.remove_file(marker_of("a"))
    unplug("a", each(Gap.all))
    start(["FORGET=1"])
    expect owner.get("/files/{kept}").status() == 503
    expect home.upload(owner, "w", 150).status() == 503
    home.let_sleep(owner)
    expect home.used_on(owner, "a") == 600

    plug_in("a")
    expect owner.get("/files/{kept}").body == home.contents(kept, 200)
    home.let_sleep(owner)
    expect home.used_on(owner, "a") == 400 and scenarios.read_file(marker_of("a")) == ""
  })
}

test "a disk that can't be given its marker can still be read" {
  home.with_disks(ssd_and_a(), () => {
    owner = home.log_in_owner()
    expect home.upload(owner, "y", 200).text_at("disk") == "a"
    scenarios.remove_file(marker_of("a"))
    scenarios.set_disk_fault(each(:full, :error))
    expect owner.get("/files/y").body == home.contents("y", 200)
  })
}

test "uploads go round a disk that's away, and keep no space on it" {
  home.with_disks(ssd_a_and_b(a: 5000, b: 4000), () => {
    owner = home.log_in_owner()
    expect home.upload(owner, "y", 200).text_at("disk") == "a"
    home.let_sleep(owner)
    unplug("a", each(Gap.all))
    for i in 0..10 {
      saved = home.upload(owner, "f{i}", 300)
      expect saved.status() == 201 and saved.text_at("disk") == "b"
    }

    expect home.upload(owner, "large", 2000).status() == 503
    expect home.upload(owner, "huge", 6000).status() == 507
    expect home.used_on(owner, "a") == 200 and home.wakeups_of(owner, "a", "upload") == 2

    plug_in("a")
    home.let_sleep(owner)
    expect home.upload(owner, "large", 2000).text_at("disk") == "a"
  })
}

test "whichever disks are away, uploads at the same time fill just those that are there" {
  home.with_server(() => {
    owner = home.log_in_owner()
    home.spread_two_files(owner)
    expect home.upload(owner, "held", 10).text_at("disk") == "ssd"
    away = ["ssd", "left", "right"].filter(_ => each(false, true))
    for disk in away { unplug(disk, :empty_folder) }
    statuses = simulate(only: [], () => {
      tasks.map_index(3, i => home.upload(owner, "f{i}", 600).status())
    })

    there = ["left", "right"].count(disk => not away.has(disk))
    refusal = if there == 2 { 507 } else { 503 }
    expect statuses.sorted() == List.filled_by(3, i => if i < there { 201 } else { refusal })
    expect home.upload(owner, "small", 10).status() == if away.size < 3 { 201 } else { 503 }
    for disk in away {
      expect home.used_on(owner, disk) == if disk == "ssd" { 10 } else { 200 }
      plug_in(disk)
    }
  })
}
