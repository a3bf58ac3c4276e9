import tasks
import server/scenarios { TestClient, close, count_files_containing, kill, move_clock, start, wait }
import ./disks { ssd_and_a }
import ./home
import ./watching { Notebook, Watcher }

with scenarios

test "the bytes of a replaced or deleted file are removed, and their space is freed" {
  home.with_server(() => {
    (owner, ann, bo) = (home.log_in_owner(), home.add_member("ann"), home.add_member("bo"))
    for text in ["first draft", "final"] { _ = ann.put("/files/a", text, :text) }
    wait(2s)
    expect home.used_on(owner, "ssd") == 5
    expect count_files_containing("first draft") == 0 and count_files_containing("final") == 1

    expect bo.delete("/files/a").status() == 403
    expect ann.delete("/files/a").status() == 204
    expect ann.delete("/files/a").status() == 404
    wait(2s)
    expect home.used_on(owner, "ssd") == 0 and count_files_containing("final") == 0
  })
}

test "a slow upload keeps its space, and one that breaks off gives it back" {
  home.with_server(() => {
    (owner, ann) = (home.log_in_owner(), home.add_member("ann"))
    home.begin_upload("slow", ann, "a", 60, "only a part")
    wait(9s)
    expect home.used_on(owner, "ssd") == 60 and count_files_containing("only a part") == 1
    expect ann.get("/files/a").status() == 404

    if each(true, false) {
      close("slow")
    } else {
      kill()
      start([])
    }

    wait(2s)
    expect home.used_on(owner, "ssd") == 0 and count_files_containing("only a part") == 0
  })
}

test "a sweep goes on past its first batch" {
  home.with_server(() => {
    owner = home.log_in_owner()
    expect home.upload(owner, "stays", 200).text_at("disk") == "left"
    expect home.upload(owner, "filler", 100).text_at("disk") == "ssd"
    for i in 0..=blobs_per_batch { expect home.upload(owner, "{i}", 3).status() == 201 }
    home.rest()
    for i in 0..=blobs_per_batch { expect owner.delete("/files/{i}").status() == 204 }
    expect owner.get("/files/stays").status() == 200
    wait(5s)
    expect home.used_on(owner, "left") + home.used_on(owner, "ssd") == 300
  })
}

// Leaves a asleep, and full of more than two batches of deleted files. A held file waits for it.
fn clear_out() -> TestClient {
  owner = home.log_in_owner()
  for i in 0..450 {
    expect owner.put("/files/{i}", "..", :text).text_at("disk") == "a"
  }

  home.rest()
  for i in 0..450 { expect owner.delete("/files/{i}").status() == 204 }
  expect owner.put("/files/held", ".", :text).text_at("disk") == "ssd"
  owner
}

test "uploads find the room of deleted files at the first try, whatever happens during the sweep"
    with Watcher = Notebook() {
  set_time_limit(5m)
  watching.with_disks(ssd_and_a(ssd: 1, a: 900), () => {
    owner = clear_out()
    sizes: List<Size> = each([900], [300, 300, 300], [2, 898])
    wakeups = home.wakeups_of(owner, "a", "total")
    jump = each(0s, 1h, -20s)
    Watcher.set_delay(:remove, 5ms)
    (statuses, _) = tasks.all(
      () => tasks.map_index(sizes.size, i => home.upload(owner, "{i}", sizes[i]).status()),
      () => {
        wait(1s)
        move_clock(jump)
      },
    )

    expect statuses.all(status => status == 201) and home.used_on(owner, "a") == 900

    // The cause of a second wake-up depends on how far the sweep had got.
    expect home.wakeups_of(owner, "a", "total") == wakeups + if jump == 1h { 2 } else { 1 }
    expect jump == 1h or home.wakeups_of(owner, "a", "cleanup") == 1
  })
}

test "a held file doesn't take the room that an upload has woken a disk for" {
  set_time_limit(5m)
  home.with_disks(ssd_and_a(ssd: 1, a: 900), () => {
    owner = home.log_in_owner()
    expect home.upload(owner, "old", 400).text_at("disk") == "a"
    home.rest()
    size = each(500, 900)
    expect owner.delete("/files/old").status() == 204
    expect owner.put("/files/held", ".", :text).text_at("disk") == "ssd"

    // The chores begin each second, and so at some point of the upload.
    scenarios.set_disk_fault(:slow(each(100ms, 700ms)))
    wait(250ms * each(0..4))
    expect simulate(only: [], () => home.upload(owner, "new", size).status()) == 201
  })
}

test "held files that are being passed on don't take the room that's being swept for an upload"
    with Watcher = Notebook() {
  watching.with_disks(ssd_and_a(ssd: 20, a: 900), () => {
    owner = home.log_in_owner()
    for i in 0..20 {
      expect home.upload(owner, "old{i}", 40).text_at("disk") == "a"
    }

    home.rest()
    for i in 0..20 {
      expect owner.put("/files/{i}", ".", :text).text_at("disk") == "ssd"
    }

    Watcher.set_delay(:sync, 200ms)
    Watcher.set_delay(:remove, 200ms)
    expect owner.get("/files/old0").status() == 200
    while home.used_on(owner, "a") == 800 { wait(50ms) }

    // Up to five of them have gone by now, and the rest would during the sweep.
    for i in 0..20 { expect owner.delete("/files/old{i}").status() == 204 }
    expect home.used_on(owner, "a") <= 805
    expect home.upload(owner, "new", 894).status() == 201
    wait(10s)
    expect home.used_on(owner, "a") == 900
  })
}

test "an upload only waits for the room that it needs, and the rest is swept afterward"
    with Watcher = Notebook() {
  set_time_limit(5m)
  watching.with_disks(ssd_and_a(ssd: 1, a: 900), () => {
    owner = clear_out()
    Watcher.set_delay(:remove, 5ms)
    expect home.upload(owner, "small", 5).status() == 201 and home.used_on(owner, "a") > 6
    wait(15s)
    expect home.used_on(owner, "a") == 6 and home.wakeups_of(owner, "a", "cleanup") == 1
  })
}

test "a deleted file that's still being read isn't room" {
  home.with_disks(ssd_and_a(ssd: 1, a: 900_000), () => {
    owner = home.log_in_owner()
    expect home.upload(owner, "film", 900_000).status() == 201
    home.begin_download("slow", owner, "film")
    wait(1s)
    expect owner.delete("/files/film").status() == 204
    expect home.upload(owner, "new", 5).status() == 507
    close("slow")
    wait(100ms)
    expect home.upload(owner, "new", 5).status() == 201
  })
}
