import tasks
import server/scenarios { TestClient, set_disk_fault, wait }
import ./folders
import ./home

with scenarios

// Leaves "held" on the awake disk, from which it moves to left as soon as "l" is downloaded.
fn set_up() -> TestClient {
  owner = home.log_in_owner()
  expect home.upload(owner, "l", 200).text_at("disk") == "left"
  home.rest()
  expect home.upload(owner, "held", 80).text_at("disk") == "ssd"
  owner
}

test "a file can be read all through its move" {
  home.with_server(() => {
    owner = set_up()
    set_disk_fault(:slow(20ms))
    _ = owner.get("/files/l")
    var reads_during_move = 0
    while home.used_on(owner, "ssd") > 0 {
      if home.used_on(owner, "left") == 280 { reads_during_move += 1 }
      expect owner.get("/files/held").body == home.contents("held", 80)
      wait(5ms)
    }

    expect reads_during_move > 0 and home.disk_of(owner, "held") == "left"
  })
}

test "a file that's replaced or deleted during its move stays that way" {
  home.with_server(() => {
    owner = set_up()
    is_deleted = each(true, false)
    _ = owner.get("/files/l")
    set_disk_fault(:slow(20ms))
    while home.used_on(owner, "left") == 200 { wait(5ms) }
    reply = if is_deleted { owner.delete("/files/held") } else { home.upload(owner, "held", 10) }
    expect reply.status() < 300

    wait(5s)
    got = owner.get("/files/held")
    expect if is_deleted { got.status() == 404 } else { got.body == home.contents("held", 10) }
    expect home.used_on(owner, "left") == 200
    expect home.used_on(owner, "ssd") == if is_deleted { 0 } else { 10 }
  })
}

test "a damaged file isn't moved, and doesn't keep a disk awake with retries" {
  home.with_server(() => {
    owner = set_up()
    path = folders.path_of("ssd", "held")
    scenarios.write_file(path, home.contents("rot", 80))
    _ = owner.get("/files/l")
    wait(70s)
    expect home.disk_of(owner, "held") == "ssd" and home.power_of(owner, "left") == "asleep"
    expect home.used_on(owner, "left") == 200

    // It's tried again at the next wake-up.
    scenarios.write_file(path, home.contents("held", 80))
    _ = owner.get("/files/l")
    wait(3s)
    expect home.disk_of(owner, "held") == "left"
  })
}
