// What the scenes share. They run the real server on a simulated network, disk and clock.
import json
import server/scenarios {
  Reply, TestClient, anonymous, as_user, kill, move_clock, start, wait, write_file,
}
import ./disks { Disks, small_disks }
import ./main

pub fn with_server(scene: fn()) { with_disks(small_disks(), scene) }

pub fn with_disks(disks: Disks, scene: fn()) { with_program(main.main, disks, scene) }

pub fn with_program(program: concurrent fn() -> u8, disks: Disks, scene: fn()) {
  scenarios.run(
    program,
    settings: ["OWNER_NAME=olga", "OWNER_PASSWORD=olga password"],
    files: [("disks.json", json.encode(disks))],
    scene,
  )
}

// Kills the server, and starts it with another disks.json.
pub fn restart_with(disks: Disks) {
  kill()
  write_file("disks.json", json.encode(disks))
  start([])
}

pub fn log_in(name: Str) -> TestClient {
  as_user(name)
    .with_login(anonymous().post("/login", "name={name}&password={name}+password", :form))
}

pub fn log_in_owner() -> TestClient { log_in("olga") }

// Has the owner add a member of the family, who then logs in.
pub fn add_member(name: Str) -> TestClient {
  member = json.object().put("name", name).put("password", "{name} password").finish()
  expect log_in_owner().post("/members", member).status() == 201
  log_in(name)
}

pub fn path_of_member(name: Str) -> Text {
  everyone =
    json.parse(log_in_owner().get("/members").body).at("members").items().map(item => item.tree())
  member =
    everyone.first_where(item => item.at("name").text() == name) else panic("{name} isn't a member")
  "/members/{member.at("id").text()}"
}

// Returns `size` bytes that start with the name, so that each file's are its own.
pub fn contents(name: Str, size: Size) -> Text { name.pad_end(size, '.') }

pub fn upload(client: TestClient, name: Str, size: Size) -> Reply {
  client.put("/files/{name}", contents(name, size), :text)
}

pub fn rename(client: TestClient, from: Str, to: Str) -> Reply {
  client.post("/rename", json.object().put("from", from).put("to", to).finish())
}

// The first lines of an upload, for a scene that writes the rest by hand.
pub fn head_of_upload(client: TestClient, name: Str) -> Text {
  headers = client.headers.map(((header, value)) => "{header}: {value}\r\n").join("")
  "PUT /files/{name} HTTP/1.1\r\nhost: localhost\r\n{headers}"
}

// Returns the disk's entry in the owner's report.
pub fn report_on(owner: TestClient, disk: Str) -> json.Tree {
  disks = json.parse(owner.get("/disks").body).at("disks").items().map(item => item.tree())
  disks.first_where(item => item.at("name").text() == disk) else panic("there's no disk {disk}")
}

pub fn used_on(owner: TestClient, disk: Str) -> Int { report_on(owner, disk).at("used").int() }

pub fn power_of(owner: TestClient, disk: Str) -> Text { report_on(owner, disk).at("power").text() }

// The cause may be "total".
pub fn wakeups_of(owner: TestClient, disk: Str, cause: Str) -> Int {
  report_on(owner, disk).at("wakeups").at(cause).int()
}

pub fn disk_of(client: TestClient, name: Str) -> Text { client.get("/info/{name}").text_at("disk") }

// Lets every disk fall asleep.
pub fn rest() {
  wait(2s)
  move_clock(5m)
}

// Puts the file "l" on left, and then "r" on right, and lets both disks fall asleep. They're too
// large for the awake disk, and each goes to the emptiest of the others.
pub fn spread_two_files(client: TestClient, size: Size = 200) {
  for (name, disk) in [("l", "left"), ("r", "right")] {
    expect upload(client, name, size).text_at("disk") == disk
    rest()
  }
}
