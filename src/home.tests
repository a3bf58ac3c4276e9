// What the scenes share. They run the real server on a simulated network, disk and clock.
import json
import server/scenarios {
  Reply, TestClient, anonymous, as_user, kill, move_clock, start, wait, write_file,
}
import ./disks { Disks, small_disks }
import ./main

pub fn with_server(scene: fn()) { with_disks(small_disks(), scene) }

pub fn with_disks(disks: Disks, scene: fn()) { with_program(main.main, disks, scene) }

pub fn with_program(program: concurrent fn() -> u8, disks: Disks, scene: fn()) {
  scenarios.run(
    program,
    settings: ["OWNER_NAME=olga", "OWNER_PASSWORD=olga password"],
    files: [("disks.json", json.encode(disks))],
    scene,
  )
}

// Kills the server, and starts it with another disks.json.
pub fn restart_with(disks: Disks) {
  kill()
  write_file("disks.json", json.encode(disks))
  start([])
}

pub fn log_in(name: Str) -> TestClient {
  as_user(name)
    .with_login(anonymous().post("/login", "name={name}&password={name}+password", :form))
}

pub fn log_in_owner() -> TestClient { log_in("olga") }

// Has the owner add a member of the family, who then logs in.
pub fn add_member(name: Str) -> TestClient {
  member = json.object().put("name", name).put("password", "{name} password").finish()
  expect log_in_owner().post("/members", member).status() == 201
  log_in(name)
}

pub fn path_of_member(name: Str) -> Text {
  everyone =
    json.parse(log_in_owner().get("/members").body).at("members").items().map(item => item.tree())
  member =
    everyone.first_where(item => item.at("name").text() == name) else panic("{name} isn't a member")
  "/members/{member.at("id").text()}"
}

// Returns `size` bytes that start with the name, so that each file's are its own. If the name is
// longer, it returns just that.
pub fn contents(name: Str, size: Size) -> Text { name.pad_end(size, '.') }

pub fn upload(client: TestClient, name: Str, size: Size) -> Reply {
  client.put("/files/{name}", contents(name, size), :text)
}

// Uploads these files, each of which has to land on this disk.
pub fn store_on(client: TestClient, disk: Str, files: [(Text, Size)]) {
  for (name, size) in files { expect upload(client, name, size).text_at("disk") == disk }
}

pub fn rename(client: TestClient, from: Str, to: Str) -> Reply {
  client.post("/rename", json.object().put("from", from).put("to", to).finish())
}

// Downloads these files, one straight after another.
pub fn download(client: TestClient, names: [Str]) {
  for name in names { expect client.get("/files/{name}").status() == 200 }
}

// Downloads these files together, and then waits for longer than a drowsy disk stays running.
pub fn visit(client: TestClient, names: [Str], times: Int = 1) {
  for _ in 0..times {
    download(client, names)
    wait(6s)
  }
}

// Downloads these files, each of which has to have what `upload` sent for its name and size.
pub fn expect_contents(client: TestClient, files: [(Text, Int)]) {
  for (name, size) in files {
    expect client.get("/files/{name}").body == contents(name, size)
  }
}

// The first lines of a request for a file, for a scene that writes the rest by hand.
pub fn head_of(client: TestClient, method: Str, name: Str, version: Str = "1.1") -> Text {
  headers = client.headers.map(((header, value)) => "{header}: {value}\r\n").join("")
  "{method} /files/{name} HTTP/{version}\r\nhost: localhost\r\n{headers}"
}

// Asks for a file on a connection of this name, and never reads the reply.
pub fn begin_download(connection: Str, client: TestClient, name: Str) {
  _ = scenarios.write(connection, "{head_of(client, "GET", name)}\r\n", 0s)
}

// Declares `size` bytes on a connection of this name, and sends just the first of them. After a
// second, the server has to be still waiting for the rest.
pub fn begin_upload(connection: Str, client: TestClient, name: Str, size: Size, first_bytes: Str) {
  head = "{head_of(client, "PUT", name)}content-length: {size}\r\n\r\n"
  replies = scenarios.write(connection, head + first_bytes, 1s)
  expect replies.all(reply => reply.end is not :status(_))
}

// Sends the rest of an upload that `begin_upload` began, and returns the status of its reply.
pub fn finish_upload(connection: Str, last_bytes: Str) -> Int {
  scenarios.write(connection, last_bytes, 2s)[0].status()
}

pub fn plan(owner: TestClient) -> Reply { owner.post("/plans", "") }

// Returns a new plan's wake-ups, before and after its moves.
pub fn wakeups_in(made: Reply) -> (Int, Int) {
  (made.int_at("plan.before.wakeups"), made.int_at("plan.after.wakeups"))
}

pub fn names_of_files(client: TestClient) -> List<Text> {
  json.parse(client.get("/files").body).at("files").items().map(file => file.at("name").text())
}

// Returns the disk's entry in the owner's report.
pub fn report_on(owner: TestClient, disk: Str) -> json.Tree {
  disks = json.parse(owner.get("/disks").body).at("disks").items().map(item => item.tree())
  disks.first_where(item => item.at("name").text() == disk) else panic("there's no disk {disk}")
}

pub fn used_on(owner: TestClient, disk: Str) -> Int { report_on(owner, disk).at("used").int() }

pub fn power_of(owner: TestClient, disk: Str) -> Text { report_on(owner, disk).at("power").text() }

// The cause may be "total".
pub fn wakeups_of(owner: TestClient, disk: Str, cause: Str) -> Int {
  report_on(owner, disk).at("wakeups").at(cause).int()
}

// Returns what's used of the shelf, and its capacity.
pub fn shelf_of(owner: TestClient) -> (Int, Int) {
  shelf = report_on(owner, "ssd").at("shelf")
  (shelf.at("used").int(), shelf.at("capacity").int())
}

pub fn disk_of(client: TestClient, name: Str) -> Text { client.get("/info/{name}").text_at("disk") }

// Waits until the drowsy disks have had their chores done, and have fallen asleep.
pub fn let_sleep(owner: TestClient) {
  wait(8s)
  expect not owner.get("/disks").contains("running")
}

// Lets every disk fall asleep, by setting the clock forward.
pub fn rest() {
  wait(2s)
  move_clock(5m)
}

// Puts the file "l" on left, and then "r" on right, and lets both disks fall asleep. They're too
// large for the awake disk, and each goes to the emptiest of the others.
pub fn spread_two_files(client: TestClient, size: Size = 200) {
  for (name, disk) in [("l", "left"), ("r", "right")] {
    expect upload(client, name, size).text_at("disk") == disk
    rest()
  }
}
