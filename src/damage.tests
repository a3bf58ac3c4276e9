// Downloads of a file whose copy has been damaged on its disk.
import tasks
import server/scenarios { Reply, TestClient, checkpoint, wait }
import ./disks { awake_only, small_disks }
import ./folders
import ./home
import ./watching { Notebook, Watcher }

with scenarios

// Stores the only file, "tax", and lets its disk fall asleep. Returns the path of its blob.
fn store_tax(owner: TestClient, disk: Str, size: Size) -> Text {
  expect home.upload(owner, "tax", size).text_at("disk") == disk
  home.rest()
  folders.path_of(disk, "tax")
}

fn set_length(path: Str, length: Size) {
  scenarios.write_file(path, home.contents("tax", length)[..length])
}

test "a copy that's been cut short or has grown is refused, until its file is replaced" {
  disk = each("left", "ssd")
  home.with_disks(if disk == "ssd" { awake_only(2000) } else { small_disks() }, () => {
    owner = home.log_in_owner()
    set_length(store_tax(owner, disk, 500), each(300, 0, 600))

    asleep = owner.get("/disks").body
    info = owner.get("/info/tax")
    expect info.int_at("size") == 500 and owner.get("/files").int_at("files.0.size") == 500
    etag = "\"{info.text_at("sha256")}\""
    expect owner.with_header("if-none-match", etag).get("/files/tax").status() == 304
    expect owner.get("/disks").body == asleep

    expect owner.get("/files/tax").status() == 503
    for range in ["bytes=0-99", "bytes=400-"] {
      expect owner.with_header("range", range).get("/files/tax").status() == 503
    }

    expect home.upload(owner, "tax", 500).status() == 200
    got = owner.get("/files/tax")
    expect got.status() == 200 and got.body == home.contents("tax", 500)
  })
}

// Every way to ask for a file of `size` bytes, with these headers.
fn ways_to_ask(size: Size, etag: Str) -> List<List<(Text, Text)>> {
  var ranges: List<Text> = ["bytes=-1", "bytes=0-0,2-2"]
  for first in 0..=size + 1 { ranges.extend(["bytes={first}-", "bytes={first}-{first}"]) }
  var ways: List<List<(Text, Text)>> = [[]]
  for range in ranges { ways.push([("range", range)]) }
  for header in ["if-match", "if-none-match", "if-range"] {
    for tag in [etag, `"other"`] {
      ways.extend([[(header, tag)], [(header, tag), ("range", "bytes=1-")]])
    }
  }

  ways
}

fn ask(owner: TestClient, headers: [(Text, Text)]) -> Reply {
  var client = copy owner
  for (name, value) in headers { client = client.with_header(name, value) }
  client.get("/files/tax")
}

test "whatever its copy's length, a download gets the file's own bytes, or what a lost copy gets" {
  home.with_server(() => {
    owner = home.log_in_owner()
    path = store_tax(owner, "ssd", 3)
    blob = folders.blob_of("tax")
    ways = ways_to_ask(3, owner.get("/files/tax").header("etag"))
    when_whole = ways.map(way => ask(owner, way))
    scenarios.remove_file(path)
    when_lost = ways.map(way => ask(owner, way))

    length = each(0..=5)
    set_length(path, length)
    for i, way in ways {
      since = checkpoint()
      got = ask(owner, way)
      expected = if length == 3 { when_whole[i] } else { when_lost[i] }
      expect (got.status(), got.body) == (expected.status(), expected.body)
      expect since.log_lines().any(line => line.contains(blob) and line.contains("ssd"))
        == (got.status() == 503)
    }

    expect owner.delete("/files/tax").status() == 204
    wait(2s)
    expect home.used_on(owner, "ssd") == 0
  })
}

test "a move doesn't turn a copy of the wrong length into one that's sent as the file" {
  home.with_server(() => {
    owner = home.log_in_owner()
    length = each(0, 79, 81)
    set_length(store_tax(owner, "ssd", 80), length)
    expect home.upload(owner, "overflow", 200).text_at("disk") == "left"
    wait(3s)

    // A move takes just the file's own length, and checks the hash of that.
    got = owner.get("/files/tax")
    if length > 80 {
      expect home.disk_of(owner, "tax") == "left" and got.body == home.contents("tax", 80)
    } else {
      expect home.disk_of(owner, "tax") == "ssd" and got.status() == 503
    }
  })
}

test "a copy whose length changes while it's being sent doesn't arrive as a whole file"
    with Watcher = Notebook() {
  watching.with_disks(awake_only(900_000), () => {
    owner = home.log_in_owner()
    path = store_tax(owner, "ssd", 900_000)
    length = each(500_000, 900_001)
    Watcher.set_delay(:read, 1s)
    (got, _) = tasks.all(
      () => owner.get("/files/tax"),
      () => {
        wait(2s)
        set_length(path, length)
      },
    )

    expect got.end == :truncated
  })
}
