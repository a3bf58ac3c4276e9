// Downloads of a file whose copy has been damaged on its disk.
import server/scenarios { TestClient }
import ./home

with scenarios

// Stores the only file, "tax", and lets its disk fall asleep. Returns the id of its blob.
fn store_tax(owner: TestClient, disk: Str, size: Size) -> Text {
  expect home.upload(owner, "tax", size).text_at("disk") == disk
  home.rest()
  scenarios.stored_rows("blobs")[0].key
}

fn set_length(disk: Str, blob: Str, length: Size) {
  scenarios.write_file("data/disks/{disk}/{blob}", home.contents("tax", length)[..length])
}

const roomy_awake_disk = `{ "awake": { "name": "ssd", "capacity": 2000 }, "sleeping": [] }`

test "a copy that's been cut short or has grown is refused, until its file is replaced" {
  disk = each("left", "ssd")
  home.with_disks(if disk == "ssd" { roomy_awake_disk } else { home.small_disks }, () => {
    owner = home.log_in_owner()
    set_length(disk, store_tax(owner, disk, 500), each(300, 0, 600))

    asleep = owner.get("/disks").body
    info = owner.get("/info/tax")
    expect info.int_at("size") == 500 and owner.get("/files").int_at("files.0.size") == 500
    etag = "\"{info.text_at("sha256")}\""
    expect owner.with_header("if-none-match", etag).get("/files/tax").status() == 304
    expect owner.get("/disks").body == asleep

    expect owner.get("/files/tax").status() == 503
    for range in ["bytes=0-99", "bytes=400-"] {
      expect owner.with_header("range", range).get("/files/tax").status() == 503
    }

    expect home.upload(owner, "tax", 500).status() == 200
    got = owner.get("/files/tax")
    expect got.status() == 200 and got.body == home.contents("tax", 500)
  })
}
