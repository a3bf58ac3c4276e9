import server/scenarios { TestClient, wait }
import ./home

with scenarios

// The awake disk has room for every small upload here, but keeps none once another disk runs.
const eager_disks = `
  {
    "awake": { "name": "ssd", "capacity": 100, "keep_percent": 0 },
    "sleeping": [
      { "name": "left", "capacity": 9000, "idle_seconds": 60 },
      { "name": "right", "capacity": 100, "idle_seconds": 60 }
    ]
  }
  `

// Returns with the files "old0" to "old7" on left, which has just been used.
fn store_old_files() -> TestClient {
  owner = home.log_in_owner()
  for i in 0..8 {
    expect home.upload(owner, "old{i}", 200).text_at("disk") == "left"
  }

  owner
}

test "a steady trickle of uploads or deletions doesn't keep a disk running" {
  home.with_disks(eager_disks, () => {
    owner = store_old_files()
    is_upload = each(true, false)
    for i in 0..8 {
      wait(20s)
      if is_upload {
        expect home.upload(owner, "new{i}", 5).text_at("disk") == "ssd"
      } else {
        expect owner.delete("/files/old{i}").status() == 204
      }
    }

    expect home.power_of(owner, "left") == "asleep"
  })
}
