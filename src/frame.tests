// Planning while a photo frame keeps one disk running.
import tasks
import server/scenarios { Reply, TestClient, wait }
import ./disks { Awake, Disks, drowsy }
import ./home { visit, wakeups_in }

with scenarios

// The awake disk holds nothing, and the others fall asleep between two visits.
fn with_sleepers(names: [Str], scene: fn()) {
  sleeping = names.map(name => drowsy(name, 1000))
  home.with_disks(Disks { awake: Awake { capacity: 0 }, sleeping }, scene)
}

// The disk has to be the emptiest. The files after the first then find it running.
fn store(owner: TestClient, disk: Str, files: [(Text, Size)]) {
  home.store_on(owner, disk, files)
  home.rest()
}

// Downloads "photo" each second, from before the scene begins until it's over.
fn with_frame(owner: TestClient, scene: concurrent fn()) {
  home.download(owner, ["photo"])
  tasks.cancel_when(scene, () => {
    while tasks.sleep(1s) is :woke { _ = owner.get("/files/photo") }
  })
}

// Puts half of a set on b and half on c, each beside an old file, and visits the whole set three
// times. The frame's own disk is full. Returns the reply to planning.
fn plan_for_set(owner: TestClient, set: [Text], size: Size, old_size: Size) -> Reply {
  files = set.map(name => (copy name, size))
  store(owner, "a", [("photo", 1000)])
  store(owner, "b", files[..set.size / 2] + [("old1", old_size)])
  store(owner, "c", files[set.size / 2..] + [("old2", old_size)])
  with_frame(owner, () => {
    for name in ["old1", "old2"] { visit(owner, [name]) }
    visit(owner, set, times: 3)
  })

  home.plan(owner)
}

test "a film and its subtitles are gathered while a frame reads from a third disk" {
  with_sleepers(["a", "b", "c"], () => {
    owner = home.log_in_owner()
    made = plan_for_set(owner, ["film", "subs"], 100, 600)
    expect made.json_at("plan") != "null"
    expect made.int_at("plan.files") == 1 and wakeups_in(made) == (9, 6)
    expect made.text_at("plan.saved_joules").to_float() is some(saved) and 659.0 < saved < 660.0
    expect owner.get("/moves")
      .json_at("moves.0") is `{"name":"film","size":100,"from":"b","to":"c"}`
        | `{"name":"subs","size":100,"from":"c","to":"b"}`
  })
}

test "an album is gathered under a frame, though no one picture is worth moving" {
  with_sleepers(["a", "b", "c"], () => {
    owner = home.log_in_owner()
    album = List.filled_by(10, i => "picture{i}")
    made = plan_for_set(owner, album, 20, 600)
    expect made.json_at("plan") != "null"
    expect made.int_at("plan.files") == 5 and wakeups_in(made) == (9, 6)

    visit(owner, album)
    expect Set.of(album.map(name => home.disk_of(owner, name))).size == 1
  })
}

test "nothing is planned under a frame if nothing fits" {
  with_sleepers(["a", "b", "c"], () => {
    expect plan_for_set(home.log_in_owner(), ["film", "subs"], 100, 850).json_at("plan") == "null"
  })
}

fn store_diary(owner: TestClient) {
  store(owner, "a", [("photo", 700)])
  store(owner, "b", [("diary", 100), ("old", 600)])
}

fn read_diary(owner: TestClient) {
  visit(owner, ["old"])
  visit(owner, ["diary"], times: 3)
}

test "a file that's read alone goes to the frame's disk, when it's next downloaded" {
  with_sleepers(["a", "b"], () => {
    owner = home.log_in_owner()
    store_diary(owner)
    with_frame(owner, () => {
      read_diary(owner)
      made = home.plan(owner)
      expect made.json_at("plan") != "null"
      expect wakeups_in(made) == (5, 2)
      wait(10s)
      expect owner.get("/moves").json_at("moves")
        == `[{"name":"diary","size":100,"from":"b","to":"a"}]`

      visit(owner, ["diary"])
      expect home.disk_of(owner, "diary") == "a"
    })

    // One for the uploads, and then one for the frame and one for each visit. The move took none.
    expect (home.wakeups_of(owner, "a", "total"), home.wakeups_of(owner, "b", "total")) == (2, 6)
  })
}

test "without the frame, a file that's read alone stays" {
  with_sleepers(["a", "b"], () => {
    owner = home.log_in_owner()
    store_diary(owner)
    read_diary(owner)
    expect home.plan(owner).json_at("plan") == "null"
  })
}
