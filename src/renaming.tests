import tasks
import server/scenarios { TestClient, anonymous, checkpoint, kill, start, wait }
import ./disks { shelf_and_a, ssd_and_a }
import ./home { names_of_files, visit }
import ./watching { Notebook, Watcher }

with scenarios

// Leaves Ann's "film" and "list" on a, which is asleep. Returns the owner and Ann.
fn set_up() -> (TestClient, TestClient) {
  (owner, ann) = (home.log_in_owner(), home.add_member("ann"))
  for (name, size) in [("list", 100), ("film", 2000)] {
    expect home.upload(ann, name, size).status() == 201
  }

  wait(8s)
  expect home.used_on(owner, "a") == 2100 and home.power_of(owner, "a") == "asleep"
  (owner, ann)
}

test "a file is renamed while its disk sleeps, and that outlasts a kill" {
  home.with_disks(shelf_and_a(), () => {
    (owner, ann) = set_up()
    (info, asleep) = (ann.get("/info/film").body, owner.get("/disks").body)
    renamed = home.rename(ann, "film", "films/holiday")
    expect renamed.status() == 200 and renamed.body == info.replace(`"film"`, `"films/holiday"`)
    expect renamed.int_at("size") == 2000 and renamed.text_at("disk") == "a"
    expect ann.get("/info/films/holiday").body == renamed.body
    wait(2s)
    expect owner.get("/disks").body == asleep

    kill()
    start([])
    expect names_of_files(ann) == ["films/holiday", "list"]
    expect ann.get("/files/film").status() == 404
    expect ann.get("/files/films/holiday").body == home.contents("film", 2000)
    expect home.upload(home.add_member("bo"), "film", 5).status() == 201
  })
}

test "a refusal changes nothing, and neither does the name that a file has" {
  home.with_disks(shelf_and_a(), () => {
    (owner, ann) = set_up()
    bo = home.add_member("bo")
    listing = ann.get("/files").body
    expect home.rename(anonymous(), "film", "movie").status() == 401
    for to in ["movie", "film"] { expect home.rename(bo, "film", to).status() == 403 }
    for from in ["nothing", "a//b", ""] { expect home.rename(bo, from, "list").status() == 404 }
    expect home.rename(ann, "nothing", "movie").status() == 404
    expect home.rename(ann, "nothing", "nothing").status() == 404
    for to in ["a//b", "n".repeat(1025), ""] {
      for (client, from) in [(ann, "film"), (bo, "film"), (ann, "nothing")] {
        expect home.rename(client, from, to).status() == 400
      }
    }

    for body in [`{"from":"film"}`, `{"to":"movie"}`, `{"from":"film","to":null}`] {
      expect ann.post("/rename", body).status() == 400
    }

    same = home.rename(ann, "film", "film")
    expect same.status() == 200 and same.body == ann.get("/info/film").body
    expect ann.get("/files").body == listing
    expect home.rename(owner, "film", "movie").text_at("uploader") == "ann"
  })
}

test "a draft replaces a file, whose space is freed when its disk next runs" {
  home.with_disks(shelf_and_a(), () => {
    (owner, ann) = set_up()
    expect home.upload(ann, "draft", 40).text_at("disk") == "ssd"
    renamed = home.rename(ann, "draft", "list")
    expect renamed.text_at("disk") == "ssd" and renamed.json_at("shelved") == "false"
    expect ann.get("/files/list").body == home.contents("draft", 40)
    expect ann.get("/files/draft").status() == 404
    wait(2s)
    expect home.power_of(owner, "a") == "asleep" and home.used_on(owner, "a") == 2100

    visit(ann, ["film"])
    expect home.disk_of(ann, "list") == "a" and home.used_on(owner, "a") == 2040
  })
}

test "only the owner renames a file onto someone else's" {
  home.with_disks(shelf_and_a(), () => {
    (owner, ann) = set_up()
    bo = home.add_member("bo")
    expect home.upload(bo, "draft", 40).status() == 201
    listing = ann.get("/files").body
    expect home.rename(bo, "draft", "list").status() == 403
    expect home.rename(ann, "draft", "list").status() == 403
    expect ann.get("/files").body == listing
    expect home.rename(owner, "draft", "list").text_at("uploader") == "bo"
  })
}

test "a held upload keeps its turn to be passed on" {
  home.with_disks(shelf_and_a(), () => {
    (_, ann) = set_up()
    home.restart_with(shelf_and_a(keep_percent: 10))
    for name in ["h1", "h2"] { expect home.upload(ann, name, 100).text_at("disk") == "ssd" }
    expect home.rename(ann, "h1", "z").status() == 200
    visit(ann, ["film"])
    expect home.disk_of(ann, "z") == "a" and home.disk_of(ann, "h2") == "ssd"
  })
}

test "a rename needs no free space" {
  home.with_disks(shelf_and_a(), () => {
    (owner, ann) = set_up()
    home.restart_with(ssd_and_a(ssd: 0, a: 2100))
    asleep = owner.get("/disks").body
    expect home.rename(ann, "film", "movie").status() == 200
    wait(2s)
    expect owner.get("/disks").body == asleep
  })
}

test "renames don't keep a disk running" {
  home.with_disks(shelf_and_a(), () => {
    (owner, ann) = set_up()
    expect ann.get("/files/film").status() == 200
    began = checkpoint().at
    joules = home.report_on(owner, "a").at("joules").json()
    for second in 0..8 {
      wait(Duration.from_ms(began + second * 1000 + 500 - checkpoint().at))
      (from, to) = if second % 2 == 0 { ("film", "movie") } else { ("movie", "film") }
      expect home.rename(ann, from, to).status() == 200
      expect home.power_of(owner, "a") == if second < 4 { "running" } else { "asleep" }
    }

    expect home.report_on(owner, "a").at("joules").json() == joules
  })
}

fn path_of(name: Str) -> Text {
  "/files/{name.split('/').map(part => part.percent_encode()).join("/")}"
}

test "a file can be fetched by any name that it can be given" {
  home.with_disks(shelf_and_a(), () => {
    (_, ann) = set_up()
    var from: Text = "list"
    for to in ["é 1?#.jpg", "a%2Fb", "%2e%2e/;/...", `"a"`, "\u{85}\u{202e}", "é".repeat(512)] {
      expect home.rename(ann, from, to).text_at("name") == to
      expect ann.get(path_of(to)).body == home.contents("list", 100)
      from = to
    }
  })
}

test "a rename takes just the names that an upload does, since no URL reaches the others" {
  home.with_disks(shelf_and_a(), () => {
    (_, ann) = set_up()
    expect home.rename(ann, "list", "%2e%2e/..;/...").status() == 400
    pieces = ["", ".", "..", ";", "/", "x"]
    for to in pieces.flat_map(a => pieces.flat_map(b => pieces.map(c => "{a}{b}{c}"))) {
      was_uploaded = ann.put(path_of(to), "", :text).status() < 300
      expect home.rename(ann, "list", to).status() == if was_uploaded { 200 } else { 400 }
      if was_uploaded { expect home.rename(ann, to, "list").status() == 200 }
    }
  })
}

// Leaves a plan to shelve "list".
fn plan_for_list(owner: TestClient) {
  visit(owner, ["film"])
  visit(owner, ["list"], times: 3)
  expect home.plan(owner).status() == 200
  expect owner.get("/moves").json_at("moves")
    == `[{"name":"list","size":100,"from":"a","to":"ssd"}]`
}

test "a file's move is dropped, but its downloads and its place on the shelf go with it" {
  home.with_disks(shelf_and_a(), () => {
    (owner, ann) = set_up()
    plan_for_list(owner)
    expect home.rename(ann, "list", "shopping").status() == 200
    expect owner.get("/moves").json_at("moves") == "[]"
    made = home.plan(owner)
    expect made.int_at("plan.downloads_replayed") == 4
    expect made.json_at("plan.saved_joules") == "659.995"
    expect owner.get("/moves").json_at("moves")
      == `[{"name":"shopping","size":100,"from":"a","to":"ssd"}]`

    visit(ann, ["film"])
    expect ann.get("/info/shopping").json_at("shelved") == "true"
    expect home.rename(ann, "shopping", "food").json_at("shelved") == "true"
    expect home.shelf_of(owner).0 == 100
    asleep = owner.get("/disks").body
    expect ann.get("/files/food").body == home.contents("list", 100)
    expect owner.get("/disks").body == asleep

    replaced = home.rename(ann, "film", "food")
    expect replaced.int_at("size") == 2000 and replaced.text_at("disk") == "a"
    expect replaced.json_at("shelved") == "false" and home.shelf_of(owner).0 == 0
  })
}

test "a download that races with a rename is recorded under the new name, or gets 404" {
  home.with_disks(shelf_and_a(), () => {
    (owner, ann) = set_up()
    visit(ann, ["list"])
    (renamed, statuses) = simulate(
      only: [],
      () => tasks.all(
        () => home.rename(ann, "list", "shopping"),
        () => tasks.map_index(3, _ => owner.get("/files/list").status()),
      ),
    )

    expect renamed.status() == 200 and statuses.all(status => status is 200 | 404)
    expect home.plan(owner).int_at("plan.downloads_replayed")
      == 1 + statuses.count(status => status == 200)
  })
}

test "held uploads that are renamed while they're passed on take one copy each, and no longer"
    with Watcher = Notebook() {
  watching.with_disks(shelf_and_a(), () => {
    (owner, ann) = set_up()
    for name in ["first0", "second0"] { expect home.upload(ann, name, 100).status() == 201 }
    Watcher.set_delay(:sync, 2s)
    expect ann.get("/files/film").status() == 200
    is_renamed = each(false, true)
    for second in 0..16 {
      wait(1s)
      if not is_renamed { continue }
      for name in ["first", "second"] {
        expect home.rename(ann, "{name}{second}", "{name}{second + 1}").status() == 200
      }
    }

    expect home.power_of(owner, "a") == "asleep"
    expect home.used_on(owner, "a") == 2300 and home.used_on(owner, "ssd") == 0
    for name in ["first", "second"] {
      got = ann.get("/files/{name}{if is_renamed { 16 } else { 0 }}")
      expect got.body == home.contents("{name}0", 100)
    }
  })
}

test "a copy for a plan is thrown away if its file is renamed, even back again"
    with Watcher = Notebook() {
  watching.with_disks(shelf_and_a(), () => {
    (owner, ann) = set_up()
    plan_for_list(owner)
    Watcher.set_delay(:sync, 2s)
    expect ann.get("/files/film").status() == 200
    while home.used_on(owner, "ssd") == 0 { wait(100ms) }
    expect home.rename(ann, "list", "shopping").text_at("disk") == "a"
    name = each("shopping", "list")
    expect home.rename(ann, "shopping", name).status() == 200

    wait(12s)
    expect home.power_of(owner, "a") == "asleep" and home.used_on(owner, "ssd") == 0
    expect names_of_files(ann) == ["film", name] and home.disk_of(ann, name) == "a"
    expect ann.get("/files/{name}").body == home.contents("list", 100)
  })
}

test "whatever fails during a rename and a move, the file has one of its names, and its bytes" {
  set_time_limit(5m)
  home.with_disks(shelf_and_a(), () => {
    (owner, ann) = set_up()
    plan_for_list(owner)
    expect home.upload(ann, "held", 100).text_at("disk") == "ssd"
    from = each("held", "list")
    reply = simulate(() => {
      _ = ann.get("/files/film")

      // The chores begin within a second, and the rename is sent once a copy has its space.
      for _ in 0..50 {
        if scenarios.stored_rows("blobs").any(row => row.value.contains("writing")) { break }
        wait(20ms)
      }

      home.rename(ann, from, "new")
    })

    wait(2s)
    names = names_of_files(ann)
    is_renamed = names.has("new")
    expect names.size == 3 and names.has(from) != is_renamed
    expect is_renamed or reply.end is not :status(200)
    scenarios.power_loss()
    start([])
    expect names_of_files(ann) == names
    expect ann.get("/files/{if is_renamed { "new" } else { from }}").body
      == home.contents(from, 100)
    visit(ann, ["film"])
    expect home.used_on(owner, "a") + home.used_on(owner, "ssd") == 2200
  })
}

test "of two renames of one file, just one is made" {
  home.with_disks(shelf_and_a(), () => {
    (owner, ann) = set_up()
    statuses = simulate(
      only: [],
      () => tasks.all(
        () => home.rename(ann, "film", "x").status(),
        () => home.rename(owner, "film", "y").status(),
      ),
    )

    expect statuses is (200, 404) | (404, 200)
    expect names_of_files(ann) == ["list", if statuses.0 == 200 { "x" } else { "y" }]
  })
}

test "a download that has begun finishes, whether its file is renamed or replaced by one"
    with Watcher = Notebook() {
  watching.with_disks(shelf_and_a(a: 1_000_000), () => {
    (_, ann) = set_up()
    expect home.upload(ann, "long", 900_000).text_at("disk") == "a"
    Watcher.set_delay(:read, 500ms)
    (from, to) = each(("long", "new"), ("list", "long"))
    ((got, ended), renamed_at) = tasks.all(
      () => (ann.with_timeout(5m).get("/files/long"), checkpoint().at),
      () => {
        wait(1s)
        expect home.rename(ann, from, to).status() == 200
        checkpoint().at
      },
    )

    expect got.body == home.contents("long", 900_000) and renamed_at < ended
  })
}

test "an upload that has begun is saved under its own name, though the file there is renamed" {
  home.with_disks(ssd_and_a(), () => {
    owner = home.log_in_owner()
    expect owner.put("/files/f", "old", :text).status() == 201
    home.begin_upload("slow", owner, "f", 6, "new")
    expect home.rename(owner, "f", "g").status() == 200
    expect home.finish_upload("slow", "est") == 201
    expect owner.get("/files/f").body == "newest" and owner.get("/files/g").body == "old"
  })
}

test "a rename spares the file that its If-Match or If-None-Match protects" {
  home.with_disks(shelf_and_a(), () => {
    (ann, bo) = (home.add_member("ann"), home.add_member("bo"))
    for (name, text) in [("f", "one"), ("g", "two")] {
      expect ann.put("/files/{name}", text, :text).status() == 201
    }

    (tag_of_f, tag_of_g) = (ann.get("/files/f").header("etag"), ann.get("/files/g").header("etag"))
    listing = ann.get("/files").body
    careful = ann.with_header("if-none-match", "*")
    expect home.rename(careful, "f", "g").status() == 412
    expect home.rename(ann.with_header("if-match", tag_of_f), "f", "g").status() == 412
    expect home.rename(ann.with_header("if-match", "*"), "f", "h").status() == 412
    expect home.rename(careful, "nothing", "g").status() == 404
    expect home.rename(bo.with_header("if-none-match", "*"), "f", "g").status() == 403
    expect ann.get("/files").body == listing
    expect ann.get("/files/f").body == "one" and ann.get("/files/g").body == "two"

    expect home.rename(careful, "f", "h").status() == 200
    expect home.rename(ann.with_header("if-match", tag_of_g), "h", "g").status() == 200
    expect ann.get("/files/g").body == "one" and names_of_files(ann) == ["g"]
  })
}

test "a rename's conditions are met just when those of an upload to its new name are" {
  home.with_disks(shelf_and_a(), () => {
    ann = home.add_member("ann")
    to = each("taken", "free", "f")
    for name in ["f", "taken"] { expect home.upload(ann, name, 5).status() == 201 }
    (own, other) = (ann.get("/files/f").header("etag"), ann.get("/files/taken").header("etag"))
    tags: List<Text> = ["", "*", own, other, "W/{other}", "{own}, {other}", "unquoted"]
    for if_match in tags {
      for if_none_match in tags {
        var client = copy ann
        if if_match != "" { client = client.with_header("if-match", if_match) }
        if if_none_match != "" { client = client.with_header("if-none-match", if_none_match) }

        // The upload has the bytes that were there, so both requests meet the same versions.
        is_met = home.upload(client, to, 5).status() != 412
        _ = ann.delete("/files/free")
        listing = ann.get("/files").body
        expect home.rename(client, "f", to).status() == if is_met { 200 } else { 412 }
        expect is_met or ann.get("/files").body == listing

        _ = ann.delete("/files/free")
        for name in ["f", "taken"] { expect home.upload(ann, name, 5).status() < 300 }
      }
    }
  })
}

test "of a rename and an upload that both want a free name, just one gets it" {
  home.with_disks(shelf_and_a(), () => {
    (_, ann) = set_up()
    careful = ann.with_header("if-none-match", "*")
    statuses = simulate(
      only: [],
      () => tasks.all(
        () => home.rename(careful, "list", "new").status(),
        () => home.upload(careful, "new", 5).status(),
      ),
    )

    expect statuses is (200, 412) | (412, 201)
    expect ann.get("/info/new").int_at("size") == if statuses.0 == 200 { 100 } else { 5 }
  })
}
