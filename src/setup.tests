import server/scenarios { anonymous, kill, start, write_file }
import ./home { log_in_owner, with_server }
import ./samples

fn parse(text: Str) -> Setup { json.decode<Setup>(text) }

test "the owner sees the disks, and they follow the file at each start" with scenarios {
  with_server(() => {
    owner = log_in_owner()
    expect owner.get("/disks").int_at("disks.size") == 3
    expect home.report_on(owner, "ssd").at("power").text() == "always_awake"
    expect home.report_on(owner, "left").at("power").text() == "asleep"
    expect anonymous().get("/disks").status() == 401

    kill()
    write_file("disks.json", `{"awake":{"name":"ssd","capacity":7},"sleeping":[]}`)
    start([])
    expect owner.get("/disks").int_at("disks.size") == 1
    expect owner.get("/disks").int_at("disks.0.capacity") == 7
  })
}

test "a disk's name has to suit a folder" {
  name = each("", "..", "a/b", "SSD")
  expect parse("\{\"awake\":\{\"name\":\"{name}\",\"capacity\":1},\"sleeping\":[]}") fails _
}

test "two disks can't share a name" {
  var state = State {}
  twins = parse(`{"awake":{"name":"a","capacity":1},"sleeping":[{"name":"a","capacity":1}]}`)
  expect twins.apply(edit state, samples.noon) fails settings.Invalid { .. }
}

test "a disk can't be dropped or shrunk from under its files" {
  var state = samples.empty_home()
  samples.add_file(edit state, "a", "ssd", 30)
  samples.add_file(edit state, "empty", "left", 0)
  too_small =
    parse(`{"awake":{"name":"ssd","capacity":29},"sleeping":[{"name":"left","capacity":0}]}`)
  no_left = parse(`{"awake":{"name":"ssd","capacity":30},"sleeping":[]}`)
  just_enough =
    parse(`{"awake":{"name":"ssd","capacity":30},"sleeping":[{"name":"left","capacity":0}]}`)
  expect too_small.apply(edit state, samples.noon) fails settings.Invalid { .. }
  expect no_left.apply(edit state, samples.noon) fails settings.Invalid { .. }
  just_enough.apply(edit state, samples.noon)
  expect state.disk("ssd").used == 30
}

fn with_awake_disk(fields: Str) -> Text {
  "\{\"awake\":\{\"name\":\"ssd\",{fields}},\"sleeping\":[]}"
}

test "the awake disk has a shelf, whose size is rounded down and is 0 by default" with scenarios {
  with_server(() => {
    owner = log_in_owner()
    expect home.report_on(owner, "ssd").at("shelf").json() == `{"capacity":0,"used":0}`
    expect owner.get("/disks").body.count("shelf") == 1

    kill()
    write_file("disks.json", with_awake_disk(`"capacity":999,"shelf_percent":30`))
    start([])
    expect home.report_on(owner, "ssd").at("shelf").json() == `{"capacity":299,"used":0}`
  })
}

test "the shelf and the share that's kept can't add up to more than the disk" {
  for (shares, is_valid) in [
    (`"shelf_percent":30,"keep_percent":70`, true),
    (`"shelf_percent":30,"keep_percent":71`, false),
    (`"shelf_percent":50`, true),
    (`"shelf_percent":51`, false),
    (`"shelf_percent":100,"keep_percent":0`, true),
    (`"shelf_percent":-1`, false),
  ] {
    setup = json.try_decode<Setup>(with_awake_disk(`"capacity":1000,` + shares))
    expect (setup is not none) == is_valid
  }
}

fn with_shelf_on(awake: Str, sleeper: Str, percent: Int) -> Setup {
  Setup {
    awake: AwakeDisk { name: awake, capacity: 100, shelf_percent: percent },
    sleeping: [SleepingDisk { name: sleeper, capacity: 100 }],
  }
}

test "a smaller shelf gives up its largest files, and then goes by name" {
  for (percent, kept) in [(30, "abcd"), (29, "abd"), (18, "abd"), (17, "bd"), (2, "d"), (1, "")] {
    var state = samples.home_with_shelf([("d", 2), ("c", 12), ("b", 8), ("a", 8)])
    with_shelf_on("ssd", "left", percent).apply(edit state, samples.noon)
    expect samples.shelved_in(state).join("") == kept
    expect state.shelf.used + state.blobs.sum_by(it => it.holding, "ssd") == 30
  }
}

test "nothing stays shelved on a disk that's made to sleep" {
  var state = samples.home_with_shelf([("a", 10), ("empty", 0)])
  with_shelf_on("left", "ssd", 30).apply(edit state, samples.noon)
  expect samples.shelved_in(state) == [] and state.shelf.used == 0
}
