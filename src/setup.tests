import server/scenarios { anonymous, start }
import ./disks { Awake, Disks, Sleeper, awake_only }
import ./home { log_in_owner, with_server }
import ./samples

fn parse(file: Disks) -> Setup { json.decode<Setup>(json.encode(file)) }

test "the owner sees the disks, and they follow the file at each start" with scenarios {
  with_server(() => {
    owner = log_in_owner()
    expect owner.get("/disks").int_at("disks.size") == 3
    expect home.report_on(owner, "ssd").at("power").text() == "always_awake"
    expect home.report_on(owner, "left").at("power").text() == "asleep"
    expect anonymous().get("/disks").status() == 401

    home.restart_with(awake_only(7))
    expect owner.get("/disks").int_at("disks.size") == 1
    expect owner.get("/disks").int_at("disks.0.capacity") == 7
  })
}

test "a disk's name has to suit a folder" {
  name = each("", "..", "a/b", "SSD")
  expect parse(Disks { awake: Awake { name, capacity: 1 } }) fails _
}

test "two disks can't share a name" {
  var state = State {}
  twins = parse(Disks {
    awake: Awake { name: "a", capacity: 1 },
    sleeping: [Sleeper { name: "a", capacity: 1 }],
  })

  expect twins.apply(edit state, samples.noon) fails settings.Invalid { .. }
}

test "a disk can't be dropped or shrunk from under its files" {
  var state = samples.empty_home()
  samples.add_file(edit state, "a", "ssd", 30)
  samples.add_file(edit state, "empty", "left", 0)
  left = Sleeper { name: "left", capacity: 0 }
  too_small = parse(Disks { awake: Awake { capacity: 29 }, sleeping: [left] })
  no_left = parse(awake_only(30))
  just_enough = parse(Disks { awake: Awake { capacity: 30 }, sleeping: [left] })
  expect too_small.apply(edit state, samples.noon) fails settings.Invalid { .. }
  expect no_left.apply(edit state, samples.noon) fails settings.Invalid { .. }
  just_enough.apply(edit state, samples.noon)
  expect state.disk("ssd").used == 30
}

test "the awake disk has a shelf, whose size is rounded down and is 0 by default" with scenarios {
  with_server(() => {
    owner = log_in_owner()
    expect home.report_on(owner, "ssd").at("shelf").json() == `{"capacity":0,"used":0}`
    expect owner.get("/disks").body.count("shelf") == 1

    home.restart_with(awake_only(999, shelf_percent: 30))
    expect home.report_on(owner, "ssd").at("shelf").json() == `{"capacity":299,"used":0}`
  })
}

test "the shelf and the share that's kept can't add up to more than the disk" {
  shares: List<(Int, Int?, Bool)> = [
    (30, 70, true),
    (30, 71, false),
    (50, none, true),
    (51, none, false),
    (100, 0, true),
    (-1, none, false),
  ]

  for (shelf_percent, keep_percent, is_valid) in shares {
    file = Disks { awake: Awake { capacity: 1000, keep_percent, shelf_percent } }
    expect (json.try_decode<Setup>(json.encode(file)) is not none) == is_valid
  }
}

fn with_shelf_on(awake: Str, sleeper: Str, percent: Int) -> Setup {
  Setup {
    awake: AwakeDisk { name: awake, capacity: 100, shelf_percent: percent },
    sleeping: [SleepingDisk { name: sleeper, capacity: 100 }],
  }
}

test "a smaller shelf gives up its largest files, and then goes by name" {
  for (percent, kept) in [(30, "abcd"), (29, "abd"), (18, "abd"), (17, "bd"), (2, "d"), (1, "")] {
    var state = samples.home_with_shelf([("d", 2), ("c", 12), ("b", 8), ("a", 8)])
    with_shelf_on("ssd", "left", percent).apply(edit state, samples.noon)
    expect samples.shelved_in(state).join("") == kept
    expect state.shelf.used + state.blobs.sum_by(it => it.holding, "ssd") == 30
  }
}

test "nothing stays shelved on a disk that's made to sleep" {
  var state = samples.home_with_shelf([("a", 10), ("empty", 0)])
  with_shelf_on("left", "ssd", 30).apply(edit state, samples.noon)
  expect samples.shelved_in(state) == [] and state.shelf.used == 0
}
