import server/scenarios { wait }
import ./drives
import ./home
import ./samples { add_file, empty_home, noon }

fn batch_of(state: State, failed: [Text] = []) -> List<Text> {
  next_batch(state, ["left", "right"], noon, Set.of(failed)).map(move => "{move.name}>{move.to}")
}

test "a batch is what's over the share that's kept, and fits the running disks" {
  var state = empty_home()
  for name in ["a", "b", "c"] { add_file(edit state, name, "ssd", 30) }
  add_file(edit state, "big", "left", 960)
  expect batch_of(state) == []

  drives.wake(edit state, "left", :download, noon)
  expect batch_of(state) == ["a>left"]
  drives.wake(edit state, "right", :download, noon)
  expect batch_of(state) == ["a>right", "b>right"]
  expect batch_of(state, failed: ["a@ssd"]) == ["b>right", "c>right"]
}

test "many uploads share one wake-up, and the oldest are passed on" with scenarios {
  home.with_server(() => {
    owner = home.log_in_owner()
    for i in 0..10 {
      expect home.upload(owner, "f{9 - i}", 10).text_at("disk") == "ssd"
    }

    wait(5s)
    expect home.used_on(owner, "ssd") == 100 and home.power_of(owner, "left") == "asleep"

    expect home.upload(owner, "overflow", 10).text_at("disk") == "left"
    wait(5s)
    expect home.used_on(owner, "ssd") == 50 and home.used_on(owner, "left") == 60
    for i in 0..10 {
      expect home.disk_of(owner, "f{i}") == if i < 5 { "ssd" } else { "left" }
      expect owner.get("/files/f{i}").body == home.contents("f{i}", 10)
    }

    expect home.wakeups_of(owner, "left", "total") == 1
    expect home.wakeups_of(owner, "right", "total") == 0
  })
}

test "shelved files aren't passed on, and don't count toward the share that's kept" {
  var state = samples.home_with_shelf([("a", 30)])
  drives.wake(edit state, "left", :download, noon)
  add_file(edit state, "b", "ssd", 50)
  expect batch_of(state) == []
  add_file(edit state, "c", "ssd", 1)
  expect batch_of(state) == ["b>left"]
}
