import server/saved_state
import ./drives
import ./samples { add_file, empty_home, noon }

fn on(disk: Str) -> Choice { Choice { disk, needs_sweep: false } }

test "an upload takes the awake disk, then a running one, then the emptiest" {
  var state = empty_home()
  add_file(edit state, "a", "right", 500)
  expect choose(state, 101, noon, []) == on("left")

  drives.wake(edit state, "right", :download, noon)
  expect choose(state, 100, noon, []) == on("ssd")
  expect choose(state, 500, noon, []) == on("right")
  expect choose(state, 501, noon, []) == on("left")
  expect choose(state, 1001, noon, []) is none
}

test "an upload chooses among the disks that aren't away in the same order" {
  var state = empty_home()
  add_file(edit state, "a", "right", 500)
  expect choose(state, 1, noon, [], away: ["ssd"]) == on("left")
  expect choose(state, 1, noon, [], away: ["ssd", "left"]) == on("right")
  expect choose(state, 501, noon, [], away: ["left"]) is none
}

test "a deleted file's space counts until a sweep has failed to free it" {
  var state = empty_home()
  add_file(edit state, "a", "ssd", 100)
  ledger.delete(edit state, saved_state.fake_tx("ann", noon), "a")
  expect choose(state, 1, noon, []) == Choice { disk: "ssd", needs_sweep: true }
  expect choose(state, 1, noon, ["ssd"])?.disk != "ssd"
}
