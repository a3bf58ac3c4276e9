import ./checks
import ./samples { add_file, empty_home, home_with_shelf, noon, shelved_in }
import ./wanted_moves

test "a replaced file takes up space until its old blob is released" {
  var state = empty_home()
  add_file(edit state, "a", "left", 30)
  add_file(edit state, "a", "ssd", 40)
  expect state.files.get("a")?.blob == "a@ssd"
  expect state.disk("left").used == 30 and state.disk("ssd").used == 40

  for _ in 0..2 { release(edit state, "a@left") }
  expect state.disk("left").used == 0 and state.blobs.size() == 1
}

test "only an unfinished blob can be abandoned" {
  var state = empty_home()
  add_file(edit state, "a", "ssd", 30)
  reserve(edit state, "new", "ssd", 70, noon)
  for id in ["a@ssd", "new", "missing"] { abandon(edit state, id) }
  expect state.blobs.all_with_key(it => it.unwanted, "ssd").keys() == ["new"]
  expect free_space(state.disk("ssd")) == 0
}

test "a member can't replace or delete someone else's file" {
  var state = empty_home()
  add_file(edit state, "a", "ssd", 30)
  reserve(edit state, "new", "ssd", 1, noon)
  bo = saved_state.fake_tx("bo", noon)
  expect publish(edit state, bo, "a", "new", "hash") fails error.Error { status: 403, .. }
  expect delete(edit state, bo, "a") fails error.Error { status: 403, .. }
  checks.check_may_change(state, "a", "olga", owner_role)
}

test "a new version stays shelved just if it's on the awake disk, and fits in the old one's place" {
  for (disk, size, used) in [("ssd", 20, 30), ("ssd", 0, 10), ("ssd", 21, 10), ("left", 5, 10)] {
    var state = home_with_shelf([("a", 15), ("b", 10)])
    add_file(edit state, "a", disk, size)
    expect state.shelf.used == used
    expect shelved_in(state).has("a") == (disk == "ssd" and size <= 20)
  }
}

test "a deletion frees its place on the shelf at once, and a new upload doesn't take it" {
  var state = home_with_shelf([("a", 15), ("b", 10)])
  delete(edit state, saved_state.fake_tx("ann", noon), "a")
  expect state.shelf.used == 10
  add_file(edit state, "a", "ssd", 15)
  expect shelved_in(state) == ["b"]
}

test "a newcomer whose place was taken during its copy goes on waiting" {
  var state = home_with_shelf([("a", 15)])
  move = samples.begin_shelving(edit state, "b", 15)
  add_file(edit state, "a", "ssd", 16)
  finish_move(edit state, move, "b@shelf", "hash")
  expect state.files.get("b")?.blob == "b@left" and state.blobs.get("b@shelf")?.status == :unwanted
  expect wanted_moves.is_planned(state, move) and state.shelf.used == 16
}

test "a shelved file only moves while a plan says so, and then frees its place" {
  var state = home_with_shelf([("a", 15)])
  move = Move { name: "a", blob: "a@shelf", to: "right" }
  expect wanted_moves.source_of(state, move) is none

  state.moves.put("a", move)
  reserve(edit state, "copy", "right", 15, noon)
  finish_move(edit state, move, "copy", "hash")
  expect state.files.get("a")?.blob == "copy" and shelved_in(state) == [] and state.shelf.used == 0
}

test "a rename drops the waiting moves of both of its files, and no others" {
  var state = home_with_shelf([])
  for name in ["a", "b", "c"] { _ = samples.begin_shelving(edit state, name, 10) }
  ann = saved_state.fake_tx("ann", noon)
  rename(edit state, ann, "c", "c")
  rename(edit state, ann, "a", "b")
  expect state.moves.all().keys() == ["c"]
}

test "a file is shelved after a rename just if it was, whatever it replaces" {
  (from, to, shelved, used) =
    each(("a", "b", "b", 15), ("a", "held", "b held", 25), ("held", "a", "b", 10))

  var state = home_with_shelf([("a", 15), ("b", 10)])
  add_file(edit state, "held", "ssd", 5)
  rename(edit state, saved_state.fake_tx("ann", noon), from, to)
  expect shelved_in(state).join(" ") == shelved and state.shelf.used == used
}
