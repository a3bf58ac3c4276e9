import ./samples { add_file, empty_home, noon }

test "a replaced file takes up space until its old blob is released" {
  var state = empty_home()
  add_file(edit state, "a", "left", 30)
  add_file(edit state, "a", "ssd", 40)
  expect state.files.get("a")?.blob == "a@ssd"
  expect state.disk("left").used == 30 and state.disk("ssd").used == 40

  for _ in 0..2 { release(edit state, "a@left") }
  expect state.disk("left").used == 0 and state.blobs.size() == 1
}

test "only an unfinished blob can be abandoned" {
  var state = empty_home()
  add_file(edit state, "a", "ssd", 30)
  reserve(edit state, "new", "ssd", 70, noon)
  for id in ["a@ssd", "new", "missing"] { abandon(edit state, id) }
  expect state.blobs.all_with_key(it => it.unwanted, "ssd").keys() == ["new"]
  expect free_space(state.disk("ssd")) == 0
}

test "a member can't replace or delete someone else's file" {
  var state = empty_home()
  add_file(edit state, "a", "ssd", 30)
  reserve(edit state, "new", "ssd", 1, noon)
  bo = saved_state.fake_tx("bo", noon)
  expect publish(edit state, bo, "a", "new", "hash") fails error.Error { status: 403, .. }
  expect delete(edit state, bo, "a") fails error.Error { status: 403, .. }
  check_may_change(state, "a", "olga", owner_role)
}
