import ./samples { add_file, empty_home }

fn home_with_three_files() -> State {
  var state = empty_home()
  for (name, disk) in [("a", "left"), ("b", "left"), ("c", "right")] {
    add_file(edit state, name, disk, 10)
  }

  state
}

test "a disk that has lost its marker is only known by all of its blobs" {
  state = home_with_three_files()
  expect past_of(state, "left") == :marked
  expect has_every_blob(state, "left", ["a@left", "b@left", "stray"])
  expect not has_every_blob(state, "left", ["a@left", "c@right"])
  expect not has_every_blob(state, "ssd", [])
}

test "a disk that was filled before there were markers is known by any one of its blobs" {
  var state = home_with_three_files()
  expect state.disks.update("left", disk => { disk.is_marked = false })
  expect past_of(state, "left") == :filled_before_markers and past_of(state, "ssd") == :unused
  expect has_any_blob(state, "left", ["a@left"])
  expect not has_any_blob(state, "left", ["c@right", "stray"])
  expect not has_any_blob(state, "left", [])
}
