import ./samples { add_file, empty_home }

test "a disk that was filled before there were markers is known by any one of its blobs" {
  var state = empty_home()
  for (name, disk) in [("a", "left"), ("b", "left"), ("c", "right")] {
    add_file(edit state, name, disk, 10)
  }

  expect has_its_blobs(state, "left", ["a@left", "b@left", "stray"])
  expect not has_its_blobs(state, "left", ["a@left", "c@right"])

  expect state.disks.update("left", disk => { disk.is_marked = false })
  expect has_its_blobs(state, "left", ["a@left"])
  expect not has_its_blobs(state, "left", ["c@right", "stray"])
  expect not has_its_blobs(state, "left", [])
}
