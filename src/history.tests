import ./samples { empty_home, noon }

test "a replay has the downloads of the files that are now on sleeping disks" {
  var state = empty_home()
  for (name, disk) in [("a", "right"), ("b", "left"), ("held", "ssd"), ("unread", "left")] {
    samples.add_file(edit state, name, disk, 10)
  }

  for name in ["a", "held", "deleted", "b", "a"] { record(edit state, name, noon) }
  history = gather(state)
  expect history.disk_names == ["left", "right", "ssd"] and history.free_space == [980, 990, 0]
  expect history.file_names == ["a", "b"] and history.layout == [1, 0]
  expect history.reads.map(request => request.file) == [0, 1, 0]
}

test "only the latest 20,000 downloads are kept" {
  var state = State {}
  for i in 0..20_002 { record(edit state, "{i}", noon) }
  expect state.downloads.size() == 20_000 and state.downloads.all().values()[0].name == "2"
}

test "a replay has every shelved file, and its downloads" {
  var state = samples.home_with_shelf([("popular", 10), ("unread", 5)])
  samples.add_file(edit state, "held", "ssd", 60)
  for name in ["held", "popular"] { record(edit state, name, noon) }
  history = gather(state)
  expect history.file_names == ["popular", "unread"] and history.layout == [2, 2]
  expect history.reads.map(request => request.file) == [0]
  expect history.free_space[2] == 25 and history.shelf.room() == 15
}

test "a renamed file's downloads keep their times and order, and join those of its new name" {
  var state = State {}
  for i, name in ["a", "b", "ab", "a"] { record(edit state, name, noon + 1s * i) }
  rename(edit state, "a", "b")
  downloads = state.downloads.all().values()
  expect downloads.map(download => download.name) == ["b", "b", "ab", "b"]
  expect downloads.map(download => download.at - noon) == [0s, 1s, 2s, 3s]
  expect state.downloads_recorded == 4
}
