test "a name is a relative path with nothing odd in it" {
  expect is_file_name(each("a", "photos/2026/é 1.jpg", ".hidden", "n".repeat(1024)))
  expect not is_file_name(
    each("", "/a", "a/", "a//b", "../a", "a/./b", "a\n", "a\\b", "n".repeat(1025))
  )
}
