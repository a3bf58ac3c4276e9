test "a disk's room is pinned until the last of its pins is dropped" with RoomPins = PinnedRooms() {
  var pins = List<RoomPin>()
  for disk in ["a", "a", "b"] { pins.push(RoomPins.add(disk)) }
  for pinned in ["ab", "a", "a", ""] {
    expect ["a", "b"].filter(disk => RoomPins.has(disk)).join("") == pinned
    _ = pins.pop()
  }
}
