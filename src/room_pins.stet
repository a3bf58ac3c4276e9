// The disks that an upload is getting ready. No move to one of those begins, since it could take
// the room that the upload has woken or swept it for. Like a blob's pin, this is only in memory.

pub locked port RoomPins = PinnedRooms { add, remove, has }

// Several uploads may pin one disk's room, and each pin has a number of its own.
pub type PinnedRooms { disks: Map<u64, Text> = Map(), next_number: u64 = 0 }

pub fn PinnedRooms.new() -> PinnedRooms { PinnedRooms {} }

// The room stays pinned until this is dropped.
pub unique type RoomPin { number: u64 } cleanup RoomPins.remove(number)

pub fn PinnedRooms.add(edit self, disk: Str) -> RoomPin {
  @next_number = @next_number +% 1
  @disks[@next_number] = disk
  RoomPin { number: @next_number }
}

pub fn PinnedRooms.remove(edit self, number: u64) { _ = @disks.swap_remove(number) }

pub fn PinnedRooms.has(self, disk: Str) -> Bool { @disks.any((_, pinned) => pinned == disk) }
