// Which blobs are being read or written right now. Nothing removes a pinned blob. Pins are only in
// memory, so whatever ends a transfer also ends its pin, even a crash.
import uuid

pub locked port Pins = PinnedBlobs { add, remove, has }

pub type PinnedBlobs { blobs: Map<u64, Text> = Map(), next_number: u64 = 0 }

pub fn PinnedBlobs.new() -> PinnedBlobs { PinnedBlobs {} }

pub unique type Pin { number: u64, pub readonly blob: Text } cleanup Pins.remove(number)

pub fn PinnedBlobs.add(edit self, blob: Str) -> Pin {
  @next_number = @next_number +% 1
  @blobs[@next_number] = blob
  Pin { number: @next_number, blob }
}

pub fn PinnedBlobs.remove(edit self, number: u64) { _ = @blobs.swap_remove(number) }

pub fn PinnedBlobs.has(self, blob: Str) -> Bool { @blobs.any((_, pinned) => pinned == blob) }

// Makes an id for a new blob. It's pinned before it's saved, or it could be taken for abandoned.
pub fn pin_new_blob() -> Pin { Pins.add("{uuid.v4(Random.bytes(16))}") }
