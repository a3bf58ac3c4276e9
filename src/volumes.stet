// The bytes on the disks. Each disk is a folder, DATA/disks/NAME, with a file for each blob and an
// empty one as its marker. No other module touches those folders.
import codec
import error
import io
import settings
import sha256
import tasks
import ./drives
import ./state { ByteCount }

pub data Root { folder: Path }

pub fn read_root() -> Root {
  data_folder: Path = settings.path("DATA") else "data"
  Root { folder: "{data_folder}/disks" }
}

fn folder_of(disk: Str) -> Path { "{settings.Given<Root>.get().folder}/{disk}" }

fn path_of(disk: Str, blob: Str) -> Path { "{folder_of(disk)}/{blob}" }

pub fn marker_name(disk: Str) -> Text { ".disk-{disk}" }

fn marker_of(disk: Str) -> Path { path_of(disk, marker_name(disk)) }

pub fn has_marker(disk: Str) -> Bool { io.exists(marker_of(disk)) }

// The folder is made here and not at the start, when the disk may be asleep.
pub fn mark(disk: Str) {
  io.make_folders(folder_of(disk))
  io.open_to_write(marker_of(disk)).sync()
}

// A disk may be unplugged at any time, even just after it was looked for.
fn check_marker(disk: Str) {
  if not has_marker(disk) { fail error.other("disk {disk} has gone away") }
}

pub fn has_blob(disk: Str, blob: Str) -> Bool { io.exists(path_of(disk, blob)) }

pub fn list(disk: Str) -> List<Text> { io.list_names(folder_of(disk)) }

pub fn open(disk: Str, blob: Str) -> io.File { io.open(path_of(disk, blob)) }

// Opens a blob that should have `size` bytes. One of any other length is as good as missing.
pub fn open_whole(disk: Str, blob: Str, size: ByteCount) -> io.File {
  file = open(disk, blob)
  length = file.size()
  if length != size {
    Log.line("blob {blob} on disk {disk} has {length} bytes, but its file has {size}")
    fail error.unavailable("a file's copy has the wrong length")
  }

  file
}

// Syncing gigabytes at once would hold up the store's own syncs, and so every request that saves.
const max_unsynced_bytes = 32 << 20

// Writes a new blob of exactly `size` bytes from the chunks of `source`, makes it durable, and
// returns its SHA-256. It never writes more than that, since no more is reserved.
pub fn write<E>(disk: Str, blob: Str, size: ByteCount, source: fn() -> List<u8>? fails E) -> Text {
  claim if succeeds {
    after io.File.add returned _ { io.File.sync returned _ }
  }

  claim if succeeds { io.sync_parent returned _ }
  claim before io.sync_parent(synced) { io.create_new(synced) returned _ }
  claim before io.create_new { has_marker(disk) returned true }
  claim if succeeds {
    after io.sync_parent returned _ { has_marker(disk) returned true }
  }

  check_marker(disk)
  path = path_of(disk, blob)
  file = io.create_new(path, replacing: none)
  var hash = sha256.Sha256.new(), remaining: Int = size, unsynced = 0
  while source() is some(chunk) {
    if chunk.size > remaining { fail error.other("blob {blob} is longer than expected") }
    file.add(chunk)
    hash.add(chunk)
    remaining -= chunk.size
    unsynced += chunk.size
    if unsynced >= max_unsynced_bytes {
      file.sync()
      unsynced = 0
    }
  }

  if remaining > 0 { fail error.other("blob {blob} is shorter than expected") }
  file.sync()
  io.sync_parent(path)
  check_marker(disk)
  codec.hex(hash.digest())
}

// Deletes a blob for good. It may have been only partly written, or not at all.
pub fn remove(disk: Str, blob: Str) {
  claim if succeeds { io.remove(_, true) returned _ }

  // Removing a file also succeeds if its whole disk is missing.
  claim if succeeds {
    after io.remove returned _ { has_marker(disk) returned true }
  }

  io.remove(path_of(disk, blob))
  check_marker(disk)
}

const chunk_bytes = 1 << 20

// Writes a new blob from another, as `write` does. It fails if either disk is or falls asleep. One
// can do so while a call to the other hangs, so they're checked at each turn from one to the other.
pub fn copy_blob(from: Str, old_blob: Str, to: Str, new_blob: Str, size: ByteCount) -> Text {
  check_running([from, to])
  source = open(from, old_blob)
  check_running([from, to])
  var position = 0
  write(to, new_blob, size, () => {
    // Requests get their turn between chunks, and a shutdown doesn't wait for a large file.
    if tasks.sleep(0s) is not :woke { fail error.stopped("the copy was canceled") }
    check_running([from, to])
    if position == size { return none }
    chunk = source.read_exact(position, min(size - position, chunk_bytes))
      else fail error.other("blob {old_blob} is shorter than its file")
    check_running([from, to])
    position += chunk.size
    some(chunk)
  })
}

fn check_running(disks: [Text]) {
  if not drives.may_go_on(disks) { fail error.stopped("a disk has fallen asleep") }
}
