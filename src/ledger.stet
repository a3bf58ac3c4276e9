// The steps in a blob's life, as edits of the saved state. None of them touches the bytes.
import error
import server/saved_state { Tx }
import ./checks
import ./state { Blob, ByteCount, Disk, File, Move, State, owner_role }
import ./wanted_moves

pub fn free_space(disk: Disk) -> Int { disk.capacity - disk.used }

// Sets space aside for a new blob, which may then be written.
pub fn reserve(
  edit state: State,
  id: Str,
  disk_name: Str,
  size: ByteCount,
  now: Moment,
  is_for_plan: Bool = false,
) {
  disk = state.disk(disk_name)
  if size > free_space(disk) { panic("the caller has found room on this disk") }
  state.disks.put(disk_name, Disk { ..disk, used: disk.used + size, is_marked: true })
  state.blobs.insert(id, Blob {
    disk: disk_name,
    size,
    added_at: now,
    status: :writing,
    is_for_plan,
  })
}

// Gives up on a blob that isn't finished. It does nothing if the blob was finished after all.
pub fn abandon(edit state: State, id: Str) {
  if state.blobs.get(id) is some(blob) and blob.status is :writing {
    state.blobs.put(id, Blob { ..blob, status: :unwanted })
  }
}

// Frees an unwanted blob's space, once its bytes are deleted. Two tasks may both do that.
pub fn release(edit state: State, id: Str) {
  blob = state.blobs.get(id) else return
  if blob.status is not :unwanted { panic("only an unwanted blob is deleted") }
  disk = state.disk(blob.disk)
  state.disks.put(blob.disk, Disk { ..disk, used: disk.used - blob.size, is_marked: true })
  state.blobs.remove(id)
}

// Makes a blob whose bytes are safely on its disk the file of this name. It takes a shelved
// file's place if it can.
pub fn publish(edit state: State, tx: Tx, name: Str, id: Str, sha256: Str) {
  checks.check_may_change(state, name, tx.user_id, tx.role)
  was_shelved = state.files.get(name) is some(replaced) and state.blob_of(replaced).is_shelved
  file = File { blob: id, sha256, uploader: tx.user_id, uploaded_at: tx.now }
  put_file(edit state, name, file, may_shelve: was_shelved)
}

pub fn delete(edit state: State, tx: Tx, name: Str) {
  checks.check_may_change(state, name, tx.user_id, tx.role)
  discard_blob_of(edit state, name, error.found(state.files.get(name)))
  state.files.remove(name)
  state.moves.remove(name)
}

spec fn may_change(state: State, tx: Tx, name: Str) -> Bool {
  file = state.files.row(name) else return true
  file.uploader == tx.user_id or tx.role >= owner_role
}

// Gives a file another name, in place of any file that has it. Its blob stays where it is.
pub fn rename(edit state: State, tx: Tx, from: Str, to: Str) {
  // It's refused just if there's no such file, or one of the two is someone else's.
  claim succeeds
    == ((old state).files.row(from) is not none
      and may_change(old state, tx, from)
      and may_change(old state, tx, to))
  claim if fails or from == to { identical(state, old state) }
  claim if succeeds { state.files.row(to) == (old state).files.row(from) }
  claim if succeeds and from != to {
    state.files.row(from) is none and state.moves.row(from) is none and state.moves.row(to) is none
  }

  claim every name: Text {
    if name != from and name != to {
      state.files.row(name) == (old state).files.row(name)
        and state.moves.row(name) == (old state).moves.row(name)
    }
  }

  claim identical(state.disks, old state.disks)

  file = checks.check_may_rename(state, tx, from, to)
  if from == to { return }
  if state.files.has(to) { delete(edit state, tx, to) }
  blob = state.blob_of(file)
  if blob.status != :holds(from) { panic("a file's blob holds no other file") }
  state.blobs.put(file.blob, Blob { ..blob, status: :holds(to) })
  state.files.remove(from)
  state.files.insert(to, file)
  state.moves.remove(from)
  state.moves.remove(to)
}

// Switches a file to its copy `id`, whose bytes are safely on their disk and have this hash. A
// change that left the move unwanted during the copy wins, and so does an upload that took its
// place on the shelf.
pub fn finish_move(edit state: State, move: Move, id: Str, sha256: Str) {
  source = wanted_moves.source_of(state, move) else return abandon(edit state, id)
  target = state.blobs.get(id) else panic("a blob isn't removed while it's pinned")
  if target.disk != move.to or target.size != source.size {
    panic("the copy was reserved for this move")
  }

  if wanted_moves.waits_for_shelf(state, move, source.size) { return abandon(edit state, id) }
  name = source.file_name()
  file = state.files.get(name) else panic("a move that's wanted has its file")
  if file.blob != move.blob { panic("a file is held by just one blob") }
  if sha256 != file.sha256 { fail error.other("blob {file.blob} is damaged") }
  is_for_plan = wanted_moves.is_planned(state, move)
  if is_for_plan {
    _ = state.plans.update(state.latest_plan, plan => { plan.files_moved += 1 })
  }

  put_file(edit state, name, File { ..file, blob: id }, may_shelve: is_for_plan)
}

// With `may_shelve`, the file is shelved if its blob is on the awake disk and fits.
fn put_file(edit state: State, name: Str, take file: File, may_shelve: Bool) {
  if state.files.get(name) is some(replaced) { discard_blob_of(edit state, name, replaced) }
  blob = state.blobs.get(file.blob) else panic("a blob isn't removed while it's pinned")
  if blob.status is not :writing { panic("a blob isn't abandoned while it's pinned") }
  is_shelved =
    may_shelve and state.disk(blob.disk).drive is none and blob.size <= state.shelf.room()
  if is_shelved { state.shelf.used += blob.size }
  state.blobs.put(file.blob, Blob { ..blob, status: :holds(name), is_shelved })
  state.files.put(name, file)
  state.moves.remove(name)
}

fn discard_blob_of(edit state: State, name: Str, file: File) {
  blob = state.blob_of(file)
  if blob.status != :holds(name) { panic("a file's blob holds no other file") }
  state.shelf.used -= blob.bytes_on_shelf()
  state.blobs.put(file.blob, Blob { ..blob, status: :unwanted, is_shelved: false })
}
