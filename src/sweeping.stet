// Deleting the blobs that no file needs: old versions, and transfers that broke off.
import error
import server/mailbox
import server/rules
import ./drives
import ./ledger
import ./pins { Pins }
import ./presence
import ./state { ByteCount, database }
import ./volumes

// A blob that's being written but has no pin has lost its writer. This touches no disk.
pub fn abandon_unfinished() {
  orphans = database.state().blobs.all_by(it => it.writing).keys().filter(id => not Pins.has(id))
  if orphans.is_empty() { return }
  database.change(
    rules.no_caller(),
    (state, _) => for id in orphans { ledger.abandon(edit state, id) },
  )
}

const blobs_per_batch = 200

// Deletes the disk's unwanted blobs if it's running and there, except for those that someone is
// still reading and those in `failed`, to which it adds any that can't be deleted.
pub fn sweep(disk: Str, edit failed: Set<Text>) {
  if not presence.are_open_to_chores([disk]) { return }
  if not database.state().disk(disk).is_running(Clock.now()) { return }
  sweep_until(disk, edit failed, enough: none)
}

// The same, but it stops once the disk has `enough` free space.
fn sweep_until(disk: Str, edit failed: Set<Text>, enough: ByteCount?) {
  claim before volumes.remove(_, id) { Pins.has(id) returned false }

  // The order matters: no new reader can pin a blob that was already unwanted.
  for candidates in unwanted_on(disk, failed).chunks(blobs_per_batch) {
    if enough is some(size) and size <= ledger.free_space(database.state().disk(disk)) { return }
    batch = without_pinned(candidates)
    if batch.is_empty() { continue }
    if not drives.note_chore([disk]) or not presence.are_ready([disk]) { return }
    removed = drives.while_running([disk], () => remove_bytes(disk, batch, edit failed))
    database.change(rules.no_caller(), (state, tx) => {
      tx.allow_when_full()
      for id in removed { ledger.release(edit state, id) }
    })
  }
}

fn unwanted_on(disk: Str, failed: Set<Text>) -> List<Text> {
  unwanted = database.state().blobs.all_with_key(it => it.unwanted, disk).keys()
  unwanted.filter(id => not failed.has(id))
}

// An upload has a background task sweep for it, since a request's CPU time is limited and the
// number of deleted files isn't.
pub locked port Needs = mailbox.Mailbox<Need, Outcome>

pub data Need { disk: Text, size: ByteCount }

// Whether a disk still has unwanted blobs that another sweep could delete.
pub type Leftovers = more_to_sweep | nothing_to_sweep

pub type Outcome = swept(Leftovers) | failed(error.Error)

// Sweeps a disk that an upload has just woken, until it has `size` bytes free. The result doesn't
// say whether it has: the sweep may stop short, and another upload may take the room.
pub fn sweep_for_upload(disk: Str, size: ByteCount) -> Leftovers {
  match mailbox.call(Needs, Need { disk, size }) {
    :swept(leftovers) => leftovers
    :failed(e) => fail e
  }
}

pub fn serve_cleanups() {
  mailbox.serve_each(Needs, need => {
    var failed = Set<Text>()
    sweep_until(need.disk, edit failed, enough: need.size) catch e { return :failed(e) }
    has_more = unwanted_on(need.disk, failed).any(id => not Pins.has(id))
    :swept(if has_more { :more_to_sweep } else { :nothing_to_sweep })
  })
}

fn without_pinned(blobs: [Text]) -> List<Text> {
  claim every id in result { Pins.has(id) returned false }

  var unpinned = List<Text>()
  for id in blobs {
    if not Pins.has(id) { unpinned.push(id) }
  }

  unpinned
}

// Returns the blobs that are gone. It stops early if the disk falls asleep.
fn remove_bytes(disk: Str, blobs: [Text], edit failed: Set<Text>) -> List<Text> {
  claim if succeeds {
    every id in result { volumes.remove(disk, id) returned _ }
  }

  var removed = List<Text>()
  for id in blobs {
    if not drives.may_go_on([disk]) { break }
    volumes.remove(disk, id) catch e {
      Log.line("couldn't delete a blob: {e}")
      failed.add(id)
      continue
    }

    removed.push(id)
  }

  removed
}
