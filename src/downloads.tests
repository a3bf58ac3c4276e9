import system { FakeDisk }
import server/saved_state
import ./ledger
import ./pins { PinnedBlobs }
import ./samples { add_file, empty_home, noon }
import ./state { State }

with Pins = PinnedBlobs(), Fs, Disk, FileInfo, FileControl = FakeDisk.new()

// A store that's changed just after the first look at it.
type ChangingStore { next: State, after: State }

ChangingStore is saved_state.Store<State> {
  fn state(edit self) -> Frozen<State> { Frozen.of(replace(edit @next, copy @after)) }

  forward members, jobs, upload_folder, number, turn, take_step, tend_engine
}

fn pin_during_change(name: Str, before: State, after: State) -> PinnedFile {
  with saved_state.Store = database.open_in("data") {
    with saved_state.Store = ChangingStore { next: copy before, after: copy after } {
      pin_file(name)
    }
  }
}

test "a file that changes just before it's pinned is pinned again, at its new blob" {
  var before = empty_home()
  add_file(edit before, "a", "left", 30)
  var after = copy before
  add_file(edit after, "a", "ssd", 40)

  // A sweep that saw no pin may be deleting the old blob, or have finished with it.
  if each(true, false) { ledger.release(edit after, "a@left") }
  found = pin_during_change("a", before, after)
  expect found.pin.blob == "a@ssd" and found.blob.disk == "ssd" and found.blob.size == 40
  expect Pins.has("a@ssd") and not Pins.has("a@left")
}

test "a file that's deleted just before it's pinned isn't found" {
  var before = empty_home()
  add_file(edit before, "a", "left", 30)
  var after = copy before
  ledger.delete(edit after, saved_state.fake_tx("ann", noon), "a")
  expect pin_during_change("a", before, after) fails error.Error { status: 404, .. }
  expect not Pins.has("a@left")
}
