// Sending a file's bytes.
import error
import io
import tasks
import server/http { Request, SignedIn }
import server/saved_state
import server/verbs { Verbs }
import ./drives
import ./history
import ./pins { Pin, Pins }
import ./presence
import ./state { Blob, File, State, database }
import ./volumes

// A download is a write, since it's recorded. So the library refuses HEAD here.
pub fn add_routes(edit router: http.Router<Text>) { router.write_stream("GET /files/*", download) }

// The pin keeps the blob on its disk, even if the file is then moved, replaced or deleted.
unique type PinnedFile { file: File, blob: Blob, pin: Pin }

fn pin_file(name: Str) -> PinnedFile {
  // The pinned blob was still the file's once it was pinned, so no sweep had begun on it.
  claim if succeeds {
    after Pins.add returned _ { saved_state.Database<State>.state returned _ }
  }

  claim if succeeds {
    last saved_state.Database<State>.state returned state
      and state.files.row(name) == result.file
      and state.blobs.row(result.file.blob) == result.blob
  }

  claim if succeeds {
    last Pins.add(pinned) returned _ and pinned == result.file.blob
  }

  loop {
    file = error.found(database.state().files.get(name))
    pin = Pins.add(file.blob)

    // If the file changed just before it was pinned, its old blob may be gone already.
    state = database.state()
    if state.files.get(name) == some(file) {
      return PinnedFile { blob: state.blob_of(file), file, pin }
    }
  }
}

fn download(caller: SignedIn<Text>, edit out: http.Stream, request: Request, path: http.Rest) {
  claim before volumes.open(disk, blob) {
    any pin_file(name) returned pinned {
      name == path.text and pinned.blob.disk == disk and pinned.pin.blob == blob
    }
  }

  // A copy is only sent if it was found to have the size that's recorded for its file.
  claim before http.Stream.send_file(_, _, sent, _) {
    any io.File.size(measured) returned size {
      measured.name == sent.name and any pin_file(_) returned pinned { size == pinned.blob.size }
    }
  }

  found = pin_file(path.text)
  version = http.Version { tag: found.file.sha256, size: found.blob.size }
  base_name = path.text.split('/').last() else path.text
  head = http.download(base_name, []).header("etag", version.etag())

  // A reply that has none of the file's bytes comes from the catalog, and lets the disk sleep.
  wanted = request.check_preconditions(version)
  if wanted is :not_modified | :precondition_failed | :unsatisfiable {
    return out.send(wanted.empty_response(version))
  }

  if found.blob.size == 0 { return out.send(head) }

  disk = found.blob.disk
  record_download(caller, path.text, found.pin.blob, disk)
  drives.while_busy(disk, :download, () => {
    // The blob is tried even if its disk is away, as one that can't be given its marker is.
    _ = presence.look_for(disk)
    out.send_file(request, volumes.open_whole(disk, found.pin.blob, found.blob.size), head)
  })
}

// The family gets its files even when nothing can be saved, as when the awake disk has failed.
fn record_download(caller: SignedIn<Text>, name: Str, blob: Str, disk: Str) {
  // A download is still counted when the store is short of room.
  claim before history.record { saved_state.Tx.allow_when_full called }

  database.change(caller, (state, tx) => {
    tx.allow_when_full()
    drives.wake(edit state, disk, :download, tx.now)

    // The file may have been renamed since it was pinned.
    status = state.blobs.get(blob)?.status
    history.record(edit state, if status is some(:holds(current)) { current } else { name }, tx.now)
  }) catch e {
    if e.status < 500 or tasks.is_canceled() { fail e }
    Log.line("a download from {disk} isn't counted: {e}")
  }
}
