// Sending a file's bytes.
import error
import server/http { Request, SignedIn }
import server/verbs { Verbs }
import ./pins { Pin, Pins }
import ./state { Blob, File, database }
import ./volumes

pub fn add_routes(edit router: http.Router<Text>) { router.write_stream("GET /files/*", download) }

// The pin keeps the blob on its disk, even if the file is then moved, replaced or deleted.
unique type PinnedFile { file: File, blob: Blob, pin: Pin }

fn pin_file(name: Str) -> PinnedFile {
  loop {
    file = error.found(database.state().files.get(name))
    pin = Pins.add(file.blob)

    // If the file changed just before it was pinned, its old blob may be gone already.
    state = database.state()
    if state.files.get(name) == some(file) {
      return PinnedFile { blob: state.blob_of(file), file, pin }
    }
  }
}

fn download(_: SignedIn<Text>, edit out: http.Stream, request: Request, path: http.Rest) {
  found = pin_file(path.text)
  version = http.Version { tag: found.file.sha256, size: found.blob.size }
  base_name = path.text.split('/').last() else path.text
  head = http.download(base_name, []).header("etag", version.etag())
  out.send_file(request, volumes.open(found.blob.disk, found.pin.blob), head)
}
