// Adding, replacing and deleting files.
import error
import system
import server/http { Request, Response, SignedIn }
import server/saved_state { Tx }
import server/verbs { Verbs }
import ./catalog
import ./checks
import ./drives
import ./ledger
import ./pins { Pin }
import ./placement { Choice }
import ./presence
import ./state { ByteCount, State, database }
import ./sweeping
import ./volumes

pub fn add_routes(edit router: http.Router<Text>) {
  router.write("DELETE /files/*", delete)

  // The disks' free space is the only limit on a file's size.
  router.with(http.Options { max_body: system.no_limit, stream_body: true }, group => {
    group.write_stream("PUT /files/*", upload)
  })
}

// Space is reserved before the body is read, so its size has to be known. A request with no length
// has no body as HTTP sees it, but whoever sent it didn't ask for an empty file.
fn declared_size(request: Request) -> ByteCount {
  length = request.header("content-length")?.to_int()
    else fail error.new(411, "an upload needs a Content-Length", code: "length_required")
  ByteCount.of(length) else fail no_room()
}

// A client that resumes an upload sends only a part, which mustn't be taken for the file.
fn is_whole_file(request: Request, size: ByteCount) -> Bool {
  range = request.header("content-range") else return true
  range == "bytes 0-{size - 1}/{size}"
}

fn no_room() -> error.Error {
  error.new(507, "no disk has room for this file", code: "full")
}

// Returns the disk that the blob is to be written to, which is running and there, or none if only
// disks that are away have room.
fn reserve_space(
  caller: SignedIn<Text>,
  request: Request,
  name: Str,
  blob: Str,
  size: ByteCount,
) -> Text? {
  // If this is a retry, the first try may still have its space.
  sweeping.abandon_unfinished()
  var found = look_ahead(size), away = List<Text>(), swept = List<Text>()
  var woken: Choice? = none, room: Pin? = none
  loop {
    invariant every disk in found { presence.look_for(disk) returned :there }

    (choice, is_reserved) = database.change(caller, (state, tx) => {
      checks.check_may_change(state, name, tx.user_id, tx.role)
      checks.check_version(request, state, name)
      chosen = try placement.choose(state, size, tx.now, swept, away)

      // Waking a disk, looking for it and writing to it count as one use.
      if woken != chosen or not drives.was_just_used(state, [chosen.disk], tx.now) {
        drives.wake(edit state, chosen.disk, chosen.cause(), tx.now)
      }

      is_ready = found.has(chosen.disk) and not chosen.needs_sweep
      if is_ready { ledger.reserve(edit state, blob, chosen.disk, size, tx.now) }
      some((chosen, is_ready))
    }) else {
      if away.is_empty() { fail no_room() }
      return none
    }

    disk = choice.disk
    if is_reserved { return disk }
    woken = choice
    room = pins.pin_room(disk)
    if drives.while_busy(disk, choice.cause(), () => presence.look_for(disk)) is :away {
      away.push(disk)
      continue
    }

    found.push(disk)
    if choice.needs_sweep and not sweeping.make_room(disk, size) { swept.push(disk) }
  }
}

// Returns the disk that an upload is likely to take, if it's in use anyway and is there. That
// spares most uploads a change just to wake their disk, which has to come before looking for it.
fn look_ahead(size: ByteCount) -> List<Text> {
  claim if succeeds {
    every disk in result { presence.look_for(disk) returned :there }
  }

  (state, now) = (database.state(), Clock.now())
  disk = placement.choose(state, size, now, [])?.disk else return []
  if not drives.was_just_used(state, [disk], now) { return [] }
  if drives.while_running([disk], () => presence.look_for(disk)) is :there { [disk] } else { [] }
}

fn upload(caller: SignedIn<Text>, edit out: http.Stream, request: Request, path: http.Rest) {
  // A request's CPU time is limited, so it doesn't go through the deleted files itself.
  claim never uses volumes.remove

  name = path.text
  checks.check_name(name)
  size = declared_size(request)
  error.check(is_whole_file(request, size), "an upload has to be the whole file", code: "partial")
  pin = pins.pin_new_blob()
  disk = reserve_space(caller, request, name, pin.blob, size) else {
    // As a failure, this would be sent as 500, since the wake-up was saved.
    away = error.unavailable("the disks with room for this file are away", code: "away")
    return out.send(http.coded_errors(request, away))
  }

  sha256 = drives.while_busy(disk, :upload, () => {
    volumes.write(disk, pin.blob, size, () => out.next_chunk(request))
  })

  out.send(
    database.change(caller, (state, tx) => finish(edit state, tx, request, name, pin.blob, sha256))
  )
}

fn finish(
  edit state: State,
  tx: Tx,
  request: Request,
  name: Str,
  blob: Str,
  sha256: Str,
) -> Response {
  checks.check_version(request, state, name)
  status: u16 = if state.files.has(name) { 200 } else { 201 }
  ledger.publish(edit state, tx, name, blob, sha256)
  file = state.files.get(name) else panic("it was just published")
  http.json_of(status, catalog.view(state, tx.members, name, file))
}

// The bytes are deleted later, when their disk is running anyway.
fn delete(caller: SignedIn<Text>, request: Request, path: http.Rest) -> Response {
  database.write(request, caller, (state, tx) => {
    checks.check_version(request, state, path.text)
    ledger.delete(edit state, tx, path.text)
    http.empty(204)
  })
}
