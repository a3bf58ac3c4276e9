// Adding, replacing and deleting files.
import error
import system
import server/http { Request, Response, SignedIn }
import server/saved_state { Tx }
import server/verbs { Verbs }
import ./catalog
import ./checks
import ./drives
import ./ledger
import ./pins
import ./placement { Choice }
import ./presence
import ./room_pins { RoomPin, RoomPins }
import ./state { ByteCount, State, database }
import ./sweeping
import ./volumes

pub fn add_routes(edit router: http.Router<Text>) {
  router.write("DELETE /files/*", delete)

  // The disks' free space is the only limit on a file's size.
  router.with(http.Options { max_body: system.no_limit, stream_body: true }, group => {
    group.write_stream("PUT /files/*", upload)
  })
}

// Space is reserved before the body is read, so its size has to be known. A request with no length
// has no body as HTTP sees it, but whoever sent it didn't ask for an empty file.
fn declared_size(request: Request) -> ByteCount {
  length = request.header("content-length")?.to_int()
    else fail error.new(411, "an upload needs a Content-Length", code: "length_required")
  ByteCount.of(length) else fail no_room()
}

// A client that resumes an upload sends only a part, which mustn't be taken for the file.
fn is_whole_file(request: Request, size: ByteCount) -> Bool {
  range = request.header("content-range") else return true
  range == "bytes 0-{size - 1}/{size}"
}

fn no_room() -> error.Error {
  error.new(507, "no disk has room for this file", code: "full")
}

fn disks_away() -> error.Error {
  error.unavailable("the disks with room for this file are away", code: "away")
}

fn upload(caller: SignedIn<Text>, edit out: http.Stream, request: Request, path: http.Rest) {
  // A request's CPU time is limited, so it doesn't go through the deleted files itself.
  claim never uses volumes.remove

  name = path.text
  checks.check_name(name)
  size = declared_size(request)
  error.check(is_whole_file(request, size), "an upload has to be the whole file", code: "partial")
  pin = pins.pin_new_blob()
  disk = match reserve_space(caller, request, name, pin.blob, size) {
    :reserved(on_disk) => on_disk
    :no_room => fail no_room()
    // As a failure, this would be sent as 500, since the wake-up was saved.
    :only_away => return out.send(http.coded_errors(request, disks_away()))
  }

  sha256 = drives.while_busy(disk, :upload, () => {
    volumes.write(disk, pin.blob, size, () => out.next_chunk(request))
  })

  out.send(
    database.change(caller, (state, tx) => finish(edit state, tx, request, name, pin.blob, sha256))
  )
}

// A disk that's `reserved` is running and there. With `only_away`, just disks that are away have
// room.
type Reservation = reserved(disk: Text) | no_room | only_away

// What an upload has learned of the disks while it looks for room.
type Attempts {
  found: List<Text> = [],  // those that were there
  away: List<Text> = [],
  swept: List<Text> = [],  // those that have nothing left to sweep
  latest: Preparation? = none,
}

// A disk that was woken for an upload. Nothing reads `room_pin`. It's kept here so that no move
// takes the disk's room before the next attempt has had its turn.
type Preparation { choice: Choice, room_pin: RoomPin }

// What an attempt comes to. A disk that's `woken` still has to be looked for, and perhaps swept.
type Attempt = ended(Reservation) | woken(Choice)

// Sets a blob's space aside. A disk can't be looked for or swept inside a change, or before it's
// woken, so this goes back and forth between a change and getting the chosen disk ready.
fn reserve_space(
  caller: SignedIn<Text>,
  request: Request,
  name: Str,
  blob: Str,
  size: ByteCount,
) -> Reservation {
  // If this is a retry, the first try may still have its space.
  sweeping.abandon_unfinished()
  var attempts = Attempts {}
  if look_ahead(size) is some(disk) { attempts.found.push(disk) }
  loop {
    invariant every disk in attempts.found { presence.look_for(disk) returned :there }

    attempt = database.change(caller, (state, tx) => {
      checks.check_may_change(state, name, tx.user_id, tx.role)
      checks.check_version(request, state, name)
      attempts.try_to_reserve(edit state, blob, size, tx.now)
    })

    match attempt {
      :ended(reservation) => return reservation
      :woken(choice) => attempts.prepare(choice, size)
    }
  }
}

// Returns the disk that an upload is likely to take, if it's in use anyway and is there. That
// spares most uploads a change just to wake their disk, which has to come before looking for it.
fn look_ahead(size: ByteCount) -> Text? {
  claim if succeeds and result is some(disk) { presence.look_for(disk) returned :there }

  (state, now) = (database.state(), Clock.now())
  disk = (try placement.choose(state, size, now, [])).disk
  if not drives.was_just_used(state, [disk], now) { return none }
  if drives.while_running([disk], () => presence.look_for(disk)) is :there { disk } else { none }
}

// Chooses a disk and wakes it, and reserves the blob's space there if it's ready.
fn Attempts.try_to_reserve(
  self,
  edit state: State,
  blob: Str,
  size: ByteCount,
  now: Moment,
) -> Attempt {
  choice = placement.choose(state, size, now, @swept, @away)
    else return :ended(if @away.is_empty() { :no_room } else { :only_away })

  // Waking a disk, looking for it and writing to it count as one use.
  is_same_use = @latest?.choice == choice and drives.was_just_used(state, [choice.disk], now)
  if not is_same_use { drives.wake(edit state, choice.disk, choice.cause(), now) }

  if choice.needs_sweep or not @found.has(choice.disk) { return :woken(choice) }
  ledger.reserve(edit state, blob, choice.disk, size, now)
  :ended(:reserved(choice.disk))
}

// Looks for a disk that has just been woken, and sweeps it if the upload needs that.
fn Attempts.prepare(edit self, choice: Choice, size: ByteCount) {
  disk = choice.disk
  @latest = Preparation { choice, room_pin: RoomPins.add(disk) }
  if drives.while_busy(disk, choice.cause(), () => presence.look_for(disk)) is :away {
    return @away.push(disk)
  }

  @found.push(disk)
  if choice.needs_sweep and sweeping.sweep_for_upload(disk, size) is :nothing_to_sweep {
    @swept.push(disk)
  }
}

fn finish(
  edit state: State,
  tx: Tx,
  request: Request,
  name: Str,
  blob: Str,
  sha256: Str,
) -> Response {
  checks.check_version(request, state, name)
  status: u16 = if state.files.has(name) { 200 } else { 201 }
  ledger.publish(edit state, tx, name, blob, sha256)
  file = state.files.get(name) else panic("it was just published")
  http.json_of(status, catalog.view(state, tx.members, name, file))
}

// The bytes are deleted later, when their disk is running anyway.
fn delete(caller: SignedIn<Text>, request: Request, path: http.Rest) -> Response {
  database.write(request, caller, (state, tx) => {
    checks.check_version(request, state, path.text)
    ledger.delete(edit state, tx, path.text)
    http.empty(204)
  })
}
