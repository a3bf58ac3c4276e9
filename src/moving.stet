// Moving a file to another disk. It's read from its old blob until the new one is whole and
// durable, and then one change switches it over. The old blob is swept up once its last reader has
// finished.
import server/rules
import ./drives
import ./ledger
import ./pins { Pins }
import ./presence
import ./room_pins { RoomPins }
import ./state { Move, State, database }
import ./volumes
import ./wanted_moves

// Returns false unless the move is still wanted, the target has room, and both disks are running.
fn can_begin(state: State, move: Move, now: Moment) -> Bool {
  source = wanted_moves.source_of(state, move) else return false
  target = state.disk(move.to)
  source.size <= ledger.free_space(target)
    and not wanted_moves.waits_for_shelf(state, move, source.size)
    and target.is_running(now)
    and state.disk(source.disk).is_running(now)
}

// Makes the move if it can be made now, and returns the disk that it was copied from. Otherwise it
// does nothing.
pub fn try_move(move: Move) -> Text? {
  // Both blobs are pinned before the change that lets the copy begin.
  claim before ledger.reserve {
    Pins.add(move.blob) returned _ and pins.pin_new_blob returned _
  }

  // Most calls end here, without a turn at the store.
  if not can_begin(database.state(), move, Clock.now()) { return none }
  if RoomPins.has(move.to) { return none }
  from = (try wanted_moves.source_of(database.state(), move)).disk
  if not presence.are_ready([from, move.to]) { return none }

  source_pin = Pins.add(move.blob)
  target_pin = pins.pin_new_blob()
  source = database.change(rules.no_caller(), (state, tx) => {
    if not can_begin(state, move, tx.now) { return none }
    blob = try wanted_moves.source_of(state, move)
    if not drives.use_if_running(edit state, [blob.disk, move.to], tx.now) { return none }
    is_for_plan = wanted_moves.is_planned(state, move)
    ledger.reserve(edit state, target_pin.blob, move.to, blob.size, tx.now, is_for_plan)
    some(blob)
  }) else return none

  sha256 = drives.while_running([source.disk, move.to], () => {
    volumes.copy_blob(source.disk, source_pin.blob, move.to, target_pin.blob, source.size)
  })

  database.change(rules.no_caller(), (state, _) => {
    ledger.finish_move(edit state, move, target_pin.blob, sha256)
  })

  source.disk
}
