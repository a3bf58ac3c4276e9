// Which moves are still wanted, and which have to wait. This only reads the saved state.
import ./state { Blob, ByteCount, Move, State }

// Returns the blob that a move copies, or none if the move is no longer wanted. Its file may have
// changed, and a file only leaves a sleeping disk or the shelf while the latest plan says so. A
// held upload is passed on under any name, or renames could keep a disk copying it again and again.
pub fn source_of(state: State, move: Move) -> Blob? {
  blob = try state.blobs.get(move.blob)
  is_wanted = blob.status is :holds(_) and (state.is_held(blob) or is_planned(state, move))
  if is_wanted { blob } else { none }
}

pub fn is_planned(state: State, move: Move) -> Bool {
  state.moves.get(move.name) == some(move)
    and state.blobs.get(move.blob)?.status == some(:holds(move.name))
}

// A move to the awake disk is always one to the shelf.
pub fn waits_for_shelf(state: State, move: Move, size: ByteCount) -> Bool {
  state.disk(move.to).drive is none and size > state.shelf.room()
}

pub fn is_copying_for_plan(state: State) -> Bool {
  state.blobs.all_by(it => it.writing).values().any(blob => blob.is_for_plan)
}
