// The stored data, and the rules that every change to it has to pass.
import server/saved_state
import server/store

// Up to a petabyte, which a JSON number still holds exactly.
pub type ByteCount = Int where 0 <= it <= 1_000_000_000_000_000

pub data Disk { capacity: ByteCount, can_sleep: Bool }

pub type State { pub disks: store.Table<Text, Disk> = store.Table() }
pub State is store.Tables

pub const database = saved_state.Database<State>.new()

pub const owner_role = 1

pub State is saved_state.Stored {
  keeps_members = true

  fn rules(_before: State, _after: State, edit _tx: saved_state.Tx) {}
}
