// The stored data, and the rules that every change to it has to pass. It's all kept beside the
// awake disk and in memory, so reading it never touches a sleeping one.
part state_rules

import server/saved_state { Tx }
import server/store
import ./power { Drive }
import ./replay { Cost }

// Up to a petabyte, which a JSON number still holds exactly.
pub type ByteCount = Int where 0 <= it <= 1_000_000_000_000_000

// `used` is the size of all of the disk's blobs, whatever their status. The disk that's always
// awake has no `drive`. `is_marked` says that space has been reserved or freed on it since its
// folder got its marker. A disk that was filled before there were markers may have blobs without
// it.
pub data Disk {
  capacity: ByteCount,
  used: ByteCount = 0,
  drive: Drive? = none,
  is_marked: Bool = false,
} where used <= capacity

pub fn Disk.is_running(self, now: Moment) -> Bool { @drive?.is_running(now) else true }

// The part of the awake disk that's for much-read files. It reserves no space there. `used` is
// the size of the shelved blobs.
pub data Shelf { capacity: ByteCount = 0, used: ByteCount = 0 } where used <= capacity

pub fn Shelf.room(self) -> Int { @capacity - @used }

// One copy of a file's bytes on one disk. Its row is saved before the first byte is written, and
// removed after the last is deleted, so the rows always cover what's really on the disk.
// `is_for_plan` says that it was reserved for one of a plan's moves.
pub data Blob {
  disk: Text,
  size: ByteCount,
  added_at: Moment,
  status: Status,
  is_for_plan: Bool = false,
  is_shelved: Bool = false,
} where not is_shelved or status is :holds(_)

pub fn Blob.file_name(self) -> Text {
  :holds(name) = @status else panic("the caller has found this blob among those that hold a file")
  name
}

pub fn Blob.bytes_on_shelf(self) -> Int {
  if @is_shelved { @size } else { 0 }
}

// A blob only goes forward through these, though it may skip `holds`. A rename changes its `file`.
pub type Status = writing | holds(file: Text) | unwanted

// Each of these finds a disk's blobs that have one status. A shelved one is only in `shelved`.
pub data BlobIndexes {
  writing: store.Index<Text>,
  holding: store.Index<Text>,
  holding_by_age: store.Index<(Text, Moment)>,
  shelved: store.Index<Text>,
  unwanted: store.Index<Text>,
}

pub BlobIndexes is store.Indexes<Text, Blob> {
  fn add_keys(edit self, _id: Text, blob: Blob) {
    match blob.status {
      :writing => @writing.add(blob.disk)
      :holds(_) if blob.is_shelved => @shelved.add(blob.disk)
      :holds(_) => {
        @holding.add_amount(blob.disk, blob.size)
        @holding_by_age.add((blob.disk, blob.added_at))
      }
      :unwanted => @unwanted.add_amount(blob.disk, blob.size)
    }
  }
}

// `uploader` is a member's id.
pub data File { blob: Text, sha256: Text, uploader: Text, uploaded_at: Moment }

// A file that's to go to another disk, if it still has this blob.
pub data Move { name: Text, blob: Text, to: Text }

pub data Download { at: Moment, name: Text }

// A proposed rearrangement. `before` and `after` are what the downloads that had been recorded cost
// without it and with it.
pub data Plan {
  proposed_at: Moment,
  downloads: Int,
  before: Cost,
  after: Cost,
  moving_millijoules: Int,
  files: Int,
  bytes: Int,
  files_moved: Int = 0,
} where after.millijoules < before.millijoules

pub type State {
  pub disks: store.Table<Text, Disk> = store.Table(),
  pub blobs: store.Table<Text, Blob, store.InMemory, BlobIndexes> = store.Table(),
  pub files: store.Table<Text, File> = store.Table(),
  pub downloads: store.Table<Int, Download> = store.Table(),  // by their number
  pub downloads_recorded: Int = 0,
  pub plans: store.Table<Int, Plan> = store.Table(),  // by their number
  pub latest_plan: Int = 0,
  // the latest plan's waiting moves, by file name
  pub moves: store.Table<Text, Move> = store.Table(),
  pub bytes_to_keep: Int = 0,  // Held files beyond this are passed on from the awake disk.
  pub shelf: Shelf = Shelf {},
}

pub State is store.Tables

pub const database = saved_state.Database<State>.new()

pub const owner_role = 1

pub fn State.disk(self, name: Str) -> Disk {
  @disks.get(name) else panic("a disk is only removed when it's empty")
}

pub fn State.awake_disk(self) -> Text {
  disks = @disks.all().to_list()
  (name, _) = disks.first_where(((_, disk)) => disk.drive is none) else panic("one disk is awake")
  name
}

pub fn State.count_blobs_on(self, disk: Str) -> Int {
  @blobs.count_by(it => it.writing, disk)
    + @blobs.count_by(it => it.holding, disk)
    + @blobs.count_by(it => it.shelved, disk)
    + @blobs.count_by(it => it.unwanted, disk)
}

pub fn State.blob_of(self, file: File) -> Blob {
  @blobs.get(file.blob) else panic("every file has its blob")
}

// Returns true if a file's blob is an upload that's waiting to be passed on.
pub fn State.is_held(self, blob: Blob) -> Bool {
  @disk(blob.disk).drive is none and not blob.is_shelved
}

pub State is saved_state.Stored {
  keeps_members = true

  // Each rule is a function in state_rules.stet. It guards every change, and is also proved.
  fn rules(before: State, after: State, edit tx: Tx) {
    // A new table won't compile until it's listed here. Give it a rule first, if it needs one.
    State {
      disks: _,
      blobs: _,
      files: _,
      downloads: _,
      downloads_recorded: _,
      plans: _,
      latest_plan: _,
      moves: _,
      bytes_to_keep: _,
      shelf: _,
    } = after

    // The disks
    kept_space = tx.keeps_rule(
      "a disk's used space is the size of its blobs",
      used_space_adds_up(before, after),
    )
    proved require kept_space

    kept_wakeups = tx.keeps_rule(
      "a sleeping drive only starts by a wake-up that's counted",
      drives_start_by_wakeups(before, after, tx.now),
    )
    proved require kept_wakeups

    // The blobs
    kept_order = tx.keeps_rule(
      "a blob is written, then used, then unwanted, then gone",
      blobs_go_forward(before, after),
    )
    proved require kept_order

    kept_holding = tx.keeps_rule("a file's blob holds it", files_have_blobs(before, after))
    proved require kept_holding

    kept_needed =
      tx.keeps_rule("a blob is kept while its file needs it", needed_blobs_are_kept(before, after))
    proved require kept_needed

    // The files
    kept_renames = tx.keeps_rule(
      "a renamed file has just its new name, and keeps its record and its place",
      renames_are_whole(before, after),
    )
    proved require kept_renames

    kept_uploader = tx.keeps_rule(
      "only its uploader or the owner replaces or deletes a file",
      only_uploader_or_owner_changes(before, after, tx),
    )
    proved require kept_uploader

    // The plans and their moves
    kept_saving = tx.keeps_rule(
      "a plan saves more than its copying takes, and its figures stay",
      plans_save_energy(before, after),
    )
    proved require kept_saving

    kept_new_moves =
      tx.keeps_rule("moves only come with a new plan", moves_come_with_plan(before, after))
    proved require kept_new_moves

    kept_moving = tx.keeps_rule(
      "a file moves whole, and only leaves a sleeping disk or the shelf as planned",
      files_move_as_planned(before, after, tx),
    )
    proved require kept_moving

    // The shelf
    kept_shelf_space = tx.keeps_rule(
      "the shelf's used space is the size of its blobs",
      shelf_space_adds_up(before, after),
    )
    proved require kept_shelf_space

    kept_shelving = tx.keeps_rule(
      "a file is only shelved on the awake disk, as planned or in its old version's place",
      files_are_shelved_as_planned(before, after),
    )
    proved require kept_shelving

    kept_staying = tx.keeps_rule(
      "a file's blob stays shelved, unless the shelf is made too small or its disk can sleep",
      blobs_stay_shelved(before, after),
    )
    proved require kept_staying
  }
}
