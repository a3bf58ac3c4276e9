// The stored data, and the rules that every change to it has to pass. It's all kept beside the
// awake disk and in memory, so reading it never touches a sleeping one.
import server/saved_state { Tx }
import server/store
import ./power { Drive }
import ./replay { Cost }

// Up to a petabyte, which a JSON number still holds exactly.
pub type ByteCount = Int where 0 <= it <= 1_000_000_000_000_000

// `used` is the size of all of the disk's blobs, whatever their status. The disk that's always
// awake has no `drive`. `is_marked` says that space has been reserved or freed on it since its
// folder got its marker. A disk that was filled before there were markers may have blobs without
// it.
pub data Disk {
  capacity: ByteCount,
  used: ByteCount = 0,
  drive: Drive? = none,
  is_marked: Bool = false,
} where used <= capacity

pub fn Disk.is_running(self, now: Moment) -> Bool { @drive?.is_running(now) else true }

// The part of the awake disk that's for much-read files. It reserves no space there. `used` is
// the size of the shelved blobs.
pub data Shelf { capacity: ByteCount = 0, used: ByteCount = 0 } where used <= capacity

pub fn Shelf.room(self) -> Int { @capacity - @used }

// One copy of a file's bytes on one disk. Its row is saved before the first byte is written, and
// removed after the last is deleted, so the rows always cover what's really on the disk.
// `is_for_plan` says that it was reserved for one of a plan's moves.
pub data Blob {
  disk: Text,
  size: ByteCount,
  added_at: Moment,
  status: Status,
  is_for_plan: Bool = false,
  is_shelved: Bool = false,
} where not is_shelved or status is :holds(_)

pub fn Blob.file_name(self) -> Text {
  :holds(name) = @status else panic("the caller has found this blob among those that hold a file")
  name
}

pub fn Blob.bytes_on_shelf(self) -> Int {
  if @is_shelved { @size } else { 0 }
}

// A blob only goes forward through these, though it may skip `holds`. A rename changes its `file`.
pub type Status = writing | holds(file: Text) | unwanted

// Each of these finds a disk's blobs that have one status. A shelved one is only in `shelved`.
pub data BlobIndexes {
  writing: store.Index<Text>,
  holding: store.Index<Text>,
  holding_by_age: store.Index<(Text, Moment)>,
  shelved: store.Index<Text>,
  unwanted: store.Index<Text>,
}

pub BlobIndexes is store.Indexes<Text, Blob> {
  fn add_keys(edit self, _id: Text, blob: Blob) {
    match blob.status {
      :writing => @writing.add(blob.disk)
      :holds(_) if blob.is_shelved => @shelved.add(blob.disk)
      :holds(_) => {
        @holding.add_amount(blob.disk, blob.size)
        @holding_by_age.add((blob.disk, blob.added_at))
      }
      :unwanted => @unwanted.add_amount(blob.disk, blob.size)
    }
  }
}

// `uploader` is a member's id.
pub data File { blob: Text, sha256: Text, uploader: Text, uploaded_at: Moment }

// A file that's to go to another disk, if it still has this blob.
pub data Move { name: Text, blob: Text, to: Text }

pub data Download { at: Moment, name: Text }

// A proposed rearrangement. `before` and `after` are what the downloads that had been recorded cost
// without it and with it.
pub data Plan {
  proposed_at: Moment,
  downloads: Int,
  before: Cost,
  after: Cost,
  moving_millijoules: Int,
  files: Int,
  bytes: Int,
  files_moved: Int = 0,
} where after.millijoules < before.millijoules

pub type State {
  pub disks: store.Table<Text, Disk> = store.Table(),
  pub blobs: store.Table<Text, Blob, store.InMemory, BlobIndexes> = store.Table(),
  pub files: store.Table<Text, File> = store.Table(),
  pub downloads: store.Table<Int, Download> = store.Table(),  // by their number
  pub downloads_recorded: Int = 0,
  pub plans: store.Table<Int, Plan> = store.Table(),  // by their number
  pub latest_plan: Int = 0,
  // the latest plan's waiting moves, by file name
  pub moves: store.Table<Text, Move> = store.Table(),
  pub bytes_to_keep: Int = 0,  // Held files beyond this are passed on from the awake disk.
  pub shelf: Shelf = Shelf {},
}

pub State is store.Tables

pub const database = saved_state.Database<State>.new()

pub const owner_role = 1

pub fn State.disk(self, name: Str) -> Disk {
  @disks.get(name) else panic("a disk is only removed when it's empty")
}

pub fn State.awake_disk(self) -> Text {
  disks = @disks.all().to_list()
  (name, _) = disks.first_where(((_, disk)) => disk.drive is none) else panic("one disk is awake")
  name
}

pub fn State.count_blobs_on(self, disk: Str) -> Int {
  @blobs.count_by(it => it.writing, disk)
    + @blobs.count_by(it => it.holding, disk)
    + @blobs.count_by(it => it.shelved, disk)
    + @blobs.count_by(it => it.unwanted, disk)
}

pub fn State.blob_of(self, file: File) -> Blob {
  @blobs.get(file.blob) else panic("every file has its blob")
}

// Returns true if a file's blob is an upload that's waiting to be passed on.
pub fn State.is_held(self, blob: Blob) -> Bool {
  @disk(blob.disk).drive is none and not blob.is_shelved
}

pub State is saved_state.Stored {
  keeps_members = true

  fn rules(before: State, after: State, edit tx: Tx) {
    // A new table won't compile until it's listed here. Give it a rule, or write `name: _`.
    State {
      disks,
      blobs,
      files,
      downloads: _,
      downloads_recorded: _,
      plans,
      latest_plan,
      moves,
      bytes_to_keep: _,
      shelf,
    } = after

    space_adds_up = blobs.totals_match(
      before.blobs,
      key: blob => blob.disk,
      amount: blob => blob.size,
      totals: disks,
      totals_before: before.disks,
      total: disk => disk.used,
    )
    kept_space_adds_up =
      tx.keeps_rule("a disk's used space is the size of its blobs", space_adds_up)
    proved require kept_space_adds_up

    shelf_adds_up = blobs.total_change(before.blobs, blob => blob.bytes_on_shelf())
      == i128(shelf.used) - i128(before.shelf.used)
    kept_shelf_adds_up =
      tx.keeps_rule("the shelf's used space is the size of its blobs", shelf_adds_up)
    proved require kept_shelf_adds_up

    starts_by_wakeup = disks.all_changes(before.disks, (_, was, now) => {
      drive = now?.drive else return true
      if not drive.is_running(tx.now) { return true }
      old_drive = was?.drive else return false
      old_drive.is_running(tx.now) or drive.wakeups != old_drive.wakeups
    })

    kept_starts_by_wakeup =
      tx.keeps_rule("a sleeping drive only starts by a wake-up that's counted", starts_by_wakeup)
    proved require kept_starts_by_wakeup

    blobs_go_forward = blobs.all_changes(before.blobs, (_, was, now) => is_next_step(was, now))
    kept_blobs_go_forward =
      tx.keeps_rule("a blob is written, then used, then unwanted, then gone", blobs_go_forward)
    proved require kept_blobs_go_forward

    has_blob = files.all_changes(before.files, (name, _, now) => {
      file = now else return true
      blobs.get(file.blob)?.status == some(:holds(name))
    })

    kept_has_blob = tx.keeps_rule("a file's blob holds it", has_blob)
    proved require kept_has_blob

    keeps_blob = blobs.all_changes(before.blobs, (id, was, now) => {
      if was is some(blob) and blob.status is :holds(name) and now?.status != blob.status {
        files.get(name)?.blob != some(id)
      } else {
        true
      }
    })

    kept_keeps_blob = tx.keeps_rule("a blob is kept while its file needs it", keeps_blob)
    proved require kept_keeps_blob

    renamed_whole = blobs.all_changes(before.blobs, (id, was, now) => {
      (old_blob, blob) = (was else return true, now else return true)
      (:holds(from), :holds(to)) = (old_blob.status, blob.status) else return true
      if from == to { return true }
      file = before.files.get(from) else return false
      file.blob == id
        and files.get(to) == some(file)
        and not files.has(from)
        and blob.is_shelved == old_blob.is_shelved
    })

    kept_renamed_whole = tx.keeps_rule(
      "a renamed file has just its new name, and keeps its record and its place",
      renamed_whole,
    )
    proved require kept_renamed_whole

    by_uploader = files.all_changes(before.files, (_, was, now) => {
      old_file = was else return true
      is_just_moved = now is some(file) and file == File { ..old_file, blob: file.blob }
      is_just_moved or old_file.uploader == tx.user_id or tx.role >= owner_role
    })

    kept_by_uploader =
      tx.keeps_rule("only its uploader or the owner replaces or deletes a file", by_uploader)
    proved require kept_by_uploader

    plans_save = plans.all_changes(before.plans, (_, was, now) => {
      plan = now else return true
      match was {
        none => i128(plan.after.millijoules) + plan.moving_millijoules < plan.before.millijoules
        some(old_plan) => plan == Plan { ..old_plan, files_moved: plan.files_moved }
      }
    })

    kept_plans_save =
      tx.keeps_rule("a plan saves more than its copying takes, and its figures stay", plans_save)
    proved require kept_plans_save

    moves_have_plan = moves.all_changes(before.moves, (_, _, now) => {
      now is none or (latest_plan != before.latest_plan and plans.has(latest_plan))
    })

    kept_moves_have_plan = tx.keeps_rule("moves only come with a new plan", moves_have_plan)
    proved require kept_moves_have_plan

    moved_as_planned = files.all_changes(before.files, (name, was, now) => {
      old_file = was else return true
      file = now else return true
      is_upload = file.uploader == tx.user_id and file.uploaded_at == tx.now
      is_renamed_onto = before.blobs.get(file.blob)?.status is some(:holds(from)) and from != name
      if is_upload or is_renamed_onto or file.blob == old_file.blob { return true }
      source = before.blobs.get(old_file.blob) else return false
      target = blobs.get(file.blob) else return false
      was_held = before.disks.get(source.disk)?.drive is none and not source.is_shelved
      target.size == source.size and (was_held or before.moves.get(name)?.to == target.disk)
    })

    kept_moved_as_planned = tx.keeps_rule(
      "a file moves whole, and only leaves a sleeping disk or the shelf as planned",
      moved_as_planned,
    )
    proved require kept_moved_as_planned

    shelved_as_planned = blobs.all_changes(before.blobs, (_, was, now) => {
      blob = now else return true
      if not blob.is_shelved or was?.is_shelved == true { return true }
      :holds(name) = blob.status else return false
      old_file = before.files.get(name) else return false
      has_place = before.moves.get(name)?.to == blob.disk
        or before.blobs.get(old_file.blob)?.is_shelved == true
      has_place and disks.get(blob.disk)?.drive is none
    })

    kept_shelved_as_planned = tx.keeps_rule(
      "a file is only shelved on the awake disk, as planned or in its old version's place",
      shelved_as_planned,
    )
    proved require kept_shelved_as_planned

    stays_shelved = blobs.all_changes(before.blobs, (_, was, now) => {
      blob = now else return true
      if was?.is_shelved != true or blob.is_shelved or blob.status is :unwanted { return true }
      shelf.capacity < before.shelf.used or disks.get(blob.disk)?.drive is not none
    })

    kept_stays_shelved = tx.keeps_rule(
      "a file's blob stays shelved, unless the shelf is made too small or its disk can sleep",
      stays_shelved,
    )
    proved require kept_stays_shelved
  }
}

fn is_next_step(was: Blob?, now: Blob?) -> Bool {
  match (was, now) {
    (none, none) => true
    (none, some(blob)) => blob.status is :writing
    (some(blob), none) => blob.status is :unwanted
    (some(first), some(second)) => second
        == Blob { ..first, status: second.status, is_shelved: second.is_shelved }
      and match first.status {
        :writing => true
        :holds(_) => second.status is not :writing
        :unwanted => second.status is :unwanted
      }
  }
}
