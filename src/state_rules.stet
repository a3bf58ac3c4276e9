// The rules that every change has to pass, in the order in which `State.rules` lists them. Each
// compares the state before a change with the state after it, and only reads the rows that changed.
// They have to be `inline`, or the prover can't follow them through a change that has a loop.
part of state

// The disks

inline fn used_space_adds_up(before: State, after: State) -> Bool {
  after.blobs.totals_match(
    before.blobs,
    key: blob => blob.disk,
    amount: blob => blob.size,
    totals: after.disks,
    totals_before: before.disks,
    total: disk => disk.used,
  )
}

inline fn drives_start_by_wakeups(before: State, after: State, at: Moment) -> Bool {
  after.disks.all_changes(before.disks, (_, was, now) => {
    drive = now?.drive else return true
    if not drive.is_running(at) { return true }
    old_drive = was?.drive else return false
    old_drive.is_running(at) or drive.wakeups != old_drive.wakeups
  })
}

// The blobs

inline fn blobs_go_forward(before: State, after: State) -> Bool {
  after.blobs.all_changes(before.blobs, (_, was, now) => is_next_step(was, now))
}

fn is_next_step(was: Blob?, now: Blob?) -> Bool {
  match (was, now) {
    (none, none) => true
    (none, some(blob)) => blob.status is :writing
    (some(blob), none) => blob.status is :unwanted
    (some(first), some(second)) => second
        == Blob { ..first, status: second.status, is_shelved: second.is_shelved }
      and match first.status {
        :writing => true
        :holds(_) => second.status is not :writing
        :unwanted => second.status is :unwanted
      }
  }
}

inline fn files_have_blobs(before: State, after: State) -> Bool {
  after.files.all_changes(before.files, (name, _, now) => {
    file = now else return true
    after.blobs.get(file.blob)?.status == some(:holds(name))
  })
}

// This is the other half of `files_have_blobs`, for a change that edits a blob and not its file.
inline fn needed_blobs_are_kept(before: State, after: State) -> Bool {
  after.blobs.all_changes(before.blobs, (id, was, now) => {
    if was is some(blob) and blob.status is :holds(name) and now?.status != blob.status {
      after.files.get(name)?.blob != some(id)
    } else {
      true
    }
  })
}

// The files

// A rename is a change in which a blob goes from holding one name to holding another.
inline fn renames_are_whole(before: State, after: State) -> Bool {
  after.blobs.all_changes(before.blobs, (id, was, now) => {
    (old_blob, blob) = (was else return true, now else return true)
    (:holds(from), :holds(to)) = (old_blob.status, blob.status) else return true
    if from == to { return true }
    file = before.files.get(from) else return false
    file.blob == id
      and after.files.get(to) == some(file)
      and not after.files.has(from)
      and blob.is_shelved == old_blob.is_shelved
  })
}

inline fn only_uploader_or_owner_changes(before: State, after: State, tx: Tx) -> Bool {
  after.files.all_changes(before.files, (_, was, now) => {
    old_file = was else return true

    // The chores move files, and they act for nobody.
    is_just_moved = now is some(file) and file == File { ..old_file, blob: file.blob }
    is_just_moved or old_file.uploader == tx.user_id or tx.role >= owner_role
  })
}

// The plans and their moves

inline fn plans_save_energy(before: State, after: State) -> Bool {
  after.plans.all_changes(before.plans, (_, was, now) => {
    plan = now else return true
    match was {
      none => i128(plan.after.millijoules) + plan.moving_millijoules < plan.before.millijoules
      some(old_plan) => plan == Plan { ..old_plan, files_moved: plan.files_moved }
    }
  })
}

inline fn moves_come_with_plan(before: State, after: State) -> Bool {
  after.moves.all_changes(before.moves, (_, _, now) => {
    now is none or (after.latest_plan != before.latest_plan and after.plans.has(after.latest_plan))
  })
}

inline fn files_move_as_planned(before: State, after: State, tx: Tx) -> Bool {
  after.files.all_changes(before.files, (name, was, now) => {
    (old_file, file) = (was else return true, now else return true)
    if not is_move(before, tx, name, old_file, file) { return true }
    source = before.blobs.get(old_file.blob) else return false
    target = after.blobs.get(file.blob) else return false

    // A held upload needs no plan to be passed on.
    was_held = before.disks.get(source.disk)?.drive is none and not source.is_shelved
    target.size == source.size and (was_held or before.moves.get(name)?.to == target.disk)
  })
}

// A name also gets another blob when its file is replaced, by an upload or by a file that's renamed
// onto it. Those bring other bytes, of any size and on any disk, so they aren't moves.
fn is_move(before: State, tx: Tx, name: Str, old_file: File, file: File) -> Bool {
  is_upload = file.uploader == tx.user_id and file.uploaded_at == tx.now
  is_renamed_onto = before.blobs.get(file.blob)?.status is some(:holds(from)) and from != name
  file.blob != old_file.blob and not is_upload and not is_renamed_onto
}

// The shelf

inline fn shelf_space_adds_up(before: State, after: State) -> Bool {
  after.blobs.total_change(before.blobs, blob => blob.bytes_on_shelf())
    == i128(after.shelf.used) - i128(before.shelf.used)
}

inline fn files_are_shelved_as_planned(before: State, after: State) -> Bool {
  after.blobs.all_changes(before.blobs, (_, was, now) => {
    blob = now else return true
    if not blob.is_shelved or was?.is_shelved == true { return true }
    :holds(name) = blob.status else return false
    old_file = before.files.get(name) else return false
    has_place =
      before.moves.get(name)?.to == blob.disk or before.blobs.get(old_file.blob)?.is_shelved == true
    has_place and after.disks.get(blob.disk)?.drive is none
  })
}

inline fn blobs_stay_shelved(before: State, after: State) -> Bool {
  after.blobs.all_changes(before.blobs, (_, was, now) => {
    blob = now else return true

    // A blob is unwanted once its file is moved, replaced or deleted, which other rules cover.
    if was?.is_shelved != true or blob.is_shelved or blob.status is :unwanted { return true }
    after.shelf.capacity < before.shelf.used or after.disks.get(blob.disk)?.drive is not none
  })
}
