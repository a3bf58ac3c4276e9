// These break each rule in `State.rules` on purpose. The routes never do, so nothing else would
// notice if a rule were weakened.
import ./drives
import ./ledger
import ./samples { add_file, empty_home, noon }

// Returns the rule that this edit breaks, or "", in a home where Ann has the file "a" and the blob
// "new" is being written.
fn broken_rule(user_id: Str, make_edit: fn(edit State)) -> Text {
  broken_rule_in(home_with_file_on("ssd"), user_id, make_edit)
}

fn home_with_file_on(disk: Str) -> State {
  var state = empty_home()
  add_file(edit state, "a", disk, 30)
  ledger.reserve(edit state, "new", "left", 30, noon)
  state
}

fn broken_rule_in(before: State, user_id: Str, make_edit: fn(edit State)) -> Text {
  var after = copy before, tx = saved_state.fake_tx(user_id, noon)
  make_edit(edit after)
  saved_state.run_rules(before, after, edit tx)
  if tx.broken_rule is some(rule) { "{rule.text()}" } else { "" }
}

fn set_status(edit state: State, id: Str, status: Status) {
  expect state.blobs.update(id, blob => { blob.status = status })
}

fn remove_a(edit state: State) {
  state.files.remove("a")
  set_status(edit state, "a@ssd", :unwanted)
}

test "a disk's used space is the size of its blobs" {
  uncounted = Blob { disk: "ssd", size: 1, added_at: noon, status: :writing }
  expect broken_rule("", state => state.blobs.put("b", uncounted)).contains("used space")
  expect broken_rule("", state => state.disks.remove("ssd")).contains("used space")
  expect broken_rule("", state => state.disks.remove("right")) == ""
}

test "a sleeping drive only starts by a wake-up that's counted" {
  expect broken_rule("ann", state => drives.wake(edit state, "right", :download, noon)) == ""
  running = Disk { capacity: 1000, drive: Drive { model: samples.model, last_used: noon } }
  expect broken_rule("", state => state.disks.put(each("right", "new"), running))
    .contains("counted")
}

test "a blob only goes forward" {
  expect broken_rule("", state => set_status(edit state, "new", :unwanted)) == ""
  expect broken_rule("", state => set_status(edit state, "a@ssd", :writing)).contains("then gone")
  expect broken_rule("", state => {
    set_status(edit state, "new", :unwanted)
    ledger.release(edit state, "new")
  }).contains("then gone")
}

test "a file can't lose its blob" {
  expect broken_rule("ann", state => set_status(edit state, "a@ssd", :unwanted)).contains("is kept")
  unfinished = File { blob: "new", sha256: "", uploader: "ann", uploaded_at: noon }
  expect broken_rule("ann", state => state.files.put("b", unfinished)).contains("holds it")
}

test "only its uploader or the owner replaces or deletes a file" {
  expect broken_rule("ann", remove_a) == ""
  expect broken_rule(each("bo", ""), remove_a).contains("uploader")
  expect broken_rule("bo", state => {
    expect state.files.update("a", file => { file.sha256 = "other" })
  }).contains("uploader")
}

fn plan_that_saves_400(moving_millijoules: Int) -> Plan {
  Plan {
    proposed_at: noon,
    downloads: 2,
    before: Cost { wakeups: 2, millijoules: 800 },
    after: Cost { wakeups: 1, millijoules: 400 },
    moving_millijoules,
    files: 1,
    bytes: 30,
  }
}

test "a plan saves more than its copying takes, and its figures stay" {
  expect broken_rule("", state => state.plans.put(1, plan_that_saves_400(399))) == ""
  expect broken_rule("", state => state.plans.put(1, plan_that_saves_400(400))).contains("copying")

  var planned = empty_home()
  planned.plans.put(1, plan_that_saves_400(5))
  expect broken_rule_in(planned, "", state => state.plans.put(1, plan_that_saves_400(0)))
    .contains("figures")
}

fn move_of_a(to: Str) -> Move { Move { name: "a", blob: "a@right", to } }

test "moves only come with a new plan" {
  expect broken_rule("", state => state.moves.put("a", move_of_a("left"))).contains("new plan")
  expect broken_rule("", state => {
    state.latest_plan = 1
    state.plans.put(1, plan_that_saves_400(0))
    state.moves.put("a", move_of_a("left"))
  }) == ""
}

fn switch_a(edit state: State, from: Str, to: Str) {
  expect state.files.update("a", file => { file.blob = to })
  set_status(edit state, from, :unwanted)
  set_status(edit state, to, :holds("a"))
}

test "a file moves whole, and only leaves a sleeping disk as planned" {
  var held = home_with_file_on("ssd")
  ledger.reserve(edit held, "short", "left", 29, noon)
  expect broken_rule_in(held, "", state => switch_a(edit state, "a@ssd", "new")) == ""
  expect broken_rule_in(held, "", state => switch_a(edit state, "a@ssd", "short")).contains("whole")

  var settled = home_with_file_on("right")
  planned_disk = each("", "ssd", "left")
  if planned_disk != "" { settled.moves.put("a", move_of_a(planned_disk)) }
  broken = broken_rule_in(settled, "", state => switch_a(edit state, "a@right", "new"))
  expect if planned_disk == "left" { broken == "" } else { broken.contains("as planned") }
}

fn shelve(edit state: State, id: Str) {
  expect state.blobs.update(id, blob => { blob.is_shelved = true })
  state.shelf.used += 30
}

test "the shelf's used space is the size of its blobs" {
  shelved = samples.home_with_shelf([("a", 20)])
  expect broken_rule_in(shelved, "", state => { state.shelf.used = each(19, 21) })
    .contains("shelf's used space")
}

test "a file only leaves the shelf as planned" {
  var shelved = samples.home_with_shelf([("a", 30)])
  ledger.reserve(edit shelved, "new", "left", 30, noon)
  is_planned = each(true, false)
  if is_planned {
    shelved.moves.put("a", Move { name: "a", blob: "a@shelf", to: "left" })
  }

  broken = broken_rule_in(shelved, "", state => {
    expect state.blobs.update("a@shelf", blob => { blob.is_shelved = false })
    state.shelf.used = 0
    switch_a(edit state, "a@shelf", "new")
  })

  expect if is_planned { broken == "" } else { broken.contains("the shelf as planned") }
}

test "a file is only shelved on the awake disk, as planned or in its old version's place" {
  var held = home_with_file_on("ssd")
  held.shelf.capacity = 30
  ledger.reserve(edit held, "second", "ssd", 30, noon)
  expect broken_rule_in(held, "", state => {
    switch_a(edit state, "a@ssd", "second")
    shelve(edit state, "second")
  }).contains("only shelved")

  held.moves.put("a", move_of_a("left"))
  expect broken_rule_in(held, "", state => {
    switch_a(edit state, "a@ssd", "new")
    shelve(edit state, "new")
  }).contains("only shelved")

  var replacing = samples.home_with_shelf([("a", 30)])
  ledger.reserve(edit replacing, "second", "ssd", 30, noon)
  expect broken_rule_in(replacing, "ann", state => {
    ledger.publish(edit state, saved_state.fake_tx("ann", noon), "a", "second", "hash")
  }) == ""
}

test "a file's blob stays shelved, unless the shelf is made too small" {
  capacity = each(19, 20, 30)
  broken = broken_rule_in(samples.home_with_shelf([("a", 20)]), "", state => {
    expect state.blobs.update("a@shelf", blob => { blob.is_shelved = false })
    state.shelf = Shelf { capacity }
  })

  expect if capacity < 20 { broken == "" } else { broken.contains("stays shelved") }
}

test "a renamed file has just its new name, and keeps its record and its place" {
  shelved = samples.home_with_shelf([("a", 20), ("other", 5)])
  to = each("b", "other")
  slip = each("", "hash", "shelf", "old name")
  broken = broken_rule_in(shelved, "ann", state => {
    ledger.rename(edit state, saved_state.fake_tx("ann", noon), "a", to)
    match slip {
      "hash" => expect state.files.update(to, file => { file.sha256 = "other" })
      "shelf" => {
        expect state.blobs.update("a@shelf", blob => { blob.is_shelved = false })
        state.shelf.used -= 20
      }
      "old name" => state.files.put("a", shelved.files.get("a") else panic("it was shelved"))
      else => {}
    }
  })

  expect match slip {
    "" => broken == ""
    "old name" => broken.contains("is kept")
    else => broken.contains("renamed file")
  }
}

test "only its uploader or the owner renames a file, or renames another onto it" {
  var before = home_with_file_on("ssd")
  ledger.publish(edit before, saved_state.fake_tx("bo", noon), "b", "new", "hash")
  (from, to) = each(("a", "c"), ("b", "a"))
  expect broken_rule_in(before, "bo", state => {
    // The ledger is told that Ann asks, and that both files are hers.
    expect state.files.update("b", file => { file.uploader = "ann" })
    ledger.rename(edit state, saved_state.fake_tx("ann", noon), from, to)
    expect state.files.update(if from == "b" { to } else { "b" }, file => { file.uploader = "bo" })
  }).contains("uploader")
}
