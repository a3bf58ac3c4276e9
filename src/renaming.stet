// Renaming a file. It's one change to the saved state, and touches none of the file's bytes.
import json { Json }
import server/http { Request, Response, SignedIn }
import server/saved_state
import server/verbs { Verbs }
import ./catalog
import ./checks
import ./history
import ./ledger
import ./power
import ./state { database }

pub fn add_routes(edit router: http.Router<Text>) { router.write("POST /rename", rename) }

data Names is Json { from: Text, to: Text }

fn rename(caller: SignedIn<Text>, request: Request, names: Names) -> Response {
  // A rename neither touches a disk nor uses its drive, and may use the store's reserve.
  claim never uses files except [saved_state.Store]
  claim never uses power.Drive.wake
  claim never uses power.Drive.keep_running
  claim before ledger.rename { saved_state.Tx.allow_when_full called }

  checks.check_name(names.to)
  database.write(request, caller, (state, tx) => {
    tx.allow_when_full()

    // A 404 or a 403 comes before a 412.
    _ = checks.check_may_rename(state, tx, names.from, names.to)
    checks.check_version(request, state, names.to)
    ledger.rename(edit state, tx, names.from, names.to)
    history.rename(edit state, names.from, names.to)
    file = state.files.get(names.to) else panic("it was just renamed")
    http.json_of(200, catalog.view(state, tx.members, names.to, file))
  })
}
