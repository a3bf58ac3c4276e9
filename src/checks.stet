// What an upload, a deletion and a rename are each refused for: a bad name, someone else's file, or
// a condition that isn't met.
import error
import server/http { Request }
import server/saved_state { Tx }
import ./state { File, State, owner_role }

const max_name_bytes = 1024

// A name is only a key in the catalog, and never a path on a disk. But a client may use it as one.
fn is_file_name(name: Str) -> Bool {
  name.size <= max_name_bytes
    and name.bytes.all(byte => byte >= ' ' and byte != 0x7f and byte != '\\')
    and name.split('/').all(part => part != "")
    // The library refuses a URL with `.` or `..` as a part, and it also ends a part at a `;`.
    and name.split_in(ascii_set("/;")).all(part => part != "." and part != "..")
}

pub fn check_name(name: Str) {
  error.check(is_file_name(name), "that isn't a valid file name", code: "bad_name")
}

pub fn check_may_change(state: State, name: Str, member: Str, role: Int) {
  if state.files.get(name) is some(file) and file.uploader != member and role < owner_role {
    fail error.forbidden("only its uploader or the owner can change a file", code: "not_yours")
  }
}

// Returns the file that's to be renamed.
pub fn check_may_rename(state: State, tx: Tx, from: Str, to: Str) -> File {
  file = error.found(state.files.get(from))
  for name in [from, to] { check_may_change(state, name, tx.user_id, tx.role) }
  file
}

// With If-Match or If-None-Match, a client makes sure that it doesn't undo someone else's upload.
pub fn check_version(request: Request, state: State, name: Str) {
  current = state.files.get(name).map(file => http.Version { tag: file.sha256 })
  if request.check_preconditions(current) is :precondition_failed {
    fail error.new(412, "the file isn't the version that you expected", code: "changed")
  }
}
