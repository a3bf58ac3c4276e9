// Listing and describing files, from the saved state alone.
import error
import json { Json }
import server/http { Request, SignedIn }
import server/members { Members }
import server/saved_state
import server/verbs { Verbs }
import ./state { File, State, database }

pub fn add_routes(edit router: http.Router<Text>) {
  router.read("GET /files", list)
  router.read("GET /info/*", describe)
}

// `uploader` is null if they're no longer a member.
pub data FileView {
  name: Text,
  size: Int,
  sha256: Text,
  disk: Text,
  shelved: Bool,
  uploader: Text?,
  uploaded_at: Moment,
}

pub FileView is Json { writes_null = true }

pub fn view(state: State, family: Members, name: Str, file: File) -> FileView {
  blob = state.blob_of(file)
  FileView {
    name,
    size: blob.size,
    sha256: file.sha256,
    disk: blob.disk,
    shelved: blob.is_shelved,
    uploader: family.get(file.uploader)?.name,
    uploaded_at: file.uploaded_at,
  }
}

pub type PageSize = Int where 1 <= it <= 1000
data Wanted is http.Query { prefix: Text = "", from: Text = "", limit: PageSize = 100 }

data FilesView { files: List<FileView>, next: Text? }
FilesView is Json { writes_null = true }

// Each of these says which ports it may use, so neither can open a file or save a change.
fn list(_: SignedIn<Text>, request: Request, wanted: Wanted) -> FilesView
    uses tasks, saved_state.Store.state, saved_state.Store.members {
  family = database.members()
  database.read(request, state => {
    rows = state.files.all().with_prefix(wanted.prefix)
    page = rows.page(wanted.from, wanted.limit, (name, file) => view(state, family, name, file))
    FilesView { files: page.items, next: page.next }
  })
}

fn describe(_: SignedIn<Text>, request: Request, name: http.Rest) -> FileView
    uses tasks, saved_state.Store.state, saved_state.Store.members {
  family = database.members()
  database.read(request, state => {
    view(state, family, name.text, error.found(state.files.get(name.text)))
  })
}
