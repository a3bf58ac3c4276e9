// The family's accounts. The owner's comes from the settings, and the owner adds everyone else.
import error
import json { Json }
import server/account
import server/http { Anyone, Created, NoLimit, Reply, Request, Response, SignedIn, Staff }
import server/members
import server/verbs { Verbs }
import ./state { database, owner_role }

pub fn add_routes(edit router: http.Router<Text>) {
  router.write("POST /logout", log_out)
  router.read("GET /members", list_members)
  router.write("DELETE /members/:id", remove_member)

  // These hash a password, so they get a longer time limit.
  router.with(members.slow, group => {
    group.write("POST /login", log_in)
    group.write("POST /members", add_member)
    group.write("PUT /password", change_password)
  })
}

// server/members limits guesses itself.
fn log_in(_: Anyone<NoLimit>, request: Request) -> Response {
  members.log_in_by_name(request, database)
}

fn log_out(caller: SignedIn<Text>, request: Request) -> Response {
  members.log_out(request, caller, database)
}

data MemberView is Json { id: Text, name: Text, is_owner: Bool }
data MembersView is Json { members: List<MemberView> }

fn view(member: members.Member) -> MemberView {
  MemberView { id: member.id, name: member.name, is_owner: member.role >= owner_role }
}

fn list_members(_: Staff<Text>) -> MembersView {
  MembersView { members: database.members().list().items.map(view) }
}

data NewMember is Json { name: Text, password: Text }

fn add_member(owner: Staff<Text>, request: Request, new: NewMember) -> Response {
  password = members.hash_password(new.password, database)
  database.write(request, owner, (_, tx) => {
    member = members.add_account(edit tx, new.name, password, database)
    Created(view(member.to_member())).respond()
  })
}

// Their files stay, since the family shares them.
fn remove_member(owner: Staff<Text>, request: Request, id: Str) -> Response {
  database.write(request, owner, (_, tx) => {
    member = error.found(tx.members.get(id))
    members.remove_account(edit tx, member.id, members.as_staff(owner), database)
    http.empty(204)
  })
}

data PasswordChange is Json { password: account.Password, new_password: account.Password }

fn change_password(caller: SignedIn<Text>, request: Request, change: PasswordChange) -> Response {
  members.new_password(
    request,
    caller,
    change.password,
    change.new_password,
    database,
    (_, member) => { http.json_of(200, view(member)) },
  )
}
