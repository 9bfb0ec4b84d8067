// The club's members. The superintendent adds them, so a stranger can't sign up.
import error
import json { Json }
import server/account { Password }
import server/http { Anyone, Created, NoLimit, Reply, Request, Response, SignedIn }
import server/members { Member }
import server/saved_state { Tx }
import server/verbs { Verbs }
import ./access { Role, Superintendent }
import ./state { database }
import ./trains

pub fn add_routes(edit router: http.Router<Text>) {
  router.write("POST /logout", log_out)
  router.read("GET /members", list)
  router.write("PUT /members/:member/role", set_role)
  router.write("DELETE /members/:member", remove)

  // These hash a password, so they get a longer time limit.
  router.with(members.slow, group => {
    group.write("POST /login", log_in)
    group.write("PUT /me/password", change_password)
    group.write("POST /members", add)
    group.write("PUT /members/:member/password", reset_password)
  })
}

// A name that looks like an email address needs no confirming, since the superintendent chose it.
pub fn find(tx: Tx, name: Str) -> Member? { tx.members.any_by_name(name) }

data MemberView is Json { name: Text, role: Role }

fn view(member: Member) -> MemberView {
  MemberView { name: member.name, role: Role.of_rank(member.role) }
}

// server/members limits guessing itself, and adds the token to the response.
fn log_in(_: Anyone<NoLimit>, request: Request) -> Response {
  login = members.login_in(request, "name")
  members.log_in(request, login, database, (_, member) => http.json_of(200, view(member)))
}

fn log_out(caller: SignedIn<Text>, request: Request) -> Response {
  members.log_out(request, caller, database)
}

data PasswordChange is Json { old_password: Password, password: Password }

fn change_password(caller: SignedIn<Text>, request: Request, form: PasswordChange) -> Response {
  members.new_password(request, caller, form.old_password, form.password, database, (_, member) => {
    http.json_of(200, view(member))
  })
}

data MemberList is Json { members: List<MemberView> }

fn list(_: SignedIn<Text>) -> MemberList {
  everyone = database.members().list().items.map(member => view(member))
  MemberList { members: everyone.sorted_by(member => member.name[..]) }
}

data MemberForm is Json { name: Text, password: Text, role: Role }

fn add(by: Superintendent, request: Request, form: MemberForm) -> Response {
  hash = members.hash_password(form.password, database)
  database.write(request, by.caller, (_, tx) => {
    member = members.add_account(edit tx, form.name, hash, database)
    members.set_role(edit tx, member.id, form.role.rank, access.to_manage(tx, member.id), database)
    Created(MemberView { name: member.name, role: form.role }).respond()
  })
}

data RoleForm is Json { role: Role }

fn set_role(by: Superintendent, request: Request, member: Str, form: RoleForm) -> Response {
  database.write(request, by.caller, (_, tx) => {
    id = error.found(find(tx, member)).id
    members.set_role(edit tx, id, form.role.rank, access.to_manage(tx, id), database)
    http.empty(204)
  })
}

data PasswordForm is Json { password: Text }

fn reset_password(
  by: Superintendent,
  request: Request,
  member: Str,
  form: PasswordForm,
) -> Response {
  hash = members.hash_password(form.password, database)
  database.write(request, by.caller, (_, tx) => {
    id = error.found(find(tx, member)).id
    members.set_password(edit tx, id, hash, access.to_manage(tx, id), database)
    http.empty(204)
  })
}

fn remove(by: Superintendent, request: Request, member: Str) -> Response {
  database.write(request, by.caller, (state, tx) => {
    id = error.found(find(tx, member)).id
    members.remove_account(edit tx, id, access.to_manage(tx, id), database)
    trains.drop_from_crews(edit state, id)
    http.empty(204)
  })
}
