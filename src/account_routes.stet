// The routes for people's accounts. Nobody joins by themselves: the managing partner invites them.
import error
import json { Json }
import settings
import server/account { Password }
import server/auth
import server/http { Anyone, NoLimit, Request, Response, SignedIn, Staff }
import server/members
import server/password_reset
import server/verbs { Verbs }
import ./paging { Listing, PageWanted }
import ./roles { Role }
import ./state { Admin, database, remove_account, require_role }

pub fn add_routes(edit router: http.Router<Text>) {
  router.read("GET /people", list)
  router.write("POST /people", invite)
  router.write("DELETE /people/:id", remove)
  router.write("POST /logout", log_out)

  // These hash a password, so they get a longer time limit.
  router.with(members.slow, group => {
    group.write("POST /join", join)
    group.write("POST /login", log_in)
    group.write("PUT /password", change_password)
  })
}

data PersonView is Json { id: Text, name: Text, role: Role, has_joined: Bool }

fn PersonView.new(member: members.Member) -> PersonView {
  PersonView {
    id: member.id,
    name: member.name,
    role: Role.of_rank(member.role),
    has_joined: not member.invited,
  }
}

fn list(_: Staff<Text>, wanted: PageWanted) -> Listing<PersonView> {
  page = database.members().list(wanted.from, wanted.limit)
  Listing { items: page.items.map(member => PersonView(member)), next: page.next }
}

data Invitation is Json { name: Text, role: Role }

fn invite(caller: Staff<Text>, request: Request, invitation: Invitation) -> Response {
  require_role(caller.role, :managing_partner)
  database.write(request, caller, (_, tx) => {
    // The library would reuse the account of a namesake who hasn't joined, with all its clients.
    if tx.members.by_name(invitation.name) is not none {
      fail error.conflict("Someone already has that name.", code: "taken")
    }

    (code, permission) = (auth.new_token(), members.as_staff(caller))
    var member = password_reset.invite_by_hand(edit tx, invitation.name, code, permission, database)
    member.role = invitation.role.rank
    members.set_role(edit tx, member.id, member.role, permission, database)
    http.json_of(201, PersonView(member)).with_token("code", code)
  })
}

fn remove(caller: Staff<Text>, request: Request, id: Str) -> Response {
  database.write(request, caller, (state, tx) => {
    state.forget_person(tx, id)
    remove_account(edit tx, id, settings.Given<Admin>.get())
    http.empty(204)
  })
}

data Acceptance is Json { code: Text, password: Password }

// The library limits how often these two are called.
fn join(_: Anyone<NoLimit>, request: Request, acceptance: Acceptance) -> Response {
  password_reset.finish(
    request,
    acceptance.code,
    acceptance.password,
    database,
    (_, _) => http.empty(204),
  )
}

fn log_in(_: Anyone<NoLimit>, request: Request) -> Response {
  members.log_in_by_name(request, database)
}

fn log_out(caller: SignedIn<Text>, request: Request) -> Response {
  members.log_out(request, caller, database)
}

data PasswordChange is Json { old_password: Password, new_password: Password }

fn change_password(caller: SignedIn<Text>, request: Request, change: PasswordChange) -> Response {
  members.new_password(
    request,
    caller,
    change.old_password,
    change.new_password,
    database,
    (_, member) => { http.json_of(200, PersonView(member)) },
  )
}
