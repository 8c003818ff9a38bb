// The accounts of the archivists and the volunteers. Each is named by an email address.
import error
import json { Json }
import server/account
import server/auth
import server/db { Tx }
import server/http { Anyone, MaybeStaff, NoLimit, Request, Response, SignedIn, Staff }
import server/members
import server/members_sql
import server/password_reset
import server/verbs { Verbs }
import ./code_mail
import ./shelf { User }

// The library knows a role by its number, and a volunteer's is 0.
pub const archivist_role = 1

const accounts = members_sql.Accounts { options: members.Options { names: :confirmed_emails } }

pub fn add_routes(edit router: http.Router<Text>) {
  router.with(members.slow, group => {
    group.write("POST /login", log_in)
    group.write("POST /password", set_password)
  })

  router.write("POST /logout", log_out)
  router.write("POST /forgot-password", forgot_password)
  router.read("GET /people", list_people)
  router.change("POST /people", invite)
  router.change("POST /people/:id/disable", disable)
  router.change("POST /people/:id/enable", enable)
  router.change_after("POST /people/:id/promote", find_candidate, promote)
  router.background(() => code_mail.send_codes(accounts))
}

pub fn identify(request: http.SignInRequest) -> auth.SignIn<Text> {
  members_sql.identify_caller(request, accounts)
}

pub fn user_of(signed_in: MaybeStaff<Text>) -> User {
  User { id: signed_in.caller.id, is_archivist: signed_in.staff is not none }
}

// Each address is added only once, so a restart doesn't undo a change of password.
pub fn add_archivist() {
  members.add_admin_from_env("ARCHIVIST_EMAIL", "ARCHIVIST_PASSWORD", accounts, archivist_role)
}

data Person is Json {
  id: Text,
  email: Text,
  is_archivist: Bool,
  is_invited: Bool,
  is_disabled: Bool,
}

fn Person.of(member: members.Member) -> Person {
  Person {
    id: member.id,
    email: member.name,
    is_archivist: member.role >= archivist_role,
    is_invited: member.invited,
    is_disabled: member.disabled,
  }
}

data Credentials is Json { email: Text, password: account.Password }

// The library adds the session's token to the reply, and slows down anyone who guesses.
fn log_in(_: Anyone<NoLimit>, request: Request, given: Credentials) -> Response {
  members.log_in(request, members.Login(given.email, given.password), accounts, (_, member) => {
    http.json(200, json.encode(Person.of(member)))
  })
}

fn log_out(caller: SignedIn<Text>, request: Request) -> Response {
  members.log_out(request, caller, accounts)
}

data Address is Json { email: Text }

// The reply is the same for any address, so it doesn't tell a stranger who volunteers here.
fn forgot_password(_: Anyone<NoLimit>, request: Request, given: Address) -> Response {
  password_reset.request_code(request, given.email, accounts)
  http.empty(202)
}

data NewPassword is Json { code: Text, password: account.Password }

// The code is from an invitation or from `forgot_password`.
fn set_password(_: Anyone<NoLimit>, request: Request, given: NewPassword) -> Response {
  password_reset.finish(request, given.code, given.password, accounts, (_, _) => http.empty(204))
}

data People is Json { items: List<Person> }

fn list_people(_: Staff<Text>) -> People {
  People { items: members_sql.list().items.map(member => Person.of(member)) }
}

// A transaction can't read an account, so call this before one.
pub fn disabled_ids() -> List<Text> {
  members_sql.list().items.filter(member => member.disabled).map(member => copy member.id)
}

// Inviting someone again before they've chosen a password replaces their code.
fn invite(archivist: Staff<Text>, edit tx: Tx, given: Address) -> Response {
  member = password_reset.invite(edit tx, given.email, members.as_staff(archivist), accounts)
  http.json(201, json.encode(Person.of(member)))
}

// This always leaves an archivist, namely the caller. The library saves a change only if its caller
// is still enabled, so if two disable each other at once, one of them gets 401.
fn disable(archivist: Staff<Text>, edit tx: Tx, id: Str) {
  members.disable(edit tx, id, permission_over(archivist, id), accounts)
}

fn enable(archivist: Staff<Text>, edit tx: Tx, id: Str) {
  members.enable(edit tx, id, permission_over(archivist, id), accounts)
}

// A transaction can't read an account, so this comes first. Someone who's disabled between this and
// `promote` ends up as they would have if the promotion had been a moment earlier.
fn find_candidate(_: Staff<Text>, take _key: http.CallKey, id: Str) -> members.Member {
  member = error.found(members_sql.get(id))
  if member.disabled or member.invited {
    fail error.conflict("They have to be enabled, and to have set a password.", code: "not_active")
  }

  member
}

// The library reads a caller's role at each request, so this applies from their next.
fn promote(archivist: Staff<Text>, edit tx: Tx, member: members.Member) {
  if member.role >= archivist_role { return }
  members.set_role(
    edit tx,
    member.id,
    archivist_role,
    permission_over(archivist, member.id),
    accounts,
  )
}

// An archivist may change any account but their own. The library's `as_staff` stops at volunteers.
fn permission_over(archivist: Staff<Text>, id: Str) -> members.Permission {
  if id == archivist.id {
    fail error.forbidden("Only another archivist may do that.", code: "outranked")
  }

  members.allowed_by_app()
}
