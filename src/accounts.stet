// The accounts of the archivist and the volunteers. Each is named by an email address.
import json { Json }
import server/account
import server/auth
import server/http { Anyone, NoLimit, Request, Response }
import server/members
import server/members_sql
import server/verbs { Verbs }

// The library knows a role by its number, and a volunteer's is 0.
pub const archivist_role = 1

const accounts = members_sql.Accounts { options: members.Options { names: :confirmed_emails } }

pub fn add_routes(edit router: http.Router<Text>) {
  router.with(members.slow, group => { group.write("POST /login", log_in) })
}

pub fn identify(request: http.SignInRequest) -> auth.SignIn<Text> {
  members_sql.identify_caller(request, accounts)
}

// Each address is added only once, so a restart doesn't undo a change of password.
pub fn add_archivist() {
  members.add_admin_from_env("ARCHIVIST_EMAIL", "ARCHIVIST_PASSWORD", accounts, archivist_role)
}

data Person is Json {
  id: Text,
  email: Text,
  is_archivist: Bool,
  is_invited: Bool,
  is_disabled: Bool,
}

fn Person.of(member: members.Member) -> Person {
  Person {
    id: member.id,
    email: member.name,
    is_archivist: member.role >= archivist_role,
    is_invited: member.invited,
    is_disabled: member.disabled,
  }
}

data Credentials is Json { email: Text, password: account.Password }

// The library adds the session's token to the reply, and slows down anyone who guesses.
fn log_in(_: Anyone<NoLimit>, request: Request, given: Credentials) -> Response {
  members.log_in(request, members.Login(given.email, given.password), accounts, (_, member) => {
    http.json(200, json.encode(Person.of(member)))
  })
}
