import server/scenarios
import ./scene { try_login, with_server }

with scenarios

test "the archivist signs in with the password from the settings" {
  with_server(() => {
    expect try_login("archivist", "archivist's password").json_at("is_archivist") == "true"
    expect try_login("archivist", "a wrong password").status() == 401
    expect try_login("stranger", "archivist's password").status() == 401
  })
}
