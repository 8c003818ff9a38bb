import server/scenarios { anonymous, checkpoint, consistently, move_clock }
import ./scene {
  address_of, choose_password, mailed_code, signed_in, try_login, volunteer, with_server,
}

with scenarios

test "the archivist signs in with the password from the settings" {
  with_server(() => {
    expect try_login("archivist", "archivist's password").json_at("is_archivist") == "true"
    expect try_login("archivist", "a wrong password").status() == 401
    expect try_login("stranger", "archivist's password").status() == 401
  })
}

test "only the archivist invites people and sees who they are" {
  with_server(() => {
    archivist = signed_in("archivist")
    ann = volunteer(archivist, "ann")
    expect ann.post("/people", address_of("bo")).status() == 403
    expect anonymous().post("/people", address_of("bo")).status() == 401
    expect ann.get("/people").status() == 403
    expect archivist.post("/people", address_of("ann")).status() == 409
    expect archivist.post("/people", `{"email":"bo"}`).status() == 400

    people = archivist.get("/people")
    expect people.int_at("items.size") == 2
    expect people.text_at("items.1.email") == "ann@example.org"
    expect people.json_at("items.1.is_archivist") == "false"
  })
}

fn ask_for_code(name: Str) {
  expect anonymous().post("/forgot-password", address_of(name)).status() == 202
}

test "a mailed code replaces a forgotten password once, and ends the old sessions" {
  with_server(() => {
    ann = volunteer(signed_in("archivist"), "ann")
    since = checkpoint()
    code = mailed_code("ann", () => ask_for_code("ann"))
    expect since.places_reached(code) == [:mail("ann@example.org")]

    expect choose_password("a guess", "a new password").status() == 403
    expect choose_password(code, "short").status() == 400
    expect choose_password(code, "a new password").status() == 204
    expect choose_password(code, "a thief's password").status() == 403
    expect ann.post("/logout", "").status() == 401
    expect try_login("ann", "ann's password").status() == 401
    expect try_login("ann", "a new password").status() == 200
  })
}

test "the archivist can recover a password too, within the hour" {
  with_server(() => {
    stale = mailed_code("archivist", () => ask_for_code("archivist"))
    move_clock(61m)
    expect choose_password(stale, "a new password").status() == 403
    fresh = mailed_code("archivist", () => ask_for_code("archivist"))
    expect choose_password(fresh, "a new password").status() == 204
  })
}

test "a stranger who asks for a code gets the same reply, and no mail" {
  with_server(() => {
    since = checkpoint()
    ask_for_code("stranger")
    _ = mailed_code("archivist", () => ask_for_code("archivist"))
    expect consistently(10s, () => since.outgoing_calls("MAIL").size == 1)
  })
}

test "a disabled volunteer is shut out until they're enabled" {
  with_server(() => {
    archivist = signed_in("archivist")
    ann = volunteer(archivist, "ann")
    id = archivist.get("/people").text_at("items.1.id")
    expect ann.post("/people/{id}/disable", "").status() == 403
    expect archivist.post("/people/{id}/disable", "").status() == 204
    expect ann.post("/logout", "").status() == 401
    expect try_login("ann", "ann's password").status() == 403

    expect archivist.post("/people/{id}/enable", "").status() == 204
    again = signed_in("ann")
    expect again.post("/logout", "").status() == 204
    expect again.post("/logout", "").status() == 401
  })
}
