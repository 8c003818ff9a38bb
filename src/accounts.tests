import sim
import tasks
import server/scenarios { TestClient, anonymous, checkpoint, consistently, move_clock, start }
import server/two_worlds
import ./scene {
  add_series, address_of, choose_password, id_of, invitation, is_refused, mailed_code,
  publish_version, signed_in, try_login, volunteer, with_server,
}

with scenarios

test "the archivist signs in with the password from the settings" {
  with_server(() => {
    expect try_login("archivist", "archivist's password").json_at("is_archivist") == "true"
    expect try_login("archivist", "a wrong password").status() == 401
    expect try_login("stranger", "archivist's password").status() == 401
  })
}

test "only the archivist invites people and sees who they are" {
  with_server(() => {
    archivist = signed_in("archivist")
    ann = volunteer(archivist, "ann")
    expect ann.post("/people", address_of("bob")).status() == 403
    expect anonymous().post("/people", address_of("bob")).status() == 401
    expect ann.get("/people").status() == 403
    expect archivist.post("/people", address_of("ann")).status() == 409
    expect archivist.post("/people", `{"email":"bob"}`).status() == 400

    people = archivist.get("/people")
    expect people.int_at("items.size") == 2
    expect people.text_at("items.1.email") == "ann@example.org"
    expect people.json_at("items.1.is_archivist") == "false"
  })
}

fn ask_for_code(name: Str) {
  expect anonymous().post("/forgot-password", address_of(name)).status() == 202
}

test "a mailed code replaces a forgotten password once, and ends the old sessions" {
  with_server(() => {
    ann = volunteer(signed_in("archivist"), "ann")
    since = checkpoint()
    code = mailed_code("ann", () => ask_for_code("ann"))
    expect since.places_reached(code) == [:mail("ann@example.org")]

    expect choose_password("a guess", "a new password").status() == 403
    expect choose_password(code, "short").status() == 400
    expect choose_password(code, "a new password").status() == 204
    expect choose_password(code, "a thief's password").status() == 403
    expect ann.post("/logout", "").status() == 401
    expect try_login("ann", "ann's password").status() == 401
    expect try_login("ann", "a new password").status() == 200
  })
}

test "the archivist can recover a password too, within the hour" {
  with_server(() => {
    stale = mailed_code("archivist", () => ask_for_code("archivist"))
    move_clock(61m)
    expect choose_password(stale, "a new password").status() == 403
    fresh = mailed_code("archivist", () => ask_for_code("archivist"))
    expect choose_password(fresh, "a new password").status() == 204
  })
}

test "a stranger who asks for a code gets the same reply, and no mail" {
  with_server(() => {
    since = checkpoint()
    ask_for_code("stranger")
    _ = mailed_code("archivist", () => ask_for_code("archivist"))
    expect consistently(10s, () => since.outgoing_calls("MAIL").size == 1)
  })
}

test "a disabled volunteer is shut out until they're enabled" {
  with_server(() => {
    archivist = signed_in("archivist")
    ann = volunteer(archivist, "ann")
    id = id_of(archivist, "ann")
    expect ann.post("/people/{id}/disable", "").status() == 403
    expect archivist.post("/people/{id}/disable", "").status() == 204
    expect ann.post("/logout", "").status() == 401
    expect try_login("ann", "ann's password").status() == 403

    expect archivist.post("/people/{id}/enable", "").status() == 204
    again = signed_in("ann")
    expect again.post("/logout", "").status() == 204
    expect again.post("/logout", "").status() == 401
  })
}

test "an invitation lets nobody in until it's used, and ends when it's replaced or a week old" {
  with_server(() => {
    archivist = signed_in("archivist")
    replaced = invitation(archivist, "ann")
    expect try_login("ann", "ann's password").status() == 401
    current = invitation(archivist, "ann")
    late = invitation(archivist, "bob")
    expect choose_password(replaced, "ann's password").status() == 403

    move_clock(167h)
    expect choose_password(current, "ann's password").status() == 204
    expect try_login("ann", "ann's password").json_at("is_archivist") == "false"
    move_clock(2h)
    expect choose_password(late, "bob's password").status() == 403
    expect try_login("bob", "bob's password").status() == 401
  })
}

test "asking for a code renews an invitation for a week, unless it has already run out" {
  with_server(() => {
    archivist = signed_in("archivist")
    first = invitation(archivist, "ann")
    _ = invitation(archivist, "bob")
    move_clock(144h)
    renewed = mailed_code("ann", () => ask_for_code("ann"))
    expect choose_password(first, "ann's password").status() == 403

    move_clock(144h)
    expect choose_password(renewed, "ann's password").status() == 204
    since = checkpoint()
    ask_for_code("bob")
    expect consistently(10s, () => since.outgoing_calls("MAIL").is_empty())
  })
}

test "a code changes only its own mailbox's password, and asking for one locks nobody out" {
  with_server(() => {
    archivist = signed_in("archivist")
    (_, bob) = (volunteer(archivist, "ann"), volunteer(archivist, "bob"))
    code = mailed_code("ann", () => ask_for_code("ann"))
    _ = mailed_code("bob", () => ask_for_code("bob"))
    expect choose_password(code, "a new password").status() == 204

    for name in ["bob", "archivist"] {
      expect try_login(name, "a new password").status() == 401
      expect try_login(name, "{name}'s password").status() == 200
    }

    expect bob.get("/series").status() == 200
  })
}

test "nobody is mailed a second code within ten minutes of an unused one" {
  with_server(() => {
    _ = mailed_code("archivist", () => ask_for_code("archivist"))
    since = checkpoint()
    move_clock(9m)
    ask_for_code("archivist")
    expect consistently(10s, () => since.outgoing_calls("MAIL").is_empty())
    move_clock(1m)
    _ = mailed_code("archivist", () => ask_for_code("archivist"))
  })
}

test "a disabled volunteer can't get back in with a code" {
  with_server(() => {
    archivist = signed_in("archivist")
    _ = volunteer(archivist, "ann")
    code = mailed_code("ann", () => ask_for_code("ann"))
    id = id_of(archivist, "ann")
    expect archivist.post("/people/{id}/disable", "").status() == 204
    expect choose_password(code, "a new password").status() == 403

    move_clock(11m)
    since = checkpoint()
    ask_for_code("ann")
    expect consistently(10s, () => since.outgoing_calls("MAIL").is_empty())
  })
}

test "when a code is used twice at once, only one password is set" (_order: sim.Seed) {
  set_time_limit(5m)
  with_server(() => {
    code = mailed_code("archivist", () => ask_for_code("archivist"))
    passwords = ["the first password", "the second password"]
    replies = simulate(only: [], () => tasks.map_index(2, i => choose_password(code, passwords[i])))
    expect replies.map(reply => reply.status()).sorted() == [204, 403]
    for i, reply in replies {
      expect try_login("archivist", passwords[i]).status()
        == if reply.status() == 204 { 200 } else { 401 }
    }
  })
}

test "only the archivist can tell whether an address has been invited" {
  set_time_limit(5m)
  two_worlds.run(with_server, worlds => {
    archivist = signed_in("archivist")
    bob = volunteer(archivist, "bob")
    _ = worlds.secretly(
      owner: archivist,
      outsiders: [bob, anonymous()],
      () => archivist.post("/people", address_of("ann")),
    )
    _ = anonymous().post("/forgot-password", address_of("ann"))
    _ = try_login("ann", "a wrong password")
    for outsider in [bob, anonymous()] {
      _ = publish_version(outsider, 1, "ann@example.org")
      _ = outsider.post("/boxes/1/send-back", "")
    }
  })
}

test "a promoted volunteer keeps their password and their claims, and has the new rights at once" {
  with_server(() => {
    archivist = signed_in("archivist")
    ann = volunteer(archivist, "ann")
    add_series(archivist, boxes: 1)
    claimed = ann.post("/boxes/1/claim", "").body
    id = id_of(archivist, "ann")
    expect ann.post("/people/{id}/promote", "").status() == 403
    expect anonymous().post("/people/{id}/promote", "").status() == 401

    expect archivist.post("/people/{id}/promote", "").status() == 204
    people = ann.get("/people")
    expect people.json_at("items.1.is_archivist") == "true"
    for again in [id, id_of(archivist, "archivist")] {
      expect archivist.post("/people/{again}/promote", "").status() == 204
    }

    expect archivist.get("/people").body == people.body
    expect ann.get("/boxes/1").body == claimed
    expect signed_in("ann").post("/series", `{"title":"Farm papers"}`).status() == 201
  })
}

test "nobody is promoted who's disabled, only invited or unknown" {
  with_server(() => {
    archivist = signed_in("archivist")
    _ = (volunteer(archivist, "bob"), invitation(archivist, "cy"))
    expect archivist.post("/people/{id_of(archivist, "bob")}/disable", "").status() == 204
    people = archivist.get("/people").body
    for name in ["bob", "cy"] {
      expect archivist.post("/people/{id_of(archivist, name)}/promote", "").status() == 409
    }

    expect archivist.post("/people/nobody/promote", "").status() == 404
    expect archivist.get("/people").body == people
  })
}

test "two promotions at once both succeed, and so does what the volunteer was doing" (
  _order: sim.Seed,
) {
  set_time_limit(5m)
  with_server(() => {
    archivist = signed_in("archivist")
    ann = volunteer(archivist, "ann")
    add_series(archivist, boxes: 1)
    id = id_of(archivist, "ann")
    statuses = simulate(
      only: [],
      () => tasks.all(
        () => archivist.post("/people/{id}/promote", "").status(),
        () => archivist.post("/people/{id}/promote", "").status(),
        () => ann.post("/boxes/1/claim", "").status(),
      ),
    )

    expect statuses == (204, 204, 200)
    expect ann.get("/people").status() == 200
  })
}

fn promoted(archivist: TestClient, name: Str) -> TestClient {
  client = volunteer(archivist, name)
  expect archivist.post("/people/{id_of(archivist, name)}/promote", "").status() == 204
  client
}

test "a disabled archivist is shut out until they're enabled, though they're in the settings" {
  with_server(() => {
    archivist = signed_in("archivist")
    ann = promoted(archivist, "ann")
    id = id_of(ann, "archivist")
    code = mailed_code("archivist", () => ask_for_code("archivist"))
    expect ann.post("/people/{id}/disable", "").status() == 204

    for _ in 0..2 {
      expect archivist.post("/people/{id}/enable", "").status() == 401
      expect try_login("archivist", "archivist's password").status() == 403
      expect choose_password(code, "a new password").status() == 403
      start([])
    }

    move_clock(11m)
    since = checkpoint()
    ask_for_code("archivist")
    expect consistently(10s, () => since.outgoing_calls("MAIL").is_empty())
    expect ann.post("/people/{id}/promote", "").status() == 409
    expect ann.post("/people", address_of("archivist")).status() == 409
    expect ann.post("/people/{id_of(ann, "ann")}/disable", "").status() == 403

    expect ann.post("/people/{id}/enable", "").status() == 204
    expect archivist.get("/people").status() == 401
    expect choose_password(code, "a new password").status() == 403
    expect signed_in("archivist").get("/people").status() == 200
  })
}

test "a disabled volunteer's box stays claimed until the archivist releases it" {
  with_server(() => {
    archivist = signed_in("archivist")
    (ann, bob) = (volunteer(archivist, "ann"), volunteer(archivist, "bob"))
    add_series(archivist, boxes: 1)
    expect ann.post("/boxes/1/claim", "").status() == 200
    id = id_of(archivist, "ann")
    expect archivist.post("/people/{id}/disable", "").status() == 204

    box = archivist.get("/boxes/1")
    expect box.text_at("status") == "claimed" and box.text_at("claimant") == id
    expect is_refused(bob.post("/boxes/1/claim", ""), "not_available")
    expect archivist.post("/boxes/1/release", "").status() == 200
    expect bob.post("/boxes/1/claim", "").status() == 200
  })
}

test "disabling an archivist doesn't undo their invitations or promotions" {
  with_server(() => {
    archivist = signed_in("archivist")
    (bob, cy) = (promoted(archivist, "bob"), volunteer(archivist, "cy"))
    expect bob.post("/people/{id_of(bob, "cy")}/promote", "").status() == 204
    code = invitation(bob, "dee")
    expect archivist.post("/people/{id_of(archivist, "bob")}/disable", "").status() == 204

    expect choose_password(code, "dee's password").status() == 204
    expect cy.get("/people").status() == 200
  })
}

test "nobody disables or enables themselves, and a volunteer can't tell whether an id is in use" {
  with_server(() => {
    archivist = signed_in("archivist")
    ann = volunteer(archivist, "ann")
    id = id_of(archivist, "archivist")
    for verb in ["disable", "enable"] {
      expect archivist.post("/people/{id}/{verb}", "").status() == 403
      expect archivist.post("/people/nobody/{verb}", "").status() == 404
    }

    for verb in ["disable", "enable", "promote"] {
      for other in [id, "nobody"] {
        expect ann.post("/people/{other}/{verb}", "").status() == 403
      }
    }
  })
}

test "when the only two archivists disable each other at once, one of them stays" (
  _order: sim.Seed,
) {
  set_time_limit(5m)
  with_server(() => {
    archivist = signed_in("archivist")
    (names, clients) = (["archivist", "ann"], [archivist, promoted(archivist, "ann")])
    ids = names.map(name => id_of(archivist, name))
    statuses = simulate(
      only: [],
      () => tasks.map_index(2, i => clients[i].post("/people/{ids[1 - i]}/disable", "").status()),
    )

    expect statuses.sorted() == [204, 401]
    for i, name in names {
      expect try_login(name, "{name}'s password").status()
        == if statuses[i] == 204 { 200 } else { 403 }
    }
  })
}

test "a promotion never lets in someone who's being disabled" (_order: sim.Seed) {
  set_time_limit(5m)
  with_server(() => {
    archivist = signed_in("archivist")
    ann = volunteer(archivist, "ann")
    id = id_of(archivist, "ann")
    (promotion, disabling) = simulate(
      only: [],
      () => tasks.all(
        () => archivist.post("/people/{id}/promote", "").status(),
        () => archivist.post("/people/{id}/disable", "").status(),
      ),
    )

    people = archivist.get("/people")
    expect disabling == 204 and people.json_at("items.1.is_disabled") == "true"
    expect (promotion, people.json_at("items.1.is_archivist")[..]) is (204, "true") | (409, "false")
    expect ann.get("/series").status() == 401
  })
}
