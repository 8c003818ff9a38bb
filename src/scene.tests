// Helpers for the tests that run the real server beside an empty database.
import csv
import json
import sql
import server/db { Schema }
import server/scenarios {
  Reply, TestClient, anonymous, as_user, becomes_true, checkpoint, last_as_reply,
}
import server/test_db
import ./database
import ./main

pub fn with_server(scene: fn()) { with_server_on(database.Migrations.steps, [], scene) }

// The server starts on a database that has run these migrations, and then these statements.
pub fn with_server_on(migrations: [db.Step], inserts: [Sql], scene: fn()) {
  settings: [Str] = [
    "ARCHIVIST_EMAIL=archivist@example.org",
    "ARCHIVIST_PASSWORD=archivist's password",
    "SMTP={scenarios.mail_relay_address("smtp")}",
    "MAIL_FROM=log@example.org",
  ]
  test_db.run(main.main, migrations, settings: settings, inserts: inserts, scene)
}

pub fn try_login(name: Str, password: Str) -> Reply {
  anonymous().post(
    "/login",
    json.object().put("email", "{name}@example.org").put("password", password).finish(),
  )
}

pub fn signed_in(name: Str) -> TestClient {
  as_user(name).with_login(try_login(name, "{name}'s password"))
}

pub fn address_of(name: Str) -> Text { json.object().put("email", "{name}@example.org").finish() }

// Returns the code in the mail that `ask` causes to be sent to this person.
pub fn mailed_code(name: Str, ask: fn()) -> Text {
  since = checkpoint()
  ask()
  expect becomes_true(20s, () => not since.outgoing_calls("MAIL {name}@example.org").is_empty())
  letter = last_as_reply(since.outgoing_calls("MAIL {name}@example.org")).body
  rest = letter.cut_text("Code: ").1 else panic("the mail has no code")
  copy rest.lines()[0]
}

pub fn choose_password(code: Str, password: Str) -> Reply {
  anonymous().post("/password", json.object().put("code", code).put("password", password).finish())
}

// Invites someone, and returns the code that they're mailed.
pub fn invitation(archivist: TestClient, name: Str) -> Text {
  mailed_code(name, () => {
    expect archivist.post("/people", address_of(name)).status() == 201
  })
}

// Invites someone, who accepts and signs in.
pub fn volunteer(archivist: TestClient, name: Str) -> TestClient {
  expect choose_password(invitation(archivist, name), "{name}'s password").status() == 204
  signed_in(name)
}

pub fn id_of(archivist: TestClient, name: Str) -> Text {
  people = archivist.get("/people")
  at = List
      .filled_by(people.int_at("items.size"), at => people.text_at("items.{at}.email"))
      .find("{name}@example.org")
    else panic("they were invited")
  people.text_at("items.{at}.id")
}

pub fn add_box(archivist: TestClient, series_id: Int, label: Str, before: Int? = none) -> Reply {
  var body = json.object().put("label", label)
  if before is some(id) { body = body.put("before", id) }
  archivist.post("/series/{series_id}/boxes", body.finish())
}

// Adds a series whose boxes are labeled 1, 2 and so on. In a scene's first series, those are their
// ids too.
pub fn add_series(archivist: TestClient, boxes: Int) {
  id = archivist.post("/series", `{"title":"Mill papers"}`).int_at("id")
  for label in 1..=boxes { expect add_box(archivist, id, "{label}").status() == 201 }
}

pub fn add_folders(client: TestClient, box_id: Int, titles: [Str]) {
  for title in titles {
    expect client.post("/boxes/{box_id}/folders", json.object().put("title", title).finish())
        .status()
      == 201
  }
}

// As in "1 Deeds, 2 Wills".
pub fn folder_list(client: TestClient, box_id: Int) -> Text {
  reply = client.get("/boxes/{box_id}/folders")
  List
    .filled_by(reply.int_at("items.size"), at => {
      "{reply.text_at("items.{at}.number")} {reply.text_at("items.{at}.title")}"
    })
    .join(", ")
}

// Each row of a spreadsheet, with its cells joined by bars.
pub fn lines_of(sheet: Reply) -> List<Text> {
  csv.rows(sheet.body.trim_prefix("\u{feff}"), ',').map(cells => cells.join("|"))
}

pub fn set_aside(client: TestClient, box_id: Int, count: Int) -> Reply {
  client.post("/boxes/{box_id}/set-aside", json.object().put("count", count).finish())
}

pub fn is_refused(reply: Reply, code: Str) -> Bool {
  reply.status() == 409 and reply.text_at("code") == code
}

pub fn version_of(client: TestClient, box_id: Int) -> Text {
  client.get("/boxes/{box_id}/folders").text_at("version")
}

pub fn publish_version(
  client: TestClient,
  box_id: Int,
  version: Str,
  anyway: Bool = false,
) -> Reply {
  var body = json.object().put("reviewed", version)
  if anyway { body = body.put("anyway", true) }
  client.post("/boxes/{box_id}/publish", body.finish())
}

// Reads the box, and publishes it as it stands.
pub fn publish(client: TestClient, box_id: Int, anyway: Bool = false) -> Reply {
  publish_version(client, box_id, version_of(client, box_id), anyway)
}
