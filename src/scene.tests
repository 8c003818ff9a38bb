// Helpers for the tests that run the real server beside an empty database.
import json
import server/db { Schema }
import server/scenarios { Reply, anonymous }
import server/test_db
import ./database
import ./main

pub fn with_server(scene: fn()) {
  settings: [Str] = [
    "ARCHIVIST_EMAIL=archivist@example.org",
    "ARCHIVIST_PASSWORD=archivist's password",
  ]
  test_db.run(main.main, database.Migrations.steps, settings: settings, scene)
}

pub fn try_login(name: Str, password: Str) -> Reply {
  anonymous().post(
    "/login",
    json.object().put("email", "{name}@example.org").put("password", password).finish(),
  )
}
