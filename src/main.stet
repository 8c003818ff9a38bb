// A log in which volunteers list the folders in boxes of donated papers, and the archivist
// publishes them. README.md has the settings and the routes, and NOTES.md has the rules.
import cores
import settings
import system
import server/config
import server/db { Db }
import server/http
import server/members
import server/session
import server/session_sql
import ./access
import ./accounts
import ./boxes
import ./code_mail
import ./database
import ./finding_aid
import ./folders
import ./series
import ./shelf
import ./shelf_rows
import ./shelving

// A series is only ever opened as the person who sent the request.
claim before shelf_rows.Rows.change_as(_, user, _) inside db.change {
  any accounts.user_of(_) returned caller { caller == user }
}

// A description is saved only for a folder that the caller has just added, or has been found to be
// an editor of, in the same transaction.
claim before shelving.save_description(_, folder_id, _) inside db.change {
  shelf.Shelf.check_may_describe(_, folder_id) returned _
    or shelf.Shelf.add_folder(_, folder_id, _, _) returned _
}

// Nothing publishes a box without comparing its version.
claim never uses shelf.Shelf.publish_box except [shelving.publish_box]

// Nothing else writes descriptions, boxes or folders.
claim never uses access.descriptions_to_edit except [shelving.save_description]
claim never uses db.unchecked except [shelving.change_shelf]

// An account is disabled only with the permission of an archivist who isn't its owner.
claim before members.disable(_, id, _, _) inside db.change {
  any accounts.permission_over(archivist, other) returned _ { other == id and archivist.id != id }
}

claim never uses members.allowed_by_app except [accounts.permission_over]

fn add_routes(edit router: http.Router<Text>) {
  accounts.add_routes(edit router)
  series.add_routes(edit router)

  // Renumbering the largest series can come close to the usual limit of 250 ms.
  router.with(http.Options { cpu: 3s }, group => {
    boxes.add_routes(edit group)
    folders.add_routes(edit group)
  })

  finding_aid.add_routes(edit router)
  router.health("/healthz", () => true)
}

fn main() {
  system.private_file_modes()
  host = settings.host("HOST") else "127.0.0.1"
  port = settings.port("PORT") else 8080
  http_config = http.Config { max_body: 65_536, staff_role: accounts.archivist_role }

  // Check the settings first, since a migration can't be undone.
  http_config.validate(host)
  code_mail.check_settings()

  // Read committed is enough, since each change takes its series' lock (see shelving.stet).
  var opened = db.open_from_settings(db.all_read_committed())
  opened.migrate<database.Migrations>()
  with Db = opened { accounts.add_archivist() }

  cores.each(config.core_count(port), _ => {
    with Db = opened, session.Sessions = session_sql.in_db() {
      http.serve(host, port, http_config, accounts.identify, http.json_errors, add_routes)
    }
  })
}
