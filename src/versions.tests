import sim
import tasks
import server/scenarios { TestClient, kill, start }
import ./scene {
  add_folders, add_series, folder_list, is_refused, publish, publish_version, signed_in, version_of,
  volunteer, with_server,
}

with scenarios

// Box 1 has P and Q, box 2 has A, B and C, and box 3 is empty. The folders' ids are 1 to 5, like
// their numbers. Returns the archivist, and Ann, who has claimed box 2.
fn set_up() -> (TestClient, TestClient) {
  archivist = signed_in("archivist")
  ann = volunteer(archivist, "ann")
  add_series(archivist, boxes: 3)
  add_folders(archivist, 1, ["P", "Q"])
  add_folders(archivist, 2, ["A", "B", "C"])
  expect ann.post("/boxes/2/claim", "").status() == 200
  (archivist, ann)
}

test "each page has the version of the whole box" {
  with_server(() => {
    (archivist, ann) = set_up()
    version = version_of(archivist, 2)
    first = archivist.get("/boxes/2/folders?limit=2")
    last = archivist.get("/boxes/2/folders?limit=2&after={first.text_at("next")}")
    expect first.text_at("version") == version and last.text_at("version") == version

    expect ann.put("/folders/5", `{"title":"C","notes":"Torn"}`).status() == 200
    expect archivist.get("/boxes/2/folders?limit=2").text_at("version") != version
    expect is_refused(publish_version(archivist, 2, version), "box_changed")
  })
}

test "every different description gives another version, and saving the same one doesn't" {
  with_server(() => {
    (archivist, ann) = set_up()
    var seen = Set.of([version_of(archivist, 2)])
    for description in [
      `{"title":"c"}`,
      `{"title":"C "}`,
      `{"title":"Cé"}`,
      `{"title":"C","notes":"é"}`,
      `{"title":"é","notes":"C"}`,
      `{"title":"C","notes":"1914"}`,
      `{"title":"C","dates":{"from":"1914","to":"1914"}}`,
      `{"title":"C","dates":{"from":"1913","to":"1914"}}`,
      `{"title":"C","dates":{"from":"1914","to":"1915"}}`,
      `{"title":"\\x43"}`,
    ] {
      expect ann.put("/folders/5", description).status() == 200
      version = version_of(archivist, 2)
      expect not seen.has(version)
      seen.add(version)

      expect ann.put("/folders/5", description).status() == 200
      expect version_of(archivist, 2) == version
    }
  })
}

test "a version changes with a suffix alone, and no two boxes share one" {
  with_server(() => {
    (archivist, _) = set_up()
    add_series(archivist, boxes: 1)
    expect version_of(archivist, 3) != version_of(archivist, 4)

    expect publish(archivist, 1).status() == 200
    expect archivist.post("/boxes/2/move", `{"before":1}`).status() == 200
    version = version_of(archivist, 2)
    expect archivist.post("/boxes/3/move", `{"before":2}`).status() == 200
    expect version_of(archivist, 2) == version

    // 0a, 0b and 0c become 0b, 0c and 0d.
    add_folders(archivist, 3, ["Z"])
    expect version_of(archivist, 2) != version
  })
}

test "a version outlasts a restart and changes elsewhere, and isn't asked of a published box" {
  with_server(() => {
    (archivist, ann) = set_up()
    version = version_of(archivist, 2)
    expect archivist.put("/folders/1", `{"title":"Plans"}`).status() == 200
    add_folders(archivist, 3, ["Z"])
    expect ann.post("/boxes/2/submit", "").status() == 200
    kill()
    start([])
    expect version_of(archivist, 2) == version
    published = publish_version(archivist, 2, version, anyway: true)
    expect published.status() == 200 and published.text_at("status") == "published"

    add_folders(archivist, 2, ["D"])
    grown = published.body
      .replace(`"folder_count":3`, `"folder_count":4`)
      .replace(`"last_number":"5"`, `"last_number":"5a"`)
    for text in [version, "nonsense"] { expect publish_version(archivist, 2, text).body == grown }

    expect archivist.post("/boxes/2/publish", `{}`).status() == 400
    expect folder_list(archivist, 2) == "3 A, 4 B, 5 C, 5a D"
  })
}

test "a box that has gained a folder isn't published until it's read again" {
  with_server(() => {
    (archivist, ann) = set_up()
    version = version_of(archivist, 2)
    add_folders(ann, 2, ["test test"])
    claimed = archivist.get("/boxes/2").body
    expect claimed.contains(`"status":"claimed"`)
    expect is_refused(publish_version(archivist, 2, version), "box_changed")
    expect archivist.get("/boxes/2").body == claimed

    expect publish(archivist, 2, anyway: true).status() == 200
    expect archivist.delete("/folders/1").status() == 204
    expect folder_list(archivist, 2) == "3 A, 4 B, 5 C, 6 test test"
  })
}

test "a box that has been renumbered isn't published" {
  with_server(() => {
    (archivist, _) = set_up()
    version = version_of(archivist, 2)
    expect archivist.delete("/folders/1").status() == 204
    expect is_refused(publish_version(archivist, 2, version), "box_changed")
    expect folder_list(archivist, 2) == "2 A, 3 B, 4 C"
  })
}

test "only the archivist publishes a box, and only with its own version" {
  with_server(() => {
    (archivist, ann) = set_up()
    claimed = archivist.get("/boxes/2").body
    for body in ["", `{}`, `{"reviewed":null}`, `{"reviewed":7}`] {
      expect archivist.post("/boxes/2/publish", body).status() == 400
      expect archivist.post("/boxes/9/publish", body).status() == 404
      expect ann.post("/boxes/2/publish", body).status() == 403
    }

    for text in [version_of(archivist, 1), "nonsense", "", "\0"] {
      expect is_refused(publish_version(archivist, 2, text), "box_changed")
      expect is_refused(publish_version(archivist, 3, text), "box_changed")
    }

    expect publish(ann, 2).status() == 403
    expect archivist.get("/boxes/2").body == claimed

    expect is_refused(publish(archivist, 3), "empty")
  })
}

test "a page's version is that of the folders on it, though they change as it's read" (
  _order: sim.Seed,
) {
  set_time_limit(5m)
  with_server(() => {
    (archivist, ann) = set_up()
    before = archivist.get("/boxes/2/folders").body
    (during, _) = simulate(
      only: [],
      () => tasks.all(
        () => {
          // Reading is quicker than saving, so it takes a few reads to meet the commit.
          List.filled_by(4, _ => archivist.get("/boxes/2/folders").body)
        },
        () => add_folders(ann, 2, ["test test"]),
      ),
    )

    after = archivist.get("/boxes/2/folders").body
    expect during.all(page => page == before or page == after)
  })
}
