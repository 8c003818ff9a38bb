import server/scenarios { TestClient, kill, start }
import ./scene { add_folders, add_series, signed_in, version_of, volunteer, with_server }

with scenarios

// Box 1 has P and Q, box 2 has A, B and C, and box 3 is empty. The folders' ids are 1 to 5, like
// their numbers. Returns the archivist, and Ann, who has claimed box 2.
fn set_up() -> (TestClient, TestClient) {
  archivist = signed_in("archivist")
  ann = volunteer(archivist, "ann")
  add_series(archivist, boxes: 3)
  add_folders(archivist, 1, ["P", "Q"])
  add_folders(archivist, 2, ["A", "B", "C"])
  expect ann.post("/boxes/2/claim", "").status() == 200
  (archivist, ann)
}

test "each page has the version of the whole box" {
  with_server(() => {
    (archivist, ann) = set_up()
    version = version_of(archivist, 2)
    first = archivist.get("/boxes/2/folders?limit=2")
    last = archivist.get("/boxes/2/folders?limit=2&after={first.text_at("next")}")
    expect first.text_at("version") == version and last.text_at("version") == version

    expect ann.put("/folders/5", `{"title":"C","notes":"Torn"}`).status() == 200
    expect archivist.get("/boxes/2/folders?limit=2").text_at("version") != version
  })
}

test "every different description gives another version, and saving the same one doesn't" {
  with_server(() => {
    (archivist, ann) = set_up()
    var seen = Set.of([version_of(archivist, 2)])
    for description in [
      `{"title":"c"}`,
      `{"title":"C "}`,
      `{"title":"Cé"}`,
      `{"title":"C","notes":"é"}`,
      `{"title":"é","notes":"C"}`,
      `{"title":"C","notes":"1914"}`,
      `{"title":"C","dates":{"from":"1914","to":"1914"}}`,
      `{"title":"C","dates":{"from":"1913","to":"1914"}}`,
      `{"title":"C","dates":{"from":"1914","to":"1915"}}`,
      `{"title":"\\x43"}`,
    ] {
      expect ann.put("/folders/5", description).status() == 200
      version = version_of(archivist, 2)
      expect not seen.has(version)
      seen.add(version)

      expect ann.put("/folders/5", description).status() == 200
      expect version_of(archivist, 2) == version
    }
  })
}

test "a version changes with a suffix alone, and no two boxes share one" {
  with_server(() => {
    (archivist, _) = set_up()
    add_series(archivist, boxes: 1)
    expect version_of(archivist, 3) != version_of(archivist, 4)

    expect archivist.post("/boxes/1/publish", "").status() == 200
    expect archivist.post("/boxes/2/move", `{"before":1}`).status() == 200
    version = version_of(archivist, 2)
    expect archivist.post("/boxes/3/move", `{"before":2}`).status() == 200
    expect version_of(archivist, 2) == version

    // 0a, 0b and 0c become 0b, 0c and 0d.
    add_folders(archivist, 3, ["Z"])
    expect version_of(archivist, 2) != version
  })
}

test "a version outlasts a restart" {
  with_server(() => {
    (archivist, _) = set_up()
    version = version_of(archivist, 2)
    kill()
    start([])
    expect version_of(archivist, 2) == version
  })
}
