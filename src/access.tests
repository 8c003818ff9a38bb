// These find their own requests for each route, so they cover a route that's added later too.
import json
import server/access_test { Customer }
import server/scenarios { TestClient }
import server/test_db
import ./scene { add_box, add_folders, publish, set_aside, signed_in, volunteer, with_server }

with scenarios

// A series with a box at each stage. Everyone may read it, so it's only roles that are kept apart.
fn set_up(name: Str) -> Customer {
  archivist = signed_in("archivist")
  (claimant, other, former) = (
    volunteer(archivist, name),
    volunteer(archivist, "{name}-other"),
    volunteer(archivist, "{name}-former"),
  )
  address = "{name}-former@example.org"
  former_id =
    test_db.rows("select id from st_member where name = {address}")[0][0] else panic("they joined")
  expect archivist.post("/people/{former_id}/disable", "").status() == 204

  series_id =
    archivist.post("/series", json.object().put("title", "{name} papers").finish()).int_at("id")
  [published, in_review, claimed, unprocessed] = ["1", "2", "3", "4"].map(
    label => add_box(archivist, series_id, label).int_at("id")
  ) else panic("four")
  for id in [published, in_review, claimed] {
    expect claimant.post("/boxes/{id}/claim", "").status() == 200
    add_folders(claimant, id, ["{name} deeds"])
  }

  // The test can't guess these, since each needs a box or a folder that's in the right place.
  folder_id = claimant.post("/boxes/{claimed}/folders", `{"title":"Wills"}`).int_at("id")
  in_front = json.object().put("title", "Maps").put("before", folder_id).finish()
  maps_id = claimant.post("/boxes/{claimed}/folders", in_front).int_at("id")
  to_front = json.object().put("box_id", claimed).put("before", maps_id).finish()
  expect claimant.post("/folders/{folder_id}/move", to_front).status() == 200
  next = claimant.get("/boxes/{claimed}/folders?limit=1").text_at("next")
  expect claimant.get("/boxes/{claimed}/folders?after={next}").status() == 200
  spare_id = add_box(archivist, series_id, "5", before: claimed).int_at("id")
  expect archivist.post("/boxes/{spare_id}/move", json.object().put("before", in_review).finish())
      .status()
    == 200
  expect archivist.delete("/boxes/{spare_id}").status() == 204

  expect set_aside(archivist, unprocessed, 5).status() == 200
  expect claimant.post("/boxes/{claimed}/submit", "").status() == 200
  expect archivist.post("/boxes/{claimed}/send-back", "").status() == 200
  expect claimant.post("/boxes/{in_review}/submit", "").status() == 200
  expect publish(archivist, published).status() == 200

  Customer {
    people: [archivist, claimant, other],
    refused: [
      (claimant, "/people/*"),
      (claimant, "/series/:id/folders.csv"),
      (claimant, "POST /series/*"),
      (claimant, "POST /boxes/:id/move"),
      (claimant, "POST /boxes/:id/set-aside"),
      (claimant, "POST /boxes/:id/send-back"),
      (claimant, "POST /boxes/:id/publish"),
      (claimant, "DELETE /boxes/:id"),
      (former, "/* except /login /password /forgot-password /healthz"),
    ],
    never_changes: [
      ([other], "select id, status, claimant, handed_in_by from box where id = {claimed}"),
      (
        [other],
        "select box_id, description.* from folder join description on folder_id = id where box_id = {claimed} order by id",
      ),
      (
        [claimant, other],
        "select box_id, description.* from folder join description on folder_id = id where box_id in ({published}, {in_review}) order by id",
      ),
      ([claimant, other], "select id, set_aside from box order by id"),
      ([claimant, other], "select id, role, disabled from st_member order by id"),
    ],
  }
}

test "no route lets a volunteer do the archivist's work, or change a box that isn't theirs" {
  set_time_limit(10m)
  access_test.run(with_server, set_up, [:shared("/*")], read_rows: test_db.rows)
}
