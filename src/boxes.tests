import sim
import tasks
import server/scenarios
import ./scene { add_folders, add_series, id_of, publish, signed_in, volunteer, with_server }

with scenarios

test "the archivist shelves and removes boxes" {
  with_server(() => {
    archivist = signed_in("archivist")
    ann = volunteer(archivist, "ann")
    add_series(archivist, boxes: 2)
    expect archivist.post("/series/1/boxes", `{"label":"1a","before":2}`).int_at("id") == 3
    expect archivist.post("/series/1/boxes", `{"label":" 1a "}`).status() == 409
    expect archivist.post("/series/2/boxes", `{"label":"1"}`).status() == 404
    expect ann.post("/series/1/boxes", `{"label":"9"}`).status() == 403
    expect ann.delete("/boxes/1").status() == 403
    expect archivist.delete("/boxes/1").status() == 204
    expect ann.get("/boxes/1").status() == 404

    listed = ann.get("/series/1/boxes")
    expect listed.int_at("items.size") == 2
    expect listed.text_at("items.0.label") == "1a" and listed.text_at("items.1.label") == "2"
  })
}

test "a box is claimed, released and handed in" {
  with_server(() => {
    archivist = signed_in("archivist")
    (ann, bob) = (volunteer(archivist, "ann"), volunteer(archivist, "bob"))
    add_series(archivist, boxes: 1)
    ann_id = id_of(archivist, "ann")
    expect ann.post("/boxes/1/claim", "").text_at("claimant") == ann_id
    expect bob.post("/boxes/1/claim", "").status() == 409
    expect bob.post("/boxes/1/release", "").status() == 403

    expect archivist.post("/boxes/1/release", "").text_at("status") == "unprocessed"
    expect bob.post("/boxes/1/claim", "").text_at("status") == "claimed"
    expect bob.post("/boxes/1/submit", "").text_at("status") == "in_review"
    expect ann.get("/boxes/1").json_at("claimant") == "null"
  })
}

test "a box remembers the last claimant who handed it in" {
  with_server(() => {
    archivist = signed_in("archivist")
    (ann, bob) = (volunteer(archivist, "ann"), volunteer(archivist, "bob"))
    add_series(archivist, boxes: 1)
    expect archivist.post("/boxes/1/submit", "").json_at("handed_in_by") == "null"
    expect archivist.post("/boxes/1/release", "").status() == 200

    ann_id = ann.post("/boxes/1/claim", "").text_at("claimant")
    expect ann.post("/boxes/1/submit", "").text_at("handed_in_by") == ann_id
    expect archivist.post("/boxes/1/release", "").text_at("handed_in_by") == ann_id

    // Bob's claim doesn't count if it ends in another way.
    expect bob.post("/boxes/1/claim", "").text_at("handed_in_by") == ann_id
    expect bob.post("/boxes/1/release", "").text_at("handed_in_by") == ann_id
    expect bob.post("/boxes/1/claim", "").status() == 200
    add_folders(bob, 1, ["Deeds"])
    expect publish(archivist, 1).text_at("handed_in_by") == ann_id
    expect bob.get("/series/1/boxes").text_at("items.0.handed_in_by") == ann_id
  })
}

test "a box shows how many folders it has, and their first and last numbers" {
  with_server(() => {
    archivist = signed_in("archivist")
    add_series(archivist, boxes: 3)
    add_folders(archivist, 1, ["A", "B", "C", "D", "E", "F", "G", "H"])
    add_folders(archivist, 3, ["I", "J"])
    expect publish(archivist, 1).json_at("last_number") == `"8"`

    // 8-a sorts before 8a, and 9 before 10.
    add_folders(archivist, 1, ["K"])
    expect archivist.post("/boxes/1/folders", `{"title":"L","before":11}`).status() == 201
    expect archivist.post("/boxes/1/folders", `{"title":"M","before":1}`).status() == 201

    listed = archivist.get("/series/1/boxes")
    for at, expected in [`11 "0a" "8a"`, "0 null null", `2 "9" "10"`] {
      shown = archivist.get("/boxes/{at + 1}")
      fields = ["folder_count", "first_number", "last_number"].map(name => shown.json_at(name))
      expect fields.join(" ") == expected and listed.json_at("items.{at}") == shown.body
    }
  })
}

// With a seed, the gate tries about 200 orders. Without one it stops after a few.
test "when three volunteers claim a box at once, exactly one gets it" (_order: sim.Seed) {
  set_time_limit(5m)
  with_server(() => {
    archivist = signed_in("archivist")
    volunteers = ["ann", "bob", "cy"].map(name => volunteer(archivist, name))
    add_series(archivist, boxes: 1)
    replies =
      simulate(only: [], () => tasks.map_index(3, i => volunteers[i].post("/boxes/1/claim", "")))
    expect replies.map(reply => reply.status()).sorted() == [200, 409, 409]
    expect replies.any(reply => reply.body == archivist.get("/boxes/1").body)
  })
}
