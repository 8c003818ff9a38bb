import sim
import tasks
import server/scenarios
import ./scene { add_folders, add_series, folder_list, publish, signed_in, volunteer, with_server }

with scenarios

test "a folder keeps its title, dates and notes, and they can be corrected" {
  with_server(() => {
    archivist = signed_in("archivist")
    add_series(archivist, boxes: 1)
    added = archivist.post(
      "/boxes/1/folders",
      `{"title":"Leases","dates":{"from":"1880","to":"1891-06"},"notes":"Damp"}`,
    )
    expect added.status() == 201
    expect added.body
      == `{"id":1,"box_id":1,"number":"1","title":"Leases","dates":{"from":"1880","to":"1891-06"},"notes":"Damp"}`
    expect archivist.get("/boxes/1/folders").json_at("items.0") == added.body

    corrected = archivist.put("/folders/1", `{"title":"Deeds"}`)
    expect corrected.body
      == `{"id":1,"box_id":1,"number":"1","title":"Deeds","dates":null,"notes":""}`

    for bad in [
      `{"title":" "}`,
      `{"title":"A\u0000"}`,
      `{"title":"A","dates":{"from":"1891","to":"1880"}}`,
      `{"title":"A","number":"7"}`,
    ] {
      expect archivist.post("/boxes/1/folders", bad).status() == 400
      expect archivist.put("/folders/1", bad).status() == 400
    }

    expect folder_list(archivist, 1) == "1 Deeds"
    expect archivist.get("/boxes/2/folders").status() == 404
  })
}

test "numbers run on from box to box, and each series has its own" {
  with_server(() => {
    archivist = signed_in("archivist")
    add_series(archivist, boxes: 2)
    add_series(archivist, boxes: 1)
    add_folders(archivist, 2, ["Maps"])
    add_folders(archivist, 1, ["Deeds", "Wills"])
    add_folders(archivist, 3, ["Minutes"])
    expect archivist.post("/boxes/1/folders", `{"title":"Leases","before":3}`).text_at("number")
      == "2"
    expect folder_list(archivist, 2) == "4 Maps" and folder_list(archivist, 3) == "1 Minutes"

    expect archivist.delete("/folders/2").status() == 204
    expect folder_list(archivist, 1) == "1 Leases, 2 Wills"
      and folder_list(archivist, 2) == "3 Maps"
    next = archivist.get("/boxes/1/folders?limit=1").text_at("next")
    expect archivist.get("/boxes/1/folders?after={next}").text_at("items.0.title") == "Wills"
  })
}

test "the next page starts where the last one ended, though an earlier box has changed" {
  with_server(() => {
    archivist = signed_in("archivist")
    add_series(archivist, boxes: 2)
    add_folders(archivist, 1, ["Deeds"])
    add_folders(archivist, 2, ["Leases", "Maps", "Plans", "Wills"])
    next = archivist.get("/boxes/2/folders?limit=2").text_at("next")

    expect archivist.delete("/folders/1").status() == 204
    expect archivist.get("/boxes/2/folders?after={next}").text_at("items.0.title") == "Plans"
    add_folders(archivist, 1, ["Accounts", "Deeds"])
    expect archivist.get("/boxes/2/folders?after={next}").text_at("items.0.title") == "Plans"
  })
}

test "only the claimant and the archivist edit a box's folders" {
  with_server(() => {
    archivist = signed_in("archivist")
    (ann, bob) = (volunteer(archivist, "ann"), volunteer(archivist, "bob"))
    add_series(archivist, boxes: 1)
    expect ann.post("/boxes/1/folders", `{"title":"Early"}`).status() == 403
    _ = ann.post("/boxes/1/claim", "")
    add_folders(ann, 1, ["Deeds"])
    add_folders(archivist, 1, ["Wills"])
    wills = ann.get("/boxes/1/folders").int_at("items.1.id")
    expect ann.put("/folders/{wills}", `{"title":"Probate"}`).status() == 200

    // Bob never had the box, and Ann has now handed it in.
    for outsider in [bob, ann] {
      expect outsider.post("/boxes/1/folders", `{"title":"Mine"}`).status() == 403
      expect outsider.put("/folders/{wills}", `{"title":"Mine"}`).status() == 403
      expect outsider.delete("/folders/{wills}").status() == 403
      _ = ann.post("/boxes/1/submit", "")
    }

    expect folder_list(bob, 1) == "1 Deeds, 2 Probate"
  })
}

// With a seed, the gate tries about 200 orders. Without one it stops after a few.
test "volunteers who type at the same time get numbers that run on" (_order: sim.Seed) {
  set_time_limit(5m)
  with_server(() => {
    archivist = signed_in("archivist")
    volunteers = ["ann", "bob", "cy"].map(name => volunteer(archivist, name))
    add_series(archivist, boxes: 3)
    for i, person in volunteers { _ = person.post("/boxes/{i + 1}/claim", "") }
    _ = simulate(only: [], () => tasks.map_index(3, i => add_folders(volunteers[i], i + 1, [
      "A", "B",
    ])))
    expect [1, 2, 3].map(id => folder_list(archivist, id)) == ["1 A, 2 B", "3 A, 4 B", "5 A, 6 B"]
  })
}

test "a published box keeps its numbers, and only the archivist adds to it or corrects it" {
  with_server(() => {
    archivist = signed_in("archivist")
    ann = volunteer(archivist, "ann")
    add_series(archivist, boxes: 2)
    for id in [1, 2] { _ = ann.post("/boxes/{id}/claim", "") }
    add_folders(ann, 1, ["Deeds"])
    add_folders(ann, 2, ["Maps", "Wills"])
    expect publish(ann, 2).status() == 403
    expect publish(archivist, 2, anyway: true).text_at("status") == "published"

    add_folders(ann, 1, ["Leases"])
    expect archivist.post("/boxes/2/folders", `{"title":"Plans","before":3}`).status() == 201
    expect archivist.put("/folders/2", `{"title":"Tithe maps"}`).status() == 200
    expect archivist.delete("/folders/2").status() == 409
    expect ann.put("/folders/2", `{"title":"Mine"}`).status() == 403
    expect folder_list(ann, 1) == "1 Deeds, 1a Leases"
    expect folder_list(ann, 2) == "2 Tithe maps, 2a Plans, 3 Wills"
  })
}

test "folders and boxes move within their series, and not out of it" {
  with_server(() => {
    archivist = signed_in("archivist")
    add_series(archivist, boxes: 2)
    add_series(archivist, boxes: 1)
    add_folders(archivist, 1, ["Deeds", "Leases"])
    add_folders(archivist, 2, ["Maps"])
    expect archivist.post("/folders/1/move", `{"box_id":2}`).text_at("number") == "3"
    expect archivist.post("/boxes/2/move", `{"before":1}`).status() == 200
    expect archivist.post("/folders/1/move", `{"box_id":3}`).status() == 400
    expect archivist.post("/boxes/2/move", `{"before":3}`).status() == 400

    expect archivist.get("/series/1/boxes").text_at("items.0.label") == "2"
    expect folder_list(archivist, 2) == "1 Maps, 2 Deeds"
      and folder_list(archivist, 1) == "3 Leases"
  })
}
