import json
import server/scenarios { anonymous }
import ./scene { signed_in, volunteer, with_server }

with scenarios

test "the archivist adds a series, and volunteers see it" {
  with_server(() => {
    archivist = signed_in("archivist")
    ann = volunteer(archivist, "ann")
    expect ann.post("/series", `{"title":"Mill papers"}`).status() == 403
    expect archivist.post("/series", `{"title":" "}`).status() == 400
    expect archivist.post("/series", `{"title":"Mill papers"}`).status() == 201

    expect ann.get("/series").json_at("items") == `[{"id":1,"title":"Mill papers"}]`
    expect anonymous().get("/series").status() == 401
  })
}

test "series are listed a hundred at a time" {
  with_server(() => {
    archivist = signed_in("archivist")
    ann = volunteer(archivist, "ann")
    for _ in 0..101 { scene.add_series(archivist, boxes: 0) }

    first = ann.get("/series")
    expect first.int_at("items.size") == 100
    for at in 0..100 { expect first.int_at("items.{at}.id") == at + 1 }
    last = ann.get("/series?after={first.text_at("next")}")
    expect last.json_at("items") == `[{"id":101,"title":"Mill papers"}]`
    expect json.parse(last.body).at("next").opt_text() is none
  })
}
