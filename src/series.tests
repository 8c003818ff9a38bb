import server/scenarios { anonymous }
import ./scene { signed_in, volunteer, with_server }

with scenarios

test "the archivist adds a series, and volunteers see it" {
  with_server(() => {
    archivist = signed_in("archivist")
    ann = volunteer(archivist, "ann")
    expect ann.post("/series", `{"title":"Mill papers"}`).status() == 403
    expect archivist.post("/series", `{"title":" "}`).status() == 400
    expect archivist.post("/series", `{"title":"Mill papers"}`).status() == 201

    expect ann.get("/series").json_at("items") == `[{"id":1,"title":"Mill papers"}]`
    expect anonymous().get("/series").status() == 401
  })
}
