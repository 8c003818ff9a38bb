import server/scenarios
import ./scene { add_folders, add_series, lines_of, publish, signed_in, volunteer, with_server }

with scenarios

test "the spreadsheet has the series' folders in shelf order, and says which numbers may change" {
  with_server(() => {
    archivist = signed_in("archivist")
    add_series(archivist, boxes: 2)
    add_series(archivist, boxes: 1)
    add_folders(archivist, 3, ["In another series"])
    _ = archivist.post("/boxes/2/folders", `{"title":"Maps","dates":{"from":"1901","to":"1901"}}`)
    _ = archivist.post(
      "/boxes/1/folders",
      `{"title":"Deeds, \"Café\"","dates":{"from":"1880","to":"1891-06"},"notes":"Damp\nTorn"}`,
    )
    _ = publish(archivist, 1)
    add_folders(archivist, 1, ["=1+1"])

    reply = archivist.get("/series/1/folders.csv")
    expect reply.header("content-type") == "text/csv; charset=utf-8"
    expect reply.header("content-disposition").contains("series-1-folders.csv")
    expect lines_of(reply) == [
      "Box|Folder|Title|Dates|Notes|Numbering",
      "1|1|Deeds, \"Café\"|1880 to 1891-06|Damp\nTorn|published",
      "1|1a|'=1+1|undated||published",
      "2|2|Maps|1901||provisional",
    ]
  })
}

test "only the archivist downloads it, and an empty series has just the headings" {
  with_server(() => {
    archivist = signed_in("archivist")
    add_series(archivist, boxes: 1)
    expect volunteer(archivist, "ann").get("/series/1/folders.csv").status() == 403
    expect archivist.get("/series/2/folders.csv").status() == 404
    expect lines_of(archivist.get("/series/1/folders.csv")).size == 1
  })
}

test "a number that begins like 1e5 is printed as it's cited" {
  with_server(() => {
    archivist = signed_in("archivist")
    add_series(archivist, boxes: 1)
    add_folders(archivist, 1, ["Deeds"])
    _ = publish(archivist, 1)
    add_folders(archivist, 1, ["A", "B", "C", "D", "E"])
    expect lines_of(archivist.get("/series/1/folders.csv")).last() == "1|1e|E|undated||published"
  })
}

test "a lone date and a line that begins like a formula get a quote, but only in the spreadsheet" {
  with_server(() => {
    archivist = signed_in("archivist")
    add_series(archivist, boxes: 1)
    wills = `{"title":"Wills","dates":{"from":"1914-08","to":"1914-08"},"notes":"one\n- two"}`
    expect archivist.post("/boxes/1/folders", wills).status() == 201
    expect lines_of(archivist.get("/series/1/folders.csv"))[1..]
      == ["1|1|Wills|'1914-08|one\n'- two|provisional"]
    expect archivist.get("/boxes/1/folders").text_at("items.0.notes") == "one\n- two"
  })
}
