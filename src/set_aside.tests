// Setting numbers aside, through the whole server.
import json
import server/scenarios { Reply, TestClient, checkpoint, kill, start }
import ./scene {
  add_box, add_folders, add_series, folder_list, is_refused, publish, publish_version, set_aside,
  signed_in, version_of, volunteer, with_server,
}

with scenarios

// Returns the archivist, who has given the empty boxes 1, 2 and 3 these counts.
fn set_up(counts: [Int]) -> TestClient {
  archivist = signed_in("archivist")
  add_series(archivist, boxes: 3)
  for at, count in counts {
    expect set_aside(archivist, at + 1, count).int_at("set_aside") == count
  }

  archivist
}

fn fill(client: TestClient, box_id: Int, count: Int) {
  for _ in 0..count { add_folders(client, box_id, ["F"]) }
}

// Each box's numbers and then its spare ones, as in "1 2 +3 | 6".
fn numbering(client: TestClient) -> Text {
  listed = client.get("/series/1/boxes")
  List
    .filled_by(listed.int_at("items.size"), at => {
      numbers =
        folder_list(client, listed.int_at("items.{at}.id")).replace(" F", "").replace(",", "")
      spare = listed.int_at("items.{at}.spare")
      if spare == 0 { numbers } else { copy "{numbers} +{spare}".trim() }
    })
    .join(" | ")
}

// A box's set_aside, spare, folder_count, first_number and last_number.
fn figures_of(box: Reply) -> Text {
  expect box.status() is 200 | 201
  ["set_aside", "spare", "folder_count", "first_number", "last_number"]
    .map(name => box.json_at(name))
    .join(" ")
}

test "a later box keeps its numbers and its version while an earlier one fills its count" {
  with_server(() => {
    archivist = set_up([60])
    fill(archivist, 2, 5)
    expect numbering(archivist) == "+60 | 61 62 63 64 65 | "
    version = version_of(archivist, 2)
    ann = volunteer(archivist, "ann")
    expect ann.post("/boxes/1/claim", "").status() == 200
    fill(ann, 1, 40)
    kill()
    start([])
    expect figures_of(ann.get("/boxes/1")) == `60 20 40 "1" "40"`

    expect publish_version(archivist, 2, version).status() == 200
    expect figures_of(publish(archivist, 1)) == `0 0 40 "1" "40"`
    expect archivist.post("/boxes/1/folders", `{"title":"F"}`).text_at("number") == "40a"
    expect figures_of(archivist.get("/boxes/2")) == `0 0 5 "61" "65"`
  })
}

test "the boxes after a published one close up" {
  with_server(() => {
    archivist = set_up([10, 10, 10])
    for at, count in [4, 3, 2] { fill(archivist, at + 1, count) }
    expect numbering(archivist) == "1 2 3 4 +6 | 11 12 13 +7 | 21 22 +8"
    version = version_of(archivist, 2)
    expect publish(archivist, 1).status() == 200
    expect numbering(archivist) == "1 2 3 4 | 5 6 7 +7 | 15 16 +8"
    expect is_refused(publish_version(archivist, 2, version), "box_changed")
  })
}

test "folders have first call on a stretch's numbers, and a short box gets its spare ones back" {
  with_server(() => {
    archivist = set_up([5, 5])
    fill(archivist, 3, 1)
    expect publish(archivist, 3).status() == 200
    fill(archivist, 1, 2)
    expect numbering(archivist) == "1 2 +3 | +5 | 11"
    fill(archivist, 2, 7)
    expect numbering(archivist) == "1 2 +1 | 4 5 6 7 8 9 10 | 11"
    fill(archivist, 2, 2)
    expect numbering(archivist) == "1 2 | 3 4 5 6 7 8 9 10 10a | 11"
    for id in 4..9 { expect archivist.delete("/folders/{id}").status() == 204 }
    expect numbering(archivist) == "1 2 +3 | 6 7 8 9 +1 | 11"
  })
}

test "a count isn't raised, and a box isn't added with one, if a box in that stretch would be short" {
  with_server(() => {
    archivist = set_up([4, 4, 4])
    expect figures_of(archivist.post("/series/1/boxes", `{"label":"4"}`)) == "0 0 0 null null"
    fill(archivist, 4, 1)
    expect publish(archivist, 4).status() == 200
    fill(archivist, 3, 6)
    expect numbering(archivist) == "+4 | +2 | 7 8 9 10 11 12 | 13"

    before = archivist.get("/series/1/boxes").body
    expect is_refused(set_aside(archivist, 1, 5), "no_room")
    expect is_refused(
      archivist.post("/series/1/boxes", `{"label":"0","before":1,"set_aside":1}`),
      "no_room",
    )

    // This takes no more numbers, but box 2 would still be short.
    expect is_refused(set_aside(archivist, 3, 6), "no_room")
    expect set_aside(archivist, 2, 4).status() == 200
    expect archivist.get("/series/1/boxes").body == before

    expect set_aside(archivist, 1, 2).status() == 200
    expect numbering(archivist) == "+2 | +4 | 7 8 9 10 11 12 | 13"
  })
}

test "a new box can be given a count, whatever is short in another stretch" {
  with_server(() => {
    archivist = set_up([0, 0, 5])
    for id in [1, 2] { fill(archivist, id, 1) }
    expect archivist.post("/boxes/1/submit", "").status() == 200
    expect publish(archivist, 2).status() == 200
    expect archivist.post("/boxes/3/move", `{"before":1}`).status() == 200
    for count in ["-1", "1001", `"5"`] {
      expect archivist.post("/series/1/boxes", `{"label":"4","set_aside":` + count + "}").status()
        == 400
    }

    expect figures_of(archivist.post("/series/1/boxes", `{"label":"4","set_aside":3}`))
      == "3 3 0 null null"
    expect archivist.post("/series/1/boxes", `{"label":"5","before":1,"set_aside":0}`).status()
      == 201
    expect numbering(archivist) == " |  | 1 | 2 | +3"
  })
}

fn warns_of(reply: Reply, label: Str) -> Bool {
  is_refused(reply, "earlier_unfinished") and reply.text_at("error").starts_with("Box {label} is ")
}

test "publishing warns of an earlier box that would have no room, and anyway skips only that" {
  with_server(() => {
    archivist = set_up([])
    for id in [2, 3] { fill(archivist, id, 1) }
    before = archivist.get("/series/1/boxes").body
    expect warns_of(publish(archivist, 2), "1") and warns_of(publish(archivist, 3), "1")
    for anyway in [false, true] {
      expect is_refused(publish_version(archivist, 2, "nonsense", anyway), "box_changed")
      expect is_refused(publish(archivist, 1, anyway), "empty")
    }

    expect publish(volunteer(archivist, "ann"), 2, anyway: true).status() == 403
    review = json.object().put("reviewed", version_of(archivist, 2))
    expect warns_of(
      archivist.post("/boxes/2/publish", (copy review).put("anyway", false).finish()),
      "1",
    )
    for body in [review.put("anyway", "yes").finish(), `{"anyway":true}`] {
      expect archivist.post("/boxes/2/publish", body).status() == 400
    }

    expect archivist.get("/series/1/boxes").body == before

    expect publish(archivist, 2, anyway: true).status() == 200
    for id in [2, 3] { expect publish(archivist, id).status() == 200 }
    expect is_refused(set_aside(archivist, 1, 1), "no_room")
    expect archivist.post("/boxes/1/folders", `{"title":"F"}`).text_at("number") == "0a"
  })
}

test "a box that has filled its count is warned of until it's handed in" {
  with_server(() => {
    archivist = set_up([2])
    ann = volunteer(archivist, "ann")
    expect ann.post("/boxes/1/claim", "").status() == 200
    fill(ann, 1, 2)
    fill(archivist, 2, 1)
    expect warns_of(publish(archivist, 2), "1")
    expect figures_of(ann.post("/boxes/1/submit", "")) == `2 0 2 "1" "2"`
    expect publish(archivist, 2).status() == 200
    expect archivist.post("/boxes/2/folders", `{"title":"F","before":3}`).status() == 201
    expect numbering(archivist) == "1 2 | 2a 3 | "
  })
}

test "the warning names the first box that has no spare number, and comes after the other checks" {
  with_server(() => {
    archivist = set_up([1])
    expect archivist.post("/series/1/boxes", `{"label":"Café 7/b","before":2}`).status() == 201
    expect is_refused(publish(archivist, 3), "empty")
    fill(archivist, 3, 1)
    expect warns_of(publish(archivist, 3), "Café 7/b")
  })
}

// Shelves a box with this label in front of a listed one, and checks the warning that publishing
// the listed one gets. Returns the label as the box shows it.
fn check_warning_for(archivist: TestClient, typed: Str) -> Text {
  add_series(archivist, boxes: 1)
  fill(archivist, 1, 1)
  label = add_box(archivist, 1, typed, before: 1).text_at("label")
  before = archivist.get("/series/1/boxes").body

  warning = publish(archivist, 1)
  message =
    "Box {label} is unfinished and has no spare number. Set some aside for it, or publish anyway."
  expect warning.status() == 409
  expect warning.body
    == json.object().put("error", message).put("code", "earlier_unfinished").finish()
  expect archivist.get("/series/1/boxes").body == before
  expect publish(archivist, 1, anyway: true).status() == 200
  label
}

test "the warning gives a label just as its box shows it" {
  label = each(`12" discs`, `a\b`, `Müller "A" 日本`)
  with_server(() => {
    expect check_warning_for(signed_in("archivist"), label) == label
  })
}

// What a log, JSON or a message's placeholders would treat specially.
const awkward: List<Text> = [
  `"`,
  `\`,
  `\x22`,
  "'",
  `{label}`,
  `{`,
  " ",
  "\n",
  "\r",
  "\t",
  "\u{1b}",
  "\u{7f}",
  "\u{85}",
  "\u{2028}",
  "\u{202e}",
  "\u{200b}",
  "é",
  "\u{1f4e6}",
]

type Picks = List<u8> where it.size <= 4

test "any label is in a warning as its box shows it, and none reaches the log" (picks: Picks) {
  set_time_limit(5m)
  typed = "Zq" + picks.map(pick => copy awkward[Int(pick) % awkward.size]).join("")
  with_server(() => {
    archivist = signed_in("archivist")
    since = checkpoint()
    _ = check_warning_for(archivist, typed)
    expect since.places_reached("Zq") == [:peer("sql")]
  })
}

test "a count moves with its box, and goes when the box is deleted" {
  with_server(() => {
    archivist = set_up([10])
    for id in [2, 3] { fill(archivist, id, 1) }
    expect archivist.get("/series/1/folders.csv").body.lines()[1..]
      == ["2,11,F,undated,,provisional", "3,12,F,undated,,provisional"]

    expect archivist.post("/boxes/1/move", `{"before":3}`).status() == 200
    expect numbering(archivist) == "1 | +10 | 12"
    expect publish(archivist, 2).status() == 200
    expect figures_of(archivist.post("/boxes/1/move", `{"before":2}`)) == "10 0 0 null null"
    expect numbering(archivist) == " | 1 | 2"
    expect archivist.post("/boxes/1/move", `{"before":3}`).status() == 200
    expect numbering(archivist) == "1 | +10 | 12"
    expect archivist.delete("/boxes/1").status() == 204
    expect numbering(archivist) == "1 | 2"
  })
}

test "only the archivist sets aside, from 0 to 1,000 numbers, for an unpublished box" {
  with_server(() => {
    archivist = set_up([])
    ann = volunteer(archivist, "ann")
    expect figures_of(ann.post("/boxes/1/claim", "")) == "0 0 0 null null"
    expect set_aside(ann, 1, 5).status() == 403
    for body in [
      `{"count":-1}`,
      `{"count":1001}`,
      `{}`,
      "",
      `{"count":null}`,
      `{"count":1.5}`,
      `{"count":"5"}`,
    ] {
      expect archivist.post("/boxes/1/set-aside", body).status() == 400
      expect ann.post("/boxes/1/set-aside", body).status() == 403
    }

    expect figures_of(set_aside(archivist, 1, 1_000)) == "1000 1000 0 null null"
    expect archivist.post("/boxes/2/folders", `{"title":"F"}`).text_at("number") == "1001"
    expect publish(archivist, 2).status() == 200
    expect is_refused(set_aside(archivist, 2, 0), "published")
    expect set_aside(archivist, 9, 5).status() == 404
  })
}

test "where several refusals of a count apply, the first is given" {
  with_server(() => {
    archivist = set_up([])
    ann = volunteer(archivist, "ann")
    fill(archivist, 1, 1)
    expect publish(archivist, 1).status() == 200

    expect set_aside(ann, 9, -1).status() == 404
    forbidden = set_aside(ann, 1, -1)
    expect forbidden.status() == 403 and forbidden.text_at("code") == "archivist_only"
    expect set_aside(archivist, 1, -1).status() == 400
    expect is_refused(set_aside(archivist, 1, 0), "published")
  })
}
