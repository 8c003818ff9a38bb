// Tests of the whole server.
import json
import sim
import tasks
import server/scenarios { Reply, TestClient, anonymous }
import server/test_db
import ./model { Action, Model, SeenBox, Step }
import ./scene {
  add_folders, add_series, folder_list, publish, publish_version, set_aside, signed_in, volunteer,
  with_server,
}

with scenarios

fn send(client: TestClient, action: Action, label: Str) -> Reply {
  (box, folder) = ("/boxes/{action.box_id}", "/folders/{action.folder_id}")
  var body = json.object()
  if action.before is some(id) { body = body.put("before", id) }
  match action.kind {
    :add_box => client.post(
      "/series/1/boxes",
      body.put("label", label).put("set_aside", action.count).finish(),
    )
    :remove_box => client.delete(box)
    :move_box => client.post("{box}/move", body.finish())
    :set_aside => set_aside(client, action.box_id, action.count)
    :claim_box => client.post("{box}/claim", "")
    :release_box => client.post("{box}/release", "")
    :submit_box => client.post("{box}/submit", "")
    :send_back_box => client.post("{box}/send-back", "")
    :publish_box => {
      page = client.get("{box}/folders")
      is_known = action.has_read_box and page.status() == 200
      publish_version(
        client,
        action.box_id,
        if is_known { page.text_at("version") } else { label },
        action.anyway,
      )
    }
    :add_folder => client.post("{box}/folders", body.put("title", label).finish())
    :remove_folder => client.delete(folder)
    :move_folder => client.post("{folder}/move", body.put("box_id", action.box_id).finish())
    :describe_folder => client.put(folder, `{"title":"Corrected"}`)
  }
}

// `people` has the id of each Who.
fn who_is(id: Text, people: [Text]) -> model.Who {
  model.Who.all[people.find(id) else panic("nobody else acts")]
}

fn seen_by(client: TestClient, people: [Text]) -> List<SeenBox> {
  listed = client.get("/series/1/boxes")
  List.filled_by(listed.int_at("items.size"), at => {
    id = listed.int_at("items.{at}.id")
    page = client.get("/boxes/{id}/folders")
    SeenBox {
      id,
      state: match listed.text_at("items.{at}.status") {
        "unprocessed" => :free
        "claimed" => :held(who_is(listed.text_at("items.{at}.claimant"), people))
        "in_review" => :handed_in
        "published" => :frozen
        else => panic("there's no other status")
      },
      handed_in_by: json.decode<Text?>(listed.json_at("items.{at}.handed_in_by"))
        .map(person => who_is(person, people)),
      set_aside: listed.int_at("items.{at}.set_aside"),
      spare: listed.int_at("items.{at}.spare"),
      folders: List.filled_by(
        page.int_at("items.size"),
        place => (page.int_at("items.{place}.id"), page.text_at("items.{place}.number")),
      ),
    }
  })
}

type Steps = List<Step> where it.size <= 24

test "the server agrees with the model" (steps: Steps) {
  set_time_limit(5m)
  with_server(() => {
    archivist = signed_in("archivist")
    clients = [archivist, volunteer(archivist, "ann"), volunteer(archivist, "bob")]
    listed = archivist.get("/people")
    people = List.filled_by(3, at => listed.text_at("items.{at}.id"))
    add_series(archivist, boxes: 0)
    var expected = Model()
    for turn, step in model.opening_steps() + steps {
      action = expected.action_for(step)
      reply = send(clients[Int(action.who)], action, "{turn}")
      if expected.allows(action) {
        expect reply.status() is 200 | 201 | 204
        expected.apply(action, if reply.status() == 201 { reply.int_at("id") } else { 0 })
      } else {
        expect reply.status() is 403 | 404 | 409
      }

      expected.check(seen_by(archivist, people))
    }
  })
}

test "a box's version changes just when its list of folders does" (steps: Steps) {
  set_time_limit(5m)
  with_server(() => {
    archivist = signed_in("archivist")
    add_series(archivist, boxes: 0)
    var expected = Model(), last_read = Map<Int, (Text, Text)>()
    for turn, step in model.opening_steps() + steps {
      action = expected.action_for(Step { ..step, volunteer: none })
      if not expected.allows(action) { continue }
      reply = send(archivist, action, "{turn}")
      expected.apply(action, if reply.status() == 201 { reply.int_at("id") } else { 0 })

      for id in 1..=3 {
        if expected.folders_of(id) is none { continue }
        page = archivist.get("/boxes/{id}/folders")
        (items, version) = (page.json_at("items"), page.text_at("version"))
        if last_read.get(id) is some((old_items, old_version)) {
          expect (version == old_version) == (items == old_items)
        }

        last_read[id] = (items, version)
      }
    }
  })
}

// Someone who pages through a box, and starts again when they reach its end or are refused.
data Reader { box_id: Int, shown: List<Int> = [], next: Text = "" }

// `folders` is what the box holds now.
fn Reader.turn_page(edit self, client: TestClient, limit: Int, folders: [Int]) {
  page = client.get("/boxes/{@box_id}/folders?limit={limit}&after={@next}")
  if folders.first_items(@shown.size) != @shown {
    // No page could follow the ones that they have.
    expect page.status() == 409
    self = Reader { box_id: @box_id }
    return
  }

  ids = List.filled_by(page.int_at("items.size"), at => page.int_at("items.{at}.id"))
  expect ids == folders[@shown.size..].first_items(limit)
  @shown.extend(ids)
  next = json.parse(page.body).at("next").opt_text()
  expect (next is none) == (@shown == folders)
  self = if next is some(text) { Reader { ..self, next: text } } else { Reader { box_id: @box_id } }
}

type PageSize = Int where 1 <= it <= 3

test "whatever changes between a box's pages, together they have each folder once, in order" (
  steps: Steps,
  limit: PageSize,
) {
  set_time_limit(5m)
  with_server(() => {
    archivist = signed_in("archivist")
    add_series(archivist, boxes: 0)
    var expected = Model(), readers = [1, 2, 3].map(box_id => Reader { box_id })
    for turn, step in model.opening_steps() + steps {
      // Only the archivist acts, so that most steps change something.
      action = expected.action_for(Step { ..step, volunteer: none })
      if not expected.allows(action) { continue }
      reply = send(archivist, action, "{turn}")
      expected.apply(action, if reply.status() == 201 { reply.int_at("id") } else { 0 })

      for edit reader in readers {
        reader.turn_page(archivist, limit, expected.folders_of(reader.box_id) else continue)
      }
    }
  })
}

// With a seed, the gate tries about 200 orders. Without one it stops after a few.
test "the numbers in a box freeze as they stood, when it's published amid other people's typing" (
  _order: sim.Seed,
) {
  set_time_limit(5m)
  with_server(() => {
    archivist = signed_in("archivist")
    (ann, bob) = (volunteer(archivist, "ann"), volunteer(archivist, "bob"))
    add_series(archivist, boxes: 2)
    _ = (ann.post("/boxes/1/claim", ""), bob.post("/boxes/2/claim", ""))
    add_folders(bob, 2, ["Maps"])

    (early, published, late) = simulate(
      only: [],
      () => tasks.all(
        () => ann.post("/boxes/1/folders", `{"title":"Deeds"}`),
        () => {
          // Each of the two changes can turn one try away.
          expect [1, 2, 3].any(_ => publish(archivist, 2, anyway: true).status() == 200)
          folder_list(archivist, 2)
        },
        () => bob.post("/boxes/2/folders", `{"title":"Wills"}`),
      ),
    )

    // Each of the two came either before the publication or after it.
    expect late.status() is 201 | 403
    expect folder_list(archivist, 2) == published
    expect (early.text_at("number"), late.status(), published[..]) is ("1", 201, "2 Maps, 3 Wills")
      | ("1", 403, "2 Maps")
      | ("0a", 201, "1 Maps, 2 Wills")
      | ("0a", 403, "1 Maps")
  })
}

// A published folder can't be deleted, so a duplicate would be there for good.
test "whatever fails, a retried insertion adds one folder, with its description" {
  set_time_limit(5m)
  with_server(() => {
    archivist = signed_in("archivist")
    add_series(archivist, boxes: 2)
    add_folders(archivist, 1, ["Deeds"])
    add_folders(archivist, 2, ["Maps"])
    add_folders(archivist, 1, ["Leases"])
    _ = publish(archivist, 2, anyway: true)

    retrying = archivist.with_header("idempotency-key", "plans")
    _ = simulate(() => retrying.post("/boxes/2/folders", `{"title":"Plans"}`))
    expect retrying.post("/boxes/2/folders", `{"title":"Plans"}`).text_at("number") == "3a"
    expect folder_list(archivist, 2) == "3 Maps, 3a Plans"
    expect test_db.rows("select id from folder").size == 4
  })
}

test "a stranger can neither read nor change anything" {
  with_server(() => {
    archivist = signed_in("archivist")
    add_series(archivist, boxes: 1)
    add_folders(archivist, 1, ["Deeds"])
    for path in [
      "/people", "/series", "/series/1/boxes", "/series/1/folders.csv", "/boxes/1",
      "/boxes/1/folders",
    ] {
      expect anonymous().get(path).status() == 401
    }

    for kind in model.Kind.all {
      action = Action { kind, who: :ann, box_id: 1, folder_id: 1, before: none }
      expect send(anonymous(), action, "2").status() == 401
    }
  })
}

test "anyone can ask whether the server is up" {
  with_server(() => {
    health = anonymous().get("/healthz")
    expect health.status() == 200 and health.body == "ok"
  })
}

test "a series' title and a label are limited in characters, and a folder's text in bytes" {
  with_server(() => {
    archivist = signed_in("archivist")
    letter = "\u{e9}"  // It takes two bytes.
    for (path, field, longest, extra) in [
      ("/series", "title", 500, letter),
      ("/series/1/boxes", "label", 40, letter),
      ("/boxes/1/folders", "title", 500, "x"),
      ("/boxes/1/folders", "notes", 2_000, "x"),
    ] {
      statuses = [letter.repeat(longest), letter.repeat(longest) + extra].map(text => {
        var body = json.object().put(field, text)
        if field == "notes" { body = body.put("title", "Deeds") }
        archivist.post(path, body.finish()).status()
      })

      expect statuses == [201, 400]
    }
  })
}
