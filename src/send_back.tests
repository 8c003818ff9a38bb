// Sending a box back, through the whole server.
import sim
import tasks
import server/scenarios { Reply, TestClient, checkpoint, consistently, kill, start }
import ./scene {
  add_folders, add_series, folder_list, is_refused, publish, publish_version, set_aside, signed_in,
  version_of, volunteer, with_server,
}

with scenarios

// Returns the archivist, Ann and Bob, who have a series with the empty boxes 1 and 2.
fn set_up() -> (TestClient, TestClient, TestClient) {
  archivist = signed_in("archivist")
  add_series(archivist, boxes: 2)
  (archivist, volunteer(archivist, "ann"), volunteer(archivist, "bob"))
}

// Claims the box, adds these folders and hands it in. Returns the id of the person who did.
fn list_box(client: TestClient, box_id: Int, titles: [Str] = []) -> Text {
  id = client.post("/boxes/{box_id}/claim", "").text_at("claimant")
  add_folders(client, box_id, titles)
  expect standing_of(client.post("/boxes/{box_id}/submit", "")) == "in_review null {id}"
  id
}

fn send_back(client: TestClient, box_id: Int) -> Reply {
  client.post("/boxes/{box_id}/send-back", "")
}

// A box's status, claimant and handed_in_by.
fn standing_of(box: Reply) -> Text {
  expect box.status() == 200
  ["status", "claimant", "handed_in_by"].map(name => box.json_at(name)).join(" ").replace(`"`, "")
}

test "a box goes back to whoever handed it in, even after a restart, and no mail is sent" {
  with_server(() => {
    (archivist, ann, bob) = set_up()
    ann_id = list_box(ann, 1, ["Deeds", "Wills"])
    expect standing_of(archivist.get("/boxes/2")) == "unprocessed null null"
    kill()
    start([])

    since = checkpoint()
    expect standing_of(send_back(archivist, 1)) == "claimed {ann_id} {ann_id}"
    expect ann.post("/boxes/1/folders", `{"title":"Maps"}`).text_at("number") == "3"
    expect bob.post("/boxes/1/folders", `{"title":"Plans"}`).status() == 403
    expect consistently(20s, () => since.outgoing_calls("MAIL").is_empty())
    expect standing_of(ann.post("/boxes/1/release", "")) == "unprocessed null {ann_id}"
  })
}

test "a box that was released can be sent back, and doing so again changes nothing" {
  with_server(() => {
    (archivist, ann, _) = set_up()
    ann_id = list_box(ann, 1)
    expect standing_of(archivist.post("/boxes/1/release", "")) == "unprocessed null {ann_id}"
    first = send_back(archivist, 1)
    expect standing_of(first) == "claimed {ann_id} {ann_id}"
    again = send_back(archivist, 1)
    expect again.status() == 200 and again.body == first.body
  })
}

test "a box that the archivist hands in goes back to its claimant" {
  with_server(() => {
    (archivist, _, bob) = set_up()
    bob_id = bob.post("/boxes/2/claim", "").text_at("claimant")
    expect standing_of(archivist.post("/boxes/2/submit", "")) == "in_review null {bob_id}"
    expect archivist.post("/boxes/2/release", "").status() == 200
    expect standing_of(archivist.post("/boxes/2/submit", "")) == "in_review null {bob_id}"
    expect standing_of(send_back(archivist, 2)) == "claimed {bob_id} {bob_id}"
  })
}

test "a box goes back to the last person who handed it in" {
  with_server(() => {
    (archivist, ann, bob) = set_up()
    _ = list_box(ann, 1)
    expect archivist.post("/boxes/1/release", "").status() == 200
    bob_id = list_box(bob, 1)
    expect standing_of(send_back(archivist, 1)) == "claimed {bob_id} {bob_id}"
  })
}

test "sending back changes no number, count or version, and ends once a box is published" {
  with_server(() => {
    (archivist, ann, _) = set_up()
    expect set_aside(archivist, 1, 10).status() == 200
    ann_id = list_box(ann, 1, ["Deeds", "Wills"])
    add_folders(archivist, 2, ["Maps"])
    expect folder_list(archivist, 2) == "11 Maps"
    versions = [1, 2].map(id => version_of(archivist, id))

    box = send_back(archivist, 1)
    expect box.int_at("set_aside") == 10 and box.int_at("spare") == 8
    expect box.text_at("first_number") == "1" and box.text_at("last_number") == "2"
    expect folder_list(archivist, 2) == "11 Maps"
    expect [1, 2].map(id => version_of(archivist, id)) == versions
    expect standing_of(publish_version(archivist, 1, versions[0])) == "published null {ann_id}"
    expect is_refused(send_back(archivist, 1), "published")
  })
}

test "a box that's sent back is unfinished until it's handed in again" {
  with_server(() => {
    (archivist, ann, _) = set_up()
    _ = list_box(ann, 1, ["Deeds", "Wills"])
    add_folders(archivist, 2, ["Maps"])
    expect folder_list(archivist, 2) == "3 Maps"
    expect send_back(archivist, 1).status() == 200
    expect is_refused(publish(archivist, 2), "earlier_unfinished")
    expect ann.post("/boxes/1/submit", "").status() == 200
    expect publish(archivist, 2).status() == 200
  })
}

test "only the archivist sends a box back, and only to someone who handed it in and is enabled" {
  with_server(() => {
    (archivist, ann, _) = set_up()
    ann_id = list_box(ann, 1)
    expect send_back(ann, 1).status() == 403
    expect send_back(archivist, 9).status() == 404
    expect is_refused(send_back(archivist, 2), "not_handed_in")

    expect archivist.post("/people/{ann_id}/disable", "").status() == 204
    expect is_refused(send_back(archivist, 1), "not_active")
    expect standing_of(archivist.get("/boxes/1")) == "in_review null {ann_id}"
    expect archivist.post("/people/{ann_id}/enable", "").status() == 204
    expect standing_of(send_back(archivist, 1)) == "claimed {ann_id} {ann_id}"
  })
}

test "sending back doesn't take a box from someone who has claimed it since" {
  with_server(() => {
    (archivist, ann, bob) = set_up()
    ann_id = list_box(ann, 1)
    expect archivist.post("/boxes/1/release", "").status() == 200
    bob_id = bob.post("/boxes/1/claim", "").text_at("claimant")
    expect is_refused(send_back(archivist, 1), "not_available")
    expect standing_of(archivist.get("/boxes/1")) == "claimed {bob_id} {ann_id}"
    add_folders(bob, 1, ["Deeds"])

    expect archivist.post("/boxes/1/release", "").status() == 200
    expect standing_of(send_back(archivist, 1)) == "claimed {ann_id} {ann_id}"
  })
}

test "where several refusals apply, the first is given" {
  with_server(() => {
    (archivist, ann, bob) = set_up()
    ann_id = list_box(ann, 1, ["Deeds"])
    expect send_back(archivist, 1).status() == 200
    expect archivist.post("/people/{ann_id}/disable", "").status() == 204

    // She's disabled, whether it's she or Bob who has the box.
    expect is_refused(send_back(archivist, 1), "not_active")
    expect archivist.post("/boxes/1/release", "").status() == 200
    for id in [1, 2] { expect bob.post("/boxes/{id}/claim", "").status() == 200 }
    expect is_refused(send_back(archivist, 1), "not_active")
    expect is_refused(send_back(archivist, 2), "not_handed_in")

    add_folders(bob, 2, ["Maps"])
    for id in [1, 2] {
      expect publish(archivist, id).status() == 200
      expect is_refused(send_back(archivist, id), "published")
      expect send_back(bob, id).status() == 403
    }

    expect send_back(bob, 9).status() == 404
  })
}

test "a retried request doesn't send a box back again once it has been corrected" {
  with_server(() => {
    (archivist, ann, _) = set_up()
    ann_id = list_box(ann, 1)
    retrying = archivist.with_header("idempotency-key", "mistake")
    first = send_back(retrying, 1)
    expect ann.post("/boxes/1/submit", "").status() == 200
    expect send_back(retrying, 1).body == first.body
    expect standing_of(archivist.get("/boxes/1")) == "in_review null {ann_id}"
  })
}

// With a seed, the gate tries about 200 orders. Without one it stops after a few.
test "when a box is sent back as someone else claims it, exactly one of them gets it" (
  _order: sim.Seed,
) {
  set_time_limit(5m)
  with_server(() => {
    (archivist, ann, bob) = set_up()
    _ = list_box(ann, 1)
    expect archivist.post("/boxes/1/release", "").status() == 200
    (sent, claimed) = simulate(
      only: [],
      () => tasks.all(() => send_back(archivist, 1), () => bob.post("/boxes/1/claim", "")),
    )

    (winner, loser) = if sent.status() == 200 { (sent, claimed) } else { (claimed, sent) }
    expect is_refused(loser, "not_available") and winner.body == archivist.get("/boxes/1").body
  })
}

test "a box doesn't go back to a disabled person for whom it's handed in at that moment" (
  _order: sim.Seed,
) {
  set_time_limit(5m)
  with_server(() => {
    (archivist, ann, bob) = set_up()
    _ = list_box(ann, 1)
    expect archivist.post("/boxes/1/release", "").status() == 200
    bob_id = bob.post("/boxes/1/claim", "").text_at("claimant")
    expect archivist.post("/people/{bob_id}/disable", "").status() == 204
    (sent, _) = simulate(
      only: [],
      () => tasks.all(() => send_back(archivist, 1), () => archivist.post("/boxes/1/submit", "")),
    )

    expect is_refused(sent, "not_available") or is_refused(sent, "not_active")
    expect standing_of(archivist.get("/boxes/1")) == "in_review null {bob_id}"
  })
}

test "someone who's disabled as their box is sent back can't edit it" (_order: sim.Seed) {
  set_time_limit(5m)
  with_server(() => {
    (archivist, ann, _) = set_up()
    ann_id = list_box(ann, 1)
    (sent, disabling) = simulate(
      only: [],
      () => tasks.all(
        () => send_back(archivist, 1),
        () => archivist.post("/people/{ann_id}/disable", ""),
      ),
    )

    expect disabling.status() == 204
    expect standing_of(archivist.get("/boxes/1"))
      == if is_refused(sent, "not_active") { "in_review null {ann_id}" } else { standing_of(sent) }
    expect ann.post("/boxes/1/folders", `{"title":"Deeds"}`).status() == 401
  })
}
