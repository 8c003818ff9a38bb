// Tests of the whole server.
import json
import tasks
import server/scenarios { Reply, TestClient, anonymous }
import ./model { Action, Model, SeenBox, Step }
import ./scene { add_folders, add_series, folder_list, signed_in, volunteer, with_server }

with scenarios

fn send(client: TestClient, action: Action, label: Str) -> Reply {
  (box, folder) = ("/boxes/{action.box_id}", "/folders/{action.folder_id}")
  var body = json.object()
  if action.before is some(id) { body = body.put("before", id) }
  match action.kind {
    :add_box => client.post("/series/1/boxes", body.put("label", label).finish())
    :remove_box => client.delete(box)
    :move_box => client.post("{box}/move", body.finish())
    :claim_box => client.post("{box}/claim", "")
    :release_box => client.post("{box}/release", "")
    :submit_box => client.post("{box}/submit", "")
    :publish_box => client.post("{box}/publish", "")
    :add_folder => client.post("{box}/folders", body.put("title", label).finish())
    :remove_folder => client.delete(folder)
    :move_folder => client.post("{folder}/move", body.put("box_id", action.box_id).finish())
    :describe_folder => client.put(folder, `{"title":"Corrected"}`)
  }
}

fn seen_by(client: TestClient) -> List<SeenBox> {
  listed = client.get("/series/1/boxes")
  List.filled_by(listed.int_at("items.size"), at => {
    id = listed.int_at("items.{at}.id")
    page = client.get("/boxes/{id}/folders")
    SeenBox {
      id,
      folders: List.filled_by(
        page.int_at("items.size"),
        place => (page.int_at("items.{place}.id"), page.text_at("items.{place}.number")),
      ),
    }
  })
}

type Steps = List<Step> where it.size <= 24

test "the server agrees with the model" (steps: Steps) {
  set_time_limit(5m)
  with_server(() => {
    archivist = signed_in("archivist")
    clients = [archivist, volunteer(archivist, "ann"), volunteer(archivist, "bo")]
    add_series(archivist, boxes: 0)
    var expected = Model()
    for turn, step in model.opening_steps() + steps {
      action = expected.action_for(step)
      reply = send(clients[Int(action.who)], action, "{turn}")
      if expected.allows(action) {
        expect reply.status() is 200 | 201 | 204
        expected.apply(action, if reply.status() == 201 { reply.int_at("id") } else { 0 })
      } else {
        expect reply.status() is 403 | 404 | 409
      }

      expected.check(seen_by(archivist))
    }
  })
}
