// No route should be able to send these statements, so the tests send them directly.
import sql
import server/scenarios
import server/test_db
import ./scene { add_folders, add_series, folder_list, publish, signed_in, with_server }

with scenarios

fn database_refuses(take statement: Sql) -> Bool {
  with db.Pool = db.new_pool(), db.Db = test_db.of_scene() {
    _ = db.execute(db.unchecked(statement)) catch _ { return true }
  }

  false
}

test "the database itself guards published numbers" {
  with_server(() => {
    archivist = signed_in("archivist")
    add_series(archivist, boxes: 2)
    add_folders(archivist, 1, ["Deeds"])
    add_folders(archivist, 2, ["Maps"])
    _ = publish(archivist, 1)

    expect database_refuses("update folder set suffix = 'a' where id = 1")
    expect database_refuses("update folder set whole = 9 where id = 1")
    expect database_refuses("update folder set box_id = 2 where id = 1")
    expect database_refuses("delete from folder where id = 1")
    expect database_refuses("update box set status = 'unprocessed' where id = 1")
    expect database_refuses("update box set label = '9' where id = 1")
    expect database_refuses("update box set set_aside = 1 where id = 1")
    expect database_refuses("update box set spare = 1 where id = 2")
    expect database_refuses("update folder set whole = 1 where id = 2")
    expect database_refuses("update folder set box_id = 1 where id = 2")
    expect database_refuses(
      "insert into folder (series_id, box_id, whole, suffix) values (1, 1, 9, '')"
    )

    expect not database_refuses("update folder set whole = 9 where id = 2")
    expect folder_list(archivist, 1) == "1 Deeds" and folder_list(archivist, 2) == "9 Maps"
  })
}

// That can happen when rows are restored by hand, and their sequences aren't.
test "an id that the database gives out twice doesn't overwrite a box or a folder" {
  with_server(() => {
    archivist = signed_in("archivist")
    add_series(archivist, boxes: 2)
    add_folders(archivist, 1, ["Deeds"])
    expect not database_refuses("alter sequence box_id_seq restart")
    expect not database_refuses("alter sequence folder_id_seq restart")

    expect archivist.post("/boxes/2/folders", `{"title":"Maps"}`).status() == 500
    expect archivist.post("/series/1/boxes", `{"label":"3"}`).status() == 500
    expect folder_list(archivist, 1) == "1 Deeds" and folder_list(archivist, 2) == ""
    expect archivist.get("/boxes/1").text_at("label") == "1"
  })
}
