// Databases that an older build wrote, and older builds on a database that this one has opened.
// A build stands here for its list of migrations, which it runs before it writes or serves
// anything.
import sql
import server/db { Schema }
import server/scenarios { start }
import server/test_db
import ./database { Migrations }
import ./scene {
  add_folders, add_series, folder_list, set_aside, signed_in, volunteer, with_server_on,
}

with scenarios

// The migrations of the last build that didn't have this column.
fn steps_before_column(name: Str) -> List<db.Step> {
  at = Migrations.steps.find_where(
    step => step.statement().with_placeholders().contains("add column {name} ")
  ) else panic("a migration adds that column")
  copy Migrations.steps[..at]
}

type BeforeCounts {}
BeforeCounts is Schema { steps = steps_before_column("set_aside") }

type BeforeSendingBack {}
BeforeSendingBack is Schema { steps = steps_before_column("handed_in_by") }

fn can_start<Build: Schema>() -> Bool {
  var opened = test_db.of_scene()
  with db.Pool = db.new_pool() {
    opened.migrate<Build>() catch e {
      expect e.operator_message().contains("block_rollback")
      return false
    }
  }

  true
}

// Earlier builds ran the migrations without marking any as needed.
const unmarked: Sql = "update st_step set blocks_rollback = false"

test "a build from before counts or sending back can't start on a database that was upgraded earlier" {
  with_server_on(Migrations.steps, [unmarked], () => {
    archivist = signed_in("archivist")
    ann = volunteer(archivist, "ann")
    add_series(archivist, boxes: 2)
    expect set_aside(archivist, 1, 10).status() == 200
    ann_id = ann.post("/boxes/1/claim", "").text_at("claimant")
    add_folders(ann, 1, ["Deeds"])
    expect ann.post("/boxes/1/submit", "").status() == 200
    add_folders(archivist, 2, ["Maps"])

    expect not can_start<BeforeSendingBack>()
    expect not can_start<BeforeCounts>()

    start([])
    expect folder_list(archivist, 2) == "11 Maps"
    expect archivist.post("/boxes/1/send-back", "").text_at("claimant") == ann_id
  })
}

test "a database from before counts is upgraded, and its build then can't start" {
  written: Sql = """
    insert into series (title) values ('Mill papers');
    insert into box (series_id, position, label, status) values (1, 0, '1', 'unprocessed');
    insert into folder (series_id, box_id, whole, suffix) values (1, 1, 1, ''), (1, 1, 2, '');
    insert into description (folder_id, title, notes) values (1, 'Deeds', ''), (2, 'Wills', '');
    update box set status = 'published'
    """
  with_server_on(BeforeCounts.steps, [written], () => {
    expect folder_list(signed_in("archivist"), 1) == "1 Deeds, 2 Wills"
    expect can_start<Migrations>()
    expect not can_start<BeforeCounts>()
  })
}

type OneStepBehind {}
OneStepBehind is Schema { steps = Migrations.steps[..Migrations.steps.size - 1] }

// Every older build lacks the last migration, so this covers one that's added later too.
test "whichever build wrote the database, one that lacks a migration can't start after this one" {
  set_time_limit(5m)
  with_server_on(Migrations.steps[..each(1..=Migrations.steps.size)], [unmarked], () => {
    expect not can_start<OneStepBehind>()
    expect can_start<Migrations>()
  })
}
