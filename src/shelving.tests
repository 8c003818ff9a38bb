// Races between transactions. These start no server and sign nobody in, so a run is short, and the
// gate can try many mixes of changes.
import fake_net
import sim
import tasks
import server/db { Schema }
import server/test_db
import ./database
import ./numbers { Number }
import ./shelf { Box, Folder }

// Box 1 is Ann's, box 2 is Bob's and has folder 1, and box 3 is unprocessed. Ann once handed
// in box 2, and Bob box 3.
const seed = db.step(
  "seed",
  """
    insert into st_member (id, name, login_name, stamp)
    select id, id, id, '' from unnest(array['ann', 'bob', 'cy']) id;
    insert into series (title) values ('Mill papers');
    insert into box (series_id, position, label, status, claimant)
    values (1, 0, '1', 'claimed', 'ann'), (1, 1, '2', 'claimed', 'bob'), (1, 2, '3', 'unprocessed', null);
    update box set handed_in_by = 'ann' where id = 2;
    update box set handed_in_by = 'bob' where id = 3;
    insert into folder (series_id, box_id, whole, suffix) values (1, 2, 1, '');
    insert into description (folder_id, title, notes) values (1, 'Maps', '')
    """,
)

with fake_net.Network = test_db.network(),
  Net = fake_net.FakeNet {},
  test_db.TestDb = test_db.new(database.Migrations.steps + [seed]),
  db.Pool = db.new_pool()

// Connects as main does. Each test provides `db.Db` itself, since a `with` in here wouldn't apply
// to its closure.
fn connect(work: fn(take db.Database)) { test_db.connect(db.all_read_committed(), work) }

fn seeded_boxes() -> List<Box> {
  maps = Folder { id: 1, number: Number { whole: 1 } }
  [
    Box { id: 1, label: "1", stage: :claimed("ann") },
    Box { id: 2, label: "2", stage: :claimed("bob"), folders: [maps], handed_in_by: "ann" },
    Box { id: 3, label: "3", handed_in_by: "bob" },
  ]
}

fn user(id: Str) -> User { User { id, is_archivist: id == "archivist" } }

// Most of these get in each other's way.
table Change             | who: Str {
  claim_third_as_ann     | "ann"
  claim_third_as_cy      | "cy"
  claim_second           | "cy"
  add_to_first           | "ann"
  add_to_second          | "bob"
  add_to_front_of_second | "archivist"
  remove_maps            | "bob"
  move_maps              | "archivist"
  release_second         | "archivist"
  submit_second          | "bob"
  send_back_second       | "archivist"
  send_back_third        | "archivist"
  publish_second         | "archivist"
  move_second            | "archivist"
  remove_third           | "archivist"
  set_aside_for_first    | "archivist"
  set_aside_for_second   | "archivist"
}

fn Change.apply(self, edit shelf: Shelf, new_id: Int) {
  match self {
    :claim_third_as_ann | :claim_third_as_cy => shelf.claim_box(3)
    :claim_second => shelf.claim_box(2)
    :add_to_first => shelf.add_folder(new_id, 1, none)
    :add_to_second => shelf.add_folder(new_id, 2, none)
    :add_to_front_of_second => shelf.add_folder(new_id, 2, 1)
    :remove_maps => shelf.remove_folder(1)
    :move_maps => shelf.move_folder(1, 3, none)
    :release_second => shelf.release_box(2)
    :submit_second => shelf.submit_box(2)
    :send_back_second => shelf.send_back_box(2, disabled: [])
    :send_back_third => shelf.send_back_box(3, disabled: [])
    :publish_second => shelf.publish_box(2, "v1", "v1", anyway: true)
    :move_second => shelf.move_box(2, 1)
    :remove_third => shelf.remove_box(3)
    :set_aside_for_first => shelf.set_aside(1, 5)
    :set_aside_for_second => shelf.set_aside(2, 5)
  }
}

fn status_of(work: fn() fails error.Error) -> Int {
  work() catch e { return e.status }
  200
}

// Returns each change's status, and the rows that they leave, when they take turns in this order.
fn in_turn(changes: [Change], order: [Int]) -> (List<Int>, Rows) {
  var rows = Rows.of(seeded_boxes()), statuses = List.filled(changes.size, 0)
  for at in order {
    statuses[at] = status_of(
      () => rows.change_as(user(changes[at].who), shelf => changes[at].apply(edit shelf, 10 + at))
    )
  }

  (statuses, rows)
}

fn stored_rows() -> Rows {
  db.transaction(
    tx => db_group.update(edit tx, db_group.key(["1"]), Rows {}, list_tables, _ => true, _ => {}).1
  )
}

test "any three changes at once end as they would have one after another" (
  changes: [Change; 3],
  _order: sim.Seed,
) {
  set_time_limit(5m)
  connect(connection => with db.Db = connection {
    statuses = simulate(
      only: [],
      () => tasks.map_index(3, at => status_of(() => db.transaction(tx => {
        change_shelf(
          edit tx,
          1,
          user(changes[at].who),
          shelf => changes[at].apply(edit shelf, 10 + at),
        )
      }))),
    )

    outcome = (statuses, stored_rows())
    orders = [[0, 1, 2], [0, 2, 1], [1, 0, 2], [1, 2, 0], [2, 0, 1], [2, 1, 0]]
    expect orders.any(order => in_turn(changes, order) == outcome)
  })
}

fn title_of_maps() -> Text? {
  db.one<Text>("select title from {access.descriptions()} where folder_id = 1")
}

test "a volunteer's correction never lands after their box has been taken from them" (
  _order: sim.Seed,
) {
  set_time_limit(5m)
  ending = each(Change.release_second, :publish_second)
  connect(connection => with db.Db = connection {
    (status, reviewed) = simulate(
      only: [],
      () => tasks.all(
        () => status_of(
          () => db.transaction(tx => describe_folder(edit tx, 1, user("bob"), Description {
            title: "Plans",
          }))
        ),
        () => {
          db.transaction(
            tx => change_shelf(edit tx, 1, user("archivist"), shelf => ending.apply(edit shelf, 0))
          )
          title_of_maps()
        },
      ),
    )

    expect title_of_maps() == reviewed
    expect (status == 200 and reviewed == "Plans") or (status == 403 and reviewed == "Maps")
  })
}

fn listed_in_second(edit tx: Tx) -> List<Text> {
  tx.all<Text>("""
    select concat(whole, suffix, ' ', title) from {access.folders()}
    join {access.descriptions()} on folder_id = id where box_id = 2 order by whole, suffix
    """)
}

type Meddling =
  | add_folder
  | correct_title
  | remove_folder
  | renumber
  | set_aside_earlier
  | set_aside_for_it

fn Meddling.apply(self, edit tx: Tx) {
  plans = Description { title: "Plans" }
  match self {
    :add_folder => _ = add_folder(edit tx, 2, user("bob"), none, plans)
    :correct_title => describe_folder(edit tx, 1, user("bob"), plans)
    :remove_folder => change_around_folder(edit tx, 1, user("bob"), shelf => shelf.remove_folder(1))
    :renumber => _ = add_folder(edit tx, 1, user("ann"), none, plans)
    :set_aside_earlier =>
      change_around_box(edit tx, 1, user("archivist"), shelf => shelf.set_aside(1, 5))
    :set_aside_for_it =>
      change_around_box(edit tx, 2, user("archivist"), shelf => shelf.set_aside(2, 5))
  }
}

test "a change that arrives as a box is published is never frozen with it" (
  meddling: Meddling,
  _order: sim.Seed,
) {
  set_time_limit(5m)
  connect(connection => with db.Db = connection {
    version = db.snapshot(tx => versions.of_box(edit tx, 2))
    (published, changed) = simulate(
      only: [],
      () => tasks.all(
        () => status_of(
          () => db.transaction(
            tx => publish_box(edit tx, 2, user("archivist"), version, anyway: true)
          )
        ),
        () => status_of(() => db.transaction(tx => meddling.apply(edit tx))),
      ),
    )

    status = stored_rows().boxes[2].status
    if published == 200 {
      expect status is :published and db.snapshot(tx => listed_in_second(edit tx)) == ["1 Maps"]
      expect match meddling {
        :add_folder | :correct_title | :remove_folder => changed == 403
        :renumber => changed == 200
        :set_aside_earlier => changed == 409
        // Its own count isn't part of its version, so that may have come first.
        :set_aside_for_it => changed is 200 | 409
      }

      expect stored_rows().boxes.all((_, row) => row.set_aside == 0 and row.spare == 0)
    } else {
      expect meddling is not :set_aside_for_it
      expect published == 409 and changed == 200 and status is :claimed
    }
  })
}
