// Keeps each series' Shelf in the database. Every change to a box comes through `change_shelf`,
// which holds the series' lock until the transaction ends, so changes to one series take turns.
import error
import json { Json }
import sql { Row }
import server/db { Tx }
import server/db_group
import ./access
import ./shelf { Box, Shelf, Stage, User }

// A Stage without its claimant, as it's stored and sent.
pub type Status = unprocessed | claimed | in_review
pub Status is Json
pub Status is Row

data BoxRow is Row { position: Int, label: Text, status: Status, claimant: Text? }

data Rows { boxes: Map<Int, BoxRow> = Map() }

fn Rows.tables(edit self, edit tables: db_group.Tables) {
  tables.rows("box (series_id, id)", edit @boxes)
}

// Saves only the rows that differ afterward. If `change` fails, nothing is saved.
pub fn change_shelf(
  edit tx: Tx,
  series_id: Int,
  user: User,
  change: pure fn(edit Shelf) fails error.Error,
) {
  // The group needs no rule of its own, since its rows come from a Shelf.
  _ = db_group.update(
    edit tx,
    db_group.key(["{series_id}"]),
    Rows {},
    Rows.tables,
    _ => true,
    rows => {
      var opened = Shelf(user, rows.to_boxes())
      change(edit opened)
      rows = Rows.of(opened.boxes)
    },
  )
}

// Like `change_shelf`, for the series that has this box. A box never leaves its series, so that can
// be looked up before the lock is taken.
pub fn change_around_box(
  edit tx: Tx,
  box_id: Int,
  user: User,
  change: pure fn(edit Shelf) fails error.Error,
) {
  series_id = error.found(tx.one<Int>("select series_id from {access.boxes()} where id = {box_id}"))
  change_shelf(edit tx, series_id, user, change)
}

pub fn new_box_id(edit tx: Tx) -> Int { db_group.next_id(edit tx, "box (id)") }

fn Rows.to_boxes(self) -> List<Box> {
  @boxes.entry_list().sorted_by(entry => entry.value.position).map(entry => {
    Box { id: entry.key, label: entry.value.label, stage: entry.value.stage() }
  })
}

fn Rows.of(boxes: [Box]) -> Rows {
  var rows = Rows {}
  for position, box in boxes { rows.boxes[box.id] = BoxRow.of(box, position) }
  rows
}

fn BoxRow.stage(self) -> Stage {
  match @status {
    :unprocessed => :unprocessed
    :claimed => :claimed(@claimant else panic("a constraint gives each claimed box a claimant"))
    :in_review => :in_review
  }
}

fn BoxRow.of(box: Box, position: Int) -> BoxRow {
  status: Status = match box.stage {
    :unprocessed => :unprocessed
    :claimed(_) => :claimed
    :in_review => :in_review
  }

  claimant: Text? = if box.stage is :claimed(id) { id } else { none }
  BoxRow { position, label: box.label, status, claimant }
}
