// Keeps each series' Shelf in the database. Every change to a box or a folder comes through
// `change_shelf`, which holds the series' lock until the transaction ends, so they take turns.
//
// A folder's description has a table of its own, so that a renumbering doesn't load all the text.
import error
import server/db { Tx }
import server/db_group
import ./access
import ./descriptions { Description }
import ./shelf { Shelf, User }
import ./shelf_rows { Rows }
import ./versions

fn list_tables(edit rows: Rows, edit tables: db_group.Tables) {
  tables.rows("box (series_id, id)", edit rows.boxes)
  tables.rows("folder (series_id, id)", edit rows.folders)
}

// Saves only the rows that differ afterward. If `change` fails, nothing is saved.
pub fn change_shelf(
  edit tx: Tx,
  series_id: Int,
  user: User,
  change: pure fn(edit Shelf) fails error.Error,
) {
  // The group needs no rule of its own, since its rows come from a Shelf.
  _ = db_group.update(
    edit tx,
    db_group.key(["{series_id}"]),
    Rows {},
    list_tables,
    _ => true,
    rows => rows.change_as(user, change),
  )
}

// Like `change_shelf`, for the series that has this box. A box never leaves its series, so that can
// be looked up before the lock is taken.
pub fn change_around_box(
  edit tx: Tx,
  box_id: Int,
  user: User,
  change: pure fn(edit Shelf) fails error.Error,
) {
  series_id = error.found(tx.one<Int>("select series_id from {access.boxes()} where id = {box_id}"))
  change_shelf(edit tx, series_id, user, change)
}

// Takes the lock of the box's series, and changes nothing.
fn lock_around_box(edit tx: Tx, box_id: Int, user: User) {
  change_around_box(edit tx, box_id, user, _ => {})
}

// The lock comes first, so the box can't change between reading its version and freezing it.
pub fn publish_box(edit tx: Tx, id: Int, user: User, reviewed: Str, anyway: Bool) {
  claim before versions.of_box(_, _) { lock_around_box(_, id, _) returned _ }
  claim before Shelf.publish_box(_, box_id, sent, compared, _) {
    box_id == id
      and sent == reviewed
      and any versions.of_box(_, hashed) returned version { hashed == id and version == compared }
  }

  lock_around_box(edit tx, id, user)
  current = versions.of_box(edit tx, id)
  change_around_box(edit tx, id, user, shelf => shelf.publish_box(id, reviewed, current, anyway))
}

pub fn new_box_id(edit tx: Tx) -> Int { db_group.next_id(edit tx, "box (id)") }

// Like `change_around_box`, for the series that has this folder.
pub fn change_around_folder(
  edit tx: Tx,
  folder_id: Int,
  user: User,
  change: pure fn(edit Shelf) fails error.Error,
) {
  series_id =
    error.found(tx.one<Int>("select series_id from {access.folders()} where id = {folder_id}"))
  change_shelf(edit tx, series_id, user, change)
}

// Returns the new folder's id.
pub fn add_folder(
  edit tx: Tx,
  box_id: Int,
  user: User,
  before: Int?,
  description: Description,
) -> Int {
  id = db_group.next_id(edit tx, "folder (id)")
  change_around_box(edit tx, box_id, user, shelf => shelf.add_folder(id, box_id, before))
  save_description(edit tx, id, description)
  id
}

// This takes the series' lock too, so the box can't change hands between the check and the save.
pub fn describe_folder(edit tx: Tx, id: Int, user: User, description: Description) {
  change_around_folder(edit tx, id, user, shelf => shelf.check_may_describe(id))
  save_description(edit tx, id, description)
}

fn save_description(edit tx: Tx, folder_id: Int, description: Description) {
  Description { title, dates, notes } = description
  tx.execute("""
    insert into {access.descriptions_to_edit()} (folder_id, title, date_from, date_to, notes)
    values ({folder_id}, {title}, {dates?.from}, {dates?.to}, {notes})
    on conflict (folder_id) do update set title = excluded.title,
      date_from = excluded.date_from, date_to = excluded.date_to, notes = excluded.notes
    """)
}
