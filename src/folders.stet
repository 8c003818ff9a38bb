// The routes for folders.
import error
import format { Flat }
import json { Json }
import sql { Row }
import server/db { Page, Tx }
import server/http { Created, MaybeStaff, SignedIn }
import server/owned
import server/row_ids { Id }
import server/verbs { Verbs }
import ./access { FolderRows }
import ./accounts { user_of }
import ./boxes
import ./descriptions { DateRange, Description }
import ./numbers { Number }
import ./paging
import ./shelving
import ./versions

pub fn add_routes(edit router: http.Router<Text>) {
  router.query("GET /boxes/:id/folders", list_folders)
  router.change("POST /boxes/:id/folders", add_folder)
  router.change("PUT /folders/:id", describe_folder)
  router.change("DELETE /folders/:id", remove_folder)
  router.change("POST /folders/:id/move", move_folder)
}

// A folder's row, joined to its description's.
pub data Listing {
  id: Id<FolderRows>,
  box_id: Int,
  number: Number,
  title: Text,
  date_from: Text?,
  date_to: Text?,
  notes: Text,
}

pub Listing is Row

pub fn Listing.dates(self) -> DateRange? { DateRange { from: try @date_from, to: try @date_to } }

pub fn listings() -> sql.Rows<Listing> {
  """
    select id, box_id, whole, suffix, title, date_from, date_to, notes
    from {access.folders()} join {access.descriptions()} on folder_id = id
    """
}

data FolderView {
  id: Id<FolderRows>,
  box_id: Int,
  number: Text,
  title: Text,
  dates: DateRange?,
  notes: Text,
}

FolderView is Json { writes_null = true }
FolderView is row_ids.Searchable { skip dates }

fn Listing.view(self) -> FolderView {
  FolderView {
    id: @id,
    box_id: @box_id,
    number: "{@number}",
    title: @title,
    dates: @dates(),
    notes: @notes,
  }
}

fn view(edit tx: Tx, id: Int) -> FolderView {
  error.found(tx.one<Listing>("select * from {listings()} listing where id = {id}")).view()
}

data FolderPage is Json { page: Flat<Page<FolderView>>, version: Text }

// A query reads the database at one moment, so the version is that of the folders on the page.
fn list_folders(_: SignedIn<Text>, edit tx: Tx, id: Int, wanted: owned.Wanted<500>) -> FolderPage {
  boxes.check_exists(edit tx, id)
  ids = tx.all<Int>("select id from {access.folders()} where box_id = {id} order by whole, suffix")
  page = paging.page_of(ids, wanted.page())
  listed = tx.all<Listing>(
    "select * from {listings()} listing where id = any({page.items}) order by whole, suffix"
  )
  FolderPage {
    page: Flat(Page { items: listed.map(listing => listing.view()), next: page.next }),
    version: versions.of_box(edit tx, id),
  }
}

data NewFolder is Json { description: Flat<Description>, before: Int? }

fn add_folder(
  caller: MaybeStaff<Text>,
  edit tx: Tx,
  id: Int,
  new: NewFolder,
) -> Created<FolderView> {
  folder_id = shelving.add_folder(edit tx, id, user_of(caller), new.before, new.description.value)
  Created(view(edit tx, folder_id))
}

fn describe_folder(
  caller: MaybeStaff<Text>,
  edit tx: Tx,
  id: Int,
  description: Description,
) -> FolderView {
  shelving.describe_folder(edit tx, id, user_of(caller), description)
  view(edit tx, id)
}

fn remove_folder(caller: MaybeStaff<Text>, edit tx: Tx, id: Int) {
  shelving.change_around_folder(edit tx, id, user_of(caller), shelf => shelf.remove_folder(id))
}

data FolderMove is Json { box_id: Int, before: Int? }

fn move_folder(caller: MaybeStaff<Text>, edit tx: Tx, id: Int, to: FolderMove) -> FolderView {
  shelving.change_around_folder(
    edit tx,
    id,
    user_of(caller),
    shelf => shelf.move_folder(id, to.box_id, to.before),
  )
  view(edit tx, id)
}
