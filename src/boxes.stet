// The routes for boxes. The Shelf decides who may do what to one.
import error
import json { Json }
import sql { Row }
import unicode
import server/db { Tx }
import server/http { Created, MaybeStaff, SignedIn }
import server/row_ids { Id }
import server/verbs { Verbs }
import ./access { BoxRows }
import ./accounts { user_of }
import ./appearance
import ./series
import ./shelf { Count, User }
import ./shelf_rows { Status }
import ./shelving { change_around_box }

pub fn add_routes(edit router: http.Router<Text>) {
  router.query("GET /series/:id/boxes", list_boxes)
  router.change("POST /series/:id/boxes", add_box)
  router.query("GET /boxes/:id", show_box)
  router.change("DELETE /boxes/:id", remove_box)
  router.change("POST /boxes/:id/move", move_box)
  router.change("POST /boxes/:id/set-aside", set_aside)
  router.change("POST /boxes/:id/claim", claim_box)
  router.change("POST /boxes/:id/release", release_box)
  router.change("POST /boxes/:id/submit", submit_box)
  router.change_after("POST /boxes/:id/send-back", find_disabled, send_back_box)
  router.with_errors(send_warning, group => group.change("POST /boxes/:id/publish", publish_box))
}

data BoxView is Row {
  id: Id<BoxRows>,
  series_id: Int,
  label: Text,
  status: Status,
  claimant: Text?,
  handed_in_by: Text?,
  set_aside: Int,
  spare: Int,
  folder_count: Int,
  first_number: Text?,
  last_number: Text?,
}

BoxView is Json { writes_null = true }

fn views(edit tx: Tx, which: sql.Fragment<BoxView>) -> List<BoxView> {
  tx.all<BoxView>("""
    select box.id, box.series_id, label, status, claimant, handed_in_by, set_aside, spare,
      count(folder.id) as folder_count,
      (array_agg(whole || suffix order by whole, suffix))[1] as first_number,
      (array_agg(whole || suffix order by whole desc, suffix desc))[1] as last_number
    from {access.boxes()} left join {access.folders()} on box_id = box.id where {which}
    group by box.id, box.series_id, position, label, status, claimant, handed_in_by,
      set_aside, spare
    order by position
    """)
}

data BoxList is Json { items: List<BoxView> }

fn list_boxes(_: SignedIn<Text>, edit tx: Tx, id: Int) -> BoxList {
  series.check_exists(edit tx, id)
  BoxList { items: views(edit tx, "box.series_id = {id}") }
}

fn show_box(_: SignedIn<Text>, edit tx: Tx, id: Int) -> BoxView { view(edit tx, id) }

pub fn check_exists(edit tx: Tx, id: Int) {
  _ = error.found(tx.one<Int>("select id from {access.boxes()} where id = {id}"))
}

fn view(edit tx: Tx, id: Int) -> BoxView { error.found(views(edit tx, "box.id = {id}").first()) }

type Label = Text where it.char_count() <= 40, not appearance.is_blank(it), "can't be blank"
data NewBox is Json { label: Label, before: Int?, set_aside: Count = 0 }

fn add_box(caller: MaybeStaff<Text>, edit tx: Tx, id: Int, new: NewBox) -> Created<BoxView> {
  series.check_exists(edit tx, id)
  box_id = shelving.new_box_id(edit tx)
  shelving.change_shelf(edit tx, id, user_of(caller), shelf => {
    shelf.add_box(box_id, unicode.trim(new.label), new.before, new.set_aside)
  })

  Created(view(edit tx, box_id))
}

fn remove_box(caller: MaybeStaff<Text>, edit tx: Tx, id: Int) {
  change_around_box(edit tx, id, user_of(caller), shelf => shelf.remove_box(id))
}

data BoxMove is Json { before: Int? }

fn move_box(caller: MaybeStaff<Text>, edit tx: Tx, id: Int, to: BoxMove) -> BoxView {
  change_around_box(edit tx, id, user_of(caller), shelf => shelf.move_box(id, to.before))
  view(edit tx, id)
}

// Call this before reading the body, so that an unknown box gets 404 and a volunteer 403, whatever
// the body is.
fn archivist_for_box(caller: MaybeStaff<Text>, edit tx: Tx, id: Int) -> User {
  check_exists(edit tx, id)
  user = user_of(caller)
  user.check_is_archivist()
  user
}

data SetAside is Json { count: Count }

fn set_aside(
  caller: MaybeStaff<Text>,
  edit tx: Tx,
  id: Int,
  body: http.Later<SetAside>,
) -> BoxView {
  user = archivist_for_box(caller, edit tx, id)
  count = body.read().count
  change_around_box(edit tx, id, user, shelf => shelf.set_aside(id, count))
  view(edit tx, id)
}

fn claim_box(caller: MaybeStaff<Text>, edit tx: Tx, id: Int) -> BoxView {
  change_around_box(edit tx, id, user_of(caller), shelf => shelf.claim_box(id))
  view(edit tx, id)
}

fn release_box(caller: MaybeStaff<Text>, edit tx: Tx, id: Int) -> BoxView {
  change_around_box(edit tx, id, user_of(caller), shelf => shelf.release_box(id))
  view(edit tx, id)
}

fn submit_box(caller: MaybeStaff<Text>, edit tx: Tx, id: Int) -> BoxView {
  change_around_box(edit tx, id, user_of(caller), shelf => shelf.submit_box(id))
  view(edit tx, id)
}

data SendBack { box_id: Int, disabled: List<Text> }

// Who handed the box in can change until its series is locked, so this finds everyone who's
// disabled. Someone who's disabled just afterward keeps the box, as they would any other claim.
fn find_disabled(_: MaybeStaff<Text>, take _key: http.CallKey, id: Int) -> SendBack {
  SendBack { box_id: id, disabled: accounts.disabled_ids() }
}

fn send_back_box(caller: MaybeStaff<Text>, edit tx: Tx, asked: SendBack) -> BoxView {
  SendBack { box_id, disabled } = asked
  change_around_box(
    edit tx,
    box_id,
    user_of(caller),
    shelf => shelf.send_back_box(box_id, disabled),
  )
  view(edit tx, box_id)
}

data Review is Json { reviewed: Text, anyway: Bool = false }

fn publish_box(
  caller: MaybeStaff<Text>,
  edit tx: Tx,
  id: Int,
  body: http.Later<Review>,
) -> BoxView {
  user = archivist_for_box(caller, edit tx, id)
  review = body.read()
  shelving.publish_box(edit tx, id, user, review.reviewed, review.anyway)
  view(edit tx, id)
}

// The same fields as in the usual error reply.
data Warning is Json { error: Text, code: Text }

// The usual reply, `http.json_errors`, sends only an error's reason. That's also a line for the
// log, so a label in it would be escaped and logged. Any other refusal is passed on to the usual
// reply.
fn send_warning(_: http.Request, refusal: error.Error) -> http.Response {
  message = shelf.warning_in(refusal) else fail refusal
  http.json(refusal.status, json.encode(Warning { error: message, code: refusal.code }))
}
