// A series' boxes and folders in shelf order, and every change that can be made to them. Nothing
// here knows about requests or tables.
part shelf_any_order
part shelf_ids
part shelf_numbering
part shelf_numbering_lemmas
part shelf_places
part shelf_places_lemmas
part shelf_publishing_lemmas
part shelf_spare
part shelf_spare_lemmas

import error
import ./appearance
import ./numbers { Number }

pub const max_boxes = 1_000
pub const max_folders = 10_000

pub data User { id: Text, is_archivist: Bool }

// `claimed` holds the claimant's id, so a box has room for only one.
pub type Stage = unprocessed | claimed(Text) | in_review | published

pub data Folder { id: Int, number: Number }

pub type Count = Int where 0 <= it <= 1_000

// `set_aside` is how many numbers the box should have in all. `spare` is how many unused ones it
// really has after its last folder, which is worked out along with the folders' numbers.
// `handed_in_by` is the last claimant whose claim ended with the box being handed in.
pub data Box {
  id: Int,
  label: Text,
  stage: Stage = :unprocessed,
  folders: List<Folder> = [],
  set_aside: Count = 0,
  spare: Count = 0,
  handed_in_by: Text? = none,
}

// A series as one user has opened it. Each method acts as that user.
pub type Shelf { user: User, pub readonly boxes: List<Box> }
  claim is_in_order(@boxes)
  claim has_distinct_ids(@boxes)
  claim every method { @user == old @user }
  // Numbers run on and spare ones are shared out, as on an empty shelf. This isn't asked of a
  // series that's opened, so that one which was numbered by hand can still be changed.
  claim every method {
    if runs_on(old @boxes) { runs_on(@boxes) }
  }
  // Only moving a box, or outgrowing a count, can bring a suffix to an unpublished folder.
  claim every method except [move_box] {
    if is_as_planned(old @boxes) and is_within_counts(@boxes) { is_as_planned(@boxes) }
  }
  // A cited number always leads to the same folder in the same box.
  claim every method { keeps_published(old @boxes, @boxes) }
  // A change that's refused changes nothing.
  claim every method {
    if fails { @boxes == old @boxes }
  }
  // No other change puts a folder in a box.
  claim every method except [add_folder, move_folder] {
    every later in @boxes {
      every folder in later.folders {
        (old @boxes).any(box => box.id == later.id and box.folders.any(had => had.id == folder.id))
      }
    }
  }
  // No other change loses or reorders a box's folders.
  claim every method except [add_folder, remove_folder, move_folder] {
    every box in old @boxes {
      box.folders.is_empty()
        or @boxes.any(later => later.id == box.id and has_same_folders(box.folders, later.folders))
    }
  }
  // No other change loses, gains, relabels or reorders the boxes.
  claim every method except [add_box, remove_box, move_box] {
    @boxes.size == (old @boxes).size
      and every at, box in old @boxes { @boxes[at].id == box.id and @boxes[at].label == box.label }
  }
  // A box is never given a label that looks like another's. Two that were stored so may stay.
  claim every method { adds_no_look_alike(old @boxes, @boxes) }
  // Not even the archivist passes a claim on, or makes one for someone who didn't hand that box in.
  claim every method {
    passes_no_claim_on(old @boxes, @boxes, @user.id, may_send_back: @user.is_archivist)
  }
  // No other change makes a claim for someone else.
  claim every method except [send_back_box] {
    passes_no_claim_on(old @boxes, @boxes, @user.id, may_send_back: false)
  }
  // No other change ends a claim, or takes a box to another stage. These touch only the box that
  // they name.
  claim every method except [
    claim_box,
    release_box,
    submit_box,
    send_back_box,
    publish_box,
    remove_box,
  ] {
    every box in old @boxes {
      @boxes.any(later => later.id == box.id and later.stage == box.stage)
    }
  }
  // No other change touches a count.
  claim every method except [set_aside, publish_box, remove_box] {
    every box in old @boxes {
      @boxes.any(later => later.id == box.id and later.set_aside == box.set_aside)
    }
  }
  // Only handing a box in changes who it was handed in by.
  claim every method except [submit_box] {
    every box in old @boxes, later in @boxes {
      if later.id == box.id { later.handed_in_by == box.handed_in_by }
    }
  }
  // A volunteer can only claim an unprocessed box, and then edit its folders or give it up.
  claim every method {
    @user.is_archivist or respects_boxes(old @boxes, @boxes, @user.id)
  }

pub spec fn keeps_published(before: [Box], after: [Box]) -> Bool {
  every box in before {
    if box.stage is :published { after.any(later => is_still_citable(box, later)) }
  }
}

spec fn adds_no_look_alike(before: [Box], after: [Box]) -> Bool {
  every later in after {
    before.any(box => box.id == later.id and box.label == later.label) or every other in after {
      other.id == later.id or appearance.key(other.label) != appearance.key(later.label)
    }
  }
}

// Each claim was there before, or the actor made it for themselves on an unprocessed box. With
// `may_send_back`, they may also have given an unclaimed box to the person who handed it in.
pub spec fn passes_no_claim_on(
  before: [Box],
  after: [Box],
  actor: Text,
  may_send_back: Bool,
) -> Bool {
  every later in after {
    if later.stage is :claimed(holder) {
      any box in before {
        is_taken_up = box.stage is :unprocessed and holder == actor
        is_sent_back = box.stage is :unprocessed | :in_review and box.handed_in_by == holder
        box.id == later.id
          and (box.stage == later.stage or is_taken_up or (may_send_back and is_sent_back))
      }
    }
  }
}

pub spec fn respects_boxes(before: [Box], after: [Box], volunteer: Text) -> Bool {
  after.size == before.size and every at, box in before { is_respected(box, after[at], volunteer) }
}

spec fn is_still_citable(before: Box, after: Box) -> Bool {
  after.id == before.id
    and after.label == before.label
    and after.stage is :published
    and every folder in before.folders { after.folders.has(folder) }
}

spec fn is_respected(before: Box, after: Box, volunteer: Text) -> Bool {
  is_theirs = before.stage is :claimed(claimant) and claimant == volunteer
  is_taken_up =
    before.stage is :unprocessed and after.stage is :claimed(taker) and taker == volunteer
  is_given_up = is_theirs and after.stage is :unprocessed | :in_review
  after.id == before.id
    and after.label == before.label
    and after.set_aside == before.set_aside
    and (after.stage == before.stage or is_taken_up or is_given_up)
    and (is_theirs or has_same_folders(before.folders, after.folders))
}

// Fails with 500 if the numbers are out of order, or an id is repeated.
pub fn Shelf.new(take user: User, take boxes: List<Box>) -> Shelf {
  claim succeeds == (is_in_order(boxes) and has_distinct_ids(boxes))
  claim if succeeds { result.user == user and result.boxes == boxes }

  check_order(boxes)
  check_ids(boxes)
  Shelf { user, boxes }
}

// Puts an empty box in front of the box `before`, or else at the end.
pub fn Shelf.add_box(edit self, id: Int, label: Str, before: Int?, set_aside: Count = 0) {
  spec added = Box { id, label, set_aside }
  spec place = place_of(box_ids(old @boxes), before)
  spec shelved = (old @boxes)[..place] + [added] + (old @boxes)[place..]
  spec is_allowed = (old @user).is_archivist
    and (old @boxes).size < 1_000
    and is_place_among(box_ids(old @boxes), before)
    and every box in old @boxes {
      box.id != id and appearance.key(box.label) != appearance.key(label)
    }

  claim if succeeds { is_allowed }
  claim if set_aside == 0 { succeeds == is_allowed }
  claim if set_aside > 0 and has_no_empty_published(old @boxes) {
    succeeds == (is_allowed and none_would_be_short(shelved, place))
  }

  claim if succeeds { box_ids(@boxes) == put_in(box_ids(old @boxes), id, before) }
  claim if succeeds {
    if set_aside == 0 {
      @boxes == shelved
    } else {
      is_only_renumbered(shelved, @boxes) and not is_any_short(@boxes, place)
    }
  }

  @user.check_is_archivist()
  at = place_for_box(@boxes, before)
  key = appearance.key(label)
  if @boxes.any(box => appearance.key(box.label) == key) {
    fail error.conflict("This series already has a box with that label.", code: "label_taken")
  }

  if @boxes.size >= max_boxes {
    fail error.conflict("A series can have at most {max_boxes} boxes.", code: "series_full")
  }

  if @boxes.any(box => box.id == id) { fail id_in_use(id) }
  if set_aside == 0 {
    // It takes no number, so renumbering could only do harm: it would change a series that was
    // numbered by hand. Nor is the box refused because another in its stretch is short.
    @boxes.insert(at, Box { id, label })
    proof empty_box_is_passed_over(old @boxes, @boxes, at)
  } else {
    var boxes = copy @boxes
    boxes.insert(at, Box { id, label, set_aside })
    prove boxes == shelved
    renumber(edit boxes)
    proof room_is_checked(shelved, boxes, at)
    check_none_short(boxes, at)
    @boxes = boxes
  }

  proof if is_as_planned(old @boxes) { adding_box_keeps_to_plan(old @boxes, @boxes, at) }
}

pub fn Shelf.remove_box(edit self, id: Int) {
  claim succeeds
    == (@user.is_archivist and any box in old @boxes {
      box.id == id and box.stage is not :published and box.folders.is_empty()
    })

  claim if succeeds {
    rest = (old @boxes).filter(box => box.id != id)
    if has_spare(old @boxes, id) { is_only_renumbered(rest, @boxes) } else { @boxes == rest }
  }

  @user.check_is_archivist()
  at = find_box(@boxes, id)
  @boxes[at].check_not_published()
  if not @boxes[at].folders.is_empty() {
    fail error.conflict("Only an empty box can be removed.", code: "not_empty")
  }

  removed = @boxes.remove(at)

  // No other box had this id.
  prove @boxes == (old @boxes).filter(box => box.id != id)

  // An empty box holds only spare numbers. If it had none there's no gap to close, and a series
  // that was numbered by hand keeps its numbers.
  if removed.spare > 0 {
    renumber(edit @boxes)
  } else {
    proof empty_box_is_passed_over(@boxes, old @boxes, at)
  }

  proof if is_as_planned(old @boxes) { removing_box_keeps_to_plan(old @boxes, @boxes, at) }
}

// Says how many numbers an unpublished box should have in all.
pub fn Shelf.set_aside(edit self, id: Int, count: Count) {
  claim if succeeds {
    @user.is_archivist and (old @boxes).any(box => box.id == id and box.stage is not :published)
  }

  // Lowering or repeating a count always succeeds, and raising one does just when there's room.
  claim every at, box in old @boxes {
    if @user.is_archivist and box.id == id and box.stage is not :published {
      if count <= box.set_aside {
        succeeds
      } else if has_no_empty_published(old @boxes) {
        succeeds
          == none_would_be_short((old @boxes).with_item_at(at, Box { ..box, set_aside: count }), at)
      }
    }
  }

  claim every at, box in old @boxes {
    if succeeds and box.id == id and count > box.set_aside { not is_any_short(@boxes, at) }
  }

  claim if succeeds {
    every at, box in old @boxes {
      differs_only_in_numbers(
        if box.id == id { Box { ..box, set_aside: count } } else { box },
        @boxes[at],
      )
    }
  }

  // It never changes a published number.
  claim every at, box in old @boxes { box.stage is not :published or @boxes.get(at) == box }

  @user.check_is_archivist()
  at = find_box(@boxes, id)
  @boxes[at].check_not_published()
  if count == @boxes[at].set_aside { return }

  var boxes = copy @boxes
  boxes[at].set_aside = count
  spec counted = boxes
  renumber(edit boxes)
  proof room_is_checked(counted, boxes, at)
  if count > @boxes[at].set_aside {
    check_none_short(boxes, at)
    proof if is_as_planned(@boxes) { raising_count_keeps_to_plan(@boxes, boxes, at) }
  } else {
    proof change_keeps_to_plan(@boxes, boxes)
  }

  @boxes = boxes
}

// Puts an unpublished box in front of the box `before`, or else at the end.
pub fn Shelf.move_box(edit self, id: Int, before: Int?) {
  claim succeeds
    == (@user.is_archivist
      and is_place_among(box_ids(old @boxes), before)
      and any box in old @boxes { box.id == id and box.stage is not :published })
  claim if succeeds {
    ids = box_ids(old @boxes)
    box_ids(@boxes) == if before == id { ids } else { put_in(taken_out(ids, id), id, before) }
  }

  claim every box in old @boxes { @boxes.any(later => differs_only_in_numbers(box, later)) }

  @user.check_is_archivist()
  from = find_box(@boxes, id)
  @boxes[from].check_not_published()
  to = place_for_box(@boxes, before)

  proof moved_within(box_ids(@boxes), from, before, to)
  place = if to > from { to - 1 } else { to }
  spec rest = box_ids(@boxes).without(from)
  box = @boxes.remove(from)
  prove has_distinct_ids(@boxes)
  @boxes.insert(place, box)
  prove has_distinct_ids(@boxes)
  prove box_ids(@boxes) == rest[..place] + [id] + rest[place..]
  spec moved = @boxes
  prove every earlier in old @boxes { moved.has(earlier) }
  renumber(edit @boxes)
  prove box_ids(@boxes) == box_ids(moved)
}

// Claiming a box that's already one's own changes nothing.
pub fn Shelf.claim_box(edit self, id: Int) {
  claim succeeds == any box in old @boxes {
    box.id == id and (box.stage is :unprocessed or box.stage == :claimed(@user.id))
  }

  claim if succeeds {
    has_only_restaged(old @boxes, @boxes, id, :claimed(@user.id))
  }

  // Not even the archivist takes a box straight from its claimant.
  claim every at, box in old @boxes { box.stage is :unprocessed or @boxes.get(at) == box }

  at = find_box(@boxes, id)
  if @boxes[at].is_claimed_by(@user) { return }
  if @boxes[at].stage is not :unprocessed {
    fail error.conflict("Only an unprocessed box can be claimed.", code: "not_available")
  }

  @boxes[at].stage = :claimed(@user.id)
  proof restaging_moves_no_number(old @boxes, @boxes)
}

// Makes the box free for anyone to claim.
pub fn Shelf.release_box(edit self, id: Int) {
  claim succeeds == can_release_or_submit(old @boxes, @user, id)
  claim if succeeds { has_only_restaged(old @boxes, @boxes, id, :unprocessed) }

  at = find_box(@boxes, id)
  @user.check_may_edit(@boxes[at])
  @boxes[at].check_not_published()
  @boxes[at].stage = :unprocessed
  proof restaging_moves_no_number(old @boxes, @boxes)
}

// Hands the box in for the archivist to review, which ends the claim.
pub fn Shelf.submit_box(edit self, id: Int) {
  claim succeeds == can_release_or_submit(old @boxes, @user, id)
  claim if succeeds { has_only_handed_in(old @boxes, @boxes, id) }

  at = find_box(@boxes, id)
  @user.check_may_edit(@boxes[at])
  @boxes[at].check_not_published()
  if @boxes[at].stage is :claimed(claimant) { @boxes[at].handed_in_by = claimant }
  @boxes[at].stage = :in_review
  proof restaging_moves_no_number(old @boxes, @boxes)
}

// Makes the box claimed by whoever handed it in, unless their id is among the `disabled`.
pub fn Shelf.send_back_box(edit self, id: Int, disabled: [Text]) {
  claim succeeds
    == (@user.is_archivist and any box in old @boxes {
      box.id == id
        and box.handed_in_by is some(person)
        and not disabled.has(person)
        and (box.stage is :unprocessed | :in_review or box.stage == :claimed(person))
    })

  claim every box in old @boxes {
    if succeeds and box.id == id {
      box.handed_in_by is some(person)
        and has_only_restaged(old @boxes, @boxes, id, :claimed(person))
    }
  }

  // Nobody loses a box that they're working on, and no folder, number or count changes.
  claim every at, box in old @boxes {
    @boxes[at]
      == if box.stage is :claimed(_) { box } else { Box { ..box, stage: @boxes[at].stage } }
  }

  @user.check_is_archivist()
  at = find_box(@boxes, id)
  @boxes[at].check_not_published()
  person = @boxes[at].handed_in_by else fail error.conflict(
    "No claimant is known to have handed this box in.",
    code: "not_handed_in",
  )
  if disabled.has(person) {
    fail error.conflict("The person who handed this box in is disabled.", code: "not_active")
  }

  if @boxes[at].stage is :claimed(claimant) and claimant != person {
    fail error.conflict(
      "Someone else has claimed this box. Release it first.",
      code: "not_available",
    )
  }

  @boxes[at].stage = :claimed(person)
  proof restaging_moves_no_number(old @boxes, @boxes)
}

// Freezes the box's numbers as they stand, gives up its spare ones, and ends any claim. It can't be
// undone. `reviewed` is the version that the user read, and `current` is the one that it has now.
// `anyway` publishes it even if that leaves an unfinished box with no room to grow.
pub fn Shelf.publish_box(edit self, id: Int, reviewed: Str, current: Str, anyway: Bool = false) {
  claim succeeds
    == (@user.is_archivist and any at, box in old @boxes {
      box.id == id
        and not box.folders.is_empty()
        and (box.stage is :published
          or (reviewed == current and (anyway or not is_after_cramped(old @boxes, at))))
    })

  // What wasn't read is never frozen, and nobody loses a claim over it.
  claim if reviewed != current { @boxes == old @boxes }
  claim if succeeds {
    every at, box in old @boxes {
      if box.stage is :published {
        @boxes[at] == box
      } else if box.id == id {
        @boxes[at] == Box { ..box, stage: :published, set_aside: 0, spare: 0 }
      } else if has_spare((old @boxes)[..at], id) {
        differs_only_in_numbers(box, @boxes[at])
      } else {
        @boxes[at] == box
      }
    }
  }

  @user.check_is_archivist()
  at = find_box(@boxes, id)
  if reviewed != current and @boxes[at].stage is not :published {
    fail error.conflict(
      "The box has changed since it was read. Read it again.",
      code: "box_changed",
    )
  }

  if @boxes[at].folders.is_empty() {
    fail error.conflict("A box can't be published until it has a folder.", code: "empty")
  }

  if @boxes[at].stage is :published { return }
  if not anyway { check_earlier_can_grow(@boxes, at) }

  @boxes[at].stage = :published
  @boxes[at].set_aside = 0
  given_up = replace(edit @boxes[at].spare, 0)
  spec frozen = @boxes
  proof if is_as_planned(old @boxes) { publishing_keeps_to_plan(old @boxes, frozen, at) }
  if given_up > 0 {
    // The boxes after it close up, and those in front stay as they are.
    renumber(edit @boxes[at..])
    proof closing_up_keeps_order(old @boxes, frozen, @boxes, at)
    proof if runs_on(old @boxes) { closing_up_runs_on(old @boxes, frozen, @boxes, at) }
    proof if is_as_planned(old @boxes) { renumbering_keeps_to_plan(frozen, @boxes) }
  } else {
    proof if runs_on(old @boxes) { publishing_takes_no_room(old @boxes, @boxes, at) }
  }
}

// Puts a new folder in front of the folder `before`, or else at the end of the box.
pub fn Shelf.add_folder(edit self, id: Int, box_id: Int, before: Int?) {
  claim succeeds
    == (can_put_in(old @boxes, @user, box_id, before)
      and not has_folder(old @boxes, id)
      and (old @boxes).sum(box => box.folders.size) < 10_000)
  claim if succeeds {
    every at, box in old @boxes {
      ids = folder_ids(box)
      folder_ids(@boxes[at]) == if box.id == box_id { put_in(ids, id, before) } else { ids }
    }
  }

  claim if succeeds {
    @boxes.any(box => box.id == box_id and has_received(box, id))
  }

  at = find_box(@boxes, box_id)
  @user.check_may_edit(@boxes[at])
  place = place_for_folder(@boxes[at], before)
  if @boxes.sum(box => box.folders.size) >= max_folders {
    fail error.conflict("A series can have at most {max_folders} folders.", code: "series_full")
  }

  if @boxes.any(box => box.folders.any(folder => folder.id == id)) { fail id_in_use(id) }
  insert_folder(edit @boxes, at, place, id)
  proof change_keeps_to_plan(old @boxes, @boxes)
}

// The folder is in the box, and if that's published, its number has a suffix.
spec fn has_received(box: Box, id: Int) -> Bool {
  any folder in box.folders {
    folder.id == id and (box.stage is not :published or folder.number.suffix != "")
  }
}

pub fn Shelf.remove_folder(edit self, id: Int) {
  claim succeeds == can_take_out(old @boxes, @user, id)
  claim if succeeds {
    every at, box in old @boxes { folder_ids(@boxes[at]) == taken_out(folder_ids(box), id) }
  }

  (at, place) = find_folder(@boxes, id)
  @user.check_may_edit(@boxes[at])
  @boxes[at].check_not_published()
  proof folder_taken_out(@boxes, at, place)
  _ = @boxes[at].folders.remove(place)
  renumber(edit @boxes)
  proof change_keeps_to_plan(old @boxes, @boxes)
}

// Takes a folder from an unpublished box, and puts it where `add_folder` would. The user has to be
// able to edit both boxes.
pub fn Shelf.move_folder(edit self, id: Int, box_id: Int, before: Int?) {
  claim succeeds
    == (can_take_out(old @boxes, @user, id) and can_put_in(old @boxes, @user, box_id, before))
  claim if succeeds {
    every at, box in old @boxes {
      rest = taken_out(folder_ids(box), id)
      folder_ids(@boxes[at])
        == if before == id {
          folder_ids(box)
        } else if box.id == box_id {
          put_in(rest, id, before)
        } else {
          rest
        }
    }
  }

  claim if succeeds {
    @boxes.any(box => box.id == box_id and has_received(box, id))
  }

  (from, from_place) = find_folder(@boxes, id)
  @user.check_may_edit(@boxes[from])
  @boxes[from].check_not_published()
  to = error.check_field(
    "box_id",
    @boxes.find_where(box => box.id == box_id),
    "isn't a box in this series",
  )
  @user.check_may_edit(@boxes[to])
  place = place_for_folder(@boxes[to], before)

  proof folder_taken_out(@boxes, from, from_place)
  proof if to == from {
    moved_within(folder_ids(@boxes[to]), from_place, before, place)
  } else {
    put_in_at(folder_ids(@boxes[to]), id, before, place)
  }

  _ = @boxes[from].folders.remove(from_place)
  prove folder_ids(@boxes[from]) == folder_ids((old @boxes)[from]).without(from_place)
  insert_folder(
    edit @boxes,
    to,
    if to == from and place > from_place { place - 1 } else { place },
    id,
  )
  proof change_keeps_to_plan(old @boxes, @boxes)
}

// Fails unless the user may change this folder's title, dates and notes, which are kept elsewhere.
pub fn Shelf.check_may_describe(self, id: Int) {
  claim succeeds == any box in @boxes { folder_ids(box).has(id) and is_editor(@user, box) }

  (at, _) = find_folder(@boxes, id)
  @user.check_may_edit(@boxes[at])
}

fn Box.is_claimed_by(self, user: User) -> Bool {
  @stage is :claimed(claimant) and claimant == user.id
}

fn Box.check_not_published(self) {
  if @stage is :published {
    fail error.conflict("That can't be done once a box is published.", code: "published")
  }
}

pub fn User.check_is_archivist(self) {
  if not @is_archivist {
    fail error.forbidden("Only the archivist may do that.", code: "archivist_only")
  }
}

fn User.check_may_edit(self, box: Box) {
  if not (@is_archivist or box.is_claimed_by(self)) {
    fail error.forbidden("Only the box's claimant or the archivist may do that.", code: "not_yours")
  }
}

fn find_box(boxes: [Box], id: Int) -> Int { error.found(boxes.find_where(box => box.id == id)) }

fn place_for_box(boxes: [Box], before: Int?) -> Int {
  id = before else return boxes.size
  error.check_field("before", boxes.find_where(box => box.id == id), "isn't a box in this series")
}

// Returns the place of the folder's box on the shelf, and the folder's place in that box.
fn find_folder(boxes: [Box], id: Int) -> (Int, Int) {
  claim succeeds == has_folder(boxes, id)
  claim if succeeds {
    0 <= result.0 < boxes.size
      and 0 <= result.1 < boxes[result.0].folders.size
      and boxes[result.0].folders[result.1].id == id
  }

  for at, box in boxes {
    if box.folders.find_where(folder => folder.id == id) is some(place) { return (at, place) }
  }

  fail error.not_found()
}

fn place_for_folder(box: Box, before: Int?) -> Int {
  id = before else return box.folders.size
  error.check_field(
    "before",
    box.folders.find_where(folder => folder.id == id),
    "isn't a folder in that box",
  )
}
