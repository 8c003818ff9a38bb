// The terms in which the Shelf's claims say which changes are allowed, and where boxes and folders
// end up.
part of shelf

spec fn box_ids(boxes: [Box]) -> [Int] { boxes.map(box => box.id) }

spec fn folder_ids(box: Box) -> [Int] { box.folders.map(folder => folder.id) }

// The ids, with `id` just in front of `before`, or else at the end.
spec fn put_in(ids: [Int], id: Int, before: Int?) -> [Int] {
  place = place_of(ids, before)
  ids[..place] + [id] + ids[place..]
}

spec fn place_of(ids: [Int], before: Int?) -> Int {
  ids.find_where(other => before == other) else ids.size
}

spec fn taken_out(ids: [Int], id: Int) -> [Int] { ids.filter(other => other != id) }

// The box with this id is now at this stage, and nothing else is different.
spec fn has_only_restaged(before: [Box], after: [Box], id: Int, stage: Stage) -> Bool {
  after.size == before.size and every at, box in before {
    after[at] == if box.id == id { Box { ..box, stage } } else { box }
  }
}

// Likewise for a box that's now in review. If it was claimed, it was handed in by that claimant.
spec fn has_only_handed_in(before: [Box], after: [Box], id: Int) -> Bool {
  after.size == before.size and every at, box in before {
    after[at]
      == if box.id != id {
        box
      } else if box.stage is :claimed(claimant) {
        Box { ..box, stage: :in_review, handed_in_by: claimant }
      } else {
        Box { ..box, stage: :in_review }
      }
  }
}

spec fn has_spare(boxes: [Box], id: Int) -> Bool {
  any box in boxes { box.id == id and box.spare > 0 }
}

spec fn is_editor(user: User, box: Box) -> Bool {
  user.is_archivist or (box.stage is :claimed(claimant) and claimant == user.id)
}

// It's the end, or in front of one of these ids.
spec fn is_place_among(ids: [Int], before: Int?) -> Bool {
  if before is some(id) { ids.has(id) } else { true }
}

spec fn can_put_in(boxes: [Box], user: User, box_id: Int, before: Int?) -> Bool {
  any box in boxes {
    box.id == box_id and is_editor(user, box) and is_place_among(folder_ids(box), before)
  }
}

spec fn can_take_out(boxes: [Box], user: User, id: Int) -> Bool {
  any box in boxes {
    folder_ids(box).has(id) and is_editor(user, box) and box.stage is not :published
  }
}

spec fn can_release_or_submit(boxes: [Box], user: User, id: Int) -> Bool {
  any box in boxes {
    box.id == id and is_editor(user, box) and box.stage is not :published
  }
}
