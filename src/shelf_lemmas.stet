// Steps in the proofs of the Shelf's claims.
part of shelf

proof fn empty_box_is_passed_over(fewer: [Box], more: [Box], empty: Int) {
  require 0 <= empty <= fewer.size and more.size == fewer.size + 1 and more[empty].folders.size == 0
  require every at in 0..empty { more[at] == fewer[at] }
  require every at in empty..fewer.size { more[at + 1] == fewer[at] }
  require more[empty].stage is not :published and more[empty].spare == 0
  claim if runs_on(more) { runs_on(fewer) }
  claim if runs_on(fewer) and more[empty].set_aside == 0 { runs_on(more) }

  prove every at in 0..=empty { whole_before(more, at) == whole_before(fewer, at) }

  prove every at in empty..=fewer.size { whole_before(more, at + 1) == whole_before(fewer, at) }
  prove every at in 0..=fewer.size, whole: Int {
    is_whole_free(whole, fewer, at)
      == is_whole_free(whole, more, if at <= empty { at } else { at + 1 })
  }

  prove every at in 0..=fewer.size {
    folders_ahead(fewer, at) == folders_ahead(more, if at <= empty { at } else { at + 1 })
  } by {
    empty_box_adds_no_folder(fewer, more, empty, at)
  }
}

proof fn empty_box_adds_no_folder(fewer: [Box], more: [Box], empty: Int, from: Int) {
  require 0 <= empty <= fewer.size and more.size == fewer.size + 1 and more[empty].folders.size == 0
  require every at in 0..empty { more[at] == fewer[at] }
  require every at in empty..fewer.size { more[at + 1] == fewer[at] }
  require more[empty].stage is not :published and 0 <= from <= fewer.size
  claim if from <= empty { folders_ahead(fewer, from) == folders_ahead(more, from) }
  claim if from >= empty { folders_ahead(fewer, from) == folders_ahead(more, from + 1) }
  decreases fewer.size - from

  if from < fewer.size { empty_box_adds_no_folder(fewer, more, empty, from + 1) }
}

proof fn restaging_moves_no_number(before: [Box], after: [Box]) {
  require after.size == before.size and every at, box in before {
    after[at] == Box { ..box, stage: after[at].stage, handed_in_by: after[at].handed_in_by }
      and (after[at].stage is :published) == (box.stage is :published)
  }

  claim if runs_on(before) { runs_on(after) }

  prove every at in 0..=before.size { folders_ahead(after, at) == folders_ahead(before, at) }
}

// A whole number that an earlier folder has is already below those that are being published.
proof fn earlier_box_still_runs_on(before: [Box], after: [Box], published: Int, at: Int) {
  require is_in_order(before),
    runs_on(before),
    is_publishing(before, after, published),
    0 <= at < published
  claim runs_on_at(after, at)

  publishing_moves_no_number(before, after, published, at)
  publishing_leaves_earlier_boxes(before, after, published, at + 1)
  prove runs_on_at(before, at)
}

proof fn publishing_takes_no_room(before: [Box], after: [Box], published: Int) {
  require is_in_order(before),
    runs_on(before),
    is_publishing(before, after, published),
    before[published].spare == 0
  claim runs_on(after)

  prove every at in 0..before.size { runs_on_at(after, at) } by {
    if at < published {
      earlier_box_still_runs_on(before, after, published, at)
    } else if at > published {
      publishing_moves_no_number(before, after, published, at)
    }
  }
}

// The boxes from the published one on have been renumbered, as if they were the whole shelf.
spec fn is_closing_up(frozen: [Box], after: [Box], published: Int) -> Bool {
  0 <= published < frozen.size
    and is_renumbering(frozen, after)
    and (every at in 0..=published { after[at] == frozen[at] })
    and is_in_order(after[published..])
    and runs_on(after[published..])
}

proof fn closing_up_keeps_order(before: [Box], frozen: [Box], after: [Box], published: Int) {
  require is_in_order(before),
    is_publishing(before, frozen, published),
    is_closing_up(frozen, after, published)
  claim is_in_order(after)

  (rest, first) = (after[published..], before[published].folders[0].number)
  prove every at in published..after.size {
    every folder in after[at].folders { first <= folder.number }
  }
}

proof fn closing_up_runs_on(before: [Box], frozen: [Box], after: [Box], published: Int) {
  require is_in_order(before),
    runs_on(before),
    is_publishing(before, frozen, published),
    is_closing_up(frozen, after, published)
  claim runs_on(after)

  prove every at in 0..after.size { runs_on_at(after, at) } by {
    if at < published {
      earlier_box_still_runs_on(before, frozen, published, at)
      same_whole_before(frozen, after, at)
      same_whole_before(frozen, after, at + 1)
      same_folders_ahead(frozen, after, at + 1)
      prove every whole: Int {
        is_whole_free(whole, after, at + 1) == is_whole_free(whole, frozen, at + 1)
      }
    } else if at > published {
      rest_has_same_whole_before(after, published, at)
      rest_has_same_folders_ahead(after, published, at + 1)
    }
  }
}

proof fn same_whole_before(a: [Box], b: [Box], at: Int) {
  require 0 <= at <= a.size and at <= b.size, every other in 0..at { a[other] == b[other] }
  claim whole_before(a, at) == whole_before(b, at)

  if at > 0 { same_whole_before(a, b, at - 1) }
}

proof fn same_folders_ahead(a: [Box], b: [Box], from: Int) {
  require 0 <= from <= a.size and b.size == a.size
  require every at in from..a.size {
    a[at].folders.size == b[at].folders.size
      and (a[at].stage is :published) == (b[at].stage is :published)
  }

  claim folders_ahead(a, from) == folders_ahead(b, from)
  decreases a.size - from

  if from < a.size { same_folders_ahead(a, b, from + 1) }
}

proof fn rest_has_same_whole_before(boxes: [Box], from: Int, at: Int) {
  require 0 <= from < at <= boxes.size, boxes[from].folders.size > 0
  claim whole_before(boxes, at) == whole_before(boxes[from..], at - from)

  if at > from + 1 { rest_has_same_whole_before(boxes, from, at - 1) }
}

proof fn rest_has_same_folders_ahead(boxes: [Box], from: Int, at: Int) {
  require 0 <= from <= at <= boxes.size
  claim folders_ahead(boxes, at) == folders_ahead(boxes[from..], at - from)
  decreases boxes.size - at

  if at < boxes.size { rest_has_same_folders_ahead(boxes, from, at + 1) }
}

proof fn counts_up_to_box(boxes: [Box], at: Int) {
  require runs_on(boxes), every box in boxes { box.stage is not :published }
  require 0 <= at <= boxes.size
  claim whole_before(boxes, at) == boxes[..at].sum(box => max(box.folders.size, box.set_aside))

  if at > 0 {
    counts_up_to_box(boxes, at - 1)
    if boxes[at - 1].folders.size > 0 {
      counts_within_box(boxes, at - 1, boxes[at - 1].folders.size - 1)
    }
  }
}

proof fn counts_within_box(boxes: [Box], at: Int, place: Int) {
  require runs_on(boxes), every box in boxes { box.stage is not :published }
  require 0 <= at < boxes.size and 0 <= place < boxes[at].folders.size
  claim boxes[at].folders[place].number.whole == whole_before(boxes, at) + place + 1

  if place > 0 { counts_within_box(boxes, at, place - 1) }
}

proof fn taken_out_at(ids: [Int], from: Int) {
  require 0 <= from < ids.size, every at in 0..ids.size { at == from or ids[at] != ids[from] }
  claim taken_out(ids, ids[from]) == ids.without(from)
}

// The folder at this place is the only one that's taken out of any box.
proof fn folder_taken_out(boxes: [Box], from: Int, place: Int) {
  require has_distinct_ids(boxes)
    and 0 <= from < boxes.size
    and 0 <= place < boxes[from].folders.size
  claim every at, box in boxes {
    ids = folder_ids(box)
    taken_out(ids, boxes[from].folders[place].id)
      == if at == from { ids.without(place) } else { ids }
  }

  taken_out_at(folder_ids(boxes[from]), place)
}

spec fn is_place_for(ids: [Int], before: Int?, place: Int) -> Bool {
  0 <= place <= ids.size
    and (place == ids.size or before == ids[place])
    and every at in 0..place { before != ids[at] }
}

proof fn put_in_at(ids: [Int], id: Int, before: Int?, place: Int) {
  require is_place_for(ids, before, place)
  claim put_in(ids, id, before) == ids[..place] + [id] + ids[place..]
}

// A place that was found before the id was taken out is one less afterward, if it's further on.
proof fn moved_within(ids: [Int], from: Int, before: Int?, to: Int) {
  require 0 <= from < ids.size and is_place_for(ids, before, to)
  require every at in 0..ids.size { at == from or ids[at] != ids[from] }
  claim {
    (id, rest, place) = (ids[from], ids.without(from), if to > from { to - 1 } else { to })
    rest[..place] + [id] + rest[place..]
      == if before == id { ids } else { put_in(taken_out(ids, id), id, before) }
  }

  taken_out_at(ids, from)
}
