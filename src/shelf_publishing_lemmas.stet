// Steps in the proofs of `Shelf.publish_box`. It freezes one box, which leaves the earlier ones as
// they were. If that box had spare numbers, the later ones then close up.
part of shelf

spec fn is_publishing(before: [Box], after: [Box], published: Int) -> Bool {
  0 <= published < before.size
    and before[published].stage is not :published
    and before[published].folders.size > 0
    and after.size == before.size
    and after[published].stage is :published
    and after[published].folders == before[published].folders
    and every at in 0..before.size { at == published or after[at] == before[at] }
}

proof fn publishing_moves_no_number(before: [Box], after: [Box], published: Int, at: Int) {
  require is_publishing(before, after, published), 0 <= at <= before.size
  require at <= published or before[published].spare == 0
  claim whole_before(after, at) == whole_before(before, at)

  if at > 0 { publishing_moves_no_number(before, after, published, at - 1) }
}

// The published box begins just after the earlier boxes' spare numbers, so they keep those and gain
// none.
proof fn publishing_leaves_earlier_boxes(before: [Box], after: [Box], published: Int, from: Int) {
  require is_publishing(before, after, published),
    is_in_order(before),
    runs_on(before),
    0 <= from <= published

  spec start = whole_before(before, from)
  claim every whole: Int {
    if whole <= start and is_whole_free(whole, before, from) { is_whole_free(whole, after, from) }
  }

  claim if folders_fit_from(before, from) {
    is_whole_free(start + folders_ahead(after, from), after, from)
  }

  claim if is_whole_free(start + folders_ahead(after, from) + 1, after, from) {
    is_whole_free(start + folders_ahead(before, from) + 1, before, from)
  }

  decreases published - from

  if from < published {
    publishing_leaves_earlier_boxes(before, after, published, from + 1)
  }

  if before[from].stage is not :published {
    runs_on_through(before, from)
    prove runs_on_at(before, from)
    if folders_fit_from(before, from) { folders_fit_in_next(before, from) }
  }

  if before[from].folders.size > 0 {
    first = before[from].folders[0].number
    prove every at in from..=published {
      every folder in before[at].folders { first <= folder.number }
    }

    prove if from == published {
      follows(start, first, is_whole_free(start + 1, before, from + 1))
    }
  }
}

// A whole number that an earlier folder has is already below those that are being published.
proof fn earlier_box_still_runs_on(before: [Box], after: [Box], published: Int, at: Int) {
  require is_in_order(before),
    runs_on(before),
    is_publishing(before, after, published),
    0 <= at < published
  claim runs_on_at(after, at)

  publishing_moves_no_number(before, after, published, at)
  publishing_leaves_earlier_boxes(before, after, published, at + 1)
  prove runs_on_at(before, at)
}

proof fn publishing_takes_no_room(before: [Box], after: [Box], published: Int) {
  require is_in_order(before),
    runs_on(before),
    is_publishing(before, after, published),
    before[published].spare == 0
  claim runs_on(after)

  prove every at in 0..before.size { runs_on_at(after, at) } by {
    if at < published {
      earlier_box_still_runs_on(before, after, published, at)
    } else if at > published {
      publishing_moves_no_number(before, after, published, at)
    }
  }
}

// The boxes from the published one on have been renumbered, as if they were the whole shelf.
spec fn is_closing_up(frozen: [Box], after: [Box], published: Int) -> Bool {
  0 <= published < frozen.size
    and is_renumbering(frozen, after)
    and (every at in 0..=published { after[at] == frozen[at] })
    and is_in_order(after[published..])
    and runs_on(after[published..])
}

proof fn closing_up_keeps_order(before: [Box], frozen: [Box], after: [Box], published: Int) {
  require is_in_order(before),
    is_publishing(before, frozen, published),
    is_closing_up(frozen, after, published)
  claim is_in_order(after)

  (rest, first) = (after[published..], before[published].folders[0].number)
  prove every at in published..after.size {
    every folder in after[at].folders { first <= folder.number }
  }
}

proof fn closing_up_runs_on(before: [Box], frozen: [Box], after: [Box], published: Int) {
  require is_in_order(before),
    runs_on(before),
    is_publishing(before, frozen, published),
    is_closing_up(frozen, after, published)
  claim runs_on(after)

  prove every at in 0..after.size { runs_on_at(after, at) } by {
    if at < published {
      earlier_box_still_runs_on(before, frozen, published, at)
      same_whole_before(frozen, after, at)
      same_whole_before(frozen, after, at + 1)
      same_folders_ahead(frozen, after, at + 1)
      prove every whole: Int {
        is_whole_free(whole, after, at + 1) == is_whole_free(whole, frozen, at + 1)
      }
    } else if at > published {
      rest_has_same_whole_before(after, published, at)
      rest_has_same_folders_ahead(after, published, at + 1)
    }
  }
}

proof fn same_whole_before(a: [Box], b: [Box], at: Int) {
  require 0 <= at <= a.size and at <= b.size, every other in 0..at { a[other] == b[other] }
  claim whole_before(a, at) == whole_before(b, at)

  if at > 0 { same_whole_before(a, b, at - 1) }
}

proof fn same_folders_ahead(a: [Box], b: [Box], from: Int) {
  require 0 <= from <= a.size and b.size == a.size
  require every at in from..a.size {
    a[at].folders.size == b[at].folders.size
      and (a[at].stage is :published) == (b[at].stage is :published)
  }

  claim folders_ahead(a, from) == folders_ahead(b, from)
  decreases a.size - from

  if from < a.size { same_folders_ahead(a, b, from + 1) }
}

proof fn rest_has_same_whole_before(boxes: [Box], from: Int, at: Int) {
  require 0 <= from < at <= boxes.size, boxes[from].folders.size > 0
  claim whole_before(boxes, at) == whole_before(boxes[from..], at - from)

  if at > from + 1 { rest_has_same_whole_before(boxes, from, at - 1) }
}

proof fn rest_has_same_folders_ahead(boxes: [Box], from: Int, at: Int) {
  require 0 <= from <= at <= boxes.size
  claim folders_ahead(boxes, at) == folders_ahead(boxes[from..], at - from)
  decreases boxes.size - at

  if at < boxes.size { rest_has_same_folders_ahead(boxes, from, at + 1) }
}

proof fn publishing_asks_no_more(before: [Box], after: [Box], published: Int, at: Int) {
  require is_as_planned(before), is_publishing(before, after, published), 0 <= at <= before.size
  claim asked_before(after, at) <= asked_before(before, at)

  if at > 0 { publishing_asks_no_more(before, after, published, at - 1) }
  has_what_was_asked(before, at)
}

proof fn publishing_keeps_to_plan(before: [Box], after: [Box], published: Int) {
  require is_in_order(before), is_as_planned(before), is_publishing(before, after, published)
  claim every_stretch_fits(after) and has_no_empty_published(after)

  prove every at in 0..=before.size { is_whole_free(asked_before(after, at), after, at) } by {
    publishing_asks_no_more(before, after, published, at)
    has_what_was_asked(before, at)
    if at <= published {
      publishing_leaves_earlier_boxes(before, after, published, at)
    }
  }
}

proof fn renumbering_keeps_to_plan(before: [Box], after: [Box]) {
  require is_in_order(after),
    is_renumbering(before, after),
    every_stretch_fits(before),
    has_no_empty_published(before)
  claim every_stretch_fits(after) and has_no_empty_published(after)
}
