// The proof of one rule: boxes that keep within their counts can be filled and published in any
// order, and none gets a suffix. A new series is "as planned", the Shelf claims that changes keep
// it so, and such a series has no unpublished suffix. Publishing's step is with its other lemmas.
part of shelf

// Every box has all that its count asks for, and needs no more. That's so of an empty series.
spec fn is_as_planned(boxes: [Box]) -> Bool {
  runs_on(boxes)
    and has_no_empty_published(boxes)
    and is_within_counts(boxes)
    and every_stretch_fits(boxes)
}

spec fn is_within_counts(boxes: [Box]) -> Bool {
  every box in boxes { box.stage is :published or box.folders.size <= box.set_aside }
}

// If each box on the shelf had all that it asks for, none would reach a published number.
spec fn every_stretch_fits(boxes: [Box]) -> Bool {
  every at in 0..=boxes.size { is_whole_free(asked_before(boxes, at), boxes, at) }
}

// Like `whole_before`, if each box had all that it asks for.
spec fn asked_before(boxes: [Box], at: Int) -> Int {
  if not (0 < at <= boxes.size) { return 0 }
  box = boxes[at - 1]
  if box.stage is not :published { return asked_before(boxes, at - 1) + numbers_asked(box) }
  if box.folders.last() is some(folder) { folder.number.whole } else { asked_before(boxes, at - 1) }
}

pub proof fn new_series_is_as_planned() { claim is_as_planned([]) }

// So no box is published with a suffix.
pub proof fn planned_box_has_no_suffix(boxes: [Box], at: Int) {
  require is_as_planned(boxes), 0 <= at < boxes.size, boxes[at].stage is not :published
  claim has_no_suffix(boxes[at])

  has_what_was_asked(boxes, at)
  stretch_fits_from_anywhere(boxes, at)
  counts_fit_in_next(boxes, at)
}

proof fn stretch_fits_from_anywhere(boxes: [Box], from: Int) {
  require every_stretch_fits(boxes), 0 <= from <= boxes.size
  claim is_whole_free(asked_before(boxes, from) + asked_ahead(boxes, from), boxes, from)
  decreases boxes.size - from

  if from < boxes.size { stretch_fits_from_anywhere(boxes, from + 1) }
}

proof fn has_what_was_asked(boxes: [Box], at: Int) {
  require runs_on(boxes), every_stretch_fits(boxes), 0 <= at <= boxes.size
  claim whole_before(boxes, at) == asked_before(boxes, at)

  if at > 0 {
    has_what_was_asked(boxes, at - 1)
    if boxes[at - 1].stage is not :published {
      stretch_fits_from_anywhere(boxes, at - 1)
      folders_fit_in_next(boxes, at - 1)
    }
  }
}

// The box leaves the others at least the whole numbers that it did.
spec fn takes_no_more(before: Box, after: Box) -> Bool {
  if before.stage is not :published {
    return after.stage is not :published and numbers_asked(after) <= numbers_asked(before)
  }

  after.stage is :published and spans_no_more(before.folders, after.folders)
}

spec fn spans_no_more(before: [Folder], after: [Folder]) -> Bool {
  before.size > 0
    and after.size > 0
    and after[after.size - 1].number.whole <= before[before.size - 1].number.whole
    and every whole: Int {
      if is_whole_below(whole, before[0].number) {
        every folder in after { is_whole_below(whole, folder.number) }
      }
    }
}

proof fn asking_no_more_fits(before: [Box], after: [Box]) {
  require every_stretch_fits(before), after.size == before.size
  require every at, box in before { takes_no_more(box, after[at]) }
  claim every_stretch_fits(after)

  prove every at in 0..=before.size { asked_before(after, at) <= asked_before(before, at) }
}

// A change that leaves the boxes in their places, and raises no count, keeps to the plan.
proof fn change_keeps_to_plan(before: [Box], after: [Box]) {
  require is_in_order(after), after.size == before.size
  require every at, box in before {
    (after[at].stage is :published) == (box.stage is :published)
      and if box.stage is :published {
        box.folders.size == 0
          or after[at].folders == box.folders
          or spans_no_more(box.folders, after[at].folders)
      } else {
        after[at].set_aside <= box.set_aside
      }
  }

  claim if is_as_planned(before) and is_within_counts(after) {
    every_stretch_fits(after) and has_no_empty_published(after)
  }

  if is_as_planned(before) and is_within_counts(after) { asking_no_more_fits(before, after) }
}

// `more` has an unpublished box at `place` that `fewer` lacks, and is otherwise only renumbered.
spec fn has_extra_box(fewer: [Box], more: [Box], place: Int) -> Bool {
  0 <= place <= fewer.size
    and more.size == fewer.size + 1
    and more[place].stage is not :published
    and (every at in 0..place { asks_the_same(fewer[at], more[at]) })
    and every at in place..fewer.size { asks_the_same(fewer[at], more[at + 1]) }
}

spec fn asks_the_same(a: Box, b: Box) -> Bool {
  if a.stage is :published {
    b == a
  } else {
    b.stage is not :published and numbers_asked(b) == numbers_asked(a)
  }
}

proof fn extra_box_adds_to_its_stretch(fewer: [Box], more: [Box], place: Int, at: Int) {
  require has_extra_box(fewer, more, place), has_no_empty_published(fewer), 0 <= at <= fewer.size
  claim if at <= place { asked_before(more, at) == asked_before(fewer, at) }
  claim if at >= place {
    asked_before(more, at + 1)
      == asked_before(fewer, at)
        + if share_a_stretch(more, place, at) { numbers_asked(more[place]) } else { 0 }
  }

  if at > 0 { extra_box_adds_to_its_stretch(fewer, more, place, at - 1) }
}

proof fn removing_box_keeps_to_plan(before: [Box], after: [Box], place: Int) {
  require has_extra_box(after, before, place), is_as_planned(before)
  claim every_stretch_fits(after) and has_no_empty_published(after)

  prove every at in 0..=after.size { is_whole_free(asked_before(after, at), after, at) } by {
    extra_box_adds_to_its_stretch(after, before, place, at)
  }
}

proof fn stretch_fits_through(boxes: [Box], from: Int, at: Int) {
  require from <= at, share_a_stretch(boxes, from, at)
  require is_whole_free(asked_before(boxes, from) + asked_ahead(boxes, from), boxes, from)
  claim is_whole_free(asked_before(boxes, at + 1), boxes, at + 1)
  decreases at - from

  if from < at { stretch_fits_through(boxes, from + 1, at) }
}

// A count that was accepted fits, along with the rest of its stretch.
proof fn checked_stretch_fits(boxes: [Box], checked: Int, at: Int) {
  require runs_on(boxes), has_no_empty_published(boxes), share_a_stretch(boxes, checked, at)
  require unused_count(boxes[checked]) > 0, not is_any_short(boxes, checked)
  claim is_whole_free(asked_before(boxes, at + 1), boxes, at + 1)

  start = start_of(boxes, checked)
  short_just_without_room(boxes, checked)
  start_is_first(boxes, checked)
  stretch_fits_through(boxes, start, at)
}

proof fn adding_box_keeps_to_plan(before: [Box], after: [Box], place: Int) {
  require has_extra_box(before, after, place),
    every_stretch_fits(before),
    has_no_empty_published(before),
    runs_on(after)
  require numbers_asked(after[place]) == 0
    or (unused_count(after[place]) > 0 and not is_any_short(after, place))
  claim every_stretch_fits(after) and has_no_empty_published(after)

  prove every at in 0..=after.size { is_whole_free(asked_before(after, at), after, at) } by {
    earlier = if at <= place { at } else { at - 1 }
    extra_box_adds_to_its_stretch(before, after, place, earlier)
    if at > place and numbers_asked(after[place]) > 0 and share_a_stretch(after, place, at - 1) {
      checked_stretch_fits(after, place, at - 1)
    }
  }
}

// Raising a count is like taking the box away, and adding it again.
proof fn raising_count_keeps_to_plan(before: [Box], after: [Box], raised: Int) {
  require is_as_planned(before),
    runs_on(after),
    0 <= raised < before.size,
    after.size == before.size
  require before[raised].stage is not :published and after[raised].stage is not :published
  require every at, box in before { at == raised or asks_the_same(box, after[at]) }
  require unused_count(after[raised]) > 0, not is_any_short(after, raised)
  claim every_stretch_fits(after) and has_no_empty_published(after)

  rest = before.without(raised)
  removing_box_keeps_to_plan(before, rest, raised)
  adding_box_keeps_to_plan(rest, after, raised)
}
