// Steps in the proofs about spare numbers.
part of shelf

// The rest of the stretch has a whole number for each of its folders.
spec fn folders_fit_from(boxes: [Box], from: Int) -> Bool {
  is_whole_free(whole_before(boxes, from) + folders_ahead(boxes, from), boxes, from)
}

proof fn runs_on_within(after: Int, folders: [Folder], boxes: [Box], later: Int, place: Int) {
  require runs_on_from(after, folders, boxes, later), 0 <= place < folders.size
  claim after <= folders[place].number.whole <= after + place + 1
  claim if is_whole_free(after + place + 1, boxes, later)
      or is_whole_free(folders[place].number.whole + 1, boxes, later) {
    folders[place].number.whole == after + place + 1
      and every at in 0..=place { folders[at].number.suffix == "" }
  }

  if place > 0 { runs_on_within(after, folders, boxes, later, place - 1) }
}

// A box's folders take one whole number each, unless they reach a published number.
proof fn runs_on_through(boxes: [Box], at: Int) {
  require runs_on(boxes), 0 <= at < boxes.size, boxes[at].stage is not :published

  spec start = whole_before(boxes, at)
  spec end = whole_before(boxes, at + 1) - boxes[at].spare
  claim start <= end
  claim if is_whole_free(start + boxes[at].folders.size, boxes, at + 1)
      or is_whole_free(end + 1, boxes, at + 1) {
    end == start + boxes[at].folders.size and has_no_suffix(boxes[at])
  }

  if boxes[at].folders.size > 0 {
    runs_on_within(start, boxes[at].folders, boxes, at + 1, boxes[at].folders.size - 1)
  }
}

proof fn folders_fit_in_next(boxes: [Box], at: Int) {
  require runs_on(boxes),
    0 <= at < boxes.size,
    boxes[at].stage is not :published,
    folders_fit_from(boxes, at)
  claim folders_fit_from(boxes, at + 1) and has_no_suffix(boxes[at])
  claim whole_before(boxes, at + 1)
    == whole_before(boxes, at) + boxes[at].folders.size + boxes[at].spare

  runs_on_through(boxes, at)
}

proof fn no_suffix_after(boxes: [Box], from: Int, at: Int) {
  require runs_on(boxes),
    from <= at,
    share_a_stretch(boxes, from, at),
    folders_fit_from(boxes, from)
  claim has_no_suffix(boxes[at])
  decreases at - from

  folders_fit_in_next(boxes, from)
  if from < at { no_suffix_after(boxes, from + 1, at) }
}

proof fn no_suffix_before(boxes: [Box], at: Int, to: Int) {
  require runs_on(boxes), at <= to, share_a_stretch(boxes, at, to)
  require is_whole_free(whole_before(boxes, to + 1) - boxes[to].spare + 1, boxes, to + 1)
  claim has_no_suffix(boxes[at])
  decreases to - at

  runs_on_through(boxes, to)
  if at < to { no_suffix_before(boxes, at, to - 1) }
}

proof fn counts_fit_in_next(boxes: [Box], at: Int) {
  require runs_on(boxes),
    0 <= at < boxes.size,
    boxes[at].stage is not :published,
    fits_from(boxes, at)
  claim fits_from(boxes, at + 1)
    and has_no_suffix(boxes[at])
    and boxes[at].spare == wanted_by(boxes[at])

  runs_on_through(boxes, at)
}

proof fn counts_fit_after(boxes: [Box], from: Int, at: Int) {
  require runs_on(boxes), from <= at, share_a_stretch(boxes, from, at), fits_from(boxes, from)
  claim has_no_suffix(boxes[at]) and boxes[at].spare == wanted_by(boxes[at])
  decreases at - from

  counts_fit_in_next(boxes, from)
  if from < at { counts_fit_after(boxes, from + 1, at) }
}

proof fn start_is_first(boxes: [Box], at: Int) {
  require 0 <= at < boxes.size, boxes[at].stage is not :published
  claim start_of(boxes, at) <= at and share_a_stretch(boxes, start_of(boxes, at), at)
  claim start_of(boxes, at) == 0 or boxes[start_of(boxes, at) - 1].stage is :published

  if at > 0 and boxes[at - 1].stage is not :published { start_is_first(boxes, at - 1) }
}

proof fn none_short_ahead(boxes: [Box], from: Int) {
  require runs_on(boxes), 0 <= from <= boxes.size, folders_fit_from(boxes, from)
  require every at in from..boxes.size {
    not share_a_stretch(boxes, from, at) or boxes[at].spare >= wanted_by(boxes[at])
  }

  claim fits_from(boxes, from)
  decreases boxes.size - from

  if from < boxes.size and boxes[from].stage is not :published {
    folders_fit_in_next(boxes, from)
    none_short_ahead(boxes, from + 1)
  }
}

proof fn none_short_behind(boxes: [Box], from: Int, spared: Int) {
  require runs_on(boxes),
    from <= spared,
    share_a_stretch(boxes, from, spared),
    boxes[spared].spare > 0
  require not is_any_short(boxes, spared)
  claim fits_from(boxes, from)
  claim is_whole_free(whole_before(boxes, from + 1) - boxes[from].spare + 1, boxes, from + 1)
  decreases spared - from

  runs_on_through(boxes, from)
  if from < spared {
    none_short_behind(boxes, from + 1, spared)
  } else {
    none_short_ahead(boxes, from + 1)
  }
}

proof fn short_just_without_room(boxes: [Box], at: Int) {
  require runs_on(boxes), 0 <= at < boxes.size, boxes[at].stage is not :published
  claim is_any_short(boxes, at) == not has_room_for_counts(boxes, at)

  start = start_of(boxes, at)
  start_is_first(boxes, at)

  prove every other in 0..boxes.size {
    if share_a_stretch(boxes, at, other) and fits_from(boxes, start) {
      boxes[other].spare == wanted_by(boxes[other])
    }
  } by {
    counts_fit_after(boxes, start, other)
  }

  prove every other in 0..boxes.size {
    if share_a_stretch(boxes, at, other)
        and wanted_by(boxes[other]) > 0
        and not is_any_short(boxes, at) {
      fits_from(boxes, start)
    }
  } by {
    none_short_behind(boxes, start, other)
  }
}

// What renumbering promises.
spec fn is_renumbering(before: [Box], after: [Box]) -> Bool {
  is_only_renumbered(before, after)
    and every at, box in before { box.stage is not :published or after[at] == box }
}

proof fn renumbering_asks_the_same(before: [Box], after: [Box], from: Int) {
  require is_renumbering(before, after), 0 <= from <= before.size
  claim folders_ahead(after, from) == folders_ahead(before, from)
  claim asked_ahead(after, from) == asked_ahead(before, from)
  decreases before.size - from

  if from < before.size { renumbering_asks_the_same(before, after, from + 1) }
}

// The check on the renumbered boxes tells whether there was room, however they were numbered
// before.
proof fn room_is_checked(before: [Box], after: [Box], at: Int) {
  require is_renumbering(before, after),
    runs_on(after),
    0 <= at < before.size,
    before[at].stage is not :published
  claim if has_no_empty_published(before) {
    is_any_short(after, at) == not has_room_for_counts(before, at)
  }

  short_just_without_room(after, at)
  start_is_first(before, at)
  start = start_of(before, at)
  prove start_of(after, at) == start
  renumbering_asks_the_same(before, after, start)

  prove every other in 0..before.size {
    share_a_stretch(after, at, other) == share_a_stretch(before, at, other)
      and wanted_by(after[other]) == wanted_by(before[other])
  }
}

spec fn is_publishing(before: [Box], after: [Box], published: Int) -> Bool {
  0 <= published < before.size
    and before[published].stage is not :published
    and before[published].folders.size > 0
    and after.size == before.size
    and after[published].stage is :published
    and after[published].folders == before[published].folders
    and every at in 0..before.size { at == published or after[at] == before[at] }
}

proof fn publishing_moves_no_number(before: [Box], after: [Box], published: Int, at: Int) {
  require is_publishing(before, after, published), 0 <= at <= before.size
  require at <= published or before[published].spare == 0
  claim whole_before(after, at) == whole_before(before, at)

  if at > 0 { publishing_moves_no_number(before, after, published, at - 1) }
}

// The published box begins just after the earlier boxes' spare numbers, so they keep those and gain
// none.
proof fn publishing_leaves_earlier_boxes(before: [Box], after: [Box], published: Int, from: Int) {
  require is_publishing(before, after, published),
    is_in_order(before),
    runs_on(before),
    0 <= from <= published

  spec start = whole_before(before, from)
  claim every whole: Int {
    if whole <= start and is_whole_free(whole, before, from) { is_whole_free(whole, after, from) }
  }

  claim if folders_fit_from(before, from) {
    is_whole_free(start + folders_ahead(after, from), after, from)
  }

  claim if is_whole_free(start + folders_ahead(after, from) + 1, after, from) {
    is_whole_free(start + folders_ahead(before, from) + 1, before, from)
  }

  decreases published - from

  if from < published {
    publishing_leaves_earlier_boxes(before, after, published, from + 1)
  }

  if before[from].stage is not :published {
    runs_on_through(before, from)
    prove runs_on_at(before, from)
    if folders_fit_from(before, from) { folders_fit_in_next(before, from) }
  }

  if before[from].folders.size > 0 {
    first = before[from].folders[0].number
    prove every at in from..=published {
      every folder in before[at].folders { first <= folder.number }
    }

    prove if from == published {
      follows(start, first, is_whole_free(start + 1, before, from + 1))
    }
  }
}
