// Steps in the proofs about spare numbers, and about whether a stretch has room for its counts.
part of shelf

// The rest of the stretch has a whole number for each of its folders.
spec fn folders_fit_from(boxes: [Box], from: Int) -> Bool {
  is_whole_free(whole_before(boxes, from) + folders_ahead(boxes, from), boxes, from)
}

proof fn folders_fit_in_next(boxes: [Box], at: Int) {
  require runs_on(boxes),
    0 <= at < boxes.size,
    boxes[at].stage is not :published,
    folders_fit_from(boxes, at)
  claim folders_fit_from(boxes, at + 1) and has_no_suffix(boxes[at])
  claim whole_before(boxes, at + 1)
    == whole_before(boxes, at) + boxes[at].folders.size + boxes[at].spare

  runs_on_through(boxes, at)
}

proof fn no_suffix_after(boxes: [Box], from: Int, at: Int) {
  require runs_on(boxes),
    from <= at,
    share_a_stretch(boxes, from, at),
    folders_fit_from(boxes, from)
  claim has_no_suffix(boxes[at])
  decreases at - from

  folders_fit_in_next(boxes, from)
  if from < at { no_suffix_after(boxes, from + 1, at) }
}

proof fn no_suffix_before(boxes: [Box], at: Int, to: Int) {
  require runs_on(boxes), at <= to, share_a_stretch(boxes, at, to)
  require is_whole_free(whole_before(boxes, to + 1) - boxes[to].spare + 1, boxes, to + 1)
  claim has_no_suffix(boxes[at])
  decreases to - at

  runs_on_through(boxes, to)
  if at < to { no_suffix_before(boxes, at, to - 1) }
}

proof fn counts_fit_in_next(boxes: [Box], at: Int) {
  require runs_on(boxes),
    0 <= at < boxes.size,
    boxes[at].stage is not :published,
    rest_of_stretch_fits(boxes, at)
  claim rest_of_stretch_fits(boxes, at + 1)
    and has_no_suffix(boxes[at])
    and boxes[at].spare == unused_count(boxes[at])

  runs_on_through(boxes, at)
}

proof fn counts_fit_after(boxes: [Box], from: Int, at: Int) {
  require runs_on(boxes),
    from <= at,
    share_a_stretch(boxes, from, at),
    rest_of_stretch_fits(boxes, from)
  claim has_no_suffix(boxes[at]) and boxes[at].spare == unused_count(boxes[at])
  decreases at - from

  counts_fit_in_next(boxes, from)
  if from < at { counts_fit_after(boxes, from + 1, at) }
}

proof fn start_is_first(boxes: [Box], at: Int) {
  require 0 <= at < boxes.size, boxes[at].stage is not :published
  claim start_of(boxes, at) <= at and share_a_stretch(boxes, start_of(boxes, at), at)
  claim start_of(boxes, at) == 0 or boxes[start_of(boxes, at) - 1].stage is :published

  if at > 0 and boxes[at - 1].stage is not :published { start_is_first(boxes, at - 1) }
}

proof fn none_short_ahead(boxes: [Box], from: Int) {
  require runs_on(boxes), 0 <= from <= boxes.size, folders_fit_from(boxes, from)
  require every at in from..boxes.size {
    not share_a_stretch(boxes, from, at) or boxes[at].spare >= unused_count(boxes[at])
  }

  claim rest_of_stretch_fits(boxes, from)
  decreases boxes.size - from

  if from < boxes.size and boxes[from].stage is not :published {
    folders_fit_in_next(boxes, from)
    none_short_ahead(boxes, from + 1)
  }
}

proof fn none_short_behind(boxes: [Box], from: Int, spared: Int) {
  require runs_on(boxes),
    from <= spared,
    share_a_stretch(boxes, from, spared),
    boxes[spared].spare > 0
  require not is_any_short(boxes, spared)
  claim rest_of_stretch_fits(boxes, from)
  claim is_whole_free(whole_before(boxes, from + 1) - boxes[from].spare + 1, boxes, from + 1)
  decreases spared - from

  runs_on_through(boxes, from)
  if from < spared {
    none_short_behind(boxes, from + 1, spared)
  } else {
    none_short_ahead(boxes, from + 1)
  }
}

proof fn short_just_without_room(boxes: [Box], at: Int) {
  require runs_on(boxes), 0 <= at < boxes.size, boxes[at].stage is not :published
  claim is_any_short(boxes, at) == not none_would_be_short(boxes, at)

  start = start_of(boxes, at)
  start_is_first(boxes, at)

  prove every other in 0..boxes.size {
    if share_a_stretch(boxes, at, other) and rest_of_stretch_fits(boxes, start) {
      boxes[other].spare == unused_count(boxes[other])
    }
  } by {
    counts_fit_after(boxes, start, other)
  }

  prove every other in 0..boxes.size {
    if share_a_stretch(boxes, at, other)
        and unused_count(boxes[other]) > 0
        and not is_any_short(boxes, at) {
      rest_of_stretch_fits(boxes, start)
    }
  } by {
    none_short_behind(boxes, start, other)
  }
}

// The check on the renumbered boxes tells whether there was room, however they were numbered
// before.
proof fn room_is_checked(before: [Box], after: [Box], at: Int) {
  require is_renumbering(before, after),
    runs_on(after),
    0 <= at < before.size,
    before[at].stage is not :published
  claim if has_no_empty_published(before) {
    is_any_short(after, at) == not none_would_be_short(before, at)
  }

  short_just_without_room(after, at)
  start_is_first(before, at)
  start = start_of(before, at)
  prove start_of(after, at) == start
  renumbering_asks_the_same(before, after, start)

  prove every other in 0..before.size {
    share_a_stretch(after, at, other) == share_a_stretch(before, at, other)
      and unused_count(after[other]) == unused_count(before[other])
  }
}
