// Boxes' counts, the spare numbers that those ask for, and the stretches that share them out. A
// stretch is a run of unpublished boxes.
part of shelf

// The box has all the spare numbers that its count asks for, or else as many as leave a whole
// number for each folder in the rest of its stretch. So earlier boxes are served first.
spec fn has_spare_up_to(end: Int, box: Box, boxes: [Box], later: Int) -> Bool {
  needed = end + folders_ahead(boxes, later)
  box.spare <= unused_count(box)
    and (box.spare == 0 or is_whole_free(needed, boxes, later))
    and (box.spare == unused_count(box) or not is_whole_free(needed + 1, boxes, later))
}

// How many whole numbers the box takes when there's room, for its folders and its spare ones.
spec fn numbers_asked(box: Box) -> Int { max(box.folders.size, box.set_aside) }

// The part of its count that the box's folders haven't used. With fewer spare numbers, it's short.
spec fn unused_count(box: Box) -> Int { max(box.set_aside - box.folders.size, 0) }

// How many folders there are from this place on the shelf to the end of its stretch.
spec fn folders_ahead(boxes: [Box], from: Int) -> Int {
  claim result >= 0

  if not (0 <= from < boxes.size) or boxes[from].stage is :published { return 0 }
  boxes[from].folders.size + folders_ahead(boxes, from + 1)
}

// Both boxes are unpublished, and so are all those between them.
spec fn share_a_stretch(boxes: [Box], a: Int, b: Int) -> Bool {
  0 <= a < boxes.size and 0 <= b < boxes.size and every at, box in boxes {
    if min(a, b) <= at <= max(a, b) { box.stage is not :published }
  }
}

// A box in this one's stretch is short, as they're numbered now.
spec fn is_any_short(boxes: [Box], at: Int) -> Bool {
  any other, box in boxes {
    share_a_stretch(boxes, at, other) and box.spare < unused_count(box)
  }
}

// An earlier box in this one's stretch is still to be listed, and has no spare number.
spec fn is_after_cramped(boxes: [Box], at: Int) -> Bool {
  any other, box in boxes {
    other < at
      and share_a_stretch(boxes, at, other)
      and box.stage is :unprocessed | :claimed(_)
      and box.spare == 0
  }
}

// No box in this one's stretch wants a spare number, or there are whole numbers for all that they
// ask for. This doesn't depend on how they're numbered now.
spec fn none_would_be_short(boxes: [Box], at: Int) -> Bool {
  (every other, box in boxes {
    not share_a_stretch(boxes, at, other) or unused_count(box) == 0
  }) or rest_of_stretch_fits(boxes, start_of(boxes, at))
}

// Going on from the numbers in front of this place, there are whole numbers for all that the boxes
// from here to the end of the stretch ask for.
spec fn rest_of_stretch_fits(boxes: [Box], from: Int) -> Bool {
  is_whole_free(whole_before(boxes, from) + asked_ahead(boxes, from), boxes, from)
}

// How many numbers are asked for from this place on the shelf to the end of its stretch.
spec fn asked_ahead(boxes: [Box], from: Int) -> Int {
  claim result >= folders_ahead(boxes, from)

  if not (0 <= from < boxes.size) or boxes[from].stage is :published { return 0 }
  numbers_asked(boxes[from]) + asked_ahead(boxes, from + 1)
}

// The place of the first box in this one's stretch.
spec fn start_of(boxes: [Box], at: Int) -> Int {
  if 0 < at <= boxes.size and boxes[at - 1].stage is not :published {
    start_of(boxes, at - 1)
  } else {
    at
  }
}

// Only a row that was written by hand could be such a box.
spec fn has_no_empty_published(boxes: [Box]) -> Bool {
  every box in boxes { box.stage is not :published or box.folders.size > 0 }
}

spec fn has_no_suffix(box: Box) -> Bool {
  every folder in box.folders { folder.number.suffix == "" }
}

// No unpublished folder has a suffix while a box in its stretch has a spare number.
pub proof fn spare_numbers_cause_no_suffix(boxes: [Box], spared: Int, other: Int) {
  require runs_on(boxes), share_a_stretch(boxes, spared, other), boxes[spared].spare > 0
  claim has_no_suffix(boxes[other])

  if other > spared {
    no_suffix_after(boxes, spared + 1, other)
  } else {
    no_suffix_before(boxes, other, spared)
  }
}

// While a stretch has room for all that its boxes ask for, none is short or has a suffix.
pub proof fn counts_that_fit_cause_no_suffix(boxes: [Box], at: Int) {
  require runs_on(boxes), 0 <= at < boxes.size, boxes[at].stage is not :published
  require rest_of_stretch_fits(boxes, start_of(boxes, at))
  claim has_no_suffix(boxes[at]) and boxes[at].spare == unused_count(boxes[at])

  counts_fit_after(boxes, start_of(boxes, at), at)
}

// How many spare numbers the box has when there's room.
fn Box.wanted(self) -> Count { max(@set_aside - @folders.size, 0) }

// Returns how many spare numbers the box gets after `last`, staying below `limit`.
fn spare_after(boxes: [Box], at: Size, last: Number, limit: Number?) -> Count {
  proved require at < boxes.size and numbers.is_below(last, limit) and numbers.start() <= last
  claim result <= unused_count(boxes[at])
  claim result == 0 or has_room(last.whole + result + folders_ahead(boxes, at + 1), limit)
  claim result == unused_count(boxes[at])
    or not has_room(last.whole + result + folders_ahead(boxes, at + 1) + 1, limit)

  wanted = boxes[at].wanted()
  high = limit else return wanted
  left = high.whole_below().whole - last.whole - count_folders_ahead(boxes, at + 1)
  left.clamp(0, wanted)
}

fn count_folders_ahead(boxes: [Box], from: Size) -> Int {
  claim result == folders_ahead(boxes, from)

  var count = 0
  for at in from..boxes.size {
    if boxes[at].stage is :published { break }
    count += boxes[at].folders.size
  }

  count
}

// Returns the place of the first box in this one's stretch.
fn stretch_start(boxes: [Box], at: Size) -> Size {
  if boxes[..at].find_last_where(box => box.stage is :published) is some(last) {
    last + 1
  } else {
    0
  }
}

fn check_none_short(boxes: [Box], at: Size) {
  proved require at < boxes.size and boxes[at].stage is not :published
  claim succeeds == not is_any_short(boxes, at)

  for box in boxes[stretch_start(boxes, at)..] {
    if box.stage is :published { return }
    if box.spare < box.wanted() {
      fail error.conflict(
        "There aren't enough free numbers before the next published box.",
        code: "no_room",
      )
    }
  }
}

fn check_earlier_can_grow(boxes: [Box], at: Size) {
  proved require at < boxes.size and boxes[at].stage is not :published
  claim succeeds == not is_after_cramped(boxes, at)

  for box in boxes[stretch_start(boxes, at)..at] {
    if box.stage is :unprocessed | :claimed(_) and box.spare == 0 {
      // A reason may be logged, so the label goes beside it, with a sentence that's only for the
      // caller. `warning_in` puts those two together.
      fail error.with_sentence(
        error.conflict("An earlier box is unfinished.", code: "earlier_unfinished"),
        `Box {label} is unfinished and has no spare number. Set some aside for it, or publish anyway.`,
        [("label", copy box.label)],
      )
    }
  }
}

// Returns the message for a refusal from `check_earlier_can_grow`, with the box's label just as
// it's stored. Returns none for any other refusal.
pub fn warning_in(refusal: error.Error) -> Text? {
  some((sentence, [("label", label)])) = refusal.sentence() else return none
  sentence.replace(`{label}`, label)
}
