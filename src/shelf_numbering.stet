// How a series' folders get their numbers.
part of shelf

// Along the shelf the numbers only go up, so none is repeated.
pub spec fn is_in_order(boxes: [Box]) -> Bool {
  (every box in boxes { rises(box.folders) })
    and every a in 0..boxes.size, b in a + 1..boxes.size { precedes(boxes[a], boxes[b]) }
}

// Each unpublished folder follows the folder or the spare number before it on the shelf, in
// whichever box that is, and each unpublished box has just the spare numbers that it's due.
spec fn runs_on(boxes: [Box]) -> Bool {
  every at in 0..boxes.size { runs_on_at(boxes, at) }
}

spec fn runs_on_at(boxes: [Box], at: Int) -> Bool {
  box = boxes.get(at) else return false
  box.stage is :published
    or (runs_on_from(whole_before(boxes, at), box.folders, boxes, at + 1)
      and has_spare_up_to(whole_before(boxes, at + 1), box, boxes, at + 1))
}

spec fn runs_on_from(after: Int, folders: [Folder], boxes: [Box], later: Int) -> Bool {
  every place, folder in folders {
    previous = if place == 0 { after } else { folders[place - 1].number.whole }
    follows(previous, folder.number, is_whole_free(previous + 1, boxes, later))
  }
}

// It's the next whole number if there's room for that, and only otherwise a suffixed one.
spec fn follows(previous: Int, number: Number, has_room: Bool) -> Bool {
  if has_room {
    number.whole == previous + 1 and number.suffix == ""
  } else {
    number.whole == previous and number.suffix != ""
  }
}

// The whole number is below every published number in the boxes from `from` on.
spec fn is_whole_free(whole: Int, boxes: [Box], from: Int) -> Bool {
  every at, box in boxes {
    if at >= from and box.stage is :published {
      every folder in box.folders { is_whole_below(whole, folder.number) }
    }
  }
}

spec fn has_room(whole: Int, limit: Number?) -> Bool {
  if limit is some(high) { is_whole_below(whole, high) } else { true }
}

spec fn is_whole_below(whole: Int, number: Number) -> Bool {
  whole < number.whole or (whole == number.whole and number.suffix != "")
}

// The last whole number that the boxes in front of this place on the shelf use or have spare.
spec fn whole_before(boxes: [Box], at: Int) -> Int {
  if not (0 < at <= boxes.size) { return 0 }
  box = boxes[at - 1]
  used = if box.folders.last() is some(folder) {
    folder.number.whole
  } else {
    whole_before(boxes, at - 1)
  }

  if box.stage is :published { used } else { used + box.spare }
}

// Like `is_in_order`, of the published boxes alone.
spec fn is_frozen_in_order(boxes: [Box]) -> Bool {
  (every box in boxes {
    if box.stage is :published { rises(box.folders) }
  })
    and every a in 0..boxes.size, b in a + 1..boxes.size {
      if boxes[a].stage is :published and boxes[b].stage is :published {
        precedes(boxes[a], boxes[b])
      }
    }
}

spec fn is_below_frozen(number: Number, boxes: [Box], from: Int) -> Bool {
  every at, box in boxes {
    if at >= from and box.stage is :published {
      every folder in box.folders { number < folder.number }
    }
  }
}

spec fn rises(folders: [Folder]) -> Bool {
  (every folder in folders { numbers.start() < folder.number })
    and every a in 0..folders.size, b in a + 1..folders.size {
      folders[a].number < folders[b].number
    }
}

spec fn precedes(earlier: Box, later: Box) -> Bool {
  every low in earlier.folders, high in later.folders { low.number < high.number }
}

spec fn ends_by(boxes: [Box], last: Number) -> Bool {
  every box in boxes {
    every folder in box.folders { folder.number <= last }
  }
}

// The same folders in the same order, whatever their numbers.
spec fn has_same_folders(a: [Folder], b: [Folder]) -> Bool {
  a.size == b.size and every at in 0..a.size { a[at].id == b[at].id }
}

// It's the same box, apart from its folders' numbers and its spare ones.
spec fn differs_only_in_numbers(before: Box, after: Box) -> Bool {
  after.id == before.id
    and after.label == before.label
    and after.stage == before.stage
    and after.set_aside == before.set_aside
    and after.handed_in_by == before.handed_in_by
    and has_same_folders(before.folders, after.folders)
}

// Likewise for each box on the shelf.
spec fn is_only_renumbered(before: [Box], after: [Box]) -> Bool {
  after.size == before.size and every at, box in before { differs_only_in_numbers(box, after[at]) }
}

// What `renumber` promises, which is also that no published box changes at all.
spec fn is_renumbering(before: [Box], after: [Box]) -> Bool {
  is_only_renumbered(before, after)
    and every at, box in before { box.stage is not :published or after[at] == box }
}

// Until a box is published, the finding aid counts 1, 2, 3 with no suffix. Its only gaps make boxes
// up to their counts.
pub proof fn unpublished_series_counts_from_one(boxes: [Box], at: Int, place: Int) {
  require runs_on(boxes), every box in boxes { box.stage is not :published }
  require 0 <= at < boxes.size and 0 <= place < boxes[at].folders.size
  claim boxes[at].folders[place].number.whole
    == boxes[..at].sum(box => max(box.folders.size, box.set_aside)) + place + 1
  claim boxes[at].folders[place].number.suffix == ""

  counts_up_to_box(boxes, at)
  counts_within_box(boxes, at, place)
}

// Tests boxes that come from outside, in one pass.
fn check_order(boxes: [Box]) {
  claim succeeds == is_in_order(boxes)

  var last = numbers.start()
  for at, box in boxes {
    invariant is_in_order(boxes[..at]) and ends_by(boxes[..at], last) and numbers.start() <= last
    invariant last == numbers.start()
      or any earlier in boxes[..at] { earlier.folders.any(folder => folder.number == last) }

    spec first = last
    for place, folder in box.folders {
      invariant rises(box.folders[..place]) and first <= last
      invariant every done in box.folders[..place] { first < done.number and done.number <= last }
      invariant last == if place == 0 { first } else { box.folders[place - 1].number }

      if folder.number <= last {
        fail error.other("folder {folder.id} is numbered out of order")
      }

      last = folder.number
    }
  }
}

// Gives unpublished boxes new folder numbers and spare ones, around those that are frozen.
fn renumber(edit boxes: [Box]) {
  proved require is_frozen_in_order(boxes)
  claim is_in_order(boxes) and runs_on(boxes)
  claim boxes.size == (old boxes).size
  claim every at, box in old boxes { differs_only_in_numbers(box, boxes[at]) }
  claim every at, box in old boxes {
    if box.stage is :published { boxes[at] == box }
  }

  var last = numbers.start()
  for at in 0..boxes.size {
    invariant is_in_order(boxes[..at]) and ends_by(boxes[..at], last) and numbers.start() <= last
    invariant is_below_frozen(last, old boxes, at)
    invariant last.whole == whole_before(boxes, at)
    invariant every done in 0..at {
      boxes[done].stage is :published
        or (runs_on_from(whole_before(boxes, done), boxes[done].folders, old boxes, done + 1)
          and has_spare_up_to(whole_before(boxes, done + 1), boxes[done], old boxes, done + 1))
    }

    invariant is_renumbering(old boxes, boxes)

    if boxes[at].stage is not :published {
      limit = first_frozen(boxes, at + 1)
      spec before = boxes
      last = run_on(edit boxes[at].folders, last, limit)
      proof renumbering_asks_the_same(old boxes, boxes, at + 1)
      spare = spare_after(boxes, at, last, limit)
      boxes[at].spare = spare
      if spare > 0 { last = Number { whole: last.whole + spare } }

      // Renumbering this box doesn't change the number that it, or any earlier box, runs on from.
      prove every done in 0..=at { whole_before(boxes, done) == whole_before(before, done) }
    } else if boxes[at].folders.last() is some(folder) {
      last = folder.number
    }
  }

  prove every from in 0..=boxes.size {
    folders_ahead(boxes, from) == folders_ahead(old boxes, from)
  }
}

// Returns the first published number in the boxes from `from` on.
fn first_frozen(boxes: [Box], from: Size) -> Number? {
  proved require is_frozen_in_order(boxes)
  claim every number: Number {
    numbers.is_below(number, result) == is_below_frozen(number, boxes, from)
  }

  claim every whole: Int { has_room(whole, result) == is_whole_free(whole, boxes, from) }

  for at in from..boxes.size {
    if boxes[at].stage is :published and boxes[at].folders.first() is some(folder) {
      return folder.number
    }
  }

  none
}

// Numbers the folders on from `after`, staying below `limit`. Returns the last number used.
fn run_on(edit folders: List<Folder>, after: Number, limit: Number?) -> Number {
  proved require numbers.start() <= after and numbers.is_below(after, limit)
  claim has_same_folders(old folders, folders) and rises(folders)
  claim after <= result and numbers.is_below(result, limit)
  claim every folder in folders { after < folder.number and folder.number <= result }
  claim result == (folders.last()?.number else after)
  claim every place, folder in folders {
    previous = if place == 0 { after } else { folders[place - 1].number }
    follows(previous.whole, folder.number, has_room(previous.whole + 1, limit))
  }

  var last = after
  for at in 0..folders.size {
    invariant after <= last and numbers.is_below(last, limit)
    invariant every folder in folders[..at] { after < folder.number and folder.number <= last }

    last = last.next(limit)
    folders[at].number = last
  }

  last
}

fn insert_folder(edit boxes: List<Box>, at: Size, place: Size, id: Int) {
  proved require is_in_order(boxes) and at < boxes.size and place <= boxes[at].folders.size
  proved require has_distinct_ids(boxes) and not has_folder(boxes, id)
  claim is_in_order(boxes) and has_distinct_ids(boxes) and boxes.size == (old boxes).size
  claim runs_on(boxes)
  claim folder_ids(boxes[at])
    == folder_ids((old boxes)[at])[..place] + [id] + folder_ids((old boxes)[at])[place..]
  claim boxes[at].id == (old boxes)[at].id and boxes[at].label == (old boxes)[at].label
  claim boxes[at].stage == (old boxes)[at].stage and has_received(boxes[at], id)
  claim boxes[at].handed_in_by == (old boxes)[at].handed_in_by
  claim every other, box in old boxes { other == at or differs_only_in_numbers(box, boxes[other]) }
  claim every other, box in old boxes {
    if box.stage is :published { is_still_citable(box, boxes[other]) }
  }

  // A late folder takes no whole number from the boxes on either side.
  claim boxes[at].set_aside == (old boxes)[at].set_aside
  claim every other, box in old boxes {
    if box.stage is :published and box.folders.size > 0 {
      spans_no_more(box.folders, boxes[other].folders)
    }
  }

  // In an unpublished box any number will do until `renumber` replaces it.
  number = if boxes[at].stage is :published {
    late_number(boxes, at, place)
  } else {
    numbers.start()
  }

  boxes[at].folders.insert(place, Folder { id, number })
  renumber(edit boxes)
}

// Returns the suffixed number for a folder that's inserted at this place in a published box.
fn late_number(boxes: [Box], at: Size, place: Size) -> Number {
  proved require is_in_order(boxes) and at < boxes.size and place <= boxes[at].folders.size
  proved require boxes[at].stage is :published
  claim result.suffix != "" and numbers.start() < result and is_below_frozen(result, boxes, at + 1)
  claim every box in boxes[..at] {
    every folder in box.folders { folder.number < result }
  }

  claim every other, folder in boxes[at].folders {
    if other < place { folder.number < result } else { result < folder.number }
  }

  claim if place > 0 { result.whole == boxes[at].folders[place - 1].number.whole }
  claim if boxes[at].folders.first() is some(first) {
    every whole: Int {
      if is_whole_below(whole, first.number) { is_whole_below(whole, result) }
    }
  }

  folders = boxes[at].folders
  limit = folders.get(place)?.number else first_frozen(boxes, at + 1)
  if place > 0 { return folders[place - 1].number.next_suffixed(limit) }

  // In front of 48 it's 47a even if the box before ends at 40, so that box keeps its room to grow.
  var after = last_number(boxes[..at])
  if folders.first() is some(first) and after < first.number.whole_below() {
    after = first.number.whole_below()
  }

  after.next_suffixed(limit)
}

fn last_number(boxes: [Box]) -> Number {
  for box in reverse boxes {
    if box.folders.last() is some(folder) { return folder.number }
  }

  numbers.start()
}
