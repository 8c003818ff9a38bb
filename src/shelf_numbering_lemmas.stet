// Steps in the proofs that numbers run on, and that some changes need no renumbering.
part of shelf

proof fn runs_on_within(after: Int, folders: [Folder], boxes: [Box], later: Int, place: Int) {
  require runs_on_from(after, folders, boxes, later), 0 <= place < folders.size
  claim after <= folders[place].number.whole <= after + place + 1
  claim if is_whole_free(after + place + 1, boxes, later)
      or is_whole_free(folders[place].number.whole + 1, boxes, later) {
    folders[place].number.whole == after + place + 1
      and every at in 0..=place { folders[at].number.suffix == "" }
  }

  if place > 0 { runs_on_within(after, folders, boxes, later, place - 1) }
}

// A box's folders take one whole number each, unless they reach a published number.
proof fn runs_on_through(boxes: [Box], at: Int) {
  require runs_on(boxes), 0 <= at < boxes.size, boxes[at].stage is not :published

  spec start = whole_before(boxes, at)
  spec end = whole_before(boxes, at + 1) - boxes[at].spare
  claim start <= end
  claim if is_whole_free(start + boxes[at].folders.size, boxes, at + 1)
      or is_whole_free(end + 1, boxes, at + 1) {
    end == start + boxes[at].folders.size and has_no_suffix(boxes[at])
  }

  if boxes[at].folders.size > 0 {
    runs_on_within(start, boxes[at].folders, boxes, at + 1, boxes[at].folders.size - 1)
  }
}

proof fn counts_up_to_box(boxes: [Box], at: Int) {
  require runs_on(boxes), every box in boxes { box.stage is not :published }
  require 0 <= at <= boxes.size
  claim whole_before(boxes, at) == boxes[..at].sum(box => max(box.folders.size, box.set_aside))

  if at > 0 {
    counts_up_to_box(boxes, at - 1)
    if boxes[at - 1].folders.size > 0 {
      counts_within_box(boxes, at - 1, boxes[at - 1].folders.size - 1)
    }
  }
}

proof fn counts_within_box(boxes: [Box], at: Int, place: Int) {
  require runs_on(boxes), every box in boxes { box.stage is not :published }
  require 0 <= at < boxes.size and 0 <= place < boxes[at].folders.size
  claim boxes[at].folders[place].number.whole == whole_before(boxes, at) + place + 1

  if place > 0 { counts_within_box(boxes, at, place - 1) }
}

proof fn renumbering_asks_the_same(before: [Box], after: [Box], from: Int) {
  require is_renumbering(before, after), 0 <= from <= before.size
  claim folders_ahead(after, from) == folders_ahead(before, from)
  claim asked_ahead(after, from) == asked_ahead(before, from)
  decreases before.size - from

  if from < before.size { renumbering_asks_the_same(before, after, from + 1) }
}

proof fn empty_box_is_passed_over(fewer: [Box], more: [Box], empty: Int) {
  require 0 <= empty <= fewer.size and more.size == fewer.size + 1 and more[empty].folders.size == 0
  require every at in 0..empty { more[at] == fewer[at] }
  require every at in empty..fewer.size { more[at + 1] == fewer[at] }
  require more[empty].stage is not :published and more[empty].spare == 0
  claim if runs_on(more) { runs_on(fewer) }
  claim if runs_on(fewer) and more[empty].set_aside == 0 { runs_on(more) }

  prove every at in 0..=empty { whole_before(more, at) == whole_before(fewer, at) }

  prove every at in empty..=fewer.size { whole_before(more, at + 1) == whole_before(fewer, at) }
  prove every at in 0..=fewer.size, whole: Int {
    is_whole_free(whole, fewer, at)
      == is_whole_free(whole, more, if at <= empty { at } else { at + 1 })
  }

  prove every at in 0..=fewer.size {
    folders_ahead(fewer, at) == folders_ahead(more, if at <= empty { at } else { at + 1 })
  } by {
    empty_box_adds_no_folder(fewer, more, empty, at)
  }
}

proof fn empty_box_adds_no_folder(fewer: [Box], more: [Box], empty: Int, from: Int) {
  require 0 <= empty <= fewer.size and more.size == fewer.size + 1 and more[empty].folders.size == 0
  require every at in 0..empty { more[at] == fewer[at] }
  require every at in empty..fewer.size { more[at + 1] == fewer[at] }
  require more[empty].stage is not :published and 0 <= from <= fewer.size
  claim if from <= empty { folders_ahead(fewer, from) == folders_ahead(more, from) }
  claim if from >= empty { folders_ahead(fewer, from) == folders_ahead(more, from + 1) }
  decreases fewer.size - from

  if from < fewer.size { empty_box_adds_no_folder(fewer, more, empty, from + 1) }
}

proof fn restaging_moves_no_number(before: [Box], after: [Box]) {
  require after.size == before.size and every at, box in before {
    after[at] == Box { ..box, stage: after[at].stage, handed_in_by: after[at].handed_in_by }
      and (after[at].stage is :published) == (box.stage is :published)
  }

  claim if runs_on(before) { runs_on(after) }

  prove every at in 0..=before.size { folders_ahead(after, at) == folders_ahead(before, at) }
}
