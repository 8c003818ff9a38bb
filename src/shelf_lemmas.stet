// Steps in the proofs of the Shelf's claims.
part of shelf

proof fn same_number_before(a: [Box], b: [Box], at: Int) {
  require 0 <= at <= a.size and at <= b.size
  require every other in 0..at { a[other].folders == b[other].folders }
  claim number_before(a, at) == number_before(b, at)

  if at > 0 { same_number_before(a, b, at - 1) }
}

proof fn empty_box_is_passed_over(fewer: [Box], more: [Box], empty: Int) {
  require 0 <= empty <= fewer.size and more.size == fewer.size + 1 and more[empty].folders.size == 0
  require every at in 0..empty { more[at] == fewer[at] }
  require every at in empty..fewer.size { more[at + 1] == fewer[at] }
  claim runs_on(fewer) == runs_on(more)

  prove every at in 0..=empty { number_before(more, at) == number_before(fewer, at) } by {
    same_number_before(fewer, more, at)
  }

  prove every at in empty..=fewer.size { number_before(more, at + 1) == number_before(fewer, at) }
  prove every at in 0..=fewer.size, whole: Int {
    is_whole_free(whole, fewer, at)
      == is_whole_free(whole, more, if at <= empty { at } else { at + 1 })
  }
}

proof fn counts_up_to_box(boxes: [Box], at: Int) {
  require runs_on(boxes), every box in boxes { box.stage is not :published }
  require 0 <= at <= boxes.size
  claim number_before(boxes, at).whole == boxes[..at].sum(box => box.folders.size)

  if at > 0 {
    counts_up_to_box(boxes, at - 1)
    if boxes[at - 1].folders.size > 0 {
      counts_within_box(boxes, at - 1, boxes[at - 1].folders.size - 1)
    }
  }
}

proof fn counts_within_box(boxes: [Box], at: Int, place: Int) {
  require runs_on(boxes), every box in boxes { box.stage is not :published }
  require 0 <= at < boxes.size and 0 <= place < boxes[at].folders.size
  claim boxes[at].folders[place].number.whole == number_before(boxes, at).whole + place + 1

  if place > 0 { counts_within_box(boxes, at, place - 1) }
}
