// Steps in the proofs of the Shelf's claims.
part of shelf

proof fn empty_box_is_passed_over(fewer: [Box], more: [Box], empty: Int) {
  require 0 <= empty <= fewer.size and more.size == fewer.size + 1 and more[empty].folders.size == 0
  require every at in 0..empty { more[at] == fewer[at] }
  require every at in empty..fewer.size { more[at + 1] == fewer[at] }
  claim runs_on(fewer) == runs_on(more)

  prove every at in 0..=empty { whole_before(more, at) == whole_before(fewer, at) }

  prove every at in empty..=fewer.size { whole_before(more, at + 1) == whole_before(fewer, at) }
  prove every at in 0..=fewer.size, whole: Int {
    is_whole_free(whole, fewer, at)
      == is_whole_free(whole, more, if at <= empty { at } else { at + 1 })
  }
}

// A whole number that an earlier folder has is already below those that are being published.
proof fn publishing_takes_no_room(before: [Box], after: [Box], published: Int) {
  require is_in_order(before) and after.size == before.size
  require every at in 0..before.size {
    after[at].folders == before[at].folders
      and (after[at].stage is :published) == (at == published or before[at].stage is :published)
  }

  claim if runs_on(before) { runs_on(after) }

  prove every at, box in before {
    every folder in box.folders {
      if is_whole_free(folder.number.whole, before, at + 1) {
        is_whole_free(folder.number.whole, after, at + 1)
      }
    }
  }
}

proof fn counts_up_to_box(boxes: [Box], at: Int) {
  require runs_on(boxes), every box in boxes { box.stage is not :published }
  require 0 <= at <= boxes.size
  claim whole_before(boxes, at) == boxes[..at].sum(box => max(box.folders.size, box.set_aside))

  if at > 0 {
    counts_up_to_box(boxes, at - 1)
    if boxes[at - 1].folders.size > 0 {
      counts_within_box(boxes, at - 1, boxes[at - 1].folders.size - 1)
    }
  }
}

proof fn counts_within_box(boxes: [Box], at: Int, place: Int) {
  require runs_on(boxes), every box in boxes { box.stage is not :published }
  require 0 <= at < boxes.size and 0 <= place < boxes[at].folders.size
  claim boxes[at].folders[place].number.whole == whole_before(boxes, at) + place + 1

  if place > 0 { counts_within_box(boxes, at, place - 1) }
}

proof fn taken_out_at(ids: [Int], from: Int) {
  require 0 <= from < ids.size, every at in 0..ids.size { at == from or ids[at] != ids[from] }
  claim taken_out(ids, ids[from]) == ids.without(from)
}

// The folder at this place is the only one that's taken out of any box.
proof fn folder_taken_out(boxes: [Box], from: Int, place: Int) {
  require has_distinct_ids(boxes)
    and 0 <= from < boxes.size
    and 0 <= place < boxes[from].folders.size
  claim every at, box in boxes {
    ids = folder_ids(box)
    taken_out(ids, boxes[from].folders[place].id)
      == if at == from { ids.without(place) } else { ids }
  }

  taken_out_at(folder_ids(boxes[from]), place)
}

spec fn is_place_for(ids: [Int], before: Int?, place: Int) -> Bool {
  0 <= place <= ids.size
    and (place == ids.size or before == ids[place])
    and every at in 0..place { before != ids[at] }
}

proof fn put_in_at(ids: [Int], id: Int, before: Int?, place: Int) {
  require is_place_for(ids, before, place)
  claim put_in(ids, id, before) == ids[..place] + [id] + ids[place..]
}

// A place that was found before the id was taken out is one less afterward, if it's further on.
proof fn moved_within(ids: [Int], from: Int, before: Int?, to: Int) {
  require 0 <= from < ids.size and is_place_for(ids, before, to)
  require every at in 0..ids.size { at == from or ids[at] != ids[from] }
  claim {
    (id, rest, place) = (ids[from], ids.without(from), if to > from { to - 1 } else { to })
    rest[..place] + [id] + rest[place..]
      == if before == id { ids } else { put_in(taken_out(ids, id), id, before) }
  }

  taken_out_at(ids, from)
}
