// Steps in the proofs that a box or a folder goes just where it was sent.
part of shelf

proof fn taken_out_at(ids: [Int], from: Int) {
  require 0 <= from < ids.size, every at in 0..ids.size { at == from or ids[at] != ids[from] }
  claim taken_out(ids, ids[from]) == ids.without(from)
}

// The folder at this place is the only one that's taken out of any box.
proof fn folder_taken_out(boxes: [Box], from: Int, place: Int) {
  require has_distinct_ids(boxes)
    and 0 <= from < boxes.size
    and 0 <= place < boxes[from].folders.size
  claim every at, box in boxes {
    ids = folder_ids(box)
    taken_out(ids, boxes[from].folders[place].id)
      == if at == from { ids.without(place) } else { ids }
  }

  taken_out_at(folder_ids(boxes[from]), place)
}

spec fn is_place_for(ids: [Int], before: Int?, place: Int) -> Bool {
  0 <= place <= ids.size
    and (place == ids.size or before == ids[place])
    and every at in 0..place { before != ids[at] }
}

proof fn put_in_at(ids: [Int], id: Int, before: Int?, place: Int) {
  require is_place_for(ids, before, place)
  claim put_in(ids, id, before) == ids[..place] + [id] + ids[place..]
}

// A place that was found before the id was taken out is one less afterward, if it's further on.
proof fn moved_within(ids: [Int], from: Int, before: Int?, to: Int) {
  require 0 <= from < ids.size and is_place_for(ids, before, to)
  require every at in 0..ids.size { at == from or ids[at] != ids[from] }
  claim {
    (id, rest, place) = (ids[from], ids.without(from), if to > from { to - 1 } else { to })
    rest[..place] + [id] + rest[place..]
      == if before == id { ids } else { put_in(taken_out(ids, id), id, before) }
  }

  taken_out_at(ids, from)
}
