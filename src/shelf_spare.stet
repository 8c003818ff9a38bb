// Spare numbers, and the stretches that share them out. A stretch is a run of unpublished boxes.
part of shelf

// The box has all the spare numbers that its count asks for, or else as many as leave a whole
// number for each folder in the rest of its stretch. So earlier boxes are served first.
spec fn has_its_spare(boxes: [Box], at: Int) -> Bool {
  0 <= at < boxes.size
    and is_due(
      boxes[at].spare,
      wanted_by(boxes[at]),
      whole_before(boxes, at + 1) - boxes[at].spare + folders_ahead(boxes, at + 1),
      boxes,
      at + 1,
    )
}

// `needed` is the last whole number that the stretch's folders would need without these spare ones.
spec fn is_due(spare: Int, wanted: Int, needed: Int, boxes: [Box], later: Int) -> Bool {
  spare <= wanted
    and (spare == 0 or is_whole_free(needed + spare, boxes, later))
    and (spare == wanted or not is_whole_free(needed + spare + 1, boxes, later))
}

spec fn wanted_by(box: Box) -> Int { max(box.set_aside - box.folders.size, 0) }

// How many folders there are from this place on the shelf to the end of its stretch.
spec fn folders_ahead(boxes: [Box], from: Int) -> Int {
  claim result >= 0

  if not (0 <= from < boxes.size) or boxes[from].stage is :published { return 0 }
  boxes[from].folders.size + folders_ahead(boxes, from + 1)
}

// How many spare numbers the box has when there's room.
fn Box.wanted(self) -> Count { max(@set_aside - @folders.size, 0) }

// Returns how many spare numbers the box gets after `last`, staying below `limit`.
fn spare_after(boxes: [Box], at: Size, last: Number, limit: Number?) -> Count {
  wanted = boxes[at].wanted()
  high = limit else return wanted
  left = high.whole_below().whole - last.whole - count_folders_ahead(boxes, at + 1)
  left.clamp(0, wanted)
}

fn count_folders_ahead(boxes: [Box], from: Size) -> Int {
  claim result == folders_ahead(boxes, from)

  var count = 0
  for at in from..boxes.size {
    invariant count + folders_ahead(boxes, at) == folders_ahead(boxes, from)

    if boxes[at].stage is :published { break }
    count += boxes[at].folders.size
  }

  count
}
