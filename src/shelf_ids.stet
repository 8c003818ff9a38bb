// Rows are saved by id, so a box or a folder that shared one would overwrite the other.
part of shelf

// No two boxes have the same id, and nor do any two folders.
pub spec fn has_distinct_ids(boxes: [Box]) -> Bool {
  (every a in 0..boxes.size, b in 0..boxes.size { a == b or boxes[a].id != boxes[b].id })
    and every a in 0..boxes.size, b in 0..boxes.size {
      every i in 0..boxes[a].folders.size, j in 0..boxes[b].folders.size {
        (a == b and i == j) or boxes[a].folders[i].id != boxes[b].folders[j].id
      }
    }
}

pub spec fn has_folder(boxes: [Box], id: Int) -> Bool {
  any box in boxes { box.folders.any(folder => folder.id == id) }
}

// Tests boxes that come from outside, in one pass.
fn check_ids(boxes: [Box]) {
  claim succeeds == has_distinct_ids(boxes)

  var box_ids = Set<Int>(), folder_ids = Set<Int>()
  for at, box in boxes {
    invariant has_distinct_ids(boxes[..at])
    invariant every id: Int { box_ids.has(id) == boxes[..at].any(done => done.id == id) }
    invariant every id: Int { folder_ids.has(id) == has_folder(boxes[..at], id) }

    if box_ids.has(box.id) { fail id_in_use(box.id) }
    box_ids.add(box.id)
    for place, folder in box.folders {
      invariant every id: Int {
        folder_ids.has(id)
          == (has_folder(boxes[..at], id) or box.folders[..place].any(done => done.id == id))
      }

      invariant every i in 0..place { not has_folder(boxes[..at], box.folders[i].id) }
      invariant every i in 0..place, j in 0..place {
        i == j or box.folders[i].id != box.folders[j].id
      }

      if folder_ids.has(folder.id) { fail id_in_use(folder.id) }
      folder_ids.add(folder.id)
    }
  }
}

// Ids come from the database, which only repeats one if rows were put in behind its back.
fn id_in_use(id: Int) -> error.Error { error.other("id {id} is already in use in this series") }
