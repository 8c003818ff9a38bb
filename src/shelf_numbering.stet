// How a series' folders get their numbers.
part of shelf

// Along the shelf the numbers only go up, so none is repeated.
spec fn is_in_order(boxes: [Box]) -> Bool {
  (every box in boxes { rises(box.folders) })
    and every a in 0..boxes.size, b in a + 1..boxes.size { precedes(boxes[a], boxes[b]) }
}

spec fn rises(folders: [Folder]) -> Bool {
  (every folder in folders { numbers.start() < folder.number })
    and every a in 0..folders.size, b in a + 1..folders.size {
      folders[a].number < folders[b].number
    }
}

spec fn precedes(earlier: Box, later: Box) -> Bool {
  every low in earlier.folders, high in later.folders { low.number < high.number }
}

spec fn ends_by(boxes: [Box], last: Number) -> Bool {
  every box in boxes {
    every folder in box.folders { folder.number <= last }
  }
}

// The same folders in the same order, whatever their numbers.
spec fn has_same_folders(a: [Folder], b: [Folder]) -> Bool {
  a.size == b.size and every at in 0..a.size { a[at].id == b[at].id }
}

spec fn differs_only_in_numbers(before: Box, after: Box) -> Bool {
  after.id == before.id
    and after.label == before.label
    and after.stage == before.stage
    and has_same_folders(before.folders, after.folders)
}

// Tests boxes that come from outside, in one pass.
fn check_order(boxes: [Box]) {
  claim if succeeds { is_in_order(boxes) }

  var last = numbers.start()
  for at, box in boxes {
    invariant is_in_order(boxes[..at]) and ends_by(boxes[..at], last) and numbers.start() <= last

    spec first = last
    for place, folder in box.folders {
      invariant rises(box.folders[..place]) and first <= last
      invariant every done in box.folders[..place] { first < done.number and done.number <= last }

      if folder.number <= last {
        fail error.other("folder {folder.id} is numbered out of order")
      }

      last = folder.number
    }
  }
}

fn renumber(edit boxes: List<Box>) {
  claim is_in_order(boxes)
  claim boxes.size == (old boxes).size
  claim every at, box in old boxes { differs_only_in_numbers(box, boxes[at]) }

  var last = numbers.start()
  for at in 0..boxes.size {
    invariant is_in_order(boxes[..at]) and ends_by(boxes[..at], last) and numbers.start() <= last
    invariant every other, box in old boxes { differs_only_in_numbers(box, boxes[other]) }

    last = run_on(edit boxes[at].folders, last, none)
  }
}

// Numbers the folders on from `after`, staying below `limit`. Returns the last number used.
fn run_on(edit folders: List<Folder>, after: Number, limit: Number?) -> Number {
  proved require numbers.start() <= after and numbers.is_below(after, limit)
  claim has_same_folders(old folders, folders) and rises(folders)
  claim after <= result and numbers.is_below(result, limit)
  claim every folder in folders { after < folder.number and folder.number <= result }

  var last = after
  for at in 0..folders.size {
    invariant has_same_folders(old folders, folders) and rises(folders[..at])
    invariant after <= last and numbers.is_below(last, limit)
    invariant every folder in folders[..at] { after < folder.number and folder.number <= last }

    last = last.next(limit)
    folders[at].number = last
  }

  last
}
