// The terms in which the Shelf's claims say where boxes and folders end up.
part of shelf

spec fn box_ids(boxes: [Box]) -> [Int] { boxes.map(box => box.id) }

spec fn folder_ids(box: Box) -> [Int] { box.folders.map(folder => folder.id) }

// The ids, with `id` just in front of `before`, or else at the end.
spec fn put_in(ids: [Int], id: Int, before: Int?) -> [Int] {
  place = ids.find_where(other => before == other) else ids.size
  ids[..place] + [id] + ids[place..]
}

spec fn taken_out(ids: [Int], id: Int) -> [Int] { ids.filter(other => other != id) }

// The box with this id is now at this stage, and nothing else is different.
spec fn has_only_restaged(before: [Box], after: [Box], id: Int, stage: Stage) -> Bool {
  after.size == before.size and every at, box in before {
    after[at] == if box.id == id { Box { ..box, stage } } else { box }
  }
}
