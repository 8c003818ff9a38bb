// Steps in the proofs about a series' rows.
part of shelf_rows

proof fn same_series(rows: Rows, saved: [Box], loaded: [Box]) {
  require stores(rows, saved), stores(rows, loaded)
  require shelf.is_in_order(saved), shelf.has_distinct_ids(saved), is_as_loaded(loaded)
  require every at, box in saved { rows.boxes.get(box.id)?.position == at }
  claim loaded == saved

  same_boxes(rows.boxes, saved, loaded)
  prove every at in 0..saved.size { loaded[at].folders == saved[at].folders } by {
    same_folders(rows.folders, saved, loaded, at)
  }
}

proof fn same_boxes(rows: Map<Int, BoxRow>, saved: [Box], loaded: [Box]) {
  require stores_boxes(rows, saved), stores_boxes(rows, loaded), loaded.all_distinct(box => box.id)
  require every at, box in saved { rows.get(box.id)?.position == at }
  claim loaded.size == saved.size and every at in 0..saved.size { loaded[at].id == saved[at].id }

  (saved_ids, loaded_ids) = (saved.map(box => box.id), loaded.map(box => box.id))
  prove every id in saved_ids { loaded_ids.has(id) }
  prove every id in loaded_ids { saved_ids.has(id) }
  same_members_sorted(
    saved_ids,
    loaded_ids,
    (a, b) => (rows.get(a)?.position else 0) < (rows.get(b)?.position else 0),
  )
  prove every at in 0..saved.size { loaded_ids[at] == saved_ids[at] }
}

proof fn same_folders(rows: Map<Int, FolderRow>, saved: [Box], loaded: [Box], at: Int) {
  require stores_folders(rows, saved), stores_folders(rows, loaded)
  require shelf.is_in_order(saved), shelf.has_distinct_ids(saved), is_as_loaded(loaded)
  require 0 <= at < saved.size and at < loaded.size and loaded[at].id == saved[at].id
  claim loaded[at].folders == saved[at].folders

  (before, after) = (saved[at].folders, loaded[at].folders)

  // The lists have the same members and both rise strictly, so they're the same list.
  prove every folder in before { after.has(folder) }
  prove every folder in after { before.has(folder) }  // Loading invents none.
  same_members_sorted(before, after, (a, b) => a.number < b.number)
}

proof fn published_rows_stay(rows: Rows, boxes: [Box], later_rows: Rows, later_boxes: [Box]) {
  require stores(rows, boxes),
    stores(later_rows, later_boxes),
    shelf.keeps_published(boxes, later_boxes)
  claim every id, row in rows.boxes {
    if row.status is :published {
      later_rows.boxes.get(id) is some(later)
        and later.status is :published
        and later.label == row.label
    }
  }

  claim every id, row in rows.folders {
    if rows.boxes.get(row.box_id)?.status is some(:published) { later_rows.folders.get(id) == row }
  }
}

proof fn claims_stay(rows: Rows, boxes: [Box], later_rows: Rows, later_boxes: [Box], user: User) {
  require stores(rows, boxes),
    stores(later_rows, later_boxes),
    shelf.passes_no_claim_on(boxes, later_boxes, user.id, may_send_back: user.is_archivist)
  require user.is_archivist or shelf.respects_boxes(boxes, later_boxes, user.id)
  claim every id, row in rows.boxes {
    if row.holder() is some(claimant) {
      later = later_rows.boxes.get(id)?.holder()
      later == claimant or (later is none and (user.is_archivist or user.id == claimant))
    }
  }

  claim every id, later in later_rows.boxes {
    if later.holder() is some(claimant) and claimant != user.id {
      rows.boxes.get(id) is some(row)
        and (row.holder() == claimant or (user.is_archivist and row.handed_in_by == claimant))
    }
  }
}

proof fn others_folders_stay(
  rows: Rows,
  boxes: [Box],
  later_rows: Rows,
  later_boxes: [Box],
  volunteer: Text,
) {
  require stores(rows, boxes),
    stores(later_rows, later_boxes),
    shelf.respects_boxes(boxes, later_boxes, volunteer)
  claim every id: Int, box_id: Int {
    if rows.boxes.get(box_id)?.holder() != volunteer {
      (later_rows.folders.get(id)?.box_id == box_id) == (rows.folders.get(id)?.box_id == box_id)
    }
  }
}
