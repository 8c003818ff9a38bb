// Turns a series' rows into its boxes and back. Nothing here reaches the database.
part shelf_rows_lemmas

import error
import json { Json }
import sql { Row }
import ./numbers { Number }
import ./shelf { Box, Count, Folder, Shelf, Stage, User }

// A Stage without its claimant, as it's stored and sent.
pub type Status = unprocessed | claimed | in_review | published
pub Status is Json
pub Status is Row

pub data BoxRow {
  position: Int,
  label: Text,
  status: Status,
  claimant: Text?,
  handed_in_by: Text?,
  set_aside: Count,
  spare: Count,
}

pub BoxRow is Row

pub data FolderRow { box_id: Int, number: Number }
pub FolderRow is Row

pub data Rows { boxes: Map<Int, BoxRow> = Map(), folders: Map<Int, FolderRow> = Map() }

// Opens the series as this user, and puts back what `change` leaves. These claims are proved for
// each closure that the program passes, so they also catch one that swaps in another Shelf.
pub fn Rows.change_as(edit self, user: User, change: pure fn(edit Shelf) fails error.Error) {
  // A published box stays so, and its folders' rows never change.
  claim every id, row in old @boxes {
    if row.status is :published {
      @boxes.get(id) is some(later) and later.status is :published and later.label == row.label
    }
  }

  claim every id, row in old @folders {
    if (old @boxes).get(row.box_id)?.status is some(:published) { @folders.get(id) == row }
  }

  // A claimed box never goes straight to another claimant, and a volunteer can't end another's
  // claim.
  claim every id, row in old @boxes {
    if row.holder() is some(claimant) {
      later = @boxes.get(id)?.holder()
      later == claimant or (later is none and (user.is_archivist or user.id == claimant))
    }
  }

  // Only the archivist gives a box to someone else, and only to the person who handed it in.
  claim every id, later in @boxes {
    if later.holder() is some(claimant) and claimant != user.id {
      (old @boxes).get(id) is some(row)
        and (row.holder() == claimant or (user.is_archivist and row.handed_in_by == claimant))
    }
  }

  // A volunteer takes no folder out of a box that isn't theirs, and puts none into one.
  claim every id: Int, box_id: Int {
    if not user.is_archivist and (old @boxes).get(box_id)?.holder() != user.id {
      (@folders.get(id)?.box_id == box_id) == ((old @folders).get(id)?.box_id == box_id)
    }
  }

  spec before = self
  var opened = Shelf(user, @to_boxes())
  spec boxes = opened.boxes
  change(edit opened)
  self = Rows.of(opened.boxes)
  proof published_rows_stay(before, boxes, self, opened.boxes)
  proof claims_stay(before, boxes, self, opened.boxes, user)
  proof if not user.is_archivist {
    others_folders_stay(before, boxes, self, opened.boxes, user.id)
  }
}

spec fn BoxRow.holder(self) -> Text? {
  if @status is :claimed { @claimant } else { none }
}

// The rows have just these boxes, in this order, and just their folders.
spec fn stores(rows: Rows, boxes: [Box]) -> Bool {
  stores_boxes(rows.boxes, boxes) and stores_folders(rows.folders, boxes)
}

spec fn stores_boxes(rows: Map<Int, BoxRow>, boxes: [Box]) -> Bool {
  (every box in boxes { rows.get(box.id) is some(row) and is_row_of(row, box) })
    and (every id: Int {
      if rows.has(id) { boxes.any(box => box.id == id) }
    })
    and every a in 0..boxes.size, b in a + 1..boxes.size {
      rows[boxes[a].id].position <= rows[boxes[b].id].position
    }
}

spec fn is_row_of(row: BoxRow, box: Box) -> Bool {
  row.label == box.label
    and row.set_aside == box.set_aside
    and row.spare == box.spare
    and row.handed_in_by == box.handed_in_by
    and match box.stage {
      :unprocessed => row.status is :unprocessed
      :claimed(id) => row.status is :claimed and row.claimant == id
      :in_review => row.status is :in_review
      :published => row.status is :published
    }
}

spec fn stores_folders(rows: Map<Int, FolderRow>, boxes: [Box]) -> Bool {
  (every box in boxes {
    every folder in box.folders {
      rows.get(folder.id) == FolderRow { box_id: box.id, number: folder.number }
    }
  })
    and every id: Int {
      if rows.has(id) { shelf.has_folder(boxes, id) }
    }
}

// No row has been loaded twice, and each box's folders are sorted.
spec fn is_as_loaded(boxes: [Box]) -> Bool {
  boxes.all_distinct(box => box.id) and every box in boxes { is_listed_once_in_order(box.folders) }
}

spec fn is_listed_once_in_order(folders: [Folder]) -> Bool {
  folders.all_distinct(folder => folder.id) and folders.sorted((a, b) => a.number < b.number)
}

// The folders are just those that the rows put in this box.
spec fn are_filed_in(folders: [Folder], box_id: Int, rows: Map<Int, FolderRow>) -> Bool {
  (every folder in folders {
    rows.get(folder.id) == FolderRow { box_id, number: folder.number }
  })
    and every id: Int {
      if rows.get(id)?.box_id == box_id { folders.any(folder => folder.id == id) }
    }
}

// A box's folders are in the order of their numbers.
pub fn Rows.to_boxes(self) -> List<Box> {
  claim succeeds == every _, row in @folders { @boxes.has(row.box_id) }
  claim if succeeds { stores(self, result) and is_as_loaded(result) }

  // A foreign key rules this out. Such a folder would be deleted when the rows were saved.
  if @folders.any((_, row) => not @boxes.has(row.box_id)) {
    fail error.other("a folder's box isn't in its series")
  }

  contents = folders_by_box(@folders)
  entries = @boxes.entry_list().sorted_by(entry => entry.value.position)
  var boxes = List<Box>()
  for at, entry in entries {
    invariant boxes.size == at and every box in boxes { is_listed_once_in_order(box.folders) }
    invariant every done in 0..at {
      boxes[done].id == entries[done].key
        and is_row_of(entries[done].value, boxes[done])
        and are_filed_in(boxes[done].folders, boxes[done].id, @folders)
    }

    var folders = copy contents.get(entry.key) else []
    folders.sort_with((a, b) => a.number < b.number)
    BoxRow { label, set_aside, spare, handed_in_by, .. } = entry.value
    boxes.push(Box {
      id: entry.key,
      label,
      stage: entry.value.stage(),
      folders,
      set_aside,
      spare,
      handed_in_by,
    })
  }

  boxes
}

fn folders_by_box(rows: Map<Int, FolderRow>) -> Map<Int, List<Folder>> {
  claim every box_id: Int { are_filed_in(result.get(box_id) else [], box_id, rows) }
  claim every box_id: Int {
    (result.get(box_id) else []).all_distinct(folder => folder.id)
  }

  var contents = Map<Int, List<Folder>>()
  for id, row in rows {
    invariant every box_id: Int {
      (contents.get(box_id) else []).all_distinct(folder => folder.id)
    }

    invariant every box_id: Int {
      every folder in (contents.get(box_id) else []) {
        not _rest.has(folder.id)
          and rows.get(folder.id) == FolderRow { box_id, number: folder.number }
      }
    }

    invariant every done: Int {
      if rows.get(done) is some(filed) and not _rest.has(done) {
        (contents.get(filed.box_id) else []).any(folder => folder.id == done)
      }
    }

    contents.get_or_insert(row.box_id, []).push(Folder { id, number: row.number })
  }

  contents
}

pub fn Rows.of(boxes: [Box]) -> Rows {
  proved require shelf.has_distinct_ids(boxes)
  claim stores(result, boxes)
  claim every at, box in boxes { result.boxes.get(box.id)?.position == at }

  Rows { boxes: box_rows(boxes), folders: folder_rows(boxes) }
}

// The next change starts from just the boxes that this one saved, whatever order the database
// returns their rows in.
pub proof fn saved_series_loads_unchanged(boxes: [Box], stored: Rows) {
  require shelf.is_in_order(boxes), shelf.has_distinct_ids(boxes), stored == Rows.of(boxes)
  claim every _, row in stored.folders { stored.boxes.has(row.box_id) }
  claim if stored.to_boxes() returns loaded { loaded == boxes }

  prove stores(stored, boxes)
  prove every at, box in boxes { stored.boxes.get(box.id)?.position == at }

  if stored.to_boxes() returns loaded { same_series(stored, boxes, loaded) }
}

fn box_rows(boxes: [Box]) -> Map<Int, BoxRow> {
  proved require shelf.has_distinct_ids(boxes)
  claim stores_boxes(result, boxes)
  claim every at, box in boxes { result.get(box.id)?.position == at }

  var rows = Map<Int, BoxRow>()
  for position, box in boxes {
    invariant every at in 0..position {
      rows.get(boxes[at].id) is some(row) and row.position == at and is_row_of(row, boxes[at])
    }

    rows[box.id] = BoxRow.of(box, position)
  }

  rows
}

fn folder_rows(boxes: [Box]) -> Map<Int, FolderRow> {
  proved require shelf.has_distinct_ids(boxes)
  claim stores_folders(result, boxes)

  var rows = Map<Int, FolderRow>()
  for at, box in boxes {
    invariant every id: Int {
      if rows.has(id) { shelf.has_folder(boxes, id) }
    }

    for place, folder in box.folders {
      invariant every done in 0..at {
        every saved in boxes[done].folders {
          rows.get(saved.id) == FolderRow { box_id: boxes[done].id, number: saved.number }
        }
      }

      invariant every done in 0..place {
        rows.get(box.folders[done].id)
          == FolderRow { box_id: box.id, number: box.folders[done].number }
      }

      rows[folder.id] = FolderRow { box_id: box.id, number: folder.number }
    }
  }

  rows
}

fn BoxRow.stage(self) -> Stage {
  match @status {
    :unprocessed => :unprocessed
    :claimed => :claimed(@claimant else panic("a constraint gives each claimed box a claimant"))
    :in_review => :in_review
    :published => :published
  }
}

fn BoxRow.of(box: Box, position: Int) -> BoxRow {
  status: Status = match box.stage {
    :unprocessed => :unprocessed
    :claimed(_) => :claimed
    :in_review => :in_review
    :published => :published
  }

  claimant: Text? = if box.stage is :claimed(id) { id } else { none }
  BoxRow {
    position,
    label: box.label,
    status,
    claimant,
    handed_in_by: box.handed_in_by,
    set_aside: box.set_aside,
    spare: box.spare,
  }
}
