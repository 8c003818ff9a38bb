fn archivist() -> User { User { id: "archivist", is_archivist: true } }
fn volunteer(id: Str) -> User { User { id, is_archivist: false } }

fn Shelf.opened_by(self, user: User) -> Shelf { Shelf(user, @boxes) }

// The boxes' ids and labels count up from 1.
fn with_boxes(count: Int) -> Shelf {
  var shelf = Shelf(archivist(), [])
  for id in 1..=count { shelf.add_box(id, "{id}", none) }
  shelf
}

test "the archivist shelves boxes in any place, each with its own label" {
  var shelf = with_boxes(2)
  shelf.add_box(3, "1a", 2)
  expect shelf.boxes.map(box => box.id) == [1, 3, 2]
  expect shelf.add_box(4, "1a", none) fails e and e.code == "label_taken"
  expect shelf.add_box(4, "4", 9) fails e and e.status == 400
  shelf.remove_box(1)
  expect shelf.boxes.map(box => box.id) == [3, 2]
  expect shelf.remove_box(1) fails e and e.status == 404
}

test "a series has room for a thousand boxes" {
  var shelf = with_boxes(1_000)
  expect shelf.add_box(1_001, "one more", none) fails e and e.code == "series_full"
}

test "a claimed box is nobody else's until it's released" {
  var ann = with_boxes(1).opened_by(volunteer("ann"))
  ann.claim_box(1)
  ann.claim_box(1)

  var bo = ann.opened_by(volunteer("bo"))
  expect bo.claim_box(1) fails e and e.code == "not_available"
  expect bo.release_box(1) fails e and e.code == "not_yours"
  expect bo.submit_box(1) fails e and e.code == "not_yours"

  ann.release_box(1)
  bo = ann.opened_by(volunteer("bo"))
  bo.claim_box(1)
  expect bo.boxes[0].stage == :claimed("bo")
}

test "a box that's in review is the archivist's, who can send it back" {
  var shelf = with_boxes(1).opened_by(volunteer("ann"))
  shelf.claim_box(1)
  shelf.submit_box(1)
  expect shelf.claim_box(1) fails e and e.code == "not_available"
  expect shelf.release_box(1) fails e and e.code == "not_yours"

  shelf = shelf.opened_by(archivist())
  shelf.release_box(1)
  expect shelf.boxes[0].stage == :unprocessed
}

// Appends folders with these ids.
fn Shelf.fill(edit self, box_id: Int, ids: [Int]) {
  for id in ids { @add_folder(id, box_id, none) }
}

// As in "1 2 | 3", with a bar between boxes.
fn Shelf.numbering(self) -> Text {
  @boxes.map(box => box.folders.map(folder => "{folder.number}").join(" ")).join(" | ")
}

test "numbers run on across boxes, whichever is listed first" {
  var shelf = with_boxes(3)
  shelf.fill(3, [31, 32])
  expect shelf.numbering() == " |  | 1 2"
  shelf.fill(1, [11, 12])
  shelf.add_folder(13, 1, 11)
  expect shelf.numbering() == "1 2 3 |  | 4 5"
  expect shelf.boxes[0].folders.map(folder => folder.id) == [13, 11, 12]
  shelf.remove_folder(11)
  expect shelf.numbering() == "1 2 |  | 3 4"

  expect shelf.add_folder(14, 1, 31) fails e and e.status == 400
  expect shelf.remove_box(1) fails e and e.code == "not_empty"
}

test "a volunteer edits only the folders of a box that they've claimed" {
  var shelf = with_boxes(2)
  shelf.fill(2, [21])
  shelf = shelf.opened_by(volunteer("ann"))
  shelf.claim_box(1)
  shelf.fill(1, [11, 12])
  shelf.check_may_describe(11)
  shelf.remove_folder(11)
  expect shelf.add_folder(22, 2, none) fails e and e.code == "not_yours"
  expect shelf.remove_folder(21) fails e and e.code == "not_yours"
  expect shelf.check_may_describe(21) fails e and e.code == "not_yours"
  expect shelf.numbering() == "1 | 2"
}

test "a stored series that repeats a number isn't opened" {
  boxes = [1, 2].map(id => Box {
    id,
    label: "{id}",
    folders: [Folder { id, number: Number { whole: 1 } }],
  })

  expect Shelf(archivist(), boxes) fails e and e.status == 500
}
