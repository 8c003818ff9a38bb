fn folder(id: Int, whole: Int, suffix: Str) -> Folder {
  Folder { id, number: Number { whole, suffix } }
}

// The ids are in no order, and each stage appears.
fn four_boxes() -> List<Box> {
  [
    Box {
      id: 7,
      label: "1",
      stage: :claimed("ann"),
      folders: [folder(5, 9, ""), folder(1, 10, "")],
    },
    Box { id: 2, label: "2", set_aside: 5, spare: 1 },
    Box {
      id: 9,
      label: "3",
      stage: :published,
      folders: [folder(4, 11, "-a"), folder(2, 11, "a")],
    },
    Box { id: 1, label: "4", stage: :in_review, folders: [folder(3, 12, "")], handed_in_by: "bob" },
  ]
}

test "a series loads as it was saved, though its rows come back in the order of their ids" {
  saved = Rows.of(four_boxes())
  stored = Rows {
    boxes: Map.of(saved.boxes.keys().sorted(), id => (id, saved.boxes[id])),
    folders: Map.of(saved.folders.keys().sorted(), id => (id, saved.folders[id])),
  }

  expect stored.to_boxes() == four_boxes()
}

test "a series with a folder that's in none of its boxes isn't loaded" {
  var rows = Rows.of(four_boxes())
  rows.folders[3].box_id = 99
  expect rows.to_boxes() fails e and e.status == 500
}
