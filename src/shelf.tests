import random
import ./model { Action, Model, SeenBox, Step }

fn archivist() -> User { User { id: "archivist", is_archivist: true } }
fn volunteer(id: Str) -> User { User { id, is_archivist: false } }

fn Shelf.opened_by(self, user: User) -> Shelf { Shelf(user, @boxes) }

// The boxes' ids and labels count up from 1.
fn with_boxes(count: Int) -> Shelf {
  var shelf = Shelf(archivist(), [])
  for id in 1..=count { shelf.add_box(id, "{id}", none) }
  shelf
}

test "the archivist shelves boxes in any place, each with its own label" {
  var shelf = with_boxes(2)
  shelf.add_box(3, "1a", 2)
  expect shelf.boxes.map(box => box.id) == [1, 3, 2]
  expect shelf.add_box(4, "1a", none) fails e and e.code == "label_taken"
  expect shelf.add_box(4, "4", 9) fails e and e.status == 400
  shelf.remove_box(1)
  expect shelf.boxes.map(box => box.id) == [3, 2]
  expect shelf.remove_box(1) fails e and e.status == 404
}

test "a series has room for a thousand boxes" {
  var shelf = with_boxes(1_000)
  expect shelf.add_box(1_001, "one more", none) fails e and e.code == "series_full"
}

test "a claimed box is nobody else's until it's released" {
  var ann = with_boxes(1).opened_by(volunteer("ann"))
  ann.claim_box(1)
  ann.claim_box(1)

  var bob = ann.opened_by(volunteer("bob"))
  expect bob.claim_box(1) fails e and e.code == "not_available"
  expect bob.release_box(1) fails e and e.code == "not_yours"
  expect bob.submit_box(1) fails e and e.code == "not_yours"

  ann.release_box(1)
  bob = ann.opened_by(volunteer("bob"))
  bob.claim_box(1)
  expect bob.boxes[0].stage == :claimed("bob")
}

test "a box that's in review is the archivist's, who can release it" {
  var shelf = with_boxes(1).opened_by(volunteer("ann"))
  shelf.claim_box(1)
  shelf.submit_box(1)
  expect shelf.claim_box(1) fails e and e.code == "not_available"
  expect shelf.release_box(1) fails e and e.code == "not_yours"

  shelf = shelf.opened_by(archivist())
  shelf.release_box(1)
  expect shelf.boxes[0].stage == :unprocessed
}

// Appends folders with these ids.
fn Shelf.fill(edit self, box_id: Int, ids: [Int]) {
  for id in ids { @add_folder(id, box_id, none) }
}

// As in "1 2 | 3", with a bar between boxes.
fn Shelf.numbering(self) -> Text {
  @boxes.map(box => box.folders.map(folder => "{folder.number}").join(" ")).join(" | ")
}

test "numbers run on across boxes, whichever is listed first" {
  var shelf = with_boxes(3)
  shelf.fill(3, [31, 32])
  expect shelf.numbering() == " |  | 1 2"
  shelf.fill(1, [11, 12])
  shelf.add_folder(13, 1, 11)
  expect shelf.numbering() == "1 2 3 |  | 4 5"
  expect shelf.boxes[0].folders.map(folder => folder.id) == [13, 11, 12]
  shelf.remove_folder(11)
  expect shelf.numbering() == "1 2 |  | 3 4"

  expect shelf.add_folder(14, 1, 31) fails e and e.status == 400
  expect shelf.remove_box(1) fails e and e.code == "not_empty"
}

test "a volunteer edits only the folders of a box that they've claimed" {
  var shelf = with_boxes(2)
  shelf.fill(2, [21])
  shelf = shelf.opened_by(volunteer("ann"))
  shelf.claim_box(1)
  shelf.fill(1, [11, 12])
  shelf.check_may_describe(11)
  shelf.remove_folder(11)
  expect shelf.add_folder(22, 2, none) fails e and e.code == "not_yours"
  expect shelf.remove_folder(21) fails e and e.code == "not_yours"
  expect shelf.check_may_describe(21) fails e and e.code == "not_yours"
  expect shelf.numbering() == "1 | 2"
}

test "a stored series that repeats a number isn't opened" {
  boxes = [1, 2].map(id => Box {
    id,
    label: "{id}",
    folders: [Folder { id, number: Number { whole: 1 } }],
  })

  expect Shelf(archivist(), boxes) fails e and e.status == 500
}

test "a stored series that repeats an id isn't opened" {
  // The ids of the second box, of its folder, and whether that's refused.
  (box_id, folder_id, is_refused) = each((1, 2, true), (2, 1, true), (2, 2, false))
  boxes = [
    Box { id: 1, label: "1", folders: [Folder { id: 1, number: Number { whole: 1 } }] },
    Box {
      id: box_id,
      label: "2",
      folders: [Folder { id: folder_id, number: Number { whole: 2 } }],
    },
  ]

  if is_refused {
    expect Shelf(archivist(), boxes) fails e and e.status == 500
  } else {
    expect Shelf(archivist(), boxes).numbering() == "1 | 2"
  }
}

// Its numbers are "1 2 | 3 4 | 5 6", and each folder's id is its box's and its place, as in 21.
fn six_folders(published: [Int]) -> Shelf {
  var shelf = with_boxes(3)
  for id in 1..=3 { shelf.fill(id, [id * 10 + 1, id * 10 + 2]) }
  for id in published { shelf.publish_box(id, "v1", "v1", anyway: true) }
  shelf
}

test "a folder that's added to a published box takes a suffix, and nothing else moves" {
  var shelf = six_folders(published: [1, 2])
  shelf.add_folder(91, 1, 12)
  shelf.add_folder(92, 1, 12)
  shelf.add_folder(93, 1, 91)
  shelf.add_folder(94, 1, 11)
  expect shelf.numbering() == "0a 1 1-a 1a 1b 2 | 3 4 | 5 6"

  shelf = six_folders(published: [1, 2])
  shelf.add_folder(91, 2, 21)
  shelf.add_folder(92, 1, none)
  shelf.add_folder(93, 2, none)
  expect shelf.numbering() == "1 2 2-a | 2a 3 4 4a | 5 6"
}

test "an unfinished box fits in below a published one" {
  var shelf = six_folders(published: [2])
  shelf.add_folder(91, 1, 11)
  shelf.add_folder(92, 1, 11)
  expect shelf.numbering() == "1 2 2a 2b | 3 4 | 5 6"
  shelf.add_folder(93, 2, 21)
  expect shelf.numbering() == "1 2 2a 2b | 2c 3 4 | 5 6"
  for id in [11, 12, 91] { shelf.remove_folder(id) }
  expect shelf.numbering() == "1 | 2c 3 4 | 5 6"
}

test "a late folder at the front of a box leaves the gap before it free" {
  var shelf = six_folders(published: [3])
  for id in [12, 21, 22] { shelf.remove_folder(id) }
  shelf.add_folder(91, 3, 31)
  shelf.fill(2, [21, 22, 23])
  expect shelf.numbering() == "1 | 2 3 4 | 4a 5 6"
}

test "publishing takes the archivist and a folder, and is final" {
  var unlisted = with_boxes(1)
  expect unlisted.publish_box(1, "v1", "v1") fails e and e.code == "empty"

  var shelf = six_folders(published: []).opened_by(volunteer("ann"))
  shelf.claim_box(1)
  expect shelf.publish_box(1, "v1", "v1") fails e and e.code == "archivist_only"

  shelf = shelf.opened_by(archivist())
  shelf.publish_box(1, "v1", "v1")
  expect shelf.remove_folder(11) fails e and e.code == "published"
  expect shelf.remove_box(1) fails e and e.code == "published"
  expect shelf.release_box(1) fails e and e.code == "published"
  expect shelf.submit_box(1) fails e and e.code == "published"

  shelf = shelf.opened_by(volunteer("ann"))
  expect shelf.claim_box(1) fails e and e.code == "not_available"
  expect shelf.add_folder(91, 1, none) fails e and e.code == "not_yours"
  expect shelf.check_may_describe(11) fails e and e.code == "not_yours"
}

fn Shelf.folder_ids(self) -> List<Int> {
  @boxes.flat_map(box => box.folders.map(folder => folder.id))
}

test "a folder moves within its box, to another, or into a published one" {
  var shelf = six_folders(published: [3])
  shelf.move_folder(11, 1, 11)
  shelf.move_folder(11, 1, 12)
  expect shelf.folder_ids() == [11, 12, 21, 22, 31, 32]
  shelf.move_folder(11, 1, none)
  shelf.move_folder(22, 1, 12)
  shelf.move_folder(21, 3, 32)
  expect shelf.folder_ids() == [22, 12, 11, 31, 21, 32]
  expect shelf.numbering() == "1 2 3 |  | 5 5a 6"
  expect shelf.move_folder(21, 1, none) fails e and e.code == "published"
}

test "a volunteer moves a folder only between their own boxes" {
  var shelf = six_folders(published: []).opened_by(volunteer("ann"))
  for id in [1, 2] { shelf.claim_box(id) }
  shelf.move_folder(11, 2, none)
  expect shelf.move_folder(12, 3, none) fails e and e.code == "not_yours"
  expect shelf.move_folder(31, 1, none) fails e and e.code == "not_yours"
  expect shelf.move_box(1, none) fails e and e.code == "archivist_only"
  expect shelf.folder_ids() == [12, 21, 22, 11, 31, 32]
}

test "boxes move around a published one, which stays as it is" {
  var shelf = six_folders(published: [2])
  shelf.move_box(1, 3)
  expect shelf.folder_ids() == [21, 22, 11, 12, 31, 32]
  expect shelf.numbering() == "3 4 | 5 6 | 7 8"
  shelf.move_box(3, 2)
  shelf.move_box(1, 2)
  expect shelf.folder_ids() == [31, 32, 11, 12, 21, 22]
  expect shelf.numbering() == "1 2 | 2a 2b | 3 4"
  expect shelf.move_box(2, none) fails e and e.code == "published"
}

test "a series that was numbered by hand keeps its numbers until something is set aside" {
  numbered = [1, 2, 3].map(id => Box {
    id,
    label: "{id}",
    folders: [Folder { id, number: Number { whole: id * 10 } }],
  })

  var shelf = Shelf(archivist(), copy numbered)
  shelf.add_box(4, "4", 2)
  shelf.remove_box(4)
  shelf.set_aside(2, 0)
  shelf.publish_box(1, "v1", "v1")
  expect shelf.numbering() == "10 | 20 | 30"
  shelf.set_aside(2, 5)
  expect shelf.numbering() == "10 | 11 | 16"
}

fn Shelf.perform(edit self, action: Action, new_id: Int) {
  match action.kind {
    :add_box => @add_box(new_id, "{new_id}", action.before, action.count)
    :remove_box => @remove_box(action.box_id)
    :move_box => @move_box(action.box_id, action.before)
    :set_aside => @set_aside(action.box_id, action.count)
    :claim_box => @claim_box(action.box_id)
    :release_box => @release_box(action.box_id)
    :submit_box => @submit_box(action.box_id)
    :send_back_box => @send_back_box(action.box_id, disabled: [])
    :publish_box => @publish_box(
      action.box_id,
      if action.has_read_box { "v2" } else { "v1" },
      "v2",
      action.anyway,
    )
    :add_folder => @add_folder(new_id, action.box_id, action.before)
    :remove_folder => @remove_folder(action.folder_id)
    :move_folder => @move_folder(action.folder_id, action.box_id, action.before)
    :describe_folder => @check_may_describe(action.folder_id)
  }
}

fn who_is(name: Str) -> model.Who { model.Who.from_name(name) else panic("nobody else acts") }

fn check_against_model(steps: [Step]) {
  var shelf = with_boxes(0), expected = Model()
  for turn, step in model.opening_steps() + steps {
    action = expected.action_for(step)
    shelf = shelf.opened_by(User { id: action.who.name, is_archivist: action.who is :archivist })
    if expected.allows(action) {
      shelf.perform(action, turn + 1)
      expected.apply(action, turn + 1)
    } else {
      expect shelf.perform(action, turn + 1) fails e and e.status is 403 | 404 | 409
    }

    expected.check(shelf.boxes.map(box => SeenBox {
      id: box.id,
      state: match box.stage {
        :unprocessed => :free
        :claimed(name) => :held(who_is(name))
        :in_review => :handed_in
        :published => :frozen
      },
      handed_in_by: box.handed_in_by.map(name => who_is(name)),
      set_aside: box.set_aside,
      spare: box.spare,
      folders: box.folders.map(folder => (folder.id, "{folder.number}")),
    }))
  }
}

test "a shelf agrees with the model" (steps: List<Step>) { check_against_model(steps) }

// Generated lists are short, and it takes a long run to crowd many folders between published ones.
test "a shelf agrees with the model over a long run" (seed: u8) {
  set_time_limit(120s)
  var rng = random.new(u64(seed))
  check_against_model(List.filled_by(150, _ => Step {
    kind: if rng.below(3) == 0 {
      :add_folder
    } else {
      model.Kind.all[rng.below(model.Kind.all.size)]
    },
    volunteer: model.Who.all[rng.below(2) * rng.below(3)],
    box: rng.below(12),
    folder: rng.below(12),
    place: rng.below(12),
    count: rng.below(12),
  }))
}

// The archivist tries anything but moving a box or letting one outgrow its count.
// This knows nothing of how numbers are shared out.
test "while boxes keep within their counts, only a folder that's added late has a suffix" (
  seed: u16,
) {
  set_time_limit(120s)
  var rng = random.new(u64(seed)), shelf = with_boxes(0), late = Set<Int>()
  for id in 1..=6 { shelf.add_box(id, "{id}", none, rng.below(6)) }
  for new_id in 7..120 {
    if shelf.boxes.is_empty() { return }
    box = copy shelf.boxes[rng.below(shelf.boxes.size)]
    is_published = box.stage is :published
    has_room = is_published or box.folders.size < box.set_aside
    before = box.folders.get(rng.below(box.folders.size + 1))?.id
    folder_id = shelf.folder_ids().get(rng.below(shelf.folder_ids().size + 1)) else 0
    {
      match rng.below(10) {
        0 => shelf.publish_box(box.id, "v1", "v1", anyway: true)
        1 => shelf.add_box(new_id, "{new_id}", box.id, rng.below(4))
        2 => shelf.remove_box(box.id)
        3 | 4 => shelf.set_aside(box.id, box.folders.size + rng.below(4))
        5 => shelf.remove_folder(folder_id)
        6 => if has_room {
          shelf.move_folder(folder_id, box.id, before)
          if is_published { late.add(folder_id) }
        }
        else => if has_room {
          shelf.add_folder(new_id, box.id, before)
          if is_published { late.add(new_id) }
        }
      }
    } catch e {
      expect e.status == 404 or e.code is "no_room" | "published" | "empty" | "not_empty"
    }

    for each_box in shelf.boxes {
      expect each_box.folders.all(folder => (folder.number.suffix != "") == late.has(folder.id))
    }
  }
}
