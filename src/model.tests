// A plain model of one series, written from the spec. It knows who may do what and where each
// folder is, and it judges numbers by how they're printed. It uses none of the program's code.

pub type Who = archivist | ann | bob

pub type Kind =
  | add_box
  | remove_box
  | move_box
  | set_aside
  | claim_box
  | release_box
  | submit_box
  | send_back_box
  | publish_box
  | add_folder
  | remove_folder
  | move_folder
  | describe_folder

type Pick = Int where 0 <= it < 12

// What's generated. Each pick counts around whatever the series has by then. Without `volunteer`
// the archivist acts, so that most steps are allowed.
pub data Step { kind: Kind, volunteer: Who?, box: Pick, folder: Pick, place: Pick, count: Pick }

// Without `has_read_box`, the version that's sent to publish it isn't the box's current one.
pub data Action {
  kind: Kind,
  who: Who,
  box_id: Int,
  folder_id: Int,
  before: Int?,
  count: Int = 0,
  has_read_box: Bool = true,
  anyway: Bool = false,
}

// A box as the program shows it, with each folder's id and printed number.
pub data SeenBox {
  id: Int,
  state: State,
  handed_in_by: Who?,
  set_aside: Int,
  spare: Int,
  folders: List<(Int, Text)>,
}

pub type State = free | held(Who) | handed_in | frozen

// Once it's published, earlier boxes can have the whole numbers up to `whole_below`, and later ones
// those after `last_whole`.
data ModelBox {
  id: Int,
  state: State = :free,
  handed_in_by: Who? = none,
  folders: List<Int> = [],
  count: Int = 0,
  whole_below: Int = 0,
  last_whole: Int = 0,
}

pub type Model { boxes: List<ModelBox> = [], cited: Map<Int, Text> = Map() }

pub fn Model.new() -> Model { Model {} }

// Three boxes with two folders each. Ann has the first and Bob the second.
pub fn opening_steps() -> List<Step> {
  step = Step { kind: :add_box, volunteer: none, box: 0, folder: 0, place: 0, count: 0 }
  var steps: List<Step> = [step, step, step]
  for at in 0..6 { steps.push(Step { ..step, kind: :add_folder, box: at % 3 }) }
  steps + [
    Step { ..step, kind: :claim_box, volunteer: :ann },
    Step { ..step, kind: :claim_box, volunteer: :bob, box: 1 },
  ]
}

// Returns the ids of the box's folders in order, or none if it has been deleted.
pub fn Model.folders_of(self, box_id: Int) -> List<Int>? {
  copy (try @boxes.first_where(box => box.id == box_id)).folders
}

// An id of 0 names nothing.
fn pick(ids: [Int], count: Int) -> Int {
  if ids.is_empty() { 0 } else { ids[count % ids.size] }
}

pub fn Model.action_for(self, step: Step) -> Action {
  box_ids = @boxes.map(box => box.id)
  box_id = pick(box_ids, step.box)
  neighbours = if step.kind is :add_box | :move_box {
    box_ids
  } else {
    @boxes.filter(box => box.id == box_id).flat_map(box => copy box.folders)
  }

  Action {
    kind: step.kind,
    who: step.volunteer else :archivist,
    box_id,
    folder_id: pick(@boxes.flat_map(box => copy box.folders), step.folder),
    before: neighbours.get(step.place % (neighbours.size + 1)),
    count: if step.kind is :add_box { max(step.count - 5, 0) } else { step.count },
    has_read_box: step.place < 9,
    anyway: step.count < 6,
  }
}

pub fn Model.allows(self, action: Action) -> Bool {
  is_archivist = action.who is :archivist
  if action.kind is :add_box {
    return is_archivist and (action.count == 0 or @has_room(action))
  }

  box = @boxes.first_where(each => each.id == action.box_id) else return false
  home = @boxes.first_where(each => each.folders.has(action.folder_id))?.state
  may_edit = is_archivist or box.state == :held(action.who)
  may_describe = home is not none and (is_archivist or home == :held(action.who))
  match action.kind {
    :add_box => is_archivist
    :remove_box => is_archivist and box.folders.is_empty()
    :move_box => is_archivist and box.state != :frozen
    :set_aside =>
      is_archivist and box.state != :frozen and (action.count <= box.count or @has_room(action))
    :claim_box => box.state == :free or box.state == :held(action.who)
    :release_box | :submit_box => may_edit and box.state != :frozen
    :send_back_box => is_archivist
      and box.handed_in_by is some(who)
      and (box.state is :free | :handed_in or box.state == :held(who))
    :publish_box => is_archivist
      and not box.folders.is_empty()
      and (box.state == :frozen
        or (action.has_read_box and (action.anyway or not @warns_of(box.id))))
    :add_folder => may_edit
    :remove_folder => may_describe and home != :frozen
    :move_folder => may_describe and home != :frozen and may_edit
    :describe_folder => may_describe
  }
}

// `new_id` is the id that the program gave to an added box or folder.
pub fn Model.apply(edit self, action: Action, new_id: Int) {
  if action.kind is :add_box {
    return @shelve(ModelBox { id: new_id, count: action.count }, action.before)
  }

  at = @boxes.find_where(box => box.id == action.box_id) else panic("it was allowed")
  match action.kind {
    :add_box | :describe_folder => {}
    :remove_box => _ = @boxes.remove(at)
    :move_box => if action.before != action.box_id { @shelve(@boxes.remove(at), action.before) }
    :set_aside => @boxes[at].count = action.count
    :claim_box => @boxes[at].state = :held(action.who)
    :release_box => @boxes[at].state = :free
    :submit_box => {
      if @boxes[at].state is :held(who) { @boxes[at].handed_in_by = who }
      @boxes[at].state = :handed_in
    }
    :send_back_box => @boxes[at].state = :held(@boxes[at].handed_in_by else panic("it was allowed"))
    :publish_box => if @boxes[at].state != :frozen { @freeze(at) }
    :add_folder => @boxes[at].file(new_id, action.before)
    :remove_folder => @take_out(action.folder_id)
    :move_folder => if action.before != action.folder_id {
      @take_out(action.folder_id)
      @boxes[at].file(action.folder_id, action.before)
    }
  }
}

// The unpublished boxes `from..to`, which have the whole numbers after `low` and up to `high`.
data Stretch { from: Int, to: Int, low: Int, high: Int }

fn Model.stretch_of(self, at: Int) -> Stretch {
  var from = at, to = at
  while from > 0 and @boxes[from - 1].state != :frozen { from -= 1 }
  while to < @boxes.size and @boxes[to].state != :frozen { to += 1 }
  Stretch {
    from,
    to,
    low: @boxes.get(from - 1)?.last_whole else 0,
    high: @boxes.get(to)?.whole_below else Int.max_value(),
  }
}

fn ModelBox.wanted(self) -> Int { max(@count - @folders.size, 0) }

// The stretch's folders have first call on its numbers, and then its boxes do, in shelf order.
fn Model.spare(self, at: Int) -> Int {
  if @boxes[at].state == :frozen { return 0 }
  Stretch { from, to, low, high } = @stretch_of(at)
  left = high - low - @boxes[from..to].sum(box => box.folders.size)
  (left - @boxes[from..at].sum(box => box.wanted())).clamp(0, @boxes[at].wanted())
}

// No box in the stretch would be short after adding this box, or setting this count.
fn Model.has_room(self, action: Action) -> Bool {
  id = if action.kind is :add_box { -1 } else { action.box_id }
  var tried = copy self
  tried.apply(action, id)
  Stretch { from, to, .. } =
    tried.stretch_of(tried.boxes.find_where(box => box.id == id) else panic("it's there"))
  for at in from..to {
    if tried.spare(at) < tried.boxes[at].wanted() { return false }
  }

  true
}

fn Model.warns_of(self, box_id: Int) -> Bool {
  at = @boxes.find_where(box => box.id == box_id) else panic("it's there")
  for earlier in @stretch_of(at).from..at {
    if @boxes[earlier].state is :free | :held(_) and @spare(earlier) == 0 { return true }
  }

  false
}

fn Model.freeze(edit self, at: Int) {
  Stretch { from, low, high, .. } = @stretch_of(at)
  var before = low
  for earlier in from..at { before += @boxes[earlier].folders.size + @spare(earlier) }
  @boxes[at].whole_below = min(before, high)
  @boxes[at].last_whole = min(before + @boxes[at].folders.size, high)
  @boxes[at].state = :frozen
  @boxes[at].count = 0
}

fn Model.shelve(edit self, take box: ModelBox, before: Int?) {
  @boxes.insert(@boxes.find_where(other => before == other.id) else @boxes.size, box)
}

fn Model.take_out(edit self, folder_id: Int) {
  for edit box in @boxes { box.folders.retain(id => id != folder_id) }
}

fn ModelBox.file(edit self, id: Int, before: Int?) {
  @folders.insert(@folders.find_where(other => before == other) else @folders.size, id)
}

fn sort_key(printed: Str) -> (Int, Text) {
  digits = printed.bytes.count(byte => byte.is_digit())
  (printed[..digits].to_int() else panic("a number begins with digits"), printed[digits..])
}

// Call this after every action, allowed or not.
pub fn Model.check(edit self, seen: [SeenBox]) {
  expect seen.map(box => (box.id, box.state, box.folders.map(((id, _)) => id)))
    == @boxes.map(box => (box.id, box.state, copy box.folders))

  for at, box in seen {
    expect box.handed_in_by == @boxes[at].handed_in_by
    expect box.set_aside == @boxes[at].count and box.spare == @spare(at)
    if box.spare > 0 {
      Stretch { from, to, .. } = @stretch_of(at)
      expect seen[from..to].all(
        other => other.folders.all(((_, printed)) => sort_key(printed).1 == "")
      )
    }

    if @boxes[at].state != :frozen { continue }
    was_published = box.folders.any(((id, _)) => @cited.has(id))
    for (id, printed) in box.folders {
      if was_published and not @cited.has(id) { expect sort_key(printed).1 != "" }
      expect @cited.get_or_insert(id, printed) == printed
    }
  }

  shelf_order = seen.flat_map(box => copy box.folders)
  expect shelf_order.count(((id, _)) => @cited.has(id)) == @cited.size

  var previous = sort_key("0"), passed = 0
  for box in seen {
    for (id, printed) in box.folders {
      expect previous < sort_key(printed)

      // An unpublished folder has the next whole number, unless a published one leaves no room.
      if not @cited.has(id) {
        next = "{previous.0 + 1}"
        has_room = shelf_order[passed..].all(
          ((later, number)) => not @cited.has(later) or sort_key(next) < sort_key(number)
        )
        expect if has_room { printed == next } else { sort_key(printed).0 == previous.0 }
      }

      previous = sort_key(printed)
      passed += 1
    }

    if box.spare > 0 { previous = sort_key("{previous.0 + box.spare}") }
  }
}
