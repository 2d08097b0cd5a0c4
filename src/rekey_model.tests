// A slow and obvious rekey, written from "When a key is lost" in README.md. Where that says what
// `issue` or `reserve` would find, it edits the plan's text and asks them.
import ./issuing
import ./model { Model, ModelKey, in_branch, opens }
import ./plan_file
import ./reserving

// How the new keys were found: one of a door's two ways, or a master's three steps.
pub type Way = new_door | reserved_door | master_alone | new_branch | shifted_branch

pub data Outcome { way: Way, model: Model }

pub fn branch_of(model: Model, lost: ModelKey) -> List<ModelKey> {
  model.keys.filter(key => model.line_of(key).has(lost))
}

// The plan with these keys in place of those of the same names.
fn with_keys(model: Model, new_keys: [ModelKey]) -> Model {
  var changed = copy model
  for edit key in changed.keys {
    new_key = new_keys.first_where(other => other.name == key.name) else continue
    if not key.is_reserved and key.cuts != new_key.cuts { changed.retired.push(key.cuts) }
    key = new_key
  }

  changed
}

fn text_without(model: Model, gone: [ModelKey]) -> Text {
  Model {
    ..model,
    keys: model.keys.filter(key => not gone.has(key)),
    retired: model.retired + gone.filter(key => not key.is_reserved).map(key => key.cuts),
  }.text()
}

fn rekey_door(model: Model, lost: ModelKey) -> Outcome? {
  spares = model.keys.filter(key => key.is_door() and key.is_reserved and key.parent == lost.parent)
  var plan = plan_file.parse(text_without(model, [lost])) catch e { panic("{e.message}") }
  master = copy plan.keys.first_where(key => lost.parent == key.name) else panic("no master")

  // `issue` only looks for a new door once it has handed out the reserved ones.
  issued = issuing.issue(edit plan, master, spares.size + 1) catch _ { [] }
  if issued.last() is some(door) {
    cuts = door.cuts.map(depth => Int(depth))
    return Outcome { way: :new_door, model: with_keys(model, [ModelKey { ..lost, cuts }]) }
  }

  spare = try spares.first()
  var changed = with_keys(model, [ModelKey { ..lost, cuts: spare.cuts }])
  changed.keys.retain(key => key.name != spare.name)
  Outcome { way: :reserved_door, model: changed }
}

// Every row, from those that change the fewest of these cuts, and the lowest of those.
fn rows_by_nearness(model: Model, cuts: [Int]) -> List<List<Int>> {
  positions = List.filled_by(cuts.size, at => at)
  model.every_row().sorted_by(row => (positions.count(at => row[at] != cuts[at]), row))
}

// Whether the plan works with these keys changed. The first of them is the lost one's.
fn works(model: Model, changed: [ModelKey]) -> Bool {
  after = with_keys(model, changed)
  if not changed.all(key => after.retired.all(cuts => after.differ(key.cuts, cuts))) {
    return false
  }

  branch = branch_of(after, changed[0])
  if branch.any(key => after.retired.any(cuts => opens(cuts, after.line_of(key)))) { return false }

  var read = Model { ..after, keys: after.keys.filter(key => not branch.has(key)) }
  for key in branch {
    if not read.tolerates(key) { return false }
    read.keys.push(key)
  }

  true
}

fn rekey_master_alone(model: Model, lost: ModelKey) -> Outcome? {
  for cuts in rows_by_nearness(model, lost.cuts) {
    if cuts == lost.cuts or not in_branch(cuts, model.line_of(lost)) { continue }
    changed = [ModelKey { ..lost, cuts }]
    if works(model, changed) {
      return Outcome { way: :master_alone, model: with_keys(model, changed) }
    }
  }

  none
}

fn rekey_new_branch(model: Model, lost: ModelKey) -> Outcome? {
  parent = try lost.parent
  branch = branch_of(model, lost)
  if not model.masters_under(lost.name).is_empty() { return none }

  var plan = plan_file.parse(text_without(model, branch)) catch e { panic("{e.message}") }
  request = reserving.Request {
    floors: plan.keys.filter(key => key.name == parent),
    tenants: 1,
    doors: branch.size - 1,
    positions: lost.shares.map(position => Size(position - 1)),
    name: "New",
  }

  _ = reserving.reserve(edit plan, request) catch _ { return none }
  reserved = plan.keys.last_items(branch.size)
  changed = List.filled_by(branch.size, at => {
    ModelKey { ..branch[at], cuts: reserved[at].cuts.map(depth => Int(depth)) }
  })

  Outcome { way: :new_branch, model: with_keys(model, changed) }
}

fn rekey_shifted_branch(model: Model, lost: ModelKey) -> Outcome? {
  line = model.line_of(lost)
  branch = branch_of(model, lost)
  outside = model.keys.filter(key => not branch.has(key) and not line.has(key))
  shared_positions = line.flat_map(master => master.shares.map(position => position - 1))
  for cuts in rows_by_nearness(model, lost.cuts) {
    if in_branch(cuts, line) { continue }
    if outside.any(key => shared_positions.all(at => key.cuts[at] == cuts[at])) { continue }

    var changed = copy branch
    changed[0].cuts = cuts
    for edit key in changed {
      for at in shared_positions { key.cuts[at] = cuts[at] }
    }

    if works(model, changed) {
      return Outcome { way: :shifted_branch, model: with_keys(model, changed) }
    }
  }

  none
}

// Returns none if nothing works.
pub fn rekeyed(model: Model, lost: ModelKey, is_all: Bool) -> Outcome? {
  if lost.is_door() { return rekey_door(model, lost) }
  if not is_all and rekey_master_alone(model, lost) is some(outcome) { return outcome }
  rekey_new_branch(model, lost) else rekey_shifted_branch(model, lost)
}

// With `--to`. Returns none if the cuts can't be used.
pub fn rekeyed_to(model: Model, lost: ModelKey, cuts: [Int], is_all: Bool) -> Model? {
  if cuts == lost.cuts { return none }
  line = model.line_of(lost)
  if is_all and not lost.is_door() and in_branch(cuts, line) { return none }

  var changed: List<ModelKey> = [ModelKey { ..lost, cuts }]
  for below in branch_of(model, lost)[1..] {
    var key = copy below
    for position in line.flat_map(master => master.shares) {
      key.cuts[position - 1] = cuts[position - 1]
    }

    if key != below { changed.push(key) }
  }

  if works(model, changed) { with_keys(model, changed) } else { none }
}
