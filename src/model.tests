// A slow and obvious model of a key plan, written from SPEC.md. It calls none of the program.
import random
import ./keys { Key }

pub data ModelKey {
  name: Text,
  cuts: List<Int>,
  parent: Text?,
  shares: List<Int> = [],  // counted from 1
  is_door: Bool = true,
  is_reserved: Bool = false,
}

pub data Model {
  cut_count: Int,
  deepest: Int,  // depths start at 1
  max_step: Int,
  min_differing: Int,
  min_gap: Int,
  retired: List<List<Int>> = [],
  keys: List<ModelKey> = [],
}

pub fn Model.every_row(self) -> List<List<Int>> {
  List.filled_by(@deepest.pow(@cut_count), n => {
    List.filled_by(@cut_count, at => 1 + n / @deepest.pow(at) % @deepest)
  })
}

// The key itself, and then each master above it.
fn Model.line_of(self, key: ModelKey) -> List<ModelKey> {
  parent = @keys.first_where(other => key.parent == other.name) else return [key]
  [key] + @line_of(parent)
}

fn opens(cuts: [Int], pinned_for: [ModelKey]) -> Bool {
  every at in 0..cuts.size { pinned_for.any(key => key.cuts[at] == cuts[at]) }
}

fn Model.differ(self, a: [Int], b: [Int]) -> Bool {
  List.filled_by(a.size, at => (a[at] - b[at]).abs()).count(gap => gap >= @min_gap)
    >= @min_differing
}

fn in_branch(cuts: [Int], line: [ModelKey]) -> Bool {
  line.all(master => master.shares.all(at => cuts[at - 1] == master.cuts[at - 1]))
}

// Whether a key that isn't in the model yet could be made.
pub fn Model.permits(self, key: ModelKey) -> Bool {
  cuts = key.cuts
  line = @line_of(key)
  if cuts.size != @cut_count or cuts.any(depth => depth < 1 or depth > @deepest) { return false }
  if any at in 1..cuts.size { (cuts[at] - cuts[at - 1]).abs() > @max_step } { return false }
  if not in_branch(cuts, line) { return false }
  if @retired.any(lost => not @differ(cuts, lost) or opens(lost, line)) { return false }

  @keys.all(other => {
    other_line = @line_of(other)
    if not @differ(cuts, other.cuts) or opens(cuts, other_line) { return false }
    if line.has(other) { return true }
    if opens(other.cuts, line) { return false }
    if key.is_door { return other.is_door or not in_branch(cuts, other_line) }
    if other.is_door { return not in_branch(other.cuts, line) }
    not @every_row().any(row => in_branch(row, line) and in_branch(row, other_line))
  })
}

pub fn Model.candidates(self, master: Str) -> List<List<Int>> {
  @every_row().filter(cuts => @permits(ModelKey { name: "new", cuts, parent: master }))
}

// Adds a key that the program made, and fails the test unless it keeps every rule.
pub fn Model.expect_to_add(edit self, made: Key, parent: Str) {
  is_door = made.kind == :door
  key = ModelKey {
    name: made.name,
    cuts: made.cuts.map(depth => Int(depth)),
    parent,
    shares: List
      .filled_by(@cut_count, at => at + 1)
      .filter(at => not is_door and made.shares[at - 1]),
    is_door,
    is_reserved: made.is_reserved,
  }

  expect @permits(key) and @keys.all(other => other.name != key.name)
  @keys.push(key)
}

fn joined(numbers: [Int], separator: Str) -> Text { numbers.map(n => "{n}").join(separator) }

pub fn Model.text(self) -> Text {
  var text = "cuts {@cut_count}\ndepths 1-{@deepest}\nmax-step {@max_step}\n"
  text.add("min-difference {@min_differing} by {@min_gap}\n")
  for cuts in @retired { text.add("retired {joined(cuts, "")}\n") }
  for key in @keys {
    if key.is_reserved { text.add("reserved ") }
    text.add("{if key.is_door { "door" } else { "floor" }} {key.name} {joined(key.cuts, "")}")
    if key.parent is some(parent) { text.add(" under {parent}") }
    if not key.shares.is_empty() { text.add(" shares {joined(key.shares, " ")}") }
    text.add("\n")
  }

  text
}

// A small plan with a top master named Top, and a random tree of keys below it.
pub fn random_model(seed: Int) -> Model {
  var rng = random.new(seed)
  var model = Model {
    cut_count: 3 + rng.below(2),
    deepest: 3 + rng.below(3),
    max_step: 1 + rng.below(4),
    min_differing: 1 + rng.below(3) / 2,
    min_gap: 1 + rng.below(3) / 2,
  }

  rows = model.every_row()
  model.keys.push(ModelKey { name: "Top", cuts: rows[0], parent: none, is_door: false })
  for _ in 0..rng.below(3) { model.retired.push(rows[1 + rng.below(rows.size - 1)]) }
  for number in 0..rng.below(60) {
    masters = model.keys.filter(key => not key.is_door)
    is_door = rng.chance(0.4)
    key = ModelKey {
      name: "K{number}",
      cuts: rows[rng.below(rows.size)],
      parent: masters[rng.below(masters.size)].name,
      shares: if is_door { [] } else { [1 + rng.below(model.cut_count)] },
      is_door,
      is_reserved: rng.chance(0.3),
    }

    if model.permits(key) { model.keys.push(key) }
  }

  model
}
