// A slow and obvious model of a key plan, written from SPEC.md, README.md and NOTES.md. It calls
// none of the program.
import ./keys { Key }

pub data ModelKey {
  name: Text,
  cuts: List<Int>,
  parent: Text?,
  kind: Text = "door",
  shares: List<Int> = [],  // counted from 1
  is_reserved: Bool = false,
}

pub fn ModelKey.is_door(self) -> Bool { @kind == "door" }

pub data Model {
  cut_count: Int,
  shallowest: Int,
  deepest: Int,
  max_step: Int,
  min_differing: Int,
  min_gap: Int,
  retired: List<List<Int>> = [],
  keys: List<ModelKey> = [],
}

pub fn Model.every_row(self) -> List<List<Int>> {
  depths = @deepest - @shallowest + 1
  List.filled_by(depths.pow(@cut_count), n => {
    List.filled_by(@cut_count, at => @shallowest + n / depths.pow(at) % depths)
  })
}

// The key itself, and then each master above it.
pub fn Model.line_of(self, key: ModelKey) -> List<ModelKey> {
  parent = @keys.first_where(other => key.parent == other.name) else return [key]
  [key] + @line_of(parent)
}

pub fn Model.masters_under(self, parent: Str) -> List<ModelKey> {
  @keys.filter(key => not key.is_door() and key.parent == parent)
}

pub fn opens(cuts: [Int], pinned_for: [ModelKey]) -> Bool {
  every at in 0..cuts.size { pinned_for.any(key => key.cuts[at] == cuts[at]) }
}

pub fn Model.differ(self, a: [Int], b: [Int]) -> Bool {
  List.filled_by(a.size, at => (a[at] - b[at]).abs()).count(gap => gap >= @min_gap)
    >= @min_differing
}

pub fn in_branch(cuts: [Int], line: [ModelKey]) -> Bool {
  line.all(master => master.shares.all(at => cuts[at - 1] == master.cuts[at - 1]))
}

// A key that's out already may be near a retired one, or have a lock that it opens.
pub fn Model.can_retire_beside(self, lost: [Int], key: ModelKey) -> Bool {
  if not key.is_reserved { return lost != key.cuts }
  @differ(key.cuts, lost) and not opens(lost, @line_of(key))
}

// Whether the file could hold this key too. A door there may lie in another master's branch.
pub fn Model.tolerates(self, key: ModelKey) -> Bool {
  cuts = key.cuts
  line = @line_of(key)
  if cuts.size != @cut_count or cuts.any(depth => depth < @shallowest or depth > @deepest) {
    return false
  }

  if any at in 1..cuts.size { (cuts[at] - cuts[at - 1]).abs() > @max_step } { return false }
  if not in_branch(cuts, line) { return false }
  if not @retired.all(lost => @can_retire_beside(lost, key)) { return false }

  for other in @keys {
    if not @differ(cuts, other.cuts) or opens(cuts, @line_of(other)) { return false }
    if not line.has(other) and opens(other.cuts, line) { return false }
  }

  if key.is_door() { return true }
  branch = @every_row().filter(row => in_branch(row, line))
  rivals = @keys.filter(other => not other.is_door() and not line.has(other))
  rivals.map(rival => @line_of(rival)).all(theirs => not branch.any(row => in_branch(row, theirs)))
}

// Whether the program could make this key.
pub fn Model.permits(self, key: ModelKey) -> Bool {
  if not @tolerates(ModelKey { ..key, is_reserved: true }) { return false }

  line = @line_of(key)
  @keys.all(other => {
    if line.has(other) or key.is_door() == other.is_door() { return true }
    if key.is_door() {
      not in_branch(key.cuts, @line_of(other))
    } else {
      not in_branch(other.cuts, line)
    }
  })
}

pub fn Model.candidates(self, master: Str) -> List<List<Int>> {
  @every_row().filter(cuts => @permits(ModelKey { name: "new", cuts, parent: master }))
}

// Adds a key that the program made, and fails the test unless it keeps every rule.
pub fn Model.expect_to_add(edit self, made: Key, parent: Str) {
  key = ModelKey {
    name: made.name,
    cuts: made.cuts.map(depth => Int(depth)),
    parent,
    kind: made.kind.name,
    shares: List
      .filled_by(@cut_count, at => at + 1)
      .filter(at => made.kind != :door and made.shares[at - 1]),
    is_reserved: made.is_reserved,
  }

  expect @permits(key) and @keys.all(other => other.name != key.name)
  @keys.push(key)
}

fn joined(numbers: [Int], separator: Str) -> Text { numbers.map(n => "{n}").join(separator) }

pub fn Model.written(self, cuts: [Int]) -> Text {
  joined(cuts, if @deepest > 9 or cuts.any(depth => depth > 9) { "-" } else { "" })
}

pub fn Model.text(self) -> Text {
  var text = "cuts {@cut_count}\ndepths {@shallowest}-{@deepest}\nmax-step {@max_step}\n"
  text.add("min-difference {@min_differing} by {@min_gap}\n")
  for cuts in @retired { text.add("retired {@written(cuts)}\n") }
  for key in @keys {
    if key.is_reserved { text.add("reserved ") }
    text.add("{key.kind} {key.name} {@written(key.cuts)}")
    if key.parent is some(parent) { text.add(" under {parent}") }
    if not key.shares.is_empty() { text.add(" shares {joined(key.shares, " ")}") }
    text.add("\n")
  }

  text
}
