import ./capacity
import ./model { Model, ModelKey, opens }
import ./plan_file
import ./random_plans { random_model }

// The cells of a table, without its heading.
fn cells(table: Str) -> List<List<Text>> {
  table.lines()[1..].map(line => line.words().map(word => copy word))
}

// Each depth that the key or one of its masters has in this position.
fn stack(model: Model, key: ModelKey, at: Size) -> Text {
  every_depth = List.filled_by(64, depth => depth)
  depths = every_depth.filter(depth => model.line_of(key).any(owner => owner.cuts[at] == depth))
  depths.map(depth => "{depth}").join("/")
}

test "the list gives each key, its master and its lock as the file has them" (seed: Int) {
  model = random_model(seed)
  plan = plan_file.parse(model.text())
  expect cells(locksmith_list(plan, plan.keys).text) == model.keys.map(key => {
    start: List<Text> = [key.name, key.kind, model.written(key.cuts), key.parent else "-"]
    start + List.filled_by(model.cut_count, at => stack(model, key, at))
  })
}

test "each row of a count is about its own master, below the masters above it" (
  seed: Int,
  max_found: u8,
) {
  model = random_model(seed)
  plan = plan_file.parse(model.text())
  branches = capacity.survey(plan, max_found)
  table = capacity_table(plan, branches).text.replace(",", "").cut_text("\n\n").0
  var rows = cells(table)
  total = rows.pop() else panic("the table is empty")
  expect rows.size == model.keys.count(key => not key.is_door())

  for at, row in rows {
    master = model.keys.first_where(key => key.name == row[0]) else panic("no such key: {row}")
    branch = branches.first_where(branch => branch.master.name == row[0]) else panic("{row}")
    doors = model.keys.filter(key => key.is_door() and key.parent == master.name)
    expect row[1] == shared_cuts(model, master)
    expect row[2] == "{doors.count(door => not door.is_reserved)}"
    expect row[3] == "{doors.count(door => door.is_reserved)}"
    expect row[4] == "{model.candidates(master.name).size}"
    expect row[5] == "{branch.found.size}{if branch.has_more { "+" } else { "" }}"
    expect master.parent is none or rows[..at].any(above => master.parent == above[0])
    expect table.contains("\n{"  ".repeat(model.line_of(master).size - 1)}{master.name} ")
  }

  sums = [2, 3, 4, 5].map(column => rows.sum(row => number_in(row[column])))
  expect total[1..].map(cell => number_in(cell)) == sums
  expect total[4].ends_with("+") == rows.any(row => row[5].ends_with("+"))
}

// The keys are only counted, so the master's own stands in for each.
test "a count ends with a caution just when its total is past what's promised" (
  seed: Int,
  offset: i8,
  has_more: Bool,
) {
  plan = plan_file.parse(random_model(seed).text())
  for total in [0, 4999, 5000, 5001, 5000 + 39 * Int(offset)] {
    var branches = capacity.survey(plan, 0)
    for at in 0..total {
      edit branch = branches[at % branches.size]
      branch.found.push(branch.master)
      branch.has_more = has_more
    }

    text = capacity_table(plan, branches).text
    expect text.count("promised") == if total > 5000 { 1 } else { 0 }
    expect total <= 5000 or text.ends_with("can be issued, count without --find.\n")
  }
}

fn number_in(cell: Str) -> Int {
  cell.trim_suffix("+").to_int() else panic("not a number: {cell}")
}

fn shared_cuts(model: Model, master: ModelKey) -> Text {
  cuts = List.filled_by(model.cut_count, at => {
    is_shared = model.line_of(master).any(owner => owner.shares.has(at + 1))
    if is_shared { "{master.cuts[at]}" } else { "*" }
  })

  cuts.join(if model.deepest > 9 { "-" } else { "" })
}

test "there's a warning for every lock that a retired key opens" (seed: Int) {
  model = random_model(seed)
  expect retired_key_warnings(plan_file.parse(model.text())) == model.retired.filter_map(lost => {
    opened = model.keys.filter(key => opens(lost, model.line_of(key))).map(key => key.name)
    if opened.is_empty() { return none }
    "the retired key {model.written(lost)} opens the lock of {opened.join(", ")}"
  })
}
