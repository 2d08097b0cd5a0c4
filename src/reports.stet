// What the commands print.
import unicode
import ./capacity { Branch }
import ./cutting { Cuts, Rules, spells }
import ./keys { Key }
import ./pinning
import ./plan { Plan }
import ./replacing { Replacement }

// What a command prints once it has succeeded. A list of locks comes with its warnings about
// blanks, so that no command can print one and forget them.
pub data Report { text: Text, blank_warnings: List<Text> = [] }

fn blank_warning(key: Key) -> Text { "an uncut blank may open the lock of {key.name}" }

// Whether there's a warning for each of these locks that accepts the lowest depth in every
// position, and for no other.
spec fn warns_of_blanks(warnings: [Text], rules: Rules, keys: [Key]) -> Bool {
  blank = List.filled(rules.cut_count, rules.shallowest)
  warnings == keys.filter(key => key.lock_accepts(blank)).map(key => blank_warning(key))
}

// On some makes of lock, the lowest depth is the blank's own edge.
fn blank_warnings(rules: Rules, keys: [Key]) -> List<Text> {
  claim warns_of_blanks(result, rules, keys)

  blank = Cuts.filled(rules.cut_count, rules.shallowest)
  keys.filter(key => key.is_opened_by(blank)).map(key => blank_warning(key))
}

fn master_name(plan: Plan, key: Key) -> Text { plan.master_of(key)?.name else "-" }

// Whether this row of the list has the key's name and cuts, and the pins of the key's own lock.
spec fn describes(row: [Text], key: Key) -> Bool {
  row.size == 5
    and row[0] == key.name
    and spells(row[2], key.cuts)
    and every cuts: Cuts { pinning.lets_in(row[4], cuts) == key.lock_accepts(cuts) }
}

pub fn locksmith_list(plan: Plan, keys: [Key]) -> Report {
  claim warns_of_blanks(result.blank_warnings, plan.rules, keys)
  claim any unicode.format_table(table, _) returned text {
    text == result.text
      and table.size == 1 + keys.size
      and every at, key in keys { describes(table[1 + at], key) }
  }

  var rows: List<List<Text>> = [["Key", "Kind", "Cuts", "Master", "Lock accepts"]]
  for key in keys { rows.push(list_row(plan, key)) }

  Report { text: unicode.format_table(rows, []), blank_warnings: blank_warnings(plan.rules, keys) }
}

fn list_row(plan: Plan, key: Key) -> List<Text> {
  claim describes(result, key)

  [
    key.name,
    key.kind.name,
    plan.rules.show(key.cuts),
    master_name(plan, key),
    pinning.describe(key),
  ]
}

// The same for a rekey's list, which also has the cuts that a key replaces.
spec fn describes_replacement(row: [Text], item: Replacement) -> Bool {
  row.size == 6
    and describes(row[..3] + row[4..], item.now)
    and if item.was.cuts == item.now.cuts { row[3] == "-" } else { spells(row[3], item.was.cuts) }
}

pub fn rekey_list(plan: Plan, list: [Replacement]) -> Report {
  claim warns_of_blanks(result.blank_warnings, plan.rules, list.map(item => item.now))
  claim any unicode.format_table(table, _) returned text {
    result.text.starts_with(text)
      and table.size == 1 + list.size
      and every at, item in list { describes_replacement(table[1 + at], item) }
  }

  var rows: List<List<Text>> = [["Key", "Kind", "Cuts", "Replaces", "Master", "Lock accepts"]]
  for done, item in list {
    invariant rows.size == 1 + done
    invariant every at in 0..done { describes_replacement(rows[1 + at], list[at]) }

    var row = list_row(plan, item.now)
    row.insert(3, if item.was.cuts == item.now.cuts { "-" } else { plan.rules.show(item.was.cuts) })
    rows.push(row)
  }

  Report {
    text: unicode.format_table(rows, [])
      + "\nCut each key that replaces another, and repin every lock in this list.\n",
    blank_warnings: blank_warnings(plan.rules, list.map(item => item.now)),
  }
}

// The cuts that a master shares with its branch, such as `57****`.
fn pattern(rules: Rules, master: Key) -> Text {
  cuts = List.filled_by(master.cuts.size, at => if master.shares[at] {
    "{master.cuts[at]}"
  } else {
    "*"
  })

  cuts.join(rules.separator())
}

// The numbers for one branch, or the sums for several.
fn capacity_cells(plan: Plan, branches: [Branch]) -> List<Text> {
  doors = plan.keys.filter(key => {
    not key.is_master() and branches.any(branch => branch.master.is_directly_above(key))
  })

  more = if branches.any(branch => branch.has_more) { "+" } else { "" }
  [
    doors.count(door => not door.is_reserved).with_commas(),
    doors.count(door => door.is_reserved).with_commas(),
    branches.sum(branch => branch.candidates).with_commas(),
    branches.sum(branch => branch.found.size).with_commas() + more,
  ]
}

pub fn capacity_table(plan: Plan, branches: [Branch]) -> Report {
  // Sorting by the line numbers of each master's chain puts every branch below its parent.
  order = Map.of_pairs(List.filled_by(branches.size, at => (branches[at].master.cuts, at)))
  in_tree_order = branches.sorted_by(branch => branch.master.chain().map(cuts => order[cuts]))

  var rows: List<List<Text>> = [
    ["Branch", "Shares", "Issued", "Reserved", "Candidates", "Compatible"],
  ]
  for branch in in_tree_order {
    master = branch.master
    label = "  ".repeat(master.masters.size) + master.name
    rows.push([label, pattern(plan.rules, master)] + capacity_cells(plan, [branch]))
  }

  total: List<Text> = ["Total", ""]
  rows.push(total + capacity_cells(plan, branches))

  var text = unicode.format_table(rows, [:left, :left, :right, :right, :right, :right])
  text.add("\nEach row counts door keys directly under that master.\n")
  text.add("Candidates could each be issued alone, but they rule one another out.\n")
  text.add("Compatible keys were found to fit all together, across every branch.\n")
  if branches.any(branch => branch.has_more) {
    text.add("A + means that there are more. To look further, raise --find.\n")
  }

  if branches.sum(branch => branch.found.size) > capacity.default_max_found {
    text.add("These figures aren't promised. ")
    text.add("For what each branch can be issued, count without --find.\n")
  }

  Report { text }
}

pub fn reservations(plan: Plan, tenants: [Key], doors: Int) -> Report {
  var rows: List<List<Text>> = [["Tenant", "Under", "Shares"]]
  for tenant in tenants {
    rows.push([tenant.name, master_name(plan, tenant), pattern(plan.rules, tenant)])
  }

  summary = "The plan has room for {tenants.size.with_noun("tenant")}, each with a master and {doors.with_noun("door key")}."
  Report { text: "{unicode.format_table(rows, [])}\n{summary}\n" }
}

// One line for each retired key that still opens a lock of the plan. These aren't part of a Report,
// since a command gives them even if it's then refused.
pub fn retired_key_warnings(plan: Plan) -> List<Text> {
  plan.retired.filter_map(cuts => {
    opened = plan.keys.filter(key => key.is_opened_by(cuts)).map(key => key.name)
    if opened.is_empty() { return none }
    "the retired key {plan.rules.show(cuts)} opens the lock of {opened.join(", ")}"
  })
}
