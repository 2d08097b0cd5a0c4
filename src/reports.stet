// What the commands print.
import unicode
import ./keys { Key }
import ./plan { Plan }

// The depths that each stack of a key's lock has to accept, such as `3/5 2/4/7 6`.
fn pinning(key: Key) -> Text {
  chain = key.chain()
  stacks = List.filled_by(key.cuts.size, at => {
    var depths = chain.map(cuts => cuts[at]).sorted()
    depths.dedup()
    depths.map(depth => "{depth}").join("/")
  })

  stacks.join(" ")
}

pub fn locksmith_list(plan: Plan, keys: [Key]) -> Text {
  var rows: List<List<Text>> = [["Key", "Kind", "Cuts", "Master", "Lock accepts"]]
  for key in keys {
    master = plan.master_of(key)?.name else "-"
    rows.push([key.name, key.kind.name, plan.rules.show(key.cuts), master, pinning(key)])
  }

  unicode.format_table(rows, [])
}

// One line for each retired key that still opens a lock of the plan.
pub fn warnings(plan: Plan) -> List<Text> {
  plan.retired.filter_map(cuts => {
    opened = plan.keys.filter(key => key.is_opened_by(cuts)).map(key => key.name)
    if opened.is_empty() { return none }
    "the retired key {plan.rules.show(cuts)} opens the lock of {opened.join(", ")}"
  })
}
