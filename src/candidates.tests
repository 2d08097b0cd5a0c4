import ./model { ModelKey }
import ./random_plans { filled, random_model }
import ./plan_file

test "the count is what the model gets by trying every row" (seed: Int) {
  model = random_model(seed)
  plan = plan_file.parse(model.text())
  for master in plan.keys.filter(key => key.is_master()) {
    expect for_door(plan, master).count() == model.candidates(master.name).size
  }
}

test "the search can reach every candidate, and nothing else" (seed: Int) {
  model = random_model(seed)
  plan = plan_file.parse(model.text())
  for master in plan.keys.filter(key => key.is_master()) {
    var candidates = for_door(plan, master), reached = Set<List<Int>>()
    while candidates.next() is some(cuts) { reached.add(cuts.map(depth => Int(depth))) }
    expect reached == Set.of(model.candidates(master.name))
  }
}

test "the search for a master can reach every one that the model permits, and nothing else" (
  seed: Int,
  choice: u8,
  is_shared: [Bool; 9],
) {
  model = random_model(seed)
  plan = plan_file.parse(model.text())
  masters = plan.keys.filter(key => key.is_master())
  parent = masters[choice % masters.size]
  positions = List.filled_by(model.cut_count, at => Size(at)).filter(at => is_shared[at])

  var candidates = for_master(plan, parent, positions), reached = Set<List<Int>>()
  while candidates.next() is some(cuts) { reached.add(cuts.map(depth => Int(depth))) }

  shares = positions.map(at => at + 1)
  permitted = model.every_row().filter(cuts => {
    model.permits(ModelKey { name: "new", cuts, parent: parent.name, kind: "tenant", shares })
  })

  expect reached == Set.of(permitted)
}

test "no branch holds more doors than its layout is said to allow" (seed: Int) {
  plan = plan_file.parse(filled(random_model(seed), period: 2).text())
  for master in plan.keys.filter(key => key.is_master()) {
    expect plan.keys.count(key => master.is_above(key)) <= most_doors(plan.rules, master)
  }
}

test "a layout's limit on doors follows the minimum difference, and can be reached" {
  (difference, most) = each(("1", 80), ("2", 8), ("3", 0), ("1 by 2", 24), ("2 by 4", 2))
  plan = plan_file.parse("""
    cuts 3
    depths 1-9
    max-step 8
    min-difference {difference}
    master A 111 shares 1
    """)
  expect most_doors(plan.rules, plan.keys[0]) == most
  expect difference != "2" or more_doors(plan, plan.keys[0], [], 99).size == most
}
