import ./model { ModelKey }
import ./random_plans { random_model }
import ./plan_file

test "the count is what the model gets by trying every row" (seed: Int) {
  model = random_model(seed)
  plan = plan_file.parse(model.text())
  for master in plan.keys.filter(key => key.is_master()) {
    expect for_door(plan, master).count() == model.candidates(master.name).size
  }
}

test "the search can reach every candidate, and nothing else" (seed: Int) {
  model = random_model(seed)
  plan = plan_file.parse(model.text())
  for master in plan.keys.filter(key => key.is_master()) {
    var candidates = for_door(plan, master), reached = Set<List<Int>>()
    while candidates.next() is some(cuts) { reached.add(cuts.map(depth => Int(depth))) }
    expect reached == Set.of(model.candidates(master.name))
  }
}

test "the search for a master can reach every one that the model permits, and nothing else" (
  seed: Int,
  choice: u8,
  is_shared: [Bool; 9],
) {
  model = random_model(seed)
  plan = plan_file.parse(model.text())
  masters = plan.keys.filter(key => key.is_master())
  parent = masters[choice % masters.size]
  positions = List.filled_by(model.cut_count, at => Size(at)).filter(at => is_shared[at])

  var candidates = for_master(plan, parent, positions), reached = Set<List<Int>>()
  while candidates.next() is some(cuts) { reached.add(cuts.map(depth => Int(depth))) }

  shares = positions.map(at => at + 1)
  permitted = model.every_row().filter(cuts => {
    model.permits(ModelKey { name: "new", cuts, parent: parent.name, kind: "tenant", shares })
  })

  expect reached == Set.of(permitted)
}
