import ./random_plans { random_model }
import ./plan_file

test "the count is what the model gets by trying every row" (seed: Int) {
  model = random_model(seed)
  plan = plan_file.parse(model.text())
  for master in plan.keys.filter(key => key.is_master()) {
    expect for_door(plan, master).count() == model.candidates(master.name).size
  }
}

test "the search can reach every candidate, and nothing else" (seed: Int) {
  model = random_model(seed)
  plan = plan_file.parse(model.text())
  for master in plan.keys.filter(key => key.is_master()) {
    var candidates = for_door(plan, master), reached = Set<List<Int>>()
    while candidates.next() is some(cuts) { reached.add(cuts.map(depth => Int(depth))) }
    expect reached == Set.of(model.candidates(master.name))
  }
}
