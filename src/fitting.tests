import random
import ./model { Model }
import ./plan_file
import ./random_plans { random_let_floors, random_model }

// Tries the masters that a search could propose for a drawn layout under each master of the plan,
// with about as many doors as one of their branches holds.
fn expect_same_doors(model: Model, seed: Int) {
  plan = plan_file.parse(model.text())
  var rng = random.new(seed)
  for floor in plan.keys.filter(key => key.is_master()) {
    positions = floor.positions_where(is_shared: false).filter(_ => rng.chance(0.6))
    var search = candidates.for_master(plan, floor, positions), tenants = List<Key>()
    while search.next() is some(cuts) { tenants.push(Key("New", :tenant, cuts, floor, positions)) }
    if rng.chance(0.3) { rng.shuffle(edit tenants) }
    tenants.truncate(200)

    sample = rng.choice(tenants) else continue
    count = candidates.more_doors(plan, sample, [], 30).size + rng.below(2)
    var fitter = Fitter(plan, count)
    for tenant in tenants {
      doors = candidates.more_doors(plan, tenant, [], count)
      expect fitter.doors_for(tenant) == if doors.size == count { doors } else { none }
    }
  }
}

test "each branch gets the doors that a search of the whole plan finds" (seed: Int, is_let: Bool) {
  expect_same_doors(if is_let { random_let_floors(seed) } else { random_model(seed) }, seed)
}
