import ./model { Model, ModelKey, opens }
import ./plan_file
import ./random_plans { random_model }
import ./rekey_model { branch_of, rekeyed }

// The harm that a rekey must never do, however its keys were chosen.
fn expect_no_harm(before: Model, after: Model, lost: ModelKey, listed: [Text]) {
  expect after.retired.has(lost.cuts)
  for key in after.keys {
    lock = after.line_of(key)
    is_listed = listed.has(key.name)
    for cuts in after.retired {
      if is_listed or not before.retired.has(cuts) { expect not opens(cuts, lock) }
    }

    for other in after.keys { expect opens(other.cuts, lock) == lock.has(other) }
    was = before.keys.first_where(other => other.name == key.name) else panic("{key.name} is new")
    expect was == ModelKey { ..key, cuts: was.cuts }
    expect key.is_reserved or is_listed or lock == before.line_of(was)
  }

  gone = before.keys.filter(key => not after.keys.any(other => other.name == key.name))
  expect gone.size <= 1 and gone.all(key => key.is_reserved and key.parent == lost.parent)
}

// Rekeys each issued key of the plan in turn, from the same start.
fn expect_same_as_model(model: Model, is_all: Bool) {
  before = plan_file.parse(model.text())
  for at, lost in model.keys {
    if lost.is_reserved { continue }
    var plan = copy before
    list = rekey(edit plan, before.keys[at], is_all) catch _ { [] }
    outcome = rekeyed(model, lost, is_all) else {
      expect list.is_empty() and plan == before
      continue
    }

    expect plan == plan_file.parse(outcome.model.text())
    listed = list.map(item => Text(item.now.name))
    expect listed == branch_of(model, lost).filter(key => not key.is_reserved).map(key => key.name)
    expect list.all(item => item.was == before.find(item.now.name) and plan.keys.has(item.now))
    expect not is_all or list.all(item => plan.retired.has(item.was.cuts))
    expect_no_harm(model, outcome.model, lost, listed)
  }
}

test "a rekey gives the model's keys, and does no harm" (seed: Int, is_all: Bool) {
  expect_same_as_model(random_model(seed), is_all)
}

// Each master is given reserved doors until it has no more room.
test "so does a rekey in a plan that's full" (seed: Int, is_all: Bool) {
  var model = random_model(seed)
  for master in model.keys.filter(key => not key.is_door()) {
    for cuts in model.candidates(master.name) {
      door = ModelKey { name: "R{model.keys.size}", cuts, parent: master.name, is_reserved: true }
      if model.permits(door) { model.keys.push(door) }
    }
  }

  expect_same_as_model(model, is_all)
}
