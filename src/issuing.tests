import random
import ./capacity
import ./random_plans { random_model }
import ./plan_file
import ./samples { example_office, small_office }

type UpToTwelve = Int where 0 <= it <= 12

test "issues keys that keep every rule, or finds too few" (
  seed: Int,
  choice: u8,
  count: UpToTwelve,
) {
  var model = random_model(seed)
  before = plan_file.parse(model.text())
  masters = before.keys.filter(key => key.is_master())
  master = masters[choice % masters.size]

  var plan = copy before
  outcome = issue(edit plan, master, count) catch _ { [] }
  for key in plan.keys[before.keys.size..] { model.expect_to_add(key, master.name) }

  doors = outcome.filter(key => not key.is_master())
  expect doors.size == count or (outcome.is_empty() and model.candidates(master.name).is_empty())
  expect doors.all(door => master.is_directly_above(door))
  expect outcome.all(key => plan.keys.has(key) and not before.keys.has(key))
}

// Reserved plus Compatible, in one row of a count.
fn allowance(plan: Plan, branch: capacity.Branch) -> Int {
  reserved = plan.keys.count(key => {
    key.is_reserved and not key.is_master() and branch.master.is_directly_above(key)
  })

  reserved + branch.found.size
}

test "every branch gets its whole allowance, in any order and in batches of any size" (
  seed: Int,
  order_seed: Int,
  max_found: u8,
) {
  var model = random_model(seed), rng = random.new(order_seed)
  var plan = plan_file.parse(model.text())
  var owed =
    capacity.survey(plan, max_found).map(branch => (branch.master, allowance(plan, branch)))
  owed.retain(((_, left)) => left > 0)

  while not owed.is_empty() {
    (master, left) = owed.remove(rng.below(owed.size))
    count = match rng.below(3) {
      0 => 1
      1 => left
      else => 1 + rng.below(left)
    }

    known = plan.keys.size
    expect issue(edit plan, master, count, max_found).count(key => not key.is_master()) == count
    for key in plan.keys[known..] { model.expect_to_add(key, master.name) }
    if count < left { owed.push((master, left - count)) }
  }
}

test "a branch that goes over its allowance gets what a search of its own would find" (seed: Int) {
  before = plan_file.parse(random_model(seed).text())
  for master in before.keys.filter(key => key.is_master()) {
    count = candidates.more_doors(before, master, [], 9999).size
    var plan = copy before
    expect issue(edit plan, master, count).count(key => not key.is_master()) == count
  }
}

// How many doors the refusal says were found, or none if the issue succeeds.
fn refusal_of(before: Plan, master: Key, count: Size) -> Size? {
  var plan = copy before
  _ = issue(edit plan, master, count) catch e { return e.found }
  none
}

test "a refusal gives the most keys that can be had" (seed: Int) {
  plan = plan_file.parse(random_model(seed).text())
  for branch in capacity.survey(plan, capacity.default_max_found) {
    most = refusal_of(plan, branch.master, 9999) else panic("there aren't that many rows")
    expect most >= allowance(plan, branch)
    expect most >= candidates.more_doors(plan, branch.master, [], 9999).size
    expect refusal_of(plan, branch.master, most) is none
    expect refusal_of(plan, branch.master, most + 1) == most
  }
}

test "a branch can go over its allowance, though a search of its own would find less" {
  var plan = plan_file.parse(example_office.replace("min-difference 1 by 2", "min-difference 2"))
  floor = copy plan.keys[1]
  expect capacity.survey(plan, capacity.default_max_found)[1].found.size == 688
  expect candidates.more_doors(plan, floor, [], 9999).size < 688
  expect issue(edit plan, floor, 689).size == 689
}

test "reserved keys go first, along with their master" {
  var plan = plan_file.parse(
    small_office + """
      reserved tenant Bell 3114 under Upstairs shares 2
      reserved door Bell.1 3122 under Bell
      reserved door Bell.2 3123 under Bell
      reserved door Hall 3222 under Upstairs
      """
  )
  bell = copy plan.keys[5]

  expect issue(edit plan, bell, 1).map(key => key.name) == ["Bell", "Bell.1"]
  expect issue(edit plan, bell, 2).map(key => key.name) == ["Bell.2", "Bell.3"]
  expect plan.keys.filter(key => key.is_reserved).map(key => key.name) == ["Hall"]
}
