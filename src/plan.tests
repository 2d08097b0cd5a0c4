import sim
import tasks

const rules = Rules {
  cut_count: 4,
  shallowest: 1,
  deepest: 7,
  max_step: 4,
  min_differing: 1,
  min_gap: 2,
}

fn building() -> Key { Key("Building", :master, [1, 1, 1, 1], none) }
fn floor() -> Key { Key("Floor", :floor, [3, 1, 1, 1], building(), [0]) }

fn sample() -> Plan {
  var plan = Plan(rules, [[3, 7, 7, 7], [3, 7, 3, 1]])
  plan.add(building())
  plan.add(floor())
  plan.add(Key("Office", :door, [3, 5, 5, 1], floor()))
  plan
}

fn refusal_of(key: Key) -> Refusal? {
  var plan = sample()
  plan.add(key) catch refusal { return refusal }
  none
}

fn door(cuts: Cuts, is_reserved: Bool = false) -> Key {
  Key("New", :door, cuts, floor(), is_reserved: is_reserved)
}

expect refusal_of(door([3, 3, 3, 3])) is none
expect refusal_of(door([3, 7, 1, 3])) == :cannot_cut(:too_steep(7, 1))
expect refusal_of(door([3, 7, 7, 7])) == :retired
expect refusal_of(door([3, 4, 4, 2])) == :too_close("Office")
expect refusal_of(door([5, 3, 3, 3])) == :does_not_share("Floor", 0)
expect refusal_of(Key("Office", :door, [3, 3, 3, 3], floor())) == :name_taken
expect refusal_of(Key("New", :door, [3, 3, 3, 3], door([3, 3, 5, 5]))) == :no_master
expect refusal_of(Key("New", :floor, [5, 3, 1, 1], building(), [1])) == :overlaps("Floor")

test "a key that mixes a door's cuts with its masters' is refused, whichever came first" {
  expect refusal_of(door([3, 5, 1, 1])) == :opens("New", "Office")
  expect refusal_of(door([3, 5, 5, 5])) == :opens("Office", "New")
}

test "a new key keeps clear of retired keys, but one that's out already needn't" {
  expect refusal_of(door([3, 7, 7, 6], is_reserved: true)) == :near_retired([3, 7, 7, 7])
  expect refusal_of(door([3, 7, 3, 3], is_reserved: true)) == :opened_by_retired([3, 7, 3, 1])
  expect refusal_of(door(each([3, 7, 7, 6], [3, 7, 3, 3]))) is none
}

fn is_stopped_when_found(before: Plan, key: Key) -> Bool {
  sim.allow_panics(1)
  tasks.isolated(() => {
    var plan = copy before
    plan.add_found(key)
    false
  }) catch _ {
    true
  }
}

test "a search can't put a key in another's branch, though the file can" {
  var plan = sample()
  plan.add(Key("Shop", :tenant, [3, 3, 3, 1], floor(), [1]))
  in_the_shop = door([3, 3, 5, 5], is_reserved: true)
  around_the_office = Key("New", :tenant, [3, 5, 3, 3], floor(), [1], is_reserved: true)

  key = each(in_the_shop, around_the_office)
  expect is_stopped_when_found(plan, key)
  expect plan.add(key) succeeds
}

test "a search can't add a key that's near a retired one" {
  expect is_stopped_when_found(sample(), door([3, 7, 7, 6], is_reserved: true))
}
