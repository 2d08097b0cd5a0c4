import ./issuing
import ./random_plans { random_model }
import ./plan_file

type Few = Int where 0 <= it <= 3

test "each tenant gets a branch of its own, with keys that keep every rule" (
  seed: Int,
  more_tenants: Few,
  doors: Few,
  position: Few?,
) {
  var model = random_model(seed)
  before = plan_file.parse(model.text())
  request = Request {
    floors: before.keys.filter(key => key.is_master()),
    tenants: 1 + more_tenants,
    doors,
    positions: position.map(at => List.filled(1, Size(at % model.cut_count))),
    name: "K",
  }

  var plan = copy before
  tenants = reserve(edit plan, request) catch e {
    room = request.floors.sum(floor => model.candidates(floor.name).size)
    expect e.is_impossible == (room < request.tenants * (doors + 1))
    expect e.found < request.tenants and plan == before
    return
  }

  added = plan.keys[before.keys.size..]
  for key in added { model.expect_to_add(key, plan.master_of(key)?.name else "") }
  expect added.all(key => key.is_reserved) and added.size == request.tenants * (doors + 1)
  expect tenants.size == request.tenants
  for tenant in tenants {
    expect added.count(key => tenant.is_directly_above(key)) == doors
  }
}

fn three_floors(difference: Str) -> Plan {
  plan_file.parse("""
    cuts 6
    depths 0-9
    max-step 7
    min-difference {difference}
    master Building 352641
    floor A 572643 under Building shares 1 2
    floor B 712645 under Building shares 1 2
    floor C 132647 under Building shares 1 2
    """)
}

fn request_for(plan: Plan, tenants: TenantCount, doors: Size) -> Request {
  Request { floors: copy plan.keys[1..4], tenants, doors, positions: none, name: "Tenant" }
}

test "twenty tenants are spread evenly over the floors" {
  var plan = three_floors(each("1", "2", "1 by 2", "3"))
  tenants = reserve(edit plan, request_for(plan, 20, 4))
  expect plan.keys[1..4].map(floor => tenants.count(key => floor.is_above(key))) == [7, 7, 6]
}

test "a tenant gets the smallest branch that holds its doors" {
  (doors, shared) = each((5, 5), (20, 4), (200, 3))
  var plan = three_floors("1")
  tenants = reserve(edit plan, request_for(plan, 2, doors))
  expect tenants.all(tenant => tenant.shares.count(is_shared => is_shared) == shared)
}

test "a reservation survives its floor being filled" {
  var plan = three_floors("3")
  floor = copy plan.keys[1]
  tenant = copy reserve(edit plan, request_for(plan, 1, 6))[0]
  expect issuing.issue(edit plan, floor, 9999) fails _
  expect issuing.issue(edit plan, tenant, 6).size == 7
}
