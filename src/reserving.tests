import random
import ./issuing
import ./random_plans {
  random_close_floors, random_let_floors, random_model, random_separate_floors,
}
import ./model { Model, ModelKey }
import ./plan_file
import ./rekeying

type UpToThree = Int where 0 <= it <= 3

test "each tenant gets a branch of its own, with keys that keep every rule" (
  seed: Int,
  more_tenants: UpToThree,
  doors: UpToThree,
  position: UpToThree?,
) {
  var model = random_model(seed)
  before = plan_file.parse(model.text())
  request = Request {
    floors: before.keys.filter(key => key.is_master()),
    tenants: 1 + more_tenants,
    doors,
    positions: position.map(at => List.filled(1, Size(at % model.cut_count))),
    name: "K",
  }

  var plan = copy before
  tenants = reserve(edit plan, request) catch e {
    room = request.floors.sum(floor => model.candidates(floor.name).size)
    expect e.is_impossible == (room < request.tenants * (doors + 1))
    expect e.found < request.tenants and plan == before
    return
  }

  added = plan.keys[before.keys.size..]
  for key in added { model.expect_to_add(key, plan.master_of(key)?.name else "") }
  expect added.all(key => key.is_reserved) and added.size == request.tenants * (doors + 1)
  expect tenants.size == request.tenants
  for tenant in tenants {
    expect added.count(key => tenant.is_directly_above(key)) == doors
    expect position is not none or plan.master_of(tenant)?.shares != tenant.shares
  }
}

test "a tenant is only refused when no floor has a key left for its master" (
  seed: Int,
  position: UpToThree,
) {
  var model = random_model(seed)
  var plan = plan_file.parse(model.text())
  at = position % model.cut_count
  floors = plan.keys.filter(key => key.is_master())
  var request = Request { floors, tenants: 9999, doors: 0, positions: [at], name: "K" }

  // Take as many as the refusal says there's room for.
  found = reserve(edit plan, request).size catch e { e.found }
  if found > 0 {
    request.tenants = found
    for tenant in reserve(edit plan, request) {
      model.expect_to_add(tenant, plan.master_of(tenant)?.name else "")
    }
  }

  for floor in floors {
    expect not model.every_row().any(cuts => model.permits(ModelKey {
      name: "new",
      cuts,
      parent: floor.name,
      kind: "tenant",
      shares: [at + 1],
    }))
  }
}

// How many tenants the refusal says there's room for, or none if the reserve succeeds.
fn refusal_of(before: Plan, floors: [Key], tenants: TenantCount, doors: Size) -> Size? {
  var plan = copy before
  request = Request { floors, tenants, doors, positions: none, name: "K" }
  _ = reserve(edit plan, request) catch e { return e.found }
  none
}

test "a refusal gives the most tenants that can be had" (seed: Int, doors: UpToThree) {
  plan = plan_file.parse(random_model(seed).text())
  floors = plan.keys.filter(key => key.is_master())
  most = refusal_of(plan, floors, 9999, doors) else panic("there aren't that many rows")
  expect most == 0 or refusal_of(plan, floors, most, doors) is none
  expect refusal_of(plan, floors, most + 1, doors) == most
}

type DoorCount = Int where 0 <= it <= 8

test "a floor only falls behind the others once it has all that it could hold alone" (
  seed: Int,
  doors: DoorCount,
  choice: u8,
) {
  var plan = plan_file.parse(random_separate_floors(seed).text())
  floors = plan.keys.filter(key => key.kind == :floor)
  room = floors.map(floor => refusal_of(plan, [floor], 9999, doors) else panic("too many rows"))
  expect refusal_of(plan, floors, 9999, doors) == room.sum()
  if room.sum() == 0 { return }

  request = Request { floors, tenants: 1 + choice % room.sum(), doors, positions: none, name: "K" }
  tenants = reserve(edit plan, request)
  placed = floors.map(floor => tenants.count(tenant => floor.is_above(tenant)))
  for at, count in placed {
    expect count == room[at] or placed.all(other => other <= count + 1)
  }
}

// Reserves as many tenants as a refusal says there's room for on these floors.
fn fill(edit plan: Plan, floors: [Key], doors: Size, positions: List<Size>?) -> List<Key> {
  var request = Request { floors, tenants: 9999, doors, positions, name: "K" }
  found = reserve(edit plan, request).size catch e { e.found }
  request.tenants = TenantCount.of(found) else return []
  reserve(edit plan, request)
}

// A building with its floors, or a plan of any shape with all its masters.
fn drawn_floors(seed: Int, is_let: Bool) -> (Model, Plan, List<Key>) {
  model = if is_let { random_let_floors(seed) } else { random_model(seed) }
  plan = plan_file.parse(model.text())
  floors = plan.keys.filter(key => if is_let { key.kind == :floor } else { key.is_master() })
  (model, plan, floors)
}

test "a floor isn't full while a master would fit that's laid out like one that's there" (
  seed: Int,
  is_let: Bool,
) {
  (start, before, floors) = drawn_floors(seed, is_let)
  for floor in floors {
    var model = copy start, plan = copy before
    for tenant in fill(edit plan, [floor], 0, none) { model.expect_to_add(tenant, floor.name) }
    for neighbor in start.masters_under(floor.name) {
      expect not model.every_row()
        .any(cuts => { model.permits(ModelKey { ..neighbor, name: "new", cuts }) })
    }
  }
}

// These floors' branches hold up to three doors or so, depending on which master they get.
test "a floor that one command has filled has no room for the next" (seed: Int) {
  before = plan_file.parse(random_separate_floors(seed).text())
  choices: List<List<Size>?> = [none, [2], [3], [4]]
  for floor in before.keys.filter(key => key.kind == :floor) {
    for positions in choices {
      for doors in 1..=3 {
        var plan = copy before
        _ = fill(edit plan, [floor], doors, positions)
        expect fill(edit plan, [floor], doors, positions).is_empty()
      }
    }
  }
}

test "a filled building has no room for the next command, even if its floors are close" (
  seed: Int,
  is_close: Bool,
  doors: DoorCount,
  position: UpToThree?,
) {
  model = if is_close { random_close_floors(seed) } else { random_model(seed) }
  var plan = plan_file.parse(model.text())
  floors = plan.keys.filter(key => if is_close { key.kind == :floor } else { key.is_master() })
  positions = position.map(at => List.filled(1, Size((2 + at) % model.cut_count)))
  _ = fill(edit plan, floors, doors, positions)
  expect fill(edit plan, floors, doors, positions).is_empty()
}

// A floor's own layouts, in the order that README.md gives, with positions counted from 0.
fn own_layouts(model: Model, floor: Key) -> List<List<Size>> {
  free = List.filled_by(model.cut_count, at => Size(at)).filter(at => not floor.shares[at])
  var layouts = List<List<Size>>()
  for size in reverse 1..free.size { layouts.push(copy free[..size]) }
  layouts
}

fn followed_layouts(model: Model, floor: Key) -> List<List<Size>> {
  model.masters_under(floor.name).map(key => key.shares.map(at => Size(at - 1)))
}

// Reserves what one search for these positions finds.
fn search_once(edit plan: Plan, floor: Key, doors: Size, positions: List<Size>) {
  var search = BranchSearch(plan, floor, positions), namer = Namer(plan)
  while search.next(plan, doors) is some(branch) {
    first_new = plan.keys.size
    tenant = Key { ..branch.master, name: namer.tenant("K") }
    add_branch(edit plan, edit namer, tenant, branch.doors)
    for key in plan.keys[first_new..] { search.avoid(key) }
  }
}

// Searches each layout in turn, and returns whether that found anything.
fn search_round(edit plan: Plan, floor: Key, doors: Size, layouts: [List<Size>]) -> Bool {
  size_before = plan.keys.size
  for positions in layouts { search_once(edit plan, floor, doors, positions) }
  plan.keys.size > size_before
}

test "following its masters' layouts costs a floor none of the tenants that its own hold" (
  seed: Int,
  doors: DoorCount,
) {
  model = random_close_floors(seed)
  before = plan_file.parse(model.text())
  for floor in before.keys.filter(key => key.kind == :floor) {
    var unfollowed = copy before, plan = copy before
    while search_round(edit unfollowed, floor, doors, own_layouts(model, floor)) {}
    _ = fill(edit plan, [floor], doors, none)
    expect plan.keys.first_items(unfollowed.keys.size) == unfollowed.keys
  }
}

// Fills the floor, and fails the test unless its tenants come in the order that README.md gives.
fn filled_in_order(model: Model, before: Plan, floor: Key, doors: Size) -> Plan {
  var expected = copy before, plan = copy before
  loop {
    while search_round(edit expected, floor, doors, own_layouts(model, floor)) {}
    if not search_round(edit expected, floor, doors, followed_layouts(model, floor)) { break }
  }

  _ = fill(edit plan, [floor], doors, none)
  expect plan.keys == expected.keys
  plan
}

test "a floor goes round its own layouts until they have no more, then its masters', and again" (
  seed: Int,
  is_let: Bool,
  doors: UpToThree,
) {
  (start, before, floors) = drawn_floors(seed, is_let)
  for floor in floors {
    var model = copy start
    plan = filled_in_order(start, before, floor, doors)
    added = plan.keys[before.keys.size..]
    for key in added { model.expect_to_add(key, plan.master_of(key)?.name else "") }
  }
}

test "a six-cut floor keeps the order of layouts, though many branches are small at first" (
  seed: Int,
  doors: DoorCount,
) {
  model = random_close_floors(seed)
  plan = plan_file.parse(model.text())
  for floor in plan.keys.filter(key => key.kind == :floor) {
    _ = filled_in_order(model, plan, floor, doors)
  }
}

// Returns the floor that each new tenant went to.
fn floors_taken(edit plan: Plan, floors: [Key], tenants: TenantCount, doors: Size) -> List<Text> {
  placed = reserve(edit plan, Request { floors, tenants, doors, positions: none, name: "K" })
  placed.map(tenant => plan.master_of(tenant)?.name else "")
}

test "each tenant goes to the first floor with the fewest tenants, of those that have room" (
  seed: Int,
  doors: UpToThree,
) {
  (model, before, in_line_order) = drawn_floors(seed, is_let: true)
  var floors = copy in_line_order, rng = random.new(seed)
  rng.shuffle(edit floors)

  var room = floors.map(floor => Int(refusal_of(before, [floor], 9999, doors) else panic("no end")))
  var counts = floors.map(floor => model.masters_under(floor.name).count(k => k.kind == "tenant"))
  var expected = List<Text>()
  for fewest in 0..counts.sum() + room.sum() {
    for at, floor in floors {
      if counts[at] != fewest or room[at] == 0 { continue }
      expected.push(floor.name)
      counts[at] += 1
      room[at] -= 1
    }
  }

  var plan = copy before
  expect expected.is_empty() or floors_taken(edit plan, floors, expected.size, doors) == expected
}

fn has_room_everywhere(plan: Plan, floors: [Key], doors: Size) -> Bool {
  floors.all(floor => refusal_of(plan, [floor], 1, doors) is none)
}

test "while every floor has room, one command spreads tenants as several do" (
  seed: Int,
  is_let: Bool,
  doors: UpToThree,
) {
  (_, before, floors) = drawn_floors(seed, is_let)
  var singly = copy before, together = copy before, expected = List<Text>()
  for tenants in 1..=12 {
    // The two may choose different branches, so a floor can fill sooner in either.
    if not has_room_everywhere(singly, floors, doors) { return }
    if not has_room_everywhere(together, floors, doors) { return }

    expected += floors_taken(edit singly, floors, 1, doors)
    together = copy before
    expect floors_taken(edit together, floors, tenants, doors) == expected
  }
}

fn four_cuts(masters: Str) -> Plan {
  plan_file.parse("cuts 4\ndepths 1-5\nmax-step 2\nmin-difference 1\n{masters}\n")
}

test "a floor that's too small to divide is passed over" {
  plan = four_cuts("floor A 1111 shares 1 2 3\nfloor B 3333 shares 1")
  expect refusal_of(plan, plan.keys[..1], 1, each(0, 1)) == 0
  expect refusal_of(plan, plan.keys, 1, 1) is none
}

// Only the last cut is free, so Kiosk has no doors, and nor can anyone who is laid out like it.
test "a floor that's too small to divide still follows a master that has divided it" {
  plan = four_cuts("floor A 1111 shares 1 2 3\ntenant Kiosk 1112 under A shares 4")
  expect refusal_of(plan, plan.keys[..1], 2, 0) == 1
}

// Within the step and without a 3, there are 13 rows that start with 1, and 21 that start with 2.
test "a branch that's too small is passed over, and a tenant may have all but one position" {
  var plan = four_cuts("floor A 3333")
  request = Request { floors: plan.keys, tenants: 1, doors: 20, positions: none, name: "Big" }
  [tenant] = reserve(edit plan, request) else panic("expected one tenant")
  expect tenant.cuts == [2, 3, 3, 3] and tenant.shares == [true, false, false, false]
}

// A part of this floor holds nine doors, and all of it holds 8 × 8.
test "a tenant that only the whole floor would hold has to ask for it" {
  var plan =
    plan_file.parse("cuts 3\ndepths 0-9\nmax-step 9\nmin-difference 1\nfloor A 333 shares 1")
  expect refusal_of(plan, plan.keys, 1, 40) == 0

  request = Request { floors: plan.keys, tenants: 1, doors: 40, positions: [0], name: "Big" }
  expect reserve(edit plan, request)[0].shares == [true, false, false]
}

// The step leaves the branches that start with 0, 1 and 2 too small, and they have hundreds of
// possible masters between them.
test "a branch that's too small is only tried once" {
  var plan = plan_file.parse("cuts 5\ndepths 0-9\nmax-step 3\nmin-difference 2\nfloor A 55555")
  request = Request { floors: plan.keys, tenants: 1, doors: 160, positions: [0], name: "Big" }
  expect reserve(edit plan, request)[0].cuts[0] == 3
}

type Run = Int where 0 <= it <= 10_000

// Tenants here share all but the first cut. The step leaves the 10,000 branches that start with
// *-0 one door short of ten, and other masters hold all but `small` of those.
fn floor_with_small_branches(small: Run) -> Text {
  var text = "cuts 6\ndepths 0-10\nmax-step 9\nmin-difference 1\nfloor F 5-10-10-10-10-10\n"
  var held = 10_000 - small, prefix = "5-0", shares = "2"
  for at in 3..=6 {
    block = 10.pow(6 - at)
    shares.add(" {at}")
    for depth in 0..held / block {
      text.add(
        "master M{at}-{depth} {prefix}-{depth}{"-1".repeat(6 - at)} under F shares {shares}\n"
      )
    }

    prefix.add("-{held / block}")
    held %= block
  }

  text
}

// Both reserve and step 2 of a rekey have to reach the first good branch, unless it's too far.
fn expect_search_past(small: Run) {
  var text = floor_with_small_branches(small) + "tenant T 5-9-9-9-9-9 under F shares 2 3 4 5 6\n"
  for depth in [0, 1, 2, 3, 4, 6, 7, 8, 9, 10] {
    text.add("door T.{depth} {depth}-9-9-9-9-9 under T\n")
  }

  before = plan_file.parse(text)
  first_good: Cuts = [5, 1, 0, 0, 0, 0]
  positions: List<Size> = [1, 2, 3, 4, 5]
  request = Request { floors: copy before.keys[..1], tenants: 1, doors: 10, positions, name: "K" }

  var plan = copy before
  tenants = reserve(edit plan, request) catch _ { [] }
  expect tenants.map(tenant => tenant.cuts) == if small < 10_000 { [first_good] } else { [] }

  plan = copy before
  list = rekeying.rekey(edit plan, before.find("T") else panic("T is gone"), is_all_lost: true)
  expect (list[0].now.cuts == first_good) == (small < 10_000)
}

test "a search goes on past any run of fewer than 10,000 small branches" (small: Run) {
  expect_search_past(small)
}

test "a search gives up after exactly 10,000 small branches" {
  expect_search_past(each(9_999, 10_000))
}

fn three_floors(difference: Str) -> Plan {
  plan_file.parse("""
    cuts 6
    depths 0-9
    max-step 7
    min-difference {difference}
    master Building 352641
    floor A 572643 under Building shares 1 2
    floor B 712645 under Building shares 1 2
    floor C 132647 under Building shares 1 2
    """)
}

fn request_for(plan: Plan, tenants: TenantCount, doors: Size) -> Request {
  Request { floors: copy plan.keys[1..4], tenants, doors, positions: none, name: "Tenant" }
}

test "twenty tenants are spread evenly over the floors" {
  var plan = three_floors(each("1", "2", "1 by 2", "3"))
  tenants = reserve(edit plan, request_for(plan, 20, 4))
  expect plan.keys[1..4].map(floor => tenants.count(key => floor.is_above(key))) == [7, 7, 6]
}

test "a tenant gets the smallest branch that holds its doors" {
  (doors, shared) = each((5, 5), (20, 4), (200, 3))
  var plan = three_floors("1")
  tenants = reserve(edit plan, request_for(plan, 2, doors))
  expect tenants.all(tenant => tenant.shares.count(is_shared => is_shared) == shared)
}

test "a reservation survives its floor being filled" {
  var plan = three_floors("3")
  floor = copy plan.keys[1]
  tenant = copy reserve(edit plan, request_for(plan, 1, 6))[0]
  expect issuing.issue(edit plan, floor, 9999) fails _
  expect issuing.issue(edit plan, tenant, 6).size == 7
}
