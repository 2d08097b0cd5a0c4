// Sets aside a branch for each future tenant. The tenant's keys are chosen now and kept in the
// plan, since keys that are issued later next door could otherwise use up the branch's room.
import ./branches { BranchSearch, NewBranch }
import ./candidates
import ./cutting { Cuts }
import ./keys { Key, Name }
import ./layouts { Layout, Layouts, Place }
import ./naming { Namer }
import ./plan { Plan }

pub type TenantCount = Int where it >= 1

pub data Request {
  floors: List<Key>,  // the masters to spread the tenants over, each once. The first wins a tie.
  tenants: TenantCount,
  doors: Size,             // for each tenant, besides its master
  positions: List<Size>?,  // what a tenant's master shares, or none to leave that to the search
  name: Name,
}

pub data TooFewBranches {
  found: Size,
  wanted: TenantCount,
  is_impossible: Bool,  // whether there aren't even enough candidates
}

pub fn TooFewBranches.explanation(self) -> Text {
  outlook = if @is_impossible {
    "There are too few candidates for them all"
  } else {
    "Another layout might fit more"
  }

  "found room for {@found} of the {@wanted} tenants, so nothing was reserved. {outlook}"
}

// Whether this is a reserved tenant on one of the floors, and shares any positions that were named.
spec fn Request.is_met_by(self, tenant: Key) -> Bool {
  tenant.kind == :tenant
    and tenant.is_reserved
    and (any floor in @floors { tenant.masters == floor.masters + [floor.cuts] })
    and if @positions is some(positions) {
      every at, is_shared in tenant.shares {
        if positions.has(at) { is_shared }
      }
    }
}

// Whether all that's new in a plan is these tenants, each with its doors reserved.
spec fn Request.is_recorded(self, tenants: [Key], before: Plan, after: Plan) -> Bool {
  after.follows(before)
    and before.keys.is_prefix_of(after.keys)
    and after.keys.size == before.keys.size + tenants.size * (1 + @doors)
    and (every key in after.keys[before.keys.size..] { key.is_reserved })
    and (every tenant in tenants {
      @is_met_by(tenant) and after.keys.has(tenant) and not before.keys.has(tenant)
    })
    and (every tenant in tenants { tenant.reserved_doors(after.keys) == @doors })
    and every i in 0..tenants.size {
      every j in 0..i { tenants[i].cuts != tenants[j].cuts }
    }
}

// Whether each key that was there before has as many reserved doors as it had.
spec fn keeps_reserved_doors(before: Plan, after: Plan) -> Bool {
  every known in before.keys {
    known.reserved_doors(after.keys) == known.reserved_doors(before.keys)
  }
}

// Reserves every tenant's keys, or changes nothing. Returns the tenants' masters.
pub fn reserve(edit plan: Plan, request: Request) -> List<Key> {
  claim if fails { plan == old plan }
  claim if succeeds {
    result.size == request.tenants and request.is_recorded(result, old plan, plan)
  }

  var trial = copy plan
  tenants = place_tenants(edit trial, request)
  if tenants.size == request.tenants {
    plan = trial
    return tenants
  }

  // Whatever a tenant's key could be, it could also be a door key directly under the floor.
  room = request.floors.sum(floor => candidates.for_door(plan, floor).count())
  is_impossible = room / (request.doors + 1) < request.tenants
  fail TooFewBranches { found: tenants.size, wanted: request.tenants, is_impossible }
}

// The branch that `reserve` would give one tenant on this floor, if it shared the same positions as
// `like`. With nobody placed, a second round would find no more.
pub fn branch_like(plan: Plan, floor: Key, like: Key, doors: Size) -> NewBranch? {
  var search = BranchSearch(plan, floor, like.positions_where(is_shared: true))
  search.next(plan, doors)
}

// A floor, and the search for its branches of one layout.
type Floor {
  master: Key,
  tenant_count: Size,  // directly under it, whether issued, reserved or just placed
  layouts: Layouts,
  current: Place,  // the layout that's being searched
  search: BranchSearch,
}

spec fn Floor.is_from(self, request: Request) -> Bool {
  request.floors.has(@master)
    and @search.floor == @master
    and if request.positions is some(positions) {
      @layouts.are_just(positions) and @search.layout == positions
    }
}

// Returns none if the floor can't be divided.
fn Floor.new(plan: Plan, request: Request, master: Key) -> Floor? {
  proved require request.floors.has(master)
  claim if result is some(floor) { floor.is_from(request) }

  layouts = Layouts(plan, master, request.positions)
  current = try layouts.first()
  Floor {
    master,
    tenant_count: plan.keys.count(key => key.kind == :tenant and master.is_directly_above(key)),
    search: BranchSearch(plan, master, layouts.at(current)),
    layouts,
    current,
  }
}

// Returns none if the floor is full.
fn Floor.next_branch(edit self, plan: Plan, request: Request) -> NewBranch? {
  proved require @is_from(request)
  claim @is_from(request)
  claim if result is some(branch) {
    request.is_met_by(branch.master) and branch.doors.size == request.doors
  }

  if @search.next(plan, request.doors) is some(branch) { return branch }

  var tried = Set<Layout>()
  for place in @layouts.after(@current) {
    layout = @layouts.at(place)
    if not tried.add(layout) { continue }  // Many masters may have the same layout.
    @current = place
    @search = BranchSearch(plan, @master, layout)
    if @search.next(plan, request.doors) is some(branch) { return branch }
  }

  none
}

// Returns the tenants that were placed. A floor that was full may have room once its neighbors have
// filled, since their keys change which masters its branches get. So this starts afresh, as a new
// command would, until that places nobody.
fn place_tenants(edit plan: Plan, request: Request) -> List<Key> {
  claim request.is_recorded(result, old plan, plan)

  var tenants = List<Key>()
  while tenants.size < request.tenants {
    invariant request.is_recorded(tenants, old plan, plan)

    placed = fill_floors(edit plan, request, request.tenants - tenants.size)
    if placed.is_empty() { break }
    tenants += placed
  }

  tenants
}

fn fresh_floors(plan: Plan, request: Request) -> List<Floor> {
  claim every floor in result { floor.is_from(request) }

  var floors = List<Floor>()
  for master in request.floors { floors.push(Floor(plan, request, master) else continue) }
  floors
}

// Places `wanted` tenants, or fewer if every floor fills. Each goes to the first floor with the
// fewest tenants, of those that aren't full.
fn fill_floors(edit plan: Plan, request: Request, wanted: TenantCount) -> List<Key> {
  claim request.is_recorded(result, old plan, plan)
  claim keeps_reserved_doors(old plan, plan)

  var open = fresh_floors(plan, request), tenants = List<Key>(), namer = Namer(plan)
  while tenants.size < wanted {
    invariant every floor in open { floor.is_from(request) }
    invariant request.is_recorded(tenants, old plan, plan)

    turn = open.find_min_by(floor => floor.tenant_count) else break
    branch = open[turn].next_branch(plan, request) else {
      _ = open.remove(turn)
      continue
    }

    open[turn].tenant_count += 1

    tenant = Key { ..branch.master, name: namer.tenant(request.name) }
    first_new = plan.keys.size
    add_branch(edit plan, edit namer, tenant, branch.doors)
    for key in plan.keys[first_new..] {
      for at in 0..open.size { open[at].search.avoid(key) }
    }

    tenants.push(tenant)
  }

  tenants
}

// Reserves a tenant's master and its doors. No other master gains or loses a door by that.
fn add_branch(edit plan: Plan, edit namer: Namer, tenant: Key, doors: [Cuts]) {
  proved require tenant.is_reserved and tenant.kind == :tenant
  claim plan.follows(old plan) and ((old plan).keys + [tenant]).is_prefix_of(plan.keys)
  claim plan.keys.size == (old plan).keys.size + 1 + doors.size
  claim every key in plan.keys[(old plan).keys.size + 1..] {
    key.is_reserved and key.is_door_of(tenant)
  }

  claim tenant.reserved_doors(plan.keys) == doors.size
  claim every known in (old plan).keys {
    known.cuts != tenant.cuts
      and known.reserved_doors(plan.keys) == known.reserved_doors((old plan).keys)
  }

  plan.add_found(tenant)
  for done, cuts in doors {
    invariant tenant.reserved_doors(plan.keys) == done

    plan.add_found(Key(namer.door(tenant.name), :door, cuts, tenant, is_reserved: true))
  }
}
