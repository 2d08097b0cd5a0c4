// Sets aside a branch for each future tenant. The tenant's keys are chosen now and kept in the
// plan, since keys that are issued later next door could otherwise use up the branch's room.
import ./candidates
import ./cutting { Cuts }
import ./keys { Key, Name }
import ./naming { Namer }
import ./plan { Plan }

pub type TenantCount = Int where it >= 1

pub data Request {
  floors: List<Key>,  // the masters to spread the tenants over, each listed once
  tenants: TenantCount,
  doors: Size,             // for each tenant, besides its master
  positions: List<Size>?,  // what a tenant's master shares, or none to leave that to the search
  name: Name,
}

pub data TooFewBranches {
  found: Size,
  wanted: TenantCount,
  is_impossible: Bool,  // whether there aren't even enough candidates
}

// Whether this is a reserved tenant on one of the floors, and shares any positions that were named.
spec fn Request.is_met_by(self, tenant: Key) -> Bool {
  tenant.kind == :tenant
    and tenant.is_reserved
    and (any floor in @floors { tenant.masters == floor.masters + [floor.cuts] })
    and if @positions is some(positions) {
      every at, is_shared in tenant.shares {
        if positions.has(at) { is_shared }
      }
    }
}

// Whether all that's new in a plan is these tenants, each with its doors reserved.
spec fn Request.is_recorded(self, tenants: [Key], before: Plan, after: Plan) -> Bool {
  after.follows(before)
    and before.keys.is_prefix_of(after.keys)
    and after.keys.size == before.keys.size + tenants.size * (1 + @doors)
    and (every key in after.keys[before.keys.size..] { key.is_reserved })
    and (every tenant in tenants {
      @is_met_by(tenant) and after.keys.has(tenant) and not before.keys.has(tenant)
    })
    and (every tenant in tenants { tenant.reserved_doors(after.keys) == @doors })
    and every i in 0..tenants.size {
      every j in 0..i { tenants[i].cuts != tenants[j].cuts }
    }
}

// Reserves every tenant's keys, or changes nothing. Returns the tenants' masters.
pub fn reserve(edit plan: Plan, request: Request) -> List<Key> {
  claim if fails { plan == old plan }
  claim if succeeds {
    result.size == request.tenants and request.is_recorded(result, old plan, plan)
  }

  var trial = copy plan
  tenants = place_tenants(edit trial, request)
  if tenants.size == request.tenants {
    plan = trial
    return tenants
  }

  // Whatever a tenant's key could be, it could also be a door key directly under the floor.
  room = request.floors.sum(floor => candidates.for_door(plan, floor).count())
  is_impossible = room / (request.doors + 1) < request.tenants
  fail TooFewBranches { found: tenants.size, wanted: request.tenants, is_impossible }
}

// The positions for a tenant to share in a floor's smallest branches, whose doors differ only in
// the last of the floor's own. A tenant is never given a whole floor this way.
fn smallest_layout(floor: Key) -> List<Size>? {
  open = List.filled_by(floor.shares.size, at => Size(at)).filter(at => not floor.shares[at])
  if open.size < 2 { return none }
  copy open[..open.size - 1]
}

// A floor, and the search for its branches of one size.
type Floor { master: Key, positions: List<Size>, search: candidates.Candidates }

fn Floor.new(plan: Plan, master: Key, positions: [Size]) -> Floor {
  claim result.master == master and result.positions == positions

  Floor { master, positions, search: candidates.for_master(plan, master, positions) }
}

spec fn Floor.is_from(self, request: Request) -> Bool {
  request.floors.has(@master) and (request.positions is none or request.positions == @positions)
}

// The same floor with branches of the next size up, unless the request has fixed their size.
fn Floor.enlarged(self, plan: Plan, request: Request) -> Floor? {
  claim if result is some(floor) and @is_from(request) { floor.is_from(request) }

  if request.positions is not none or @positions.size <= 1 { return none }
  Floor(plan, @master, @positions[..@positions.size - 1])
}

// The floors take turns. Each gives out its small branches first, because they leave the most room
// for later, and drops out when it has none left of any size. Returns the tenants that were placed.
fn place_tenants(edit plan: Plan, request: Request) -> List<Key> {
  claim request.is_recorded(result, old plan, plan)

  var turns = Deque<Floor>()
  for master in request.floors {
    positions = request.positions else smallest_layout(master) else continue
    turns.push_back(Floor(plan, master, positions))
  }

  var tenants = List<Key>(), namer = Namer(plan)
  while tenants.size < request.tenants {
    invariant every floor in turns { floor.is_from(request) }
    invariant request.is_recorded(tenants, old plan, plan)

    var floor = turns.pop_front() else break
    (found, doors) = floor.find_branch(plan, request) else {
      if floor.enlarged(plan, request) is some(larger) { turns.push_front(larger) }
      continue
    }

    turns.push_back(floor)

    tenant = Key { ..found, name: namer.tenant(request.name) }
    first_new = plan.keys.size
    add_branch(edit plan, edit namer, tenant, doors)
    for key in plan.keys[first_new..] {
      for at in 0..turns.size { turns[at].search.avoid(key) }
    }

    tenants.push(tenant)
  }

  tenants
}

// Reserves a tenant's master and its doors. No other master gains or loses a door by that.
fn add_branch(edit plan: Plan, edit namer: Namer, tenant: Key, doors: [Cuts]) {
  proved require tenant.is_reserved and tenant.kind == :tenant
  claim plan.follows(old plan) and ((old plan).keys + [tenant]).is_prefix_of(plan.keys)
  claim plan.keys.size == (old plan).keys.size + 1 + doors.size
  claim every key in plan.keys[(old plan).keys.size + 1..] {
    key.is_reserved and key.is_door_of(tenant)
  }

  claim tenant.reserved_doors(plan.keys) == doors.size
  claim every known in (old plan).keys {
    known.cuts != tenant.cuts
      and known.reserved_doors(plan.keys) == known.reserved_doors((old plan).keys)
  }

  plan.add_found(tenant)
  for done, cuts in doors {
    invariant tenant.reserved_doors(plan.keys) == done

    plan.add_found(Key(namer.door(tenant.name), :door, cuts, tenant, is_reserved: true))
  }
}

// A long key has too many branches to try them all. After this many in a row have been too small,
// the rest of that size are taken to be the same.
const patience = 200

// Returns a tenant's master, and the cuts of its doors.
fn Floor.find_branch(edit self, plan: Plan, request: Request) -> (Key, List<Cuts>)? {
  proved require @is_from(request)
  claim @is_from(request)
  claim if result is some((tenant, doors)) {
    request.is_met_by(tenant) and doors.size == request.doors
  }

  for _ in 0..patience {
    tenant = Key(request.name, :tenant, try @search.next(), @master, @positions, is_reserved: true)
    doors = candidates.more_doors(plan, tenant, [], request.doors)
    if doors.size == request.doors { return (tenant, doors) }
    @search.avoid_branch(tenant)
  }

  none
}
