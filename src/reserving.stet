// Sets aside a branch for each future tenant. The tenant's keys are chosen now and kept in the
// plan, since keys that are issued later next door could otherwise use up the branch's room.
import ./candidates
import ./cutting { Cuts }
import ./keys { Key, Name }
import ./naming { Namer }
import ./plan { Plan }

pub type TenantCount = Int where it >= 1

pub data Request {
  floors: List<Key>,  // the masters to spread the tenants over, each listed once
  tenants: TenantCount,
  doors: Size,             // for each tenant, besides its master
  positions: List<Size>?,  // what a tenant's master shares, or none to leave that to the search
  name: Name,
}

pub data TooFewBranches {
  found: Size,
  wanted: TenantCount,
  is_impossible: Bool,  // whether there aren't even enough candidates
}

// Reserves every tenant's keys, or changes nothing. Returns the tenants' masters.
pub fn reserve(edit plan: Plan, request: Request) -> List<Key> {
  claim if fails { plan == old plan }

  // Small branches are tried first, because they leave the most room for later.
  var most_found = 0
  for free in 1..=if request.positions is none { max(plan.rules.cut_count - 1, 1) } else { 1 } {
    var trial = copy plan
    tenants = place_tenants(edit trial, request, free)
    if tenants.size == request.tenants {
      plan = trial
      return tenants
    }

    most_found = max(most_found, tenants.size)
  }

  // Whatever a tenant's key could be, it could also be a door key directly under the floor.
  room = request.floors.sum(floor => candidates.for_door(plan, floor).count())
  is_impossible = room / (request.doors + 1) < request.tenants
  fail TooFewBranches { found: most_found, wanted: request.tenants, is_impossible }
}

// The positions for a tenant to share, so that its doors differ only in the last `free` of the
// floor's own. A tenant is never given a whole floor this way.
fn positions_leaving(free: Size, floor: Key) -> List<Size>? {
  open = List.filled_by(floor.shares.size, at => Size(at)).filter(at => not floor.shares[at])
  if open.size < 2 { return none }
  copy open[..max(open.size - free, 1)]
}

type Floor { master: Key, positions: List<Size>, search: candidates.Candidates }

// The floors take turns, and one that's full drops out. Returns the tenants that it could place.
fn place_tenants(edit plan: Plan, request: Request, free: Size) -> List<Key> {
  var turns = Deque<Floor>()
  for master in request.floors {
    positions = request.positions else positions_leaving(free, master) else continue
    search = candidates.for_master(plan, master, positions)
    turns.push_back(Floor { master, positions, search })
  }

  var tenants = List<Key>(), namer = Namer(plan)
  while tenants.size < request.tenants {
    var floor = turns.pop_front() else break
    (found, doors) = floor.find_branch(plan, request) else continue
    turns.push_back(floor)

    tenant = Key { ..found, name: namer.tenant(request.name) }
    var added = List.filled(1, tenant)
    for cuts in doors {
      invariant every key in added { key.is_reserved }

      added.push(Key(namer.door(tenant.name), :door, cuts, tenant, is_reserved: true))
    }

    for key in added {
      plan.add_found(key)
      for at in 0..turns.size { turns[at].search.avoid(key) }
    }

    tenants.push(tenant)
  }

  tenants
}

// A long key has too many branches to try them all. After this many in a row have been too small,
// the rest of that size are taken to be the same.
const patience = 200

// Returns a tenant's master, and the cuts of its doors.
fn Floor.find_branch(edit self, plan: Plan, request: Request) -> (Key, List<Cuts>)? {
  claim if result is some((tenant, _)) { tenant.is_reserved }

  for _ in 0..patience {
    tenant = Key(request.name, :tenant, try @search.next(), @master, @positions, is_reserved: true)
    doors = candidates.more_doors(plan, tenant, [], request.doors)
    if doors.size == request.doors { return (tenant, doors) }
    @search.avoid_branch(tenant)
  }

  none
}
