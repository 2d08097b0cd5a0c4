// Fits doors into one would-be tenant's branch after another. They're the doors that
// `candidates.more_doors` would find, but that reads the whole plan for each branch, and a search
// may try thousands.
import ./candidates
import ./cutting { Cuts, Depth, Rules }
import ./keys { Key }
import ./plan { Plan }
import ./space { Depths, Exclusions, only }
import ./zones { accepted_by }

// The keys that may rule out a door in a branch, by their places in the plan's lists.
data Neighbors { keys: List<Size>, retired: List<Size> }

// All that decides which free cuts a branch's doors get. Most branches of a layout have one of a
// few shapes, and filling a large one is slow.
data Shape { exclusions: Exclusions, free: List<FreePosition> }
data FreePosition { cuttable: Depths, pinned: Depths }

// Forgetting shapes only costs time.
const max_shapes = 256

// Each shared cut of a branch narrows down its neighbors. Branches come in order, so most begin
// with the same cuts as the one before, and only the last few have to be gone through again.
pub type Fitter {
  plan: read Plan,
  pub readonly count: Size,        // how many doors each tenant needs
  path: List<(Size, Depth)> = [],  // the last branch's shared positions, with its cuts there
  neighbors: List<Neighbors>,      // going by none of the path, then its first step, and so on
  too_small: Set<Shape> = Set(),
}

pub fn Fitter.new(plan: Plan, count: Size) -> Fitter {
  everyone = Neighbors {
    keys: List.filled_by(plan.keys.size, at => Size(at)),
    retired: List.filled_by(plan.retired.size, at => Size(at)),
  }

  Fitter { plan, neighbors: [everyone], count }
}

// Returns none if the branch is too small. The tenants have to come from one `for_master` search,
// so they share the same positions, and their branches are clear of everyone else's.
pub fn Fitter.doors_for(edit self, tenant: Key) -> List<Cuts>? {
  claim if result is some(doors) { doors.size == @count }

  @move_to(tenant)
  neighbors = @neighbors[@path.size]
  var search = candidates.for_door_alone(@plan.rules, tenant)
  for at in neighbors.keys { search.avoid(@plan.keys[at]) }
  for at in neighbors.retired { search.avoid_retired(@plan.retired[at]) }

  shape = Shape { exclusions: search.exclusions(), free: free_positions(@plan.rules, tenant) }
  if @too_small.has(shape) { return none }

  doors = search.add_doors(tenant, [], @count)
  if doors.size == @count { return doors }

  if @too_small.size == max_shapes { @too_small.clear() }
  _ = @too_small.add(shape)
  none
}

fn free_positions(rules: Rules, tenant: Key) -> List<FreePosition> {
  tenant.positions_where(is_shared: false).map(at => {
    cuttable = zones.cuttable(rules, tenant.cuts, at, beside => tenant.shares[beside])
    FreePosition { cuttable, pinned: accepted_by(tenant, at) }
  })
}

fn Fitter.move_to(edit self, tenant: Key) {
  kept = @path.find_where(((at, depth)) => tenant.cuts[at] != depth) else @path.size
  @path.truncate(kept)
  @neighbors.truncate(kept + 1)

  shared = tenant.positions_where(is_shared: true)
  for step in kept..shared.size {
    @path.push((shared[step], tenant.cuts[shared[step]]))
    @neighbors.push(@neighbors[step].near(@plan, tenant, shared[..step + 1]))
  }
}

// Those that are still the tenant's neighbors, going by these of its shared positions.
fn Neighbors.near(self, plan: Plan, tenant: Key, positions: [Size]) -> Neighbors {
  Neighbors {
    keys: @keys.filter(at => {
      key = plan.keys[at]
      may_clash(plan.rules, key.cuts, tenant, positions) or may_open(tenant.cuts, key, positions)
    }),
    retired: @retired.filter(at => may_clash(plan.rules, plan.retired[at], tenant, positions)),
  }
}

// Whether these cuts may be too close to one of the tenant's doors, or open it.
fn may_clash(rules: Rules, cuts: [Depth], tenant: Key, positions: [Size]) -> Bool {
  zones.differing_cuts(rules, cuts, tenant.cuts, positions) < rules.min_differing
    or may_open(cuts, tenant, positions)
}

fn may_open(cuts: [Depth], lock: Key, positions: [Size]) -> Bool {
  positions.all(at => (accepted_by(lock, at) & only(cuts[at])) != 0)
}
