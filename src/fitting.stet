// Fits doors into one would-be tenant's branch after another. They're the doors that
// `candidates.more_doors` would find, but that reads the whole plan for each branch, and a search
// may try thousands.
import ./candidates
import ./cutting { Cuts, Depth, Rules }
import ./keys { Key }
import ./neighbors { Neighbors }
import ./plan { Plan }
import ./space { Depths, Exclusions }
import ./zones { NewKey, accepted_by }

// All that decides which free cuts a branch's doors get. Most branches of a layout have one of a
// few shapes, and filling a large one is slow.
data Shape { exclusions: Exclusions, free: List<FreePosition> }
data FreePosition { cuttable: Depths, pinned: Depths }

// Forgetting shapes only costs time.
const max_shapes = 256

// Each shared cut of a branch narrows down its neighbors. Branches come in order, so most begin
// with the same cuts as the one before, and only the last few have to be gone through again.
pub type Fitter {
  plan: read Plan,
  pub readonly count: Size,        // how many doors each tenant needs
  path: List<(Size, Depth)> = [],  // the last branch's shared positions, with its cuts there
  neighbors: List<Neighbors>,      // going by none of the path, then its first step, and so on
  too_small: Set<Shape> = Set(),
}

pub fn Fitter.new(plan: Plan, count: Size) -> Fitter {
  Fitter { plan, neighbors: [Neighbors.everyone(plan)], count }
}

// Returns none if the branch is too small. The tenants have to come from one `for_master` search,
// so they share the same positions, and their branches are clear of everyone else's.
pub fn Fitter.doors_for(edit self, tenant: Key) -> List<Cuts>? {
  claim if result is some(doors) { doors.size == @count }

  @move_to(tenant)
  var search = candidates.for_door_among(@plan, tenant, @neighbors[@path.size])
  shape = Shape { exclusions: search.exclusions(), free: free_positions(@plan.rules, tenant) }
  if @too_small.has(shape) { return none }

  doors = search.add_doors(tenant, [], @count)
  if doors.size == @count { return doors }

  if @too_small.size == max_shapes { @too_small.clear() }
  _ = @too_small.add(shape)
  none
}

fn free_positions(rules: Rules, tenant: Key) -> List<FreePosition> {
  tenant.positions_where(is_shared: false).map(at => {
    cuttable = zones.cuttable(rules, tenant.cuts, at, beside => tenant.shares[beside])
    FreePosition { cuttable, pinned: accepted_by(tenant, at) }
  })
}

fn Fitter.move_to(edit self, tenant: Key) {
  kept = @path.find_where(((at, depth)) => tenant.cuts[at] != depth) else @path.size
  @path.truncate(kept)
  @neighbors.truncate(kept + 1)

  shared = tenant.positions_where(is_shared: true)
  door = NewKey.door(@plan.rules, tenant)
  for step in kept..shared.size {
    @path.push((shared[step], tenant.cuts[shared[step]]))
    @neighbors.push(@neighbors[step].near(@plan, door, tenant.cuts, shared[..step + 1]))
  }
}
