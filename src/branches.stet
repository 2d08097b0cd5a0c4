// The search for a tenant's branch, among those of one layout on one floor.
import ./candidates { Candidates }
import ./cutting { Cuts }
import ./fitting { Fitter }
import ./keys { Key }
import ./layouts { Layout }
import ./plan { Plan }

// A long key has too many branches to try them all. After this many in a row have been too small,
// the rest of that layout are taken to be the same.
const patience = 10_000

// A tenant's master, which has yet to get a name of its own, and the cuts of its doors.
pub data NewBranch { master: Key, doors: List<Cuts> }

pub type BranchSearch { pub readonly floor: Key, pub readonly layout: Layout, masters: Candidates }

pub fn BranchSearch.new(plan: Plan, floor: Key, layout: Layout) -> BranchSearch {
  claim result.floor == floor and result.layout == layout

  BranchSearch { floor, layout, masters: candidates.for_master(plan, floor, layout) }
}

// Returns the next branch that holds this many doors.
pub fn BranchSearch.next(edit self, plan: Plan, door_count: Size) -> NewBranch? {
  claim @floor == old @floor and @layout == old @layout
  claim if result is some(branch) {
    branch.master.kind == :tenant
      and branch.master.is_reserved
      and branch.master.masters == @floor.masters + [@floor.cuts]
      and (every at, is_shared in branch.master.shares { is_shared or not @layout.has(at) })
      and branch.doors.size == door_count
  }

  var fitter = Fitter(plan, door_count)
  for _ in 0..patience {
    cuts = try @masters.next()
    master = Key(@floor.name, :tenant, cuts, @floor, @layout, is_reserved: true)
    if door_count > candidates.most_doors(plan.rules, master) { return none }

    if fitter.doors_for(master) is some(doors) { return NewBranch { master, doors } }
    @masters.avoid_branch(master)
  }

  none
}

// Tells the search of a key that has joined the plan since it began.
pub fn BranchSearch.avoid(edit self, key: Key) {
  claim @floor == old @floor and @layout == old @layout

  @masters.avoid(key)
}
