// The cuts that one more key could have, directly below a master. They're the rows that remain once
// the zones of every other key are ruled out.
import ./cutting { Cuts, Rules }
import ./keys { Key }
import ./neighbors { Neighbors }
import ./plan { Plan }
import ./space { Depths, Exclusions, Space, any_depth, only }
import ./zones { NewKey }

pub type Candidates {
  new_key: NewKey,
  space: Space,
  passes: Deque<List<Depths>> = Deque(),  // where to look next, once `space` has no more
}

// `master` needn't be in the plan yet.
fn Candidates.new(
  plan: Plan,
  master: Key,
  take new_key: NewKey,
  neighbors: Neighbors,
) -> Candidates {
  var space = Space(zones.allowed_in_branch(plan.rules, master), plan.rules.max_step)
  new_key.avoid(edit space, master)
  for at in neighbors.keys { new_key.avoid(edit space, plan.keys[at]) }
  for at in neighbors.retired { new_key.avoid_retired(edit space, plan.retired[at]) }
  Candidates { new_key, space }
}

pub fn for_door(plan: Plan, master: Key) -> Candidates {
  for_door_among(plan, master, Neighbors.everyone(plan))
}

// The same, but quicker for a caller who knows the branch's neighbors.
pub fn for_door_among(plan: Plan, master: Key, neighbors: Neighbors) -> Candidates {
  var candidates = Candidates(plan, master, NewKey.door(plan.rules, master), neighbors)

  // A key with a master's cut in a free position would open every door that matches it in the
  // others, so it uses up many candidates. Such keys come last.
  candidates.search([candidates.unpinned(master)])
  candidates
}

// Adds to these new doors of a master until there are `count`, or no more fit.
pub fn more_doors(plan: Plan, master: Key, take doors: List<Cuts>, count: Size) -> List<Cuts> {
  claim result.size <= max(count, (old doors).size)

  var search = for_door(plan, master)
  for cuts in doors { search.avoid(Key(master.name, :door, cuts, master)) }
  search.add_doors(master, doors, count)
}

// Adds to these doors, which the search has to avoid already.
pub fn Candidates.add_doors(
  edit self,
  master: Key,
  take doors: List<Cuts>,
  count: Size,
) -> List<Cuts> {
  claim result.size <= max(count, (old doors).size)

  while doors.size < count {
    cuts = @next() else break
    @avoid(Key(master.name, :door, cuts, master))
    doors.push(cuts)
  }

  doors
}

// No branch that shares the same positions as `master` could hold more doors, in any plan.
//
// Cuts that differ enough lie in different bands of `min_gap` depths. So the branch's keys, its
// master too, would all still have different bands without `min_differing - 1` of their free cuts.
pub fn most_doors(rules: Rules, master: Key) -> Int {
  bands = (rules.deepest - rules.shallowest) / rules.min_gap + 1
  free = master.shares.count(is_shared => not is_shared)
  bands.pow(max(free - (rules.min_differing - 1), 0)) - 1
}

// For a new master that will share these positions. Its branch has to hold nobody else's key.
pub fn for_master(plan: Plan, parent: Key, positions: [Size]) -> Candidates {
  shares = List.filled_by(parent.cuts.size, at => parent.shares[at] or positions.has(at))
  new_key = NewKey(plan.rules, parent, shares)
  var candidates = Candidates(plan, parent, new_key, Neighbors.everyone(plan))

  // It's best to keep the parent's cuts in the doors' own positions, since any other cut there is
  // one more pin in every lock, and one less depth for the doors.
  unpinned = candidates.unpinned(parent)
  like_parent =
    List.filled_by(shares.size, at => if shares[at] { unpinned[at] } else { only(parent.cuts[at]) })
  candidates.search([like_parent, unpinned])
  candidates
}

// The depths that no master has, in the positions that `master` leaves free.
fn Candidates.unpinned(self, master: Key) -> List<Depths> {
  pinned = @new_key.pinned
  List.filled_by(pinned.size, at => if master.shares[at] { any_depth } else { ~pinned[at] })
}

// Has `next` look among each of these in turn, and then everywhere.
fn Candidates.search(edit self, preferred: [List<Depths>]) {
  @space.restart(preferred[0])
  for wanted in preferred[1..] { @passes.push_back(wanted) }
  @passes.push_back(List.filled(@new_key.rules.cut_count, any_depth))
}

// Rules out whatever would conflict with this key.
pub fn Candidates.avoid(edit self, key: Key) { @new_key.avoid(edit @space, key) }

pub fn Candidates.avoid_branch(edit self, key: Key) {
  zones.avoid_branch(edit @space, @new_key.shares, key)
}

pub fn Candidates.exclusions(self) -> Exclusions { @space.exclusions() }

pub fn Candidates.count(self) -> Int { @space.count() }

// Returns a candidate. It may come up again, unless the caller avoids it.
pub fn Candidates.next(edit self) -> Cuts? {
  loop {
    if @space.next() is some(cuts) { return cuts }
    @space.restart(try @passes.pop_front())
  }
}
