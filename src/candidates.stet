// The cuts that one more key could have, directly below a master. Each rule of a plan is turned
// round here into a zone of cuts that it rules out.
import ./cutting { Cuts, Depth, Rules }
import ./keys { Key }
import ./plan { Plan }
import ./space { Depths, Exclusions, Space, any_depth, only }
import ./zones { accepted_by }

pub type Candidates {
  rules: Rules,
  chain: List<Cuts>,     // the new key's masters
  pinned: List<Depths>,  // their cuts, which its lock will accept
  shares: List<Bool>,    // what the new key will share with its own branch
  space: Space,
  passes: Deque<List<Depths>> = Deque(),  // where to look next, once `space` has no more
}

// Avoids no key but `master`, which needn't be in the plan yet.
fn Candidates.new(rules: Rules, master: Key, shares: [Bool]) -> Candidates {
  var candidates = Candidates {
    rules,
    chain: master.chain(),
    pinned: List.filled_by(rules.cut_count, at => accepted_by(master, at)),
    shares,
    space: Space(zones.allowed_in_branch(rules, master), rules.max_step),
  }

  candidates.avoid(master)
  candidates
}

pub fn for_door(plan: Plan, master: Key) -> Candidates {
  var candidates = for_door_alone(plan.rules, master)
  candidates.avoid_all(plan)
  candidates
}

// The caller has yet to avoid the plan's keys, even the masters above this one.
pub fn for_door_alone(rules: Rules, master: Key) -> Candidates {
  var candidates = Candidates(rules, master, List.filled(master.cuts.size, true))

  // A key with a master's cut in a free position would open every door that matches it in the
  // others, so it uses up many candidates. Such keys come last.
  candidates.search([candidates.unpinned(master)])
  candidates
}

// Adds to these new doors of a master until there are `count`, or no more fit.
pub fn more_doors(plan: Plan, master: Key, take doors: List<Cuts>, count: Size) -> List<Cuts> {
  claim result.size <= max(count, (old doors).size)

  var search = for_door(plan, master)
  for cuts in doors { search.avoid(Key(master.name, :door, cuts, master)) }
  search.add_doors(master, doors, count)
}

// Adds to these doors, which the search has to avoid already.
pub fn Candidates.add_doors(
  edit self,
  master: Key,
  take doors: List<Cuts>,
  count: Size,
) -> List<Cuts> {
  claim result.size <= max(count, (old doors).size)

  while doors.size < count {
    cuts = @next() else break
    @avoid(Key(master.name, :door, cuts, master))
    doors.push(cuts)
  }

  doors
}

// No branch that shares the same positions as `master` could hold more doors, in any plan.
//
// Cuts that differ enough lie in different bands of `min_gap` depths. So the branch's keys, its
// master too, would all still have different bands without `min_differing - 1` of their free cuts.
pub fn most_doors(rules: Rules, master: Key) -> Int {
  bands = (rules.deepest - rules.shallowest) / rules.min_gap + 1
  free = master.shares.count(is_shared => not is_shared)
  bands.pow(max(free - (rules.min_differing - 1), 0)) - 1
}

// For a new master that will share these positions. Its branch has to hold nobody else's key.
pub fn for_master(plan: Plan, parent: Key, positions: [Size]) -> Candidates {
  shares = List.filled_by(parent.cuts.size, at => parent.shares[at] or positions.has(at))
  var candidates = Candidates(plan.rules, parent, shares)
  candidates.avoid_all(plan)

  // It's best to keep the parent's cuts in the doors' own positions, since any other cut there is
  // one more pin in every lock, and one less depth for the doors.
  unpinned = candidates.unpinned(parent)
  like_parent =
    List.filled_by(shares.size, at => if shares[at] { unpinned[at] } else { only(parent.cuts[at]) })
  candidates.search([like_parent, unpinned])
  candidates
}

// The depths that no master has, in the positions that `master` leaves free.
fn Candidates.unpinned(self, master: Key) -> List<Depths> {
  List.filled_by(@pinned.size, at => if master.shares[at] { any_depth } else { ~@pinned[at] })
}

// Has `next` look among each of these in turn, and then everywhere.
fn Candidates.search(edit self, preferred: [List<Depths>]) {
  @space.restart(preferred[0])
  for wanted in preferred[1..] { @passes.push_back(wanted) }
  @passes.push_back(List.filled(@pinned.size, any_depth))
}

fn Candidates.avoid_all(edit self, plan: Plan) {
  for key in plan.keys { @avoid(key) }
  for cuts in plan.retired { @avoid_retired(cuts) }
}

// Rules out whatever would conflict with this key. fitting.stet has to know of each kind of zone,
// since it leaves out the keys whose zones all miss a branch.
pub fn Candidates.avoid(edit self, key: Key) {
  zones.avoid_resembling(edit @space, @rules, key.cuts)
  zones.avoid_opening(edit @space, key)
  if not @chain.has(key.cuts) {
    @avoid_being_opened_by(key.cuts)
    @avoid_branch(key)
  }
}

pub fn Candidates.avoid_retired(edit self, cuts: [Depth]) {
  zones.avoid_resembling(edit @space, @rules, cuts)
  @avoid_being_opened_by(cuts)
}

// The new lock opens for `cuts` if the new key supplies every one of them that its masters don't.
fn Candidates.avoid_being_opened_by(edit self, cuts: [Depth]) {
  @space.exclude(0, at => if (@pinned[at] & only(cuts[at])) != 0 {
    any_depth
  } else {
    only(cuts[at])
  })
}

pub fn Candidates.avoid_branch(edit self, key: Key) {
  zones.avoid_branch(edit @space, @shares, key)
}

pub fn Candidates.exclusions(self) -> Exclusions { @space.exclusions() }

pub fn Candidates.count(self) -> Int { @space.count() }

// Returns a candidate. It may come up again, unless the caller avoids it.
pub fn Candidates.next(edit self) -> Cuts? {
  loop {
    if @space.next() is some(cuts) { return cuts }
    @space.restart(try @passes.pop_front())
  }
}
