// The nearest cuts that a lost master could be given where it stands in the plan.
//
// Every key and lock of the new branch follows from the master's row of cuts. So, as for a
// candidate, each rule is turned round into the zones of rows that would break it.
import ./candidates { accepted_by }
import ./cutting { Cuts, Depth, Rules }
import ./keys { Key }
import ./plan { Plan }
import ./space { Depths, Space, any_depth, between, only, within }

// Changes only the master's own key, in positions that it doesn't share.
pub fn alone(plan: Plan, master: Key) -> Cuts? {
  rules = plan.rules
  allowed = List.filled_by(rules.cut_count, at => {
    if master.shares[at] { only(master.cuts[at]) } else { between(rules.shallowest, rules.deepest) }
  })

  Search(plan, master, plan.retired + [master.cuts]).nearest(allowed)
}

// The rows that miss `depths` in at most `radius` positions.
data Zone { radius: Size, depths: List<Depths> }

// A lock of the branch, and what it will accept besides the master's new cuts.
data Lock { key: Key, pins: List<Depths> }

// A set of positions, with a bit for each. A plan with 63 cuts would have too many keys to count.
type Positions = u64

type Search {
  rules: Rules,
  master: Key,
  locks: List<Lock>,
  zones: Set<Zone> = Set(),  // Many pairs of keys give the same one.
}

fn Lock.new(master: Key, key: Key) -> Lock {
  pins = List.filled_by(key.cuts.size, at => {
    var depths: Depths = 0
    for cuts in key.chain() {
      is_kept = master.masters.has(cuts) or (cuts != master.cuts and not master.shares[at])
      if is_kept { depths |= only(cuts[at]) }
    }

    depths
  })

  Lock { key, pins }
}

// `retired` includes the keys that this rekey will retire.
fn Search.new(plan: Plan, master: Key, retired: [Cuts]) -> Search {
  locks = plan.keys.filter(key => master.heads(key)).map(key => Lock(master, key))
  var search = Search { rules: plan.rules, master, locks }
  for cuts in retired { search.avoid_stranger(cuts) }
  for key in plan.keys {
    if master.is_above(key) {
      search.avoid_below(key)
    } else if key.cuts != master.cuts {
      search.avoid_outside(key)
    }
  }

  search
}

fn Search.exclude(edit self, radius: Size, depths_at: fn(Size) -> Depths) {
  _ = @zones.add(Zone { radius, depths: List.filled_by(@rules.cut_count, at => depths_at(at)) })
}

fn Search.nearest(self, allowed: List<Depths>) -> Cuts? {
  var space = Space(allowed, @rules.max_step)
  for zone in @zones { space.exclude(zone.radius, at => zone.depths[at]) }
  space.nearest(@master.cuts)
}

// A key that has no business in the branch mustn't resemble the master, or open a lock there.
fn Search.avoid_stranger(edit self, cuts: [Depth]) {
  @avoid_resembling(cuts)
  @avoid_being_opened_by(cuts.map(depth => only(depth)), _ => false)
}

fn Search.avoid_outside(edit self, key: Key) {
  @exclude(0, at => accepted_by(key, at))
  if key.is_above(@master) { @avoid_resembling(key.cuts) } else { @avoid_stranger(key.cuts) }
}

// A key below has the master's cuts in the shared positions, whatever those are.
fn Search.avoid_below(edit self, key: Key) {
  shares = copy @master.shares
  gap = @rules.min_gap
  @exclude(@rules.min_differing - 1, at => {
    if shares[at] { any_depth } else { within(gap - 1, key.cuts[at]) }
  })

  cuts = List.filled_by(shares.size, at => if shares[at] { any_depth } else { only(key.cuts[at]) })
  @avoid_being_opened_by(cuts, owner => key.heads(owner))
}

fn Search.avoid_resembling(edit self, cuts: [Depth]) {
  gap = @rules.min_gap
  @exclude(@rules.min_differing - 1, at => within(gap - 1, cuts[at]))
}

// A lock opens for `cuts` if the master supplies every one of them that its other pins don't. A
// lock that lacks all that another does, and more, adds nothing.
fn Search.avoid_being_opened_by(edit self, cuts: [Depths], may_open: fn(Key) -> Bool) {
  var least_lacks = List<Positions>()
  for lock in @locks {
    var lacks: Positions = 0
    for at, pins in lock.pins {
      if (pins & cuts[at]) == 0 { lacks |= u64(1) << at }
    }

    if least_lacks.any(other => (other & ~lacks) == 0) or may_open(lock.key) { continue }
    least_lacks.retain(other => (lacks & ~other) != 0)
    least_lacks.push(lacks)
  }

  for lacks in least_lacks {
    @exclude(0, at => if ((lacks >> at) & 1) == 1 { cuts[at] } else { any_depth })
  }
}
