// The nearest cuts that a lost master could be given where it stands in the plan.
//
// Every key and lock of the new branch follows from the master's row of cuts. So, as for a
// candidate, each rule is turned round into the zones of rows that would break it.
import ./cutting { Cuts, Depth, Rules }
import ./keys { Key }
import ./plan { Plan }
import ./space { Depths, Excluder, Space, any_depth, only }
import ./zones { accepted_by }

// Changes only the master's own key, in positions that it doesn't share.
pub fn alone(plan: Plan, master: Key) -> Cuts? {
  allowed = zones.allowed_in_branch(plan.rules, master)
  Search(plan, master, plan.retired + [master.cuts]).nearest(allowed)
}

// Changes at least one shared cut, which every key below the master then takes too.
pub fn shifted(plan: Plan, master: Key) -> Cuts? {
  below = plan.keys.filter(key => master.is_above(key))
  retired = plan.retired + plan.issued_in_branch(master).map(key => key.cuts)

  var search = Search(plan, master, retired)
  search.avoid_branch(master)
  for cuts in retired { search.keep_apart(below, cuts) }
  for key in plan.keys.filter(key => not master.heads(key)) {
    search.keep_apart(below, key.cuts)
    search.keep_from_opening(below, key)
    if not key.is_above(master) { search.avoid_branch(key) }
  }

  parent = plan.master_of(master)
  search.nearest(List.filled_by(master.cuts.size, at => {
    if parent?.shares[at] == true { return only(master.cuts[at]) }
    cuttable_at(plan.rules, master, below, at)
  }))
}

// The depths that every key with the master's cut in this position could be cut to there.
fn cuttable_at(rules: Rules, master: Key, below: [Key], at: Size) -> Depths {
  var depths = zones.in_range(rules)
  if not master.shares[at] { return depths }
  for key in below {
    depths &= zones.cuttable(rules, key.cuts, at, beside => not master.shares[beside])
  }

  depths
}

// The rows that miss `depths` in at most `radius` positions.
data Zone { radius: Size, depths: List<Depths> }

// Many pairs of keys give the same zone, so they're gathered here before a space is told of them.
type DistinctZones { cut_count: Size, all: Set<Zone> = Set() }

DistinctZones is Excluder {
  fn exclude(edit self, radius: Size, depths_at: fn(Size) -> Depths) {
    _ = @all.add(Zone { radius, depths: List.filled_by(@cut_count, at => depths_at(at)) })
  }
}

// A lock of the branch, and what it will accept besides the master's new cuts.
data Lock { key: Key, pins: List<Depths> }

// A set of positions, with a bit for each. A plan with 63 cuts would have too many keys to count.
type Positions = u64

type Search { rules: Rules, master: Key, locks: List<Lock>, ruled_out: DistinctZones }

fn Lock.new(master: Key, key: Key) -> Lock {
  pins = List.filled_by(key.cuts.size, at => {
    var depths: Depths = 0
    for cuts in key.chain() {
      is_kept = master.masters.has(cuts) or (cuts != master.cuts and not master.shares[at])
      if is_kept { depths |= only(cuts[at]) }
    }

    depths
  })

  Lock { key, pins }
}

// `retired` includes the keys that this rekey will retire.
fn Search.new(plan: Plan, master: Key, retired: [Cuts]) -> Search {
  locks = plan.keys.filter(key => master.heads(key)).map(key => Lock(master, key))
  ruled_out = DistinctZones { cut_count: plan.rules.cut_count }
  var search = Search { rules: plan.rules, master, locks, ruled_out }
  for cuts in retired { search.avoid_stranger(cuts) }
  for key in plan.keys {
    if master.is_above(key) {
      search.avoid_below(key)
    } else if key.cuts != master.cuts {
      search.avoid_outside(key)
    }
  }

  search
}

fn Search.nearest(self, allowed: List<Depths>) -> Cuts? {
  var space = Space(allowed, @rules.max_step)
  for zone in @ruled_out.all { space.exclude(zone.radius, at => zone.depths[at]) }
  space.nearest(@master.cuts)
}

// A key that has no business in the branch mustn't resemble the master, or open a lock there.
fn Search.avoid_stranger(edit self, cuts: [Depth]) {
  zones.avoid_resembling(edit @ruled_out, @rules, cuts)
  @avoid_being_opened_by(cuts.map(depth => only(depth)), _ => false)
}

fn Search.avoid_outside(edit self, key: Key) {
  zones.avoid_opening(edit @ruled_out, key)
  if key.is_above(@master) {
    zones.avoid_resembling(edit @ruled_out, @rules, key.cuts)
  } else {
    @avoid_stranger(key.cuts)
  }
}

// A key below has the master's cuts in the shared positions, whatever those are.
fn Search.avoid_below(edit self, key: Key) {
  zones.avoid_resembling_in(edit @ruled_out, @rules, key.cuts, 0, at => not @master.shares[at])

  cuts = List.filled_by(key.cuts.size, at => {
    if @master.shares[at] { any_depth } else { only(key.cuts[at]) }
  })

  @avoid_being_opened_by(cuts, owner => key.heads(owner))
}

// A lock opens for `cuts` if the master supplies every one of them that its other pins don't. A
// lock that lacks all that another does, and more, adds nothing.
fn Search.avoid_being_opened_by(edit self, cuts: [Depths], may_open: fn(Key) -> Bool) {
  var least_lacks = List<Positions>()
  for lock in @locks {
    var lacks: Positions = 0
    for at, pins in lock.pins {
      if (pins & cuts[at]) == 0 { lacks |= u64(1) << at }
    }

    if least_lacks.any(other => (other & ~lacks) == 0) or may_open(lock.key) { continue }
    least_lacks.retain(other => (lacks & ~other) != 0)
    least_lacks.push(lacks)
  }

  for lacks in least_lacks {
    @ruled_out.exclude(0, at => if ((lacks >> at) & 1) == 1 { cuts[at] } else { any_depth })
  }
}

fn Search.avoid_branch(edit self, key: Key) {
  zones.avoid_branch(edit @ruled_out, @master.shares, key)
}

// The shared cuts have to make up whatever difference from `cuts` the keys below lack in their own.
fn Search.keep_apart(edit self, below: [Key], cuts: [Depth]) {
  own = @master.positions_where(is_shared: false)
  var fewest: Size = @rules.min_differing
  for key in below {
    fewest = min(fewest, zones.differing_cuts(@rules, key.cuts, cuts, own))
  }

  zones.avoid_resembling_in(edit @ruled_out, @rules, cuts, fewest, at => @master.shares[at])
}

// If an outside lock accepts the own cuts of a key below, it mustn't accept the shared ones.
fn Search.keep_from_opening(edit self, below: [Key], owner: Key) {
  pins = List.filled_by(owner.cuts.size, at => {
    if @master.shares[at] { any_depth } else { accepted_by(owner, at) }
  })

  if below.any(key => every at, depth in key.cuts { (pins[at] & only(depth)) != 0 }) {
    @ruled_out.exclude(0, at => if @master.shares[at] { accepted_by(owner, at) } else { any_depth })
  }
}
