// A plan's rules, turned round for the searches: the depths that a new key may have, and the zones
// of cuts that another key rules out. The plan's own check uses none of this, so it can catch a
// slip here.
import ./cutting { Cuts, Depth, Rules }
import ./keys { Key }
import ./space { Depths, Excluder, any_depth, between, only, within }

// The depths that one pin stack of this key's lock accepts.
pub fn accepted_by(key: Key, at: Size) -> Depths {
  var depths = only(key.cuts[at])
  for master in key.masters { depths |= only(master[at]) }
  depths
}

pub fn in_range(rules: Rules) -> Depths { between(rules.shallowest, rules.deepest) }

// The depths that a key in this master's branch may have, for each position.
pub fn allowed_in_branch(rules: Rules, master: Key) -> List<Depths> {
  List.filled_by(rules.cut_count, at => {
    if master.shares[at] { only(master.cuts[at]) } else { in_range(rules) }
  })
}

// The depths that can be cut in one position, beside those of these cuts that stay as they are.
pub fn cuttable(rules: Rules, cuts: [Depth], at: Size, stays: fn(Size) -> Bool) -> Depths {
  var depths = in_range(rules)
  if at > 0 and stays(at - 1) { depths &= within(rules.max_step, cuts[at - 1]) }
  if at + 1 < cuts.size and stays(at + 1) { depths &= within(rules.max_step, cuts[at + 1]) }
  depths
}

// How many of these positions count toward the minimum difference between two rows.
pub fn differing_cuts(rules: Rules, a: [Depth], b: [Depth], positions: [Size]) -> Size {
  positions.count(at => (a[at] - b[at]).abs() >= rules.min_gap)
}

// Rules out the rows that are too close to these cuts.
pub fn avoid_resembling<T: Excluder>(edit rows: T, rules: Rules, cuts: [Depth]) {
  avoid_resembling_in(edit rows, rules, cuts, 0, _ => true)
}

// Rules out the rows that are too close to these cuts in the positions that are compared, given
// that `differing` of the others differ.
pub fn avoid_resembling_in<T: Excluder>(
  edit rows: T,
  rules: Rules,
  cuts: [Depth],
  differing: Size,
  is_compared: fn(Size) -> Bool,
) {
  if differing >= rules.min_differing { return }
  rows.exclude(rules.min_differing - differing - 1, at => {
    if is_compared(at) { within(rules.min_gap - 1, cuts[at]) } else { any_depth }
  })
}

// Rules out the rows that would open this key's lock.
pub fn avoid_opening<T: Excluder>(edit rows: T, key: Key) {
  rows.exclude(0, at => accepted_by(key, at))
}

// Rules out the rows whose branch would overlap this key's, if they shared these positions.
pub fn avoid_branch<T: Excluder>(edit rows: T, shares: [Bool], key: Key) {
  rows.exclude(0, at => if shares[at] and key.shares[at] { only(key.cuts[at]) } else { any_depth })
}

// What's known of one more key directly below a master, before it has cuts.
pub data NewKey {
  rules: Rules,
  chain: List<Cuts>,     // its masters
  pinned: List<Depths>,  // their cuts, which its lock will accept
  shares: List<Bool>,    // what it will share with its own branch
}

// `master` needn't be in the plan yet.
pub fn NewKey.new(rules: Rules, master: Key, take shares: List<Bool>) -> NewKey {
  pinned = List.filled_by(rules.cut_count, at => accepted_by(master, at))
  NewKey { rules, chain: master.chain(), pinned, shares }
}

pub fn NewKey.door(rules: Rules, master: Key) -> NewKey {
  NewKey(rules, master, List.filled(rules.cut_count, true))
}

// A master's place in a chain is the number of masters above it, so the rest needn't be compared.
fn NewKey.is_below(self, key: Key) -> Bool {
  key.masters.size < @chain.size and @chain[key.masters.size] == key.cuts
}

// Rules out whatever would conflict with this key.
pub fn NewKey.avoid<T: Excluder>(self, edit rows: T, key: Key) {
  avoid_resembling(edit rows, @rules, key.cuts)
  avoid_opening(edit rows, key)
  if not @is_below(key) {
    @avoid_being_opened_by(edit rows, key.cuts)
    avoid_branch(edit rows, @shares, key)
  }
}

pub fn NewKey.avoid_retired<T: Excluder>(self, edit rows: T, cuts: [Depth]) {
  avoid_resembling(edit rows, @rules, cuts)
  @avoid_being_opened_by(edit rows, cuts)
}

// The new lock opens for `cuts` if the new key supplies every one of them that its masters don't.
fn NewKey.avoid_being_opened_by<T: Excluder>(self, edit rows: T, cuts: [Depth]) {
  rows.exclude(0, at => if (@pinned[at] & only(cuts[at])) != 0 {
    any_depth
  } else {
    only(cuts[at])
  })
}
