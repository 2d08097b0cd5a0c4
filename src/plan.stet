// A key plan that keeps all the rules. Every key gets in through `add`, whether it was read from a
// file or found by a search, so no other module has to be trusted with them.
import ./cutting { Cuts, Flaw, Rules }
import ./keys { Key, Name }

pub type Plan {
  pub readonly rules: Rules,
  pub readonly retired: List<Cuts>,
  pub readonly keys: List<Key>,
}
  claim every cuts in @retired { cuts.size == @rules.cut_count }
  // Every key can be cut, and none is retired.
  claim every key in @keys { @rules.allows(key.cuts) and not @retired.has(key.cuts) }
  // A key that's yet to be issued is also safe from the retired keys.
  claim every key in @keys {
    if key.is_reserved { is_clear_of(@rules, @retired, key) }
  }
  claim every i, a in @keys {
    every j, b in @keys {
      if i != j { respects(@rules, a, b) }
    }
  }
  // A key is at the top, or else its masters are a master of the plan and that one's masters.
  claim every key in @keys { key.masters.is_empty() or has_master_among(@keys, key) }
  // So each row of cuts that a lock is pinned for belongs to a master of the plan.
  claim every key in @keys {
    every cuts in key.masters {
      any master in @keys { master.kind != :door and master.cuts == cuts }
    }
  }

spec fn has_master_among(keys: [Key], key: Key) -> Bool {
  any master in keys {
    master.kind != :door and key.masters == master.masters + [master.cuts]
  }
}

// What has to hold of any two keys, taken either way round.
spec fn respects(rules: Rules, a: Key, b: Key) -> Bool {
  a.name != b.name
    and a.cuts != b.cuts
    and rules.tells_apart(a.cuts, b.cuts)
    and (if b.masters.has(a.cuts) { a.encloses(b) } else { not b.lock_accepts(a.cuts) })
    and (a.is_disjoint_from(b) or may_overlap(a, b))
}

spec fn may_overlap(a: Key, b: Key) -> Bool {
  a.kind == :door or b.kind == :door or b.masters.has(a.cuts) or a.masters.has(b.cuts)
}

spec fn is_clear_of(rules: Rules, retired: [Cuts], key: Key) -> Bool {
  every cuts in retired {
    rules.tells_apart(key.cuts, cuts) and not key.lock_accepts(cuts)
  }
}

// Whether both are masters, and neither is above the other.
fn are_rival_masters(a: Key, b: Key) -> Bool {
  a.is_master() and b.is_master() and not a.is_above(b) and not b.is_above(a)
}

// Why a key can't join a plan.
pub type Refusal =
  | cannot_cut(Flaw)
  | retired
  | near_retired(Cuts)
  | opened_by_retired(Cuts)
  | no_master
  | name_taken
  | too_close(Name)
  | does_not_share(Name, Size)
  | opens(Name, Name)  // the key, and the key whose lock it opens
  | overlaps(Name)

pub data Misfit { key: Key, refusal: Refusal }

fn conflict(rules: Rules, known: Key, key: Key) -> Refusal? {
  require known.cuts.size == key.cuts.size
  claim (result is none) == (respects(rules, known, key) and respects(rules, key, known))

  if known.name == key.name { return :name_taken }
  if not rules.differ_enough(known.cuts, key.cuts) { return :too_close(known.name) }
  if trespass(known, key) is some(refusal) { return refusal }
  if trespass(key, known) is some(refusal) { return refusal }
  if are_rival_masters(known, key) and known.overlaps(key) { return :overlaps(known.name) }
  none
}

fn trespass(a: Key, b: Key) -> Refusal? {
  require a.cuts.size == b.cuts.size
  claim (result is none) == if a.is_above(b) { a.encloses(b) } else { not b.lock_accepts(a.cuts) }

  if a.is_above(b) { return :does_not_share(a.name, try a.first_unshared(b)) }
  if b.is_opened_by(a.cuts) { :opens(a.name, b.name) } else { none }
}

pub fn Plan.new(rules: Rules, take retired: List<Cuts>) -> Plan {
  require every cuts in retired { cuts.size == rules.cut_count }
  claim result.rules == rules and result.retired == old retired and result.keys.is_empty()

  Plan { rules, retired, keys: [] }
}

pub fn Plan.find(self, name: Str) -> read Key? { @keys.first_where(key => key.name == name) }

pub fn Plan.master_of(self, key: Key) -> read Key? {
  claim (result is not none) == has_master_among(@keys, key)

  @keys.first_where(master => master.is_master() and master.is_directly_above(key))
}

pub spec fn Plan.has_room_for(self, key: Key) -> Bool {
  @rules.allows(key.cuts)
    and not @retired.has(key.cuts)
    and (not key.is_reserved or is_clear_of(@rules, @retired, key))
    and (key.masters.is_empty() or has_master_among(@keys, key))
    and every known in @keys {
      respects(@rules, known, key) and respects(@rules, key, known)
    }
}

fn Plan.refusal(self, key: Key) -> Refusal? {
  claim (result is none) == @has_room_for(key)

  if @rules.flaw_in(key.cuts) is some(flaw) { return :cannot_cut(flaw) }
  if @retired.has(key.cuts) { return :retired }
  if key.is_reserved {
    for cuts in @retired {
      if not @rules.differ_enough(key.cuts, cuts) { return :near_retired(cuts) }
      if key.is_opened_by(cuts) { return :opened_by_retired(cuts) }
    }
  }

  if not key.masters.is_empty() and @master_of(key) is none { return :no_master }
  for known in @keys {
    if conflict(@rules, known, key) is some(refusal) { return refusal }
  }

  none
}

pub fn Plan.add(edit self, key: Key) {
  claim succeeds == (old self).has_room_for(key)
  claim @keys == if succeeds { old @keys + [key] } else { old @keys }
  claim @rules == old @rules and @retired == old @retired

  if @refusal(key) is some(refusal) { fail refusal }
  @keys.push(key)
}

// Makes a plan of these keys, each after its master, or fails with the first that doesn't fit.
pub fn Plan.of(rules: Rules, take retired: List<Cuts>, keys: [Key]) -> Plan {
  claim if succeeds {
    result.rules == rules and result.retired == old retired and result.keys == keys
  }

  var plan = Plan(rules, retired)
  for key in keys {
    plan.add(key) catch refusal { fail Misfit { key, refusal } }
  }

  plan
}

// This key and those below it, as far as they're issued, in line order.
pub fn Plan.issued_in_branch(self, head: Key) -> List<Key> {
  @keys.filter(key => not key.is_reserved and head.heads(key))
}

// The plan as it would be if this key and those below it were gone, and the issued ones retired.
pub fn Plan.without(self, lost: Key) -> Plan {
  rest = @keys.filter(key => not lost.heads(key))
  Plan.of(@rules, @retired + @issued_in_branch(lost).map(key => key.cuts), rest) catch misfit {
    panic("{misfit.key.name} would break the plan's rules")
  }
}

// What a new key owes the keys before it, though one that's read from the file doesn't. A door
// stays out of other masters' branches, and a master's branch takes in nobody else's key.
spec fn keeps_out_of(key: Key, known: Key) -> Bool {
  (key.kind == :door and known.kind == :door)
    or key.masters.has(known.cuts)
    or known.is_disjoint_from(key)
}

fn intrudes_on(key: Key, known: Key) -> Bool {
  require key.cuts.size == known.cuts.size
  claim result == not keeps_out_of(key, known)

  (key.is_master() or known.is_master()) and not known.is_above(key) and known.overlaps(key)
}

// All that a command other than rekey may do to a plan. It may issue reserved keys, and add keys
// that keep clear of the retired ones and out of other branches.
pub spec fn Plan.follows(self, before: Plan) -> Bool {
  @rules == before.rules
    and @retired == before.retired
    and @keys.size >= before.keys.size
    and (every at, key in before.keys { @keys[at] == key or @keys[at] == key.as_issued() })
    and every at in before.keys.size..@keys.size {
      is_clear_of(@rules, @retired, @keys[at])
        and every earlier in 0..at { keeps_out_of(@keys[at], @keys[earlier]) }
    }
}

// Adds a key that a search has proposed. A refusal would be a bug in that search.
pub fn Plan.add_found(edit self, key: Key) {
  // Only a reserved key is checked against the retired ones.
  proved require key.is_reserved
  claim @keys == old @keys + [key] and @follows(old self)

  if @keys.any(known => intrudes_on(key, known)) {
    panic("the search proposed a key in somebody else's branch")
  }

  @add(key) catch _ {
    panic("the search proposed a key that breaks the plan's rules")
  }
}

// Marks a reserved key as issued, and returns it.
pub fn Plan.issue(edit self, at: Size) -> Key {
  require at < @keys.size and @keys[at].is_reserved
  claim @keys.size == old @keys.size and result == @keys[at]
  claim every i, key in old @keys {
    @keys[i] == if i == at { key.as_issued() } else { key }
  }

  claim @follows(old self)

  @keys[at].is_reserved = false
  @keys[at]
}

// The harm that the rules are there to prevent, in the plainest terms. Take any key, and the lock
// of another that it isn't a master of. Some cut of the key matches no pin in that stack.
pub proof fn no_key_opens_a_strange_door(plan: Plan, i: Size, j: Size) {
  require i < plan.keys.size and j < plan.keys.size and i != j
  require not plan.keys[j].masters.has(plan.keys[i].cuts)
  claim any at, depth in plan.keys[i].cuts {
    depth != plan.keys[j].cuts[at] and every master in plan.keys[j].masters { depth != master[at] }
  }
}

// Where a key opens another's lock, it's a master's key, and that lock is in its branch.
pub proof fn only_masters_open_other_locks(plan: Plan, i: Size, j: Size) {
  require i < plan.keys.size and j < plan.keys.size and i != j
  require plan.keys[j].lock_accepts(plan.keys[i].cuts)
  claim plan.keys[i].kind != :door and plan.keys[i].encloses(plan.keys[j])
}

// Nobody is locked out either.
pub proof fn masters_open_their_doors(master: Key, door: Key) {
  require master.is_above(door)
  claim door.lock_accepts(master.cuts) and door.lock_accepts(door.cuts)
}
