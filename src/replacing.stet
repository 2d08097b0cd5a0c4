// What a rekey does to a plan. A search proposes the new cuts, and they only reach the plan through
// the check here.
import ./cutting { Cuts, Rules }
import ./keys { Key }
import ./plan { Misfit, Plan, Refusal }

pub data Proposal {
  lost: Key,
  new_cuts: Map<Cuts, Cuts>,  // by the old cuts. Any other key keeps its own.
  spare: Key? = none,         // a reserved door that gives its cuts to the lost one
}

// A row of the locksmith's list. The key may be the same as before, but its lock isn't.
pub data Replacement { was: Key, now: Key }

pub data Rekeyed { plan: Plan, list: List<Replacement> }

// All that a rekey promises, however its cuts were chosen.
pub spec fn is_rekey(before: Plan, after: Plan, lost: Key, list: [Replacement]) -> Bool {
  retires(before, after, lost, list)
    and shuts_out(before, after, list)
    and is_complete(before, after, lost, list)
    and keeps_keys(before, after, lost)
    and opens_alike(before, after)
}

// The lost key is retired, and so is each listed key that changes. Nothing else is, or stops being.
spec fn retires(before: Plan, after: Plan, lost: Key, list: [Replacement]) -> Bool {
  before.retired.is_prefix_of(after.retired)
    and after.retired.has(lost.cuts)
    and (every item in list {
      item.now.cuts == item.was.cuts or after.retired.has(item.was.cuts)
    })
    and every cuts in after.retired[before.retired.size..] {
      any item in list { item.was.cuts == cuts }
    }
}

// No key that was just retired opens any lock, and no retired key opens a listed lock or is near a
// key that has to be cut.
spec fn shuts_out(before: Plan, after: Plan, list: [Replacement]) -> Bool {
  before.retired.size <= after.retired.size
    and (every cuts in after.retired[before.retired.size..] {
      every key in after.keys { not key.lock_accepts(cuts) }
    })
    and every item in list {
      every cuts in after.retired {
        not item.now.lock_accepts(cuts)
          and (item.now.cuts == item.was.cuts or after.rules.tells_apart(item.now.cuts, cuts))
      }
    }
}

spec fn issued_under(plan: Plan, lost: Key) -> [Key] {
  plan.keys.filter(key => not key.is_reserved and lost.heads(key))
}

// The list has the issued keys of the lost key's branch, and any key outside it and its lock are
// as they were.
spec fn is_complete(before: Plan, after: Plan, lost: Key, list: [Replacement]) -> Bool {
  list.map(item => item.was) == issued_under(before, lost)
    and (every item in list { after.keys.has(item.now) and item.now.name == item.was.name })
    and every key in before.keys {
      lost.heads(key) or is_spare_for(lost, key) or after.keys.has(key)
    }
}

// Whether they're the same key but for their cuts and their masters'.
spec fn is_same_but_for_cuts(was: Key, now: Key) -> Bool {
  now.name == was.name
    and now.kind == was.kind
    and now.shares == was.shares
    and now.is_reserved == was.is_reserved
}

// Nobody gains a key or loses one, except for a reserved door whose cuts the lost door now has.
spec fn keeps_keys(before: Plan, after: Plan, lost: Key) -> Bool {
  after.rules == before.rules
    and (every now in after.keys {
      any was in before.keys { is_same_but_for_cuts(was, now) }
    })
    and every was in before.keys {
      (any now in after.keys { is_same_but_for_cuts(was, now) })
        or (is_spare_for(lost, was)
          and any now in after.keys { now.name == lost.name and now.cuts == was.cuts })
    }
}

spec fn is_spare_for(lost: Key, key: Key) -> Bool {
  key.is_reserved and key.kind == :door and lost.kind == :door and key.masters == lost.masters
}

// Taking them by name, each key opens just the locks that it did before.
spec fn opens_alike(before: Plan, after: Plan) -> Bool {
  every key in before.keys {
    every lock in before.keys {
      every new_key in after.keys {
        every new_lock in after.keys {
          if new_key.name == key.name and new_lock.name == lock.name {
            new_lock.lock_accepts(new_key.cuts) == lock.lock_accepts(key.cuts)
          }
        }
      }
    }
  }
}

// Gives the lost key these cuts, and no other key any.
pub fn Proposal.new(lost: Key, cuts: Cuts, spare: read Key? = none) -> Proposal {
  Proposal { lost, new_cuts: Map.of_pairs([(lost.cuts, cuts)]), spare }
}

pub fn Proposal.cuts_for(self, cuts: Cuts) -> Cuts { @new_cuts.get(cuts) else cuts }

spec fn Proposal.turns(self, was: Key, now: Key) -> Bool {
  is_same_but_for_cuts(was, now)
    and now.cuts == @cuts_for(was.cuts)
    and now.masters.size == was.masters.size
    and every at, cuts in was.masters { now.masters[at] == @cuts_for(cuts) }
}

pub fn Proposal.recut(self, key: Key) -> Key {
  claim @turns(key, result)

  Key { ..key, cuts: @cuts_for(key.cuts), masters: key.masters.map(cuts => @cuts_for(cuts)) }
}

// The lost key and every issued key below it.
fn Proposal.list(self, plan: Plan) -> List<Replacement> {
  claim result.map(item => item.was) == issued_under(plan, @lost)
  claim every item in result {
    plan.keys.has(item.was)
      and not item.was.is_reserved
      and @lost.heads(item.was)
      and item.now == @recut(item.was)
  }

  claim every key in plan.keys {
    if not key.is_reserved and @lost.heads(key) {
      any item in result { item.was == key }
    }
  }

  plan.issued_in_branch(@lost).map(key => Replacement { was: key, now: @recut(key) })
}

fn Proposal.newly_retired(self, plan: Plan) -> List<Cuts> {
  claim every key in plan.keys {
    if not key.is_reserved and @cuts_for(key.cuts) != key.cuts { result.has(key.cuts) }
  }

  claim every cuts in result {
    any key in plan.keys {
      key.cuts == cuts and not key.is_reserved and @cuts_for(cuts) != cuts
    }
  }

  replaced = plan.keys.filter(key => not key.is_reserved and @cuts_for(key.cuts) != key.cuts)
  replaced.map(key => key.cuts)
}

fn Proposal.new_keys(self, plan: Plan) -> List<Key> {
  claim every key in plan.keys { @spare == key or result.has(@recut(key)) }
  claim every now in result {
    any key in plan.keys { @spare != key and now == @recut(key) }
  }

  plan.keys.filter(key => @spare != key).map(key => @recut(key))
}

// How one of these retired keys would endanger a key of the old plan, or none if none would.
fn Proposal.danger_to(self, key: Key, rules: Rules, retired: [Cuts]) -> Refusal? {
  claim (result is none) == every cuts in retired {
    not @recut(key).lock_accepts(cuts)
      and (@recut(key).cuts == key.cuts or rules.tells_apart(@recut(key).cuts, cuts))
  }

  now = @recut(key)
  is_changed = now.cuts != key.cuts
  for cuts in retired {
    if is_changed and not rules.differ_enough(now.cuts, cuts) { return :near_retired(cuts) }
    if now.is_opened_by(cuts) { return :opened_by_retired(cuts) }
  }

  none
}

fn Proposal.may_use_up(self, spare: Key) -> Bool {
  spare.is_reserved
    and spare.kind == :door
    and @lost.kind == :door
    and spare.masters == @lost.masters
    and spare.cuts == @cuts_for(@lost.cuts)
}

// Fails with a Misfit if the new cuts aren't safe. A proposal that's about the wrong keys is a bug.
pub fn Proposal.applied_to(self, plan: Plan) -> Rekeyed {
  claim if succeeds {
    plan.keys.has(@lost) and is_rekey(plan, result.plan, @lost, result.list)
  }

  claim if succeeds {
    every was in plan.keys {
      @spare == was
        or any now in result.plan.keys { now.name == was.name and now.cuts == @cuts_for(was.cuts) }
    }
  }

  claim if succeeds {
    every was in plan.keys {
      was.is_reserved or @cuts_for(was.cuts) == was.cuts or result.plan.retired.has(was.cuts)
    }
  }

  newly_retired = @newly_retired(plan)
  if not plan.keys.has(@lost) or not newly_retired.has(@lost.cuts) {
    panic("the search left the lost key in use")
  }

  if @spare is some(spare) and not @may_use_up(spare) {
    panic("the search used up a key that isn't the lost door's to take")
  }

  if not plan.keys.all(key => @spare == key or @lost.heads(key) or @recut(key) == key) {
    panic("the search changed a key outside the lost one's branch")
  }

  after = Plan.of(plan.rules, (copy plan.retired) + newly_retired, @new_keys(plan))
  for key in plan.keys {
    if @spare == key { continue }

    // A lock outside the branch isn't repinned, so a key that was retired earlier may still open
    // it.
    shut_out = if @lost.heads(key) { after.retired[..] } else { newly_retired[..] }
    if @danger_to(key, plan.rules, shut_out) is some(refusal) {
      fail Misfit { key: @recut(key), refusal }
    }
  }

  list = @list(plan)
  prove retires(plan, after, @lost, list)
  prove shuts_out(plan, after, list)
  prove is_complete(plan, after, @lost, list)
  prove keeps_keys(plan, after, @lost)
  proof masters_are_kept(self, plan, after)
  Rekeyed { plan: after, list }
}

// New cuts are all different too, so a key can't be mistaken for the master of another.
proof fn masters_are_kept(proposal: Proposal, before: Plan, after: Plan) {
  require every now in after.keys {
    any was in before.keys { proposal.turns(was, now) }
  }

  require every was in before.keys {
    was.kind == :door or any now in after.keys { proposal.turns(was, now) }
  }

  claim opens_alike(before, after) by {
    prove every a in before.keys {
      every x in after.keys {
        if x.name == a.name { proposal.turns(a, x) }
      }
    }

    prove every a in before.keys {
      every x in after.keys {
        every m in before.keys {
          if x.name == a.name and m.kind != :door and proposal.cuts_for(m.cuts) == x.cuts { m == a }
        }
      }
    }

    prove every a in before.keys {
      every b in before.keys {
        every x in after.keys {
          every y in after.keys {
            if x.name == a.name and y.name == b.name {
              y.masters.has(x.cuts) == b.masters.has(a.cuts)
            }
          }
        }
      }
    }

    opens_just_its_branch(before)
    opens_just_its_branch(after)
  }
}

proof fn opens_just_its_branch(plan: Plan) {
  claim every a in plan.keys {
    every b in plan.keys {
      b.lock_accepts(a.cuts) == (a.name == b.name or b.masters.has(a.cuts))
    }
  }
}
