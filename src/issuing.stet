// Hands out door keys under one master.
import ./candidates
import ./capacity
import ./cutting { Cuts }
import ./keys { Key }
import ./naming { Namer }
import ./plan { Plan }

pub data TooFewKeys { found: Size, wanted: Size }

pub fn TooFewKeys.explanation(self) -> Text {
  "found {@found} of the {@wanted} keys, so none was issued"
}

// Whether it's this master, or one above it.
spec fn leads_to(master: Key, key: Key) -> Bool {
  key.kind != :door and (key.cuts == master.cuts or master.masters.has(key.cuts))
}

// Whether `issued` holds just the keys that are new or no longer reserved, each of them once.
spec fn lists_changes(issued: [Key], before: [Key], after: [Key]) -> Bool {
  (every key in issued {
    not key.is_reserved and after.has(key) and not before.has(key)
  })
    and (every at, key in after { before.get(at) == key or issued.has(key) })
    and every i in 0..issued.size {
      every j in 0..i { issued[i].cuts != issued[j].cuts }
    }
}

// Issues `count` door keys, starting with those that were reserved for this master. If it or a
// master above it is still reserved, that's issued too. Returns the keys for the locksmith to cut.
//
// If it fails, the plan may be partly changed, and mustn't be saved.
pub fn issue(
  edit plan: Plan,
  master: Key,
  count: Size,
  max_found: Size = capacity.default_max_found,
) -> List<Key> {
  claim plan.follows(old plan)

  // The keys handed out are as many as were asked for, under that master, and recorded.
  claim if succeeds { result.count(key => key.is_door_of(master)) == count }
  claim if succeeds {
    every key in result { key.is_door_of(master) or leads_to(master, key) }
  }

  claim if succeeds { lists_changes(result, (old plan).keys, plan.keys) }

  // This master and those above it are issued by now.
  claim every key in plan.keys {
    if leads_to(master, key) { not key.is_reserved }
  }

  // What's reserved for this master can always be had, and goes before any new key.
  claim if count <= master.reserved_doors((old plan).keys) { succeeds }
  claim if succeeds {
    plan.keys.size == (old plan).keys.size + max(count - master.reserved_doors((old plan).keys), 0)
  }

  // Nobody else's reservation is touched.
  claim every at, key in (old plan).keys {
    plan.keys[at] == key or key.is_door_of(master) or leads_to(master, key)
  }

  var issued = List<Key>(), doors = 0
  for at in 0..plan.keys.size {
    invariant plan.follows(old plan) and plan.keys.size == (old plan).keys.size
    invariant every i in at..plan.keys.size { plan.keys[i] == (old plan).keys[i] }
    invariant doors == min(count, master.reserved_doors((old plan).keys[..at]))
    invariant doors == issued.count(key => key.is_door_of(master))
    invariant every key in issued { key.is_door_of(master) or leads_to(master, key) }
    invariant lists_changes(issued, (old plan).keys, plan.keys)
    invariant every key in plan.keys[..at] {
      if leads_to(master, key) { not key.is_reserved }
    }

    key = plan.keys[at]
    is_due = if key.is_master() {
      key.cuts == master.cuts or key.is_above(master)
    } else {
      doors < count and master.is_directly_above(key)
    }

    if key.is_reserved and is_due {
      if not key.is_master() { doors += 1 }
      issued.push(plan.issue(at))
    }
  }

  var namer = Namer(plan)
  spec from_reserved = doors
  for done, cuts in new_doors(plan, master, count - doors, max_found) {
    invariant plan.follows(old plan) and plan.keys.size == (old plan).keys.size + done
    invariant doors == from_reserved + done
    invariant doors == issued.count(key => key.is_door_of(master))
    invariant every key in issued { key.is_door_of(master) or leads_to(master, key) }
    invariant lists_changes(issued, (old plan).keys, plan.keys)
    invariant every key in plan.keys {
      if leads_to(master, key) { not key.is_reserved }
    }

    // It goes in as reserved, since that's when the plan checks it against the retired keys.
    key = Key(namer.door(master.name), :door, cuts, master, is_reserved: true)
    plan.add_found(key)
    issued.push(plan.issue(plan.keys.size - 1))
    doors += 1
  }

  if doors < count { fail TooFewKeys { found: doors, wanted: count } }
  issued
}

// Finds `count` keys, or as many as it can. Those that a count shows for this master come first,
// since any others may take room that it showed for another branch.
pub fn new_doors(
  plan: Plan,
  master: Key,
  count: Size,
  max_found: Size = capacity.default_max_found,
) -> List<Cuts> {
  claim result.size <= count

  if count == 0 { return [] }
  share = capacity.share_of(plan, master, count, max_found)
  extended = candidates.more_doors(plan, master, share, count)
  if extended.size == count or share.is_empty() { return extended }

  // The share was fitted around the other branches' keys, so a fresh start may pack in more.
  afresh = candidates.more_doors(plan, master, [], count)
  if afresh.size > extended.size { afresh } else { extended }
}

// The harm that an issue must never do: to hand out cuts that somebody has had already, or a lock
// that a retired key opens.
pub proof fn nothing_is_issued_twice(before: Plan, after: Plan, issued: [Key], key: Key) {
  require after.follows(before) and lists_changes(issued, before.keys, after.keys)
  require issued.has(key)
  claim every known in before.keys { known.is_reserved or known.cuts != key.cuts }
  claim every cuts in before.retired { cuts != key.cuts and not key.lock_accepts(cuts) }
}
