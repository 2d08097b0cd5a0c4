// Hands out door keys under one master.
import ./candidates
import ./capacity
import ./cutting { Cuts }
import ./keys { Key }
import ./naming { Namer }
import ./plan { Plan }

pub data TooFewKeys { found: Size, wanted: Size }

// Issues `count` door keys, starting with those that were reserved for this master. If it or a
// master above it is still reserved, that's issued too. Returns the keys for the locksmith to cut.
//
// If it fails, the plan may be partly changed, and mustn't be saved.
pub fn issue(
  edit plan: Plan,
  master: Key,
  count: Size,
  max_found: Size = capacity.default_max_found,
) -> List<Key> {
  var issued = List<Key>(), doors = 0
  for at in 0..plan.keys.size {
    key = plan.keys[at]
    is_due = if key.is_master() {
      key.cuts == master.cuts or key.is_above(master)
    } else {
      doors < count and master.is_directly_above(key)
    }

    if key.is_reserved and is_due {
      if not key.is_master() { doors += 1 }
      issued.push(plan.issue(at))
    }
  }

  var namer = Namer(plan)
  for cuts in new_doors(plan, master, count - doors, max_found) {
    // It goes in as reserved, since that's when the plan checks it against the retired keys.
    key = Key(namer.door(master.name), :door, cuts, master, is_reserved: true)
    plan.add_found(key)
    issued.push(plan.issue(plan.keys.size - 1))
    doors += 1
  }

  if doors < count { fail TooFewKeys { found: doors, wanted: count } }
  issued
}

// Finds `count` keys, or as many as it can. Those that a count shows for this master come first,
// since any others may take room that it showed for another branch.
fn new_doors(plan: Plan, master: Key, count: Size, max_found: Size) -> List<Cuts> {
  if count == 0 { return [] }
  share = capacity.share_of(plan, master, count, max_found)
  extended = candidates.more_doors(plan, master, share, count)
  if extended.size == count or share.is_empty() { return extended }

  // The share was fitted around the other branches' keys, so a fresh start may pack in more.
  afresh = candidates.more_doors(plan, master, [], count)
  if afresh.size > extended.size { afresh } else { extended }
}
