// Hands out door keys under one master.
import ./candidates
import ./keys { Key }
import ./naming { Namer }
import ./plan { Plan }

pub data TooFewKeys { found: Size, wanted: Size }

// Issues `count` door keys, starting with those that were reserved for this master. If it or a
// master above it is still reserved, that's issued too. Returns the keys for the locksmith to cut.
//
// If it fails, the plan may be partly changed, and mustn't be saved.
pub fn issue(edit plan: Plan, master: Key, count: Size) -> List<Key> {
  var issued = List<Key>(), doors = 0
  for at in 0..plan.keys.size {
    key = plan.keys[at]
    is_due = if key.is_master() {
      key.cuts == master.cuts or key.is_above(master)
    } else {
      doors < count and master.is_directly_above(key)
    }

    if key.is_reserved and is_due {
      if not key.is_master() { doors += 1 }
      issued.push(plan.issue(at))
    }
  }

  var search = candidates.for_door(plan, master), namer = Namer(plan)
  for found in doors..count {
    cuts = search.next() else fail TooFewKeys { found, wanted: count }

    // It goes in as reserved, since that's when the plan checks it against the retired keys.
    key = Key(namer.door(master.name), :door, cuts, master, is_reserved: true)
    plan.add_found(key)
    search.avoid(key)
    issued.push(plan.issue(plan.keys.size - 1))
  }

  issued
}
