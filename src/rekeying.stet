// Retires a lost key, and finds the keys that replace it.
import ./issuing
import ./keys { Key }
import ./plan { Plan }
import ./recutting
import ./replacing { Proposal, Replacement }

pub data NoReplacement { name: Text }

// Replaces an issued key of the plan, or changes nothing. Returns the list for the locksmith.
pub fn rekey(edit plan: Plan, lost: Key) -> List<Replacement> {
  proposal = propose(plan, lost) else fail NoReplacement { name: lost.name }
  list = proposal.list(plan)
  plan = proposal.applied_to(plan)
  list
}

fn propose(plan: Plan, lost: Key) -> Proposal? {
  if lost.is_master() { for_master_alone(plan, lost) } else { for_door(plan, lost) }
}

fn for_door(plan: Plan, lost: Key) -> Proposal? {
  master = plan.master_of(lost) else panic("every door has a master")
  if issuing.new_doors(plan.without(lost), master, 1).first() is some(cuts) {
    return Proposal { lost, new_cuts: Map.of_pairs([(lost.cuts, cuts)]) }
  }

  spare = try plan.keys.first_where(key => {
    key.is_reserved and not key.is_master() and master.is_directly_above(key)
  })

  Proposal { lost, new_cuts: Map.of_pairs([(lost.cuts, spare.cuts)]), spare }
}

fn for_master_alone(plan: Plan, lost: Key) -> Proposal? {
  Proposal { lost, new_cuts: Map.of_pairs([(lost.cuts, try recutting.alone(plan, lost))]) }
}
