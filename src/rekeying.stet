// Retires a lost key, and replaces it with cuts that are found or that the manager chose.
import ./cutting { Cuts }
import ./issuing
import ./keys { Key }
import ./plan { Misfit, Plan }
import ./recutting
import ./replacing { Proposal, Replacement }
import ./reserving

pub data NoReplacement {
  name: Text,
  way_out: Text?,  // a lost door's master, if a rekey of its whole branch would work
}

pub fn NoReplacement.explanation(self) -> Text {
  refusal = "found no safe replacement for {@name}, so nothing was changed"
  master = @way_out else return refusal
  "{refusal}. A rekey with --lost {master} --all would shut it out, "
    + "but every key below {master} would change"
}

// Why a lost key can't have the cuts that were chosen for it.
pub type Objection =
  | same_cuts
  | same_shared_cuts  // so the keys below it, which are lost too, would stay
  | misfit(Proposal, Misfit)

// Replaces an issued key of the plan, or changes nothing. Returns the list for the locksmith.
// With `is_all_lost`, the keys below a master are replaced even if they needn't be.
pub fn rekey(edit plan: Plan, lost: Key, is_all_lost: Bool) -> List<Replacement> {
  claim if fails { plan == old plan }
  claim if succeeds { replacing.is_rekey(old plan, plan, lost, result) }

  proposal = propose(plan, lost, is_all_lost)
    else fail NoReplacement { name: lost.name, way_out: way_out(plan, lost) }

  rekeyed = proposal.applied_to(plan) catch _ { panic("the search proposed an unsafe rekey") }
  plan = rekeyed.plan
  rekeyed.list
}

fn way_out(plan: Plan, lost: Key) -> Text? {
  if lost.is_master() { return none }
  master = try plan.master_of(lost)

  // An issued door may have a master that's only reserved, and so can't be rekeyed.
  if master.is_reserved or propose(plan, master, is_all_lost: true) is none { return none }
  master.name
}

// Whether `now` is what a key's cuts become when the lost key gets `chosen`.
spec fn is_recut(lost: Key, chosen: Cuts, was: Key, now: Cuts) -> Bool {
  if was.cuts == lost.cuts { return now == chosen }
  if lost.is_above(was) { takes_shared(lost, chosen, was, now) } else { now == was.cuts }
}

spec fn takes_shared(lost: Key, chosen: Cuts, was: Key, now: Cuts) -> Bool {
  now.size == chosen.size and every at, depth in now {
    if lost.shares.get(at) == true { chosen[at] == depth } else { was.cuts.get(at) == depth }
  }
}

// Like `rekey`, but the lost key gets these cuts, and nothing is searched for.
pub fn rekey_to(edit plan: Plan, lost: Key, cuts: Cuts, is_all_lost: Bool) -> List<Replacement> {
  require cuts.size == lost.cuts.size
  claim if fails { plan == old plan }
  claim if succeeds { replacing.is_rekey(old plan, plan, lost, result) }
  claim if succeeds {
    any now in plan.keys { now.name == lost.name and now.cuts == cuts }
  }

  // No key is used up, and no other changes.
  claim if succeeds {
    every was in old plan.keys {
      any now in plan.keys { now.name == was.name and is_recut(lost, cuts, was, now.cuts) }
    }
  }

  // A tenant who has left with every key is shut out.
  claim if succeeds and is_all_lost {
    every was in old plan.keys {
      if lost.heads(was) and not was.is_reserved { plan.retired.has(was.cuts) }
    }
  }

  if cuts == lost.cuts { fail Objection.same_cuts }
  if is_all_lost and lost.has_in_branch(cuts) { fail Objection.same_shared_cuts }

  proposal = with_cuts(plan, lost, cuts)
  rekeyed = proposal.applied_to(plan) catch misfit { fail Objection.misfit(proposal, misfit) }

  prove every was in plan.keys {
    if lost.is_above(was) and was.cuts != lost.cuts { lost.encloses(was) }
  }

  prove every was in plan.keys {
    if is_all_lost and lost.heads(was) { not is_recut(lost, cuts, was, was.cuts) }
  }

  plan = rekeyed.plan
  rekeyed.list
}

fn propose(plan: Plan, lost: Key, is_all_lost: Bool) -> Proposal? {
  claim if result is some(proposal) { proposal.lost == lost }

  if not lost.is_master() { return for_door(plan, lost) }
  if not is_all_lost and for_master_alone(plan, lost) is some(proposal) { return proposal }
  for_new_branch(plan, lost) else for_shifted_branch(plan, lost)
}

fn for_door(plan: Plan, lost: Key) -> Proposal? {
  master = plan.master_of(lost) else panic("every door has a master")
  if issuing.new_doors(plan.without(lost), master, 1).first() is some(cuts) {
    return Proposal(lost, cuts)
  }

  spare = try plan.keys.first_where(key => {
    key.is_reserved and not key.is_master() and master.is_directly_above(key)
  })

  Proposal(lost, spare.cuts, spare)
}

fn for_master_alone(plan: Plan, lost: Key) -> Proposal? {
  Proposal(lost, try recutting.alone(plan, lost))
}

fn for_new_branch(plan: Plan, lost: Key) -> Proposal? {
  parent = try plan.master_of(lost)
  below = plan.keys.filter(key => lost.is_above(key))
  if below.any(key => key.is_master()) { return none }

  branch = try reserving.branch_like(plan.without(lost), parent, lost, below.size)
  var proposal = Proposal(lost, branch.master.cuts)
  for at, door in below { proposal.new_cuts[door.cuts] = branch.doors[at] }
  proposal
}

fn for_shifted_branch(plan: Plan, lost: Key) -> Proposal? {
  with_cuts(plan, lost, try recutting.shifted(plan, lost))
}

// Each key below the lost one takes these cuts where it shares them, and keeps the rest.
fn with_cuts(plan: Plan, lost: Key, cuts: Cuts) -> Proposal {
  claim result.lost == lost and result.spare is none and result.cuts_for(lost.cuts) == cuts
  claim every key in plan.keys { is_recut(lost, cuts, key, result.cuts_for(key.cuts)) }

  var new_cuts = Map<Cuts, Cuts>()
  for done, key in plan.keys {
    invariant every at, was in plan.keys {
      if at < done and lost.is_above(was) {
        new_cuts.get(was.cuts) is some(now) and takes_shared(lost, cuts, was, now)
      } else {
        not new_cuts.has(was.cuts)
      }
    }

    if not lost.is_above(key) { continue }
    new_cuts[key.cuts] =
      Cuts.filled_by(cuts.size, at => if lost.shares[at] { cuts[at] } else { key.cuts[at] })
  }

  new_cuts[lost.cuts] = cuts
  Proposal { lost, new_cuts }
}
