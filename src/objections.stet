// Says why the cuts that the manager chose can't be used, in words that help to pick again.
import ./cutting { Cuts, Rules }
import ./keys { Key }
import ./pinning
import ./plan { Misfit, Plan }
import ./rekeying { Objection }
import ./replacing { Proposal }

pub fn explain(plan: Plan, lost: Key, cuts: Cuts, objection: Objection) -> Text {
  reason = match objection {
    :same_cuts => "those are the cuts of the lost key"
    :same_shared_cuts => explain_same_shared_cuts(plan, lost)
    :misfit(proposal, misfit) => explain_misfit(plan, proposal, misfit)
  }

  "can't give {lost.name} the cuts {plan.rules.show(cuts)}: {reason}"
}

// Words positions for the manager, as in `position 3 or 4`.
fn any_of(positions: [Size]) -> Text { "position {positions.map(at => "{at + 1}").join(" or ")}" }

// The positions that a key shares and its master doesn't.
fn movable_positions(plan: Plan, key: Key) -> List<Size> {
  parent = plan.master_of(key)
  key.positions_where(is_shared: true).filter(at => parent?.shares[at] != true)
}

fn explain_same_shared_cuts(plan: Plan, lost: Key) -> Text {
  movable = movable_positions(plan, lost)
  if movable.is_empty() {
    "--all needs a change to a shared cut, and {lost.name} shares none that it's free to change"
  } else {
    "--all needs a change to a cut that {lost.name} shares, in {any_of(movable)}"
  }
}

fn explain_misfit(plan: Plan, proposal: Proposal, misfit: Misfit) -> Text {
  rules = plan.rules
  lost = proposal.lost
  key = misfit.key

  // The manager hasn't seen the new cuts of a key below the lost one.
  name = if key.name == lost.name { "it" } else { "{key.name} ({rules.show(key.cuts)})" }
  match misfit.refusal {
    :cannot_cut(:out_of_range(depth)) =>
      "{name} would have a cut of depth {depth}, outside {rules.shallowest}-{rules.deepest}"
    :cannot_cut(:too_steep(from, to)) =>
      "{name} would step from {from} to {to}, and the greatest step is {rules.max_step}"
    :retired => "{name} would have the cuts of a retired key"
    :near_retired(cuts) =>
      "{name} would be too close to {old_key(plan, lost, cuts)}. {least_difference(rules)}"
    :opened_by_retired(cuts) =>
      "{old_key(plan, lost, cuts)} would open {opened_lock(plan, proposal, key, cuts)}"
    :too_close(other) => "{name} would be too close to {other}. {least_difference(rules)}"
    :does_not_share(master, at) =>
      "{name} has to keep {master}'s cut of {lost.cuts[at]} in position {at + 1}"
    :opens(opener, lock) => {
      cuts = as_proposed(plan, proposal, opener).cuts
      opened = opened_lock(plan, proposal, as_proposed(plan, proposal, lock), cuts)
      "the key of {opener} ({rules.show(cuts)}) would open {opened}"
    }
    :overlaps(other) => {
      "the branches of {key.name} and {other} would overlap. "
        + "They need different cuts in a position that both share"
    }
    :cannot_cut(:wrong_length) | :no_master | :name_taken =>
      panic("a rekey keeps each key's length, master and name")
  }
}

// Names a key that's retired, or that this rekey would retire.
fn old_key(plan: Plan, lost: Key, cuts: Cuts) -> Text {
  shown = plan.rules.show(cuts)
  if cuts == lost.cuts { return "the lost key {shown}" }
  owner = plan.keys.first_where(key => key.cuts == cuts) else return "the retired key {shown}"
  "{owner.name}'s old key {shown}"
}

fn least_difference(rules: Rules) -> Text {
  by_gap = if rules.min_gap > 1 { ", by {rules.min_gap} depths or more" } else { "" }
  "Keys have to differ in at least {rules.min_differing.with_noun("cut")}{by_gap}"
}

fn as_proposed(plan: Plan, proposal: Proposal, name: Str) -> Key {
  proposal.recut(plan.find(name) else panic("a rekey keeps each key's name"))
}

// Describes a lock that would open for these cuts, and how to shut them out.
fn opened_lock(plan: Plan, proposal: Proposal, lock: Key, cuts: Cuts) -> Text {
  lost = proposal.lost
  chosen = proposal.cuts_for(lost.cuts)
  described = "the lock of {lock.name}, which would accept {pinning.describe(lock)}"
  if not lock.chain().has(chosen) { return described }

  // Blame the cuts that only the chosen ones let in. A key below would follow a shared one.
  others = lock.chain().filter(pinned => pinned != chosen)
  is_below = proposal.new_cuts.any((_, now) => now == cuts)
  blamed = List.filled_by(cuts.size, at => Size(at)).filter(at => {
    others.all(pinned => pinned[at] != cuts[at]) and not (is_below and lost.shares[at])
  })

  if not blamed.is_empty() { return "{described}. Try another depth in {any_of(blamed)}" }

  // The lock's other pins let those cuts in, whatever the lost key's are.
  movable = movable_positions(plan, lost)
  if lost.has_in_branch(chosen) and not movable.is_empty() {
    return "{described}. Try changing a cut that {lost.name} shares, in {any_of(movable)}"
  }

  described
}
