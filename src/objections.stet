// Says why the cuts that the manager chose can't be used, in words that help to pick again.
import ./cutting { Cuts, Rules }
import ./keys { Key }
import ./pinning
import ./plan { Misfit, Plan }
import ./rekeying { Objection }

pub fn explain(plan: Plan, lost: Key, cuts: Cuts, objection: Objection) -> Text {
  reason = match objection {
    :same_cuts => "those are the cuts of the lost key"
    :same_shared_cuts => if movable_positions(plan, lost) is some(positions) {
      "--all needs a change to a cut that {lost.name} shares, in position {positions}"
    } else {
      "--all needs a change to a shared cut, and {lost.name} shares none that it's free to change"
    }
    :misfit(misfit) => explain_misfit(plan, lost, misfit) + advice(plan, lost, cuts, misfit)
  }

  "can't give {lost.name} the cuts {plan.rules.show(cuts)}: {reason}"
}

// The positions that a key shares and its master doesn't, such as `3 or 4`.
fn movable_positions(plan: Plan, key: Key) -> Text? {
  parent = plan.master_of(key)
  var positions = List<Text>()
  for at, is_shared in key.shares {
    if is_shared and parent?.shares[at] != true { positions.push("{at + 1}") }
  }

  if positions.is_empty() { none } else { positions.join(" or ") }
}

fn explain_misfit(plan: Plan, lost: Key, misfit: Misfit) -> Text {
  rules = plan.rules
  key = misfit.key

  // The manager hasn't seen the new cuts of a key below the lost one.
  name = if key.name == lost.name { "it" } else { "{key.name} ({rules.show(key.cuts)})" }
  match misfit.refusal {
    :cannot_cut(:out_of_range(depth)) =>
      "{name} would have a cut of depth {depth}, outside {rules.shallowest}-{rules.deepest}"
    :cannot_cut(:too_steep(from, to)) =>
      "{name} would step from {from} to {to}, and the greatest step is {rules.max_step}"
    :retired => "{name} would have the cuts of a retired key"
    :near_retired(cuts) =>
      "{name} would be too close to {old_key(plan, lost, cuts)}. {least_difference(rules)}"
    :opened_by_retired(cuts) => {
      lock = "the lock of {key.name}, which would accept {pinning.describe(key)}"
      "{old_key(plan, lost, cuts)} would open {lock}"
    }
    :too_close(other) => "{name} would be too close to {other}. {least_difference(rules)}"
    :does_not_share(master, at) =>
      "{name} has to keep {master}'s cut of {lost.cuts[at]} in position {at + 1}"
    :opens(opener, lock) => "the key of {opener} would open the lock of {lock}"
    :overlaps(other) => {
      "the branches of {key.name} and {other} would overlap. "
        + "They need different cuts in a position that both share"
    }
    :cannot_cut(:wrong_length) | :no_master | :name_taken =>
      panic("a rekey keeps each key's length, master and name")
  }
}

// Names a key that's retired, or that this rekey would retire.
fn old_key(plan: Plan, lost: Key, cuts: Cuts) -> Text {
  shown = plan.rules.show(cuts)
  if cuts == lost.cuts { return "the lost key {shown}" }
  owner = plan.keys.first_where(key => key.cuts == cuts) else return "the retired key {shown}"
  "{owner.name}'s old key {shown}"
}

fn least_difference(rules: Rules) -> Text {
  by_gap = if rules.min_gap > 1 { ", by {rules.min_gap} depths or more" } else { "" }
  "Keys have to differ in at least {rules.min_differing.with_noun("cut")}{by_gap}"
}

// The other pins of a lock may let an old key in, whatever the master's unshared cuts are.
fn advice(plan: Plan, lost: Key, cuts: Cuts, misfit: Misfit) -> Text {
  if misfit.refusal is :opened_by_retired(_)
      and lost.has_in_branch(cuts)
      and movable_positions(plan, lost) is some(positions) {
    return ". Try changing a cut that {lost.name} shares, in position {positions}"
  }

  ""
}
