// What a rekey does to a plan. A search proposes the new cuts, and they only reach the plan through
// the check here.
import ./cutting { Cuts }
import ./keys { Key }
import ./plan { Plan }

pub data Proposal {
  lost: Key,
  new_cuts: Map<Cuts, Cuts>,  // by the old cuts. Any other key keeps its own.
  spare: Key? = none,         // a reserved door that gives its cuts to the lost one
}

// A row of the locksmith's list. The key may be the same as before, but its lock isn't.
pub data Replacement { was: Key, now: Key }

fn Proposal.cuts_for(self, cuts: Cuts) -> Cuts { @new_cuts.get(cuts) else cuts }

fn Proposal.recut(self, key: Key) -> Key {
  Key { ..key, cuts: @cuts_for(key.cuts), masters: key.masters.map(cuts => @cuts_for(cuts)) }
}

// The lost key and every issued key below it.
pub fn Proposal.list(self, plan: Plan) -> List<Replacement> {
  issued = plan.keys.filter(key => not key.is_reserved and @lost.heads(key))
  issued.map(key => Replacement { was: key, now: @recut(key) })
}

// Whether this key of the old plan comes through safely, given all the keys that will be retired.
fn Proposal.is_safe_for(self, plan: Plan, newly_retired: [Cuts], key: Key) -> Bool {
  now = @recut(key)
  if newly_retired.any(cuts => now.is_opened_by(cuts)) { return false }
  if not @lost.heads(key) { return now == key }
  if plan.retired.any(cuts => now.is_opened_by(cuts)) { return false }

  now.cuts == key.cuts
    or (plan.retired.all(cuts => plan.rules.differ_enough(now.cuts, cuts))
      and newly_retired.all(cuts => plan.rules.differ_enough(now.cuts, cuts)))
}

fn Proposal.may_use_up(self, spare: Key) -> Bool {
  spare.is_reserved
    and spare.kind == :door
    and @lost.kind == :door
    and spare.masters == @lost.masters
    and spare.cuts == @cuts_for(@lost.cuts)
}

// Returns the rekeyed plan. A proposal that broke a rule would be a bug in its search.
pub fn Proposal.applied_to(self, plan: Plan) -> Plan {
  kept = plan.keys.filter(key => @spare != key)
  replaced = plan.keys.filter(key => not key.is_reserved and @cuts_for(key.cuts) != key.cuts)
  newly_retired = replaced.map(key => key.cuts)

  if not replaced.has(@lost) { panic("the search left the lost key in use") }
  if @spare is some(spare) and not @may_use_up(spare) {
    panic("the search used up a key that isn't the lost door's to take")
  }

  if not kept.all(key => @is_safe_for(plan, newly_retired, key)) {
    panic("the search proposed an unsafe rekey")
  }

  Plan.of(plan.rules, (copy plan.retired) + newly_retired, kept.map(key => @recut(key)))
}
