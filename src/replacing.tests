import sim
import tasks
import ./plan_file
import ./samples { small_office }

const office = small_office + """
  reserved door Acme.2 2552 under Acme
  reserved door Hall 2223 under Ground
  door Lobby 2332 under Ground

  """

// Gives each named key its cuts. The first is the lost one.
fn apply(text: Str, changes: [(Text, Cuts)], spare: Str = "") {
  plan = plan_file.parse(text)
  proposal = Proposal {
    lost: named(plan, changes[0].0),
    new_cuts: Map.of(changes, ((name, cuts)) => (named(plan, name).cuts, cuts)),
    spare: plan.find(spare),
  }

  rekeyed = proposal.applied_to(plan)
  expect rekeyed.plan.retired.has(proposal.lost.cuts)
}

fn is_stopped(text: Str, changes: [(Text, Cuts)], spare: Str = "") -> Bool {
  sim.allow_panics(1)
  tasks.isolated(() => apply(text, changes, spare)) catch _ { return true }
  false
}

// The key that the proposal is refused for, and why.
fn misfit_in(text: Str, changes: [(Text, Cuts)]) -> (Text, Refusal)? {
  apply(text, changes) catch Misfit(misfit) { return (misfit.key.name, misfit.refusal) }
  none
}

fn named(plan: Plan, name: Str) -> Key { plan.find(name) else panic("there's no {name}") }

test "a fair proposal passes" {
  apply(office, [("Acme.1", [2, 5, 2, 1])])
  apply(office, [("Acme.1", [2, 5, 5, 2])], spare: "Acme.2")
  apply(office, [("Building", [5, 4, 1, 4])])
}

test "a search can't keep the lost key, or change a key outside its branch" {
  expect is_stopped(office, [("Acme.1", [2, 5, 2, 5])])
  expect is_stopped(office, [("Acme.1", [2, 5, 2, 1]), ("Lobby", [2, 3, 3, 3])])
}

test "a search can't leave a lock of the branch open to a retired key, old or new" {
  by_lost_key = Refusal.opened_by_retired([2, 5, 1, 4])
  expect misfit_in(office, [("Acme", [2, 5, 4, 6])]) == ("Acme.2", by_lost_key)
  expect misfit_in(small_office, [("Acme", [2, 5, 4, 3])]) == ("Acme", by_lost_key)
  expect misfit_in("{office}retired 1521\n", [("Acme.1", [2, 5, 2, 1])])
    == ("Acme.1", :opened_by_retired([1, 5, 2, 1]))
}

test "a search can't give a key cuts that are near a retired key's" {
  shop = "cuts 1\ndepths 0-9\nmax-step 0\nmin-difference 1 by 2\nmaster Shop 1\nretired 5\n"
  expect misfit_in(shop, [("Shop", [2])]) == ("Shop", :near_retired([1]))
  expect misfit_in(shop, [("Shop", [4])]) == ("Shop", :near_retired([5]))
  apply(shop, [("Shop", [3])])
}

test "a search can't use up a door that's issued, or somebody else's, or that it doesn't need" {
  expect is_stopped(office, [("Lobby", [2, 2, 2, 3])], spare: "Acme.2")
  expect is_stopped(office, [("Acme.1", [2, 5, 2, 1])], spare: "Acme.2")
  expect is_stopped(office.replace("reserved ", ""), [("Lobby", [2, 2, 2, 3])], spare: "Hall")
}

test "cuts that the plan can't hold are refused with the key at fault, and the reason" {
  expect misfit_in(office, [("Acme.1", [2, 5, 6, 1])]) == ("Acme.1", :cannot_cut(:too_steep(6, 1)))
  expect misfit_in(office, [("Acme.1", [2, 5, 3, 6])]) == ("Acme.1", :retired)
  expect misfit_in(office, [("Acme.1", [2, 5, 5, 2])]) == ("Acme.2", :too_close("Acme.1"))
}
