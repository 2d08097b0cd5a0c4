import sim
import tasks
import ./plan_file
import ./samples { small_office }

const office = small_office + """
  reserved door Acme.2 2552 under Acme
  reserved door Hall 2223 under Ground
  door Lobby 2332 under Ground

  """

// Gives each named key its cuts. The first is the lost one.
fn apply(text: Str, changes: [(Text, Cuts)], spare: Str = "") {
  plan = plan_file.parse(text)
  proposal = Proposal {
    lost: named(plan, changes[0].0),
    new_cuts: Map.of(changes, ((name, cuts)) => (named(plan, name).cuts, cuts)),
    spare: plan.find(spare),
  }

  expect proposal.applied_to(plan).plan.retired.has(proposal.lost.cuts)
}

fn is_stopped(text: Str, changes: [(Text, Cuts)], spare: Str = "") -> Bool {
  sim.allow_panics(1)
  tasks.isolated(() => apply(text, changes, spare)) catch _ { return true }
  false
}

fn named(plan: Plan, name: Str) -> Key { plan.find(name) else panic("there's no {name}") }

test "a fair proposal passes" {
  apply(office, [("Acme.1", [2, 5, 2, 1])])
  apply(office, [("Acme.1", [2, 5, 5, 2])], spare: "Acme.2")
  apply(office, [("Building", [5, 4, 1, 4])])
}

test "a search can't keep the lost key, or change a key outside its branch" {
  expect is_stopped(office, [("Acme.1", [2, 5, 2, 5])])
  expect is_stopped(office, [("Acme.1", [2, 5, 2, 1]), ("Lobby", [2, 3, 3, 3])])
}

test "a search can't leave a lock of the branch open to a retired key, old or new" {
  expect is_stopped(office, [("Acme", [2, 5, 4, 6])])
  expect is_stopped("{office}retired 1521\n", [("Acme.1", [2, 5, 2, 1])])
}

test "a search can't give a key cuts that are near a retired key's" {
  shop = "cuts 1\ndepths 0-9\nmax-step 0\nmin-difference 1 by 2\nmaster Shop 1\nretired 5\n"
  expect is_stopped(shop, [("Shop", [each(2, 4)])])
  apply(shop, [("Shop", [3])])
}

test "a search can't use up a door that's issued, or somebody else's, or that it doesn't need" {
  expect is_stopped(office, [("Lobby", [2, 2, 2, 3])], spare: "Acme.2")
  expect is_stopped(office, [("Acme.1", [2, 5, 2, 1])], spare: "Acme.2")
  expect is_stopped(office.replace("reserved ", ""), [("Lobby", [2, 2, 2, 3])], spare: "Hall")
}
