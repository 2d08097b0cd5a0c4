import ./random_plans { random_model }
import ./plan_file

test "the keys found fit together, and leave room for more only where it says" (
  seed: Int,
  max_found: u8,
) {
  var model = random_model(seed)
  branches = survey(plan_file.parse(model.text()), max_found)
  for branch in branches {
    expect branch.found.size <= branch.candidates
    for key in branch.found { model.expect_to_add(key, branch.master.name) }
  }

  expect branches.sum(branch => branch.found.size) <= max_found
  for branch in branches {
    expect branch.has_more == not model.candidates(branch.master.name).is_empty()
  }
}

test "no candidate is counted for two branches" (seed: Int) {
  model = random_model(seed)
  branches = survey(plan_file.parse(model.text()), 0)
  distinct = Set.of(branches.flat_map(branch => model.candidates(branch.master.name)))
  expect branches.sum(branch => branch.candidates) == distinct.size
}

// With five depths two apart in each of four free positions, the trade's tables give 4^4 keys.
test "finds as many keys as a locksmith's two-step progression" {
  plan = plan_file.parse("cuts 4\ndepths 0-9\nmax-step 9\nmin-difference 1 by 2\nmaster Top 2468\n")
  expect survey(plan, 9999)[0].found.size >= 256
}

// The step from a floor's own cut leaves each of them different depths to start with.
test "floors that are alike get like shares of a search that stops early" {
  var text = "cuts 6\ndepths 0-9\nmax-step 5\nmin-difference 1\nmaster Top 354641\n"
  for cuts in ["41", "44", "47", "49"] {
    text.add("floor F{cuts} {cuts}4641 under Top shares 1 2\n")
  }

  branches = survey(plan_file.parse(text), 102)
  expect branches.map(branch => branch.found.size) == [21, 21, 20, 20, 20]
  expect branches.all(branch => branch.has_more)
}
