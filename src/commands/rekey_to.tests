// The `rekey` command, when `--to` gives the new cuts.
import server/scenarios { CommandResult, read_file, run_command }
import /src/samples { example_office, more_of_acme, office_with }
import ./helpers { allowance_of, refused, repin, run_issue, with_plan }

const deep_shop = """
  cuts 4
  depths 1-12
  max-step 8
  min-difference 1 by 2

  master House 6-10-4-8
  tenant Shop  2-10-4-8 under House shares 1  # ground floor
  door   Front 2-6-8-12 under Shop
  reserved door Store 2-4-10-6 under Shop

  """

const too_close = "Keys have to differ in at least 1 cut, by 2 depths or more"

// The lost key, its new cuts, and why they can't be used.
const unusable = [
  ("Acme.1", "574863", "those are the cuts of the lost key"),
  ("Acme.1", "574809", "it would step from 8 to 0, and the greatest step is 7"),
  ("Acme.1", "5-7-4-8-10-9", "it would have a cut of depth 10, outside 0-9"),
  ("Acme.1", "574629", "it has to keep Acme's cut of 8 in position 4"),
  ("Acme.1", "574885", "it would have the cuts of a retired key"),
  ("Acme.1", "574886", "it would be too close to the retired key 574885. {too_close}"),
  ("Acme.1", "574864", "it would be too close to the lost key 574863. {too_close}"),
  ("Acme.1", "574810", "Acme.2 (574810) would be too close to Acme.1. {too_close}"),
  ("Acme.1", "574841", "it would be too close to Acme. {too_close}"),
  (
    "Acme.1",
    "574847",
    "the key of Acme.1 (574847) would open the lock of Acme.3, which would accept 3/5 5/7 2/4 6/8 2/4 1/7",
  ),
  (
    "Floor-1",
    "134263",
    "the key of Floor-3 (132641) would open the lock of Floor-1, which would accept 1/3 3/5 2/4 2/6 4/6 1/3. Try another depth in position 1 or 2",
  ),
  (
    "Building",
    "938463",
    "the key of Acme.1 (574863) would open the lock of Acme, which would accept 5/9 3/7 2/4/8 4/6/8 4/6 1/3. Try another depth in position 5 or 6",
  ),
  ("Acme", "074841", "it has to keep Floor-1's cut of 5 in position 1"),
  ("Acme", "577941", "Acme.2 (577910) would step from 9 to 1, and the greatest step is 7"),
  (
    "Acme",
    "574899",
    "the lost key 574841 would open the lock of Acme.2, which would accept 3/5 5/7 2/4 6/8 1/4/9 0/1/9. Try changing a cut that Acme shares, in position 3 or 4",
  ),
  (
    "Floor-1",
    "714263",
    "the branches of Floor-2 and Floor-1 would overlap. They need different cuts in a position that both share",
  ),
]

fn expect_refusal(plan: Str, options: Str, message: Str) {
  with_plan(plan, () => {
    expect run_command("rekey plan {options}{each("", " --dry-run")}") == refused(message)
    expect read_file("plan") == plan
  })
}

test "a lost master and a lost door get the cuts that --to gives" with scenarios {
  building = """
    Key       Kind    Cuts    Replaces  Master    Lock accepts
    Building  master  938407  352641    -         9 3 8 4 0 7
    Floor-1   floor   572641  -         Building  5/9 3/7 2/8 4/6 0/4 1/7
    Floor-2   floor   712641  -         Building  7/9 1/3 2/8 4/6 0/4 1/7
    Floor-3   floor   132641  -         Building  1/9 3 2/8 4/6 0/4 1/7
    Acme      tenant  574841  -         Floor-1   5/9 3/7 2/4/8 4/6/8 0/4 1/7
    Acme.1    door    574863  -         Acme      5/9 3/7 2/4/8 4/6/8 0/4/6 1/3/7

    """
  door = """
    Key     Kind  Cuts    Replaces  Master  Lock accepts
    Acme.1  door  574829  574863    Acme    5/9 3/7 2/4/8 4/6/8 0/2/4 1/7/9

    """
  with_plan(example_office, () => {
    expect run_command("rekey plan --lost Building --to 938407")
      == CommandResult { stdout: building + repin }
    expect run_command("rekey plan --lost Acme.1 --to {each("574829", "5-7-4-8-2-9 --all")}")
      == CommandResult { stdout: door + repin }
    expect read_file("plan")
      == example_office.replace("352641", "938407").replace("574863", "574829")
        + "retired 352641  # was Building\nretired 574863  # was Acme.1\n"
  })
}

test "the keys below a master take the shared cuts that --to gives" with scenarios {
  expected = """
    Key     Kind    Cuts    Replaces  Master   Lock accepts
    Acme    tenant  576241  574841    Floor-1  3/5 5/7 2/6 2/6 4 1
    Acme.1  door    576263  574863    Acme     3/5 5/7 2/6 2/6 4/6 1/3

    Cut each key that replaces another, and repin every lock in this list.

    This was a dry run. Nothing is recorded, so no key may be cut from it.

    """
  with_plan(example_office, () => {
    expect run_command("rekey plan --lost Acme --to 576241 --dry-run")
      == CommandResult { stdout: expected }
    expect read_file("plan") == example_office
  })
}

test "a reserved door moves with its master, and its old cuts aren't retired" with scenarios {
  expected = """
    Key    Kind    Cuts       Replaces  Master  Lock accepts
    Shop   tenant  10-10-4-8  2-10-4-8  House   6/10 10 4 8
    Front  door    10-6-8-12  2-6-8-12  Shop    6/10 6/10 4/8 8/12

    """
  with_plan(deep_shop, () => {
    expect run_command("rekey plan --lost Shop --to 10-10-4-8 --all")
      == CommandResult { stdout: expected + repin }
    expect read_file("plan")
      == deep_shop.replace(" 2-", " 10-")
        + "retired 2-10-4-8  # was Shop\nretired 2-6-8-12  # was Front\n"
    expect run_issue("Shop", 1) == CommandResult {
      stdout: "Key    Kind  Cuts       Master  Lock accepts\nStore  door  10-4-10-6  Shop    6/10 4/10 4/10 6/8\n",
    }
  })
}

test "--to may put a door and another master's branch together, as no search would" with scenarios {
  with_plan(
    example_office.replace("574841", "574899") + "door Lobby 570027 under Floor-1\n",
    () => {
      outcome = run_command("rekey plan --lost {each("Lobby --to 574829", "Acme --to 570079")}")
      expect outcome.exit_code == 0 and outcome.stderr == ""
    },
  )
}

test "a door that --to puts inside another master's branch costs it compatible keys"
    with scenarios {
  with_plan(example_office, () => {
    expect run_command("rekey plan --lost Acme --to 576299").exit_code == 0
    expect run_issue("Floor-1", 1).exit_code == 0
    expect allowance_of("Acme") == 17
    expect run_command("rekey plan --lost Floor-1.1 --to 576227").exit_code == 0
    expect allowance_of("Acme") == 15
  })
}

test "cuts that would do for a top master are refused once the building has tenants"
    with scenarios {
  with_plan(example_office, () => {
    command = "rekey plan --lost Building --to 938407 --dry-run"
    expect run_command(command).exit_code == 0
    expect run_command("reserve plan --tenants 20 --keys 8").exit_code == 0

    outcome = run_command(command)
    expect outcome.exit_code == 2 and outcome.stderr.contains("would open the lock of Tenant-")
  })
}

test "--to is given once, with a whole row of cuts" with scenarios {
  expect_refusal(
    example_office,
    "--lost Acme.1 {each("--to 574827", "--to=574829")} --to 574829",
    "rekey takes --to only once, so choose one row of cuts",
  )
}

test "--to refuses a row that can't be read, and gives an example" with scenarios {
  expect_refusal(
    example_office,
    "--lost Acme --to={each("57482", "5748290", "", "57x829", "5-7-4-8-2-64", "-574829")}",
    "--to takes 6 cuts with depths 0-9, written like 574841",
  )
}

test "--to refuses a row that lacks the dashes that its depths need" with scenarios {
  expect_refusal(
    deep_shop,
    "--lost Shop --to 101048",
    "--to takes 4 cuts with depths 1-12, written like 2-10-4-8",
  )
}

test "cuts that can't be used are refused, with the reason" with scenarios {
  (name, cuts, reason) = each(unusable)
  expect_refusal(
    office_with(more_of_acme).replace("712641", "712699"),
    "--lost {name} --to {cuts}",
    "can't give {name} the cuts {cuts}: {reason}",
  )
}

test "a shift has to take each key below far enough from its old one" with scenarios {
  expect_refusal(
    example_office,
    "--lost Acme --to 575899",
    "can't give Acme the cuts 575899: Acme.1 (575863) would be too close to Acme.1's old key 574863. {too_close}",
  )
}

test "a shared cut isn't blamed for letting in a key that would take it too" with scenarios {
  lock = "the lock of Acme, which would accept 3/5 5/7 2/6 2/6 4/6 1/3"
  expect_refusal(
    example_office.replace("574863", "574843"),
    "--lost Acme --to 576263",
    "can't give Acme the cuts 576263: the key of Acme.1 (576243) would open {lock}. Try another depth in position 6",
  )
}

test "with --all, --to has to change a shared cut" with scenarios {
  (name, cuts, reason) = each(
    ("Building", "938407", "a shared cut, and Building shares none that it's free to change"),
    ("Acme", "574899", "a cut that Acme shares, in position 3 or 4"),
  )

  expect_refusal(
    example_office,
    "--lost {name} --to {cuts} --all",
    "can't give {name} the cuts {cuts}: --all needs a change to {reason}",
  )
}
