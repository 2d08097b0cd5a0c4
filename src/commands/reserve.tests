// The `reserve` command.
import server/scenarios { CommandResult, read_file, run_command }
import /src/random_plans { filled }
import /src/samples { corner_shop, example_office, small_office }
import ./helpers { refused, run_issue, with_plan }

const inherited_floor = """
  cuts 6
  depths 0-9
  max-step 7
  min-difference 1 by 2
  master Building 352641
  floor Floor-1 572641 under Building shares 1 2
  tenant Acme 572663 under Floor-1 shares 5 6

  """

const seven_cuts = """
  cuts 7
  depths 0-9
  max-step 7
  min-difference 1
  master Building 3526415
  floor Floor-1 5726415 under Building shares 1 2

  """

const close_floors = """
  cuts 6
  depths 0-9
  max-step 7
  min-difference 3
  master B 311763
  floor F1 424533 under B shares 1 2
  floor F2 415852 under B shares 1 2

  """

const crossed_floor = """
  cuts 6
  depths 0-9
  max-step 7
  min-difference 2
  master B 258576
  floor F 667881 under B shares 1 2
  tenant T 663247 under F shares 3 6

  """

const crossed_beside_neighbor = """
  cuts 6
  depths 0-9
  max-step 7
  min-difference 2
  master B 876169
  floor F1 392427 under B shares 1 2
  tenant T 394392 under F1 shares 3 5
  floor F2 367437 under B shares 1 2

  """

const mixed_floors = """
  cuts 6
  depths 0-9
  max-step 7
  min-difference 1 by 2
  master Building 352641
  floor Floor-1 572641 under Building shares 1 2
  floor Floor-2 712641 under Building shares 1 2
  floor Floor-3 132641 under Building shares 1 2
  tenant Acme 572663 under Floor-1 shares 5 6
  reserved tenant Birch 714841 under Floor-2 shares 3 4
  master Plant 134841 under Floor-3 shares 3 4

  """

// The table's rows from a reserve that has to succeed.
fn reserved_rows(options: Str) -> List<Text> {
  outcome = run_command("reserve plan --keys 8 {options}")
  expect outcome.exit_code == 0
  outcome.stdout.cut_text("\n\n").0.lines()[1..].map(line => copy line)
}

test "README.md's example fits twenty tenants, and issues one tenant's keys" with scenarios {
  expected = """
    Key         Kind    Cuts    Master    Lock accepts
    Tenant-1    tenant  710041  Floor-2   3/7 1/5 0/2 0/6 4 1
    Tenant-1.1  door    710000  Tenant-1  3/7 1/5 0/2 0/6 0/4 0/1
    Tenant-1.2  door    710002  Tenant-1  3/7 1/5 0/2 0/6 0/4 1/2
    Tenant-1.3  door    710004  Tenant-1  3/7 1/5 0/2 0/6 0/4 1/4

    """
  with_plan(example_office, () => {
    dry_run = run_command("reserve plan --tenants 20 --keys 8 --dry-run")
    reserved = run_command("reserve plan --tenants 20 --keys 8")
    expect reserved.exit_code == 0 and dry_run.stdout.starts_with(reserved.stdout)
    expect reserved.stdout.contains("The plan has room for 20 tenants")
    expect run_issue("Tenant-1", 3) == CommandResult { stdout: expected }
  })
}

test "reserve sets branches aside, and issue hands out their keys later" with scenarios {
  expected = """
    Tenant    Under     Shares
    Tenant-1  Upstairs  31**
    Tenant-2  Ground    21**

    The plan has room for 2 tenants, each with a master and 1 door key.

    """
  with_plan(small_office, () => {
    command = "reserve plan --tenants 2 --keys 1 --shares 2"
    expect run_command("{command} --dry-run").stdout.starts_with(expected)
    expect read_file("plan") == small_office

    expect run_command(command) == CommandResult { stdout: expected }
    expect run_command("issue plan --under Tenant-2 --keys 1").exit_code == 0
    expect read_file("plan") == small_office + """
      reserved tenant Tenant-1 3114 under Upstairs shares 1 2
      reserved door Tenant-1.1 3121 under Tenant-1
      tenant Tenant-2 2114 under Ground shares 1 2
      door Tenant-2.1 2121 under Tenant-2

      """
  })
}

// Floor-2's own last cut leaves its smallest branches eight doors, where the others' have nine.
// Floor-1 has Acme already.
test "a floor that needs larger branches still gets its share of the tenants" with scenarios {
  with_plan(example_office.replace("712641", "712645").replace(" by 2", ""), () => {
    table = run_command("reserve plan --tenants 20 --keys 9").stdout
    expect ["Floor-1", "Floor-2", "Floor-3"].map(floor => table.count(floor)) == [6, 7, 7]
  })
}

test "a floor goes on with its tenants' positions, unless others are named" with scenarios {
  expected = """
    Tenant    Under    Shares
    Tenant-1  Floor-1  57**00
    Tenant-2  Floor-1  57**02
    Tenant-3  Floor-1  57**04

    The plan has room for 3 tenants, each with a master and 8 door keys.

    """
  with_plan(inherited_floor, () => {
    expect run_command("reserve plan --tenants 38 --keys 8").stderr.contains("found room for 37 ")
    expect run_command("reserve plan --tenants 3 --keys 8") == CommandResult { stdout: expected }

    named = run_command("reserve plan --tenants 1 --keys 8 --shares 3,4")
    expect named.exit_code == 1 and named.stdout == "" and named.stderr.contains("found room for 0")
  })
}

test "tenants who sign one at a time are spread over the floors" with scenarios {
  with_plan(example_office, () => {
    expect reserved_rows("--tenants 1") == ["Tenant-1  Floor-2  7100**"]
    expect reserved_rows("--tenants 2")
      == ["Tenant-2  Floor-3  1300**", "Tenant-3  Floor-1  5700**"]

    for _ in 3..20 { _ = reserved_rows("--tenants 1") }
    plan = read_file("plan") else panic("the plan is gone")
    expect [1, 2, 3].map(floor => plan.count("under Floor-{floor}")) == [7, 7, 7]
  })
}

// Here many branches are too small with the first master that they could have, but not with the
// one that's left once a neighbor has moved in.
test "one command finds the room that tenants who sign one at a time would" with scenarios {
  with_plan(example_office.replace("min-difference 1 by 2", "min-difference 2"), () => {
    (shares, in_turn) = each(("--shares 3,4", 90), ("", 84))
    rows = reserved_rows("--tenants 90 {shares}")
    expect every at in 0..in_turn { rows[at].contains(["Floor-2", "Floor-3", "Floor-1"][at % 3]) }

    // Floor-1 only drops out if it has given out a large branch, and so is really full.
    one_more = run_command("reserve plan --tenants 1 --keys 8 --under Floor-1 {shares}")
    expect one_more.exit_code == if in_turn == rows.size { 0 } else { 1 }
  })
}

test "an empty floor has room, though its first branches are all too small" with scenarios {
  expected = """
    Tenant    Under    Shares
    Tenant-1  Floor-1  57*1000
    Tenant-2  Floor-1  57*1001
    Tenant-3  Floor-1  57*1002

    The plan has room for 3 tenants, each with a master and 8 door keys.

    """
  with_plan(seven_cuts, () => {
    command = "reserve plan --keys 8 --shares 4,5,6,7"
    expect run_command("{command} --tenants 20 --dry-run").exit_code == 0
    expect run_command("{command} --tenants 3") == CommandResult { stdout: expected }
  })
}

test "a floor that was full gets another try once its neighbor has filled" with scenarios {
  expected = """
    Tenant    Under  Shares
    Tenant-1  F1     422***
    Tenant-2  F2     412***
    Tenant-3  F1     423***
    Tenant-4  F2     413***
    Tenant-5  F1     425***
    Tenant-6  F1     426***
    Tenant-7  F2     416***
    Tenant-8  F2     418***
    Tenant-9  F2     417***

    The plan has room for 9 tenants, each with a master and 8 door keys.

    """
  with_plan(close_floors, () => {
    expect run_command("reserve plan --tenants 9 --keys 8") == CommandResult { stdout: expected }

    more = run_command("reserve plan --tenants 1 --keys 8")
    expect more.exit_code == 1 and more.stdout == "" and more.stderr.contains("found room for 0")
  })
}

test "a floor only follows its tenant's layout once its own have no more" with scenarios {
  expected = """
    Tenant     Under  Shares
    Tenant-1   F      6601**
    Tenant-2   F      6612**
    Tenant-3   F      6623**
    Tenant-4   F      6644**
    Tenant-5   F      6656**
    Tenant-6   F      6667**
    Tenant-7   F      6602**
    Tenant-8   F      669***
    Tenant-9   F      667***
    Tenant-10  F      668***
    Tenant-11  F      6603**
    Tenant-12  F      6613**
    Tenant-13  F      6614**
    Tenant-14  F      6616**
    Tenant-15  F      6643**
    Tenant-16  F      663**2

    The plan has room for 16 tenants, each with a master and 8 door keys.

    """
  with_plan(crossed_floor, () => {
    expect run_command("reserve plan --tenants 17 --keys 8").stderr.contains("found room for 16 ")
    expect run_command("reserve plan --tenants 16 --keys 8") == CommandResult { stdout: expected }
  })
}

test "floors that are filled together may lose tenants by following, and a named layout fit more"
    with scenarios {
  with_plan(crossed_beside_neighbor, () => {
    outcome = run_command("reserve plan --tenants 22 --keys 8")
    expect outcome.exit_code == 1 and outcome.stdout == ""
    expect outcome.stderr.contains("found room for 21 of the 22")
    expect reserved_rows("--tenants 33 --shares 3,4").size == 33
  })
}

test "issued and reserved tenants count against a floor, and other masters don't" with scenarios {
  expected = """
    Tenant    Under    Shares
    Tenant-1  Floor-3  1300**
    Tenant-2  Floor-1  57**00
    Tenant-3  Floor-2  7100**
    Tenant-4  Floor-3  1302**

    The plan has room for 4 tenants, each with a master and 8 door keys.

    """
  with_plan(mixed_floors, () => {
    expect run_command("reserve plan --tenants 4 --keys 8") == CommandResult { stdout: expected }
  })
}

test "a tie goes to the master that --under names first" with scenarios {
  with_plan(mixed_floors.replace("floor ", "master "), () => {
    expect reserved_rows("--tenants 3 --under Floor-2 --under Floor-3 --under Floor-1")
      == ["Tenant-1  Floor-3  1300**", "Tenant-2  Floor-2  7100**", "Tenant-3  Floor-3  1302**"]
  })
}

test "tenants get the name that's asked for, with a number that's free" with scenarios {
  with_plan(small_office.replace("Upstairs", "Shop-1"), () => {
    expect run_command("reserve plan --tenants 1 --keys 1 --name Shop").stdout.contains("\nShop-2 ")
  })
}

test "tenants are named and placed as asked, and one's keys are then issued" with scenarios {
  reserved = """
    Tenant  Under    Shares
    Shop-1  Floor-3  1300**
    Shop-2  Floor-2  7100**
    Shop-3  Floor-3  1302**

    The plan has room for 3 tenants, each with a master and 6 door keys.

    """
  issued = """
    Key       Kind    Cuts    Master   Lock accepts
    Shop-2    tenant  710041  Floor-2  3/7 1/5 0/2 0/6 4 1
    Shop-2.1  door    710000  Shop-2   3/7 1/5 0/2 0/6 0/4 0/1
    Shop-2.2  door    710002  Shop-2   3/7 1/5 0/2 0/6 0/4 1/2

    """
  with_plan(example_office, () => {
    options = "--tenants 3 --keys 6 --under Floor-3 --under Floor-2 --name Shop"
    expect run_command("reserve plan {options}") == CommandResult { stdout: reserved }
    expect run_issue("Shop-2", 2) == CommandResult { stdout: issued }
  })
}

test "a top master has too few candidates for tenants who need more keys than it has"
    with scenarios {
  with_plan(corner_shop, () => {
    outcome = run_command("reserve plan --tenants 10 --keys 8 --under House")
    expect outcome.exit_code == 1 and outcome.stdout == ""
    expect outcome.stderr.contains("too few candidates")
  })
}

test "reserve says whether the tenants surely don't fit, or just weren't fitted" with scenarios {
  with_plan(small_office, () => {
    found = "keyroom: found room for 4 of the 5 tenants, so nothing was reserved."
    command = "reserve plan --under Ground --under Ground --shares 2 --tenants 5"
    expect run_command("{command} --keys 9")
      == CommandResult { exit_code: 1, stderr: "{found} Another layout might fit more\n" }
    expect run_command("{command} --keys 40").stderr.ends_with("too few candidates for them all\n")
    expect read_file("plan") == small_office
  })
}

test "a huge number of tenants is refused for lack of room" with scenarios {
  with_plan(small_office, () => {
    tenants = each(92337203685477580, Int.max_value())
    outcome = run_command("reserve plan --under Ground --shares 2 --tenants {tenants} --keys 9")
    expect outcome.exit_code == 1 and outcome.stdout == ""
    expect outcome.stderr.contains("found room for 4 of the {tenants} tenants")
  })
}

test "reserve refuses options that don't suit the plan" with scenarios {
  with_plan(small_office.replace("floor ", "master"), () => {
    command = "reserve plan --tenants 1 --keys 1"
    expect run_command(command) == refused("the plan has no floors, so name a master with --under")
    expect run_command("{command} --under Ground --shares {each("0", "5", "2,")}")
      == refused("--shares takes positions from 1 to 4, with commas between them")
    expect run_command("{command} --under Ground --name 'a b'").exit_code == 2
  })
}
