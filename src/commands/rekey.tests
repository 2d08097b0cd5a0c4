// The `rekey` command, when it searches for the new cuts.
import server/scenarios { CommandResult, read_file, run_command, write_file }
import /src/random_plans { filled, random_model }
import /src/samples { example_office, more_of_acme, office_with }
import ./helpers { blank_warning, no_replacement, refused, repin, run_issue, with_plan }

const full_shop = """
  cuts 2
  depths 1-3
  max-step 2
  min-difference 1
  master Shop 11 shares 1
  door Front 12 under Shop
  reserved door Back 13 under Shop

  """

const packed_shop = example_office + """
  tenant Shop 710021 under Floor-2 shares 3 4 5
  door Shop.1 710023 under Shop
  door Shop.2 710025 under Shop
  door Shop.3 710027 under Shop
  door Shop.4 710029 under Shop

  """

// Fills a plan, and loses a door of each master. A refusal has to name the master's rekey just when
// that command works. Returns its exit code after each refusal.
fn try_ways_out(seed: Int) -> List<Int> {
  model = filled(random_model(seed), period: 50)
  var exit_codes = List<Int>()
  for master in model.keys.filter(key => not key.is_door()) {
    door = model.keys.first_where(key => {
      key.is_door() and not key.is_reserved and key.parent == master.name
    }) else continue

    write_file("plan", model.text())
    outcome = run_command("rekey plan --lost {door.name}")
    if outcome.exit_code == 0 { continue }
    expect outcome.exit_code == 1 and outcome.stdout == "" and read_file("plan") == model.text()

    whole = run_command("rekey plan --lost {master.name} --all")
    works = whole.exit_code == 0
    expect outcome.stderr.ends_with(
      no_replacement(door.name, if works { master.name } else { none })
    )
    expect works == (read_file("plan")?.contains("  # was {door.name}\n") == true)
    expect whole.exit_code != 1 or whole.stderr.ends_with(no_replacement(master.name))
    exit_codes.push(whole.exit_code)
  }

  exit_codes
}

test "a lost door gets the key that would be issued next, and its old one is retired"
    with scenarios {
  expected = """
    Key     Kind  Cuts    Replaces  Master  Lock accepts
    Acme.1  door  574810  574863    Acme    3/5 5/7 2/4 6/8 1/4 0/1

    """
  with_plan(example_office, () => {
    command = "rekey plan --lost Acme.1"
    expect run_command("{command} --dry-run").stdout.starts_with(expected + repin)
    expect read_file("plan") == example_office

    expect run_command(command) == CommandResult { stdout: expected + repin }
    expect read_file("plan")
      == example_office.replace("574863", "574810") + "retired 574863  # was Acme.1\n"
  })
}

test "a lost master is the only key to change, if that shuts the old one out" with scenarios {
  expected = """
    Key       Kind    Cuts    Replaces  Master    Lock accepts
    Building  master  052641  352641    -         0 5 2 6 4 1
    Floor-1   floor   572641  -         Building  0/5 5/7 2 6 4 1
    Floor-2   floor   712641  -         Building  0/7 1/5 2 6 4 1
    Floor-3   floor   132641  -         Building  0/1 3/5 2 6 4 1
    Acme      tenant  574841  -         Floor-1   0/5 5/7 2/4 6/8 4 1
    Acme.1    door    574810  -         Acme      0/5 5/7 2/4 6/8 1/4 0/1

    """
  with_plan(example_office, () => {
    expect run_command("rekey plan --lost Acme.1").exit_code == 0
    expect run_command("rekey plan --lost Building") == CommandResult { stdout: expected + repin }
    expect read_file("plan")
      == example_office.replace("574863", "574810").replace("352641", "052641")
        + "retired 574863  # was Acme.1\nretired 352641  # was Building\n"
  })
}

test "a tenant whose old key would still open its doors moves to a new branch" with scenarios {
  expected = """
    Key     Kind    Cuts    Replaces  Master   Lock accepts
    Acme    tenant  570041  574841    Floor-1  3/5 5/7 0/2 0/6 4 1
    Acme.1  door    570000  574863    Acme     3/5 5/7 0/2 0/6 0/4 0/1
    Acme.3  door    570004  574827    Acme     3/5 5/7 0/2 0/6 0/4 1/4

    """
  moved = office_with(more_of_acme.replace("574810", "570002").replace("574827", "570004"))
  with_plan(office_with(more_of_acme), () => {
    expect run_command("rekey plan --lost Acme") == CommandResult { stdout: expected + repin }
    expect read_file("plan") == moved.replace("574841", "570041").replace("574863", "570000") + """
      retired 574841  # was Acme
      retired 574863  # was Acme.1
      retired 574827  # was Acme.3

      """
    expect run_issue("Acme", 1) == CommandResult {
      stdout: "Key     Kind  Cuts    Master  Lock accepts\nAcme.2  door  570002  Acme    3/5 5/7 0/2 0/6 0/4 1/2\n",
    }
  })
}

test "--all replaces a tenant's doors, though a new master would have done" with scenarios {
  expected = """
    Key     Kind    Cuts    Replaces  Master   Lock accepts
    Acme    tenant  570041  574899    Floor-1  3/5 5/7 0/2 0/6 4 1
    Acme.1  door    570000  574863    Acme     3/5 5/7 0/2 0/6 0/4 0/1

    """
  with_plan(example_office.replace("574841", "574899"), () => {
    expect run_command("rekey plan --lost Acme --dry-run").stdout.contains("574863  -  ")
    expect run_command("rekey plan --lost Acme --all") == CommandResult { stdout: expected + repin }
  })
}

test "a floor with tenants shifts, and each key below keeps its other cuts" with scenarios {
  expected = """
    Key      Kind    Cuts    Replaces  Master    Lock accepts
    Floor-1  floor   072641  572641    Building  0/3 5/7 2 6 4 1
    Acme     tenant  074841  574841    Floor-1   0/3 5/7 2/4 6/8 4 1
    Acme.1   door    074863  574863    Acme      0/3 5/7 2/4 6/8 4/6 1/3
    Acme.3   door    074827  574827    Acme      0/3 5/7 2/4 6/8 2/4 1/7

    """
  dry_run = "\nThis was a dry run. Nothing is recorded, so no key may be cut from it.\n"
  before = office_with(more_of_acme)
  with_plan(before, () => {
    expect run_command("rekey plan --lost Floor-1 --dry-run")
      == CommandResult { stdout: expected + repin + dry_run }
    expect read_file("plan") == before

    expect run_command("rekey plan --lost Floor-1") == CommandResult { stdout: expected + repin }
    expect read_file("plan") == before.replace(" 57", " 07").replace("074885", "574885") + """
      retired 572641  # was Floor-1
      retired 574841  # was Acme
      retired 574863  # was Acme.1
      retired 574827  # was Acme.3

      """
  })
}

test "--all can't replace the keys below a top master that shares nothing" with scenarios {
  with_plan(example_office, () => {
    expect run_command("rekey plan --lost Building --all") == CommandResult {
      exit_code: 1,
      stderr: "keyroom: found no safe replacement for Building, so nothing was changed\n",
    }

    expect read_file("plan") == example_office
  })
}

test "a lost door in a full branch uses up a reserved one, until there are none" with scenarios {
  expected = """
    Key    Kind  Cuts  Replaces  Master  Lock accepts
    Front  door  13    12        Shop    1 1/3

    """
  after = full_shop.cut_text("door").0 + "door Front 13 under Shop\nretired 12  # was Front\n"
  with_plan(full_shop, () => {
    expect run_command("rekey plan --lost Front")
      == CommandResult { stdout: expected + repin, stderr: blank_warning("Front") }
    expect read_file("plan") == after

    expect run_command("rekey plan --lost Front")
      == CommandResult { exit_code: 1, stderr: no_replacement("Front", master: "Shop") }

    expect read_file("plan") == after
  })
}

test "a lost door with no replacement points to a rekey of its whole branch" with scenarios {
  expected = """
    Key     Kind    Cuts    Replaces  Master   Lock accepts
    Shop    tenant  710051  710021    Floor-2  3/7 1/5 0/2 0/6 4/5 1
    Shop.1  door    710053  710023    Shop     3/7 1/5 0/2 0/6 4/5 1/3
    Shop.2  door    710055  710025    Shop     3/7 1/5 0/2 0/6 4/5 1/5
    Shop.3  door    710057  710027    Shop     3/7 1/5 0/2 0/6 4/5 1/7
    Shop.4  door    710059  710029    Shop     3/7 1/5 0/2 0/6 4/5 1/9

    """
  with_plan(packed_shop, () => {
    expect run_command("rekey plan --lost Shop.1{each("", " --all", " --dry-run")}")
      == CommandResult { exit_code: 1, stderr: no_replacement("Shop.1", master: "Shop") }
    expect read_file("plan") == packed_shop

    expect run_command("rekey plan --lost Shop --all") == CommandResult { stdout: expected + repin }
  })
}

test "a tenant that's reserved one more door than it's issued can replace a lost key"
    with scenarios {
  with_plan(example_office, () => {
    (keys, stderr) = each((4, no_replacement("Tenant-1.1", master: "Tenant-1")), (5, ""))
    expect run_command("reserve plan --tenants 20 --keys {keys}").exit_code == 0
    expect run_issue("Tenant-1", 4).exit_code == 0
    expect run_command("rekey plan --lost Tenant-1.1").stderr == stderr
  })
}

test "a rekey is for one issued key" with scenarios {
  with_plan(full_shop, () => {
    expect run_command("rekey plan --lost Side") == refused("the plan has no key named Side")
    expect run_command("rekey plan --lost Back")
      == refused("Back is only reserved, so it has no key to lose")
    expect run_command("rekey {each("--lost Shop plan", "plan --lost=Front")} --lost Front")
      == refused("rekey takes --lost only once, so run it for each key")
    expect read_file("plan") == full_shop
  })
}

test "a door's refusal points to its master's rekey just when that would work" (seed: Int)
    with scenarios {
  with_plan("", () => { _ = try_ways_out(seed) })
}

test "filled random plans have masters whose rekey works, has no room, or is only reserved"
    with scenarios {
  with_plan("", () => {
    var exit_codes = List<Int>()
    for seed in 0..20 { exit_codes += try_ways_out(seed) }
    for code in 0..=2 { expect exit_codes.count(other => other == code) >= 2 }
  })
}
