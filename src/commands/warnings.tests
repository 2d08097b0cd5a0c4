// The warnings about retired keys that still open a lock, and about blanks.
import server/scenarios { CommandResult, read_file, run_command, write_file }
import /src/choices { choose_master, choose_row }
import /src/model { Model }
import /src/plan_file
import /src/random_plans { random_model }
import /src/reports
import /src/samples { example_office, small_office }
import ./helpers { UpToFour, blank_warning, refused, run_issue, with_plan }

const shallow_shop = """
  cuts 4
  depths 1-12
  max-step 8
  min-difference 1 by 2

  master House 6-8-1-1
  tenant Shop  1-8-1-1 under House shares 1
  door   Front 1-1-5-7 under Shop
  door   Store 1-4-9-3 under Shop

  """

// The printed locks that have the lowest depth in every pin stack, going by the output alone.
fn blank_locks(model: Model, output: Str) -> List<Text> {
  rows = output.cut_text("\n\n").0.lines()
  if not rows[0].ends_with("Lock accepts") { return [] }
  rows[1..].filter_map(row => {
    cells = row.words().list()
    stacks = cells.last_items(model.cut_count)
    if stacks.all(stack => stack.split('/').has("{model.shallowest}")) {
      copy cells[0]
    } else {
      none
    }
  })
}

test "a retired key that still opens a door gets a warning" with scenarios {
  with_plan("{small_office}retired 1524\n", () => {
    (command, later) =
      each(("list plan", ""), ("issue plan --under Ground --keys 1", blank_warning("Ground.1")))
    outcome = run_command(command)
    expect outcome.exit_code == 0
    expect outcome.stderr
      == "keyroom: warning: the retired key 1524 opens the lock of Acme.1\n{later}"
  })
}

test "a retired key's warning doesn't stop a list, and a reserved door has no key to lose"
    with scenarios {
  expected = """
    Key       Kind    Cuts    Master    Lock accepts
    Building  master  352641  -         3 5 2 6 4 1
    Floor-1   floor   572641  Building  3/5 5/7 2 6 4 1
    Floor-2   floor   712641  Building  3/7 1/5 2 6 4 1
    Floor-3   floor   132641  Building  1/3 3/5 2 6 4 1
    Acme      tenant  574841  Floor-1   3/5 5/7 2/4 6/8 4 1
    Acme.1    door    574863  Acme      3/5 5/7 2/4 6/8 4/6 1/3

    """
  warning = "keyroom: warning: the retired key 352663 opens the lock of Acme.1\n"
  with_plan("{example_office}reserved door Acme.2 574810 under Acme\nretired 352663\n", () => {
    expect run_command("list plan") == CommandResult { stdout: expected, stderr: warning }
    expect run_command("rekey plan --lost Acme.2") == CommandResult {
      exit_code: 2,
      stderr: "{warning}keyroom: Acme.2 is only reserved, so it has no key to lose\n",
    }
  })
}

test "an issue that a retired key leaves no room for says so" with scenarios {
  with_plan("{small_office}retired 1514\n", () => {
    expect run_command("issue plan --under Acme --keys 1") == CommandResult {
      exit_code: 1,
      stderr: """
        keyroom: warning: the retired key 1514 opens the lock of Acme, Acme.1
        keyroom: found 0 of the 1 keys, so none was issued

        """,
    }
  })
}

test "a key with the lowest depth in every position is issued, with a warning" with scenarios {
  expected = """
    Key         Kind  Cuts    Master    Lock accepts
    Building.1  door  000000  Building  0/3 0/5 0/2 0/6 0/4 0/1

    """
  with_plan(example_office, () => {
    expect run_command("issue plan --under Building --keys 1")
      == CommandResult { stdout: expected, stderr: blank_warning("Building.1") }
  })
}

test "retiring the blank's row keeps it out of new locks, and a rekey retires it too"
    with scenarios {
  with_plan("{example_office}retired 000000\n", () => {
    outcome = run_issue("Building", 20)
    expect outcome.exit_code == 0 and outcome.stderr == ""

    write_file("plan", "{example_office}door Hall 000000 under Building\n")
    expect run_command("rekey plan --lost Hall").stderr == ""
    expect read_file("plan")?.ends_with("retired 000000  # was Hall\n") == true
  })
}

test "a lock gets a warning even if it only takes a blank with its masters' cuts" with scenarios {
  expected = """
    Key    Kind    Cuts     Master  Lock accepts
    House  master  6-8-1-1  -       6 8 1 1
    Shop   tenant  1-8-1-1  House   1/6 8 1 1
    Front  door    1-1-5-7  Shop    1/6 1/8 1/5 1/7
    Store  door    1-4-9-3  Shop    1/6 4/8 1/9 1/3

    """
  with_plan(shallow_shop, () => {
    expect run_command("list plan")
      == CommandResult { stdout: expected, stderr: blank_warning("Front") }
  })
}

test "every command starts with the plan's warnings, whether or not it's then refused" (
  seed: Int,
  choice: u8,
  keys: UpToFour,
  is_dry_run: Bool,
) with scenarios {
  model = random_model(seed)
  warnings = reports.retired_key_warnings(plan_file.parse(model.text()))
  master = choose_master(model, choice)
  options = "--keys {keys}{if is_dry_run { " --dry-run" } else { "" }}"
  with_plan(model.text(), () => {
    for command in [
      "count plan --find 0",
      "list plan",
      "issue plan --under {master} {options}",
      "issue plan --under Nobody {options}",
      "rekey plan --lost {master} --dry-run",
      "rekey plan --lost {master} --to {model.written(model.every_row()[0])} --dry-run",
      "reserve plan --under {master} --tenants 1 {options}",
    ] {
      outcome = run_command(command)
      messages = outcome.stderr.lines()
      later = if outcome.exit_code == 0 { blank_locks(model, outcome.stdout).size } else { 1 }
      expect messages.size == warnings.size + later
      for at, warning in warnings { expect messages[at] == "keyroom: warning: {warning}" }
    }
  })
}

test "a command warns of just the locks that it prints and that a blank may open" (
  seed: Int,
  choice: u8,
  row: u16,
  keys: UpToFour,
) with scenarios {
  model = random_model(seed)
  master = choose_master(model, choice)
  lost = model.keys[choice % model.keys.size]
  with_plan(model.text(), () => {
    for command in [
      "rekey plan --lost {lost.name} --to {model.written(choose_row(model, lost, row))}",
      "rekey plan --lost {lost.name}",
      "rekey plan --lost {master} --all",
      "issue plan --under {master} --keys {keys}",
      "reserve plan --under {master} --tenants 1 --keys {keys}",
    ] {
      write_file("plan", model.text())
      for step in ["{command} --dry-run", command, "list plan", "count plan --find 0"] {
        outcome = run_command(step)
        printed = if outcome.exit_code == 0 { blank_locks(model, outcome.stdout) } else { [] }
        expect outcome.stderr.lines().filter(line => line.contains("blank")).map(line => "{line}\n")
          == printed.map(name => blank_warning(name))
      }
    }
  })
}
