// The `count` command, and the allowances that it promises.
import server/scenarios { CommandResult, run_command }
import /src/samples { corner_shop, example_office, small_office }
import ./helpers { allowance_of, blank_warning, run_issue, with_plan }

const count_legend = """
  Each row counts door keys directly under that master.
  Candidates could each be issued alone, but they rule one another out.
  Compatible keys were found to fit all together, across every branch.

  """

const caution =
  "These figures aren't promised. For what each branch can be issued, count without --find.\n"

fn tiny_office(building: Str, ground: Str, acme: Str) -> Text {
  """
    cuts 4
    depths 1-3
    max-step 1
    min-difference 1
    master Building {building} shares 1
    floor Ground {ground} under Building shares 2
    tenant Acme {acme} under Ground shares 3

    """
}

test "count keeps candidates apart from the keys that fit together" with scenarios {
  expected = """
    Branch      Shares  Issued  Reserved  Candidates  Compatible
    Building    ****         0         0         710         328
      Ground    2***         0         0         156          92
        Acme    25**         1         0          29          22
      Upstairs  3***         0         0         193         116
    Total                    1         0       1,088         558

    Each row counts door keys directly under that master.
    Candidates could each be issued alone, but they rule one another out.
    Compatible keys were found to fit all together, across every branch.

    """
  with_plan(small_office, () => {
    expect run_command("count plan") == CommandResult { stdout: expected }

    stopped_early = run_command("count plan --find 6").stdout
    expect stopped_early.contains("1,088          6+\n") and stopped_early.contains("raise --find")
  })
}

test "a count that stops early marks each branch that has more" with scenarios {
  table = """
    Branch  Shares  Issued  Reserved  Candidates  Compatible
    House   ***          0         0          32          2+
      Shop  3**          0         1          10          1+
    Total                0         1          42          3+

    """
  more = "A + means that there are more. To look further, raise --find.\n"
  with_plan(corner_shop, () => {
    expect run_command("count plan --find 3")
      == CommandResult { stdout: "{table}\n{count_legend}{more}" }
  })
}

test "a count of more than 5,000 keys says that it isn't promised" with scenarios {
  table = """
    Branch     Shares  Issued  Reserved  Candidates  Compatible
    Building   ******       0         0     725,012       7,840
      Floor-1  57****       0         0       8,051         492
        Acme   5748**       1         0          59          18
      Floor-2  71****       0         0       7,612         424
      Floor-3  13****       0         0       8,339         470
    Total                   1         0     749,073       9,244

    """
  with_plan(example_office, () => {
    expect run_command("count plan --find 10000")
      == CommandResult { stdout: "{table}\n{count_legend}{caution}" }
  })
}

test "a tenant still gets its allowance after its floor has taken keys" with scenarios {
  with_plan(example_office, () => {
    expect run_command("reserve plan --tenants 3 --keys 8").exit_code == 0
    allowance = allowance_of("Tenant-1")
    expect allowance >= 9
    expect run_issue("Floor-1", 12).exit_code == 0
    expect run_issue("Tenant-1", allowance).exit_code == 0
  })
}

test "a floor gets its whole allowance at once" with scenarios {
  with_plan(example_office.replace("min-difference 1 by 2", "min-difference 2"), () => {
    expect allowance_of("Floor-1") == 688
    expect run_issue("Floor-1", 688).exit_code == 0
  })
}

test "keys taken one at a time leave another branch its last key" with scenarios {
  table = """
    Branch    Shares  Issued  Reserved  Candidates  Compatible
    Building  1***         0         0           3           2
      Ground  12**         0         0           1           0
        Acme  122*         0         0           1           1
    Total                  0         0           5           3

    """
  heading = "Key         Kind  Cuts  Master    Lock accepts\n"
  with_plan(tiny_office("1233", "1212", "1222"), () => {
    expect run_command(each("count plan", "count plan --find 10000"))
      == CommandResult { stdout: "{table}\n{count_legend}" }
    expect run_issue("Building", 1) == CommandResult {
      stdout: "{heading}Building.1  door  1111  Building  1 1/2 1/3 1/3\n",
      stderr: blank_warning("Building.1"),
    }

    expect run_issue("Building", 1)
      == CommandResult { stdout: "{heading}Building.2  door  1123  Building  1 1/2 2/3 3\n" }
    expect run_issue("Acme", 1) == CommandResult {
      stdout: "Key     Kind  Cuts  Master  Lock accepts\nAcme.1  door  1221  Acme    1 2 1/2/3 1/2/3\n",
    }

    expect run_issue("Building", 1) == CommandResult {
      exit_code: 1,
      stderr: "keyroom: found 0 of the 1 keys, so none was issued\n",
    }
  })
}

test "keys taken all at once leave another branch its last key" with scenarios {
  table = """
    Branch    Shares  Issued  Reserved  Candidates  Compatible
    Building  2***         0         0           7           4
      Ground  22**         0         0           2           0
        Acme  222*         0         0           1           1
    Total                  0         0          10           5

    """
  issued = """
    Key         Kind  Cuts  Master    Lock accepts
    Building.1  door  2112  Building  2 1/2 1/3 2/3
    Building.2  door  2123  Building  2 1/2 2/3 3
    Building.3  door  2323  Building  2 2/3 2/3 3
    Building.4  door  2332  Building  2 2/3 3 2/3

    """
  with_plan(tiny_office("2233", "2211", "2221"), () => {
    expect run_command("count plan") == CommandResult { stdout: "{table}\n{count_legend}" }
    expect run_issue("Building", 4) == CommandResult { stdout: issued }
    expect run_issue("Acme", 1) == CommandResult {
      stdout: "Key     Kind  Cuts  Master  Lock accepts\nAcme.1  door  2222  Acme    2 2 1/2/3 1/2/3\n",
    }
  })
}
