// The `issue` command.
import server/scenarios { CommandResult, read_file, run_command, write_file }
import /src/samples { example_office, small_office }
import ./helpers { refused, with_plan }

// One --under on a command line.
data Under { master: u8, is_joined: Bool, is_before_plan: Bool }
type Unders = List<Under> where it.size <= 3

test "issue records the keys that it prints, and never repeats one" with scenarios {
  expected = """
    Key     Kind  Cuts  Master  Lock accepts
    Acme.2  door  2521  Acme    1/2 4/5 1/2 1/4
    Acme.3  door  2522  Acme    1/2 4/5 1/2 2/4

    """
  with_plan(small_office, () => {
    dry_run = run_command("issue plan --under Acme --keys 2 --dry-run").stdout
    expect dry_run.starts_with(expected) and dry_run.contains("Nothing is recorded")
    expect read_file("plan") == small_office

    expect run_command("issue plan --under Acme --keys 2") == CommandResult { stdout: expected }
    expect run_command("issue plan --under Acme --keys 1").exit_code == 0
    expect read_file("plan") == small_office + """
      door Acme.2 2521 under Acme
      door Acme.3 2522 under Acme
      door Acme.4 2523 under Acme

      """
  })
}

test "an issue that can't be done changes nothing" with scenarios {
  with_plan(small_office, () => {
    expect run_command("issue plan --under Acme --keys 23") == CommandResult {
      exit_code: 1,
      stderr: "keyroom: found 22 of the 23 keys, so none was issued\n",
    }

    expect run_command("issue plan --under Zed --keys 1")
      == refused("the plan has no key named Zed")
    expect run_command("issue plan --under Acme.1 --keys 1")
      == refused("Acme.1 is a door, and not a master")
    expect run_command("issue x --under Acme --keys 1") == refused("\"x\": no such file or folder")
    expect read_file("plan") == small_office and read_file("x") is none
  })
}

test "an issue under two masters is refused" with scenarios {
  with_plan(example_office, () => {
    outcome = run_command("issue plan --under Floor-1 --under Floor-2 --keys 2")
    expect outcome.exit_code == 2 and outcome.stdout == "" and outcome.stderr.contains("--under")
    expect read_file("plan") == example_office
  })
}

test "--keys may be repeated, and a plan's file may be named like --under" with scenarios {
  with_plan(small_office, () => {
    write_file("--under", small_office)
    expect run_command("issue --under Acme --keys 5 --keys 1 -- --under").exit_code == 0
    expect read_file("--under") == "{small_office}door Acme.2 2521 under Acme\n"
  })
}

test "an issue is for the one master that's named, or else does nothing" (
  unders: Unders,
  is_dry_run: Bool,
) with scenarios {
  var arguments = "plan --keys 1{if is_dry_run { " --dry-run" } else { "" }}", name = ""
  for under in unders {
    name = ["Building", "Ground", "Acme"][under.master % 3]
    option = "--under{if under.is_joined { "=" } else { " " }}{name}"
    arguments = if under.is_before_plan { "{option} {arguments}" } else { "{arguments} {option}" }
  }

  with_plan(small_office, () => {
    outcome = run_command("issue {arguments}")
    if unders.size == 1 {
      expect outcome.exit_code == 0 and outcome.stdout.lines()[1].words().get(3) == name
    } else {
      expect outcome.exit_code == 2 and outcome.stdout == "" and outcome.stderr.contains("--under")
      expect read_file("plan") == small_office
    }
  })
}
