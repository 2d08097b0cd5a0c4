// These tests run the real main on a simulated machine.
import server/scenarios { CommandResult, run_command, write_file }
import ./samples { small_office }

fn with_plan(plan: Str, scene: fn()) {
  scenarios.run(main, autostart: false, files: [("plan", plan)], scene)
}

fn refused(message: Str) -> CommandResult {
  CommandResult { exit_code: 2, stderr: "keyroom: {message}\n" }
}

test "list prints the issued keys and their locks, and not the reserved ones" with scenarios {
  expected = """
    Key       Kind    Cuts  Master    Lock accepts
    Building  master  1414  -         1 4 1 4
    Ground    floor   2414  Building  1/2 4 1 4
    Upstairs  floor   3414  Building  1/3 4 1 4
    Acme      tenant  2514  Ground    1/2 4/5 1 4
    Acme.1    door    2525  Acme      1/2 4/5 1/2 4/5

    """
  with_plan("{small_office}reserved door Acme.2 2552 under Acme\n", () => {
    expect run_command("list plan") == CommandResult { stdout: expected }
  })
}

test "a retired key that still opens a door gets a warning" with scenarios {
  with_plan("{small_office}retired 1524\n", () => {
    outcome = run_command("list plan")
    expect outcome.exit_code == 0
    expect outcome.stderr == "keyroom: warning: the retired key 1524 opens the lock of Acme.1\n"
  })
}

test "a plan that can't be used is refused" with scenarios {
  with_plan("{small_office}door A 2515 under Acme\n", () => {
    expect run_command("list plan")
      == refused("line 12 of the plan: the key of A would open the lock of Acme.1")
    expect run_command("list x") == refused("\"x\": no such file or folder")
    write_file("binary", [0xff])
    expect run_command("list binary") == refused("in the plan: the file isn't UTF-8")
  })
}

test "count keeps candidates apart from the keys that fit together" with scenarios {
  expected = """
    Branch      Shares  Issued  Reserved  Candidates  Compatible
    Building    ****         0         0         710         328
      Ground    2***         0         0         156          92
        Acme    25**         1         0          29          22
      Upstairs  3***         0         0         193         116
    Total                    1         0       1,088         558

    Each row counts door keys directly under that master.
    Candidates could each be issued alone, but they rule one another out.
    Compatible keys were found to fit all together, across every branch.

    """
  with_plan(small_office, () => {
    expect run_command("count plan") == CommandResult { stdout: expected }

    stopped_early = run_command("count plan --find 6").stdout
    expect stopped_early.contains("1,088          6+\n") and stopped_early.contains("raise --find")
  })
}
