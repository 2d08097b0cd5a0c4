// The `list` command, and plans that no command can read.
import server/scenarios { CommandResult, run_command, write_file }
import /src/samples { example_office, small_office }
import ./helpers { refused, with_plan }

test "list prints the issued keys and their locks, and not the reserved ones" with scenarios {
  expected = """
    Key       Kind    Cuts  Master    Lock accepts
    Building  master  1414  -         1 4 1 4
    Ground    floor   2414  Building  1/2 4 1 4
    Upstairs  floor   3414  Building  1/3 4 1 4
    Acme      tenant  2514  Ground    1/2 4/5 1 4
    Acme.1    door    2525  Acme      1/2 4/5 1/2 4/5

    """
  with_plan("{small_office}reserved door Acme.2 2552 under Acme\n", () => {
    expect run_command("list plan") == CommandResult { stdout: expected }
  })
}

test "a plan that can't be used is refused" with scenarios {
  with_plan("{small_office}door A 2515 under Acme\n", () => {
    expect run_command("list plan")
      == refused("line 12 of the plan: the key of A would open the lock of Acme.1")
    expect run_command("list x") == refused("\"x\": no such file or folder")
    write_file("binary", [0xff])
    expect run_command("list binary") == refused("in the plan: the file isn't UTF-8")
  })
}

test "count refuses a plan in which one door's key opens another" with scenarios {
  with_plan("{example_office}door Acme.2 574861 under Acme\n", () => {
    expect run_command("count plan")
      == refused("line 15 of the plan: the key of Acme.2 would open the lock of Acme.1")
  })
}

// 2521 is the next key under Acme.
test "a retired key isn't lost in a comment that ends with a bare carriage return" with scenarios {
  with_plan("{small_office}# Lost in May\rretired 2521\n", () => {
    expect run_command("issue plan --under Acme --keys 1")
      == refused("line 12 of the plan: there's an unusual line break in this line, so retype it")
  })
}
