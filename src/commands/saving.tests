// Saving the plan, when two commands run at once or the machine fails.
import server/scenarios { check_all_or_nothing, check_concurrent, read_file, run_command }
import /src/samples { small_office }
import ./helpers { with_plan }

table Sample | arguments: Str {
  list       | "list plan"
  issue      | "issue plan --under Acme --keys 2"
  reserve    | "reserve plan --tenants 2 --keys 2"
  rekey_door | "rekey plan --lost Acme.1"
  rekey_all  | "rekey plan --lost Acme --all"
  rekey_to   | "rekey plan --lost Acme.1 --to 2521"
}

test "whatever fails, a key is only printed once it's recorded" with scenarios {
  with_plan(small_office, () => {
    outcome = simulate(() => run_command("issue plan --under Acme --keys 1"))
    is_recorded = read_file("plan") == "{small_office}door Acme.2 2521 under Acme\n"
    expect is_recorded or (outcome.stdout.is_empty() and outcome.exit_code != 0)
  })
}

test "whatever fails, a rekey is only printed once it's recorded" with scenarios {
  command = each("rekey plan --lost Acme.1", "rekey plan --lost Acme.1 --to 2521")
  with_plan(small_office, () => {
    outcome = simulate(() => run_command(command))
    is_recorded =
      read_file("plan") == small_office.replace("2525", "2521") + "retired 2525  # was Acme.1\n"
    expect is_recorded or (outcome.stdout.is_empty() and outcome.exit_code != 0)
  })
}

test "two commands at once act as if one ran after the other" (first: Sample, second: Sample)
    with scenarios {
  with_plan(small_office, () => check_concurrent(first.arguments, second.arguments))
}

test "whatever fails, the plan is the old one or the new one" (command: Sample) with scenarios {
  with_plan(small_office, () => check_all_or_nothing(command.arguments))
}
