// Drawn runs of commands over a plan's life, compared with the model.
import server/scenarios { read_file, run_command, write_file }
import /src/choices { choose_issued, choose_key, choose_master, choose_row }
import /src/model { Model, ModelKey }
import /src/plan_file
import /src/random_plans { random_model }
import /src/rekey_model { branch_of, rekeyed, rekeyed_to }
import ./helpers { UpToFour, allowance_of, repin, run_issue, with_plan }

// Each u8 chooses one of the plan's masters, doors or issued keys.
type Event =
  | issue(u8, keys: UpToFour)
  | reserve(u8, more_tenants: UpToFour, keys: UpToFour)
  | lose_door(u8)
  | rekey(u8, is_all: Bool)
  | rekey_to(u8, row: u16, is_all: Bool)

type History = List<Event> where it.size <= 10

// Adds the keys that the last command wrote, and fails the test unless they keep every rule.
fn expect_new_keys(edit model: Model) {
  plan = plan_file.parse(read_file("plan") else panic("the plan is gone"))
  for key in plan.keys[model.keys.size..] {
    model.expect_to_add(key, plan.master_of(key)?.name else "")
  }
}

// Marks the keys on a locksmith's list as issued, and fails the test if any was out already.
fn expect_first_issue(edit model: Model, edit ever_cut: Set<Text>, list: Str) {
  for line in list.lines()[1..] {
    [name, _, cuts, ..] = line.words().list() else panic("{line}")
    at = model.keys.find_where(key => key.name == name) else panic("{name} wasn't recorded")
    expect cuts == model.written(model.keys[at].cuts) and ever_cut.add(cuts)
    model.keys[at].is_reserved = false
  }
}

// Runs a rekey, and fails the test unless the list and the file are the model's.
fn expect_rekey(
  edit model: Model,
  edit ever_cut: Set<Text>,
  lost: ModelKey,
  is_all: Bool,
  to: List<Int>? = none,
) {
  command = "rekey plan --lost {lost.name}{if is_all { " --all" } else { "" }}"
  (outcome, expected, refusal_code) = if to is some(cuts) {
    (run_command("{command} --to {model.written(cuts)}"), rekeyed_to(model, lost, cuts, is_all), 2)
  } else {
    (run_command(command), rekeyed(model, lost, is_all)?.model, 1)
  }

  after = expected else {
    expect outcome.exit_code == refusal_code and outcome.stdout == ""
    return
  }

  expect outcome.exit_code == 0 and outcome.stdout.ends_with(repin)
  rows = outcome.stdout.trim_suffix(repin).lines()[1..].map(line => line.words().list())
  listed = branch_of(model, lost).filter(key => not key.is_reserved)
  expect rows.size == listed.size

  var text = Model { ..after, retired: model.retired }.text()
  for at, was in listed {
    now = after.keys.first_where(key => key.name == was.name) else panic("{was.name} is gone")
    replaces = if now.cuts == was.cuts { "-" } else { model.written(was.cuts) }
    expect rows[at][..5].join(" ")
      == "{was.name} {was.kind} {model.written(now.cuts)} {replaces} {was.parent else "-"}"
    if now.cuts != was.cuts {
      expect ever_cut.add(model.written(now.cuts))
      text.add("retired {replaces}  # was {was.name}\n")
    }
  }

  expect read_file("plan") == text
  model = after
  write_file("plan", model.text())  // The model has all its retired keys at the top.
}

test "over a plan's life, no key is cut twice, and the file changes only as was printed" (
  seed: Int,
  history: History,
) with scenarios {
  var model = random_model(seed)
  out = model.keys.filter(key => not key.is_reserved).map(key => key.cuts)
  var ever_cut = Set.of((out + model.retired).map(cuts => model.written(cuts)))
  with_plan(
    model.text(),
    () => for event in history {
      match event {
        :issue(choice, keys) => {
          master = choose_master(model, choice)
          allowance = allowance_of(master)
          outcome = run_issue(master, keys)
          expect outcome.exit_code == 0 or (outcome.exit_code == 1 and keys > allowance)
          if outcome.exit_code == 0 {
            expect outcome.stdout.count(" door ") == keys
            expect_new_keys(edit model)
            expect_first_issue(edit model, edit ever_cut, outcome.stdout)
          }
        }
        :reserve(choice, more_tenants, keys) => {
          options = "--under {choose_master(model, choice)} --tenants {1 + more_tenants}"
          outcome = run_command("reserve plan {options} --keys {keys}")
          expect outcome.exit_code is 0 | 1
          if outcome.exit_code == 0 { expect_new_keys(edit model) }
        }
        :lose_door(choice) => {
          lost =
            choose_key(model, choice, key => key.is_door() and not key.is_reserved) else continue
          model.keys.retain(key => key != lost)
          model.retired.push(lost.cuts)
          write_file("plan", model.text())
        }
        :rekey(choice, is_all) => {
          lost = choose_issued(model, choice) else continue
          expect_rekey(edit model, edit ever_cut, lost, is_all)
        }
        :rekey_to(choice, row, is_all) => {
          lost = choose_issued(model, choice) else continue
          expect_rekey(edit model, edit ever_cut, lost, is_all, to: choose_row(model, lost, row))
        }
      }

      expect read_file("plan") == model.text()
      listed = run_command("list plan").stdout.lines()[1..].map(line => copy line.cut(' ').0)
      expect listed == model.keys.filter(key => not key.is_reserved).map(key => key.name)
      expect model.keys.all(key => key.is_reserved != ever_cut.has(model.written(key.cuts)))
    },
  )
}
