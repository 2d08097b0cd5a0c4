import ./choices { choose_issued }
import ./cutting { Depth }
import ./plan_file
import ./random_plans { random_model }
import ./rekeying

// The wording of each reason is tested in commands/rekey_to.tests.
test "every row that's refused gets a reason, and not a crash" (
  seed: Int,
  choice: u8,
  is_all: Bool,
) {
  model = random_model(seed)
  before = plan_file.parse(model.text())
  chosen = choose_issued(model, choice) else return
  lost = before.find(chosen.name) else panic("{chosen.name} wasn't read")
  for row in model.every_row() {
    var plan = copy before
    cuts = row.map(depth => Depth(depth))
    _ = rekeying.rekey_to(edit plan, lost, cuts, is_all) catch objection {
      message = explain(plan, lost, cuts, objection)
      expect message.starts_with("can't give {lost.name} the cuts {model.written(row)}: ")
    }
  }
}
