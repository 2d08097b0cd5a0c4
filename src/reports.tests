import ./model { Model, ModelKey }
import ./plan_file
import ./random_plans { random_model }

// The cells of a table, without its heading.
fn cells(table: Str) -> List<List<Text>> {
  table.lines()[1..].map(line => line.words().map(word => copy word))
}

// Each depth that the key or one of its masters has in this position.
fn stack(model: Model, key: ModelKey, at: Size) -> Text {
  every_depth = List.filled_by(64, depth => depth)
  depths = every_depth.filter(depth => model.line_of(key).any(owner => owner.cuts[at] == depth))
  depths.map(depth => "{depth}").join("/")
}

test "the list gives each key, its master and its lock as the file has them" (seed: Int) {
  model = random_model(seed)
  plan = plan_file.parse(model.text())
  expect cells(locksmith_list(plan, plan.keys)) == model.keys.map(key => {
    start: List<Text> = [key.name, key.kind, model.written(key.cuts), key.parent else "-"]
    start + List.filled_by(model.cut_count, at => stack(model, key, at))
  })
}
