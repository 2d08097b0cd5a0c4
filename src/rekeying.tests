import random
import ./choices { choose_issued }
import ./cutting { Depth }
import ./model { Model, ModelKey, in_branch, opens }
import ./plan_file
import ./random_plans { filled, random_let_floors, random_model }
import ./rekey_model { Way, branch_of, rekeyed, rekeyed_to }

// The harm that a rekey must never do, however its keys were chosen.
fn expect_no_harm(before: Model, after: Model, lost: ModelKey, listed: [Text]) {
  expect after.retired.has(lost.cuts)
  for key in after.keys {
    lock = after.line_of(key)
    is_listed = listed.has(key.name)
    for cuts in after.retired {
      if is_listed or not before.retired.has(cuts) { expect not opens(cuts, lock) }
    }

    for other in after.keys { expect opens(other.cuts, lock) == lock.has(other) }
    was = before.keys.first_where(other => other.name == key.name) else panic("{key.name} is new")
    expect was == ModelKey { ..key, cuts: was.cuts }
    expect key.is_reserved or is_listed or lock == before.line_of(was)
  }

  gone = before.keys.filter(key => not after.keys.any(other => other.name == key.name))
  expect gone.size <= 1 and gone.all(key => key.is_reserved and key.parent == lost.parent)
}

// Runs a rekey. `expected` is the model's plan after it, or none if it has to be refused.
fn expect_outcome<E>(
  model: Model,
  before: Plan,
  lost: ModelKey,
  is_all: Bool,
  expected: Model?,
  run: fn(edit Plan, Key) -> List<Replacement> fails E,
) {
  lost_key = before.find(lost.name) else panic("{lost.name} wasn't read")
  var plan = copy before
  list = run(edit plan, lost_key) catch _ { [] }
  after = expected else {
    expect list.is_empty() and plan == before
    return
  }

  expect plan == plan_file.parse(after.text())
  listed = list.map(item => Text(item.now.name))
  expect listed == branch_of(model, lost).filter(key => not key.is_reserved).map(key => key.name)
  expect list.all(item => item.was == before.find(item.now.name) and plan.keys.has(item.now))
  expect not is_all or list.all(item => plan.retired.has(item.was.cuts))
  expect_no_harm(model, after, lost, listed)
}

fn expect_same_as_model(model: Model, lost: ModelKey, is_all: Bool) {
  if lost.is_reserved { return }
  expected = rekeyed(model, lost, is_all)?.model
  before = plan_file.parse(model.text())
  expect_outcome(
    model,
    before,
    lost,
    is_all,
    expected,
    (edit plan, key) => rekey(edit plan, key, is_all),
  )
}

test "a rekey gives the model's keys, and does no harm" (seed: Int, is_all: Bool) {
  model = random_model(seed)
  for lost in model.keys { expect_same_as_model(model, lost, is_all) }
}

test "a rekey in a full plan gives the model's keys" (seed: Int, period: u8, is_all: Bool) {
  start = random_model(seed)
  model = filled(start, 1 + period % 3)
  for lost in start.keys + model.keys.last_items(1) { expect_same_as_model(model, lost, is_all) }
}

test "a rekey in a building that has been let for years gives the model's keys" (
  seed: Int,
  is_all: Bool,
) {
  model = random_let_floors(seed)
  expect_same_as_model(model, model.keys[seed.floor_mod(model.keys.size)], is_all)
}

test "the random plans reach every way of rekeying, and refusals" {
  var ways = List<Way?>()
  for seed in 0..40 {
    model = if seed % 2 == 0 { random_model(seed) } else { filled(random_model(seed), 3) }
    for lost in model.keys.first_items(8).filter(key => not key.is_reserved) {
      ways.push(rekeyed(model, lost, is_all: seed % 4 == 0)?.way)
    }
  }

  expect ways.count(way => way is none) >= 5
  for way in Way.all { expect ways.count(other => other == way) >= 5 }
}

fn expect_rows_as_model(model: Model, choice: u8, rows: [List<Int>], is_all: Bool) {
  lost = choose_issued(model, choice) else return
  before = plan_file.parse(model.text())
  for row in rows {
    cuts = row.map(depth => Depth(depth))
    expected = rekeyed_to(model, lost, row, is_all)
    expect_outcome(model, before, lost, is_all, expected, (edit plan, key) => {
      rekey_to(edit plan, key, cuts, is_all)
    })
  }
}

test "each row of chosen cuts is taken or refused as the model says, and does no harm" (
  seed: Int,
  choice: u8,
  is_all: Bool,
) {
  model = random_model(seed)
  expect_rows_as_model(model, choice, model.every_row(), is_all)
}

test "chosen cuts are taken or refused as the model says, in a building let for years" (
  seed: Int,
  choice: u8,
  is_all: Bool,
) {
  // The model is slow with this many rows, so each run draws an eighth of them.
  model = random_let_floors(seed)
  var rng = random.new(seed)
  expect_rows_as_model(model, choice, model.every_row().filter(_ => rng.chance(0.125)), is_all)
}

// What chosen cuts do. No search would pick the last two.
type Move = door | master_alone | shift | into_other_branch | over_other_door

fn move_of(model: Model, lost: ModelKey, row: [Int]) -> Move {
  line = model.line_of(lost)
  outside = model.keys.filter(key => not model.line_of(key).has(lost) and not line.has(key))
  if lost.is_door() {
    is_inside = outside.any(key => not key.is_door() and in_branch(row, model.line_of(key)))
    return if is_inside { :into_other_branch } else { :door }
  }

  if in_branch(row, line) { return :master_alone }
  new_line = model.line_of(ModelKey { ..lost, cuts: row })
  if outside.any(key => in_branch(key.cuts, new_line)) { :over_other_door } else { :shift }
}

test "the random plans allow every kind of move to chosen cuts" {
  var moves = List<Move>()
  for seed in 0..40 {
    model = random_model(seed)
    for lost in model.keys.filter(key => not key.is_reserved) {
      usable = model.every_row().filter(row => rekeyed_to(model, lost, row, false) is not none)
      moves.append(Set.of(usable.map(row => move_of(model, lost, row))).keys())
    }
  }

  for move in Move.all { expect moves.count(other => other == move) >= 5 }
}
