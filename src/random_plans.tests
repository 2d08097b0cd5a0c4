// Draws plans of every shape that a file can hold, but small enough to try each row of cuts.
import random { Rng }
import ./model { Model, ModelKey, opens }
import ./plan_file

// Each number of cuts, with the most depths that keep it to about 1,000 rows. Those that make the
// richest trees are listed twice.
const shapes = [(1, 64), (2, 25), (3, 9), (3, 9), (4, 5), (4, 5), (5, 4), (5, 4), (6, 3), (9, 2)]

// Each number of the range is less likely than the one before it.
fn mostly_low(edit rng: Rng, low: Int, high: Int) -> Int {
  var number = low
  while number < high and rng.chance(0.3) { number += 1 }
  number
}

fn random_rules(edit rng: Rng) -> Model {
  (cut_count, most_depths) = shapes[rng.below(shapes.size)]
  span = max(rng.between(1, most_depths - 1), rng.between(1, most_depths - 1))

  // The depths may reach either end of what's allowed, or go from one digit to two.
  shallowest = min([0, 1, max(9 - rng.below(span + 1), 0), 63][rng.below(4)], 63 - span)
  Model {
    cut_count,
    shallowest,
    deepest: shallowest + span,
    max_step: if rng.chance(0.05) { 0 } else { rng.between(1, span + 1) },
    min_differing: mostly_low(edit rng, 1, cut_count),
    min_gap: mostly_low(edit rng, 1, span),
  }
}

// Most rows keep to the step, so that enough of them can be cut.
fn random_cuts(edit rng: Rng, model: Model) -> List<Int> {
  step = if rng.chance(0.9) { model.max_step } else { 63 }
  first = rng.between(model.shallowest, model.deepest)
  finish_cuts(edit rng, model, [first], step)
}

fn finish_cuts(edit rng: Rng, model: Model, take cuts: List<Int>, step: Int) -> List<Int> {
  while cuts.size < model.cut_count {
    last = cuts[cuts.size - 1]
    cuts.push(rng.between(max(last - step, model.shallowest), min(last + step, model.deepest)))
  }

  cuts
}

// Most masters share the first position that's still free, which lets them stand side by side.
fn random_shares(edit rng: Rng, model: Model, masters: [ModelKey]) -> List<Int> {
  positions = List.filled_by(model.cut_count, at => at + 1)
  first_free = positions.first_where(at => not masters.any(master => master.shares.has(at))) else 1
  var shares = List<Int>()
  for position in positions {
    usual = if masters.is_empty() { 0.4 } else { 0.8 }
    if rng.chance(if position == first_free { usual } else { 0.12 }) { shares.push(position) }
  }

  shares
}

// One more key for the model, which may well break its rules.
pub fn random_key(edit rng: Rng, model: Model) -> ModelKey {
  parent = if rng.chance(0.1) { none } else { rng.choice(model.keys.filter(k => not k.is_door())) }
  masters = if parent is some(master) { model.line_of(master) } else { [] }
  is_door = parent is not none and rng.chance(0.4)

  var cuts = random_cuts(edit rng, model)
  if rng.chance(0.9) {
    for master in masters {
      for position in master.shares { cuts[position - 1] = master.cuts[position - 1] }
    }
  }

  ModelKey {
    name: "K{model.keys.size}",
    cuts,
    parent: parent?.name,
    kind: if is_door { "door" } else { ["master", "floor", "tenant"][rng.below(3)] },
    shares: if is_door { [] } else { random_shares(edit rng, model, masters) },
    is_reserved: rng.chance(0.3),
  }
}

// A key to retire. It may open a lock that's in use, or have been cut under other limits.
fn random_lost_key(edit rng: Rng, model: Model) -> List<Int> {
  var cuts = random_cuts(edit rng, model)
  if rng.chance(0.5) {
    line = model.line_of(model.keys[rng.below(model.keys.size)])
    for at in 0..cuts.size { cuts[at] = line[rng.below(line.size)].cuts[at] }
  } else if rng.chance(0.5) {
    beyond = if rng.chance(0.5) { model.shallowest - 1 } else { model.deepest + 1 }
    cuts[rng.below(cuts.size)] = beyond.clamp(0, 63)
  }

  cuts
}

// A plan that keeps the rules, and has at least one master.
pub fn random_model(seed: Int) -> Model {
  var rng = random.new(seed)
  var model = random_rules(edit rng), tries = rng.below(40)
  while tries > 0 or model.keys.is_empty() {
    key = random_key(edit rng, model)
    if model.tolerates(key) { model.keys.push(key) }
    tries -= 1
  }

  for _ in 0..rng.below(6) {
    lost = random_lost_key(edit rng, model)
    if model.keys.all(key => model.can_retire_beside(lost, key)) { model.retired.push(lost) }
  }

  model
}

// A building whose floors differ in how much they hold, but can't take room from one another. The
// two cuts that a floor shares keep all its keys far enough from everyone else's.
pub fn random_separate_floors(seed: Int) -> Model {
  var rng = random.new(seed)
  var model = Model {
    cut_count: 5,
    shallowest: 0,
    deepest: 4,
    max_step: rng.between(2, 4),
    min_differing: rng.between(1, 2),
    min_gap: 1,
  }

  top = finish_cuts(edit rng, model, [1, 3], model.max_step)
  model.keys.push(ModelKey { name: "Building", cuts: top, parent: none, kind: "master" })
  for depth in [0, 2, 4] {
    cuts = finish_cuts(edit rng, model, [depth, depth], model.max_step)
    name = "F{depth}"
    model.keys.push(ModelKey { name, cuts, parent: "Building", kind: "floor", shares: [1, 2] })
    for number in 0..rng.below(3) {
      door_cuts = finish_cuts(edit rng, model, [depth, depth], model.max_step)
      door = ModelKey { name: "{name}.{number}", cuts: door_cuts, parent: name }
      if model.tolerates(door) { model.keys.push(door) }
    }
  }

  model
}

// The same building after some years. Its floors have tenants and other masters, issued or
// reserved, which may share any positions and have tenants of their own.
pub fn random_let_floors(seed: Int) -> Model {
  var model = random_separate_floors(seed), rng = random.new(~seed)
  for number in 0..rng.below(30) {
    parents = model.keys.filter(key => not key.is_door() and key.parent is not none)
    parent = copy parents[rng.below(parents.size)]
    key = ModelKey {
      name: "T{number}",
      cuts: finish_cuts(edit rng, model, copy parent.cuts[..2], model.max_step),
      parent: parent.name,
      kind: if rng.chance(0.7) { "tenant" } else { "master" },
      shares: [1, 2] + [3, 4, 5].filter(_ => rng.chance(0.5)),
      is_reserved: rng.chance(0.3),
    }

    if model.tolerates(key) { model.keys.push(key) }
  }

  model
}

// A building whose floors share their first cut, so that each one's keys get in the others' way.
// A floor may have tenants of any layout. There are too many rows for the model to try, so it's the
// program that says which keys fit.
pub fn random_close_floors(seed: Int) -> Model {
  var rng = random.new(seed)
  var model = Model {
    cut_count: 6,
    shallowest: 0,
    deepest: rng.between(5, 7),
    max_step: rng.between(4, 6),
    min_differing: rng.between(2, 3),
    min_gap: 1,
  }

  top = finish_cuts(edit rng, model, [3], model.max_step)
  model.keys.push(ModelKey { name: "Building", cuts: top, parent: none, kind: "master" })
  for name in ["F1", "F2", "F3"] {
    cuts = finish_cuts(edit rng, model, [1], model.max_step)
    add_if_read(edit model, ModelKey {
      name,
      cuts,
      parent: "Building",
      kind: "floor",
      shares: [1, 2],
    })

    for number in 0..rng.below(4) {
      add_if_read(edit model, ModelKey {
        name: "{name}-{number}",
        cuts: finish_cuts(edit rng, model, copy cuts[..2], model.max_step),
        parent: name,
        kind: "tenant",
        shares: [1, 2] + [3, 4, 5, 6].filter(_ => rng.chance(0.5)),
      })
    }
  }

  model
}

fn add_if_read(edit model: Model, key: ModelKey) {
  model.keys.push(key)
  _ = plan_file.parse(model.text()) catch _ { _ = model.keys.pop() }
}

// Gives each master doors until it has no more room. One in every `period` is reserved.
pub fn filled(take model: Model, period: Int) -> Model {
  for master in model.keys.filter(key => not key.is_door()) {
    for cuts in model.candidates(master.name) {
      is_reserved = model.keys.size % period == 0
      door = ModelKey { name: "R{model.keys.size}", cuts, parent: master.name, is_reserved }
      if model.permits(door) { model.keys.push(door) }
    }
  }

  model
}

// How many of the models have such a key.
fn count_with(models: [Model], is_such: fn(Model, ModelKey) -> Bool) -> Int {
  models.count(model => model.keys.any(key => is_such(model, key)))
}

test "the random plans are varied enough to mean something" {
  models = List.filled_by(100, seed => random_model(seed))
  expect models.count(model => model.keys.size >= 5) >= 25
  expect count_with(models, (model, key) => model.line_of(key).size >= 3) >= 25
  expect models.count(model => model.keys.count(key => key.parent is none) >= 2) >= 10
  expect count_with(models, (_, key) => key.shares.size >= 2) >= 25
  expect count_with(models, (_, key) => key.cuts.has(0)) >= 10
  expect count_with(models, (_, key) => key.cuts.has(63)) >= 10
  expect models.count(model => model.shallowest <= 9 < model.deepest) >= 10
  expect count_with(models, (model, key) => {
    model.retired.any(cuts => opens(cuts, model.line_of(key)))
  }) >= 10

  // The promise of a count is only at stake where branches compete for room.
  expect models.count(model => {
    model.keys.count(key => not key.is_door() and not model.candidates(key.name).is_empty()) >= 2
  }) >= 40
}
