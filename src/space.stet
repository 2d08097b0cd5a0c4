// The rows of cuts that remain once some zones are ruled out. They can be counted, taken in
// order, or searched for the nearest to a given row.
//
// All walk the tree of prefixes, and carry along the zones that a prefix may still end up in. Most
// prefixes soon leave every zone, and prefixes in the same state share one answer, so the work
// depends on the zones and not on how many rows there are.
import ./cutting { Cuts, Depth, greatest_depth }

// A set of depths, with a bit for each.
pub type Depths = u64

pub const any_depth: Depths = u64.max_value()

pub fn only(depth: Depth) -> Depths { u64(1) << depth }

pub fn between(low: Depth, high: Depth) -> Depths {
  (any_depth >> (greatest_depth - high)) & ~(only(low) - 1)
}

pub fn within(distance: Size, depth: Depth) -> Depths {
  between(max(depth - distance, 0), min(depth + distance, greatest_depth))
}

// One position of one zone.
data Cell {
  escapes: Depths,  // the depths that miss the zone here
  chances: Size,    // how many positions, from here on, have any such depth
}

// A zone that a prefix may still end up in. To get out, it has to miss more than `slack` times.
data Threat { first_cell: Size, slack: Size }

// All that a prefix means for the rest of its row.
data State { at: Size, reach: Depths, threats: List<Threat> }

pub type Space {
  allowed: List<Depths>,  // for each position
  max_step: Size,
  cells: List<Cell> = [],  // each zone's positions in turn
  zones: List<Threat> = [],
  is_all_excluded: Bool = false,
  wanted: List<Depths>,  // what `next` looks among
  last_taken: Cuts? = none,
}

pub fn Space.new(take allowed: List<Depths>, max_step: Size) -> Space {
  require not allowed.is_empty()

  Space { wanted: allowed, allowed, max_step }
}

// Rules out every row that misses `depths_at` in at most `radius` positions.
pub fn Space.exclude(edit self, radius: Size, depths_at: fn(Size) -> Depths) {
  var slack: Int = radius, chances = 0
  for at, allowed in @allowed {
    inside = allowed & depths_at(at)
    if inside == 0 { slack -= 1 } else if inside != allowed { chances += 1 }
    if slack < 0 { return }  // None of our rows is in the zone.
  }

  if chances <= slack { @is_all_excluded = true }
  @zones.push(Threat { first_cell: @cells.size, slack })
  for at, allowed in @allowed {
    // A position where every row misses has been taken out of `slack` already.
    inside = allowed & depths_at(at)
    escapes = if inside == 0 { 0 } else { allowed & ~inside }
    @cells.push(Cell { escapes, chances })
    if escapes != 0 { chances -= 1 }
  }
}

fn Space.start(self) -> State? {
  if @is_all_excluded { none } else { State { at: 0, reach: any_depth, threats: @zones } }
}

// The depths that can come next, and still leave a way out of each zone.
fn Space.choices(self, state: State) -> Depths {
  var choices = @allowed[state.at] & state.reach
  for threat in state.threats {
    cell = @cells[threat.first_cell + state.at]
    if cell.escapes != 0 and cell.chances == threat.slack + 1 { choices &= cell.escapes }
  }

  choices
}

fn Space.after(self, state: State, depth: Depth) -> State {
  var threats = List<Threat>()
  for threat in state.threats {
    if (@cells[threat.first_cell + state.at].escapes & only(depth)) == 0 {
      threats.push(threat)
    } else if threat.slack > 0 {
      threats.push(Threat { ..threat, slack: threat.slack - 1 })
    }
  }

  State { at: state.at + 1, reach: within(@max_step, depth), threats }
}

fn take_shallowest(edit depths: Depths) -> Depth? {
  if depths == 0 { return none }
  depth = Depth(depths.trailing_zeros())
  depths &= depths - 1
  depth
}

// The counts below the states that were met lately. Forgetting them only costs time.
type Memo { counts: Map<State, Int> = Map(), weight: Int = 0 }

const max_memo_weight = 2_000_000

fn Memo.remember(edit self, state: State, count: Int) {
  if @weight > max_memo_weight { self = Memo {} }
  @weight += state.threats.size + 8
  @counts[state] = count
}

pub fn Space.count(self) -> Int {
  start = @start() else return 0
  var memo = Memo {}
  @count_from(start, edit memo)
}

fn Space.count_from(self, state: State, edit memo: Memo) -> Int {
  var choices = @choices(state)
  if choices == 0 or state.at == @allowed.size - 1 { return choices.count_ones() }
  if memo.counts.get(state) is some(known) { return known }

  var count = 0
  while take_shallowest(edit choices) is some(depth) {
    count += @count_from(@after(state, depth), edit memo)
  }

  memo.remember(state, count)
  count
}

// Has `next` start again from the first row, and look only among these depths for each position.
pub fn Space.restart(edit self, take wanted: List<Depths>) {
  require wanted.size == @allowed.size

  @wanted = wanted
  @last_taken = none
}

// Returns the first remaining row after the one that it last returned.
pub fn Space.next(edit self) -> Cuts? {
  var row = Cuts(), memo = Memo {}
  if not @complete(try @start(), @last_taken, edit row, edit memo) { return none }
  @last_taken = row
  row
}

// Extends `row` to the first whole one. If there's a `bound`, `row` is a prefix of it, and the
// answer has to come after it.
fn Space.complete(self, state: State, bound: [Depth]?, edit row: Cuts, edit memo: Memo) -> Bool {
  if state.at == @allowed.size { return bound is none }
  if memo.counts.get(state) == 0 { return false }

  var choices = @choices(state) & @wanted[state.at]
  if bound is some(cuts) { choices &= between(cuts[state.at], greatest_depth) }
  while take_shallowest(edit choices) is some(depth) {
    row.push(depth)
    next_bound = if bound is some(cuts) and cuts[state.at] == depth { bound } else { none }
    if @complete(@after(state, depth), next_bound, edit row, edit memo) { return true }
    _ = row.pop()
  }

  if bound is none { memo.remember(state, 0) }
  false
}

// Returns the remaining row that differs from `origin` in the fewest positions, and the first of
// those. It looks everywhere, whatever `next` was told to want.
pub fn Space.nearest(self, origin: [Depth]) -> Cuts? {
  require origin.size == @allowed.size

  start = try @start()
  var row = Cuts(), memo = Memo {}
  for changes in 0..=origin.size {
    if @complete_near(start, origin, changes, edit row, edit memo) { return row }
  }

  none
}

// Extends `row` to the first whole one that has at most `changes` more cuts unlike `origin`'s. Here
// the memo has the fewest changes that a state could still do with.
fn Space.complete_near(
  self,
  state: State,
  origin: [Depth],
  changes: Size,
  edit row: Cuts,
  edit memo: Memo,
) -> Bool {
  if state.at == @allowed.size { return true }
  if memo.counts.get(state) is some(fewest) and changes < fewest { return false }

  var choices = @choices(state)
  if changes == 0 { choices &= only(origin[state.at]) }
  while take_shallowest(edit choices) is some(depth) {
    row.push(depth)
    left = if depth == origin[state.at] { changes } else { changes - 1 }
    if @complete_near(@after(state, depth), origin, left, edit row, edit memo) { return true }
    _ = row.pop()
  }

  memo.remember(state, changes + 1)
  false
}
