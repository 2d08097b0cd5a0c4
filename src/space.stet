// The rows of cuts that remain once some zones are ruled out. They can be counted, taken in
// order, or searched for the nearest to a given row.
//
// All walk the tree of prefixes, and carry along the zones that a prefix may still end up in. Most
// prefixes soon leave every zone, and prefixes in the same state share one answer, so the work
// depends on the zones and not on how many rows there are.
import ./cutting { Cuts, Depth, greatest_depth }

// A set of depths, with a bit for each.
pub type Depths = u64

pub const any_depth: Depths = u64.max_value()

pub fn only(depth: Depth) -> Depths { u64(1) << depth }

pub fn between(low: Depth, high: Depth) -> Depths {
  (any_depth >> (greatest_depth - high)) & ~(only(low) - 1)
}

pub fn within(distance: Size, depth: Depth) -> Depths {
  between(max(depth - distance, 0), min(depth + distance, greatest_depth))
}

// Whatever can be told which rows are ruled out. A zone is every row that misses `depths_at` in at
// most `radius` positions.
pub trait Excluder {
  exclude(edit self, radius: Size, depths_at: fn(Size) -> Depths)
}

// One position of one zone.
data Cell {
  escapes: Depths,  // the depths that miss the zone here
  chances: Size,    // how many positions, from here on, have any such depth
}

// A zone that a prefix may still end up in. To get out, it has to miss more than `slack` times.
data Threat { first_cell: Size, slack: Size }

// All that a prefix means for the rest of its row.
data State { at: Size, reach: Depths, threats: List<Threat> }

// One cut of the row that `next` last returned.
data Step { state: State, untried: Depths, depth: Depth = 0 }

pub type Space {
  allowed: List<Depths>,  // for each position
  max_step: Size,
  cells: List<Cell> = [],  // each zone's positions in turn
  zones: List<Threat> = [],
  is_all_excluded: Bool = false,
  wanted: List<Depths>,  // what `next` looks among
  // `next` goes on from here, since a walk from the start would have to visit every zone again.
  path: List<Step> = [],
  is_under_way: Bool = false,
}

pub fn Space.new(take allowed: List<Depths>, max_step: Size) -> Space {
  require not allowed.is_empty()

  Space { wanted: allowed, allowed, max_step }
}

pub Space is Excluder {
  fn exclude(edit self, radius: Size, depths_at: fn(Size) -> Depths) {
    var slack: Int = radius, chances = 0
    for at, allowed in @allowed {
      inside = allowed & depths_at(at)
      if inside == 0 { slack -= 1 } else if inside != allowed { chances += 1 }
      if slack < 0 { return }  // None of our rows is in the zone.
    }

    if chances <= slack { @is_all_excluded = true }
    zone = Threat { first_cell: @cells.size, slack }
    @zones.push(zone)
    for at, allowed in @allowed {
      // A position where every row misses has been taken out of `slack` already.
      inside = allowed & depths_at(at)
      escapes = if inside == 0 { 0 } else { allowed & ~inside }
      @cells.push(Cell { escapes, chances })
      if escapes != 0 { chances -= 1 }
    }

    @carry_along(zone)
  }
}

// What a space rules out. Nothing here tells which depth a position has, if it only allows one.
pub type Exclusions { cells: List<Cell>, zones: List<Threat> }

pub fn Space.exclusions(self) -> Exclusions { Exclusions { cells: @cells, zones: @zones } }

fn Space.start(self) -> State? {
  if @is_all_excluded { none } else { State { at: 0, reach: any_depth, threats: @zones } }
}

// The depths that can come next, and still leave a way out of each zone.
fn Space.choices(self, state: State) -> Depths {
  var choices = @allowed[state.at] & state.reach
  for threat in state.threats { choices &= @ways_out(threat, state.at) }
  choices
}

fn Space.ways_out(self, threat: Threat, at: Size) -> Depths {
  cell = @cells[threat.first_cell + at]
  if cell.escapes != 0 and cell.chances == threat.slack + 1 { cell.escapes } else { any_depth }
}

// Returns none if this depth leaves the zone for good.
fn Space.threat_after(self, threat: Threat, at: Size, depth: Depth) -> Threat? {
  if (@cells[threat.first_cell + at].escapes & only(depth)) == 0 { return threat }
  if threat.slack > 0 { Threat { ..threat, slack: threat.slack - 1 } } else { none }
}

fn Space.after(self, state: State, depth: Depth) -> State {
  threats = state.threats.filter_map(threat => @threat_after(threat, state.at, depth))
  State { at: state.at + 1, reach: within(@max_step, depth), threats }
}

fn take_shallowest(edit depths: Depths) -> Depth? {
  if depths == 0 { return none }
  depth = Depth(depths.trailing_zeros())
  depths &= depths - 1
  depth
}

// An answer for each of the states that a walk has met lately. Forgetting them only costs time.
type Memo<T> { answers: Map<State, T> = Map(), weight: Int = 0 }

type RowCounts = Memo<Int>       // how many whole rows a state leads to
type DeadEnds = Memo<()>         // the states that lead to no wanted row
type FewestChanges = Memo<Size>  // a state leads to no wanted row with fewer changes than this

const max_memo_weight = 2_000_000

// Roughly the memory that a state takes, and the time that it takes to visit.
fn State.weight(self) -> Int { @threats.size + 8 }

fn Memo.remember(edit self, state: State, take answer: T) {
  if @weight > max_memo_weight { self = Memo {} }
  @weight += state.weight()
  @answers[state] = answer
}

pub fn Space.count(self) -> Int {
  start = @start() else return 0
  var counts = RowCounts {}
  @count_from(start, edit counts)
}

fn Space.count_from(self, state: State, edit counts: RowCounts) -> Int {
  var choices = @choices(state)
  if choices == 0 or state.at == @allowed.size - 1 { return choices.count_ones() }
  if counts.answers.get(state) is some(known) { return known }

  var count = 0
  while take_shallowest(edit choices) is some(depth) {
    count += @count_from(@after(state, depth), edit counts)
  }

  counts.remember(state, count)
  count
}

// Has `next` start again from the first row, and look only among these depths for each position.
pub fn Space.restart(edit self, take wanted: List<Depths>) {
  require wanted.size == @allowed.size

  @wanted = wanted
  @path.clear()
  @is_under_way = false
}

// Returns the first remaining row after the one that it last returned.
pub fn Space.next(edit self) -> Cuts? {
  if @is_all_excluded { return none }

  var dead_ends = DeadEnds {}, outlook = Outlook {}
  if @is_under_way {
    while not @path.is_empty() and not @advance(edit dead_ends, edit outlook) { _ = @path.pop() }
  } else {
    @is_under_way = true
    _ = @complete(try @start(), edit dead_ends, edit outlook)
  }

  if @path.is_empty() { none } else { @path.map(step => step.depth) }
}

// Extends the path, which has led to this state, to the first whole row.
fn Space.complete(
  edit self,
  take state: State,
  edit dead_ends: DeadEnds,
  edit outlook: Outlook,
) -> Bool {
  if state.at == @allowed.size { return true }
  if dead_ends.answers.has(state) or @is_hopeless(edit outlook) { return false }

  @path.push(Step { untried: @choices(state) & @wanted[state.at], state })
  if @advance(edit dead_ends, edit outlook) { return true }

  dead_end = @path.pop() else panic("the step is still on the path")
  outlook.wasted += dead_end.state.weight()
  dead_ends.remember(dead_end.state, ())
  false
}

// Has the path's last step take its next depth that leads to a whole row.
fn Space.advance(edit self, edit dead_ends: DeadEnds, edit outlook: Outlook) -> Bool {
  at = @path.size - 1
  while take_shallowest(edit @path[at].untried) is some(depth) {
    @path[at].depth = depth
    if @complete(@after(@path[at].state, depth), edit dead_ends, edit outlook) { return true }
  }

  false
}

// Tells the path of a new zone. If a step has no way out of it, the path ends there.
fn Space.carry_along(edit self, zone: Threat) {
  var threat = zone
  for at in 0..@path.size {
    ways_out = @ways_out(threat, at)
    edit step = @path[at]
    step.state.threats.push(threat)
    step.untried &= ways_out
    if (ways_out & only(step.depth)) == 0 { return @path.truncate(at + 1) }
    threat = @threat_after(threat, at, @path[at].depth) else return
  }
}

// Whether a walk can end at all. It only asks once, after it has met many dead ends.
type Outlook {
  wasted: Int = 0,  // the weight of the states that led nowhere
  is_hopeless: Bool? = none,
}

// Asking goes through every zone for each position, which costs more than most whole walks. Once a
// walk has wasted this much, which is some milliseconds' work, asking adds little. Any number would
// give the same rows.
const waste_before_asking = 200_000

fn Space.is_hopeless(self, edit outlook: Outlook) -> Bool {
  if outlook.is_hopeless is none and outlook.wasted > waste_before_asking {
    outlook.is_hopeless = @is_ending_blocked()
  }

  outlook.is_hopeless == true
}

// Whether the last few positions have no wanted depths left, whatever comes before them. That's so
// when every branch of a layout on the right is taken, and a walk would find it out for each
// prefix.
fn Space.is_ending_blocked(self) -> Bool {
  var dead_ends = DeadEnds {}
  for at in reverse 1..@allowed.size {
    threats = @zones.filter(zone => {
      @cells[zone.first_cell + at].chances == @cells[zone.first_cell].chances
    })

    if not @can_complete(State { at, reach: any_depth, threats }, edit dead_ends) { return true }
  }

  false
}

fn Space.can_complete(self, state: State, edit dead_ends: DeadEnds) -> Bool {
  if state.at == @allowed.size { return true }
  if dead_ends.answers.has(state) { return false }

  var choices = @choices(state) & @wanted[state.at]
  while take_shallowest(edit choices) is some(depth) {
    if @can_complete(@after(state, depth), edit dead_ends) { return true }
  }

  dead_ends.remember(state, ())
  false
}

// A walk that looks for the row that's nearest to `origin`.
type NearWalk {
  origin: [Depth],
  row: Cuts = [],  // the prefix that it has reached
  fewest_changes: FewestChanges = FewestChanges {},
  outlook: Outlook = Outlook {},
}

// Returns the remaining row that differs from `origin` in the fewest positions, and the first of
// those. Like `next`, it looks only among the wanted depths.
pub fn Space.nearest(self, origin: [Depth]) -> Cuts? {
  require origin.size == @allowed.size

  start = try @start()
  var walk = NearWalk { origin }
  for changes in 0..=origin.size {
    if @complete_near(start, changes, edit walk) { return walk.row }
  }

  none
}

// Extends the walk's row to the first whole one that has at most `changes` more cuts unlike its
// origin's.
fn Space.complete_near(self, state: State, changes: Size, edit walk: NearWalk) -> Bool {
  if state.at == @allowed.size { return true }
  if walk.fewest_changes.answers.get(state) is some(fewest) and changes < fewest { return false }
  if @is_hopeless(edit walk.outlook) { return false }

  unchanged = walk.origin[state.at]
  var choices = @choices(state) & @wanted[state.at]
  if changes == 0 { choices &= only(unchanged) }
  while take_shallowest(edit choices) is some(depth) {
    walk.row.push(depth)
    left = if depth == unchanged { changes } else { changes - 1 }
    if @complete_near(@after(state, depth), left, edit walk) { return true }
    _ = walk.row.pop()
  }

  walk.outlook.wasted += state.weight()
  walk.fewest_changes.remember(state, changes + 1)
  false
}
