// A key's row of cuts, and the rules that the key machine and the locks put on it.

// A set of depths has to fit in one machine word. Real locks have ten or so.
pub const greatest_depth = 63

pub type Depth = Int where 0 <= it <= greatest_depth
pub type Cuts = List<Depth>
pub type Positive = Size where it >= 1

pub data Rules {
  cut_count: Positive,
  shallowest: Depth,
  deepest: Depth,
  max_step: Size,  // between neighboring cuts
  // Two keys have to differ in `min_differing` cuts, by at least `min_gap` depths in each.
  min_differing: Positive,
  min_gap: Positive,
}

pub spec fn Rules.allows(self, cuts: [Depth]) -> Bool {
  cuts.size == @cut_count
    and (every depth in cuts { @shallowest <= depth <= @deepest })
    and every at in 1..cuts.size {
      cuts[at] - cuts[at - 1] <= @max_step and cuts[at - 1] - cuts[at] <= @max_step
    }
}

pub type Flaw = wrong_length | out_of_range(Depth) | too_steep(Depth, Depth)

// Returns why a key can't be cut, or none if it can.
pub fn Rules.flaw_in(self, cuts: [Depth]) -> Flaw? {
  claim (result is none) == @allows(cuts)

  if cuts.size != @cut_count { return :wrong_length }
  for depth in cuts {
    if depth < @shallowest or depth > @deepest { return :out_of_range(depth) }
  }

  for at in 1..cuts.size {
    if (cuts[at] - cuts[at - 1]).abs() > @max_step { return :too_steep(cuts[at - 1], cuts[at]) }
  }

  none
}

// How many of the first `end` cuts differ by at least `gap` depths.
spec fn differing(a: [Depth], b: [Depth], gap: Int, end: Int) -> Int {
  claim result >= 0

  if end <= 0 or end > a.size or end > b.size { return 0 }
  is_different = a[end - 1] >= b[end - 1] + gap or b[end - 1] >= a[end - 1] + gap
  differing(a, b, gap, end - 1) + if is_different { 1 } else { 0 }
}

pub spec fn Rules.tells_apart(self, a: [Depth], b: [Depth]) -> Bool {
  differing(a, b, @min_gap, a.size) >= @min_differing
}

pub fn Rules.differ_enough(self, a: [Depth], b: [Depth]) -> Bool {
  require a.size == b.size
  claim result == @tells_apart(a, b)
  claim result == @tells_apart(b, a)
  claim if result { a != b }

  var count = 0
  for at in 0..a.size {
    if (a[at] - b[at]).abs() >= @min_gap { count += 1 }
  }

  count >= @min_differing
}

// Reads `352641`, or `3-5-2-10-4-1`, which can hold depths above 9.
pub fn Rules.parse_cuts(self, word: Str) -> Cuts? {
  var cuts = Cuts()
  if word.has('-') or @cut_count == 1 {
    for part in word.split('-') { cuts.push(try Depth.of(try part.parse_digits(10))) }
  } else {
    for digit in word.bytes { cuts.push(try Depth.of(try digit.to_digit(10))) }
  }

  cuts
}

// People count positions from 1, and the program from 0.
pub fn Rules.parse_position(self, word: Str) -> Size? {
  position = try word.to_int()
  if 1 <= position <= @cut_count { position - 1 } else { none }
}

// What goes between the cuts of a key when it's written.
pub fn Rules.separator(self) -> Str {
  if @deepest > 9 { "-" } else { "" }
}

// Whether the text is these cuts, either as a digit each or as numbers with dashes between them.
pub spec fn spells(text: [u8], cuts: [Depth]) -> Bool {
  numbers = cuts.map(depth => signed_decimal(depth))
  text == numbers.join("-") or (text == numbers.join("") and every depth in cuts { depth <= 9 })
}

pub fn Rules.show(self, cuts: [Depth]) -> Text {
  claim spells(result, cuts)

  // A retired key may be deeper than the plan's own depths.
  separator = if cuts.any(depth => depth > 9) { "-" } else { @separator() }
  cuts.map(depth => "{depth}").join(separator)
}
