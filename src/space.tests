import random

type DepthSet = u8 where it < 16  // with a bit for each of the depths 0 to 3
type Small = Int where 0 <= it <= 3
data Zone { radius: Small, depths: [DepthSet; 4] }

fn has(depths: DepthSet, depth: Int) -> Bool { ((depths >> depth) & 1) == 1 }

fn remaining_rows(allowed: [DepthSet], max_step: Int, zones: [Zone]) -> List<Cuts> {
  rows = List.filled_by(256, n => Cuts.filled_by(4, at => Depth(n / 4.pow(3 - at) % 4)))
  positions = [0, 1, 2, 3]
  rows.filter(row => {
    positions.all(at => has(allowed[at], row[at]))
      and positions[1..].all(at => (row[at] - row[at - 1]).abs() <= max_step)
      and zones.all(zone => positions.count(at => not has(zone.depths[at], row[at])) > zone.radius)
  })
}

test "a space's count and rows agree with trying every row" (
  banned: [DepthSet; 4],
  tightness: Small,
  zones: List<Zone>,
) {
  // Generated numbers lean small, so this way round most spaces are roomy.
  allowed = banned.map(depths => DepthSet(15 - depths))
  var space = Space(allowed.map(depths => u64(depths)), 3 - tightness)
  for zone in zones { space.exclude(zone.radius, at => u64(zone.depths[at])) }

  expected = remaining_rows(allowed, 3 - tightness, zones)
  expect space.count() == expected.size
  expect expected.is_empty() or not space.is_ending_blocked()
  for row in expected { expect space.next() == row }
  expect space.next() is none
}

test "the nearest row is the one that trying every row finds" (
  banned: [DepthSet; 4],
  tightness: Small,
  zones: List<Zone>,
  origin: [Small; 4],
) {
  allowed = banned.map(depths => DepthSet(15 - depths))
  var space = Space(allowed.map(depths => u64(depths)), 3 - tightness)
  for zone in zones { space.exclude(zone.radius, at => u64(zone.depths[at])) }

  rows = remaining_rows(allowed, 3 - tightness, zones)
  expect space.nearest(origin.map(depth => Depth(depth)))
    == rows.min_by(row => ([0, 1, 2, 3].count(at => row[at] != origin[at]), row))
}

test "a zone can be ruled out between two rows" {
  var space = Space([between(1, 3), between(1, 2)], 9)
  expect space.next() == [1, 1]
  space.exclude(0, at => if at == 0 { between(1, 2) } else { any_depth })
  expect space.next() == [3, 1]
}

test "the rows go on in order, whatever is ruled out between them" (
  tightness: Small,
  turns: List<(Small, Zone)>,
) {
  allowed = List.filled(4, DepthSet(15))
  var space = Space(allowed.map(depths => u64(depths)), 3 - tightness)
  var zones = List<Zone>(), last = Cuts()
  for (count, zone) in turns {
    rows = remaining_rows(allowed, 3 - tightness, zones).filter(row => row > last)
    for at in 0..count * count { expect space.next() == rows.get(at) }
    last = rows.first_items(count * count).last() else last

    space.exclude(zone.radius % 2, at => u64(zone.depths[at]))
    zones.push(Zone { ..zone, radius: zone.radius % 2 })
  }
}

test "a long key is counted without visiting each row" {
  var space = Space(List.filled(18, between(0, 9)), 9)
  space.exclude(1, _ => only(5))
  expect space.count() == 10.pow(18) - 1 - 18 * 9
}

test "a count is the same if the memo fills up along the way" {
  var space = Space(List.filled(4, between(0, 9)), 9)
  space.exclude(1, _ => only(5))
  start = space.start() else panic("every row is excluded")

  var memo = RowCounts { weight: max_memo_weight - each(0, 20, 40) }
  expect space.count_from(start, edit memo) == 10.pow(4) - 1 - 4 * 9
  expect memo.weight < 1000
}

test "a dead end in the last position isn't tried for every prefix" {
  var space = Space(List.filled(18, between(0, 9)), 9)
  for depth in 0..10 {
    space.exclude(0, at => if at == 17 { only(depth) } else { any_depth })
  }

  expect space.count() == 0 and space.next() is none
  expect space.nearest(Cuts.filled(18, 5)) is none and space.is_ending_blocked()
}

// The scattered zones put nearly every prefix in a state of its own, so the memo is no help.
test "a dead end in the last position is found early, even when the prefixes all differ" {
  var space = Space(List.filled(8, between(0, 19)), 19), rng = random.new(1)
  for _ in 0..2000 {
    cuts = Cuts.filled_by(8, _ => Depth(rng.below(20)))
    space.exclude(2, at => only(cuts[at]))
  }

  for depth in 0..20 {
    space.exclude(0, at => if at == 7 { only(depth) } else { any_depth })
  }

  expect space.next() is none and space.nearest(Cuts.filled(8, 5)) is none
}

expect within(2, 1) == between(0, 3) and within(99, 63) == any_depth
