const usual = Rules {
  cut_count: 4,
  shallowest: 1,
  deepest: 7,
  max_step: 4,
  min_differing: 2,
  min_gap: 2,
}

expect usual.flaw_in([1, 5, 7, 3]) is none
expect usual.flaw_in([1, 5, 7]) == :wrong_length
expect usual.flaw_in([1, 0, 1, 1]) == :out_of_range(0)
expect usual.flaw_in([7, 7, 7, 8]) == :out_of_range(8)
expect usual.flaw_in([1, 6, 6, 6]) == :too_steep(1, 6)
expect usual.flaw_in([7, 7, 7, 2]) == :too_steep(7, 2)

test "only a cut that differs by the whole gap counts toward the difference" {
  expect usual.differ_enough([1, 1, 1, 3], [3, 1, 1, 1])
  expect not usual.differ_enough([1, 1, 1, 1], [5, 1, 1, 1])
  expect not usual.differ_enough([1, 1, 1, 1], [3, 2, 2, 2])
}

expect usual.parse_cuts("1573") == [1, 5, 7, 3]
expect usual.parse_cuts("1-10-7-3") == [1, 10, 7, 3]
expect usual.parse_cuts(each("15x3", "1--3", "-153", "1-64-1-1")) is none

test "a key reads back as it was written" (first: Depth, rest: Cuts) {
  cuts = [first] + rest
  rules = Rules { ..usual, cut_count: cuts.size, deepest: cuts.max() else first }
  expect rules.parse_cuts(rules.show(cuts)) == cuts
}
