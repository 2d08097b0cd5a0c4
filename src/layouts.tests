const two_of_each = Layouts { own: [[2, 3], [2]], followed: [[4], [3, 5]] }

test "a floor goes once round its own layouts before it follows any" {
  expect two_of_each.first() == :own(0)
  expect two_of_each.after(:own(0)) == [:own(1), :own(0), :followed(0), :followed(1)]
  expect two_of_each.after(:own(1)) == [:own(0), :own(1), :followed(0), :followed(1)]
}

test "a floor follows the rest of its masters before it starts again with its own layouts" {
  expect two_of_each.after(:followed(0)) == [:followed(1), :own(0), :own(1), :followed(0)]
  expect two_of_each.after(:followed(1)) == [:own(0), :own(1), :followed(0), :followed(1)]
}
