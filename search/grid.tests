import ../tests/grids { region_of }

test is_at_or_below {
  [1, 2], [1, 2] => true
  [0, 2], [1, 2] => true
  [1, 2], [0, 2] => false
  [0, 3], [1, 2] => false
  [1, 2], [0, 3] => false
}

test "a region includes both of its corners" {
  region = region_of([(1, 3), (2, 2), (0, 1)])
  expect region.size() == 6
  expect region.lowest() == [1, 2, 0] and region.highest() == [3, 2, 1]
  expect region.has([1, 2, 0]) and region.has([3, 2, 1])
  expect not region.has([0, 2, 0]) and not region.has([3, 2, 2])
}

test "a center isn't pulled toward one corner" {
  expect region_of([(0, 1), (0, 2), (0, 1), (2, 2), (0, 3), (0, 3)]).center() == [0, 1, 1, 2, 1, 2]
}
