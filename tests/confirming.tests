// Finds the runs that are worth repeating.
import ./searches { four_trials }

test "a setting's backing counts the standing trials that its verdict follows from" {
  var mapper = four_trials()
  expect mapper.backing_of([10, 1]) == 3 and mapper.backing_of([10, 16]) == 2
  expect mapper.backing_of([1000, 64]) == 1 and mapper.backing_of([1000, 1]) == 0

  mapper.withdraw([2])
  expect mapper.backing_of([10, 1]) == 2 and mapper.backing_of([100, 16]) == 0
}

test "a setting that isn't on the dials has no backing to ask for" {
  expect four_trials().backing_of([50, 4]) fails :unknown_level("users")
  expect four_trials().backing_of([10]) fails :wrong_size(2, 1)
}
