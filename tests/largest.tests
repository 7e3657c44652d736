// Searches with as many settings, or as many dials, as there can be.
import boundary { Verdict }
import ./searches { finish, mapper_of }

test "counts are exact on nearly as many settings as an Int holds" {
  var mapper = mapper_of(List.filled(7, 511))
  expect mapper.unknown_count() == 511.pow(7)
  expect mapper.next_trial() == List.filled(7, 256)

  mapper.record(List.filled(7, 256), each(Verdict.all))
  expect mapper.unknown_count() == 511.pow(7) - 256.pow(7)
  expect mapper.next_trial() is some(next) and mapper.verdict_of(next) is none
}

test "exactly as many settings as an Int holds can be searched, and one more is refused" {
  sizes = [49, 73, 127, 337, 92_737, 649_657]
  var mapper = mapper_of(sizes)
  expect mapper.unknown_count() == Int.max_value()
  expect mapper.report().unknown.map(region => region.size) == [Int.max_value()]

  // With one corner settled, the counts that pick the next trial are as large as they can be.
  mapper.record(List.filled(6, 1), :passed)
  expect mapper.unknown_count() == Int.max_value() - 1
  expect mapper.next_trial() is some(next) and mapper.verdict_of(next) is none

  mapper.record(sizes, :passed)
  expect mapper.unknown_count() == 0
  expect mapper_of(List.filled(7, 512)) fails :too_many_settings
}

test "there can be any number of dials, if most have one level" {
  var mapper = mapper_of(List.filled(300, 1) + [7] + List.filled(300, 1))
  finish(edit mapper, s => s[300] <= 5)
  expect mapper.trials().map(trial => trial.setting[300]) == [4, 6, 5]
}
