// Skips settings that can't be run.
import boundary { Check, Conflict, Dial, Mapper, Trial }
import ./searches { twelve_settings }

test "skipped settings are listed once each and in order, and must be on the dials" {
  var mapper = twelve_settings()
  for setting in [[1000, 1], [10, 64], [10, 4], [1000, 1]] { mapper.skip(setting) }
  expect mapper.next_trial() == [100, 4]
  expect mapper.skipped() == [[10, 4], [10, 64], [1000, 1]]

  expect mapper.skip([50, 4]) fails :unknown_level("users")
  expect mapper.skip([10]) fails :wrong_size(2, 1)
  expect mapper.unskip([50, 4]) fails :unknown_level("users")
  expect mapper.unskip([10]) fails :wrong_size(2, 1)
  mapper.unskip([100, 16])
  expect mapper.skipped() == [[10, 4], [10, 64], [1000, 1]]

  mapper.unskip([1000, 1])
  expect mapper.skipped() == [[10, 4], [10, 64]]
}

test "they go by the order in which the levels were declared" {
  var mapper = Mapper<Text>.new([Dial { name: "disk", levels: ["ssd", "hdd", "tape"] }])
  for disk in ["hdd", "tape", "ssd"] { mapper.skip([disk]) }
  expect mapper.skipped() == [["ssd"], ["hdd"], ["tape"]]
}

test "a skipped setting can be recorded, checked and withdrawn, and stays skipped" {
  var mapper = twelve_settings()
  mapper.skip([100, 4])
  mapper.record([100, 4], :failed)
  first = Trial<Int> { number: 1, setting: [100, 4], verdict: :failed }
  expect mapper.trials() == [first] and mapper.unknown_count() == 6
  expect mapper.checks(2).due
    == [Check { setting: [100, 4], verdict: :failed, backing: 1, stake: 6 }]
  expect mapper.record([1000, 4], :passed) fails Conflict { earlier: first }
  expect mapper.skipped() == [[100, 4]]

  mapper.withdraw([1])
  expect mapper.skipped() == [[100, 4]]
}
