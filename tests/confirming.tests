// Finds the runs that are worth repeating.
import boundary { Check, Dial, Mapper }
import ./searches { four_trials, mapper_of }

test "a setting's backing counts the standing trials that its verdict follows from" {
  var mapper = four_trials()
  expect mapper.backing_of([10, 1]) == 3 and mapper.backing_of([10, 16]) == 2
  expect mapper.backing_of([1000, 64]) == 1 and mapper.backing_of([1000, 1]) == 0

  mapper.withdraw([2])
  expect mapper.backing_of([10, 1]) == 2 and mapper.backing_of([100, 16]) == 0
}

test "a setting that isn't on the dials has no backing to ask for" {
  expect four_trials().backing_of([50, 4]) fails :unknown_level("users")
  expect four_trials().backing_of([10]) fails :wrong_size(2, 1)
}

test "the checks are the edge's settings with too little backing, from the largest stake" {
  var mapper = four_trials()
  due: List<Check<Int>> = [
    Check { setting: [1000, 4], verdict: :failed, backing: 1, stake: 3 },
    Check { setting: [10, 64], verdict: :passed, backing: 1, stake: 1 },
    Check { setting: [100, 16], verdict: :passed, backing: 1, stake: 1 },
  ]

  expect mapper.checks(2).due == due

  mapper.record([1000, 4], :failed)
  expect mapper.checks(2).due == due[1..]
  expect mapper.checks(3).due == [Check { ..due[0], backing: 2 }, due[1], due[2]]
  expect mapper.checks(Int.max_value()) == mapper.checks(3)
}

test "no check is due for one run or fewer" {
  expect four_trials().checks(each(1, 0, -1, Int.min_value())).due.is_empty()
}

test "ties go by the order of the levels, whatever the verdict" {
  var mapper = Mapper<Text>.new([
    Dial { name: "disk", levels: ["ssd", "hdd", "tape"] },
    Dial { name: "tls", levels: ["off", "on"] },
  ])

  mapper.record(["tape", "off"], :passed)
  mapper.record(["hdd", "on"], :failed)
  mapper.record(["ssd", "on"], :passed)
  expect mapper.checks(2).due.map(check => "{check.setting[0]} {check.verdict} {check.stake}")
    == ["hdd failed 2", "tape passed 2", "ssd passed 1"]
}

test "a stake is exact when it's far too large to count one by one" {
  var mapper = mapper_of(List.filled(3, 100_000))
  mapper.record([50_000, 50_000, 50_000], :passed)
  mapper.record([60_000, 40_000, 50_000], :passed)
  expect mapper.checks(2).due == [
    Check {
      setting: [50_000, 50_000, 50_000],
      verdict: :passed,
      backing: 1,
      stake: 25_000_000_000_000,
    },
    Check {
      setting: [60_000, 40_000, 50_000],
      verdict: :passed,
      backing: 1,
      stake: 20_000_000_000_000,
    },
  ]
}

test "the checks print as a table" {
  expect "{four_trials().checks(2)}" == """
    users  message KB  verdict  backing  stake
    1000   4           failed   1        3
    10     64          passed   1        1
    100    16          passed   1        1
    """

  expect "{four_trials().checks(1)}" == """
    users   message KB  verdict  backing  stake
    (none)
    """
}
