// Finds the runs that are worth repeating.
import boundary { Check, Conflict, Dial, Mapper }
import random
import ./searches { broker, broker_holds, follow, four_trials, is_within, mapper_of, product_of }

test "a setting's backing counts the standing trials that its verdict follows from" {
  var mapper = four_trials()
  expect mapper.backing_of([10, 1]) == 3 and mapper.backing_of([10, 16]) == 2
  expect mapper.backing_of([1000, 64]) == 1 and mapper.backing_of([1000, 1]) == 0

  mapper.withdraw([2])
  expect mapper.backing_of([10, 1]) == 2 and mapper.backing_of([100, 16]) == 0
}

test "a setting that isn't on the dials has no backing to ask for" {
  expect four_trials().backing_of([50, 4]) fails :unknown_level("users")
  expect four_trials().backing_of([10]) fails :wrong_size(2, 1)
}

test "the checks are the edge's settings with too little backing, from the largest stake" {
  var mapper = four_trials()
  due: List<Check<Int>> = [
    Check { setting: [1000, 4], verdict: :failed, backing: 1, stake: 3 },
    Check { setting: [10, 64], verdict: :passed, backing: 1, stake: 1 },
    Check { setting: [100, 16], verdict: :passed, backing: 1, stake: 1 },
  ]

  expect mapper.checks(2).due == due

  mapper.record([1000, 4], :failed)
  expect mapper.checks(2).due == due[1..]
  expect mapper.checks(3).due == [Check { ..due[0], backing: 2 }, due[1], due[2]]
  expect mapper.checks(Int.max_value()) == mapper.checks(3)
}

test "no check is due for one run or fewer" {
  expect four_trials().checks(each(1, 0, -1, Int.min_value())).due.is_empty()
}

test "checks with the same stake go by the order of the levels, whatever the verdict" {
  var mapper = Mapper<Text>.new([
    Dial { name: "disk", levels: ["ssd", "hdd", "tape"] },
    Dial { name: "tls", levels: ["off", "on"] },
  ])

  mapper.record(["tape", "off"], :passed)
  mapper.record(["hdd", "on"], :failed)
  mapper.record(["ssd", "on"], :passed)
  expect mapper.checks(2).due.map(check => "{check.setting[0]} {check.verdict} {check.stake}")
    == ["hdd failed 2", "tape passed 2", "ssd passed 1"]
}

test "a stake is exact when it's far too large to count one by one" {
  var mapper = mapper_of(List.filled(3, 100_000))
  mapper.record([50_000, 50_000, 50_000], :passed)
  mapper.record([60_000, 40_000, 50_000], :passed)
  expect mapper.checks(2).due == [
    Check {
      setting: [50_000, 50_000, 50_000],
      verdict: :passed,
      backing: 1,
      stake: 25_000_000_000_000,
    },
    Check {
      setting: [60_000, 40_000, 50_000],
      verdict: :passed,
      backing: 1,
      stake: 20_000_000_000_000,
    },
  ]
}

test "the checks print as a table" {
  expect "{four_trials().checks(2)}" == """
    users  message KB  verdict  backing  stake
    1000   4           failed   1        3
    10     64          passed   1        1
    100    16          passed   1        1
    """

  expect "{four_trials().checks(1)}" == """
    users   message KB  verdict  backing  stake
    (none)
    """
}

data Confirmed { mapper: Mapper<Int>, runs: Int = 0, checks: Int = 0 }

// README.md's confirming loop, until no check is due for `wanted` runs. `is_wrong` is given each
// run's number, from 1, and its setting.
fn confirm(
  take mapper: Mapper<Int>,
  wanted: Int,
  passes: fn([Int]) -> Bool,
  is_wrong: fn(Int, [Int]) -> Bool,
) -> Confirmed {
  var runs = 0, checks = 0
  loop {
    setting = mapper.checks(wanted).due.first()?.setting else mapper.next_trial() else break
    runs += 1
    checks += Int(mapper.verdict_of(setting) is not none)
    passed = passes(setting) != is_wrong(runs, setting)
    mapper.record(setting, if passed { :passed } else { :failed }) catch Conflict { earlier } {
      mapper.withdraw([earlier.number])
    }
  }

  Confirmed { mapper, runs, checks }
}

fn confirm_broker(wanted: Int, is_wrong: fn(Int, [Int]) -> Bool) -> Confirmed {
  confirm(broker(), wanted, broker_holds, is_wrong)
}

// Confirms the true map of 3 dials of 1,000 levels, each of which has a limit.
fn runs_on_long_dials(is_wrong: fn(Int) -> Bool) -> Int {
  blank = mapper_of([1000, 1000, 1000])
  confirmed = confirm(blank, 2, s => is_within(s, [700, 300, 900]), (run, _) => is_wrong(run))
  report = confirmed.mapper.report()
  expect report.highest_passing == [[700, 300, 900]]
  expect report.lowest_failing == [[1, 1, 901], [1, 301, 1], [701, 1, 1]]
  confirmed.runs
}

test "3 dials of 1,000 levels are confirmed within 130 runs, whichever one is wrong, if any" {
  wrong_run = each(0..=130)
  expect runs_on_long_dials(run => run == wrong_run) <= 130
}

test "3 dials of 1,000 levels are confirmed within 170 runs, if every tenth run is wrong" {
  expect runs_on_long_dials(run => run % 10 == 0) <= 170
}

test "simple edges on 4 and 6 dials of 10 are confirmed in few runs, whichever one is wrong" {
  (limits, most_runs) = each(([10, 10, 10, 10, 10, 10][..], 30), ([7, 3, 9, 5][..], 60))
  var sound = mapper_of(List.filled(limits.size, 10))
  wrong_run = each(0..=most_runs)
  confirmed = confirm(sound, 2, s => is_within(s, limits), (run, _) => run == wrong_run)

  follow(edit sound, 1000, s => is_within(s, limits))
  expect confirmed.runs <= most_runs and confirmed.mapper.report() == sound.report()
}

type LevelCount = Int where 1 <= it <= 12
type Grid = List<LevelCount> where 1 <= it.size <= 3

test "on any edge, one wrong verdict costs at most two runs, and doesn't change the map" (
  grid: Grid,
  is_curved: Bool,
  seed: u16,
) {
  var coin = random.new(seed)
  blank = mapper_of(grid.map(count => Int(count)))
  limits = grid.map(count => 1 + coin.below(count))
  sound = confirm(blank, 2, s => is_under_edge(s, limits, is_curved), (_, _) => false)

  wrong_run = 1 + coin.below(sound.runs)
  flaky = confirm(blank, 2, s => is_under_edge(s, limits, is_curved), (run, _) => run == wrong_run)
  expect flaky.runs <= sound.runs + 2 and flaky.mapper.report() == sound.mapper.report()
}

fn is_under_edge(setting: [Int], limits: [Int], is_curved: Bool) -> Bool {
  if is_curved { product_of(setting) <= product_of(limits) } else { is_within(setting, limits) }
}

test "confirming the broker takes 86 runs, of which 43 are checks" {
  confirmed = confirm_broker(2, (_, _) => false)
  expect confirmed.runs == 86 and confirmed.checks == 43
}

test "whichever run is wrong, the broker's true map is confirmed within 88 runs" {
  var sound = broker()
  follow(edit sound, 1000, broker_holds)

  wrong_run = each(1..=86)
  confirmed = confirm_broker(2, (run, _) => run == wrong_run)
  expect confirmed.runs <= 88 and confirmed.mapper.report() == sound.report()
}

test "a wrong verdict that's repeated as often as was asked for gets confirmed" {
  first = broker().next_trial() else panic("nothing is settled yet")
  confirmed = confirm_broker(2, (_, setting) => setting == first)
  expect not broker_holds(first) and confirmed.mapper.verdict_of(first) == :passed
  expect confirmed.mapper.backing_of(first) == 2
}

test "with one run in fifty wrong, asking for more runs leaves fewer of 200 maps wrong" {
  (wanted, wrong_maps) = each((1, 125), (2, 4), (3, 0))
  sound = confirm_broker(1, (_, _) => false).mapper.report()
  var wrong = 0
  for seed in 0..200 {
    var coin = random.new(u16(seed))
    wrong += Int(confirm_broker(wanted, (_, _) => coin.below(50) == 0).mapper.report() != sound)
  }

  expect wrong == wrong_maps
}
