// Skips settings that can't be run.
import boundary { Check, Conflict, Dial, Mapper, OnlySkippedLeft, Region, Trial }
import random
import ./searches {
  broker, broker_holds, follow, four_trials, is_within, mapper_of, twelve_settings,
}

fn proposal(mapper: Mapper<Int>) -> List<Int> {
  mapper.next_trial() else panic("the search is over")
}

test "a skipped proposal gives way to another, settles nothing, and comes back when unskipped" {
  var mapper = twelve_settings()
  expect mapper.next_trial() == [100, 4]

  mapper.skip([100, 4])
  stand_in = proposal(mapper)
  expect stand_in is not ([100, 4] | [10, 1] | [1000, 64]) and mapper.next_trial() == stand_in
  expect mapper.unknown_count() == 12 and mapper.trials().is_empty()
  expect "{mapper.report()}" == "{twelve_settings().report()}"

  mapper.unskip([100, 4])
  expect mapper.next_trial() == [100, 4]
}

test "skipped settings are listed once each and in order, and must be on the dials" {
  var mapper = twelve_settings()
  for setting in [[1000, 1], [10, 64], [10, 4], [1000, 1]] { mapper.skip(setting) }
  expect mapper.next_trial() == [100, 4]
  expect mapper.skipped() == [[10, 4], [10, 64], [1000, 1]]

  expect mapper.skip([50, 4]) fails :unknown_level("users")
  expect mapper.skip([10]) fails :wrong_size(2, 1)
  expect mapper.unskip([50, 4]) fails :unknown_level("users")
  expect mapper.unskip([10]) fails :wrong_size(2, 1)
  mapper.unskip([100, 16])
  expect mapper.skipped() == [[10, 4], [10, 64], [1000, 1]]

  mapper.unskip([1000, 1])
  expect mapper.skipped() == [[10, 4], [10, 64]]
}

test "skipped settings are listed in the order in which the levels were declared" {
  var mapper = Mapper<Text>.new([Dial { name: "disk", levels: ["ssd", "hdd", "tape"] }])
  for disk in ["hdd", "tape", "ssd"] { mapper.skip([disk]) }
  expect mapper.skipped() == [["ssd"], ["hdd"], ["tape"]]
}

test "a skipped setting can be recorded, checked and withdrawn, and stays skipped" {
  var mapper = twelve_settings()
  mapper.skip([100, 4])
  mapper.record([100, 4], :failed)
  first = Trial<Int> { number: 1, setting: [100, 4], verdict: :failed }
  expect mapper.trials() == [first] and mapper.unknown_count() == 6
  expect mapper.checks(2).due
    == [Check { setting: [100, 4], verdict: :failed, backing: 1, stake: 6 }]
  expect mapper.record([1000, 4], :passed) fails Conflict { earlier: first }
  expect mapper.skipped() == [[100, 4]]

  mapper.withdraw([1])
  expect mapper.skipped() == [[100, 4]]
}

test "another trial can settle a skipped setting, and withdrawing it brings back the stand-in" {
  var mapper = mapper_of([7])
  mapper.skip([4])
  stand_in = proposal(mapper)
  expect stand_in is [2] | [3] | [5] | [6]

  mapper.record([5], :passed)
  expect mapper.verdict_of([4]) == :passed and mapper.backing_of([4]) == 1
  expect mapper.next_trial() == [6]

  mapper.withdraw([1])
  expect mapper.next_trial() == stand_in
}

test "the search isn't called over while a skipped setting is unknown" {
  var mapper = four_trials()
  mapper.skip([10, 1])
  mapper.skip([100, 64])
  expect mapper.next_trial() == [1000, 1]

  mapper.skip([1000, 1])
  expect mapper.next_trial() fails OnlySkippedLeft { count: 2 }

  mapper.unskip([100, 64])
  expect mapper.next_trial() == [100, 64]
  mapper.record([100, 64], :failed)
  expect mapper.next_trial() fails OnlySkippedLeft { count: 1 }

  mapper.record([1000, 1], :passed)
  expect mapper.next_trial() is none and mapper.skipped() == [[10, 1], [1000, 1]]
}

test "a withdrawal can leave only a skipped setting unknown" {
  var mapper = mapper_of([7])
  mapper.record([3], :passed)
  mapper.record([4], :passed)
  mapper.record([5], :failed)
  mapper.skip([4])
  expect mapper.next_trial() is none

  mapper.withdraw([2])
  expect mapper.next_trial() fails OnlySkippedLeft { count: 1 }
  expect mapper.report().unknown == [Region { lowest: [4], highest: [4], size: 1 }]

  mapper.unskip([4])
  expect mapper.next_trial() == [4]
}

test "a skipped check stays due, and the search stays finished" {
  var mapper = mapper_of([4, 4])
  follow(edit mapper, 16, s => s[0] * s[1] <= 6)
  checks = mapper.checks(2)
  due = checks.due.map(check => check.setting)
  expect due[0] == [1, 4] and due[1..].sorted() == [[2, 3], [2, 4], [3, 2], [3, 3], [4, 1], [4, 2]]

  mapper.skip([1, 4])
  expect mapper.checks(2) == checks and mapper.next_trial() is none
}

test "a caller who passes over a skipped check, as README.md says to, confirms the rest" {
  var mapper = mapper_of([4, 4])
  follow(edit mapper, 16, s => s[0] * s[1] <= 6)
  mapper.skip([1, 4])
  for _ in 0..6 {
    setting = mapper.checks(2).due.first_where(check => check.setting != [1, 4])?.setting
      else panic("six checks can be run")

    mapper.record(setting, if setting[0] * setting[1] <= 6 { :passed } else { :failed })
  }

  expect mapper.checks(2).due.map(check => check.setting) == [[1, 4]]
}

test "`OnlySkippedLeft` says how many skipped settings are unknown" {
  expect "{OnlySkippedLeft { count: 1 }}" == "only 1 skipped setting is still unknown"
  expect "{OnlySkippedLeft { count: 2 }}" == "only 2 skipped settings are still unknown"
}

test "the broker is mapped without driving a million KB, and can be resumed at each step" {
  var mapper = broker(), unhindered = broker()
  follow(edit unhindered, 1000, broker_holds)
  while mapper.next_trial() is some(setting) {
    var resumed = broker()
    for skipped in reverse mapper.skipped() { resumed.skip(skipped) }
    for trial in mapper.trials() { resumed.record(trial.setting, trial.verdict) }
    expect resumed.next_trial() == setting

    if setting[0] * setting[1] >= 1_000_000 {
      mapper.skip(setting)
    } else {
      mapper.record(setting, if broker_holds(setting) { :passed } else { :failed })
    }
  }

  expect mapper.trials()[..8] == unhindered.trials()[..8] and mapper.skipped().has([5000, 256, 1])
  expect mapper.trials().size <= 51 and mapper.report() == unhindered.report()
}

test "README.md's skipping loop maps the broker in 42 trials, and skips one setting" {
  var mapper = broker()
  while mapper.next_trial() is some(setting) {
    if setting[0] * setting[1] >= 1_000_000 {
      mapper.skip(setting)
    } else {
      mapper.record(setting, if broker_holds(setting) { :passed } else { :failed })
    }
  }

  expect mapper.trials().size == 42 and mapper.unknown_count() == 0
  expect mapper.skipped() == [[5000, 256, 1]] and mapper.verdict_of([5000, 256, 1]) == :failed
}

test "a simple edge is still found quickly when its gamble is skipped" {
  var mapper = mapper_of(List.filled(5, 8)), unhindered = copy mapper
  follow(edit unhindered, 9, s => s[2] <= 4)
  expect unhindered.next_trial() == [7, 8, 4, 8, 7]

  mapper.skip([7, 8, 4, 8, 7])
  follow(edit mapper, 35, s => s[2] <= 4)
  expect mapper.next_trial() is none and mapper.trials()[..9] == unhindered.trials()
  expect not mapper.trials().any(trial => trial.setting == [7, 8, 4, 8, 7])
  expect mapper.report().highest_passing == [[8, 8, 4, 8, 8]]
  expect mapper.report().lowest_failing == [[1, 1, 5, 1, 1]]
}

// Follows the proposals with one setting skipped. Within this many trials, no other may be unknown.
fn finished_without(
  skipped: [Int],
  sizes: [Int],
  most_trials: Int,
  passes: fn([Int]) -> Bool,
) -> Mapper<Int> {
  var mapper = mapper_of(sizes)
  mapper.skip(skipped)
  follow(edit mapper, most_trials, passes) catch OnlySkippedLeft { .. } {}
  expect mapper.unknown_count() == Int(mapper.verdict_of(skipped) is none)
  mapper
}

test "if everything passes and the highest setting is skipped, 60 trials settle the rest" {
  top = List.filled(6, 10)
  mapper = finished_without(top, top, 60, _ => true)
  expect mapper.next_trial() fails OnlySkippedLeft { count: 1 }
  expect mapper.report().highest_passing
    == List.filled_by(6, lowered => List.filled_by(6, dial => 10 - Int(dial == lowered)))
}

test "if everything fails and the lowest setting is skipped, 60 trials settle the rest" {
  mapper = finished_without(List.filled(6, 1), List.filled(6, 10), 60, _ => false)
  expect mapper.next_trial() fails OnlySkippedLeft { count: 1 }
}

// The settings that are proposed with nothing skipped, when each dial has a limit of its own.
fn usual_proposals(sizes: [Int], limits: [Int]) -> List<List<Int>> {
  var mapper = mapper_of(sizes)
  follow(edit mapper, 1000, s => is_within(s, limits))
  mapper.trials().map(trial => trial.setting)
}

test "whichever one proposal is skipped, a simple edge is found in few trials" {
  (size, limits, most_trials) = each((8, [8, 8, 4, 8, 8][..], 45), (10, [7, 3, 9, 5, 6, 8][..], 90))
  sizes = List.filled(limits.size, size)
  for skipped in usual_proposals(sizes, limits) {
    _ = finished_without(skipped, sizes, most_trials, s => is_within(s, limits))
  }
}

type LevelCount = Int where 1 <= it <= 30
type Grid = List<LevelCount> where 1 <= it.size <= 6

// Going round a skipped corner takes a gamble for each dial, which may be one trial in eight.
test "on any grid and limits, one skip adds a few trials for each dial" (grid: Grid, seed: u16) {
  var coin = random.new(seed)
  sizes = grid.map(count => Int(count))
  limits = sizes.map(size => if coin.chance(0.3) { size } else { 1 + coin.below(size) })
  usual = usual_proposals(sizes, limits)
  skipped = usual[coin.below(usual.size)]
  _ = finished_without(skipped, sizes, usual.size + 12 * sizes.size, s => is_within(s, limits))
}
