// Counts the trials that whole searches take, on simple edges and on curved ones.
import boundary { Conflict, Mapper, Verdict }
import random
import ./searches { broker, broker_holds, follow, is_within, mapper_of, product_of }

// Runs a search, which has to be over within this many trials.
fn finished(sizes: [Int], most_trials: Int, passes: fn([Int]) -> Bool) -> Mapper<Int> {
  var mapper = mapper_of(sizes)
  follow(edit mapper, most_trials, passes)
  expect mapper.next_trial() is none
  mapper
}

test "if everything passes on 6 dials of 10, ten trials show it" {
  report = finished(List.filled(6, 10), 10, _ => true).report()
  expect report.highest_passing == [[10, 10, 10, 10, 10, 10]] and report.lowest_failing.is_empty()
}

test "if everything fails on 6 dials of 10, ten trials show it" {
  report = finished(List.filled(6, 10), 10, _ => false).report()
  expect report.lowest_failing == [[1, 1, 1, 1, 1, 1]] and report.highest_passing.is_empty()
}

type LevelCount = Int where 1 <= it <= 30
type Grid = List<LevelCount> where 1 <= it.size <= 8

test "if everything passes or everything fails, ten trials show it on any grid" (
  grid: Grid,
  passes: Bool,
) {
  _ = finished(grid.map(count => Int(count)), 10, _ => passes)
}

test "a dial of 1,000 levels takes ten trials, even between two dials of one level" {
  (sizes, dial) = if each(true, false) { ([1000][..], 0) } else { ([1, 1000, 1][..], 1) }
  for limit in 0..=1000 { _ = finished(sizes, 10, setting => setting[dial] <= limit) }
}

// A setting passes if it's at or below `limits`. Checks the whole map, and the count of trials.
fn expect_limits_found(sizes: [Int], limits: [Int], most_trials: Int) {
  report = finished(sizes, most_trials, setting => is_within(setting, limits)).report()

  var just_over = List<List<Int>>()
  for dial, limit in reverse limits {
    var setting = List.filled(sizes.size, 1)
    setting[dial] = limit + 1
    if limit < sizes[dial] { just_over.push(setting) }
  }

  expect report.highest_passing == [limits] and report.lowest_failing == just_over
}

test "a limit on any one of 5 dials of 8 takes at most 35 trials, wherever it lies" {
  var limits = List.filled(5, 8)
  limits[each(0..5)] = each(1..=8)
  expect_limits_found(List.filled(5, 8), limits, 35)
}

test "limits of 7, 3, 9 and 5 on 4 dials of 10 take at most 70 trials" {
  report = finished([10, 10, 10, 10], 70, s => s[0] <= 7 and s[1] <= 3 and s[2] <= 9 and s[3] <= 5)
    .report()

  expect report.highest_passing == [[7, 3, 9, 5]]
  expect report.lowest_failing == [[1, 1, 1, 6], [1, 1, 10, 1], [1, 4, 1, 1], [8, 1, 1, 1]]
}

test "a limit on each of 4 dials of 10 takes at most 70 trials, wherever the limits lie" {
  set_time_limit(120s)
  (a, b) = (each(1..=10), each(1..=10))
  for c in 1..=10 {
    for d in 1..=10 { expect_limits_found([10, 10, 10, 10], [a, b, c, d], 70) }
  }
}

// With no gambles, each of these takes from about a hundred trials to many thousands.
const other_grids: List<(List<Int>, Int, Int)> = [
  ([1000, 1000], 45, 60),
  ([100, 100, 100], 55, 75),
  ([20, 3, 50, 7, 2], 45, 70),
  ([1, 12, 12, 1, 12, 12], 35, 60),
  ([10, 10, 10, 10, 10, 10], 45, 85),
  ([4, 4, 4, 4, 4, 4, 4, 4], 45, 80),
]

test "on 2 to 8 dials, a limit on one dial or on all of them takes few trials" {
  set_time_limit(120s)
  (sizes, most_for_one, most_for_all) = other_grids[each(0..other_grids.size)]
  var coin = random.new(u16(each(0..12)))
  limits = sizes.map(size => 1 + coin.below(size))
  expect_limits_found(sizes, limits, most_for_all)

  var one_limit = copy sizes
  dial = coin.below(sizes.size)
  one_limit[dial] = each(1, limits[dial], max(sizes[dial] - 1, 1))
  expect_limits_found(sizes, one_limit, most_for_one)
}

test "a product of any two of 5 dials of 8 takes at most 120 trials" {
  first = each(0..4)
  second = each(first + 1..5)
  report = finished(List.filled(5, 8), 120, s => s[first] * s[second] <= 20).report()

  expect report.highest_passing
    == [(2, 8), (3, 6), (4, 5), (5, 4), (6, 3), (8, 2)].map(((a, b)) => {
      List.filled_by(5, dial => if dial == first { a } else if dial == second { b } else { 8 })
    })

  expect report.lowest_failing == [(3, 7), (4, 6), (5, 5), (6, 4), (7, 3)].map(((a, b)) => {
    List.filled_by(5, dial => if dial == first { a } else if dial == second { b } else { 1 })
  })
}

test "a product of two of 5 dials of 8 takes at most 120 trials, whatever its limit" {
  limit = each(1..=64)
  _ = finished(List.filled(5, 8), 120, s => s[1] * s[3] <= limit)
}

// Each trial near the edge is followed by a gamble, which carries it across the other dials.
test "dials that make no difference cost about twice the trials, however many there are" {
  set_time_limit(120s)
  (sizes, limit) = each(([12, 12][..], 40), ([40, 40][..], 500), ([6, 6, 6][..], 40))
  extra = each([9][..], [2, 30][..], [5, 5, 5, 5][..])
  alone = finished(sizes, 1000, s => product_of(s) <= limit).trials().size
  _ = finished(extra + sizes, 2 * alone + 40, s => product_of(s[extra.size..]) <= limit)
}

test "one dial can have its own limit, while two share one and the rest make no difference" {
  limit = each(1..=7)
  report = finished(List.filled(6, 8), 90, s => s[0] * s[4] <= 20 and s[2] <= limit).report()
  expect report.highest_passing.size == 6 and report.lowest_failing.has([1, 1, limit + 1, 1, 1, 1])
}

test "a product of 3 dials of 10 takes at most 151 trials, where it took 126 with no gambles" {
  _ = finished([10, 10, 10], 151, s => product_of(s) <= 125)
}

test "a product of 4 dials of 10 takes at most 1,064 trials, and the first 30 settle 4,400 settings" {
  var mapper = mapper_of([10, 10, 10, 10])
  follow(edit mapper, 30, s => product_of(s) <= 625)
  expect mapper.unknown_count() <= 5600
  follow(edit mapper, 1064 - 30, s => product_of(s) <= 625)
  expect mapper.unknown_count() == 0
}

test "the demo's broker takes at most 51 trials" {
  var mapper = broker()
  follow(edit mapper, 51, broker_holds)
  expect mapper.next_trial() is none
}

// Runs a search, and then checks that nothing but its trials decided what was proposed.
fn expect_repeatable(blank: Mapper<Int>, passes: fn([Int]) -> Bool) {
  var first = copy blank, noisy = copy blank
  follow(edit first, 1000, passes)
  trials = first.trials()
  for trial in trials {
    expect noisy.next_trial() == trial.setting
    noisy.record(trial.setting, trial.verdict)
    noisy.record(trial.setting, trial.verdict)
    opposite = if trial.verdict is :passed { Verdict.failed } else { Verdict.passed }
    expect noisy.record(trial.setting, opposite) fails Conflict { .. }
    expect noisy.record([], trial.verdict) fails :wrong_size(..)

    // An odd number of repeats at one turn, and an even number at the next.
    if trial.number % 2 == 0 { noisy.record(trials[0].setting, trials[0].verdict) }
  }

  expect noisy.next_trial() is none

  for stop in 0..=trials.size {
    var resumed = copy blank
    for trial in trials[..stop] { resumed.record(trial.setting, trial.verdict) }
    follow(edit resumed, 1000, passes)
    expect resumed.trials() == trials
  }
}

test "repeating a verdict, having one rejected, or resuming doesn't change the broker's proposals" {
  expect_repeatable(broker(), broker_holds)
}

test "repeats, rejections and resuming don't change a search that wins and loses many gambles" {
  expect_repeatable(mapper_of([10, 10, 10, 10]), s => s[0] <= 7 and s[1] <= 3 and s[3] <= 5)
  expect_repeatable(mapper_of([8, 8, 8, 8]), s => s[1] * s[3] <= 20)
}

test "a limit on one of 5 dials of 8 takes at most 35 trials after earlier results are brought in" {
  var mapper = mapper_of(List.filled(5, 8)), coin = random.new(u16(each(0..5)))
  for _ in 0..each(1, 10, 100) {
    setting = List.filled_by(5, _ => 1 + coin.below(8))
    mapper.record(setting, if setting[2] <= 4 { :passed } else { :failed })
  }

  follow(edit mapper, 35, setting => setting[2] <= 4)
  expect mapper.unknown_count() == 0
}
