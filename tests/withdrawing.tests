// Takes back trials that didn't hold up.
import boundary { Conflict, Mapper, Trial, WithdrawalError }
import ./searches { broker, broker_holds, follow, four_trials, mapper_of, twelve_settings }

fn numbers(trials: [Trial<Int>]) -> List<Int> { trials.map(trial => trial.number) }

test "a withdrawn trial settles nothing, and the one that it hid is listed again" {
  var mapper = four_trials()
  second = Trial<Int> { number: 2, setting: [100, 16], verdict: :passed }
  expect mapper.record([100, 16], :failed) fails Conflict { earlier: second }

  mapper.withdraw([2])
  expect mapper.report().highest_passing == [[10, 64], [100, 4]]
  expect mapper.report().lowest_failing == [[1000, 4]]
  expect mapper.unknown_count() == 3
  for setting in [[100, 16], [100, 64], [1000, 1]] { expect mapper.verdict_of(setting) is none }
  expect numbers(mapper.trials()) == [1, 3, 4] and mapper.withdrawn() == [second]

  mapper.record([100, 16], :failed)
  expect mapper.trials().last() == Trial { number: 5, setting: [100, 16], verdict: :failed }
  expect mapper.unknown_count() == 1 and mapper.verdict_of([1000, 1]) is none
  expect mapper.record([10, 64], :failed) fails Conflict { earlier: Trial { number: 4, .. } }
}

test "a verdict is accepted once every trial against it is withdrawn, and no number is used twice" {
  var mapper = mapper_of([10])
  for level in [6, 6, 4] { mapper.record([level], :passed) }
  before = mapper.report()

  expect mapper.record([5], :failed) fails Conflict { earlier: Trial { number: 1, .. } }
  mapper.withdraw([1])
  expect mapper.report() == before

  expect mapper.record([5], :failed) fails Conflict { earlier: Trial { number: 2, .. } }
  mapper.withdraw([2])
  expect mapper.report().highest_passing == [[4]] and mapper.unknown_count() == 6

  mapper.record([5], :failed)
  expect numbers(mapper.trials()) == [3, 4] and mapper.next_trial() is none
  expect mapper.checks(2).due.map(check => (check.setting[0], check.stake)) == [(5, 6), (4, 4)]

  mapper.withdraw([4])
  proposal = mapper.next_trial() else panic("the search should have reopened")
  mapper.record(proposal, :failed)
  expect numbers(mapper.trials()) == [3, 5]
}

test "a withdrawal names the first number that doesn't stand, and then changes nothing" {
  var mapper = four_trials()
  expect mapper.withdraw([0]) fails :never_given(0)
  expect mapper.withdraw([3, 9, 7]) fails :never_given(9)
  expect numbers(mapper.trials()) == [1, 2, 3, 4] and mapper.verdict_of([1000, 4]) == :failed

  mapper.withdraw([3, 3])
  expect mapper.withdraw([1, 3]) fails :already_withdrawn(3)
  expect mapper.withdraw([3, 9]) fails :already_withdrawn(3)
  expect mapper.withdraw([9, 3]) fails :never_given(9)
  expect numbers(mapper.trials()) == [1, 2, 4]

  mapper.withdraw([4, 1, 2])
  expect mapper.unknown_count() == 12 and numbers(mapper.withdrawn()) == [1, 2, 3, 4]
  expect mapper.checks(2).due.is_empty()
  expect mapper.next_trial() == twelve_settings().next_trial()
}

test "withdrawing a number that was never given is refused, however far out of range" {
  var mapper = four_trials()
  number = each(Int.min_value(), -1, 5, Int.max_value())
  expect mapper.withdraw([number]) fails :never_given(number)
}

test "an empty withdrawal does nothing" {
  var mapper = four_trials()
  mapper.withdraw([])
  expect mapper.trials() == four_trials().trials() and mapper.withdrawn().is_empty()
  expect mapper.report() == four_trials().report()
}

test "a refused withdrawal says which number, and why" {
  expect "{WithdrawalError.never_given(9)}" == "there has been no trial 9"
  expect "{WithdrawalError.already_withdrawn(3)}" == "trial 3 is already withdrawn"
}

// Withdraws each trial in turn from a search of at most this many, and compares what's left with a
// new mapper.
fn expect_as_if_never_run(blank: Mapper<Int>, budget: Int, passes: fn([Int]) -> Bool) {
  var searched = copy blank
  follow(edit searched, budget, passes)
  for dropped in searched.trials() {
    var mapper = copy searched, fresh = copy blank
    mapper.withdraw([dropped.number])
    for trial in searched.trials() {
      if trial != dropped { fresh.record(trial.setting, trial.verdict) }
    }

    loop {
      expect mapper.report() == fresh.report() and mapper.next_trial() == fresh.next_trial()
      expect mapper.checks(2) == fresh.checks(2)
      if mapper.next_trial() is none { break }
      follow(edit mapper, 1, passes)
      follow(edit fresh, 1, passes)
    }
  }
}

test "whichever trial is withdrawn from a finished search, it goes on as a new mapper would" {
  expect_as_if_never_run(broker(), 1000, broker_holds)
  expect_as_if_never_run(mapper_of(List.filled(5, 8)), 1000, s => s[2] <= 4)
}

test "whichever trial is withdrawn amid a search's gambles, it goes on as a new mapper would" {
  budget = each(7..=20)
  expect_as_if_never_run(mapper_of([10, 10, 10]), budget, s => s[0] <= 7 and s[1] <= 3)
}

test "a mapper that's resumed after a withdrawal numbers the standing trials from 1" {
  var mapper = four_trials(), resumed = twelve_settings()
  mapper.withdraw([2])
  for trial in mapper.trials() { resumed.record(trial.setting, trial.verdict) }
  expect numbers(mapper.trials()) == [1, 3, 4]
  expect numbers(resumed.trials()) == [1, 2, 3] and resumed.withdrawn().is_empty()
  expect resumed.report() == mapper.report() and resumed.next_trial() == mapper.next_trial()

  expect mapper.record([10, 64], :failed) fails Conflict { earlier: Trial { number: 4, .. } }
  expect resumed.record([10, 64], :failed) fails Conflict { earlier: Trial { number: 3, .. } }
}
