// Compares the mapper with a model that is written from the spec, and looks at every setting.
import boundary { Check, Conflict, Dial, Mapper, OnlySkippedLeft, Report, Trial, Verdict }

type Side = Int where 1 <= it <= 4
type Shape = List<Side> where 1 <= it.size <= 4 and it.sum() <= 12

type Step =
  | answer_proposal(Verdict)
  | volunteer(u8, Verdict)
  | withdraw(Picks)
  | skip_proposal
  | skip(u8)
  | unskip(u8)

type Picks = List<u8> where it.size <= 3

type Setting = List<Int>

// Levels count down, so that a mapper which compared them as numbers would be caught.
fn levels(count: Int) -> List<Int> { List.filled_by(count, position => 50 - 10 * position) }

fn is_no_harder(a: [Int], b: [Int]) -> Bool {
  every dial in 0..a.size { a[dial] >= b[dial] }
}

type Model {
  settings: List<Setting>,
  trials: List<Trial<Int>> = [],
  withdrawn: List<Trial<Int>> = [],
  last_number: Int = 0,
  skipped: Set<Setting> = Set(),
}

fn Model.new(shape: Shape) -> Model {
  var settings: List<Setting> = [[]]
  for side in shape {
    settings = settings.flat_map(start => levels(side).map(level => start + [level]))
  }

  Model { settings }
}

fn settles(trial: Trial<Int>, setting: Setting) -> Bool {
  match trial.verdict {
    :passed => is_no_harder(setting, trial.setting)
    :failed => is_no_harder(trial.setting, setting)
  }
}

fn Model.first_to_settle(self, setting: Setting) -> read Trial<Int>? {
  @trials.first_where(trial => settles(trial, setting))
}

fn Model.backing_of(self, setting: Setting) -> Int {
  @trials.count(trial => settles(trial, setting))
}

fn Model.verdict_of(self, setting: Setting) -> Verdict? { @first_to_settle(setting)?.verdict }

fn Model.known_as(self, verdict: Verdict?) -> List<Setting> {
  @settings.filter(setting => @verdict_of(setting) == verdict)
}

fn Model.picked(self, pick: u8) -> Setting { @settings[Int(pick) % @settings.size] }

fn Model.runnable(self) -> List<Setting> {
  @known_as(none).filter(setting => not @skipped.has(setting))
}

fn Model.is_stuck(self) -> Bool { @runnable().is_empty() and not @known_as(none).is_empty() }

fn Model.highest_passing(self) -> List<Setting> {
  passing = @known_as(:passed)
  passing.filter(a => passing.count(b => is_no_harder(a, b)) == 1)
}

fn Model.lowest_failing(self) -> List<Setting> {
  failing = @known_as(:failed)
  failing.filter(a => failing.count(b => is_no_harder(b, a)) == 1)
}

fn Model.stake_of(self, setting: Setting) -> Int {
  without = Model { ..self, trials: @trials.filter(trial => trial.setting != setting) }
  without.known_as(none).size - @known_as(none).size
}

// `settings` is in the order of the dials' levels, and the sort keeps that among ties.
fn Model.checks(self, runs: Int) -> List<Check<Int>> {
  edge = @highest_passing() + @lowest_failing()
  due = @settings.filter(setting => edge.has(setting) and @backing_of(setting) < runs)
  due.sorted_by(setting => -@stake_of(setting)).map(setting => Check {
    setting,
    verdict: @verdict_of(setting) else panic("the edge is settled"),
    backing: @backing_of(setting),
    stake: @stake_of(setting),
  })
}

fn expect_checks(mapper: Mapper<Int>, model: Model, runs: Int) {
  due = mapper.checks(runs).due
  expect due == model.checks(runs)
  expect due.is_empty()
    == model.settings.all(s => model.verdict_of(s) is none or model.backing_of(s) >= runs)
}

fn expect_report(report: Report<Int>, model: Model) {
  expect report.highest_passing == model.highest_passing()
  expect report.lowest_failing == model.lowest_failing()

  var listed = List<Setting>()
  for region in report.unknown {
    inside =
      model.settings.filter(s => is_no_harder(region.lowest, s) and is_no_harder(s, region.highest))
    expect region.size == inside.size and inside.size > 0
    listed.append(inside)
  }

  expect listed.sorted() == model.known_as(none).sorted()
  starts = report.unknown.map(region => region.lowest)
  expect starts == model.settings.filter(setting => starts.has(setting))
}

fn sure_to_settle(setting: Setting, unknown: [Setting]) -> Int {
  min(
    unknown.count(other => is_no_harder(other, setting)),
    unknown.count(other => is_no_harder(setting, other)),
  )
}

fn could_settle(setting: Setting, unknown: [Setting]) -> Int {
  max(
    unknown.count(other => is_no_harder(other, setting)),
    unknown.count(other => is_no_harder(setting, other)),
  )
}

// `fresh` has the same standing trials, and nothing skipped.
fn expect_proposal(mapper: Mapper<Int>, model: Model, take fresh: Mapper<Int>) {
  (unknown, runnable) = (model.known_as(none), model.runnable())
  if model.is_stuck() {
    expect mapper.next_trial() fails OnlySkippedLeft { count } and count == unknown.size
    return
  }

  next = mapper.next_trial()
  expect if next is some(setting) { runnable.has(setting) } else { unknown.is_empty() }
  if fresh.next_trial() is some(first) and model.skipped.has(first) {
    stand_in = next else panic("some setting can be run")

    // The eighth trial is the first that can be a gamble.
    gain = if model.trials.size < 7 {
      sure_to_settle(stand_in, unknown)
    } else {
      could_settle(stand_in, unknown)
    }

    expect runnable.all(other => sure_to_settle(other, unknown) <= 2 * gain)
  } else {
    expect next == fresh.next_trial()
  }

  for setting in reverse model.skipped.keys() { fresh.skip(setting) }
  expect next == fresh.next_trial()
}

fn record_in_both(edit mapper: Mapper<Int>, edit model: Model, setting: Setting, verdict: Verdict) {
  if model.first_to_settle(setting) is some(earlier) and earlier.verdict != verdict {
    before = copy mapper
    expect mapper.record(setting, verdict) fails Conflict { earlier }
    expect mapper.report() == before.report()
  } else {
    mapper.record(setting, verdict)
    model.last_number += 1
    model.trials.push(Trial { number: model.last_number, setting, verdict })
  }
}

fn withdraw_in_both(edit mapper: Mapper<Int>, edit model: Model, numbers: [Int]) {
  if numbers.first_where(n => not model.trials.any(trial => trial.number == n)) is some(bad) {
    if model.withdrawn.any(trial => trial.number == bad) {
      expect mapper.withdraw(numbers) fails :already_withdrawn(bad)
    } else {
      expect mapper.withdraw(numbers) fails :never_given(bad)
    }
  } else {
    mapper.withdraw(numbers)
    model.withdrawn.append(model.trials.filter(trial => numbers.has(trial.number)))
    model.withdrawn.sort_by(trial => trial.number)
    model.trials.retain(trial => not numbers.has(trial.number))
  }
}

test "the mapper agrees with the model after every step" (shape: Shape, steps: List<Step>) {
  dials = List.filled_by(shape.size, n => Dial { name: "dial {n}", levels: levels(shape[n]) })
  var mapper = Mapper.new(dials), model = Model.new(shape)
  for step in steps {
    match step {
      :answer_proposal(verdict) => if not model.is_stuck()
          and mapper.next_trial() is some(setting) {
        record_in_both(edit mapper, edit model, setting, verdict)
      }
      :volunteer(pick, verdict) => {
        setting = model.picked(pick)
        record_in_both(edit mapper, edit model, setting, verdict)
      }
      :withdraw(picks) => {
        // These go from 0 to one past the last number, so that some were never given.
        numbers = picks.map(pick => Int(pick) % (model.last_number + 2))
        withdraw_in_both(edit mapper, edit model, numbers)
      }
      :skip_proposal => if not model.is_stuck() and mapper.next_trial() is some(setting) {
        mapper.skip(setting)
        model.skipped.add(setting)
      }
      :skip(pick) => {
        mapper.skip(model.picked(pick))
        model.skipped.add(model.picked(pick))
      }
      :unskip(pick) => {
        mapper.unskip(model.picked(pick))
        model.skipped.swap_remove(model.picked(pick))
      }
    }

    expect mapper.unknown_count() == model.known_as(none).size
    expect mapper.skipped() == model.settings.filter(setting => model.skipped.has(setting))
    expect mapper.trials() == model.trials and mapper.withdrawn() == model.withdrawn
    for setting in model.settings {
      expect mapper.verdict_of(setting) == model.verdict_of(setting)
      expect mapper.backing_of(setting) == model.backing_of(setting)
    }

    expect_report(mapper.report(), model)
    for runs in 1..=3 { expect_checks(mapper, model, runs) }

    var fresh = Mapper.new(dials)
    for trial in model.trials { fresh.record(trial.setting, trial.verdict) }
    expect mapper.report() == fresh.report()
    expect_proposal(mapper, model, fresh)
  }
}
