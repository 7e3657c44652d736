// Finds the edge between passing and failing settings across several ordered dials, assuming that
// turning any dial up can only make passing harder.
//
// A setting is a list with one level for each dial, in the order that the dials were declared.

pub module

part terms, proofs/proposals, proofs/replay

// A panic or a hang would lose a search whose trials were expensive. A user's release checks this
// again, under the three release limits that AGENTS.md explains.
must not panic
must terminate

import ./dials { Panel }
import ./ledger { Ledger }
import ./report
import ./search { Search }
import ./search/backing { backing_at, checks_due, times_settled }
import ./search/choice
import ./search/counting { is_between, points_in }
import ./search/grid { is_no_higher }
import ./search/knowledge { follows, is_settled }
import ./search/skips { Skips }

pub type Dial<Level: Key + Copy + Owned> = dials.Dial<Level>
pub type DialError = dials.DialError
pub type SettingError = dials.SettingError
pub type WithdrawalError = ledger.WithdrawalError
pub type Report<Level: Key + Copy + Owned> = report.Report<Level>
pub type Region<Level: Key + Copy + Owned> = report.Region<Level>
pub type Checks<Level: Key + Copy + Owned> = report.Checks<Level>
pub type Check<Level: Key + Copy + Owned> = report.Check<Level>
pub type Verdict = knowledge.Verdict

// Trials are numbered from 1, in the order they were recorded. A trial stands until it's withdrawn.
pub data Trial<Level: Key + Copy + Owned> { number: Int, setting: List<Level>, verdict: Verdict }

// A verdict was rejected, because the opposite one follows from this trial.
pub data Conflict<Level: Key + Copy + Owned> { earlier: Trial<Level> }

Conflict<Level: Key + Copy + Owned + Shown> is Shown {
  fn text(self) -> Text {
    Trial { number, setting, verdict } = @earlier
    "the verdict conflicts with trial {number}, in which {setting} {verdict.name}"
  }
}

// There's nothing to propose, yet the search isn't over: this many settings are unknown, and all of
// them are skipped.
pub data OnlySkippedLeft { count: Int }

OnlySkippedLeft is Shown {
  fn text(self) -> Text {
    "only {@count.with_noun("skipped setting is", "skipped settings are")} still unknown"
  }
}

pub type Mapper<Level: Key + Copy + Owned> {
  panel: Panel<Level>,
  ledger: Ledger,
  skips: Skips,

  // This has only seen the standing trials.
  search: Search,
}
  claim @panel.spans_exactly(@search.known.whole)
  claim every entry in @ledger.entries { @panel.has_point(entry.trial.point) }
  claim every point in @skips.points() { @panel.has_point(point) }

  // A withdrawn trial settles nothing and conflicts with nothing.
  claim @search.known.trials == ledger.standing_in(@ledger.entries)

  // Nor does it leave a trace in the proposals.
  claim every pub method {
    if (old self).is_as_if_resumed() { @is_as_if_resumed() }
  }

pub fn Mapper.new(declared: [Dial<Level>]) -> Mapper<Level> fails DialError {
  claim succeeds == dials.are_valid(declared)
  claim if succeeds {
    result.panel.is_made_of(declared) and result.ledger.entries.is_empty()
  }

  claim if succeeds {
    result.is_as_if_resumed() and result.skips.points().is_empty()
  }

  panel = Panel.new(declared)
  Mapper { panel, ledger: Ledger.new(), skips: Skips.new(), search: Search.new(panel.whole()) }
}

// Proposes a setting to try, or returns none if they're all settled. It proposes the same one until
// a verdict settles something, a trial is withdrawn, or a setting is skipped or unskipped.
pub fn Mapper.next_trial(self) -> List<Level>? fails OnlySkippedLeft {
  // A setting that's skipped, or whose verdict follows from earlier trials, is never proposed.
  claim if succeeds and result is some(setting) {
    @is_unknown(setting) and not @is_skipped(setting)
  }

  // The search isn't over while any setting is unknown, even one that's skipped.
  claim if succeeds and result is none {
    every setting: List<Level> { not @is_unknown(setting) }
  }

  // It only fails when some settings are unknown, and every one of them is skipped.
  claim if fails OnlySkippedLeft { count } {
    count == @search.known.open_points().size > 0 and every setting: List<Level> {
      if @is_unknown(setting) { @is_skipped(setting) }
    }
  }

  // Skipping other settings doesn't change the proposal.
  claim if @search.first_choice() is some(point) and not @skips.points().has(point) {
    succeeds and result == @panel.setting_at(point)
  }

  // When few settings are left, none is sure to settle more than twice as many as the proposal,
  // unless it's a gamble.
  claim if succeeds and result is some(setting) and not @is_gamble(setting) {
    @meets_bound(setting)
  }

  // Even a gamble meets that bound with one of its verdicts.
  claim if succeeds and result is some(setting) and @search.known.open_points().size <= 500 {
    every other: List<Level> {
      if @is_rival(other, setting) { @sure_to_settle(other) <= 2 * @could_settle(setting) }
    }
  }

  proof regions_agree_with_settings(self)

  var point = try @search.first_choice()
  if @skips.has(point) {
    point = @search.gambler.stand_in(point, @search.known.unknown, @skips)
      else fail OnlySkippedLeft { count: @unknown_count() }
  }

  @panel.setting_at(point)
}

// Records the verdict of any setting, whether or not it was proposed. A call that fails changes
// nothing.
pub fn Mapper.record(edit self, setting: [Level], verdict: Verdict)
    fails SettingError | Conflict<Level> {
  spec point_asked = (old @panel).locate(setting)
  spec before = old @search.known.trials

  // A verdict is rejected exactly when it contradicts a standing trial, and the earliest such
  // trial is named.
  claim (fails SettingError) == not (old @panel).has_setting(setting)
  claim if (old @panel).has_setting(setting) {
    fails == any trial in before { follows(trial, point_asked) and trial.verdict != verdict }
  }

  claim if fails Conflict { earlier } {
    @is_recorded(earlier, :standing)
      and earlier.verdict != verdict
      and follows(@ledger.entries[earlier.number - 1].trial, point_asked)
      and every entry in @ledger.entries[..earlier.number - 1] {
        entry.status is :withdrawn
          or entry.trial.verdict == verdict
          or not follows(entry.trial, point_asked)
      }
  }

  // An accepted trial is added to the others, and a rejected one changes nothing.
  claim if succeeds {
    @search.known.trials.size == before.size + 1
      and before.is_prefix_of(@search.known.trials)
      and @search.known.trials[before.size].point == point_asked
      and @search.known.trials[before.size].verdict == verdict
  } else {
    identical(self, old self)
  }

  // It takes a number that was never given, and every other trial keeps its own.
  claim if succeeds {
    @ledger.entries
      == old @ledger.entries
        + [ledger.Entry { trial: @search.known.trials[before.size], status: :standing }]
  }

  claim identical(@panel, old @panel) and identical(@skips, old @skips)

  // All that a proposal is made from stays as it was, unless something new is settled.
  claim if not (old self).is_unknown(setting) {
    identical(@search.gambler, old @search.gambler)
      and identical(@search.known.unknown, old @search.known.unknown)
  }

  // A turn to gamble ends when something is settled, and the next turn isn't one.
  claim if (old self).may_gamble() and (old self).is_unknown(setting) { not @may_gamble() }

  trial = knowledge.Trial { point: @panel.point_of(setting), verdict }
  @search.learn(trial) catch contradiction {
    number = @ledger.number_of_standing(contradiction.earlier)
    proof ledger.standing_splits_at(@ledger.entries, number - 1)
    fail Conflict { earlier: @trial_numbered(number) }
  }

  @ledger.add(trial)
}

// Takes back the trials with these numbers. The map and the proposals are then those of a new
// mapper that was given the standing trials in order, and the same skips. A call that fails changes
// nothing.
pub fn Mapper.withdraw(edit self, numbers: [Int]) fails WithdrawalError {
  claim fails == any number in numbers { not (old @ledger).is_marked(number, :standing) }
  claim if fails WithdrawalError(error) { (old @ledger).is_first_fault(error, numbers) }
  claim if succeeds { @ledger.is_after_withdrawing(numbers, old @ledger) }
  claim if fails or numbers.is_empty() { identical(self, old self) }
  claim identical(@panel, old @panel) and identical(@skips, old @skips)

  if numbers.is_empty() { return }
  @ledger.withdraw(numbers)

  // The unknown regions and the gambler's credit depend on the order of all the trials, so there's
  // no undoing just one.
  @search.learn_again(@ledger.standing())
}

// Keeps a setting from being proposed until it's unskipped. This isn't a trial, and settles
// nothing.
pub fn Mapper.skip(edit self, setting: [Level]) fails SettingError {
  claim succeeds == (old @panel).has_setting(setting)
  claim every other: List<Level> {
    @is_skipped(other) == ((old self).is_skipped(other) or (succeeds and other == setting))
  }

  claim identical(self, Mapper { ..old self, skips: @skips })

  @skips.add(@panel.point_of(setting))
}

// Lets a setting be proposed again, if it was skipped.
pub fn Mapper.unskip(edit self, setting: [Level]) fails SettingError {
  claim succeeds == (old @panel).has_setting(setting)
  claim every other: List<Level> {
    @is_skipped(other) == ((old self).is_skipped(other) and other != setting)
  }

  claim identical(self, Mapper { ..old self, skips: @skips })

  @skips.remove(@panel.point_of(setting))
}

// The skipped settings, by the first dial's levels, then the second's, and so on.
pub fn Mapper.skipped(self) -> List<List<Level>> {
  claim every setting: List<Level> { result.has(setting) == @is_skipped(setting) }
  claim every at in 1..result.size { @panel.locate(result[at - 1]) < @panel.locate(result[at]) }

  points = @skips.in_order()
  settings = @settings_at(points)
  prove every setting: List<Level> {
    every at in 0..points.size {
      if @panel.has_setting(setting) and @panel.locate(setting) == points[at] {
        settings[at] == setting
      }
    }
  }

  prove every setting: List<Level> {
    if @is_skipped(setting) { points.has(@panel.locate(setting)) }
  }

  settings
}

// The verdict that follows from the trials so far, or none if the setting is still unknown.
pub fn Mapper.verdict_of(self, setting: [Level]) -> Verdict? fails SettingError {
  claim succeeds == @panel.has_setting(setting)
  claim if succeeds { (result is none) == @is_unknown(setting) }
  claim if succeeds {
    every trial in @search.known.trials {
      if follows(trial, @panel.locate(setting)) { result == trial.verdict }
    }
  }

  @search.known.verdict_at(@panel.point_of(setting))
}

// How many standing trials the setting's verdict follows from. That's 0 if it's still unknown.
pub fn Mapper.backing_of(self, setting: [Level]) -> Int fails SettingError {
  claim succeeds == @panel.has_setting(setting)
  claim if succeeds {
    result == times_settled(@search.known.trials, @panel.locate(setting))
  }

  claim if succeeds { (result == 0) == @is_unknown(setting) }

  backing_at(@panel.point_of(setting), @search.known.trials)
}

// How many settings are still unknown.
pub fn Mapper.unknown_count(self) -> Int {
  claim result == @all_points().count(point => not is_settled(@search.known.trials, point))

  @search.known.unknown_count()
}

// The map so far. It can be asked for at any point in the search.
pub fn Mapper.report(self) -> Report<Level> {
  claim @is_edge(result.highest_passing, :passed) and @is_edge(result.lowest_failing, :failed)

  claim result.dial_names == @panel.names()
  claim every region in result.unknown { @is_on_dials(region) and @has_true_size(region) }

  // An unknown setting is in one listed region, and a settled one is in none.
  claim every setting: List<Level> {
    if @panel.has_setting(setting) {
      result.unknown.count(region => @is_inside(setting, region)) == Int(@is_unknown(setting))
    }
  }

  Report {
    dial_names: @panel.names(),
    highest_passing: @edge(:passed),
    lowest_failing: @edge(:failed),
    unknown: @unknown_regions(),
  }
}

fn Mapper.edge(self, verdict: Verdict) -> List<List<Level>> {
  claim @is_edge(result, verdict)

  @settings_at(@search.known.edge_points(verdict))
}

fn Mapper.settings_at(self, points: [grid.Point]) -> List<List<Level>> {
  proved require every point in points { @panel.has_point(point) }
  claim result.size == points.size and every at in 0..points.size {
    @panel.has_setting(result[at]) and @panel.locate(result[at]) == points[at]
  }

  points.map(point => @panel.setting_at(point))
}

fn Mapper.unknown_regions(self) -> List<Region<Level>> {
  claim every region in result { @is_on_dials(region) and @has_true_size(region) }
  claim every setting: List<Level> {
    if @panel.has_setting(setting) {
      result.count(region => @is_inside(setting, region))
        == grid.times_covered(@search.known.unknown, @panel.locate(setting))
    }
  }

  proof knowledge.unknown_adds_up(@search.known)
  ordered = @search.known.unknown_in_order()
  var listed = List<Region<Level>>()
  for at, region in ordered {
    invariant every setting: List<Level> {
      listed.count(each => @is_inside(setting, each))
        == grid.times_covered(ordered[..at], @panel.locate(setting))
    }

    listed.push(@in_levels(region))
  }

  listed
}

fn Mapper.in_levels(self, region: grid.Region) -> Region<Level> {
  proved require @panel.has_region(region) and grid.is_countable(region)
  claim @is_on_dials(result) and @has_true_size(result)
  claim every setting: List<Level> {
    @is_inside(setting, result) == grid.lies_in(@panel.locate(setting), region)
  }

  proof counting.volume_is_count(@search.known.whole, region)
  Region {
    lowest: @panel.setting_at(region.lowest()),
    highest: @panel.setting_at(region.highest()),
    size: region.size(),
  }
}

// The settings to run again, so that every verdict on the map follows from at least this many
// standing trials. They aren't proposals, and can be asked for at any point in the search.
pub fn Mapper.checks(self, runs: Int) -> Checks<Level> {
  claim result.dial_names == @panel.names()
  claim every check in result.due { @is_due(check, runs) }

  // Each setting on the edge has enough backing, or is listed.
  claim every trial in @search.known.edge {
    times_settled(@search.known.trials, trial.point) >= runs
      or any check in result.due { @panel.locate(check.setting) == trial.point }
  }

  // Nothing is called confirmed while any verdict has too little behind it.
  claim result.due.is_empty() == every setting: List<Level> { @is_confirmed(setting, runs) }

  found = checks_due(@search.known, runs)
  due = found.map(check => Check {
    setting: @panel.setting_at(check.trial.point),
    verdict: check.trial.verdict,
    backing: check.backing,
    stake: check.stake,
  })

  prove every at in 0..found.size {
    @panel.has_setting(due[at].setting) and @panel.locate(due[at].setting) == found[at].trial.point
  }

  prove if found.is_empty() {
    every setting: List<Level> { @is_confirmed(setting, runs) }
  } by {
    prove every setting: List<Level> { @is_confirmed(setting, runs) } by {
      backing.edge_has_least_backing(@search.known, @panel.locate(setting), runs)
    }
  }

  prove if not found.is_empty() { not @is_confirmed(due[0].setting, runs) }
  Checks { dial_names: @panel.names(), due }
}

// The trials that stand. Recording them in a new mapper resumes the search.
pub fn Mapper.trials(self) -> List<Trial<Level>> {
  claim @is_list_of(result, :standing)

  @trials_marked(:standing)
}

// The trials that were withdrawn, in the order of their numbers.
pub fn Mapper.withdrawn(self) -> List<Trial<Level>> {
  claim @is_list_of(result, :withdrawn)

  @trials_marked(:withdrawn)
}

fn Mapper.trials_marked(self, status: ledger.Status) -> List<Trial<Level>> {
  claim @is_list_of(result, status)

  @ledger.numbers(status).map(number => @trial_numbered(number))
}

fn Mapper.trial_numbered(self, number: Int) -> Trial<Level> {
  proved require 1 <= number <= @ledger.entries.size
  claim result.number == number and @is_recorded(result, @ledger.entries[number - 1].status)

  trial = @ledger.trial_numbered(number)
  Trial { number, setting: @panel.setting_at(trial.point), verdict: trial.verdict }
}
