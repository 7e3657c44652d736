// Compares each proposal with the best one, on grids of many dials.
import boundary { Mapper, Verdict }
import random
import ../search/choice
import ../search/knowledge { Knowledge, Trial }
import ./grids { blank, point_of }
import ./searches { all_settings, mapper_of, product_of }
import ./systems { System }

// A mapper, beside a plain record of which settings are unknown. Settings are numbered like an
// odometer, whose first dial turns fastest.
type Survey {
  mapper: Mapper<Int>,
  sizes: List<Int>,
  is_unknown: List<Bool>,

  // The mapper doesn't say which proposals are gambles, so the ordinary ones are found from this.
  known: Knowledge,
}

fn Survey.new(sizes: [Int]) -> Survey {
  is_unknown = List.filled(product_of(sizes), true)
  Survey { mapper: mapper_of(sizes), sizes, is_unknown, known: blank(sizes) }
}

fn Survey.is_gamble(self, proposal: [Int]) -> Bool {
  choice.next_point(@known.unknown) != point_of(proposal)
}

fn Survey.number_of(self, setting: [Int]) -> Int {
  var number = 0
  for dial, size in reverse @sizes { number = number * size + setting[dial] - 1 }
  number
}

fn Survey.record(edit self, setting: [Int], verdict: Verdict) {
  @tell_mapper(setting, verdict)
  @settle([setting], verdict)
}

fn Survey.tell_mapper(edit self, setting: [Int], verdict: Verdict) {
  @mapper.record(setting, verdict)
  @known.record(Trial { point: point_of(setting), verdict })
}

// The next ordinary proposal. If a gamble comes first, it's run, and another mustn't follow it.
fn Survey.next_ordinary(edit self, run: fn([Int]) -> Verdict) -> List<Int>? {
  first = try @mapper.next_trial()
  if not @is_gamble(first) { return first }

  @record(first, run(first))
  second = try @mapper.next_trial()
  expect not @is_gamble(second)
  second
}

// Records every `step`th level of each dial in every combination, as an earlier sweep would have.
fn Survey.record_sweep(edit self, step: Int, passes: fn([Int]) -> Bool) {
  swept = all_settings(@sizes.reversed())
    .filter(setting => setting.all(level => (level - 1) % step == 0))
    .map(setting => setting.reversed())

  for setting in swept {
    @tell_mapper(setting, if passes(setting) { :passed } else { :failed })
  }

  @settle(swept.filter(setting => passes(setting)), :passed)
  @settle(swept.filter(setting => not passes(setting)), :failed)
}

// A pass settles each setting that has a tried one at or above it, and a failure the reverse.
fn Survey.settle(edit self, settings: [List<Int>], verdict: Verdict) {
  var tried = List.filled(@is_unknown.size, 0)
  for setting in settings { tried[@number_of(setting)] = 1 }
  reached = if verdict is :passed { @totals_from(tried) } else { @totals_up_to(tried) }
  for number, count in reached {
    if count > 0 { @is_unknown[number] = false }
  }
}

// For each setting, adds up the values of all the settings at or below it.
fn Survey.totals_up_to(self, take values: List<Int>) -> List<Int> {
  var stride = 1
  for size in @sizes {
    for number in 0..values.size {
      if number / stride % size > 0 { values[number] += values[number - stride] }
    }

    stride *= size
  }

  values
}

// The same for those at or above it. Reversing the numbers reverses every dial.
fn Survey.totals_from(self, values: [Int]) -> List<Int> {
  @totals_up_to(values.reversed()).reversed()
}

// For each setting, how many a trial of it would settle whichever way it went.
fn Survey.sure_gains(self) -> List<Int> {
  ones = @is_unknown.map(is_unknown => Int(is_unknown))
  (if_passed, if_failed) = (@totals_up_to(ones), @totals_from(ones))
  List.filled_by(ones.size, number => min(if_passed[number], if_failed[number]))
}

// Runs this many ordinary proposals, and any gambles between them. Returns what the worst ordinary
// one was sure to settle, as a share of the most.
fn Survey.worst_share(edit self, trial_count: Int, passes: fn([Int]) -> Bool) -> F64 {
  var worst = 1.0
  for _ in 0..trial_count {
    setting = @next_ordinary(bet => if passes(bet) { :passed } else { :failed }) else break
    gains = @sure_gains()
    most = gains.max() else panic("a grid has settings")
    worst = min(worst, F64(gains[@number_of(setting)]) / F64(most))
    @record(setting, if passes(setting) { :passed } else { :failed })
  }

  worst
}

fn Survey.some_unknown(self, edit coin: random.Rng) -> List<Int> {
  loop {
    setting = @sizes.map(size => 1 + coin.below(size))
    if @is_unknown[@number_of(setting)] { return setting }
  }
}

fn toss(edit coin: random.Rng) -> Verdict {
  if coin.chance(0.5) { :passed } else { :failed }
}

test "a proposal doesn't get stuck where it's sure to settle 6, when another would settle 16" {
  trials: List<(List<Int>, Verdict)> = [
    ([2, 2, 2, 2, 2, 2], :passed),
    ([1, 3, 1, 2, 2, 1], :failed),
    ([3, 2, 3, 3, 3, 3], :failed),
    ([3, 2, 1, 2, 1, 2], :passed),
    ([3, 1, 3, 1, 2, 2], :passed),
    ([2, 1, 2, 3, 3, 2], :failed),
    ([2, 2, 2, 1, 3, 2], :failed),
    ([2, 3, 2, 2, 1, 2], :passed),
    ([2, 1, 2, 3, 2, 2], :failed),
    ([2, 2, 2, 3, 1, 2], :passed),
    ([1, 2, 3, 2, 2, 2], :passed),
    ([3, 1, 1, 2, 3, 2], :passed),
    ([3, 3, 2, 2, 1, 2], :passed),
  ]

  var survey = Survey.new([3, 3, 3, 3, 3, 3])
  for (setting, verdict) in trials { survey.record(setting, verdict) }
  gains = survey.sure_gains()
  expect gains.max() == 16
  expect survey.mapper.next_trial() is some(setting) and gains[survey.number_of(setting)] >= 8
}

// The sweep leaves a long strip beyond its last level, and many small squares along the edge.
test "after a coarse sweep, proposals don't go to small squares while a long strip is unknown" {
  var survey = Survey.new([300, 300])
  survey.record_sweep(4, setting => setting.sum() <= 540)
  expect survey.worst_share(10, setting => setting.sum() <= 540) >= 0.5
}

const small_shapes: List<List<Int>> = [
  [10, 10, 10],
  [4, 4, 4, 4, 4],
  [3, 3, 3, 3, 3, 3],
  [2, 2, 2, 2, 2, 2, 2, 2, 2, 2],
]

test "with 500 or fewer unknown, an ordinary proposal is sure to settle at least half of the most" (
  seed: u16,
) {
  set_time_limit(120s)
  var coin = random.new(seed)
  sizes = small_shapes[coin.below(small_shapes.size)]
  var survey = Survey.new(sizes)
  while survey.mapper.next_trial() is some(setting) {
    gains = survey.sure_gains()
    if survey.mapper.unknown_count() <= 500 {
      expect gains.all(gain => gain <= 2 * gains[survey.number_of(setting)])
        or survey.is_gamble(setting)
    }

    // Now and then, some other setting is recorded unasked.
    other = sizes.map(size => 1 + coin.below(size))
    is_unasked = coin.chance(0.3) and survey.mapper.verdict_of(other) is none
    survey.record(if is_unasked { other } else { setting }, toss(edit coin))
  }

  expect not survey.is_unknown.has(true)
}

const wide_shapes: List<List<Int>> = [
  [9, 9, 9, 9],
  [6, 6, 6, 6, 6],
  [4, 4, 4, 4, 4, 4],
  [2, 2, 2, 8, 8, 8, 2],
  [3, 3, 3, 3, 3, 3, 3, 3],
  [2, 2, 2, 2, 2, 2, 2, 2, 2, 2, 2, 2],
]

// Each of these brings the average under the limit: sliding along only five dials, sliding for one
// round, and starting only from the largest regions.
test "on 4 to 12 dials, the average proposal is sure to settle about three quarters of the most" {
  set_time_limit(120s)
  var shares = List<F64>()
  for sizes in wide_shapes {
    for seed in 0..8 {
      var survey = Survey.new(sizes), coin = random.new(u16(seed))
      for _ in 0..30 {
        setting = survey.next_ordinary(_ => toss(edit coin)) else break
        gains = survey.sure_gains()
        most = gains.max() else panic("a grid has settings")
        shares.push(F64(gains[survey.number_of(setting)]) / F64(most))
        survey.record(setting, toss(edit coin))
      }

      expect survey.is_unknown.count(is_unknown => is_unknown) == survey.mapper.unknown_count()
    }
  }

  var total = 0.0
  for share in shares { total += share }
  expect total / F64(shares.size) >= 0.78
  expect shares.all(share => share >= 0.25)
}

// When the caller records a trial of their own, relative to each proposal's verdict.
type OwnTrials = not_at_all | before_it | after_it

// This holds whichever of the proposals the mapper takes to be gambles.
test "with 500 or fewer unknown, one of any two proposals in a row is sure to settle half of the most" (
  seed: u16,
  system: System,
  own_trials: OwnTrials,
) {
  set_time_limit(120s)
  var coin = random.new(seed)
  (sizes, limit) = (small_shapes[coin.below(small_shapes.size)], coin.float())

  // The dials past this many make no difference.
  used = 1 + coin.below(sizes.size)
  var survey = Survey.new(sizes), was_risky = false
  while survey.mapper.next_trial() is some(setting) {
    (gains, count) = (survey.sure_gains(), survey.mapper.unknown_count())
    is_risky = count <= 500 and gains.any(gain => gain > 2 * gains[survey.number_of(setting)])
    expect not (was_risky and is_risky)
    was_risky = is_risky

    own = survey.some_unknown(edit coin)
    tried = match own_trials {
      :not_at_all => [setting][..]
      :before_it => [own, setting][..]
      :after_it => [setting, own][..]
    }

    for one in tried {
      passes = system.passes(one[..used], sizes[..used], limit)
      survey.record(one, if passes { :passed } else { :failed })
    }
  }
}

const swept_shapes: List<List<Int>> = [[160, 160], [28, 28, 28], [12, 12, 12, 12]]

test "after coarse sweeps, a proposal is sure to settle at least a quarter of the most" {
  set_time_limit(120s)
  sizes = swept_shapes[each(0..swept_shapes.size)]
  (system, limit, step) = (each(System.additive, System.multiplied), each(0.6, 0.9), each(2, 4))
  var survey = Survey.new(sizes)
  survey.record_sweep(step, setting => system.passes(setting, sizes, limit))
  expect survey.worst_share(20, setting => system.passes(setting, sizes, limit)) >= 0.25
}

const deep_shapes: List<List<Int>> = [[5, 5, 5, 5, 5, 5], [3, 3, 3, 3, 3, 3, 3, 3, 3]]

test "on each kind of system, the first 60 proposals are sure to settle at least a quarter of the most" {
  set_time_limit(120s)
  (sizes, system) = (deep_shapes[each(0..deep_shapes.size)], each(System.all))
  var survey = Survey.new(sizes)
  expect survey.worst_share(60, setting => system.passes(setting, sizes, 0.6)) >= 0.25
}

fn Survey.share_of_best_left(self, setting: [Int]) -> F64 {
  var gains = @sure_gains()
  for skipped in @mapper.skipped() { gains[@number_of(skipped)] = 0 }
  F64(gains[@number_of(setting)]) / F64(gains.max() else panic("a grid has settings"))
}

// Follows a search from its start, and skips each proposal that can't be run. Returns what each
// stand-in for an ordinary one was sure to settle, as a share of the most that any setting left
// would have.
fn Survey.stand_in_shares(
  edit self,
  turns: Int,
  system: System,
  can_run: fn([Int]) -> Bool,
) -> List<F64> {
  var shares = List<F64>(), unhindered = mapper_of(@sizes)
  for _ in 0..turns {
    setting = (@mapper.next_trial() catch _ { none }) else break
    if unhindered.next_trial() is some(usual) and usual != setting and not @is_gamble(usual) {
      share = @share_of_best_left(setting)
      expect share >= 0.5 or @mapper.unknown_count() > 500
      shares.push(share)
    }

    if can_run(setting) {
      verdict: Verdict = if system.passes(setting, @sizes, 0.6) { :passed } else { :failed }
      @record(setting, verdict)
      unhindered.record(setting, verdict)
    } else {
      @mapper.skip(setting)
    }
  }

  shares
}

// What a rig can't run.
type Gap = scattered | high_corner | low_half | middle_band

fn Gap.has(self, setting: [Int], sizes: [Int]) -> Bool {
  point = point_of(setting)
  match self {
    :scattered => point.sum(position => position * position) % 3 != 0
    :high_corner => point[0] >= sizes[0] / 2 and point[1] >= sizes[1] / 2
    :low_half => point[0] <= sizes[0] / 2
    :middle_band => (2 * point.sum() - sizes.sum(size => size - 1)).abs() <= 3
  }
}

fn Survey.skip_all(edit self, gap: Gap) {
  for setting in all_settings(@sizes) {
    if gap.has(setting, @sizes) { @mapper.skip(setting) }
  }
}

test "with 500 or fewer unknown, a stand-in is sure to settle at least half of the most that's left" {
  set_time_limit(120s)
  (sizes, system, gap) = (
    small_shapes[each(0..small_shapes.size)],
    each(System.additive, System.nowhere_passes),
    each(Gap.all),
  )
  var survey = Survey.new(sizes)
  _ = survey.stand_in_shares(400, system, setting => not gap.has(setting, sizes))
}

test "whatever is skipped, one of two proposals in a row is sure to settle half of the most that's left" (
  seed: u16,
  system: System,
) {
  set_time_limit(120s)
  var coin = random.new(seed)
  (sizes, limit) = (small_shapes[coin.below(small_shapes.size)], coin.float())
  (used, skip_chance) = (1 + coin.below(sizes.size), 0.7 * coin.float())
  var survey = Survey.new(sizes), was_risky = false
  while (survey.mapper.next_trial() catch _ { none }) is some(setting) {
    if coin.chance(skip_chance) {
      survey.mapper.skip(setting)
      continue
    }

    is_risky = survey.mapper.unknown_count() <= 500 and survey.share_of_best_left(setting) < 0.5
    expect not (was_risky and is_risky)
    was_risky = is_risky

    passes = system.passes(setting[..used], sizes[..used], limit)
    survey.record(setting, if passes { :passed } else { :failed })
  }
}

type Skipping = as_proposed | beforehand

test "a stand-in is sure to settle a quarter of the most that's left, and on average three quarters" {
  set_time_limit(120s)
  skipping = each(Skipping.all)
  var shares = List<F64>()
  for sizes in wide_shapes + swept_shapes {
    for gap in Gap.all {
      var survey = Survey.new(sizes)
      if skipping is :beforehand { survey.skip_all(gap) }
      turns = if skipping is :beforehand { 30 } else { 60 }
      shares.append(
        survey.stand_in_shares(turns, :additive, setting => not gap.has(setting, sizes))
      )
    }
  }

  var total = 0.0
  for share in shares { total += share }
  expect total / F64(shares.size) >= 0.75
  expect shares.all(share => share >= 0.25)
}
