// Decides when a proposal may be a gamble, which settles much if it goes the likelier way, and
// little otherwise.
//
// Gambles are paid for in credit, which trials earn slowly and wins earn quickly. So they take
// every other turn while they find a simple edge, and waste few trials on a curved one.
import ./choice
import ./grid { Point, Position, Region, times_covered, total_volume }
import ./guesses
import ./knowledge { Knowledge, Trial }
import ./skips { Skips }

// What a turn to gamble costs. Each trial earns 1, so with no wins, one trial in this many can be a
// gamble.
const price = 8

// A turn is paid for before its own trial has earned anything. This makes up for that, so that the
// first turn to gamble is the eighth, and not the ninth.
const first_credit = 1

// A win pays for itself and for two losses, since about half of the gambles that close in on a
// dial's limit are lost.
const payout = 3 * price

// A long run of wins can't pay for a long run of losses.
const most_credit = 10 * price

type Credit = Int where 0 <= it <= most_credit

pub type Gambler {
  credit: Credit,

  // What the next proposal may gamble on, each with its likelier verdict.
  pub readonly bets: List<Trial>,
}

pub fn Gambler.new() -> Gambler { Gambler { credit: first_credit, bets: [] } }

// Returns an unknown point, or none if there isn't one.
pub fn Gambler.next_point(self, unknown: [Region]) -> Point? {
  proved require unknown.is_empty() or choice.is_searchable(unknown, unknown[0].spans.size)
  claim (result is none) == unknown.is_empty()
  claim if result is some(point) { times_covered(unknown, point) > 0 }
  claim if result is some(point)
      and not @has_bet_on(point)
      and total_volume(unknown) <= choice.few_points {
    choice.is_half_as_good(point, unknown, [])
  }

  claim if result is some(point) and total_volume(unknown) <= choice.few_points {
    choice.could_be_half_as_good(point, unknown, [])
  }

  best_bet(@bets, try choice.next_point(unknown), unknown)
}

// Returns an unknown point that isn't skipped, to take the place of `usual`, or none if there isn't
// one. It's only a gamble if that was.
pub fn Gambler.stand_in(self, usual: Point, unknown: [Region], skips: Skips) -> Point? {
  proved require unknown.is_empty() or choice.is_searchable(unknown, unknown[0].spans.size)
  claim if result is some(point) { choice.is_candidate(point, unknown, skips.points()) }
  claim if result is none {
    every point: Point { not choice.is_candidate(point, unknown, skips.points()) }
  }

  claim if result is some(point)
      and not (@has_bet_on(usual) and @has_bet_near(point))
      and total_volume(unknown) <= choice.few_points {
    choice.is_half_as_good(point, unknown, skips.points())
  }

  claim if result is some(point) and total_volume(unknown) <= choice.few_points {
    choice.could_be_half_as_good(point, unknown, skips.points())
  }

  ordinary = try choice.stand_in(unknown, skips)
  if not @bets.any(bet => bet.point == usual) { return ordinary }

  var bets = List<Trial>()
  for bet in @bets {
    invariant every each in bets { @has_bet_near(each.point) }

    if skips.has(bet.point) { bets.append(one_step_safer(bet)) } else { bets.push(bet) }
  }

  best_bet(bets.filter(bet => not skips.has(bet.point)), ordinary, unknown)
}

// The bet, moved one level toward its verdict on each dial in turn. Winning all of these settles
// all that it would, but for its own point.
fn one_step_safer(bet: Trial) -> List<Trial> {
  claim every moved in result { is_near(moved.point, bet.point) }

  step = if bet.verdict is :passed { -1 } else { 1 }
  var safer = List<Trial>()
  for dial, position in bet.point {
    var moved = copy bet
    moved.point[dial] = Position.of(position + step) else continue
    safer.push(moved)
  }

  safer
}

// The unknown bet that would settle the most if it were won, unless `ordinary` is sure to settle as
// much.
fn best_bet(bets: [Trial], take ordinary: Point, unknown: [Region]) -> Point {
  proved require choice.is_searchable(unknown, ordinary.size)
  claim result == old ordinary
    or (times_covered(unknown, result) > 0 and any bet in bets { bet.point == result })
  claim choice.least_reach(unknown, old ordinary) <= choice.most_reach(unknown, result)

  if bets.is_empty() { return ordinary }

  var best = ordinary, to_beat = choice.sure_gain(best, unknown)
  spec sure = to_beat
  for bet in bets {
    invariant sure <= to_beat <= choice.most_reach(unknown, best)

    // With this test, no slip in the guesses could propose a settled point.
    if not unknown.any(region => region.has(bet.point)) { continue }
    gain = match bet.verdict {
      :passed => choice.gain_if_passed(bet.point, unknown)
      :failed => choice.gain_if_failed(bet.point, unknown)
    }

    if gain > to_beat { (best, to_beat) = (bet.point, gain) }
  }

  best
}

// Takes in a trial that's about to settle something new, and returns whether the next turn can have
// bets.
pub fn Gambler.end_turn(edit self, trial: Trial, before: Knowledge) -> Bool {
  claim @bets.is_empty()
  claim if result { (old @bets).is_empty() }

  bets = replace(edit @bets, [])
  @credit = min(@credit + 1 + if bets.has(trial) { payout } else { 0 }, most_credit)
  if not bets.is_empty() or @credit < price { return false }

  // The price is paid even if no gamble comes of it. So when many earlier results are recorded,
  // few of them get as far as the slow work below.
  @credit -= price

  // A gamble has to follow an ordinary proposal, and not just a trial of the caller's own. With
  // more points unknown there's no bound to keep, and telling the two apart would make resuming
  // several times as slow.
  proof knowledge.unknown_adds_up(before)
  before.unknown_count() > choice.few_points or choice.next_point(before.unknown) == trial.point
}

pub fn Gambler.place_bets(edit self, known: Knowledge) { @bets = guesses.from(known) }

pub spec fn Gambler.has_bet_on(self, point: [Int]) -> Bool {
  any bet in @bets { bet.point == point }
}

pub spec fn Gambler.has_bet_near(self, point: [Int]) -> Bool {
  any bet in @bets { is_near(point, bet.point) }
}

// Whether the points are at most one position apart on every dial.
spec fn is_near(a: [Int], b: [Int]) -> Bool {
  a.size == b.size and every dial in 0..a.size { -1 <= a[dial] - b[dial] <= 1 }
}
