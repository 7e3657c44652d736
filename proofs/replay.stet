// Shows that a proposal depends on the dials, the standing trials and the skipped settings, and on
// nothing else that has happened. None of this is ever run.
part of boundary

// Whether the mapper knows and bets just what a new one would, given its standing trials in order.
spec fn Mapper.is_as_if_resumed(self) -> Bool { is_replay(@known, @gambler) }

// `new` makes such a mapper, and every method keeps it so. That leaves a withdrawn trial no say,
// and a skip none in the map.
pub proof fn only_standing_trials_count(a: Mapper<Int>, b: Mapper<Int>) {
  require a.is_as_if_resumed(), b.is_as_if_resumed()
  require identical(a.panel, b.panel), a.known.trials == b.known.trials
  claim report_of(a) == report_of(b)
}

// With an optional result, the proof above doesn't have to show again that `report` returns.
fn report_of(mapper: Mapper<Int>) -> Report<Int>? { mapper.report() }

// Which settings are skipped has a say in the proposal, but not when or in what order they were.
pub proof fn only_standing_trials_and_skips_count(a: Mapper<Int>, b: Mapper<Int>) {
  require a.is_as_if_resumed(), b.is_as_if_resumed()
  require identical(a.panel, b.panel), a.known.trials == b.known.trials
  require every setting: List<Int> { a.is_skipped(setting) == b.is_skipped(setting) }
  claim answer_of(a) == answer_of(b)

  prove every point in a.skips.points() { b.skips.points().has(point) } by {
    prove a.is_skipped(a.panel.setting_at(point))
  }

  prove every point in b.skips.points() { a.skips.points().has(point) } by {
    prove b.is_skipped(b.panel.setting_at(point))
  }

  skips.only_points_count(a.skips, b.skips)
}

type Answer = returned(List<Int>?) | refused(OnlySkippedLeft)

fn answer_of(mapper: Mapper<Int>) -> Answer {
  :returned(mapper.next_trial() catch stuck { return :refused(stuck) })
}

spec fn is_replay(known: Knowledge, gambler: Gambler) -> Bool {
  replayed(known.whole, known.trials) is some(search)
    and identical(search.known, known)
    and identical(search.gambler, gambler)
}

data Search { known: Knowledge, gambler: Gambler }

spec fn replayed(whole: grid.Region, trials: [knowledge.Trial]) -> Search? {
  if whole.spans.size == 0 or not grid.is_countable(whole) { return none }
  last = trials.last() else return Search { known: Knowledge.new(whole), gambler: Gambler.new() }
  (try replayed(whole, trials[..trials.size - 1])).after(last)
}

// A spec can't call a function that edits its arguments, so this calls `learn` on copies.
fn Search.after(self, trial: knowledge.Trial) -> Search? {
  if not @known.whole.has(trial.point) { return none }
  var known = copy @known, gambler = copy @gambler
  learn(trial, edit known, edit gambler) catch _ { return none }
  Search { known, gambler }
}
