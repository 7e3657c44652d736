// Shows that a proposal depends on the dials, the standing trials and the skipped settings, and on
// nothing else that has happened. None of this is ever run.
part of boundary

// Whether the mapper knows and bets just what a new one would, given its standing trials in order.
spec fn Mapper.is_as_if_resumed(self) -> Bool { @search.is_replay() }

// `new` makes such a mapper, and every method keeps it so. That leaves a withdrawn trial no say,
// and a skip none in the map.
pub proof fn only_standing_trials_count(a: Mapper<Int>, b: Mapper<Int>) {
  require a.is_as_if_resumed(), b.is_as_if_resumed()
  require identical(a.panel, b.panel), a.search.known.trials == b.search.known.trials
  claim report_of(a) == report_of(b)
}

// With an optional result, the proof above doesn't have to show again that `report` returns.
fn report_of(mapper: Mapper<Int>) -> Report<Int>? { mapper.report() }

// Which settings are skipped has a say in the proposal, but not when or in what order they were.
pub proof fn only_standing_trials_and_skips_count(a: Mapper<Int>, b: Mapper<Int>) {
  require a.is_as_if_resumed(), b.is_as_if_resumed()
  require identical(a.panel, b.panel), a.search.known.trials == b.search.known.trials
  require every setting: List<Int> { a.is_skipped(setting) == b.is_skipped(setting) }
  claim answer_of(a) == answer_of(b)

  prove every point in a.skips.points() { b.skips.points().has(point) } by {
    prove a.is_skipped(a.panel.setting_at(point))
  }

  prove every point in b.skips.points() { a.skips.points().has(point) } by {
    prove b.is_skipped(b.panel.setting_at(point))
  }

  skips.only_points_count(a.skips, b.skips)
}

type Answer = returned(List<Int>?) | refused(OnlySkippedLeft)

fn answer_of(mapper: Mapper<Int>) -> Answer {
  :returned(mapper.next_trial() catch stuck { return :refused(stuck) })
}
