// Shows that a proposal depends on the dials, the standing trials and the skipped settings, and on
// nothing else that has happened. None of this is ever run.
part of boundary

// Whether the mapper knows and bets just what a new one would, given its standing trials in order.
spec fn Mapper.is_as_if_resumed(self) -> Bool { is_replay(@known, @gambler) }

// `new` makes such a mapper, and every method keeps it so. That leaves a withdrawn trial no say.
pub proof fn only_standing_trials_count(a: Mapper<Int>, b: Mapper<Int>) {
  require a.is_as_if_resumed(), b.is_as_if_resumed()
  require identical(a.panel, b.panel), a.known.trials == b.known.trials
  claim a.report() == b.report()
  claim if a.skipped() == b.skipped() { a.next_trial() == b.next_trial() }

  prove a.known.whole == b.known.whole
}

spec fn is_replay(known: Knowledge, gambler: Gambler) -> Bool {
  replayed(known.whole, known.trials) is some(search)
    and identical(search.known, known)
    and identical(search.gambler, gambler)
}

data Search { known: Knowledge, gambler: Gambler }

spec fn replayed(whole: grid.Region, trials: [knowledge.Trial]) -> Search? {
  if whole.spans.size == 0 or not grid.is_countable(whole) { return none }
  last = trials.last() else return Search { known: Knowledge.new(whole), gambler: Gambler.new() }
  (try replayed(whole, trials[..trials.size - 1])).after(last)
}

// A spec can't call a function that edits its arguments, so this calls `learn` on copies.
fn Search.after(self, trial: knowledge.Trial) -> Search? {
  if not @known.whole.has(trial.point) { return none }
  var known = copy @known, gambler = copy @gambler
  learn(trial, edit known, edit gambler) catch _ { return none }
  Search { known, gambler }
}
