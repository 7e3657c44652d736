// What a sequence of trials has shown, and what it makes worth a gamble. It knows nothing of the
// caller's levels, the trials' numbers or the skips.
import ./search/gambler { Gambler }
import ./search/grid { Point, Region }
import ./search/knowledge { Contradiction, Knowledge, Trial }

pub type Search { pub readonly known: Knowledge, pub readonly gambler: Gambler }

pub fn Search.new(whole: Region) -> Search {
  proved require whole.spans.size > 0 and grid.is_countable(whole)

  Search { known: Knowledge.new(whole), gambler: Gambler.new() }
}

// What would be proposed if nothing were skipped.
pub fn Search.first_choice(self) -> Point? {
  proof knowledge.unknown_adds_up(@known)
  @gambler.next_point(@known.unknown)
}

pub fn Search.learn(edit self, trial: Trial) fails Contradiction {
  proved require grid.lies_in(trial.point, @known.whole)

  // A trial that settles something new can't be rejected, and no other may change the proposal.
  can_bet = @known.verdict_at(trial.point) is none and @gambler.end_turn(trial, @known)
  @known.record(trial)
  if can_bet { @gambler.place_bets(@known) }
}

// Starts again, from some of the trials that were known before.
//
// Release limit 1 (AGENTS.md): the `never` needs claims, so this loop can't be in the generic
// `Mapper.withdraw`.
pub fn Search.learn_again(edit self, trials: [Trial]) {
  proved require every trial in trials { @known.trials.has(trial) }
  claim @known.trials == trials and @known.whole == old @known.whole
  claim @is_replay()

  self = Search.new(copy @known.whole)
  for at, trial in trials {
    invariant @known.trials == trials[..at] and @known.whole == old @known.whole

    // This is why a withdrawn trial leaves no trace.
    invariant @is_replay()

    // These trials agreed with each other before, so none of them is rejected now.
    prove every earlier in @known.trials { not knowledge.contradicts(earlier, trial) }
    @learn(trial) catch _ { never }
  }
}

// Whether it knows and bets just what a new search would, given its trials in order.
pub spec fn Search.is_replay(self) -> Bool {
  replayed(@known.whole, @known.trials) is some(again) and identical(again, self)
}

spec fn replayed(whole: Region, trials: [Trial]) -> Search? {
  if whole.spans.size == 0 or not grid.is_countable(whole) { return none }
  last = trials.last() else return Search.new(whole)
  (try replayed(whole, trials[..trials.size - 1])).after(last)
}

// A spec can't call a function that edits its arguments, so this calls `learn` on a copy.
fn Search.after(self, trial: Trial) -> Search? {
  if not @known.whole.has(trial.point) { return none }
  var next = copy self
  next.learn(trial) catch _ { return none }
  next
}
