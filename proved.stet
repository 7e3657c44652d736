// Rules about several calls, each on a function that makes them. This file is only here for its
// proofs, and the package's users can't import it.
import ./boundary { Mapper, Verdict }

// Two gambles never come in a row, even as stand-ins. So of any two proposals, at least one is sure
// to settle half as many as the best setting at that moment, if 500 or fewer are unknown.
pub fn follow_two_proposals(edit mapper: Mapper<Int>, verdict: Verdict) -> ProofOnly<Bool> {
  claim succeeds and result

  first = proposal_of(mapper) else return proof_only(true)
  spec first_was_gamble = mapper.is_gamble(first)
  spec first_met_bound = mapper.meets_bound(first)
  mapper.record(first, verdict)
  second = proposal_of(mapper) else return proof_only(true)
  proof_only(
    not (first_was_gamble and mapper.is_gamble(second))
      and (first_met_bound or mapper.meets_bound(second)),
  )
}

// A verdict that's rejected, or that settles nothing new, doesn't change the proposal.
pub fn record_nothing_new(edit mapper: Mapper<Int>, setting: [Int], verdict: Verdict) -> Bool {
  claim result

  is_new = (mapper.verdict_of(setting) is none) catch _ { false }
  proposal = proposal_of(mapper)
  mapper.record(setting, verdict) catch _ {}
  is_new or proposal_of(mapper) == proposal
}

fn proposal_of(mapper: Mapper<Int>) -> List<Int>? {
  mapper.next_trial() catch _ { none }
}
