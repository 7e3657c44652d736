// Guesses at verdicts, by supposing that the edge is as simple as the trials so far allow.
//
// A wrong guess only costs a trial, since nothing is settled until a real verdict is recorded.
import ./knowledge { Knowledge, Trial }

// Some unknown points that are worth a gamble, each with its likelier verdict.
pub fn from(known: Knowledge) -> List<Trial> {
  // On a single dial, a lost gamble would be one trial more than a binary search takes.
  if known.whole.spans.count(span => span.size() > 1) < 2 { return [] }

  if known.edge.all(trial => trial.verdict is :passed) {
    return [Trial { point: known.whole.highest(), verdict: :passed }]
  }

  if known.edge.all(trial => trial.verdict is :failed) {
    return [Trial { point: known.whole.lowest(), verdict: :failed }]
  }

  []
}
