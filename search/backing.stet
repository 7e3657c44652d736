// How firmly the trials support the map, and how much of it rests on each of them.
import ./grid { Position }
import ./knowledge { Trial, follows }

// How many trials a point's verdict follows from.
pub fn backing_at(point: [Position], trials: [Trial]) -> Int {
  claim result == times_settled(trials, point)

  trials.count(trial => trial.settles(point))
}

pub spec fn times_settled(trials: [Trial], point: [Int]) -> Int {
  trials.count(trial => follows(trial, point))
}
