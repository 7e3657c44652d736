// How firmly the trials support the map, and how much of it rests on each of them.
import ./counting { points_in }
import ./grid { Position, Region }
import ./knowledge { Knowledge, Trial, follows, is_settled, region_settled_by }
import ./regions

// A trial on the edge that's worth running again.
pub data Check { trial: Trial, backing: Int, stake: Int }

// How many trials a point's verdict follows from.
pub fn backing_at(point: [Position], trials: [Trial]) -> Int {
  claim result == times_settled(trials, point)

  trials.count(trial => trial.settles(point))
}

// The trials on the edge that have less backing than `runs`, with the largest stake first.
pub fn checks_due(known: Knowledge, runs: Int) -> List<Check> {
  var due = List<Check>()
  for trial in known.edge {
    backing = backing_at(trial.point, known.trials)
    if backing < runs {
      due.push(Check { trial, backing, stake: stake_of(trial, known) })
    }
  }

  due.sorted_by(check => (-check.stake, check.trial.point))
}

// How many points only the trials of this one's point settle. A trial that it hides would come back
// to the edge without it, so they all count, and not just those on the edge.
fn stake_of(trial: Trial, known: Knowledge) -> Int {
  var left: List<Region> = [region_settled_by(trial, known.whole)]
  for other in known.trials {
    if other.verdict != trial.verdict or other.point == trial.point { continue }
    hole = region_settled_by(other, known.whole)
    if left.any(region => region.meets(hole)) { left = regions.without(left, hole) }
  }

  grid.total_size(left)
}

pub spec fn times_settled(trials: [Trial], point: [Int]) -> Int {
  trials.count(trial => follows(trial, point))
}
