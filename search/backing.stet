// How firmly the trials support the map, and how much of it rests on each of them.
import ./counting { points_in }
import ./grid { Point, Position, Region, lies_in, times_covered }
import ./knowledge { Knowledge, Trial, follows, is_settled, region_settled_by }
import ./regions

// A trial on the edge that's worth running again.
pub data Check { trial: Trial, backing: Int, stake: Int } where stake >= 0

// How many trials a point's verdict follows from.
pub fn backing_at(point: [Position], trials: [Trial]) -> Int {
  claim result == times_settled(trials, point)

  trials.count(trial => trial.settles(point))
}

// The trials on the edge that have less backing than `runs`, with the largest stake first.
pub fn checks_due(known: Knowledge, runs: Int) -> List<Check> {
  claim every check in result { is_due(check, known, runs) }
  claim every trial in known.edge {
    times_settled(known.trials, trial.point) >= runs or any check in result { check.trial == trial }
  }

  ordered = widest_first(known)
  var due = List<Check>()
  for at, trial in known.edge {
    invariant every seen in known.edge[..at] {
      times_settled(known.trials, seen.point) >= runs or any check in due { check.trial == seen }
    }

    backing = backing_at(trial.point, known.trials)
    if backing < runs {
      due.push(Check { trial, backing, stake: stake_of(trial, ordered, known) })
    }
  }

  due.sorted_by(check => (-check.stake, check.trial.point))
}

// The trials, from the one that settles the most. On many dials, taking them away in this order
// cuts a stake into far fewer regions.
fn widest_first(known: Knowledge) -> List<Trial> {
  claim has_same_trials(result, known.trials)

  var ranked = known.trials.map(trial => match trial.verdict {
    :passed => (-known.whole.count_up_to(trial.point), trial)
    :failed => (-known.whole.count_from(trial.point), trial)
  })

  // Release limit 2 (AGENTS.md): this can't be `sort_by_int`.
  ranked.sort_by(((rank, _)) => rank)
  ranked.map(((_, trial)) => trial)
}

// How many points only the trials of this one's point settle. A trial that it hides would come back
// to the edge without it, so they all count, and not just those on the edge.
fn stake_of(trial: Trial, ordered: [Trial], known: Knowledge) -> Int {
  proved require known.trials.has(trial) and has_same_trials(ordered, known.trials)
  claim result == points_lost_without(trial.point, known) and result >= 0

  var left: List<Region> = [region_settled_by(trial, known.whole)]
  for at, other in ordered {
    invariant grid.all_have_dials(left, known.whole.spans.size)
    invariant every point: Point {
      times_covered(left, point) == Int(
        lies_in(point, known.whole)
          and follows(trial, point)
          and not is_settled_without(trial.point, ordered[..at], point)
      )
    }

    proof one_more_trial(trial, known, ordered, at)

    if other.verdict != trial.verdict or other.point == trial.point { continue }
    hole = region_settled_by(other, known.whole)
    if left.any(region => region.meets(hole)) {
      left = regions.without(left, hole)
    } else {
      prove every point: Point {
        if lies_in(point, hole) { times_covered(left, point) == 0 }
      }
    }
  }

  prove every point: Point {
    is_settled_without(trial.point, ordered, point)
      == is_settled_without(trial.point, known.trials, point)
  }

  proof stake_adds_up(trial, known, left)
  grid.total_size(left)
}

pub spec fn times_settled(trials: [Trial], point: [Int]) -> Int {
  trials.count(trial => follows(trial, point))
}

// Whether the check is of a trial on the edge that has too little backing, and its figures are
// true.
pub spec fn is_due(check: Check, known: Knowledge, runs: Int) -> Bool {
  known.edge.has(check.trial)
    and check.backing == times_settled(known.trials, check.trial.point)
    and check.backing < runs
    and check.stake == points_lost_without(check.trial.point, known)
}

// How many settled points wouldn't be without the trials of this one, counted one by one.
pub spec fn points_lost_without(tried: [Int], known: Knowledge) -> Int {
  points_in(known.whole.spans).count(point => {
    is_settled(known.trials, point) and not is_settled_without(tried, known.trials, point)
  })
}

spec fn has_same_trials(a: [Trial], b: [Trial]) -> Bool {
  (every trial in a { b.has(trial) }) and every trial in b { a.has(trial) }
}

spec fn is_settled_without(tried: [Int], trials: [Trial], point: [Int]) -> Bool {
  any trial in trials { trial.point != tried and follows(trial, point) }
}

// A settled point follows from one on the edge, and so from every trial which that one does.
pub proof fn edge_has_least_backing(known: Knowledge, point: [Int], runs: Int) {
  require every trial in known.edge { times_settled(known.trials, trial.point) >= runs }
  claim if is_settled(known.trials, point) { times_settled(known.trials, point) >= runs }

  prove if is_settled(known.trials, point) { is_settled(known.edge, point) }

  nearest = known.edge.first_where(trial => follows(trial, point)) else return
  prove every trial in known.trials {
    if follows(trial, nearest.point) { follows(trial, point) }
  }
}

// Of the points that a trial settles, only another with the same verdict can settle any.
proof fn one_more_trial(trial: Trial, known: Knowledge, ordered: [Trial], at: Int) {
  require known.trials.has(trial), 0 <= at < ordered.size, known.trials.has(ordered[at])

  spec other = ordered[at]
  claim every point: Point {
    is_settled_without(trial.point, ordered[..at + 1], point)
      == (is_settled_without(trial.point, ordered[..at], point)
        or (other.point != trial.point and follows(other, point)))
  }

  claim every point: Point {
    if follows(trial, point) and follows(other, point) { other.verdict == trial.verdict }
  }
}

// The sizes of the regions that only this trial's point settles add up to its stake.
proof fn stake_adds_up(trial: Trial, known: Knowledge, left: [Region]) {
  require known.trials.has(trial)
  require every point: Point {
    times_covered(left, point) == Int(
      lies_in(point, known.whole)
        and follows(trial, point)
        and not is_settled_without(trial.point, known.trials, point)
    )
  }

  claim grid.total_volume(left) == points_lost_without(trial.point, known) <= Int.max_value()

  points = points_in(known.whole.spans)
  counting.regions_are_within(known.whole, left)
  counting.volumes_are_count(known.whole, left)
  counting.volume_is_count(known.whole, known.whole)
  counting.points_are_inside(known.whole.spans)
  prove points.size == grid.volume(known.whole) by {
    prove every point in points { lies_in(point, known.whole) }
  }

  prove every point in points {
    times_covered(left, point) == Int(
      is_settled(known.trials, point) and not is_settled_without(trial.point, known.trials, point)
    )
  } by {
    as_point: Point = range_list(0, point.size).map(dial => Position(point[dial]))
    prove times_covered(left, as_point) == Int(
      follows(trial, as_point) and not is_settled_without(trial.point, known.trials, as_point)
    )
  }
}
