// What the trials so far say about a grid of settings.
//
// The unknown settings are kept as regions and never listed one by one, so the cost depends on the
// number of trials and dials, and not on the size of the grid.
import ./counting { is_within, points_in }
import ./grid {
  Point, Position, Region, Span, is_at_or_below, is_no_higher, lies_in, times_covered,
}
import ./regions

pub type Verdict = passed | failed

pub data Trial { point: Point, verdict: Verdict }

// A verdict contradicts the trial at this index.
pub data Contradiction { earlier: Size }

pub type Knowledge {
  pub readonly whole: Region,
  pub readonly trials: List<Trial>,
  pub readonly unknown: List<Region>,

  // The highest passing trials and the lowest failing ones, in the order they were recorded.
  pub readonly edge: List<Trial>,
}
  claim @whole.spans.size > 0 and grid.is_countable(@whole)
  claim every trial in @trials { lies_in(trial.point, @whole) }
  claim grid.all_have_dials(@unknown, @whole.spans.size)

  // No two trials contradict each other.
  claim every a in @trials {
    every b in @trials {
      if follows(a, b.point) { a.verdict == b.verdict }
    }
  }

  // A point that the trials leave open is in one unknown region, and any other is in none.
  claim every point: Point {
    times_covered(@unknown, point) == Int(lies_in(point, @whole) and not is_settled(@trials, point))
  }

  // The edge is made of real trials. It settles all the others, and none of it settles any more of
  // it.
  claim every trial in @edge { @trials.has(trial) }
  claim every trial in @trials { is_settled(@edge, trial.point) }
  claim every i in 0..@edge.size {
    every j in 0..@edge.size { i == j or not follows(@edge[i], @edge[j].point) }
  }

// Whether a trial's verdict carries over to a point.
pub fn Trial.settles(self, point: [Position]) -> Bool {
  claim result == follows(self, point)

  match @verdict {
    :passed => is_at_or_below(point, @point)
    :failed => is_at_or_below(@point, point)
  }
}

pub fn Knowledge.new(whole: Region) -> Knowledge {
  proved require whole.spans.size > 0 and grid.is_countable(whole)
  claim result.whole == whole and result.trials.is_empty()

  Knowledge { whole, trials: [], unknown: [whole], edge: [] }
}

// The verdict that follows from the trials, if any does.
pub fn Knowledge.verdict_at(self, point: [Position]) -> Verdict? {
  claim (result is none) == not is_settled(@trials, point)
  claim every trial in @trials {
    if follows(trial, point) { result == trial.verdict }
  }

  @edge.first_where(trial => trial.settles(point))?.verdict
}

// The highest passing points, or the lowest failing ones.
pub fn Knowledge.edge_points(self, verdict: Verdict) -> List<Point> {
  claim is_edge(result, verdict, @trials)

  kept = @edge.filter(trial => trial.verdict == verdict)
  points = kept.map(trial => trial.point)

  // These steps only make the proof quicker.
  prove every i in 0..kept.size {
    every j in 0..kept.size { i == j or not follows(kept[i], kept[j].point) }
  }

  prove every trial in @trials { trial.verdict != verdict or is_settled(kept, trial.point) }
  points.sorted()
}

pub fn Knowledge.unknown_count(self) -> Int {
  claim result == @open_points().size

  proof unknown_adds_up(self)
  grid.total_size(@unknown)
}

pub fn Knowledge.unknown_in_order(self) -> List<Region> {
  claim is_permutation(result, @unknown)
  claim every point: Point {
    times_covered(result, point) == times_covered(@unknown, point)
  }

  @unknown.sorted_by(region => region.lowest())
}

pub fn Knowledge.record(edit self, take trial: Trial) fails Contradiction {
  proved require lies_in(trial.point, @whole)
  claim fails == (old @trials).any(earlier => contradicts(earlier, old trial))
  claim if fails Contradiction { earlier } {
    earlier < @trials.size
      and contradicts(@trials[earlier], old trial)
      and every at in 0..earlier { not contradicts(@trials[at], old trial) }
  }

  claim if fails { identical(self, old self) } else { @trials == old @trials + [old trial] }
  claim @whole == old @whole
  claim if is_settled(old @trials, (old trial).point) { identical(@unknown, old @unknown) }

  conflict = @trials.find_where(each => each.verdict != trial.verdict and each.settles(trial.point))
  if conflict is some(earlier) { fail Contradiction { earlier } }

  if @verdict_at(trial.point) is none {
    @unknown = regions.without(replace(edit @unknown, []), region_settled_by(trial, @whole))
    @edge.retain(each => not trial.settles(each.point))
    @edge.push(trial)
  }

  @trials.push(trial)
}

pub fn region_settled_by(trial: Trial, whole: Region) -> Region {
  proved require lies_in(trial.point, whole)
  claim result.spans.size == whole.spans.size
  claim every point: Point {
    lies_in(point, result) == (lies_in(point, whole) and follows(trial, point))
  }

  spans = List.filled_by(whole.spans.size, dial => match trial.verdict {
    :passed => Span { low: whole.spans[dial].low, high: trial.point[dial] }
    :failed => Span { low: trial.point[dial], high: whole.spans[dial].high }
  })

  Region { spans }
}

// The points that no trial settles, listed one by one.
pub spec fn Knowledge.open_points(self) -> [[Int]] {
  points_in(@whole.spans).filter(point => not is_settled(@trials, point))
}

// The unknown regions' sizes add up to the number of open points, so no count of them overflows.
pub proof fn unknown_adds_up(known: Knowledge) {
  claim every region in known.unknown { is_within(region, known.whole) }
  claim grid.total_volume(known.unknown) == known.open_points().size <= Int.max_value()
  claim every region in known.unknown { grid.is_countable(region) }

  points = points_in(known.whole.spans)
  counting.regions_are_within(known.whole, known.unknown)
  counting.volumes_are_count(known.whole, known.unknown)
  counting.volume_is_count(known.whole, known.whole)
  counting.points_are_inside(known.whole.spans)
  prove points.size == grid.volume(known.whole) by {
    prove every point in points { lies_in(point, known.whole) }
  }

  prove every point in points {
    times_covered(known.unknown, point) == Int(not is_settled(known.trials, point))
  } by {
    open_point_is_covered(known, point)
  }
}

// What a verdict would settle can be counted in the regions, or point by point.
pub proof fn reach_adds_up(known: Knowledge, side: grid.Side, from: Point) {
  require from.size == known.whole.spans.size
  claim grid.reach(known.unknown, side, from)
    == known.open_points().count(point => grid.is_on(side, from, point))

  points = points_in(known.whole.spans)
  unknown_adds_up(known)
  counting.reach_is_count(known.whole, known.unknown, side, from)
  counting.points_are_inside(known.whole.spans)
  prove every point in points {
    times_covered(known.unknown, point) == Int(not is_settled(known.trials, point))
  } by {
    open_point_is_covered(known, point)
  }
}

// Knowledge's claim is about Points, and this carries it over to the plain lists of a count.
proof fn open_point_is_covered(known: Knowledge, point: [Int]) {
  require lies_in(point, known.whole)
  claim times_covered(known.unknown, point) == Int(not is_settled(known.trials, point))

  as_point: Point = range_list(0, point.size).map(dial => Position(point[dial]))
  prove times_covered(known.unknown, as_point) == Int(not is_settled(known.trials, as_point))
}

// Whether a verdict at one point must hold at another, given that turning a dial up never helps.
pub spec fn carries_over(verdict: Verdict, from: [Int], to: [Int]) -> Bool {
  if verdict is :passed { is_no_higher(to, from) } else { is_no_higher(from, to) }
}

pub spec fn follows(trial: Trial, point: [Int]) -> Bool {
  carries_over(trial.verdict, trial.point, point)
}

pub spec fn is_settled(trials: [Trial], point: [Int]) -> Bool {
  any trial in trials { follows(trial, point) }
}

pub spec fn contradicts(earlier: Trial, trial: Trial) -> Bool {
  follows(earlier, trial.point) and earlier.verdict != trial.verdict
}

// Whether these are the highest points that passed, or the lowest that failed: each had a trial
// with this verdict, none is at or below another, and every trial with this verdict follows from
// one.
pub spec fn is_edge(points: [Point], verdict: Verdict, trials: [Trial]) -> Bool {
  (every point in points {
    any trial in trials { trial.point == point and trial.verdict == verdict }
  })
    and (every i in 0..points.size {
      every j in 0..points.size { i == j or not is_no_higher(points[i], points[j]) }
    })
    and every trial in trials {
      trial.verdict != verdict or any point in points { carries_over(verdict, point, trial.point) }
    }
}
