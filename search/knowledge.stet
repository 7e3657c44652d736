// What the trials so far say about a grid of settings.
//
// The unknown settings are kept as regions and never listed one by one, so the cost depends on the
// number of trials and dials, and not on the size of the grid.
import ./grid { Point, Region, Span, is_at_or_below }
import ./regions

pub type Verdict = passed | failed

pub data Trial { point: Point, verdict: Verdict }

// A verdict contradicts the trial at this index.
pub data Contradiction { earlier: Size }

pub type Knowledge {
  pub readonly whole: Region,
  pub readonly trials: List<Trial>,
  pub readonly unknown: List<Region>,

  // The highest passing trials and the lowest failing ones, in the order they were recorded.
  pub readonly edge: List<Trial>,
}

// Whether a trial's verdict carries over to a point.
pub fn Trial.settles(self, point: [Size]) -> Bool {
  match @verdict {
    :passed => is_at_or_below(point, @point)
    :failed => is_at_or_below(@point, point)
  }
}

pub fn Knowledge.new(whole: Region) -> Knowledge {
  Knowledge { whole, trials: [], unknown: [whole], edge: [] }
}

// The verdict that follows from the trials, if any does.
pub fn Knowledge.verdict_at(self, point: [Size]) -> Verdict? {
  @edge.first_where(trial => trial.settles(point))?.verdict
}

// The highest passing points, or the lowest failing ones.
pub fn Knowledge.edge_points(self, verdict: Verdict) -> List<Point> {
  @edge.filter(trial => trial.verdict == verdict).map(trial => trial.point).sorted()
}

pub fn Knowledge.unknown_in_order(self) -> List<Region> {
  @unknown.sorted_by(region => region.lowest())
}

pub fn Knowledge.record(edit self, take trial: Trial) fails Contradiction {
  require @whole.has(trial.point)

  conflict = @trials.find_where(each => each.verdict != trial.verdict and each.settles(trial.point))
  if conflict is some(earlier) { fail Contradiction { earlier } }

  if @verdict_at(trial.point) is none {
    @unknown = regions.without(replace(edit @unknown, []), region_settled_by(trial, @whole))
    @edge.retain(each => not trial.settles(each.point))
    @edge.push(trial)
  }

  @trials.push(trial)
}

fn region_settled_by(trial: Trial, whole: Region) -> Region {
  require whole.has(trial.point)

  spans = List.filled_by(whole.spans.size, dial => match trial.verdict {
    :passed => Span { low: whole.spans[dial].low, high: trial.point[dial] }
    :failed => Span { low: trial.point[dial], high: whole.spans[dial].high }
  })

  Region { spans }
}
