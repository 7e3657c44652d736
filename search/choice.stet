// Picks the next trial from the unknown regions.
//
// It scores the centers of the largest regions, and of a sample of the rest, and then moves the
// best of those along one dial at a time, for as long as its score improves. That can get stuck far
// from the best point, so when few points are unknown, it also makes sure that no other is more
// than twice as good.
//
// A stand-in for a skipped proposal is picked in the same way, among the points that aren't
// skipped. Where a region's center is skipped, it starts from another point of that region.
part proofs/choice

import ./grid { Point, Position, Region, Span, times_covered, total_volume, volume, widths }
import ./products { product }
import ./skips { Skips }
import ./unskipped { point_left_in }

// These three only trade the time that a choice takes against how good it is.
const largest_to_try = 16
const samples_to_try = 16
const max_rounds = 4

// Ruling out a much better point takes time in the square of the number of regions. With this many
// unknown points, that's about a millisecond. README.md promises it for this many.
pub const few_points = 500

// How many unknown points a trial would settle, counting its own.
data Gain { if_passed: Int = 0, if_failed: Int = 0 }

// An unknown region, as a point that slides along one dial sees it. Each position of the span
// that's at or below the point adds `each.if_passed` to its gain, and each that's at or above it
// adds `each.if_failed`.
data Section { span: Span, each: Gain }

// Returns an unknown point, or none if there isn't one.
pub fn next_point(unknown: [Region]) -> Point? {
  proved require unknown.is_empty() or is_searchable(unknown, unknown[0].spans.size)
  claim (result is none) == unknown.is_empty()
  claim if result is some(point) { times_covered(unknown, point) > 0 }
  claim if result is some(point) and total_volume(unknown) <= few_points {
    is_half_as_good(point, unknown, [])
  }

  centers = promising(unknown).map(at => unknown[at].center())
  best_from(centers, unknown, Skips.new())
}

// Returns an unknown point that isn't skipped, or none if there isn't one. The skipped points are
// still unknown, so they count toward what it would settle.
pub fn stand_in(unknown: [Region], skips: Skips) -> Point? {
  proved require unknown.is_empty() or is_searchable(unknown, unknown[0].spans.size)
  claim if result is some(point) { is_candidate(point, unknown, skips.points()) }
  claim if result is none {
    every point: Point { not is_candidate(point, unknown, skips.points()) }
  }

  claim if result is some(point) and total_volume(unknown) <= few_points {
    is_half_as_good(point, unknown, skips.points())
  }

  // Regions that are wholly skipped would crowd the others out of the few that are tried.
  usable = unknown.filter(region => point_left_in(region, skips) is not none)
  starts = promising(usable).filter_map(at => point_left_in(usable[at], skips))
  best_from(starts, unknown, skips)
}

fn best_from(starts: [Point], unknown: [Region], skips: Skips) -> Point? {
  proved require unknown.is_empty() or is_searchable(unknown, unknown[0].spans.size)
  proved require every start in starts { is_candidate(start, unknown, skips.points()) }
  claim (result is none) == starts.is_empty()
  claim if result is some(point) { is_candidate(point, unknown, skips.points()) }
  claim if result is some(point) and total_volume(unknown) <= few_points {
    is_half_as_good(point, unknown, skips.points())
  }

  point = try climb(starts, unknown, skips)
  if grid.total_size(unknown) > few_points { return point }
  at_least_half_as_good(point, unknown, skips)
}

// Finds a point that scores well, by looking at only a few.
fn climb(starts: [Point], unknown: [Region], skips: Skips) -> Point? {
  proved require unknown.is_empty() or is_searchable(unknown, unknown[0].spans.size)
  proved require every start in starts { is_candidate(start, unknown, skips.points()) }
  claim (result is none) == starts.is_empty()
  claim if result is some(point) { is_candidate(point, unknown, skips.points()) }

  scores = starts.map(start => gain_at(start, unknown).score())
  var point = copy starts[try scores.find_max_by(score => score)]
  for _ in 0..max_rounds {
    // The point never leaves the unknown regions or lands on a skipped one, however it moves.
    invariant is_candidate(point, unknown, skips.points())

    var has_moved = false
    for dial in 0..point.size {
      var moved = copy point
      moved[dial] = best_position(sections_along(dial, point, unknown), point, dial, skips)

      // A settled point scores 0, but with this test no slip in the scoring could propose one.
      if moved != point and unknown.any(region => region.has(moved)) {
        point = moved
        has_moved = true
      }
    }

    if not has_moved { break }
  }

  point
}

// Keeps `start`, unless another candidate is sure to settle more than twice as many.
fn at_least_half_as_good(take start: Point, unknown: [Region], skips: Skips) -> Point {
  proved require is_searchable(unknown, start.size) and total_volume(unknown) <= few_points
  claim result == old start or is_candidate(result, unknown, skips.points())
  claim is_half_as_good(result, unknown, skips.points())

  var best = start, to_beat = 2 * sure_gain(best, unknown), pending = copy unknown

  // Halving n points down to single ones makes fewer than 2n regions, so the passes never run out.
  for pass in 0..2 * few_points {
    invariant pending.sum(each => 2 * volume(each) - 1) <= 2 * few_points - pass
    invariant grid.all_have_dials(pending, (old start).size)
    invariant best == old start or is_candidate(best, unknown, skips.points())
    invariant every point: Point {
      times_covered(pending, point) <= times_covered(unknown, point)
    }

    invariant to_beat == 2 * least_reach(unknown, best)
    invariant every point: Point {
      if is_candidate(point, unknown, skips.points()) and times_covered(pending, point) == 0 {
        least_reach(unknown, point) <= to_beat
      }
    }

    region = pending.pop() else break
    proof corners_reach_furthest(unknown, region)

    // No point in a region settles more by passing than its highest, or by failing than its lowest.
    if gain_if_passed(region.highest(), unknown) <= to_beat { continue }
    if gain_if_failed(region.lowest(), unknown) <= to_beat { continue }

    if region.spans.find_where(span => span.low < span.high) is some(dial) {
      (lower, upper) = region.halves(dial)
      pending.push(lower)
      pending.push(upper)
    } else {
      only = region.lowest()
      prove every point: Point {
        if grid.lies_in(point, region) { point == only }
      }

      prove region.highest() == only
      if skips.has(only) { continue }
      best = only
      to_beat = 2 * sure_gain(best, unknown)
    }
  }

  prove pending.is_empty()
  best
}

// How many unknown points a trial would settle, whichever way it went.
pub fn sure_gain(point: [Position], unknown: [Region]) -> Int {
  proved require is_searchable(unknown, point.size)

  min(gain_if_passed(point, unknown), gain_if_failed(point, unknown))
}

pub fn gain_if_passed(point: [Position], unknown: [Region]) -> Int {
  proved require is_searchable(unknown, point.size)
  claim result == grid.reach(unknown, :below, point) and 0 <= result <= total_volume(unknown)

  var gain = 0
  for at, region in unknown {
    invariant gain == grid.reach(unknown[..at], :below, point)
      and 0 <= gain <= total_volume(unknown[..at])

    gain += region.count_up_to(point)
  }

  gain
}

pub fn gain_if_failed(point: [Position], unknown: [Region]) -> Int {
  proved require is_searchable(unknown, point.size)
  claim result == grid.reach(unknown, :above, point) and 0 <= result <= total_volume(unknown)

  var gain = 0
  for at, region in unknown {
    invariant gain == grid.reach(unknown[..at], :above, point)
      and 0 <= gain <= total_volume(unknown[..at])

    gain += region.count_from(point)
  }

  gain
}

// The indexes of the regions that are worth starting from.
fn promising(regions: [Region]) -> List<Int> {
  proved require total_volume(regions) <= Int.max_value()
  claim result.is_empty() == regions.is_empty() and every at in result { 0 <= at < regions.size }

  largest(regions) + sampled(regions)
}

// The indexes of the largest regions.
fn largest(regions: [Region]) -> List<Int> {
  proved require total_volume(regions) <= Int.max_value()
  claim result.is_empty() == regions.is_empty() and every at in result { 0 <= at < regions.size }

  var ranked = List.filled_by(regions.size, at => (-regions[at].size(), at))

  // Release limit 2 (AGENTS.md): this can't be `sort_by_int`.
  ranked.sort_by(((rank, _)) => rank)
  ranked.first_items(largest_to_try).map(((_, at)) => at)
}

// The indexes of the regions that hold some evenly spaced points. A large area that's been cut into
// small regions has none of the largest, but it gets its share of these.
fn sampled(regions: [Region]) -> List<Int> {
  proved require total_volume(regions) <= Int.max_value()
  claim every at in result { 0 <= at < regions.size }

  spacing = grid.total_size(regions) / samples_to_try + 1
  var picked = List<Int>(), before = 0
  for at, region in regions {
    after = before + region.size()
    if after / spacing > before / spacing { picked.push(at) }
    before = after
  }

  picked
}

// The number of points that a trial can be expected to settle, if the edge is as likely to be near
// one unknown point as another: the more that lie above a point, the likelier it is to pass. This
// is the harmonic mean of the two gains, so it's from once to twice the smaller one.
fn Gain.score(self) -> F64 {
  if @if_passed == 0 or @if_failed == 0 { return 0.0 }
  2.0 * F64(@if_passed) * F64(@if_failed) / (F64(@if_passed) + F64(@if_failed))
}

fn gain_at(point: [Position], unknown: [Region]) -> Gain {
  proved require is_searchable(unknown, point.size)

  gain_along(sections_along(0, point, unknown), point[0])
}

// Works out the other dials' part in the gain once, for all the positions on this one.
fn sections_along(dial: Size, point: [Position], unknown: [Region]) -> List<Section> {
  proved require is_searchable(unknown, point.size) and dial < point.size
  claim are_summable(result)

  var sections = List<Section>()
  for at, region in unknown {
    invariant every section in sections {
      section.each.if_passed >= 0 and section.each.if_failed >= 0
    }

    invariant sections.sum(section => most_added(section)) <= total_volume(unknown[..at])

    var each = Gain { if_passed: 1, if_failed: 1 }
    for other, span in region.spans {
      invariant fits_so_far(each.if_passed, region, dial, other)
      invariant fits_so_far(each.if_failed, region, dial, other)

      proof next_factor_fits(each.if_passed, span.count_up_to(point[other]), region, dial, other)
      proof next_factor_fits(each.if_failed, span.count_from(point[other]), region, dial, other)

      if other == dial { continue }
      each.if_passed *= span.count_up_to(point[other])
      each.if_failed *= span.count_from(point[other])
      if each == Gain {} { break }
    }

    if each != Gain {} { sections.push(Section { span: region.spans[dial], each }) }
  }

  sections
}

fn gain_along(sections: [Section], position: Position) -> Gain {
  proved require are_summable(sections)

  var gain = Gain {}
  for at, section in sections {
    invariant 0 <= gain.if_passed <= sections[..at].sum(earlier => most_added(earlier))
    invariant 0 <= gain.if_failed <= sections[..at].sum(earlier => most_added(earlier))

    proof section_fits(sections, at, position)

    gain.if_passed += section.each.if_passed * section.span.count_up_to(position)
    gain.if_failed += section.each.if_failed * section.span.count_from(position)
  }

  gain
}

// Looks for a higher score on both sides of the point, in steps that halve.
fn best_position(sections: [Section], point: Point, dial: Size, skips: Skips) -> Position {
  proved require are_summable(sections) and dial < point.size and not skips.points().has(point)
  claim not skips.points().has(point.with_item_at(dial, result))

  start = point[dial]
  var moved = copy point
  var extent = Span { low: start, high: start }
  for section in sections { extent = extent.joined(section.span) }

  var best = start, best_score = gain_along(sections, start).score(), step = extent.size()
  while step > 1 {
    invariant moved.size == point.size and moved == point.with_item_at(dial, moved[dial])

    // It steps over skipped points, but never onto one.
    invariant not skips.points().has(point.with_item_at(dial, best))

    step = step.ceil_div(2)
    for position in [best - step, best + step] {
      if not extent.has(position) { continue }
      score = gain_along(sections, position).score()
      moved[dial] = position
      if score > best_score and not skips.has(moved) { (best, best_score) = (position, score) }
    }
  }

  best
}

// Whether the regions are on the same dials, and have few enough points that no count overflows.
pub spec fn is_searchable(unknown: [Region], dial_count: Int) -> Bool {
  dial_count > 0
    and grid.all_have_dials(unknown, dial_count)
    and total_volume(unknown) <= Int.max_value()
}

// How many unknown points are settled by whichever verdict settles fewer.
pub spec fn least_reach(unknown: [Region], point: [Int]) -> Int {
  min(grid.reach(unknown, :below, point), grid.reach(unknown, :above, point))
}

pub spec fn most_reach(unknown: [Region], point: [Int]) -> Int {
  max(grid.reach(unknown, :below, point), grid.reach(unknown, :above, point))
}

// Whether a point is unknown, and isn't skipped.
pub spec fn is_candidate(point: Point, unknown: [Region], skipped: [Point]) -> Bool {
  times_covered(unknown, point) > 0 and not skipped.has(point)
}

pub spec fn is_half_as_good(point: [Int], unknown: [Region], skipped: [Point]) -> Bool {
  every other: Point {
    if is_candidate(other, unknown, skipped) {
      least_reach(unknown, other) <= 2 * least_reach(unknown, point)
    }
  }
}

// Whether one verdict or the other would settle half of what any candidate is sure to.
pub spec fn could_be_half_as_good(point: [Int], unknown: [Region], skipped: [Point]) -> Bool {
  every other: Point {
    if is_candidate(other, unknown, skipped) {
      least_reach(unknown, other) <= 2 * most_reach(unknown, point)
    }
  }
}
