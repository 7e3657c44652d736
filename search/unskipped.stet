// Finds a point of a region that isn't skipped, without listing the region's points.
import ./grid { Point, Region, lies_in, times_covered, volume }
import ./skips { Skips }

// This only trades the time to find a point that's left against how central it is.
const parts_before_corners = 64

// Tries the region's center, then those of its halves, then of its quarters, and so on, so that the
// point is near the middle if it can be. Once there are many parts, it tries their corners too.
pub fn point_left_in(region: Region, skips: Skips) -> Point? {
  claim if result is some(point) { lies_in(point, region) and not skips.points().has(point) }
  claim if result is none {
    every point: Point {
      if lies_in(point, region) { skips.points().has(point) }
    }
  }

  var parts: List<Region> = [region]
  while not parts.is_empty() {
    decreases parts.sum(part => 2 * volume(part) - 1)
    invariant every point: Point { times_covered(parts, point) <= Int(lies_in(point, region)) }
    invariant every point: Point {
      if lies_in(point, region) and times_covered(parts, point) == 0 { skips.points().has(point) }
    }

    with_corners = parts.size > parts_before_corners
    for part in parts {
      if center_or_corner(part, with_corners, skips) is some(point) { return point }
    }

    parts = halved(parts)
  }

  none
}

// Corners are worth trying because skipping each proposal in turn leaves a region's rim until last,
// and only the smallest parts have their centers there.
fn center_or_corner(part: Region, with_corners: Bool, skips: Skips) -> Point? {
  claim if result is some(point) { lies_in(point, part) and not skips.points().has(point) }
  claim if result is none { is_skipped_if_single(part, skips) }

  center = part.center()
  if not skips.has(center) { return center }
  if not with_corners or is_single(part) { return none }
  if not skips.has(part.lowest()) { return part.lowest() }
  if not skips.has(part.highest()) { return part.highest() }
  none
}

// Cuts each part in two across its widest dial, and drops those that are a single point.
fn halved(parts: [Region]) -> List<Region> {
  claim result.sum(half => 2 * volume(half) - 1)
    <= parts.sum(part => 2 * volume(part) - 1) - parts.size
  claim every point: Point { times_covered(result, point) <= times_covered(parts, point) }
  claim every point: Point {
    times_covered(result, point) == times_covered(parts, point)
      or any part in parts { is_single(part) and lies_in(point, part) }
  }

  var halves = List<Region>()
  for at, part in parts {
    invariant halves.sum(half => 2 * volume(half) - 1)
      <= parts[..at].sum(done => 2 * volume(done) - 1) - at
    invariant every point: Point {
      times_covered(halves, point) <= times_covered(parts[..at], point)
    }

    invariant every point: Point {
      times_covered(halves, point) == times_covered(parts[..at], point)
        or any done in parts[..at] { is_single(done) and lies_in(point, done) }
    }

    widest = part.spans.find_max_by(span => span.size()) else continue
    if part.spans[widest].size() == 1 { continue }
    (lower, upper) = part.halves(widest)
    halves.push(lower)
    halves.push(upper)
  }

  halves
}

fn is_single(part: Region) -> Bool { part.spans.all(span => span.low == span.high) }

// Whether `halved` can drop this part without losing a point that's left.
spec fn is_skipped_if_single(part: Region, skips: Skips) -> Bool {
  every point: Point {
    if is_single(part) and lies_in(point, part) { skips.points().has(point) }
  }
}
