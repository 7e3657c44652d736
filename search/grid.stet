// The geometry of the search. Here a level is its position on its dial, counting from 0.
import ./products { product }

pub type Position = Size

// A setting, as one position for each dial.
pub type Point = List<Position>

// The positions from low to high on one dial, including both.
pub data Span { low: Position, high: Position } where low <= high

// All the points that lie within one span on each dial. It's never empty.
pub data Region { spans: List<Span> }

pub fn is_at_or_below(lower: [Position], upper: [Position]) -> Bool {
  claim result == is_no_higher(lower, upper)

  lower.size == upper.size and every dial in 0..lower.size { lower[dial] <= upper[dial] }
}

pub fn Span.size(self) -> Int { @high - @low + 1 }

pub fn Span.has(self, position: Int) -> Bool { @low <= position <= @high }

pub fn Span.meets(self, other: Span) -> Bool { @low <= other.high and other.low <= @high }

// Whether the spans meet, or one begins just after the other ends.
pub fn Span.touches(self, other: Span) -> Bool { @low <= other.high + 1 and other.low <= @high + 1 }

// The smallest span that covers both.
pub fn Span.joined(self, other: Span) -> Span {
  Span { low: min(@low, other.low), high: max(@high, other.high) }
}

// How many of the span's positions are at or below this one.
pub fn Span.count_up_to(self, position: Position) -> Int { max(min(position, @high) - @low + 1, 0) }

// How many of the span's positions are at or above this one.
pub fn Span.count_from(self, position: Position) -> Int { max(@high - max(position, @low) + 1, 0) }

pub fn Region.has(self, point: [Position]) -> Bool {
  claim result == lies_in(point, self)

  point.size == @spans.size and every dial in 0..point.size { @spans[dial].has(point[dial]) }
}

// The number of points.
pub fn Region.size(self) -> Int {
  proved require is_countable(self)
  claim result == volume(self)

  var size = 1
  for dial, span in @spans {
    invariant size == product(widths(self)[..dial])

    proof count_still_fits(self, dial, size, span.size())

    size *= span.size()
  }

  size
}

// The number of points in some regions that don't overlap.
pub fn total_size(regions: [Region]) -> Int {
  proved require total_volume(regions) <= Int.max_value()
  claim result == total_volume(regions)

  regions.sum(region => region.size())
}

// How many of the region's points are at or below this one.
pub fn Region.count_up_to(self, point: [Position]) -> Int {
  proved require point.size == @spans.size and is_countable(self)
  claim result == volume_on(:below, point, self) and 0 <= result <= volume(self)

  var count = 1
  for dial, span in @spans {
    invariant count == product(widths_on(:below, point, self)[..dial])
    invariant 0 <= count <= product(widths(self)[..dial])

    proof count_still_fits(self, dial, count, span.count_up_to(point[dial]))

    count *= span.count_up_to(point[dial])
  }

  prove widths_on(:below, point, self)[..@spans.size] == widths_on(:below, point, self)
  count
}

// How many of the region's points are at or above this one.
pub fn Region.count_from(self, point: [Position]) -> Int {
  proved require point.size == @spans.size and is_countable(self)
  claim result == volume_on(:above, point, self) and 0 <= result <= volume(self)

  var count = 1
  for dial, span in @spans {
    invariant count == product(widths_on(:above, point, self)[..dial])
    invariant 0 <= count <= product(widths(self)[..dial])

    proof count_still_fits(self, dial, count, span.count_from(point[dial]))

    count *= span.count_from(point[dial])
  }

  prove widths_on(:above, point, self)[..@spans.size] == widths_on(:above, point, self)
  count
}

pub fn Region.lowest(self) -> Point { @spans.map(span => span.low) }

pub fn Region.highest(self) -> Point { @spans.map(span => span.high) }

// A point in the middle. Spans with two middle positions take turns to round down and up, or on
// dials with only two levels this would be the lowest corner.
pub fn Region.center(self) -> Point {
  claim lies_in(result, self)

  var point = Point(), rounds_up = false
  for span in @spans {
    point.push((span.low + span.high + Int(rounds_up)) / 2)
    if span.size() % 2 == 0 { rounds_up = not rounds_up }
  }

  point
}

// Whether the two regions have a point in common.
pub fn Region.meets(self, other: Region) -> Bool {
  require other.spans.size == @spans.size

  every dial in 0..@spans.size { @spans[dial].meets(other.spans[dial]) }
}

// Whether the two regions meet, or have no gap between them on any dial.
pub fn Region.touches(self, other: Region) -> Bool {
  require other.spans.size == @spans.size

  every dial in 0..@spans.size { @spans[dial].touches(other.spans[dial]) }
}

// Adds to `pieces` the part of this region that's outside a hole that it meets, as regions that
// don't overlap.
pub fn Region.add_outside(take self, hole: Region, edit pieces: List<Region>) {
  require hole.spans.size == @spans.size, @meets(hole)
  claim if all_have_dials(old pieces, hole.spans.size) { all_have_dials(pieces, hole.spans.size) }
  claim every point: Point {
    times_covered(pieces, point)
      == times_covered(old pieces, point)
        + Int(lies_in(point, old self) and not lies_in(point, hole))
  }

  // What sticks out of the hole is sliced off a dial at a time, until the rest is inside it.
  var rest = self
  for dial, limit in hole.spans {
    invariant rest.spans.size == hole.spans.size

    // After the last dial the rest is all inside the hole, which is why it can be dropped.
    invariant every d in 0..dial {
      hole.spans[d].low <= rest.spans[d].low and rest.spans[d].high <= hole.spans[d].high
    }

    invariant every point: Point {
      times_covered(pieces, point) + Int(lies_in(point, rest) and not lies_in(point, hole))
        == times_covered(old pieces, point)
          + Int(lies_in(point, old self) and not lies_in(point, hole))
    }

    span = rest.spans[dial]
    if span.low < limit.low {
      pieces.push(rest.with_span(dial, Span { low: span.low, high: limit.low - 1 }))
    }

    if limit.high < span.high {
      pieces.push(rest.with_span(dial, Span { low: limit.high + 1, high: span.high }))
    }

    inside = Span { low: max(span.low, limit.low), high: min(span.high, limit.high) }
    rest = rest.with_span(dial, inside)
  }
}

// Cuts the region in two, across a dial on which it has more than one position.
pub fn Region.halves(self, dial: Size) -> (Region, Region) {
  require dial < @spans.size, @spans[dial].low < @spans[dial].high
  claim volume(result.0) + volume(result.1) == volume(self)
  claim every point: Point {
    Int(lies_in(point, result.0)) + Int(lies_in(point, result.1)) == Int(lies_in(point, self))
  }

  Span { low, high } = @spans[dial]
  middle = (low + high) / 2
  lower = @with_span(dial, Span { low, high: middle })
  upper = @with_span(dial, Span { low: middle + 1, high })
  proof products.splits_at(dial, widths(self), widths(lower), widths(upper))
  (lower, upper)
}

// This region with one of its spans replaced.
pub fn Region.with_span(self, dial: Size, span: Span) -> Region {
  require dial < @spans.size
  claim result.spans == @spans.with_item_at(dial, span)
  claim every point: Point {
    lies_in(point, result) == (lies_in_apart_from(dial, point, self) and span.has(point[dial]))
  }

  var spans = copy @spans
  spans[dial] = span
  Region { spans }
}

// The claims of the whole search are written in these terms.

pub spec fn is_no_higher(a: [Int], b: [Int]) -> Bool {
  a.size == b.size and every dial in 0..a.size { a[dial] <= b[dial] }
}

pub spec fn lies_in(point: [Int], region: Region) -> Bool {
  point.size == region.spans.size and every dial in 0..point.size {
    region.spans[dial].low <= point[dial] <= region.spans[dial].high
  }
}

pub spec fn lies_in_apart_from(dial: Int, point: [Int], region: Region) -> Bool {
  point.size == region.spans.size and every other in 0..point.size {
    other == dial or region.spans[other].low <= point[other] <= region.spans[other].high
  }
}

pub spec fn widths(region: Region) -> [Int] { region.spans.map(span => span.high - span.low + 1) }

pub spec fn volume(region: Region) -> Int {
  claim result >= 1

  proof products.prefixes_are_smaller(widths(region))

  product(widths(region))
}

pub spec fn is_countable(region: Region) -> Bool { volume(region) <= Int.max_value() }

pub spec fn total_volume(regions: [Region]) -> Int { regions.sum(region => volume(region)) }

pub type Side = below | above

// Whether a point is at or below `from`, or at or above it.
pub spec fn is_on(side: Side, from: [Int], point: [Int]) -> Bool {
  if side is :below { is_no_higher(point, from) } else { is_no_higher(from, point) }
}

pub spec fn widths_on(side: Side, from: [Int], region: Region) -> [Int] {
  range_list(0, min(from.size, region.spans.size)).map(dial => {
    span = region.spans[dial]
    low = if side is :above { max(span.low, from[dial]) } else { span.low }
    high = if side is :below { min(span.high, from[dial]) } else { span.high }
    max(high - low + 1, 0)
  })
}

// How many of a region's points are on this side of `from`.
pub spec fn volume_on(side: Side, from: [Int], region: Region) -> Int {
  product(widths_on(side, from, region))
}

// The same, for several regions.
pub spec fn reach(regions: [Region], side: Side, from: [Int]) -> Int {
  regions.sum(region => volume_on(side, from, region))
}

pub spec fn times_covered(regions: [Region], point: [Int]) -> Int {
  regions.count(region => lies_in(point, region))
}

pub spec fn all_have_dials(regions: [Region], count: Int) -> Bool {
  every region in regions { region.spans.size == count }
}

// Some of a region's points are counted a dial at a time. The count never exceeds the region's
// size.
pub proof fn count_still_fits(region: Region, dial: Int, count: Int, factor: Int) {
  require 0 <= dial < region.spans.size
  require 0 <= count <= product(widths(region)[..dial]), 0 <= factor <= widths(region)[dial]
  claim 0 <= count * factor <= product(widths(region)[..dial + 1]) <= volume(region)

  products.prefixes_are_smaller(widths(region))
}
