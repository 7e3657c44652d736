// Shows that the sizes of regions, which are products, agree with a count of their points one by
// one. None of this is ever run.
import ./grid {
  Point, Region, Side, Span, is_no_higher, is_on, lies_in, times_covered, volume, volume_on,
}
import ./products { product }

// Every point of a grid, once each.
pub spec fn points_in(spans: [Span]) -> [[Int]] {
  last = spans.last() else return [[]]
  points_in(spans[..spans.size - 1]).flat_map(start => row(start, last))
}

spec fn row(start: [Int], span: Span) -> [[Int]] {
  range_list(span.low, span.high + 1).map(position => start + [position])
}

pub spec fn is_between(low: [Int], point: [Int], high: [Int]) -> Bool {
  is_no_higher(low, point) and is_no_higher(point, high)
}

// How many of a span's positions are from `low` to `high`.
spec fn width_between(span: Span, low: Int, high: Int) -> Int {
  max(min(high, span.high) - max(low, span.low) + 1, 0)
}

// The points between two corners can be counted a dial at a time.
proof fn count_between(spans: [Span], low: [Int], high: [Int], widths: [Int]) {
  require low.size == spans.size, high.size == spans.size, widths.size == spans.size
  require every dial in 0..spans.size {
    widths[dial] == width_between(spans[dial], low[dial], high[dial])
  }

  claim points_in(spans).count(point => is_between(low, point, high)) == product(widths)

  if spans.size == 0 { return }
  last = spans.size - 1
  count_between(spans[..last], low[..last], high[..last], widths[..last])
  count_rows(points_in(spans[..last]), spans[last], low, high)
}

proof fn count_rows(starts: [[Int]], span: Span, low: [Int], high: [Int]) {
  require low.size > 0, high.size == low.size

  spec last = low.size - 1
  claim starts.flat_map(start => row(start, span)).count(point => is_between(low, point, high))
    == starts.count(start => is_between(low[..last], start, high[..last]))
      * width_between(span, low[last], high[last])

  final = starts.last() else return
  count_rows(starts[..starts.size - 1], span, low, high)
  count_row(final, span, low, high)
}

proof fn count_row(start: [Int], span: Span, low: [Int], high: [Int]) {
  require low.size > 0, high.size == low.size

  spec last = low.size - 1
  claim row(start, span).count(point => is_between(low, point, high))
    == if is_between(low[..last], start, high[..last]) {
      width_between(span, low[last], high[last])
    } else {
      0
    }

  prove every position in span.low..span.high + 1 {
    is_between(low, start + [position], high)
      == (is_between(low[..last], start, high[..last]) and low[last] <= position <= high[last])
  }

  count_positions(span.low, span.high + 1, low[last], high[last])
}

proof fn count_positions(from: Int, to: Int, low: Int, high: Int) {
  claim range_list(from, to).count(position => low <= position <= high)
    == max(min(high + 1, to) - max(low, from), 0)
}

// Every listed point is in the grid.
pub proof fn points_are_inside(spans: [Span]) {
  claim every point in points_in(spans) { is_in_spans(point, spans) }

  if spans.size == 0 { return }
  last = spans.size - 1
  points_are_inside(spans[..last])
}

spec fn is_in_spans(point: [Int], spans: [Span]) -> Bool {
  point.size == spans.size
    and every dial in 0..spans.size { spans[dial].low <= point[dial] <= spans[dial].high }
}

// The list has each point of the grid just once, so counting in it is counting points.
pub proof fn points_are_listed_once(whole: Region, point: Point) {
  require lies_in(point, whole)
  claim points_in(whole.spans).count(each => each == point) == 1

  ones = point.map(_ => 1)
  count_between(whole.spans, point, point, ones)
  products.is_one(ones)
}

// A region's size is the number of the grid's points that lie in it.
pub proof fn volume_is_count(whole: Region, region: Region) {
  require is_within(region, whole)
  claim volume(region) == points_in(whole.spans).count(point => lies_in(point, region))

  (low, high) = (region.spans.map(span => span.low), region.spans.map(span => span.high))
  count_between(whole.spans, low, high, grid.widths(region))
  count_same(
    points_in(whole.spans),
    point => lies_in(point, region),
    point => is_between(low, point, high),
  )
}

pub proof fn volumes_are_count(whole: Region, regions: [Region]) {
  require every region in regions { is_within(region, whole) }
  claim regions.sum(region => volume(region))
    == points_in(whole.spans).sum(point => times_covered(regions, point))

  points = points_in(whole.spans)
  prove every region in regions {
    volume(region) == points.sum(point => Int(lies_in(point, region)))
  } by {
    volume_is_count(whole, region)
  }

  sum_by_rows_or_columns(
    regions,
    points,
    (region, point) => Int(lies_in(point, region)),
    region => volume(region),
    point => times_covered(regions, point),
  )
}

pub spec fn is_within(region: Region, whole: Region) -> Bool {
  region.spans.size == whole.spans.size and every dial in 0..whole.spans.size {
    whole.spans[dial].low <= region.spans[dial].low
      and region.spans[dial].high <= whole.spans[dial].high
  }
}

// A region's corners are points of it, so it's within any grid that has all its points.
pub proof fn regions_are_within(whole: Region, regions: [Region]) {
  require every point: Point {
    if times_covered(regions, point) > 0 { lies_in(point, whole) }
  }

  claim every region in regions { is_within(region, whole) }

  prove every region in regions { is_within(region, whole) } by {
    prove lies_in(region.lowest(), region) and lies_in(region.highest(), region)
  }
}

// Like `volumes_are_count`, but for only the points on one side of a given one.
pub proof fn reach_is_count(whole: Region, regions: [Region], side: Side, from: Point) {
  require from.size == whole.spans.size, every region in regions { is_within(region, whole) }
  claim grid.reach(regions, side, from) == points_in(whole.spans).sum(point => {
    if is_on(side, from, point) { times_covered(regions, point) } else { 0 }
  })

  points = points_in(whole.spans)
  prove every region in regions {
    volume_on(side, from, region)
      == points.sum(point => Int(is_on(side, from, point) and lies_in(point, region)))
  } by {
    side_is_count(whole, region, side, from)
  }

  sum_by_rows_or_columns(
    regions,
    points,
    (region, point) => Int(is_on(side, from, point) and lies_in(point, region)),
    region => volume_on(side, from, region),
    point => if is_on(side, from, point) { times_covered(regions, point) } else { 0 },
  )
}

proof fn side_is_count(whole: Region, region: Region, side: Side, from: Point) {
  require from.size == whole.spans.size, is_within(region, whole)
  claim volume_on(side, from, region)
    == points_in(whole.spans).count(point => is_on(side, from, point) and lies_in(point, region))

  (spans, dials) = (region.spans, range_list(0, from.size))
  low = dials.map(d => if side is :above { max(spans[d].low, from[d]) } else { spans[d].low })
  high = dials.map(d => if side is :below { min(spans[d].high, from[d]) } else { spans[d].high })
  count_between(whole.spans, low, high, grid.widths_on(side, from, region))
  count_same(
    points_in(whole.spans),
    point => is_on(side, from, point) and lies_in(point, region),
    point => is_between(low, point, high),
  )
}
