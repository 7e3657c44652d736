// A set of points that's kept as a list of regions that don't overlap.
import ./grid { Point, Region, Span, all_have_dials, lies_in, times_covered }

// Removes the points that are in `hole`.
pub fn without(take regions: List<Region>, hole: Region) -> List<Region> {
  proved require all_have_dials(regions, hole.spans.size)
  claim all_have_dials(result, hole.spans.size)
  claim every point: Point {
    times_covered(result, point)
      == if lies_in(point, hole) { 0 } else { times_covered(old regions, point) }
  }

  var untouched = List<Region>(), pieces = List<Region>()
  for at, region in take regions {
    invariant every point: Point {
      times_covered(untouched, point) + times_covered(pieces, point)
        == if lies_in(point, hole) { 0 } else { times_covered((old regions)[..at], point) }
    }

    if region.meets(hole) {
      region.add_outside(hole, edit pieces)
    } else if region.touches(hole) {
      pieces.push(region)  // It isn't cut, but a new piece may fit onto it.
    } else {
      untouched.push(region)
    }
  }

  // One cut often leaves pieces of neighboring regions that fit together. Merging them keeps the
  // list several times shorter, which makes choosing faster and the report easier to read.
  for dial in reverse 0..hole.spans.size {
    invariant all_have_dials(pieces, hole.spans.size)

    pieces = merged_along(dial, pieces)
  }

  untouched.append(pieces)
  untouched
}

fn merged_along(dial: Size, take regions: List<Region>) -> List<Region> {
  proved require every region in regions { dial < region.spans.size }
  proved require every a in regions { all_have_dials(regions, a.spans.size) }
  claim every count: Size {
    if all_have_dials(old regions, count) { all_have_dials(result, count) }
  }

  claim every point: Point {
    times_covered(result, point) == times_covered(old regions, point)
  }

  regions.sort_with((a, b) => lines_up_before(a, b, dial))
  spec sorted = regions
  var merged = List<Region>()
  prove every a in sorted { dial < a.spans.size and all_have_dials(sorted, a.spans.size) }
  for at, region in take regions {
    invariant every point: Point {
      times_covered(merged, point) == times_covered(sorted[..at], point)
    }

    if merged.last() is some(last) and join(last, region, dial) is some(both) {
      merged[merged.size - 1] = both
    } else {
      merged.push(region)
    }
  }

  merged
}

// Makes one region of two that differ only on this dial, if `next` begins just after `first` ends.
fn join(first: Region, next: Region, dial: Size) -> Region? {
  proved require dial < first.spans.size and next.spans.size == first.spans.size
  claim if result is some(both) { both.spans.size == first.spans.size }
  claim if result is some(both) {
    every point: Point {
      Int(lies_in(point, both)) == Int(lies_in(point, first)) + Int(lies_in(point, next))
    }
  }

  if first.spans[dial].high + 1 != next.spans[dial].low { return none }
  if first.with_span(dial, next.spans[dial]) != next { return none }
  first.with_span(dial, first.spans[dial].joined(next.spans[dial]))
}

// An order that puts regions next to each other if they differ only on this dial. It's defined
// for any two regions, since a proof can't tell which ones a sort will compare.
fn lines_up_before(a: Region, b: Region, dial: Size) -> Bool {
  if a.spans.size != b.spans.size { return a.spans.size < b.spans.size }

  for other, span in a.spans {
    if other != dial and span != b.spans[other] { return ends(span) < ends(b.spans[other]) }
  }

  dial < a.spans.size and a.spans[dial].low < b.spans[dial].low
}

fn ends(span: Span) -> (Int, Int) { (span.low, span.high) }
