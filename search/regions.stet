// A set of points that's kept as a list of regions that don't overlap.
import ./grid { Region, Span }

// Removes the points that are in `hole`.
pub fn without(take regions: List<Region>, hole: Region) -> List<Region> {
  var untouched = List<Region>(), pieces = List<Region>()
  for region in take regions {
    if region.meets(hole) { region.add_outside(hole, edit pieces) } else { untouched.push(region) }
  }

  // One cut often leaves pieces of neighboring regions that fit together. Merging them keeps the
  // list several times shorter, which makes choosing faster and the report easier to read.
  for dial in reverse 0..hole.spans.size { pieces = merged_along(dial, pieces) }
  untouched.append(pieces)
  untouched
}

fn merged_along(dial: Size, take regions: List<Region>) -> List<Region> {
  regions.sort_with((a, b) => lines_up_before(a, b, dial))
  var merged = List<Region>()
  for region in take regions {
    if merged.last() is some(last) and runs_into(last, region, dial) {
      span = last.spans[dial].joined(region.spans[dial])
      merged[merged.size - 1].spans[dial] = span
    } else {
      merged.push(region)
    }
  }

  merged
}

// Whether the two differ only on this dial, where `next` begins just after `first` ends.
fn runs_into(first: Region, next: Region, dial: Size) -> Bool {
  first.spans[dial].high + 1 == next.spans[dial].low and every other in 0..first.spans.size {
    other == dial or first.spans[other] == next.spans[other]
  }
}

// An order that puts regions next to each other if they differ only on this dial.
fn lines_up_before(a: Region, b: Region, dial: Size) -> Bool {
  for other, span in a.spans {
    if other != dial and span != b.spans[other] { return ends(span) < ends(b.spans[other]) }
  }

  a.spans[dial].low < b.spans[dial].low
}

fn ends(span: Span) -> (Int, Int) { (span.low, span.high) }
