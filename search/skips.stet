// The points that the caller can't run.
import ./grid { Point, Region, lies_in, times_covered, volume }

// They're kept in order, so that nothing can depend on when each one was skipped.
pub type Skips { pub readonly points: List<Point> }
  claim every i in 0..@points.size {
    every j in 0..i { @points[j] < @points[i] }
  }

pub fn Skips.new() -> Skips { Skips { points: [] } }

pub fn Skips.has(self, point: Point) -> Bool {
  claim result == @points.has(point)

  @points.get(@place_of(point)) == point
}

pub fn Skips.add(edit self, point: Point) {
  claim every other: Point {
    @points.has(other) == (other == point or (old @points).has(other))
  }

  if not @has(point) { @points.insert(@place_of(point), point) }
}

pub fn Skips.remove(edit self, point: Point) {
  claim every other: Point {
    @points.has(other) == (other != point and (old @points).has(other))
  }

  if @has(point) { _ = @points.remove(@place_of(point)) }
}

// A point of the region that isn't skipped. It's the center if that will do, and otherwise the
// center of a half, or else of a quarter, and so on, so that it's no further out than it has to be.
pub fn Skips.point_left_in(self, region: Region) -> Point? {
  claim if result is some(point) { lies_in(point, region) and not @points.has(point) }
  claim if result is none {
    every point: Point {
      if lies_in(point, region) { @points.has(point) }
    }
  }

  var parts: List<Region> = [region]
  while not parts.is_empty() {
    decreases parts.sum(part => 2 * volume(part) - 1)
    invariant every point: Point { times_covered(parts, point) <= Int(lies_in(point, region)) }
    invariant every point: Point {
      if lies_in(point, region) and times_covered(parts, point) == 0 { @points.has(point) }
    }

    var halves = List<Region>()
    for at, part in parts {
      invariant halves.sum(half => 2 * volume(half) - 1)
        <= parts[..at].sum(done => 2 * volume(done) - 1) - at
      invariant every point: Point {
        times_covered(halves, point) <= times_covered(parts[..at], point)
      }

      invariant every point: Point {
        @points.has(point) or times_covered(halves, point) == times_covered(parts[..at], point)
      }

      center = part.center()
      if not @has(center) { return center }

      if part.spans.find_max_by(span => span.size()) is some(widest)
          and part.spans[widest].size() > 1 {
        (lower, upper) = part.halves(widest)
        halves.push(lower)
        halves.push(upper)
      }
    }

    parts = halves
  }

  none
}

// Where the point is in the list, or would go.
fn Skips.place_of(self, point: Point) -> Size {
  claim result <= @points.size
  claim every at in 0..@points.size { (@points[at] < point) == (at < result) }

  @points.partition_point(each => each < point)
}
