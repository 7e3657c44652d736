// The points that the caller can't run.
import ./grid { Point, Region, lies_in, times_covered, volume }

// Adding or removing one of a million points only moves about a hundred others.
const bucket_bits = 12

// This only trades the time to find a point that's left against how central it is.
const parts_before_corners = 64

// Each point's hash picks its bucket. Unlike a Set, this has only one form for the same points, so
// nothing can depend on when each one was skipped.
pub type Skips { buckets: List<List<Point>> }
  claim every at, bucket in @buckets {
    is_ascending(bucket) and every point in bucket { bucket_of(point) == at }
  }

  claim @buckets.is_empty() or not @buckets[@buckets.size - 1].is_empty()

pub fn Skips.new() -> Skips {
  claim result.points().is_empty()

  Skips { buckets: [] }
}

pub fn Skips.has(self, point: Point) -> Bool {
  claim result == @points().has(point)

  bucket = @buckets.get(bucket_of(point)) else return false
  bucket.get(place_in(bucket, point)) == point
}

pub fn Skips.add(edit self, point: Point) {
  claim every other: Point {
    @points().has(other) == (other == point or (old self).points().has(other))
  }

  if @has(point) { return }
  at = bucket_of(point)
  @buckets.grow_to(at + 1, [])
  @buckets[at].insert(place_in(@buckets[at], point), point)
}

pub fn Skips.remove(edit self, point: Point) {
  claim every other: Point {
    @points().has(other) == (other != point and (old self).points().has(other))
  }

  if not @has(point) { return }
  at = bucket_of(point)
  _ = @buckets[at].remove(place_in(@buckets[at], point))
  @buckets.truncate((@buckets.find_last_where(bucket => not bucket.is_empty()) else -1) + 1)
}

pub fn Skips.in_order(self) -> List<Point> {
  claim every point: Point { result.has(point) == @points().has(point) }
  claim is_ascending(result)

  var all = List<Point>()
  for at, bucket in @buckets {
    invariant every point: Point {
      all.has(point) == (@points().has(point) and bucket_of(point) < at)
    }

    invariant every i in 0..all.size {
      every j in 0..i { all[j] != all[i] }
    }

    all.extend(bucket)
  }

  all.sort()
  all
}

// A point of the region that isn't skipped. It's the center if that will do, and otherwise the
// center of a half, or else of a quarter, and so on, so that it stays near the middle.
pub fn Skips.point_left_in(self, region: Region) -> Point? {
  claim if result is some(point) { lies_in(point, region) and not @points().has(point) }
  claim if result is none {
    every point: Point {
      if lies_in(point, region) { @points().has(point) }
    }
  }

  var parts: List<Region> = [region]
  while not parts.is_empty() {
    decreases parts.sum(part => 2 * volume(part) - 1)
    invariant every point: Point { times_covered(parts, point) <= Int(lies_in(point, region)) }
    invariant every point: Point {
      if lies_in(point, region) and times_covered(parts, point) == 0 { @points().has(point) }
    }

    var halves = List<Region>()
    for at, part in parts {
      invariant halves.sum(half => 2 * volume(half) - 1)
        <= parts[..at].sum(done => 2 * volume(done) - 1) - at
      invariant every point: Point {
        times_covered(halves, point) <= times_covered(parts[..at], point)
      }

      invariant every point: Point {
        @points().has(point) or times_covered(halves, point) == times_covered(parts[..at], point)
      }

      center = part.center()
      if not @has(center) { return center }

      if part.spans.find_max_by(span => span.size()) is some(widest)
          and part.spans[widest].size() > 1 {
        // Skipping each proposal in turn leaves the region's rim until last, and only the smallest
        // parts have their centers there.
        if parts.size > parts_before_corners {
          if not @has(part.lowest()) { return part.lowest() }
          if not @has(part.highest()) { return part.highest() }
        }

        (lower, upper) = part.halves(widest)
        halves.push(lower)
        halves.push(upper)
      }
    }

    parts = halves
  }

  none
}

// This is Fibonacci hashing. The multiplier is 2^64 divided by the golden ratio, whose multiples
// have evenly spread top bits. So a run of neighboring points is shared evenly among the buckets.
fn bucket_of(point: Point) -> Size {
  var hash: u64 = 0
  for position in point { hash = (hash +% u64(position)) *% 0x9e37_79b9_7f4a_7c15 }
  Size(hash >> (64 - bucket_bits))
}

// Where the point is in the bucket, or would go.
fn place_in(bucket: [Point], point: Point) -> Size {
  claim result <= bucket.size
  claim if is_ascending(bucket) {
    every at in 0..bucket.size { (bucket[at] < point) == (at < result) }
  }

  bucket.partition_point(each => each < point)
}

pub spec fn Skips.points(self) -> [Point] {
  opaque

  claim every point: Point {
    result.has(point) == any bucket in @buckets { bucket.has(point) }
  }

  @buckets.flat_map(bucket => bucket)
}

spec fn is_ascending(points: [Point]) -> Bool {
  every i in 0..points.size {
    every j in 0..i { points[j] < points[i] }
  }
}

pub proof fn only_points_count(a: Skips, b: Skips) {
  require every point in a.points() { b.points().has(point) }
  require every point in b.points() { a.points().has(point) }
  claim identical(a, b)

  prove if not a.buckets.is_empty() { a.points().has(a.buckets[a.buckets.size - 1][0]) }
  prove if not b.buckets.is_empty() { b.points().has(b.buckets[b.buckets.size - 1][0]) }
  prove every at in 0..a.buckets.size { a.buckets[at] == b.buckets[at] } by {
    same_members_sorted(a.buckets[at], b.buckets[at], (x, y) => x < y)
  }
}
