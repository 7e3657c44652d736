// The points that the caller can't run.
import ./grid { Point }

// Adding or removing one of a million points only moves about a hundred others.
const bucket_bits = 12

// Each point's hash picks its bucket. Unlike a Set, this has only one form for the same points, so
// nothing can depend on when each one was skipped.
pub type Skips { buckets: List<List<Point>> }
  claim every at, bucket in @buckets {
    is_ascending(bucket) and every point in bucket { bucket_of(point) == at }
  }

  claim @buckets.is_empty() or not @buckets[@buckets.size - 1].is_empty()

pub fn Skips.new() -> Skips {
  claim result.points().is_empty()

  Skips { buckets: [] }
}

pub fn Skips.has(self, point: Point) -> Bool {
  claim result == @points().has(point)

  bucket = @buckets.get(bucket_of(point)) else return false
  bucket.get(place_in(bucket, point)) == point
}

pub fn Skips.add(edit self, point: Point) {
  claim every other: Point {
    @points().has(other) == (other == point or (old self).points().has(other))
  }

  if @has(point) { return }
  at = bucket_of(point)
  @buckets.grow_to(at + 1, [])
  @buckets[at].insert(place_in(@buckets[at], point), point)
}

pub fn Skips.remove(edit self, point: Point) {
  claim every other: Point {
    @points().has(other) == (other != point and (old self).points().has(other))
  }

  if not @has(point) { return }
  at = bucket_of(point)
  _ = @buckets[at].remove(place_in(@buckets[at], point))
  @buckets.truncate((@buckets.find_last_where(bucket => not bucket.is_empty()) else -1) + 1)
}

pub fn Skips.in_order(self) -> List<Point> {
  claim every point: Point { result.has(point) == @points().has(point) }
  claim is_ascending(result)

  var all = List<Point>()
  for at, bucket in @buckets {
    invariant every point: Point {
      all.has(point) == (@points().has(point) and bucket_of(point) < at)
    }

    invariant every i in 0..all.size {
      every j in 0..i { all[j] != all[i] }
    }

    all.extend(bucket)
  }

  all.sort()
  all
}

// This is Fibonacci hashing. The multiplier is 2^64 divided by the golden ratio, whose multiples
// have evenly spread top bits. So a run of neighboring points is shared evenly among the buckets.
fn bucket_of(point: Point) -> Size {
  var hash: u64 = 0
  for position in point { hash = (hash +% u64(position)) *% 0x9e37_79b9_7f4a_7c15 }
  Size(hash >> (64 - bucket_bits))
}

// Where the point is in the bucket, or would go.
//
// Release limit 3 (AGENTS.md): that the bucket is in order is a condition of the claim, and can't
// be a `proved require`.
fn place_in(bucket: [Point], point: Point) -> Size {
  claim result <= bucket.size
  claim if is_ascending(bucket) {
    every at in 0..bucket.size { (bucket[at] < point) == (at < result) }
  }

  bucket.partition_point(each => each < point)
}

pub spec fn Skips.points(self) -> [Point] {
  opaque

  claim every point: Point {
    result.has(point) == any bucket in @buckets { bucket.has(point) }
  }

  @buckets.flat_map(bucket => bucket)
}

spec fn is_ascending(points: [Point]) -> Bool {
  every i in 0..points.size {
    every j in 0..i { points[j] < points[i] }
  }
}

pub proof fn only_points_count(a: Skips, b: Skips) {
  require every point in a.points() { b.points().has(point) }
  require every point in b.points() { a.points().has(point) }
  claim identical(a, b)

  prove if not a.buckets.is_empty() { a.points().has(a.buckets[a.buckets.size - 1][0]) }
  prove if not b.buckets.is_empty() { b.points().has(b.buckets[b.buckets.size - 1][0]) }
  prove every at in 0..a.buckets.size { a.buckets[at] == b.buckets[at] } by {
    same_members_sorted(a.buckets[at], b.buckets[at], (x, y) => x < y)
  }
}
