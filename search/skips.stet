// The points that the caller can't run.
import ./grid { Point }

// They're kept in order, so that nothing can depend on when each one was skipped.
pub type Skips { pub readonly points: List<Point> }
  claim every i in 0..@points.size {
    every j in 0..i { @points[j] < @points[i] }
  }

pub fn Skips.new() -> Skips { Skips { points: [] } }

pub fn Skips.has(self, point: Point) -> Bool {
  claim result == @points.has(point)

  @points.get(@place_of(point)) == point
}

pub fn Skips.add(edit self, point: Point) {
  claim every other: Point {
    @points.has(other) == (other == point or (old @points).has(other))
  }

  if not @has(point) { @points.insert(@place_of(point), point) }
}

pub fn Skips.remove(edit self, point: Point) {
  claim every other: Point {
    @points.has(other) == (other != point and (old @points).has(other))
  }

  if @has(point) { _ = @points.remove(@place_of(point)) }
}

// Where the point is in the list, or would go.
fn Skips.place_of(self, point: Point) -> Size {
  claim result <= @points.size
  claim every at in 0..@points.size { (@points[at] < point) == (at < result) }

  @points.partition_point(each => each < point)
}
