import random
import ../tests/grids { all_points, blank, region_of }
import ./knowledge { Knowledge, Trial }

fn unknown_points(known: Knowledge) -> List<Point> {
  sizes = known.whole.spans.map(span => span.size())
  all_points(sizes).filter(point => known.verdict_at(point) is none)
}

fn counted_gain(point: Point, points: [Point]) -> Gain {
  Gain {
    if_passed: points.count(other => grid.is_at_or_below(other, point)),
    if_failed: points.count(other => grid.is_at_or_below(point, other)),
  }
}

fn Gain.worst(self) -> Int { min(@if_passed, @if_failed) }

test "nothing is proposed when nothing is unknown" { expect next_point([]) is none }

test "the first trial is in the middle" {
  expect next_point(blank([9, 5, 101]).unknown) == [4, 2, 50]
}

test "one dial takes no more trials than a binary search" {
  (size, most_trials) = each((1, 1), (2, 2), (3, 2), (7, 3), (8, 4), (63, 6))
  for first_failing in 0..=size {
    var known = blank([size])
    while next_point(known.unknown) is some(point) {
      known.record(Trial {
        point,
        verdict: if point[0] < first_failing { :passed } else { :failed },
      })
    }

    expect known.trials.size <= most_trials
  }
}

test "a trial may leave the centers, to settle more of several regions" {
  expect next_point([region_of([(0, 2)]), region_of([(3, 8)])]) == [4]
}

test "a trial may leave the regions' centers along any dial" {
  dial = each(0..12)
  whole = blank(List.filled(12, 3)).whole
  left = whole.with_span(dial, Span { low: 0, high: 2 })
  right = whole.with_span(dial, Span { low: 3, high: 8 })
  expect next_point([left, right]) == List.filled_by(12, at => if at == dial { 4 } else { 1 })
}

test "a large region is found among many small ones" {
  var unknown = List.filled_by(40, n => region_of([(n, n), (200 - n, 200 - n)]))
  unknown.insert(each(0, 20, 40), region_of([(50, 100), (0, 50)]))
  expect next_point(unknown) == [75, 25]
}

test "the largest regions are tried even if they hold a tiny share of the unknown points" {
  var unknown = List.filled_by(2000, n => region_of([(n, n), (4000 - n, 4000 - n)]))

  // The square is the larger, but a trial on the line is sure to settle more.
  unknown.insert(0, region_of([(2010, 2016), (100, 106)]))
  unknown.insert(0, region_of([(2020, 2020), (0, 40)]))
  expect next_point(unknown) == [2020, 20]
}

test "a smaller region is picked if a trial there would settle more" {
  cube = region_of([(0, 8), (0, 8), (1000, 1008)])
  line = region_of([(100, 100), (100, 100), (0, 400)])
  expect next_point([cube, line]) == [100, 100, 200]
}

type Tile = Int where 1 <= it <= 3
type TileCount = Int where 20 <= it <= 30
type SquareCount = Int where 0 <= it <= 60

// The squares lie on a diagonal, so a trial in one settles nothing of the others, or of the block.
test "a large block is found among small squares, however finely it's cut up" (
  tile: (Tile, Tile),
  tile_count: (TileCount, TileCount),
  square_count: SquareCount,
  seed: u16,
) {
  squares = List.filled_by(square_count, n => {
    region_of([(100 + 4 * n, 103 + 4 * n), (300 - 4 * n, 303 - 4 * n)])
  })

  var unknown = List<Region>(), coin = random.new(seed)
  for x in 0..tile_count.0 {
    for y in 0..tile_count.1 {
      (left, bottom) = (x * tile.0, 400 + y * tile.1)
      unknown.push(region_of([(left, left + tile.0 - 1), (bottom, bottom + tile.1 - 1)]))
    }
  }

  block_size = grid.total_size(unknown)
  cut = coin.below(unknown.size + 1)
  unknown = unknown[..cut] + squares + unknown[cut..]

  // The block's center is sure to settle about a quarter of it.
  expect next_point(unknown) is some(point) and sure_gain(point, unknown) >= block_size / 8
}

type Shape = List<Side> where 1 <= it.size <= 3
type Side = Int where 1 <= it <= 5

test "gains agree with a count of the points, and trials come close to the best" (
  shape: Shape,
  seed: u16,
) {
  var known = blank(shape.map(side => Int(side))), coin = random.new(seed)
  while next_point(known.unknown) is some(point) {
    points = unknown_points(known)
    expect points.has(point)
    gain = counted_gain(point, points)
    for dial in 0..shape.size {
      expect gain_along(sections_along(dial, point, known.unknown), point[dial]) == gain
    }

    expect points.all(other => 2 * gain.worst() >= counted_gain(other, points).worst())
    known.record(Trial { point, verdict: if coin.chance(0.5) { :passed } else { :failed } })
  }

  expect unknown_points(known).is_empty()
}

fn skipping(points: [Point]) -> Skips {
  var skips = Skips.new()
  for point in points { skips.add(point) }
  skips
}

test "a stand-in moves up to the skipped points, and stops beside them" {
  unknown = blank([1001]).unknown
  expect stand_in(unknown, skipping([[500]])) is some([499] | [501])
  expect stand_in(unknown, skipping([[499], [500], [501]])) is some([498] | [502])
}

test "a stand-in is found in a small region, when all the large ones are skipped" {
  var unknown = List.filled_by(100, n => region_of([(10 * n, 10 * n + 9), (200 - n, 200 - n)]))
  skips = skipping(List.filled_by(1000, x => [Position(x), Position(200 - x / 10)]))
  expect stand_in(unknown, skips) is none

  unknown.insert(each(0, 50, 100), region_of([(2000, 2000), (0, 0)]))
  unknown.push(region_of([(1500, 1504), (50, 50)]))
  expect stand_in(unknown, skips) == [1502, 50]
}

test "stand-ins come close to the best that's left, until every unknown point is skipped" (
  shape: Shape,
  seed: u16,
) {
  var known = blank(shape.map(side => Int(side))), coin = random.new(seed), skips = Skips.new()
  while stand_in(known.unknown, skips) is some(point) {
    points = unknown_points(known)
    left = points.filter(other => not skips.has(other))
    expect left.has(point)
    gain = counted_gain(point, points)
    expect left.all(other => 2 * gain.worst() >= counted_gain(other, points).worst())
    if coin.chance(0.8) {
      skips.add(point)
    } else {
      known.record(Trial { point, verdict: if coin.chance(0.5) { :passed } else { :failed } })
    }
  }

  expect unknown_points(known).all(point => skips.has(point))
}
