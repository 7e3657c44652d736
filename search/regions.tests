import ../tests/grids { all_points, region_of }

fn rectangle(left: Int, right: Int, bottom: Int, top: Int) -> Region {
  region_of([(left, right), (bottom, top)])
}

test "pieces of regions that fit together are merged" {
  stairs = [rectangle(4, 5, 0, 9), rectangle(0, 1, 4, 9), rectangle(2, 3, 2, 9)]
  expect without(stairs, rectangle(0, 9, 0, 6)) == [rectangle(0, 5, 7, 9)]
}

test "pieces are merged along every dial, in whatever order they come" {
  (along, across) = (each(0..6), each(0..6))
  if along == across { return }

  // Two rows of two regions each, mixed up, with the hole taking the lowest level of a third dial.
  cut = [0, 1, 2].filter(dial => dial != along and dial != across)[0]
  whole = region_of(List.filled(6, (0, 9)))
  (first, second) = (Span { low: 0, high: 3 }, Span { low: 4, high: 9 })
  near = whole.with_span(across, Span { low: 0, high: 2 })
  far = whole.with_span(across, Span { low: 5, high: 9 })
  regions = [
    near.with_span(along, second),
    far.with_span(along, first),
    near.with_span(along, first),
    far.with_span(along, second),
  ]

  left = without(regions, whole.with_span(cut, Span { low: 0, high: 0 }))
  expect left.sorted_by(region => region.lowest())
    == [near, far].map(row => row.with_span(cut, Span { low: 1, high: 9 }))
}

test "pieces with a gap between them, or of different heights, stay apart" {
  hole = rectangle(0, 9, 0, 6)
  expect without([rectangle(0, 1, 0, 9), rectangle(3, 4, 0, 9)], hole).size == 2
  expect without([rectangle(0, 1, 0, 9), rectangle(2, 4, 0, 8)], hole).size == 2
}

test "a region that misses the hole stays in one piece" {
  expect without([rectangle(0, 3, 0, 1)], rectangle(1, 2, 2, 3)) == [rectangle(0, 3, 0, 1)]
}

type Small = Int where 0 <= it <= 3
type Ends = [(Small, Small); 3]

fn drawn(ends: Ends) -> Region { region_of(ends.map(((a, b)) => (Int(a), Int(b)))) }

test "each point outside the holes is in one piece" (start: Ends, holes: List<Ends>) {
  var pieces: List<Region> = [drawn(start)]
  for hole in holes { pieces = without(pieces, drawn(hole)) }

  for point in all_points([4, 4, 4]) {
    is_left = drawn(start).has(point) and not holes.any(hole => drawn(hole).has(point))
    expect pieces.count(piece => piece.has(point)) == Int(is_left)
  }
}
