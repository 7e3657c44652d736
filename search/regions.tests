fn rectangle(left: Size, right: Size, bottom: Size, top: Size) -> Region {
  Region { spans: [Span { low: left, high: right }, Span { low: bottom, high: top }] }
}

test "pieces that fit together are merged" {
  stairs = [rectangle(4, 5, 0, 9), rectangle(0, 1, 4, 9), rectangle(2, 3, 2, 9)]
  expect without(stairs, rectangle(0, 9, 0, 6)) == [rectangle(0, 5, 7, 9)]
}

test "pieces with a gap between them, or of different heights, stay apart" {
  hole = rectangle(0, 9, 0, 6)
  expect without([rectangle(0, 1, 0, 9), rectangle(3, 4, 0, 9)], hole).size == 2
  expect without([rectangle(0, 1, 0, 9), rectangle(2, 4, 0, 8)], hole).size == 2
}

test "a region that misses the hole stays in one piece" {
  expect without([rectangle(0, 3, 0, 1)], rectangle(1, 2, 2, 3)) == [rectangle(0, 3, 0, 1)]
}

type Small = Int where 0 <= it <= 3
type Ends = [(Small, Small); 3]

fn region_of(ends: Ends) -> Region {
  Region { spans: ends.map(((a, b)) => Span { low: min(a, b), high: max(a, b) }) }
}

test "each point outside the holes is in one piece" (start: Ends, holes: List<Ends>) {
  var pieces: List<Region> = [region_of(start)]
  for hole in holes { pieces = without(pieces, region_of(hole)) }

  for n in 0..64 {
    point: grid.Point = [n / 16, n / 4 % 4, n % 4]
    is_left = region_of(start).has(point) and not holes.any(hole => region_of(hole).has(point))
    expect pieces.count(piece => piece.has(point)) == Int(is_left)
  }
}
