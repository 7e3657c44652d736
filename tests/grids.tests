// Regions and knowledge for the tests that work in positions, which count from 0.
import ../search/grid { Point, Position, Region, Span }
import ../search/knowledge { Knowledge }
import ./searches { all_settings }

// Each dial's two ends can be given either way around.
pub fn region_of(ends: [(Int, Int)]) -> Region {
  Region { spans: ends.map(((a, b)) => Span { low: min(a, b), high: max(a, b) }) }
}

// What's known of dials with these many levels before any trial.
pub fn blank(sizes: [Int]) -> Knowledge {
  Knowledge.new(region_of(sizes.map(size => (0, size - 1))))
}

// The point for a setting of `mapper_of`, whose levels count from 1.
pub fn point_of(setting: [Int]) -> Point { setting.map(level => Position(level - 1)) }

pub fn all_points(sizes: [Int]) -> List<Point> {
  all_settings(sizes).map(setting => point_of(setting))
}
