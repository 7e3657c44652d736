// Pretend systems, with edges of several shapes.

pub type System =
  | additive
  | multiplied
  | bottleneck
  | spherical
  | nowhere_passes
  | everywhere_passes

// Those in which some settings pass and some fail.
pub const with_an_edge: List<System> = [:additive, :multiplied, :bottleneck, :spherical]

// The setting is one of `mapper_of(sizes)`. `limit` is from 0 to 1, and moves the edge from the
// lowest setting to the highest.
pub fn System.passes(self, setting: [Int], sizes: [Int], limit: F64) -> Bool {
  turned = List.filled_by(sizes.size, dial => F64(setting[dial]) / F64(sizes[dial]))
  count = F64(turned.size)
  var sum = 0.0, squares = 0.0, product = 1.0
  for x in turned {
    (sum, squares, product) = (sum + x, squares + x * x, product * x)
  }

  match self {
    :additive => sum / count <= limit
    :multiplied => product <= limit.pow(count)
    :bottleneck => turned.all(x => x <= limit)
    :spherical => squares / count <= limit * limit
    :nowhere_passes => false
    :everywhere_passes => true
  }
}
