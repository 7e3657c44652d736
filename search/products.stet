// Products of lists of numbers, for the claims that count settings. None of this is ever run.

pub spec fn product(factors: [Int]) -> Int {
  last = factors.last() else return 1
  product(factors[..factors.size - 1]) * last
}

// A product that's worked out a factor at a time never exceeds its final value.
pub proof fn prefixes_are_smaller(factors: [Int]) {
  require every factor in factors { factor >= 1 }
  claim every size in 0..=factors.size { 1 <= product(factors[..size]) <= product(factors) }
}
