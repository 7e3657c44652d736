// Products of lists of numbers, for the claims that count settings. None of this is ever run.

pub spec fn product(factors: [Int]) -> Int {
  last = factors.last() else return 1
  product(factors[..factors.size - 1]) * last
}

// A product that's worked out a factor at a time never exceeds its final value.
pub proof fn prefixes_are_smaller(factors: [Int]) {
  require every factor in factors { factor >= 1 }
  claim every size in 0..=factors.size { 1 <= product(factors[..size]) <= product(factors) }
}

pub proof fn grows_with_factors(a: [Int], b: [Int]) {
  require a.size == b.size, every at in 0..a.size { 0 <= a[at] <= b[at] }
  claim 0 <= product(a) <= product(b)

  if a.size == 0 { return }
  last = a.size - 1
  grows_with_factors(a[..last], b[..last])
  product_grows(product(a[..last]), a[last], product(b[..last]), b[last])
}

pub proof fn is_one(factors: [Int]) {
  require every factor in factors { factor == 1 }
  claim product(factors) == 1
}
