// Products of lists of numbers, for the claims that count settings. None of this is ever run.

pub spec fn product(factors: [Int]) -> Int {
  last = factors.last() else return 1
  product(factors[..factors.size - 1]) * last
}

// A product that's worked out a factor at a time never exceeds its final value.
pub proof fn prefixes_are_smaller(factors: [Int]) {
  require every factor in factors { factor >= 1 }
  claim every size in 0..=factors.size { 1 <= product(factors[..size]) <= product(factors) }
}

pub proof fn grows_with_factors(a: [Int], b: [Int]) {
  require a.size == b.size, every at in 0..a.size { 0 <= a[at] <= b[at] }
  claim 0 <= product(a) <= product(b)

  if a.size == 0 { return }
  last = a.size - 1
  grows_with_factors(a[..last], b[..last])
}

pub proof fn is_one(factors: [Int]) {
  require every factor in factors { factor == 1 }
  claim product(factors) == 1
}

// If one factor is split in two, so is the product.
pub proof fn splits_at(at: Int, whole: [Int], a: [Int], b: [Int]) {
  require 0 <= at < whole.size, a.size == whole.size, b.size == whole.size
  require a[at] + b[at] == whole[at]
  require every i in 0..whole.size { i == at or (a[i] == whole[i] and b[i] == whole[i]) }
  claim product(a) + product(b) == product(whole)

  last = whole.size - 1
  if at < last { splits_at(at, whole[..last], a[..last], b[..last]) }
}
