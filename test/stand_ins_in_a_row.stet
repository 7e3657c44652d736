// On 3 dials of 100,000 levels, 200 proposals are skipped in a row, and each is a good one. That
// settles nothing, and takes under 2 seconds. This is a script because a test's clock is simulated.
import ../tests/searches { mapper_of }

const top = 100_000

// With no trials, that's the smaller of the boxes below and above the setting.
fn sure_to_settle(s: [Int]) -> Int {
  min(s[0] * s[1] * s[2], (top + 1 - s[0]) * (top + 1 - s[1]) * (top + 1 - s[2]))
}

fn main() -> u8 {
  start = Clock.monotonic()
  var mapper = mapper_of(List.filled(3, top))
  before = mapper.report()
  for _ in 0..200 { mapper.skip(mapper.next_trial() else return 1) }
  taken = Clock.monotonic() - start

  if mapper.report() != before { return 1 }
  skipped = mapper.skipped()
  least = skipped.map(setting => sure_to_settle(setting)).min() else return 1
  Console.print("{taken} to skip {skipped.size} proposals, each sure to settle {least} or more")
  if skipped.size == 200 and least >= 60_000_000_000_000 and taken < 2s { 0 } else { 1 }
}
