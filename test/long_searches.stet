// On a long search, listing the checks and withdrawing 100 trials each take under 2 seconds. This
// is a script because a test's clock is simulated.
import boundary { Mapper }
import ../tests/searches { follow, mapper_of, product_of }

fn is_quick(take mapper: Mapper<Int>, due_count: Int) -> Bool {
  start = Clock.monotonic()
  due = mapper.checks(2).due
  listed = Clock.monotonic()
  mapper.withdraw(List.filled_by(100, at => at + 1))
  (listing, withdrawing) = (listed - start, Clock.monotonic() - listed)

  Console.print("{listing} to list {due.size} checks, and {withdrawing} to withdraw 100 trials")
  due.size == due_count and listing < 2s and withdrawing < 2s
}

fn main() -> u8 {
  var wide = mapper_of(List.filled(3, 100_000)), curved = mapper_of(List.filled(4, 10))
  follow(edit wide, 1000, s => s.sum() <= 150_000)
  follow(edit curved, 1000, s => product_of(s) <= 625)
  edge_size = wide.report().highest_passing.size + wide.report().lowest_failing.size
  if is_quick(wide, edge_size) and is_quick(curved, 669) { 0 } else { 1 }
}
