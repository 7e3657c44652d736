// On a long search, listing the checks and withdrawing 100 trials each take under 2 seconds. This
// is a script because a test's clock is simulated.
import boundary { Dial, Mapper }

// Follows up to 1,000 proposals. Each dial's levels count from 1.
fn searched(dial_count: Size, level_count: Size, passes: fn([Int]) -> Bool) -> Mapper<Int> {
  levels = List.filled_by(level_count, level => level + 1)
  var mapper = Mapper<Int>.new(List.filled_by(dial_count, n => Dial { name: "{n}", levels }))
  for _ in 0..1000 {
    setting = mapper.next_trial() else break
    mapper.record(setting, if passes(setting) { :passed } else { :failed })
  }

  mapper
}

fn is_quick(take mapper: Mapper<Int>, due_count: Int) -> Bool {
  start = Clock.monotonic()
  due = mapper.checks(2).due
  listed = Clock.monotonic()
  mapper.withdraw(List.filled_by(100, at => at + 1))
  (listing, withdrawing) = (listed - start, Clock.monotonic() - listed)

  Console.print("{listing} to list {due.size} checks, and {withdrawing} to withdraw 100 trials")
  due.size == due_count and listing < 2s and withdrawing < 2s
}

fn main() -> u8 {
  wide = searched(3, 100_000, s => s.sum() <= 150_000)
  edge_size = wide.report().highest_passing.size + wide.report().lowest_failing.size
  curved = searched(4, 10, s => s[0] * s[1] * s[2] * s[3] <= 625)
  if is_quick(wide, edge_size) and is_quick(curved, 669) { 0 } else { 1 }
}
