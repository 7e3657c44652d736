// Counts the trials that several kinds of edge take. Then times searches of several sizes, on a
// system that passes while the sum of its levels' squares is under a limit.
import ../tests/searches { finish, mapper_of }

fn count_trials(dial_count: Size, level_count: Size, edge: Str, passes: fn([Int]) -> Bool) {
  var mapper = mapper_of(List.filled(dial_count, level_count))
  finish(edit mapper, passes)
  Console.print("{dial_count} dials of {level_count} levels, {edge}: {mapper.trials().size} trials")
}

// Squares each level's distance from the lowest.
fn squares_of(levels: [Int]) -> Int { levels.sum(level => (level - 1) * (level - 1)) }

fn time_search(dial_count: Size, level_count: Size, budget: Int) {
  var mapper = mapper_of(List.filled(dial_count, level_count))
  setting_count = mapper.unknown_count()
  limit = dial_count * squares_of(List.filled_by(level_count, at => at + 1)) / level_count

  start = Clock.monotonic()
  var slowest = 0s
  for _ in 0..budget {
    asked = Clock.monotonic()
    setting = mapper.next_trial() else break
    mapper.record(setting, if squares_of(setting) <= limit { :passed } else { :failed })
    slowest = max(slowest, Clock.monotonic() - asked)
  }

  report = mapper.report()
  edge_size = report.highest_passing.size + report.lowest_failing.size
  percent_unknown = 100.0 * F64(mapper.unknown_count()) / F64(setting_count)
  Console.print("{dial_count} dials of {level_count} levels: {mapper.trials().size} trials")
  Console.print("  {edge_size} of them are on the edge")
  Console.print("  {percent_unknown.to_fixed(1)}% is unknown, in {report.unknown.size} regions")
  Console.print("  {Clock.monotonic() - start} in all, and {slowest} for the slowest trial")

  listing = Clock.monotonic()
  due = mapper.checks(2).due
  withdrawing = Clock.monotonic()
  mapper.withdraw([1])
  Console.print("  {withdrawing - listing} to list {due.size} checks")
  Console.print("  {Clock.monotonic() - withdrawing} to withdraw a trial")
  _ = Stdout.flush()
}

fn main() {
  count_trials(6, 10, "all passing", _ => true)
  count_trials(6, 10, "all failing", _ => false)
  count_trials(5, 8, "one limit", s => s[2] <= 4)
  count_trials(4, 10, "four limits", s => s[0] <= 7 and s[1] <= 3 and s[2] <= 9 and s[3] <= 5)
  count_trials(3, 100, "three limits", s => s[0] <= 70 and s[1] <= 30 and s[2] <= 90)
  count_trials(5, 8, "a product of two", s => s[1] * s[3] <= 20)
  count_trials(4, 10, "a product of three", s => s[0] * s[1] * s[3] <= 125)
  count_trials(3, 10, "a product of all", s => s[0] * s[1] * s[2] <= 125)
  count_trials(4, 10, "a product of all", s => s[0] * s[1] * s[2] * s[3] <= 625)
  count_trials(5, 8, "any one low", s => s.any(level => level <= 4))
  count_trials(4, 8, "two products", s => s[0] * s[1] <= 20 and s[2] * s[3] <= 20)

  time_search(1, 1_000_000, 10_000)
  time_search(2, 1000, 10_000)
  time_search(3, 10, 10_000)
  time_search(3, 50, 10_000)
  time_search(5, 8, 10_000)
  time_search(3, 100_000, 1000)
  time_search(6, 100, 300)
  time_search(10, 10, 150)
  time_search(18, 10, 30)
  time_search(30, 2, 40)
}
