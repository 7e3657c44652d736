// Times searches of several sizes, on a system that passes while the sum of its levels' squares is
// under a limit.
import boundary { Dial, Mapper }

fn time_search(dial_count: Size, level_count: Size, budget: Int) {
  levels = List.filled_by(level_count, level => level)
  var mapper = Mapper<Int>.new(List.filled_by(dial_count, n => Dial { name: "{n}", levels }))
  setting_count = mapper.unknown_count()
  limit = dial_count * levels.sum(level => level * level) / level_count

  start = Clock.monotonic()
  var slowest = 0s
  for _ in 0..budget {
    asked = Clock.monotonic()
    setting = mapper.next_trial() else break
    mapper.record(setting, if setting.sum(n => n * n) <= limit { :passed } else { :failed })
    slowest = max(slowest, Clock.monotonic() - asked)
  }

  report = mapper.report()
  edge_size = report.highest_passing.size + report.lowest_failing.size
  percent_unknown = 100.0 * F64(mapper.unknown_count()) / F64(setting_count)
  Console.print("{dial_count} dials of {level_count} levels: {mapper.trials().size} trials")
  Console.print("  {edge_size} of them are on the edge")
  Console.print("  {percent_unknown.to_fixed(1)}% is unknown, in {report.unknown.size} regions")
  Console.print("  {Clock.monotonic() - start} in all, and {slowest} for the slowest trial")
  _ = Stdout.flush()
}

fn main() {
  time_search(1, 1_000_000, 10_000)
  time_search(2, 1000, 10_000)
  time_search(3, 10, 10_000)
  time_search(3, 50, 10_000)
  time_search(5, 8, 10_000)
  time_search(3, 100_000, 1000)
  time_search(6, 100, 300)
  time_search(10, 10, 150)
  time_search(18, 10, 30)
  time_search(30, 2, 40)
}
