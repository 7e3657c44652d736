// Maps what a pretend message broker can bear. To map a real system, replace `run_trial`.
import boundary { Dial, Mapper, Verdict }

// Each trial is expensive, so the search stops here even if some settings are still unknown.
const budget = 30

fn run_trial(users: Int, message_kb: Int, batch_length: Int) -> Verdict {
  buffered_kb = users * message_kb * batch_length
  if users <= 2000 and buffered_kb <= 500_000 { :passed } else { :failed }
}

fn main() {
  var mapper = Mapper<Int>.new([
    Dial { name: "users", levels: [10, 50, 100, 500, 1000, 2000, 5000, 10_000] },
    Dial { name: "message KB", levels: [1, 4, 16, 64, 256, 1024] },
    Dial { name: "batch length", levels: [1, 10, 100, 1000] },
  ])

  Console.print("{mapper.unknown_count()} settings to map")
  for _ in 0..budget {
    setting = mapper.next_trial() else break
    verdict = run_trial(setting[0], setting[1], setting[2])
    mapper.record(setting, verdict)
    Console.print("{setting} {verdict.name}, leaving {mapper.unknown_count()}")
  }

  Console.print("\n{mapper.report()}\n")

  // A flaky run can't spoil the map.
  mapper.record([10, 1, 1], :failed) catch problem { Console.print("rejected: {problem}") }
}
