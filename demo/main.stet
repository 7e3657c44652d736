// Maps what a pretend message broker can bear. To map a real system, replace `run_trial`.
import boundary { Conflict, Dial, Mapper, Verdict }

// Each trial is expensive, so the first report comes here, though some settings are still unknown.
const budget = 30

// After that, this run gives the wrong verdict, as a real one now and then would.
const flaky_run = 59

fn run_trial(users: Int, message_kb: Int, batch_length: Int) -> Verdict {
  buffered_kb = users * message_kb * batch_length
  if users <= 2000 and buffered_kb <= 500_000 { :passed } else { :failed }
}

// Finishes the map, and goes on until each verdict on it follows from two trials.
fn confirm(edit mapper: Mapper<Int>) {
  var run = mapper.trials().size
  loop {
    setting = mapper.checks(2).due.first()?.setting else mapper.next_trial() else break
    run += 1
    var verdict = run_trial(setting[0], setting[1], setting[2])
    if run == flaky_run {
      verdict = if verdict is :passed { :failed } else { :passed }
    }

    mapper.record(setting, verdict) catch Conflict { earlier } {
      Console.print("run {run}: {setting} {verdict.name}, so trial {earlier.number} is withdrawn")
      mapper.withdraw([earlier.number])
    }
  }

  Console.print("confirmed after {run} runs")
}

fn main() {
  var mapper = Mapper<Int>.new([
    Dial { name: "users", levels: [10, 50, 100, 500, 1000, 2000, 5000, 10_000] },
    Dial { name: "message KB", levels: [1, 4, 16, 64, 256, 1024] },
    Dial { name: "batch length", levels: [1, 10, 100, 1000] },
  ])

  Console.print("{mapper.unknown_count()} settings to map")
  for _ in 0..budget {
    setting = mapper.next_trial() else break
    verdict = run_trial(setting[0], setting[1], setting[2])
    mapper.record(setting, verdict)
    Console.print("{setting} {verdict.name}, leaving {mapper.unknown_count()}")
  }

  Console.print("\n{mapper.report()}\n")
  Console.print("{mapper.checks(2)}\n")
  confirm(edit mapper)
  Console.print("\n{mapper.report()}\n")

  // A verdict that contradicts the map is rejected, and nothing is withdrawn unless we say so.
  mapper.record([10, 1, 1], :failed) catch problem { Console.print("rejected: {problem}") }
}
