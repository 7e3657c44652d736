// Skipping most of a long dial takes seconds. This is a script because a test's clock is simulated.
import boundary { Dial, Mapper }

// Each dial's levels count from 1.
fn mapper_of(sizes: [Size]) -> Mapper<Int> {
  Mapper.new(List.filled_by(sizes.size, n => Dial {
    name: "{n}",
    levels: List.filled_by(sizes[n], level => level + 1),
  }))
}

// Follows README.md's skipping loop, on a rig that can't go over 100,000.
fn skipping_loop_is_quick() -> Bool {
  var mapper = mapper_of([1_000_000])
  start = Clock.monotonic()
  while Clock.monotonic() - start < 30s and mapper.next_trial() is some(setting) {
    if setting[0] > 100_000 {
      mapper.skip(setting)
    } else {
      mapper.record(setting, if setting[0] <= 50_000 { :passed } else { :failed })
    }
  }

  Console.print("{Clock.monotonic() - start} to skip {mapper.skipped().size} proposals")
  report = mapper.report()
  report.highest_passing == [[50_000]] and report.lowest_failing == [[50_001]]
}

fn main() -> u8 {
  if skipping_loop_is_quick() { 0 } else { 1 }
}
