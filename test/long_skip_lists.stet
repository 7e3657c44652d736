// Skipping most of a large grid takes seconds. It's a script because a test's clock is simulated.
import boundary { Dial, Mapper, SettingError }
import random

// Each dial's levels count from 1.
fn mapper_of(sizes: [Size]) -> Mapper<Int> {
  Mapper.new(List.filled_by(sizes.size, n => Dial {
    name: "{n}",
    levels: List.filled_by(sizes[n], level => level + 1),
  }))
}

// Follows README.md's skipping loop, on a rig that can't go over 100,000.
fn skipping_loop_is_quick() -> Bool {
  var mapper = mapper_of([1_000_000])
  start = Clock.monotonic()
  while Clock.monotonic() - start < 30s and mapper.next_trial() is some(setting) {
    if setting[0] > 100_000 {
      mapper.skip(setting)
    } else {
      mapper.record(setting, if setting[0] <= 50_000 { :passed } else { :failed })
    }
  }

  Console.print("{Clock.monotonic() - start} to skip {mapper.skipped().size} proposals")
  report = mapper.report()
  report.highest_passing == [[50_000]] and report.lowest_failing == [[50_001]]
}

type Order = ascending | descending | shuffled

// Makes the call for each setting, unless that takes over 5 seconds.
fn is_quick(settings: [List<Int>], order: Order, call: fn([Int]) fails SettingError) -> Bool {
  var ordered = copy settings, rng = random.new(1)
  match order {
    :ascending => {}
    :descending => ordered.reverse()
    :shuffled => rng.shuffle(edit ordered)
  }

  start = Clock.monotonic()
  for done, setting in ordered {
    if done % 1000 == 0 and Clock.monotonic() - start > 5s { break }
    call(setting)
  }

  taken = Clock.monotonic() - start
  Console.print("{taken} for {settings.size} settings, {order}")
  taken < 5s
}

// Skips all but the first 100,000 of a million settings, and then unskips them.
fn long_list_is_quick(sizes: [Size], order: Order) -> Bool {
  var mapper = mapper_of(sizes), settings: List<List<Int>> = [[]]
  for size in sizes {
    settings = settings.flat_map(start => List.filled_by(size, level => start + [level + 1]))
  }

  settings.remove_range(0, 100_000)
  is_quick(settings, order, setting => mapper.skip(setting))
    and mapper.skipped() == settings
    and is_quick(settings, order, setting => mapper.unskip(setting))
    and mapper.skipped().is_empty()
}

fn main() -> u8 {
  var results: List<Bool> = [skipping_loop_is_quick()]
  for order in Order.all {
    results.push(long_list_is_quick([1_000_000], order))
    results.push(long_list_is_quick([100, 100, 100], order))
  }

  if results.has(false) { 1 } else { 0 }
}
