// Skipping most of a large grid takes seconds. It's a script because a test's clock is simulated.
import boundary { Mapper, SettingError }
import random
import ../tests/searches { all_settings, mapper_of }

// Follows README.md's skipping loop, until it ends or the time is up. The first dial passes up to
// `edge`, and the rig can drive it up to `rig_top`.
fn after_skipping_loop(sizes: [Int], edge: Int, rig_top: Int, limit: Duration) -> Mapper<Int> {
  var mapper = mapper_of(sizes)
  start = Clock.monotonic()
  while Clock.monotonic() - start < limit {
    setting = (mapper.next_trial() catch _ { break }) else break
    if setting[0] > rig_top {
      mapper.skip(setting)
    } else {
      mapper.record(setting, if setting[0] <= edge { :passed } else { :failed })
    }
  }

  Console.print("{Clock.monotonic() - start} to skip {mapper.skipped().size} proposals")
  mapper
}

fn long_dial_is_quick() -> Bool {
  report = after_skipping_loop([1_000_000], 50_000, 100_000, 30s).report()
  report.highest_passing == [[50_000]] and report.lowest_failing == [[50_001]]
}

// Here every setting beyond the rig has to be skipped, down to the last few.
fn edge_out_of_reach_is_quick() -> Bool {
  after_skipping_loop([300, 300], 150, 30, 5s).skipped().size == 270 * 300
}

type Order = ascending | descending | shuffled

// Makes the call for each setting, unless that takes over 5 seconds.
fn is_quick(settings: [List<Int>], order: Order, call: fn([Int]) fails SettingError) -> Bool {
  var ordered = copy settings, rng = random.new(1)
  match order {
    :ascending => {}
    :descending => ordered.reverse()
    :shuffled => rng.shuffle(edit ordered)
  }

  start = Clock.monotonic()
  for done, setting in ordered {
    if done % 1000 == 0 and Clock.monotonic() - start > 5s { break }
    call(setting)
  }

  taken = Clock.monotonic() - start
  Console.print("{taken} for {settings.size} settings, {order}")
  taken < 5s
}

// Skips all but the first 100,000 of a million settings, and then unskips them.
fn long_list_is_quick(sizes: [Int], order: Order) -> Bool {
  var mapper = mapper_of(sizes), settings = all_settings(sizes)
  settings.remove_range(0, 100_000)
  is_quick(settings, order, setting => mapper.skip(setting))
    and mapper.skipped() == settings
    and is_quick(settings, order, setting => mapper.unskip(setting))
    and mapper.skipped().is_empty()
}

fn main() -> u8 {
  var results: List<Bool> = [long_dial_is_quick(), edge_out_of_reach_is_quick()]
  for order in Order.all {
    results.push(long_list_is_quick([1_000_000], order))
    results.push(long_list_is_quick([100, 100, 100], order))
  }

  if results.has(false) { 1 } else { 0 }
}
