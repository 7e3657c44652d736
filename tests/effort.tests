// Checks that trials aren't wasted, on pretend systems with edges of several shapes.
import ../search/choice
import ../search/knowledge { Trial }
import ./grids { blank }
import ./searches { all_settings, finish, follow, is_within, mapper_of }
import ./systems { System, with_an_edge }

// Counts the trials of a slow search that weighs every unknown setting, and tries the one that
// settles the most in its worst case.
fn exhaustive_trial_count(system: System, sizes: [Int], limit: F64) -> Int {
  var unknown = all_settings(sizes), count = 0
  loop {
    at = unknown.find_max_by(setting => {
      if_passed = unknown.count(other => is_within(other, setting))
      if_failed = unknown.count(other => is_within(setting, other))
      (min(if_passed, if_failed), max(if_passed, if_failed))
    }) else return count

    best = copy unknown[at]
    if system.passes(best, sizes, limit) {
      unknown.retain(other => not is_within(other, best))
    } else {
      unknown.retain(other => not is_within(best, other))
    }

    count += 1
  }
}

const shapes: List<List<Int>> = [[16, 16], [6, 6, 6], [12, 5, 3], [4, 4, 4, 4]]

test "whole searches take at most a tenth more trials than if every setting were weighed" {
  sizes = shapes[each(0..shapes.size)]
  var trial_count = 0, exhaustive_count = 0
  for system in with_an_edge {
    for limit in [0.3, 0.6, 0.9] {
      var mapper = mapper_of(sizes)
      finish(edit mapper, s => system.passes(s, sizes, limit))
      trial_count += mapper.trials().size
      exhaustive_count += exhaustive_trial_count(system, sizes, limit)
    }
  }

  expect 10 * trial_count <= 11 * exhaustive_count
}

// How many settings are settled after each trial of a search that never gambles.
fn progress_without_gambles(system: System, sizes: [Int], limit: F64, budget: Int) -> List<Int> {
  var known = blank(sizes), settled = List<Int>()
  while settled.size < budget and choice.next_point(known.unknown) is some(point) {
    passes = system.passes(point.map(position => position + 1), sizes, limit)
    known.record(Trial { point, verdict: if passes { :passed } else { :failed } })
    settled.push(known.whole.size() - known.unknown_count())
  }

  settled
}

fn progress(system: System, sizes: [Int], limit: F64, budget: Int) -> List<Int> {
  var mapper = mapper_of(sizes), settled = List<Int>()
  setting_count = mapper.unknown_count()
  while settled.size < budget and mapper.unknown_count() > 0 {
    follow(edit mapper, 1, s => system.passes(s, sizes, limit))
    settled.push(setting_count - mapper.unknown_count())
  }

  settled
}

const curved: List<System> = [:additive, :multiplied, :spherical]
const curved_shapes: List<List<Int>> = [[40, 40], [10, 10, 10], [20, 4, 9], [6, 6, 6, 6]]

// Even one gamble sends the ordinary proposals down another path, which can be longer or shorter.
// The worst here takes 43 trials for 35, and only 3 of those are gambles.
test "on a curved edge, gambles add about a fifth to the trials at worst, and a twentieth overall" {
  sizes = curved_shapes[each(0..curved_shapes.size)]
  var total = 0, total_without = 0
  for system in curved {
    for limit in [0.3, 0.45, 0.6, 0.75, 0.9] {
      count = progress(system, sizes, limit, 10_000).size
      without = progress_without_gambles(system, sizes, limit, 10_000).size
      expect 4 * count <= 5 * without
      (total, total_without) = (total + count, total_without + without)
    }
  }

  expect 20 * total <= 21 * total_without
}

const wide_shapes: List<List<Int>> = [[1000, 1000], [50, 50, 50, 50], [8, 8, 8, 8, 8, 8]]

test "a search of a curved edge that stops at any point has settled nearly as much as with no gambles" {
  set_time_limit(120s)
  (sizes, system) = (wide_shapes[each(0..wide_shapes.size)], curved[each(0..curved.size)])
  limit = each(0.3, 0.6, 0.9)
  without = progress_without_gambles(system, sizes, limit, 50)
  for at, settled in progress(system, sizes, limit, 50) { expect 5 * settled >= 4 * without[at] }
}

test "a hundred trials settle most of a trillion settings" {
  system = with_an_edge[each(0..with_an_edge.size)]
  sizes = [10_000, 10_000, 10_000]
  var mapper = mapper_of(sizes)
  follow(edit mapper, 100, s => system.passes(s, sizes, 0.6))
  expect mapper.unknown_count() < 300_000_000_000
}
