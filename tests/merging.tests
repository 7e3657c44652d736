// Checks that merging keeps the list of unknown regions short. That list sets the time and memory
// of every later call, and the length of the report.
import boundary { Verdict }
import random
import ./searches { follow, mapper_of }
import ./systems { with_an_edge }

test "a hundred trials on six dials leave a list of regions that's kept short by merging" {
  sizes = List.filled(6, 10)
  var region_count = 0
  for system in with_an_edge {
    var mapper = mapper_of(sizes)
    follow(edit mapper, 100, s => system.passes(s, sizes, 0.6))
    region_count += mapper.report().unknown.size
  }

  // There are about 8,800. Merging along only the first three dials would leave 11,000.
  expect region_count <= 9600
}

test "ramping one dial down leaves three unknown regions, and not one for each step" {
  var mapper = mapper_of([100, 100])
  for users in reverse 1..=100 {
    mapper.record([users, 25], if users <= 75 { :passed } else { :failed })
  }

  expect mapper.report().unknown.size <= 3
}

type LevelCount = Int where 1 <= it <= 20
type Grid = List<LevelCount> where 1 <= it.size <= 6

// Each step of the ramp settles all that the ones before it did, so the last says as much as all.
test "a ramp along any dial leaves no more unknown regions than its last step would alone" (
  grid: Grid,
  verdict: Verdict,
  seed: u16,
) {
  sizes = grid.map(count => Int(count))
  var coin = random.new(seed), ramped = mapper_of(sizes), direct = mapper_of(sizes)
  last = sizes.map(size => 1 + coin.below(size))
  dial = coin.below(sizes.size)
  for level in 1..=sizes[dial] {
    var setting = copy last
    setting[dial] = if verdict is :passed { level } else { sizes[dial] + 1 - level }
    ramped.record(setting, verdict)
    if setting == last { break }
  }

  direct.record(last, verdict)
  expect ramped.unknown_count() == direct.unknown_count()
  expect ramped.report().unknown.size <= direct.report().unknown.size
}
