// Searches that the tests, the timed scripts and the bench share. This isn't a .tests file, because
// a script or a bench can't import one.
import boundary { Dial, Mapper }

// Each dial's levels count from 1.
pub fn mapper_of(sizes: [Int]) -> Mapper<Int> {
  Mapper.new(List.filled_by(sizes.size, n => Dial {
    name: "dial {n}",
    levels: List.filled_by(sizes[n], level => level + 1),
  }))
}

// Every setting of `mapper_of(sizes)`, by the first dial's levels, then the second's, and so on.
pub fn all_settings(sizes: [Int]) -> List<List<Int>> {
  var settings: List<List<Int>> = [[]]
  for size in sizes {
    settings = settings.flat_map(start => List.filled_by(size, level => start + [level + 1]))
  }

  settings
}

// Runs up to `budget` proposals, and records their verdicts.
pub fn follow(edit mapper: Mapper<Int>, budget: Int, passes: fn([Int]) -> Bool) {
  for _ in 0..budget {
    setting = mapper.next_trial() else break
    mapper.record(setting, if passes(setting) { :passed } else { :failed })
  }
}

// Runs every proposal. Each settles at least one setting, so this budget can't run out.
pub fn finish(edit mapper: Mapper<Int>, passes: fn([Int]) -> Bool) {
  budget = mapper.unknown_count()
  follow(edit mapper, budget, passes)
}

pub fn is_within(setting: [Int], limits: [Int]) -> Bool {
  every dial in 0..limits.size { setting[dial] <= limits[dial] }
}

pub fn product_of(levels: [Int]) -> Int {
  var product = 1
  for level in levels { product *= level }
  product
}

// The demo's broker.
pub fn broker() -> Mapper<Int> {
  Mapper.new([
    Dial { name: "users", levels: [10, 50, 100, 500, 1000, 2000, 5000, 10_000] },
    Dial { name: "message KB", levels: [1, 4, 16, 64, 256, 1024] },
    Dial { name: "batch length", levels: [1, 10, 100, 1000] },
  ])
}

pub fn broker_holds(setting: [Int]) -> Bool {
  setting[0] <= 2000 and product_of(setting) <= 500_000
}

pub fn twelve_settings() -> Mapper<Int> {
  Mapper.new([
    Dial { name: "users", levels: [10, 100, 1000] },
    Dial { name: "message KB", levels: [1, 4, 16, 64] },
  ])
}

// Four trials, which leave [100, 64] and [1000, 1] unknown.
pub fn four_trials() -> Mapper<Int> {
  var mapper = twelve_settings()
  mapper.record([100, 4], :passed)
  mapper.record([100, 16], :passed)
  mapper.record([1000, 4], :failed)
  mapper.record([10, 64], :passed)
  mapper
}
