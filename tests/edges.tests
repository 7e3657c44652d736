// Counts the trials that whole searches take, on simple edges and on curved ones.
import boundary { Dial, Mapper }

// Each dial's levels count from 1.
fn mapper_of(sizes: [Int]) -> Mapper<Int> {
  Mapper.new(List.filled_by(sizes.size, n => Dial {
    name: "dial {n}",
    levels: List.filled_by(sizes[n], level => level + 1),
  }))
}

fn follow(edit mapper: Mapper<Int>, budget: Int, passes: fn([Int]) -> Bool) {
  for _ in 0..budget {
    setting = mapper.next_trial() else break
    mapper.record(setting, if passes(setting) { :passed } else { :failed })
  }
}

// Runs a search, which has to be over within this many trials.
fn finished(sizes: [Int], most_trials: Int, passes: fn([Int]) -> Bool) -> Mapper<Int> {
  var mapper = mapper_of(sizes)
  follow(edit mapper, most_trials, passes)
  expect mapper.next_trial() is none
  mapper
}

test "if everything passes on 6 dials of 10, ten trials show it" {
  report = finished(List.filled(6, 10), 10, _ => true).report()
  expect report.highest_passing == [[10, 10, 10, 10, 10, 10]] and report.lowest_failing.is_empty()
}

test "if everything fails on 6 dials of 10, ten trials show it" {
  report = finished(List.filled(6, 10), 10, _ => false).report()
  expect report.lowest_failing == [[1, 1, 1, 1, 1, 1]] and report.highest_passing.is_empty()
}

type LevelCount = Int where 1 <= it <= 30
type Grid = List<LevelCount> where 1 <= it.size <= 8

test "ten trials show that on any other grid too" (grid: Grid, passes: Bool) {
  _ = finished(grid.map(count => Int(count)), 10, _ => passes)
}

test "a dial of 1,000 levels takes ten trials, even between two dials of one level" {
  (sizes, dial) = if each(true, false) { ([1000][..], 0) } else { ([1, 1000, 1][..], 1) }
  for limit in 0..=1000 { _ = finished(sizes, 10, setting => setting[dial] <= limit) }
}
