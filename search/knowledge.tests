import ../tests/grids { all_points, blank }

type Small = Int where 0 <= it <= 3
type Step = ([Small; 3], Verdict)

const cube: List<Int> = [4, 4, 4]

test "a pass settles what's below it, and a failure what's above it" {
  var knowledge = blank(cube)
  knowledge.record(Trial { point: [1, 1, 1], verdict: :passed })
  knowledge.record(Trial { point: [2, 0, 2], verdict: :failed })

  expect knowledge.verdict_at([0, 1, 1]) == :passed
  expect knowledge.verdict_at([2, 3, 3]) == :failed
  expect knowledge.verdict_at([2, 1, 1]) is none
  expect knowledge.unknown.sum(region => region.size()) == 64 - 8 - 16
}

test "a contradiction names the earliest trial that it conflicts with" {
  var knowledge = blank(cube)
  knowledge.record(Trial { point: [0, 0, 1], verdict: :passed })
  knowledge.record(Trial { point: [1, 2, 0], verdict: :passed })
  knowledge.record(Trial { point: [2, 2, 2], verdict: :passed })
  before = copy knowledge

  expect knowledge.record(Trial { point: [1, 1, 0], verdict: :failed }) fails Contradiction {
    earlier: 1,
  }

  expect knowledge == before
}

test "the edge drops a trial that another goes beyond, and has no repeats" {
  trials = [
    Trial { point: [1, 0, 0], verdict: :passed },
    Trial { point: [3, 3, 3], verdict: :failed },
    Trial { point: [0, 2, 0], verdict: :passed },
    Trial { point: [1, 0, 1], verdict: :passed },
    Trial { point: [2, 3, 3], verdict: :failed },
    Trial { point: [0, 2, 0], verdict: :passed },
    Trial { point: [0, 1, 0], verdict: :passed },
  ]

  var knowledge = blank(cube)
  for trial in trials { knowledge.record(trial) }
  expect knowledge.edge == trials[2..5]
  expect knowledge.trials == trials
}

test "each point is either settled or in one unknown region" (steps: List<Step>) {
  var knowledge = blank(cube)
  for (point, verdict) in steps {
    knowledge.record(Trial { point: [point[0], point[1], point[2]], verdict }) catch _ {}
  }

  for point in all_points(cube) {
    regions = knowledge.unknown.count(region => region.has(point))
    expect regions == Int(knowledge.verdict_at(point) is none)
  }
}
