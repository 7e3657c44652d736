import ../tests/grids { blank }

fn betting_on(bets: [Trial]) -> Gambler { Gambler { credit: 0, bets } }

test "the bet that would settle the most is taken" {
  bets = [
    Trial { point: [6, 6], verdict: :passed },
    Trial { point: [0, 1], verdict: :failed },
    Trial { point: [8, 6], verdict: :passed },
  ]

  expect betting_on(bets).next_point(blank([9, 9]).unknown) == [0, 1]
}

test "a bet is passed over if the ordinary choice is sure to settle as much" {
  gambler = betting_on([Trial { point: [2, 7], verdict: :passed }])
  expect gambler.next_point(blank([9, 9]).unknown) == [4, 4]
}

test "a bet on a settled point is passed over, however much it seems to promise" {
  var known = blank([9, 9])
  known.record(Trial { point: [8, 8], verdict: :failed })
  gambler = betting_on([Trial { point: [8, 8], verdict: :passed }])
  expect gambler.next_point(known.unknown) == choice.next_point(known.unknown)
}

fn stand_in_for(usual: Point, bet: Trial, also_skipped: [Point]) -> Point? {
  var skips = Skips.new()
  for point in [usual] + also_skipped { skips.add(point) }
  betting_on([bet]).stand_in(usual, blank([9, 21]).unknown, skips)
}

test "a skipped bet steps back along the dial that gives up the least, unless that's skipped too" {
  (top, bottom) =
    (Trial { point: [8, 20], verdict: :passed }, Trial { point: [0, 0], verdict: :failed })
  expect stand_in_for(top.point, top, []) == [8, 19]
  expect stand_in_for(bottom.point, bottom, []) == [0, 1]
  expect stand_in_for(top.point, top, [[8, 19]]) == [7, 20]
  expect stand_in_for(top.point, top, [[8, 19], [7, 20]]) == [4, 10]
}

test "the stand-in for an ordinary proposal isn't a gamble" {
  expect stand_in_for([4, 10], Trial { point: [8, 5], verdict: :passed }, [])
    is some([4, 9] | [4, 11])
}

// Which of the first 40 turns have bets, if those on the given turns are won and no others are.
fn turns_with_bets(wins: [Int]) -> List<Int> {
  known = blank([100, 100])
  var gambler = Gambler.new(), turns = List<Int>()
  for turn in 1..=40 {
    if not gambler.bets.is_empty() { turns.push(turn) }
    trial = Trial { point: [99, 99], verdict: if wins.has(turn) { :passed } else { :failed } }
    if gambler.end_turn(trial, known) { gambler.place_bets(known) }
  }

  turns
}

test "one turn in eight has bets, and a win pays for three more" {
  expect turns_with_bets([]) == [8, 16, 24, 32, 40]
  expect turns_with_bets([8]) == [8, 10, 12, 14, 16, 24, 32, 40]
}
