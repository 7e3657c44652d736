// Guesses at verdicts, by supposing that the edge is as simple as the trials so far allow.
//
// A wrong guess only costs a trial, since nothing is settled until a real verdict is recorded.
import ./grid { Point, Position, Region }
import ./knowledge { Knowledge, Trial, Verdict }

// Each guess is weighed against all the unknown regions, so this keeps a proposal quick.
const most_guesses = 16

// On a long edge, comparing every pass with every failure would take far longer than a proposal.
// Only pairs that include one of this many latest passes or failures are compared.
const latest_to_compare = 32

// The edge so far.
type Evidence {
  whole: Region,
  passes: List<Point>,
  failures: List<Point>,

  // The highest position that has passed on each dial.
  cleared: Point,

  // The dials that have several levels, from the one with the least effect to the one with the
  // most.
  dials: List<Size>,
}

// An account of the failures. Any dial that it doesn't name is taken to make no difference.
data Theory {
  // Each of these has a limit of its own, beyond which everything fails.
  limited: List<Size>,

  // Within those limits, these decide the verdict together, and their edge can have any shape.
  linked: List<Size>,
}

// Some unknown points that are worth a gamble, each with its likelier verdict.
pub fn from(known: Knowledge) -> List<Trial> {
  whole = known.whole
  var dials = List<Size>()
  for dial, span in whole.spans {
    if span.size() > 1 { dials.push(dial) }
  }

  // On a single dial, a lost gamble would be one trial more than a binary search takes.
  if dials.size < 2 { return [] }

  (passes, failures) = (points_with(:passed, known.edge), points_with(:failed, known.edge))
  if failures.is_empty() { return [Trial { point: whole.highest(), verdict: :passed }] }
  if passes.is_empty() { return [Trial { point: whole.lowest(), verdict: :failed }] }

  var cleared = whole.lowest()
  for pass in passes {
    cleared = List.filled_by(pass.size, dial => max(cleared[dial], pass[dial]))
  }

  // A dial's effect is how much further it's turned in the average failure than in the average
  // pass.
  dials.sort_by(dial => {
    (mean_position(failures, dial) - mean_position(passes, dial)) / F64(whole.spans[dial].size())
  })

  evidence = Evidence { whole, passes, failures, cleared, dials }
  theory = evidence.simplest_theory()
  if theory.linked.size == evidence.dials.size { return [] }

  // The latest trials are the likeliest to have left something large to settle.
  var guesses = List<Trial>()
  for trial in reverse known.edge {
    point = match trial.verdict {
      :passed => evidence.raised(trial.point, theory)
      :failed => evidence.lowered(trial.point, theory)
    }

    if point != trial.point { guesses.push_unique(Trial { point, verdict: trial.verdict }) }
    if guesses.size == most_guesses { break }
  }

  guesses
}

fn points_with(verdict: Verdict, trials: [Trial]) -> List<Point> {
  trials.filter(trial => trial.verdict == verdict).map(trial => trial.point)
}

fn mean_position(points: [Point], dial: Size) -> F64 {
  var total = 0.0
  for point in points { total += F64(point[dial]) }
  total / F64(points.size)
}

// Begins with every dial linked, which fits any trials, and simplifies that a dial at a time. Those
// with the least effect get the first chance to go.
fn Evidence.simplest_theory(self) -> Theory {
  var theory = Theory { limited: [], linked: @dials }
  for dial in @dials {
    simpler = Theory {
      limited: theory.limited + [dial],
      linked: theory.linked.filter(other => other != dial),
    }

    if @fits(simpler) { theory = simpler }
  }

  for dial in copy theory.limited {
    simpler = Theory { ..theory, limited: theory.limited.filter(other => other != dial) }
    if @fits(simpler) { theory = simpler }
  }

  theory
}

fn Evidence.fits(self, theory: Theory) -> Bool {
  @tells_apart(theory, @passes, @failures.last_items(latest_to_compare))
    and @tells_apart(theory, @passes.last_items(latest_to_compare), @failures)
}

// Whether each failure is over a limit, or else is higher than each pass on some linked dial.
fn Evidence.tells_apart(self, theory: Theory, passes: [Point], failures: [Point]) -> Bool {
  failures.all(failure => {
    @is_over_a_limit(failure, theory)
      or passes.all(pass => theory.linked.any(dial => failure[dial] > pass[dial]))
  })
}

fn Evidence.is_over_a_limit(self, failure: Point, theory: Theory) -> Bool {
  theory.limited.any(dial => failure[dial] > @cleared[dial])
}

// A point that should pass as this one did. Each dial that isn't linked is as high as it has ever
// passed, or at the top if it should make no difference. Only half of those go there at once, so
// that a loss helps to tell which of them matters after all.
fn Evidence.raised(self, pass: Point, theory: Theory) -> Point {
  var point = copy @cleared
  for dial in theory.linked { point[dial] = pass[dial] }

  idle = @dials.filter(dial => {
    point[dial] < @whole.spans[dial].high
      and not theory.limited.has(dial)
      and not theory.linked.has(dial)
  })

  for dial in idle.first_items(idle.size.ceil_div(2)) { point[dial] = @whole.spans[dial].high }
  point
}

// A point that should fail as this one did. All but the dials to blame are at the bottom.
fn Evidence.lowered(self, failure: Point, theory: Theory) -> Point {
  blamed = if @is_over_a_limit(failure, theory) { @main_suspects(failure) } else { theory.linked }
  var point = @whole.lowest()
  for dial in blamed { point[dial] = failure[dial] }
  point
}

// Any dial that's higher than has ever passed could be over its limit. These are the half that are
// furthest beyond, so that either verdict on them narrows it down.
fn Evidence.main_suspects(self, failure: Point) -> List<Size> {
  suspects = @dials
    .filter(dial => failure[dial] > @cleared[dial])
    .sorted_by(dial => failure[dial] - @cleared[dial])

  copy suspects.last_items(max(suspects.size / 2, 1))
}
