// Guesses at verdicts, by supposing that the edge is as simple as the trials so far allow.
//
// A wrong guess only costs a trial, since nothing is settled until a real verdict is recorded.
import ./grid { Point, Region }
import ./knowledge { Knowledge, Trial, Verdict }

// Each guess is weighed against all the unknown regions, so this keeps a proposal quick.
const most_guesses = 16

// On a long edge, comparing every pass with every failure would take far longer than a proposal.
// Only pairs that include one of this many latest passes or failures are compared.
const latest_to_compare = 32

// The edge so far.
type Evidence {
  whole: Region,
  passes: List<Point>,
  failures: List<Point>,

  // The highest position that has passed on each dial.
  cleared: Point,

  // The dials that have several levels, from the one with the least effect to the one with the
  // most.
  dials: List<Size>,
}
  claim @has_points(@passes) and @has_points(@failures) and @cleared.size == @whole.spans.size
  claim @has_dials(@dials)

// An account of the failures. Any dial that it doesn't name is taken to make no difference.
data Theory {
  // Each of these has a limit of its own, beyond which everything fails.
  limited: List<Size>,

  // Within those limits, these decide the verdict together, and their edge can have any shape.
  linked: List<Size>,
}

// Some unknown points that are worth a gamble, each with its likelier verdict.
pub fn from(known: Knowledge) -> List<Trial> {
  whole = known.whole
  var dials = List<Size>()
  for dial, span in whole.spans {
    if span.size() > 1 { dials.push(dial) }
  }

  // On a single dial, a lost gamble would be one trial more than a binary search takes.
  if dials.size < 2 { return [] }

  (passes, failures) = (points_with(:passed, known.edge), points_with(:failed, known.edge))
  if failures.is_empty() { return [Trial { point: whole.highest(), verdict: :passed }] }
  if passes.is_empty() { return [Trial { point: whole.lowest(), verdict: :failed }] }

  // A dial's effect is how much further it's turned in the average failure than in the average
  // pass.
  var effects = dials.map(dial => {
    further = mean_position(failures, dial) - mean_position(passes, dial)
    (further / F64(whole.spans[dial].size()), dial)
  })

  effects.sort_with((a, b) => a.0 < b.0)
  ranked = effects.map(((_, dial)) => dial)
  cleared = highest_positions(passes, whole.spans.size)
  evidence = Evidence { whole, passes, failures, cleared, dials: ranked }
  theory = evidence.simplest_theory()
  if theory.linked.size == dials.size { return [] }

  // The latest trials are the likeliest to have left something large to settle.
  var guesses = List<Trial>()
  for trial in reverse known.edge {
    point = match trial.verdict {
      :passed => evidence.raised(trial.point, theory)
      :failed => evidence.lowered(trial.point, theory)
    }

    if point != trial.point { guesses.push_unique(Trial { point, verdict: trial.verdict }) }
    if guesses.size == most_guesses { break }
  }

  guesses
}

fn points_with(verdict: Verdict, trials: [Trial]) -> List<Point> {
  claim every point in result {
    any trial in trials { trial.point == point }
  }

  trials.filter(trial => trial.verdict == verdict).map(trial => trial.point)
}

fn highest_positions(points: [Point], dial_count: Size) -> Point {
  proved require every point in points { point.size == dial_count }
  claim result.size == dial_count

  var highest: Point = List.filled(dial_count, 0)
  for point in points {
    for dial, position in point { highest[dial] = max(highest[dial], position) }
  }

  highest
}

fn mean_position(points: [Point], dial: Size) -> F64 {
  proved require every point in points { dial < point.size }

  var total = 0.0
  for point in points { total += F64(point[dial]) }
  total / F64(points.size)
}

// Begins with every dial linked, which fits any trials, and simplifies that a dial at a time. Those
// with the least effect get the first chance to go.
fn Evidence.simplest_theory(self) -> Theory {
  claim @has_theory(result)

  var theory = Theory { limited: [], linked: @dials }
  for dial in @dials {
    invariant @has_theory(theory)

    simpler = Theory {
      limited: theory.limited + [dial],
      linked: theory.linked.filter(other => other != dial),
    }

    if @fits(simpler) { theory = simpler }
  }

  for dial in copy theory.limited {
    simpler = Theory { ..theory, limited: theory.limited.filter(other => other != dial) }
    if @fits(simpler) { theory = simpler }
  }

  theory
}

fn Evidence.fits(self, theory: Theory) -> Bool {
  proved require @has_theory(theory)

  @tells_apart(theory, @passes, @failures.last_items(latest_to_compare))
    and @tells_apart(theory, @passes.last_items(latest_to_compare), @failures)
}

// Whether each failure is over a limit, or else is higher than each pass on some linked dial.
fn Evidence.tells_apart(self, theory: Theory, passes: [Point], failures: [Point]) -> Bool {
  proved require @has_theory(theory) and @has_points(passes) and @has_points(failures)

  failures.all(failure => {
    @is_over_a_limit(failure, theory)
      or passes.all(pass => theory.linked.any(dial => failure[dial] > pass[dial]))
  })
}

fn Evidence.is_over_a_limit(self, failure: Point, theory: Theory) -> Bool {
  proved require @has_theory(theory) and failure.size == @whole.spans.size

  theory.limited.any(dial => failure[dial] > @cleared[dial])
}

// A point that should pass as this one did. Each dial that isn't linked is as high as it has ever
// passed, or at the top if it should make no difference. Only half of those go there at once, so
// that a loss helps to tell which of them matters after all.
fn Evidence.raised(self, pass: Point, theory: Theory) -> Point {
  proved require @has_theory(theory) and pass.size == @whole.spans.size

  var point = copy @cleared
  for dial in theory.linked { point[dial] = pass[dial] }

  idle = @dials.filter(dial => {
    point[dial] < @whole.spans[dial].high
      and not theory.limited.has(dial)
      and not theory.linked.has(dial)
  })

  for dial in idle.first_items(idle.size.ceil_div(2)) { point[dial] = @whole.spans[dial].high }
  point
}

// A point that should fail as this one did. All but the dials to blame are at the bottom.
fn Evidence.lowered(self, failure: Point, theory: Theory) -> Point {
  proved require @has_theory(theory) and failure.size == @whole.spans.size

  blamed = if @is_over_a_limit(failure, theory) { @main_suspects(failure) } else { theory.linked }
  var point = @whole.lowest()
  for dial in blamed { point[dial] = failure[dial] }
  point
}

// Any dial that's higher than has ever passed could be over its limit. These are the half that are
// furthest beyond, so that either verdict on them narrows it down.
fn Evidence.main_suspects(self, failure: Point) -> List<Size> {
  proved require failure.size == @whole.spans.size
  claim @has_dials(result)

  var suspects = @dials.map(dial => (failure[dial] - @cleared[dial], dial))
  suspects.retain(((excess, _)) => excess > 0)

  // Release limit 2 (AGENTS.md): this can't be `sort_by_int`.
  suspects.sort_by(((excess, _)) => excess)
  suspects.last_items(max(suspects.size / 2, 1)).map(((_, dial)) => dial)
}

// These say that no index is out of range.

spec fn Evidence.has_points(self, points: [Point]) -> Bool {
  every point in points { point.size == @whole.spans.size }
}

spec fn Evidence.has_dials(self, dials: [Size]) -> Bool {
  every dial in dials { dial < @whole.spans.size }
}

spec fn Evidence.has_theory(self, theory: Theory) -> Bool {
  @has_dials(theory.limited) and @has_dials(theory.linked)
}
