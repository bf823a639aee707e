// A trial's cost should follow from how many figures and targets it has, whatever its shape. This
// runs every mix of the shapes below at one size, and none may take far longer than a plain one.
import backtest {
  Bench, Figure, Forecast, Horizon, Lookup, Origin, Plan, Season, Series, Span, last_season,
}
import tasks

const size = 100_000  // Both the periods and the targets, over all the series.
const season = 7

// This is generous, since timings are noisy.
const allowed_slowdown = 25

// Which periods have no figure. A slot is a place in the season, such as Sundays.
type Gaps = no_gaps | empty_slots | abandoned_slots | suspended_slots | long_outage

// When the figures are published. A backfill brings the older half, in 1,000 batches.
type Timing = prompt | all_at_first | backfill_forward | backfill_backward | far_end_first

// What the targets are spread over. With spans, each horizon starts one of the shortest.
type Spread = origins | horizons | spans | series

// The forecaster calls the baseline with the plan's season or a related one, or reads a series.
type Method = plan_season | shorter_season | longer_season | overlapping_season | second_series

// Returns the plan's season, and the one that the baseline is called with.
fn Method.seasons(self) -> (Season, Season) {
  match self {
    :plan_season | :second_series => (season, season)
    :shorter_season => (4 * season, season)
    :longer_season => (season, 2 * season)
    :overlapping_season => (3 * season, 2 * season)
  }
}

data Shape { gaps: Gaps, timing: Timing, spread: Spread, method: Method = :plan_season }

fn hour(number: Int) -> Moment { Moment.epoch() + 1h * number }

fn Gaps.omits(self, period: Int, length: Int) -> Bool {
  is_weekend = period % season >= 5
  match self {
    :no_gaps => false
    :empty_slots => is_weekend
    :abandoned_slots => is_weekend and period >= season
    :suspended_slots => is_weekend and season <= period < length - season
    :long_outage => length / 4 < period < length * 3 / 4
  }
}

fn Timing.hour_of(self, period: Int, length: Int) -> Int {
  half = length / 2
  batch_start = period - period % max(half / 1000, 1)
  match self {
    :all_at_first => 0
    :backfill_forward if period < half => half + batch_start
    :backfill_backward if period < half => length - batch_start
    :far_end_first if period >= length - season => 0
    else => period + 1
  }
}

// The second series has the same figures, and a period -1 that's revised every hour. From each
// origin this reads that period, an old one, the latest and one that's still to come.
fn read_second_series(edit bench: Bench, figures: [Figure]) {
  revisions = List.filled_by(size, n => Figure { period: -1, published: hour(n), value: F64(n) })
  second = Lookup(Series("second", figures + revisions))
  bench.run("reading a second series", request => {
    Origin { at, period } = request.origin
    values = [-1, period / 2, period, period + 1].filter_map(one => second.get(one, at))
    if values.first() != F64(period + 1) { panic("it read {values} at {at}") }
    [Forecast { horizon: 1, value: values.sum() }]
  })
}

fn run_trial(shape: Shape) {
  series_count = if shape.spread is :series { size } else { 1 }
  horizon_count = if shape.spread is :horizons | :spans { size / 2 } else { 1 }
  origin_count = size / series_count / horizon_count
  length = size / series_count

  var figures = List<Figure>()
  for period in 0..length {
    if shape.gaps.omits(period, length) { continue }
    published = hour(shape.timing.hour_of(period, length))
    figures.push(Figure { period, published, value: F64(period) })
  }

  origins = List.filled_by(origin_count, n => {
    start = n * length / origin_count
    Origin { at: hour(start), period: start - 1 }
  })

  horizons = List.filled_by(horizon_count, n => Horizon(n + 1))
  (planned, called) = shape.method.seasons()
  plan = if shape.spread is :spans {
    Plan { origins, spans: horizons.map(first => Span { first, last: first + 1 }), season: planned }
  } else {
    Plan { origins, horizons, season: planned }
  }

  var bench = Bench(List.filled_by(series_count, n => Series(n.zero_pad(6), figures)), plan)
  match shape.method {
    :second_series => read_second_series(edit bench, figures)
    else => bench.run("built on a baseline", request => last_season(request, called))
  }

  report = bench.report()
  pooled = report.comparisons.sum(comparison => comparison.targets)
    + report.span_comparisons.sum(comparison => comparison.targets)
  reports = bench.series.count(one => bench.report_for(one.name) is not none)
  if pooled != size or reports != series_count { panic("{shape} lost some targets") }
}

fn all_shapes() -> List<Shape> {
  // Series of one period each have no room for gaps or backfills.
  var shapes: List<Shape> = [Shape { gaps: :no_gaps, timing: :prompt, spread: :series }]
  for gaps in Gaps.all {
    for timing in Timing.all {
      for spread in [Spread.horizons, :spans] { shapes.push(Shape { gaps, timing, spread }) }
      for method in Method.all {
        shapes.push(Shape { gaps, timing, spread: :origins, method })
      }
    }
  }

  shapes
}

fn main() -> u8 {
  // The limit is on CPU time, so a busy machine can only make it looser.
  start = Clock.monotonic()
  run_trial(Shape { gaps: :no_gaps, timing: :prompt, spread: :origins })
  limits = tasks.Limits { cpu: :total((Clock.monotonic() - start) * allowed_slowdown) }

  var failures = 0
  for shape in all_shapes() {
    tasks.isolated(limits: limits, () => run_trial(shape)) catch tasks.StopReport(stop) {
      Console.print("{shape}: {stop}")
      failures += 1
    }
  }

  Console.print("{failures} of {all_shapes().size} shapes failed")
  if failures > 0 { 1 } else { 0 }
}
