// Compares the package with a slow, plain model, on small and messy trials. The model is written
// from SPEC.md and NOTES.md, and calls none of the package's functions.
import backtest {
  Answer, Bench, Comparison, Figure, Forecast, Horizon, Lookup, Measure, Origin, Plan, Range, Reply,
  Score, Series, Span, SpanComparison, Stretch, TotalForecast, Truth,
}
import random
import /src/samples { day }

// The first few logs may each have a silence, which is a stretch where that means zero.
data World { logs: List<List<Figure>>, plan: Plan, silences: List<Silence> = [] }

// It has a due time for each period, from `first` on.
data Silence { first: Int, due: List<Moment> }

// There are gaps, revisions and ties, and figures that come late or before their period. A series
// mostly takes just four values, so that flat stretches and perfect forecasts are common. They may
// be tiny, huge or negative. The unit is a power of two, so the model's scale needs no rounding.
fn random_log(edit rng: random.Rng) -> List<Figure> {
  unit = 2.0.powi([-900, -40, -10, -2, 0, 0, 12, 40, 900][rng.below(9)])
  lowest = [0, -2, -1000, 1000][rng.below(4)]
  var log = List<Figure>()
  for period in -6..12 {
    var published = period + if rng.chance(0.1) { rng.below(9) - 3 } else { 1 }
    for _ in 0..rng.below(4) {
      units = lowest
        + if rng.chance(0.05) { rng.below(2_000_000) - 1_000_000 } else { rng.below(4) }
      log.push(Figure { period, published: day(published), value: F64(units) * unit })
      published += 1 + rng.below(4)
    }
  }

  rng.shuffle(edit log)
  log
}

// They're in the order that a report has them.
const all_spans: List<Span> = [(0, 1), (1, 2), (1, 3), (1, 4), (2, 3), (2, 4), (6, 7)].map(
  ((first, last)) => Span { first, last }
)

fn random_world(seed: u32) -> World {
  var rng = random.new(seed), logs = List<List<Figure>>(), origins = List<Origin>()
  for _ in 0..=rng.below(3) { logs.push(random_log(edit rng)) }
  for _ in 0..rng.below(8) {
    start = rng.below(14) - 2
    origins.push(Origin { at: day(start), period: start - rng.below(2) })
  }

  var horizons: List<Horizon> = [1]
  for _ in 0..rng.below(5) { horizons.push(rng.below(6)) }
  truth = [Truth.latest, :first_release, :as_of(day(rng.below(16)))][rng.below(3)]
  season = 1 + rng.below(3)
  var spans = List<Span>()
  for _ in 0..rng.below(5) { spans.push(all_spans[rng.below(all_spans.size)]) }
  World { logs, plan: Plan { origins, horizons, spans, season, truth } }
}

// A stretch may reach past either end of its log, and a few of its periods are due out of order.
fn random_world_with_zeros(seed: u32) -> World {
  world = random_world(seed)
  var rng = random.new(~seed), silences = List<Silence>()
  for _ in 0..=rng.below(world.logs.size) {
    first = rng.below(14) - 9
    delay = rng.below(4)
    due = List.filled_by(1 + rng.below(24), place => {
      day(first + place + if rng.chance(0.1) { rng.below(9) - 3 } else { delay })
    })

    silences.push(Silence { first, due })
  }

  World { ..world, silences }
}

// A method whose answers depend on all that it knows, and are sometimes missing or unusable. It
// answers in no order, and for horizons that nobody asked about.
fn erratic(known: [Figure], salt: Int) -> List<Forecast> {
  seed = known.sum(figure => Int(figure.value.bits() % 1009) * (figure.period + 7)) + salt
  var rng = random.new(u32(seed)), forecasts = List<Forecast>()
  for horizon in 0..8 {
    [value, low, high] = List.filled_by(3, _ => rng.choice(known)?.value else -1.0) else continue
    range = Range { low: min(low, high), high: max(low, high) }
    forecast = Forecast { horizon, value, range }
    forecasts += match rng.below(40) {
      0 | 1 => []
      2 => [forecast, forecast]
      3 => [Forecast { ..forecast, value: F64.nan() }]
      4 => [Forecast { ..forecast, range: Range { low, high: F64.infinity() } }]
      5 => [Forecast { ..forecast, range: Range { low: range.high, high: range.low } }]
      6..=11 => [Forecast { horizon, value }]
      else => [forecast]
    }
  }

  rng.shuffle(edit forecasts)
  forecasts
}

// The second method also gives its own totals for half of the spans, with the same kinds of fault.
fn erratic_totals(known: [Figure], salt: Int) -> List<TotalForecast> {
  if salt == 0 { return [] }
  erratic(known, 100)
    .filter(
      forecast => forecast.horizon < all_spans.size and (forecast.horizon + known.size) % 2 == 0
    )
    .map(forecast => {
      TotalForecast {
        span: all_spans[forecast.horizon],
        value: forecast.value,
        range: forecast.range,
      }
    })
}

fn series_of(world: World) -> List<Series> {
  List.filled_by(world.logs.size, at => {
    Silence { first, due } = world.silences.get(at) else return Series("{at}", world.logs[at])
    stretch = Stretch(first, first + due.size - 1)
    Series.with_zeros("{at}", world.logs[at], stretch, period => due[period - first])
  })
}

fn run_package(world: World) -> Bench {
  var bench = Bench(series_of(world), world.plan)
  bench.run("erratic 0", request => erratic(request.history.figures, 0))
  bench.run_with_totals("erratic 1", request => Reply {
    forecasts: erratic(request.history.figures, 1),
    totals: erratic_totals(request.history.figures, 1),
  })

  bench
}

fn known_at(log: [Figure], moment: Moment) -> List<Figure> {
  log
    .filter(
      figure => figure.published <= moment and not log.any(other => {
        other.period == figure.period and figure.published < other.published <= moment
      })
    )
    .sorted_by(figure => figure.period)
}

// Returns the logs of someone who looks at each period when it's due, and writes 0 if it's unknown.
fn written_out(world: World) -> List<List<Figure>> {
  var logs = world.logs
  for at, silence in world.silences {
    for place, published in silence.due {
      period = silence.first + place
      if not known_at(logs[at], published).any(figure => figure.period == period) {
        logs[at].push(Figure { period, published, value: 0.0 })
      }
    }
  }

  logs
}

fn versions_of(log: [Figure], period: Int) -> List<Figure> {
  log.filter(figure => figure.period == period).sorted_by(figure => figure.published)
}

// `log` has the made-up zeros, and `reported` doesn't.
fn true_value(log: [Figure], reported: [Figure], period: Int, truth: Truth) -> F64? {
  versions = versions_of(log, period)
  match truth {
    :latest => versions.last()?.value
    :first_release => versions_of(reported, period).first()?.value else versions.first()?.value
    :as_of(moment) => versions.last_where(figure => figure.published <= moment)?.value
  }
}

fn repeated(known: [Figure], period: Int, season: Int) -> Answer {
  found = known.last_where(
    figure => figure.period < period and (period - figure.period) % season == 0
  ) else return :missing
  :given(Forecast { horizon: 0, value: found.value })
}

fn judged(forecasts: [Forecast], horizon: Int) -> Answer {
  offered = forecasts.filter(forecast => forecast.horizon == horizon)
  if offered.is_empty() { return :missing }
  [only] = offered else return :invalid
  low = only.range?.low else 0.0
  high = only.range?.high else 0.0
  is_sound = [only.value, low, high].all(number => number.is_finite()) and low <= high
  if is_sound { :given(only) } else { :invalid }
}

fn summed(parts: [Answer]) -> Answer {
  if parts.any(part => part is :invalid) { return :invalid }
  values = parts.filter_map(part => if part is :given(forecast) { forecast.value } else { none })
  if values.size < parts.size { return :missing }
  :given(Forecast { horizon: 0, value: values.sum() })
}

// Returns what a method itself says of the total of these horizons, if anything.
fn own_total(totals: [TotalForecast], horizons: [Int]) -> Answer? {
  offered = totals
    .filter(total => total.span.first == horizons.first() and total.span.last == horizons.last())
    .map(total => Forecast { horizon: 0, value: total.value, range: total.range })
  if offered.is_empty() { none } else { judged(offered, 0) }
}

// Returns each method's answer for one horizon, or for the total of several.
fn answers_to(known: [Figure], origin: Origin, horizons: [Int], seasons: [Int]) -> List<Answer> {
  if horizons is [horizon] {
    return seasons.map(season => repeated(known, origin.period + horizon, season))
      + [0, 1].map(salt => judged(erratic(known, salt), horizon))
  }

  parts = horizons.map(horizon => answers_to(known, origin, [horizon], seasons))
  List.filled_by(seasons.size + 2, method => {
    own = if method < seasons.size { [] } else { erratic_totals(known, method - seasons.size) }
    own_total(own, horizons) else summed(parts.map(answers => answers[method]))
  })
}

fn divided(above: F64, below: F64) -> Measure {
  if below == 0.0 { return :undefined }
  if (above / below).is_finite() { :value(above / below) } else { :overflowed }
}

fn average(values: [F64]) -> Measure { divided(values.sum(), F64(values.size)) }

// A scale of 0 stands for one that's unknown too.
fn scale_of(known: [Figure], season: Int) -> F64 {
  changes = known.filter_map(figure => {
    earlier = try known.first_where(other => other.period == figure.period - season)
    (figure.value - earlier.value).abs()
  })

  if average(changes) is :value(scale) { scale } else { 0.0 }
}

data Row { truth: F64, scale: F64, answers: List<Answer> }

fn Row.forecast(self, method: Int) -> Forecast {
  :given(forecast) = @answers[method] else panic("it was compared")
  forecast
}

fn Row.error(self, method: Int) -> F64 { @forecast(method).value - @truth }

// Compares the methods at one horizon, or on the total of several.
fn model(world: World, horizons: [Int]) -> Comparison {
  logs = written_out(world)
  plan = world.plan
  var origins = plan.origins.sorted_by(origin => (origin.at, origin.period))
  origins.dedup()
  seasons: List<Int> = if plan.season == 1 { [1] } else { [1, plan.season] }
  var rows = List<Row>(), already_known = 0, no_truth = 0
  for at, log in logs {
    for origin in origins {
      known = known_at(log, origin.at)
      periods = horizons.map(horizon => origin.period + horizon)
      truths = periods.filter_map(period => true_value(log, world.logs[at], period, plan.truth))
      if known.any(figure => periods.has(figure.period)) {
        already_known += 1
      } else if truths.size == periods.size {
        rows.push(Row {
          truth: truths.sum(),
          scale: scale_of(known, plan.season) * F64(periods.size),
          answers: answers_to(known, origin, horizons, seasons),
        })
      } else {
        no_truth += 1
      }
    }
  }

  names = ["last value", "last season"][..seasons.size].list() + ["erratic 0", "erratic 1"]
  methods = List.filled_by(names.size, method => method)
  compared = rows.filter(row => row.answers.all(answer => answer is :given(_)))
  scaled = compared.filter(row => row.scale != 0.0)
  with_ranges =
    methods.filter(method => compared.any(row => row.forecast(method).range is not none))
  ranged = compared.filter(row => {
    not with_ranges.is_empty() and with_ranges.all(method => row.forecast(method).range is not none)
  })

  Comparison {
    horizon: horizons[0],
    targets: logs.size * origins.size,
    already_known,
    no_truth,
    incomplete: rows.size - compared.size,
    compared: compared.size,
    unscaled: compared.count(row => row.scale == 0.0),
    ranged: ranged.size,
    scores: methods.map(method => Score {
      method: names[method],
      missing: rows.count(row => row.answers[method] is :missing),
      invalid: rows.count(row => row.answers[method] is :invalid),
      without_range: compared.count(row => row.forecast(method).range is none),
      bias: average(compared.map(row => row.error(method))),
      absolute_error: average(compared.map(row => row.error(method).abs())),
      scaled_error: average(scaled.map(row => row.error(method).abs() / row.scale)),
      against_baselines: methods[..seasons.size].map(
        baseline => relative(compared, method, baseline)
      ),
      coverage: average(ranged.filter_map(row => {
        range = try row.forecast(method).range
        if range.low <= row.truth <= range.high { 1.0 } else { 0.0 }
      })),
      range_width: average(ranged.filter_map(row => {
        row.forecast(method).range.map(range => range.high - range.low)
      })),
    }),
  }
}

fn span_model(world: World, span: Span) -> SpanComparison {
  horizons = [0, 1, 2, 3, 4, 5, 6, 7].filter(horizon => span.first <= horizon <= span.last)
  Comparison {
    targets,
    already_known,
    no_truth,
    incomplete,
    compared,
    unscaled,
    ranged,
    scores,
    ..,
  } = model(world, horizons)

  SpanComparison {
    horizon: span,
    targets,
    already_known,
    no_truth,
    incomplete,
    compared,
    unscaled,
    ranged,
    scores,
  }
}

fn relative(rows: [Row], method: Int, baseline: Int) -> Measure {
  :value(own) = average(rows.map(row => row.error(method).abs())) else return :undefined
  :value(base) = average(rows.map(row => row.error(baseline).abs())) else return :undefined
  divided(own, base)
}

test "every count and measure agrees with the model" (seed: u32) {
  world = random_world(seed)
  bench = run_package(world)
  horizons = [0, 1, 2, 3, 4, 5].filter(horizon => world.plan.horizons.has(horizon))
  expect bench.report().comparisons == horizons.map(horizon => model(world, [horizon]))
  for at, log in world.logs {
    expect bench.report_for("{at}")?.comparisons
      == horizons.map(horizon => model(World { ..world, logs: [log] }, [horizon]))
  }
}

test "every count and measure of a span agrees with the model" (seed: u32) {
  world = random_world(seed)
  bench = run_package(world)
  spans = all_spans.filter(span => world.plan.spans.has(span))
  expect bench.report().span_comparisons == spans.map(span => span_model(world, span))
  for at, log in world.logs {
    expect bench.report_for("{at}")?.span_comparisons
      == spans.map(span => span_model(World { ..world, logs: [log] }, span))
  }
}

test "a trial with zeros agrees with the model" (seed: u32) {
  world = random_world_with_zeros(seed)
  logs = written_out(world)
  bench = run_package(world)
  horizons = [0, 1, 2, 3, 4, 5].filter(horizon => world.plan.horizons.has(horizon))
  spans = all_spans.filter(span => world.plan.spans.has(span))
  report = bench.report()
  expect report.comparisons == horizons.map(horizon => model(world, [horizon]))
  expect report.span_comparisons == spans.map(span => span_model(world, span))
  for at, log in logs {
    expect bench.series[at].figures == log.sorted_by(figure => (figure.published, figure.period))
  }
}

test "both ways of reading a series as of a moment agree with the model" (seed: u32) {
  world = random_world_with_zeros(seed)
  logs = written_out(world)
  for at, series in series_of(world) {
    lookup = Lookup(series)
    for number in reverse -10..30 {
      known = known_at(logs[at], day(number))
      expect series.known_at(day(number)).figures == known
      for period in -10..30 {
        expect lookup.get(period, day(number))
          == known.first_where(figure => figure.period == period)?.value
      }
    }
  }
}

test "adding a span changes no other span's or horizon's scores" (seed: u32) {
  world = random_world(seed)
  report = run_package(world).report()
  for added in world.plan.spans {
    plan = Plan { ..world.plan, spans: world.plan.spans.filter(span => span != added) }
    before = run_package(World { ..world, plan }).report()
    expect before.comparisons == report.comparisons
    expect before.span_comparisons
      == report.span_comparisons.filter(comparison => comparison.horizon != added)
  }
}

// Lists all that a forecaster has been told by the time that it passes `moment`.
fn told_by(moment: Moment, world: World) -> List<Text> {
  var bench = Bench(series_of(world), world.plan)
  var told = List<Text>(), needed = 0
  bench.run("spy", request => {
    asked = "{request.series} {request.origin} {request.horizons} {request.spans}"
    told.push("{asked} {request.history.figures}")
    if request.origin.at <= moment { needed = told.size }
    []
  })

  copy told[..needed]
}

test "a forecaster can't tell whether there's any future at all" (seed: u32) {
  world = each(random_world(seed), random_world_with_zeros(seed))
  for origin in world.plan.origins {
    past = world.logs.map(log => log.filter(figure => figure.published <= origin.at))
    expect told_by(origin.at, world) == told_by(origin.at, World { ..world, logs: past })
  }
}

test "the random trials often have numbers to agree on" {
  scores = List
    .filled_by(100, seed => run_package(random_world(u32(seed))).report())
    .filter_map(report => copy report.score("erratic 1", 1))
  expect scores.count(score => score.scaled_error is :value(_)) >= 25
  expect scores.count(score => score.coverage is :value(_)) >= 25
  expect scores.count(score => score.missing > 0) >= 10
  expect scores.count(score => score.invalid > 0) >= 10
}

test "the random trials often have targets with a scale beside ones without" {
  comparisons = List
    .filled_by(100, seed => run_package(random_world(u32(seed))).report())
    .flat_map(report => report.comparisons)
  expect comparisons.count(comparison => 0 < comparison.unscaled < comparison.compared) >= 10
}

test "the random trials often have totals of every kind" {
  comparisons = List
    .filled_by(200, seed => run_package(random_world(u32(seed))).report())
    .flat_map(report => report.span_comparisons)
  expect comparisons.count(comparison => comparison.already_known > 0) >= 25
  expect comparisons.count(comparison => comparison.no_truth > 0) >= 25
  expect comparisons.count(comparison => 0 < comparison.unscaled < comparison.compared) >= 10

  scores = comparisons.filter_map(comparison => copy comparison.scores.last())
  expect scores.count(score => score.scaled_error is :value(_)) >= 25
  expect scores.count(score => score.coverage is :value(_)) >= 25
  expect scores.count(score => score.without_range > 0) >= 25
  expect scores.count(score => score.missing > 0) >= 10
  expect scores.count(score => score.invalid > 0) >= 10
}

test "the random trials with zeros often score one, revise one, and have both kinds of series" {
  worlds = List.filled_by(100, seed => random_world_with_zeros(u32(seed)))
  expect worlds.count(world => world.silences.size < world.logs.size) >= 25
  expect worlds.count(world => run_package(world).targets.any(target => {
    target.outcome is :truth(truth) and not world.logs[target.series].has(truth)
  })) >= 25

  expect worlds.count(world => written_out(world)[0][world.logs[0].size..]
      .any(zero => { world.logs[0].any(figure => figure.period == zero.period) }))
    >= 25
}

test "the random trials with zeros often score a late figure as a first release" {
  worlds = List.filled_by(200, seed => random_world_with_zeros(u32(seed)))
  expect worlds.count(world => {
    bench = run_package(World { ..world, plan: Plan { ..world.plan, truth: :first_release } })
    bench.targets.any(target => {
      target.outcome is :truth(truth)
        and versions_of(bench.series[target.series].figures, truth.period)[0] != truth
    })
  }) >= 25
}
