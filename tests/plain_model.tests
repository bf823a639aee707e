// A slow, plain model of a trial. It's written from SPEC.md, README.md and NOTES.md, and calls none
// of the package's functions. Keep it so, or one slip would change both.
import backtest {
  Estimate, Figure, Forecast, Horizon, Measure, Origin, Report, Score, TotalForecast, Truth,
}
import /src/scoring { Comparison }
import ./random_trials { World, all_spans, erratic, erratic_totals }

// Returns the report that a trial of the two erratic methods should give.
pub fn expected_report(world: World) -> Report {
  plan = world.plan
  every_horizon = [0, 1, 2, 3, 4, 5, 6, 7]
  Report {
    baselines: baseline_names(plan.season),
    comparisons: every_horizon
      .filter(horizon => plan.horizons.has(horizon))
      .map(horizon => comparison_on(world, Horizon(horizon), [horizon])),
    span_comparisons: all_spans.filter(span => plan.spans.has(span)).map(span => {
      covered = every_horizon.filter(horizon => span.first <= horizon <= span.last)
      comparison_on(world, span, covered)
    }),
  }
}

fn baseline_names(season: Int) -> List<Text> {
  if season == 1 { ["last value"] } else { ["last value", "last season"] }
}

// A target or a total that has a truth.
data Row { truth: F64, scale: F64, answers: List<Answer> }

type Answer = given(Estimate) | missing | invalid

fn Row.forecast(self, method: Int) -> Estimate {
  :given(forecast) = @answers[method] else panic("it was compared")
  forecast
}

fn Row.error(self, method: Int) -> F64 { @forecast(method).value - @truth }

// Compares the methods at one horizon, or on the total of several. `label` is that horizon or span.
fn comparison_on<Ahead: Plain>(world: World, label: Ahead, horizons: [Int]) -> Comparison<Ahead> {
  logs = written_out(world)
  plan = world.plan
  var origins = plan.origins.sorted_by(origin => (origin.at, origin.period))
  origins.dedup()
  seasons: List<Int> = if plan.season == 1 { [1] } else { [1, plan.season] }
  var rows = List<Row>(), already_known = 0, no_truth = 0
  for at, log in logs {
    for origin in origins {
      known = known_at(log, origin.at)
      periods = horizons.map(horizon => origin.period + horizon)
      truths = periods.filter_map(period => true_value(log, world.logs[at], period, plan.truth))
      if known.any(figure => periods.has(figure.period)) {
        already_known += 1
      } else if truths.size == periods.size {
        rows.push(Row {
          truth: truths.sum(),
          scale: scale_of(known, plan.season) * F64(periods.size),
          answers: answers_to(known, origin, horizons, seasons),
        })
      } else {
        no_truth += 1
      }
    }
  }

  names = baseline_names(plan.season) + ["erratic 0", "erratic 1"]
  methods = List.filled_by(names.size, method => method)
  compared = rows.filter(row => row.answers.all(answer => answer is :given(_)))
  scaled = compared.filter(row => row.scale != 0.0)
  with_ranges =
    methods.filter(method => compared.any(row => row.forecast(method).range is not none))
  ranged = compared.filter(row => {
    not with_ranges.is_empty() and with_ranges.all(method => row.forecast(method).range is not none)
  })

  Comparison {
    horizon: label,
    targets: logs.size * origins.size,
    already_known,
    no_truth,
    incomplete: rows.size - compared.size,
    compared: compared.size,
    unscaled: compared.count(row => row.scale == 0.0),
    ranged: ranged.size,
    scores: methods.map(method => Score {
      method: names[method],
      missing: rows.count(row => row.answers[method] is :missing),
      invalid: rows.count(row => row.answers[method] is :invalid),
      without_range: compared.count(row => row.forecast(method).range is none),
      bias: average(compared.map(row => row.error(method))),
      absolute_error: average(compared.map(row => row.error(method).abs())),
      scaled_error: average(scaled.map(row => row.error(method).abs() / row.scale)),
      against_baselines: methods[..seasons.size].map(
        baseline => relative(compared, method, baseline)
      ),
      coverage: average(ranged.filter_map(row => {
        range = try row.forecast(method).range
        if range.low <= row.truth <= range.high { 1.0 } else { 0.0 }
      })),
      range_width: average(ranged.filter_map(row => {
        row.forecast(method).range.map(range => range.high - range.low)
      })),
    }),
  }
}

// What was known, and what's true.

pub fn known_at(log: [Figure], moment: Moment) -> List<Figure> {
  log
    .filter(
      figure => figure.published <= moment and not log.any(other => {
        other.period == figure.period and figure.published < other.published <= moment
      })
    )
    .sorted_by(figure => figure.period)
}

// Returns the logs of someone who looks at each period when it's due, and writes 0 if it's unknown.
pub fn written_out(world: World) -> List<List<Figure>> {
  var logs = world.logs
  for at, silence in world.silences {
    for place, published in silence.due {
      period = silence.first + place
      if not known_at(logs[at], published).any(figure => figure.period == period) {
        logs[at].push(Figure { period, published, value: 0.0 })
      }
    }
  }

  logs
}

pub fn versions_of(log: [Figure], period: Int) -> List<Figure> {
  log.filter(figure => figure.period == period).sorted_by(figure => figure.published)
}

// `log` has the made-up zeros, and `reported` doesn't.
fn true_value(log: [Figure], reported: [Figure], period: Int, truth: Truth) -> F64? {
  versions = versions_of(log, period)
  match truth {
    :latest => versions.last()?.value
    :first_release => versions_of(reported, period).first()?.value else versions.first()?.value
    :as_of(moment) => versions.last_where(figure => figure.published <= moment)?.value
  }
}

// What each method answers.

// Returns each method's answer for one horizon, or for the total of several.
fn answers_to(known: [Figure], origin: Origin, horizons: [Int], seasons: [Int]) -> List<Answer> {
  if horizons is [horizon] {
    return seasons.map(season => repeated(known, origin.period + horizon, season))
      + [0, 1].map(salt => own_forecast(erratic(known, salt), horizon))
  }

  parts = horizons.map(horizon => answers_to(known, origin, [horizon], seasons))
  List.filled_by(seasons.size + 2, method => {
    own = if method < seasons.size { [] } else { erratic_totals(known, method - seasons.size) }
    own_total(own, horizons) else summed(parts.map(answers => answers[method]))
  })
}

fn repeated(known: [Figure], period: Int, season: Int) -> Answer {
  found = known.last_where(
    figure => figure.period < period and (period - figure.period) % season == 0
  ) else return :missing
  :given(Estimate { value: found.value })
}

fn own_forecast(forecasts: [Forecast], horizon: Int) -> Answer {
  offered = forecasts
    .filter(forecast => forecast.horizon == horizon)
    .map(forecast => Estimate { value: forecast.value, range: forecast.range })
  if offered.is_empty() { :missing } else { judged(offered) }
}

// Returns what a method itself says of the total of these horizons, if anything.
fn own_total(totals: [TotalForecast], horizons: [Int]) -> Answer? {
  offered = totals
    .filter(total => total.span.first == horizons.first() and total.span.last == horizons.last())
    .map(total => Estimate { value: total.value, range: total.range })
  if offered.is_empty() { none } else { judged(offered) }
}

fn judged(offered: [Estimate]) -> Answer {
  [only] = offered else return :invalid
  low = only.range?.low else 0.0
  high = only.range?.high else 0.0
  is_sound = [only.value, low, high].all(number => number.is_finite()) and low <= high
  if is_sound { :given(only) } else { :invalid }
}

fn summed(parts: [Answer]) -> Answer {
  if parts.any(part => part is :invalid) { return :invalid }
  values = parts.filter_map(part => if part is :given(forecast) { forecast.value } else { none })
  if values.size < parts.size { return :missing }
  :given(Estimate { value: values.sum() })
}

// How the measures are worked out.

fn divided(above: F64, below: F64) -> Measure {
  if below == 0.0 { return :undefined }
  if (above / below).is_finite() { :value(above / below) } else { :overflowed }
}

fn average(values: [F64]) -> Measure { divided(values.sum(), F64(values.size)) }

// A scale of 0 stands for one that's unknown too.
fn scale_of(known: [Figure], season: Int) -> F64 {
  changes = known.filter_map(figure => {
    earlier = try known.first_where(other => other.period == figure.period - season)
    (figure.value - earlier.value).abs()
  })

  if average(changes) is :value(scale) { scale } else { 0.0 }
}

fn relative(rows: [Row], method: Int, baseline: Int) -> Measure {
  :value(own) = average(rows.map(row => row.error(method).abs())) else return :undefined
  :value(base) = average(rows.map(row => row.error(baseline).abs())) else return :undefined
  divided(own, base)
}
