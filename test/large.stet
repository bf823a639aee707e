// Runs trials of a realistic size, and checks their reports and how long they take.
import backtest {
  Answer, Bench, Figure, Forecast, Horizon, Lookup, Origin, Plan, Score, Season, Series, Span,
  Stretch, last_season,
}
import tasks

// This is six times what the slowest trial should take, to allow for a slow machine.
const usual_limit = 12s

fn time_of<E>(trial: fn() fails E) -> Duration fails E {
  start = Clock.monotonic()
  trial()
  Clock.monotonic() - start
}

// Runs a trial, and prints how long it took or why it was stopped. The limit is on CPU time, so a
// busy machine can only make it looser.
fn passes_within<E: Copy>(limit: Duration, title: Str, trial: fn() fails E) -> Bool {
  limits = tasks.Limits { cpu: :total(limit) }
  taken = tasks.isolated(limits: limits, () => time_of(trial)) catch tasks.StopReport(stop) {
    Console.print("{title}: {stop}")
    return false
  }

  Console.print("{title}: {taken}, of {limit} allowed")
  true
}

fn is_quick<E: Copy>(title: Str, trial: fn() fails E) -> Bool {
  passes_within(usual_limit, title, trial)
}

fn hour(number: Int) -> Moment { Moment.epoch() + 1h * number }

// Each period's first figure is one too low. Its revision, five periods later, is its own number.
fn rising(name: Str, size: Int) -> Series {
  var figures = List<Figure>()
  for period in 0..size {
    figures.push(Figure { period, published: hour(period + 1), value: F64(period - 1) })
    figures.push(Figure { period, published: hour(period + 6), value: F64(period) })
  }

  Series(name, figures)
}

fn shops(count: Size, size: Int) -> List<Series> {
  List.filled_by(count, n => rising("shop {n.zero_pad(6)}", size))
}

// The older half of the history turns up late, at the hour that `arrival` gives for each period.
fn backfilled(size: Int, arrival: fn(Int) -> Int) -> Series {
  Series("backfilled", List.filled_by(size, period => Figure {
    period,
    published: hour(if period < size / 2 { arrival(period) } else { period + 1 }),
    value: F64(period),
  }))
}

// There are only figures from 09:00 to 17:00, so the last value is 17 too low once a day.
fn office(size: Int) -> Series {
  open_hours = List.filled_by(size, period => period).filter(period => 9 <= period % 24 < 17)
  Series("office", open_hours.map(period => {
    Figure { period, published: hour(period + 1), value: F64(period) }
  }))
}

fn hourly(first: Int, count: Size) -> Plan {
  origins = List.filled_by(count, n => Origin { at: hour(first + n), period: first + n - 1 })
  Plan { origins, horizons: [1, 2, 3, 6, 12, 24], season: 24 }
}

// `compared` is for each series and horizon, and `bias` is the last value's at horizon 1.
fn run_trial(series: [Series], plan: Plan, compared: Int, bias: F64) {
  var bench = Bench(copy series, plan)
  bench.run("exact", request => {
    request.horizons.map(horizon => Forecast { horizon, value: F64(request.period(horizon)) })
  })

  report = bench.report()
  is_right = report.comparisons.all(comparison => comparison.compared == series.size * compared)
    and report.comparisons.all(comparison => comparison.scores.last()?.scaled_error == :value(0.0))
    and report.score("last value", 1)?.bias == :value(bias)
    and series.all(one => bench.report_for(one.name)?.comparisons[0].compared == compared)
  if not is_right { panic("the report is wrong:\n{report}") }
}

// The series are made before the limit starts.
fn passes(title: Str, series: [Series], plan: Plan, compared: Int, bias: F64) -> Bool {
  is_quick(title, () => run_trial(series, plan, compared, bias))
}

// Each of 1,000 shops orders every week for a year.
fn try_orders(series: [Series], horizons: [Horizon], spans: [Span]) {
  origins = List.filled_by(52, week => Origin { at: hour(28 + 7 * week), period: 27 + 7 * week })
  var bench =
    Bench(copy series, Plan { origins, horizons: copy horizons, spans: copy spans, season: 7 })
  bench.run("exact", request => {
    request.horizons.map(horizon => Forecast { horizon, value: F64(request.period(horizon)) })
  })

  // The last value is 1 too low, and another 1 for each period ahead.
  report = bench.report()
  is_right = report.span_comparisons.all(comparison => comparison.compared == 52_000)
    and spans.all(span => {
      shortfall = span.size() * (span.first + span.last + 2) / 2
      report.total_score("last value", span)?.bias == :value(-F64(shortfall))
        and report.total_score("exact", span)?.absolute_error == :value(0.0)
    })

  if not is_right { panic("the report is wrong:\n{report}") }
}

fn is_span_as_cheap_as_its_horizons() -> Bool {
  series = shops(1000, 420)
  listed = time_of(() => try_orders(series, List.filled_by(28, n => Horizon(n + 1)), []))
  lead_time = Span { first: 1, last: 28 }
  passes_within(listed * 2, "a span of 28 days", () => try_orders(series, [], [lead_time]))
}

// Each product sells in one period of every five.
fn try_slow_sellers(count: Size, size: Size, are_zeros_written: Bool) {
  series = List.filled_by(count, n => {
    figures = List.filled_by(size, period => {
      Figure { period, published: hour(period + 1), value: if period % 5 == 0 { 5.0 } else { 0.0 } }
    })

    if are_zeros_written { return Series("{n}", figures) }
    sales = figures.filter(figure => figure.value != 0.0)
    Series.with_zeros("{n}", sales, Stretch(0, size - 1), period => hour(period + 1))
  })

  // Every total is 15. The last value makes it 0 at four origins of five, and 75 at the other.
  lead_time = Span(1, 15)
  report = Bench(series, Plan { ..hourly(size - 100, 50), spans: [lead_time] }).report()
  is_right = report.comparisons.all(comparison => comparison.compared == count * 50)
    and report.total_score("last value", lead_time)?.absolute_error == :value(24.0)
  if not is_right { panic("the report is wrong:\n{report}") }
}

// The two should cost the same. The limit allows for noise.
fn are_zeros_as_cheap_as_written_ones(title: Str, count: Size, size: Size) -> Bool {
  written = time_of(() => try_slow_sellers(count, size, true))
  passes_within(written * 3, title, () => try_slow_sellers(count, size, false))
}

// The load is forecast to be the weather of the origin's period, which is the same as its last
// value until it's revised, a day later.
fn forecast_from_weather(is_revised: Bool) {
  figures = List.filled_by(87_600, period => {
    Figure { period, published: hour(period + 1), value: F64(period % 100) }
  })

  revisions =
    figures.map(first => Figure { ..first, published: first.published + 24h, value: 1000.0 })
  weather = Lookup(Series("weather", if is_revised { figures + revisions } else { figures }))
  var bench =
    Bench([Series("load", figures)], Plan { origins: hourly(1, 87_600).origins, horizons: [1] })
  bench.run("weather", request => {
    value = weather.get(request.origin.period, request.origin.at) else return []
    [Forecast { horizon: 1, value }]
  })

  report = bench.report()
  is_right = report.comparisons[0].compared == 87_599
    and report.comparisons[0].scores is [last, own]
    and Score { ..own, method: last.method } == last
    and own.absolute_error is :value(error)
    and error.to_fixed(2) == "1.98"
  if not is_right { panic("the report is wrong:\n{report}") }
}

// The forecaster calls the baseline with a season of its own. No horizon is beyond that season, so
// an open hour repeats the one a season before it, and a closed hour has no forecast.
fn repeat_office_hours(season: Season, planned: Season) {
  horizons = List.filled_by(24, n => Horizon(n + 1))
  var bench = Bench([office(87_600)], Plan { ..hourly(1, 87_600), horizons, season: planned })
  bench.run("same hour", request => last_season(request, season))
  for target in bench.targets {
    period = target.origin.period + target.horizon - season
    expected: Answer = if period >= 0 and 9 <= period % 24 < 17 {
      :given(Forecast { horizon: target.horizon, value: F64(period) })
    } else {
      :missing
    }

    if target.answers.last() != expected { panic("the forecast from {target.origin} is wrong") }
  }
}

fn main() -> u8 {
  at_once = backfilled(175_200, _ => 175_150)
  by_the_day = backfilled(175_200, period => 175_200 - period / 24 * 24)
  far_ahead = Plan { ..hourly(50, 15), horizons: List.filled_by(35_040, n => Horizon(n + 1)) }
  brief = Plan { ..hourly(3, 1), horizons: [1], season: 1 }
  results = [
    passes("ten years of hours", [rising("load", 87_700)], hourly(50, 87_600), 87_600, -2.0),
    passes("ten years of office hours", [office(87_700)], hourly(50, 87_600), 29_200, -3.0),
    passes("35,040 horizons", [rising("load", 36_000)], far_ahead, 15, -2.0),
    passes("1,000 series", shops(1000, 400), hourly(200, 100), 100, -2.0),
    passes("200,000 series", shops(200_000, 4), brief, 1, -2.0),
    passes("a backfill", [at_once], hourly(175_100, 70), 70, -1.0),
    passes("a backfill of a day each day", [by_the_day], hourly(87_650, 87_500), 87_500, -1.0),
    is_span_as_cheap_as_its_horizons(),
    are_zeros_as_cheap_as_written_ones("1,000 slow sellers", 1000, 730),
    are_zeros_as_cheap_as_written_ones("the longest stretch", 1, 1_000_000),
    is_quick("reading the weather", () => forecast_from_weather(false)),
    is_quick("reading revised weather", () => forecast_from_weather(true)),
    is_quick("yesterday in a daily plan", () => repeat_office_hours(24, 24)),
    is_quick("yesterday in a weekly plan", () => repeat_office_hours(24, 168)),
    is_quick("last week in a daily plan", () => repeat_office_hours(168, 24)),
    is_quick("last week in a weekly plan", () => repeat_office_hours(168, 168)),
  ]

  if results.has(false) { 1 } else { 0 }
}
