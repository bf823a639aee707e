// Series in which silence means zero, as a user would write them.
import backtest {
  Bench, Figure, Horizon, Measure, Outcome, Plan, Report, Series, Span, Stretch, Truth,
}
import /src/samples { after, after_each, daily, day, figure, flat, headings, next_day, on_time }

fn sales(reported: [Figure], first: Int, last: Int) -> Series {
  Series.with_zeros("sales", reported, Stretch(first, last), next_day)
}

fn values_on(series: Series, number: Int) -> List<(Int, F64)> {
  series.known_at(day(number)).figures.map(known => (known.period, known.value))
}

fn zero_against_two(series: [Series]) -> Bench {
  var bench =
    Bench(copy series, Plan { origins: [2, 5].map(after), horizons: [1], spans: [Span(1, 3)] })
  bench.run("zero", request => flat(request, 0.0))
  bench.run("two", request => flat(request, 2.0))
  bench
}

fn sixes() -> List<Figure> { [2, 5, 8].map(period => on_time(period, 6.0)) }

test "the report is the same as with the zeros written out" {
  written = List.filled_by(9, period => on_time(period, if period % 3 == 2 { 6.0 } else { 0.0 }))
  report = zero_against_two([sales(sixes(), 0, 8)]).report()
  expect "{report}" == "{zero_against_two([Series("sales", written)]).report()}"
  expect headings(report) == [
    "Horizon 1: compared on 2 of 2 targets",
    "Total of horizons 1 to 3: compared on 2 of 2 targets",
  ]

  (method, error) = each(("two", 0.0), ("zero", 6.0), ("last value", 12.0))
  expect report.total_score(method, Span(1, 3))?.absolute_error == :value(error)
}

test "a series that's made the usual way keeps its gaps, even beside one with zeros" {
  bench = zero_against_two([Series("usual", sixes()), sales(sixes(), 0, 8)])
  expect headings(bench.report_for("usual") else panic("it's there")) == [
    "Horizon 1: compared on 0 of 2 targets (2 with no truth)",
    "Total of horizons 1 to 3: compared on 0 of 2 targets (2 with no truth)",
  ]

  expect headings(bench.report()) == [
    "Horizon 1: compared on 2 of 4 targets (2 with no truth)",
    "Total of horizons 1 to 3: compared on 2 of 4 targets (2 with no truth)",
  ]
}

test "a zero is in the history, the truths, the baselines and the scale" {
  var bench =
    Bench([sales([on_time(1, 4.0)], 0, 5)], Plan { origins: [after(3)], horizons: [1, 2, 3] })
  bench.run("one", request => {
    expect request.history.figures
      == [figure(0, 1, 0.0), figure(1, 2, 4.0), figure(2, 3, 0.0), figure(3, 4, 0.0)]
    flat(request, 1.0)
  })

  report = bench.report()
  for horizon in [1, 2] {
    expect report.score("last value", horizon)?.absolute_error == :value(0.0)
    expect report.score("one", horizon)?.absolute_error == :value(1.0)
  }

  expect bench.targets.all(target => target.scale == :value(8.0 / 3.0))
  expect "{report}".lines().count(line => line.starts_with("one") and line.contains(" 0.38 ")) == 2
  expect bench.targets[2].outcome == :no_truth
}

test "a product that never sold needs no figures" {
  report = Bench([sales([], 0, 3)], Plan { origins: [1, 2].map(after), horizons: [1] }).report()
  expect headings(report) == ["Horizon 1: compared on 2 of 2 targets, 2 without a scale"]
  expect report.score("last value", 1)?.absolute_error == :value(0.0)
  expect report.score("last value", 1)?.scaled_error == :undefined
}

test "outside the stretch, figures are kept and gaps stay gaps" {
  series = sales([on_time(0, 5.0), on_time(3, 7.0), on_time(6, 9.0)], 2, 4)
  expect values_on(series, 7) == [(0, 5.0), (2, 0.0), (3, 7.0), (4, 0.0), (6, 9.0)]
}

test "a reported figure is kept as it is, if it's early, revised or negative" {
  series = sales([on_time(0, 3.0), figure(0, 10, -2.0), figure(2, 1, 8.0)], 0, 2)
  expect values_on(series, 1) == [(0, 3.0), (2, 8.0)]
  expect values_on(series, 2) == [(0, 3.0), (1, 0.0), (2, 8.0)]
  expect values_on(series, 10) == [(0, -2.0), (1, 0.0), (2, 8.0)]
}

test "a zero isn't known, or a truth, until it's due" {
  reported = [figure(0, 3, 5.0), figure(1, 4, 2.0)]
  series = Series.with_zeros("sales", reported, Stretch(0, 4), period => day(period + 3))
  (truth, outcome, bias) = each(
    (Truth.latest, Outcome.truth(figure(4, 7, 0.0)), Measure.value(2.0)),
    (Truth.as_of(day(6)), Outcome.no_truth, Measure.undefined),
  )

  var bench = Bench([series], Plan { origins: [after(3)], horizons: [0, 1], truth })
  bench.run("zero", request => {
    expect request.history.figures == reported
    flat(request, 0.0)
  })

  expect bench.targets.map(target => target.outcome) == [:truth(figure(3, 6, 0.0)), outcome]
  expect bench.report().score("last value", 0)?.bias == :value(2.0)
  expect bench.report().score("last value", 1)?.bias == bias
}

test "a late figure revises a zero, so that no gap gives it away" {
  series = sales([figure(1, 5, 7.0)], 0, 2)
  expect series.known_at(day(5) - 1us).figures == sales([], 0, 2).figures
  expect values_on(series, 5) == [(0, 0.0), (1, 7.0), (2, 0.0)]

  truth = each(Truth.latest, Truth.first_release)
  plan = Plan { origins: [0, 1].map(after), horizons: [0, 1], truth }
  expect Bench([series], plan).targets[1..3].map(target => target.outcome)
    == [:truth(figure(1, 5, 7.0)), :already_known]
}

test "a figure is only late after the very moment that it's due" {
  (delay, count) = each((-1us, 1), (0us, 1), (1us, 2))
  reported = Figure { period: 0, published: next_day(0) + delay, value: 7.0 }
  series = sales([reported], 0, 0)
  expect series.figures.size == count and series.figures.last() == reported
}

test "the rule is only asked about the stretch, and its moments may be in any order" {
  due = [day(9), day(4), day(4)]
  reported = [on_time(-1, 1.0), on_time(3, 1.0)]
  series = Series.with_zeros("sales", reported, Stretch(0, 2), period => due[period])
  expect values_on(series, 4) == [(-1, 1.0), (1, 0.0), (2, 0.0), (3, 1.0)]
  expect series.figures.last() == figure(0, 9, 0.0)
}

test "a stretch may be at either end of the periods" {
  (lowest, highest) = (Int.min_value(), Int.max_value())
  reported = [figure(lowest, 0, 1.0), figure(highest, 0, 2.0)]
  first = each(lowest, highest - 1)
  series = Series.with_zeros("sales", reported, Stretch(first, first + 1), _ => day(1))
  silent = if first == lowest { lowest + 1 } else { highest - 1 }
  expect series.figures == reported[..] + [figure(silent, 1, 0.0)]
}

test "a series with a bad stretch is refused" {
  expect sales([], 3, 3).figures == [on_time(3, 0.0)]
  expect sales([], -2, 1).figures == [-2, -1, 0, 1].map(period => on_time(period, 0.0))
  expect sales([], 5, 4) fails :empty(5, 4)
  expect sales([], 0, 1_000_000) fails :too_long(0, 1_000_000)
  expect sales([], Int.min_value(), Int.max_value()) fails :too_long(_, _)
}

test "the other reasons to refuse a series apply, in the stretch and outside it" {
  period = each(1, 9)
  expect sales([on_time(period, F64.nan())], 0, 3) fails :not_finite("sales", _)
  expect sales([on_time(period, 1.0), on_time(period, 2.0)], 0, 3) fails :conflicting("sales", _)
}

// "zero" and "ten" are tried from the origins after periods 5 to 24.
fn zero_against_ten(series: Series, horizon: Horizon, truth: Truth = :latest) -> Report {
  var bench = Bench([series], Plan { origins: after_each(5, 24), horizons: [horizon], truth })
  bench.run("zero", request => flat(request, 0.0))
  bench.run("ten", request => flat(request, 10.0))
  bench.report()
}

fn errors(report: Report) -> List<(Text, Measure)> {
  report.comparisons[0].scores.map(score => (score.method, score.absolute_error))
}

test "sales that are all a minute late are still the first releases" {
  reported =
    List.filled_by(30, period => Figure { period, published: next_day(period) + 1m, value: 10.0 })
  report = zero_against_ten(sales(reported, 0, 29), 1, :first_release)
  expect headings(report) == ["Horizon 1: compared on 20 of 20 targets"]
  expect errors(report)
    == [("last value", :value(10.0)), ("zero", :value(10.0)), ("ten", :value(0.0))]
}

// Periods 2 and 5 are late, period 3 is reported as 0, and periods 1 and 4 are never reported.
fn stragglers() -> List<Figure> {
  [
    on_time(0, 2.0),
    figure(2, 10, 4.0),
    figure(2, 20, 7.0),
    on_time(3, 0.0),
    figure(3, 20, 5.0),
    figure(5, 30, -3.0),
  ]
}

fn four_ahead(series: Series, truth: Truth) -> Bench {
  Bench([series], Plan { origins: [after(1)], horizons: [1, 2, 3, 4], spans: [Span(1, 4)], truth })
}

fn truths(bench: Bench) -> List<F64> {
  bench.targets.filter_map(target => {
    if target.outcome is :truth(truth) { truth.value } else { none }
  })
}

test "a first release is only a made-up zero if nothing was ever reported" {
  bench = four_ahead(sales(stragglers(), 0, 5), :first_release)
  expect truths(bench) == [4.0, 0.0, 0.0, -3.0]
  expect bench.totals[0].outcome == :truth(1.0)
  expect bench.targets[0].outcome == :truth(figure(2, 10, 4.0))
}

test "in the other truths, a late period is a zero until its figure comes" {
  latest = four_ahead(sales(stragglers(), 0, 5), :latest)
  expect truths(latest) == [7.0, 5.0, 0.0, -3.0] and latest.totals[0].outcome == :truth(9.0)

  earlier = four_ahead(sales(stragglers(), 0, 5), :as_of(day(15)))
  expect truths(earlier) == [4.0, 0.0, 0.0, 0.0] and earlier.totals[0].outcome == :truth(4.0)
}

test "a late period is a zero in the history and the scale, and already known, whatever the truth" {
  plan = Plan { origins: [after(2)], horizons: [0], truth: :first_release }
  var bench = Bench([sales(stragglers(), 0, 5)], plan)
  bench.run("zero", request => {
    expect request.history.figures.map(known => known.value) == [2.0, 0.0, 0.0]
    flat(request, 0.0)
  })

  expect bench.targets[0].outcome == :already_known and bench.targets[0].scale == :value(1.0)
}

test "a zero that's written out is a reported figure, and so a first release" {
  written = Series("sales", stragglers() + [1, 2, 4, 5].map(period => on_time(period, 0.0)))
  expect written.figures == sales(stragglers(), 0, 5).figures
  expect truths(four_ahead(written, :first_release)) == [0.0, 0.0, 0.0, 0.0]
}

test "a series equals one with its zeros written out, unless a late figure revises one" {
  expect sales([on_time(1, 7.0)], 0, 2) == Series("sales", daily([0.0, 7.0, 0.0]))

  late = sales([figure(1, 5, 7.0)], 0, 2)
  copied = Series("sales", late.figures)
  expect copied.figures == late.figures and copied != late

  plan = Plan { origins: [after(0)], horizons: [1], truth: :first_release }
  expect truths(Bench([late], plan)) == [7.0]
  expect truths(Bench([copied], plan)) == [0.0]
}

// Every other day sells 10, and a day is due at 06:00 the next morning.
fn alternating(published: fn(Int) -> Moment) -> Series {
  reported =
    List.filled_by(15, n => Figure { period: 2 * n, published: published(2 * n), value: 10.0 })
  Series.with_zeros("sales", reported, Stretch(0, 29), next_morning)
}

fn next_morning(period: Int) -> Moment { next_day(period) + 6h }

// README.md gives this limit. The sales come at 22:00, or at the start of their own day.
test "a starting point between a period's sales and its due time leaves only zeros to score" {
  (time_of_day, horizon) = each((22h, Horizon(0)), (0h, Horizon(1)))
  report = zero_against_ten(alternating(period => day(period) + time_of_day), horizon)
  expect headings(report) == ["Horizon {horizon}: compared on 10 of 20 targets (10 already known)"]
  expect errors(report)[1..] == [("zero", :value(0.0)), ("ten", :value(10.0))]
}

test "with each sale published when it's due, every day is scored" {
  horizon = each(Horizon(0), Horizon(1))
  report = zero_against_ten(alternating(next_morning), horizon)
  expect headings(report) == ["Horizon {horizon}: compared on 20 of 20 targets"]
  expect errors(report)[1..] == [("zero", :value(5.0)), ("ten", :value(5.0))]
}

test "so is every day at a horizon whose sales can't be out yet" {
  (time_of_day, horizon) = each((22h, Horizon(1)), (0h, Horizon(2)))
  report = zero_against_ten(alternating(period => day(period) + time_of_day), horizon)
  expect headings(report) == ["Horizon {horizon}: compared on 20 of 20 targets"]
  expect errors(report)[1..] == [("zero", :value(5.0)), ("ten", :value(5.0))]
}
