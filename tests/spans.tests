// Whole trials with spans, as a user would write them.
import backtest {
  Bench, Estimate, Figure, Forecast, Plan, Range, Reply, Score, Series, Span, TotalForecast,
}
import /src/samples { after, daily, day, flat, headings }

fn sales(values: [F64]) -> List<Series> { [Series("sales", daily(values))] }

test "the method that's best on single days may be worse on their total" {
  plan = Plan { origins: [2, 5].map(after), horizons: [1], spans: [Span(1, 3)] }
  var bench = Bench(sales([0.0, 0.0, 6.0, 0.0, 0.0, 6.0, 0.0, 0.0, 6.0]), plan)
  bench.run("zero", request => {
    expect request.horizons == [1, 2, 3]
    flat(request, 0.0)
  })

  bench.run("two", request => flat(request, 2.0))

  expect bench.totals.map(total => total.scale) == [:value(9.0), :value(10.8)]
  expect "{bench.report()}" == """
    Horizon 1: compared on 2 of 2 targets
    method      missing  invalid  bias  error  scaled  vs last value  no range   coverage      width
    last value        0        0  6.00   6.00    1.83           1.00         2  undefined  undefined
    zero              0        0  0.00   0.00    0.00           0.00         2  undefined  undefined
    two               0        0  2.00   2.00    0.61           0.33         2  undefined  undefined

    Total of horizons 1 to 3: compared on 2 of 2 targets
    method      missing  invalid   bias  error  scaled  vs last value  no range   coverage      width
    last value        0        0  12.00  12.00    1.22           1.00         2  undefined  undefined
    zero              0        0  -6.00   6.00    0.61           0.50         2  undefined  undefined
    two               0        0   0.00   0.00    0.00           0.00         2  undefined  undefined

    """
}

test "a total is scored against the revisions that the plan asks for" {
  figures = daily([10.0, 20.0, 30.0, 40.0]) + [
    Figure { period: 2, published: day(10), value: 35.0 },
    Figure { period: 3, published: day(20), value: 50.0 },
  ]

  latest = Plan { origins: [after(1)], spans: [Span(1, 2)] }
  (plan, bias) = each(
    (latest, -45.0),
    (Plan { ..latest, truth: :first_release }, -30.0),
    (Plan { ..latest, truth: :as_of(day(15)) }, -35.0),
  )

  report = Bench([Series("sales", figures)], plan).report()
  expect report.total_score("last value", Span(1, 2))?.bias == :value(bias)
}

test "the heading counts the totals that can't be scored" {
  figures = daily([10.0; 8]).filter(figure => figure.period is not 3 | 4)
    + [Figure { period: 3, published: day(2), value: 10.0 }]
  plan = Plan { origins: [0, 1, 2, 3, 5, 6].map(after), spans: [Span(1, 2)] }
  expect headings(Bench([Series("sales", figures)], plan).report()) == [
    "Total of horizons 1 to 2: compared on 2 of 6 targets"
      + " (2 with no truth, 2 already known), 2 without a scale",
  ]
}

test "part of a span never passes for the whole, nor a sum for an invalid total" {
  span = Span(1, 2)
  plan = Plan { origins: [1, 2, 3, 4].map(after), spans: [span] }
  var bench = Bench(sales([1.0, 2.0, 3.0, 4.0, 5.0, 6.0, 7.0, 8.0]), plan)
  backward = TotalForecast { span, value: 12.0, range: Range { low: 14.0, high: 10.0 } }
  bench.run_with_totals("patchy", request => match request.origin.period {
    1 => Reply { forecasts: [Forecast { horizon: 1, value: 6.0 }] }
    2 => Reply { forecasts: [Forecast { horizon: 2, value: F64.nan() }] }
    3 => Reply { forecasts: flat(request, 6.0), totals: [backward] }
    else => Reply { forecasts: flat(request, 6.0) }
  })

  report = bench.report()
  expect headings(report)
    == ["Total of horizons 1 to 2: compared on 1 of 4 targets (3 lacking a forecast)"]
  expect report.total_score("patchy", span) is some(Score { missing: 1, invalid: 2, .. })
  expect report.total_score("patchy", span)?.bias == :value(-1.0)
}

test "only a method's own total has a range, and it's no forecast for a single horizon" {
  span = Span(1, 2)
  plan = Plan { origins: [1, 2].map(after), horizons: [2], spans: [span] }
  var bench = Bench(sales([10.0, 14.0, 12.0, 18.0, 16.0]), plan)
  bench.run("daily", request => request.horizons.map(horizon => {
    Forecast { horizon, value: 15.0, range: Range { low: 10.0, high: 20.0 } }
  }))

  bench.run_with_totals("direct", _ => Reply {
    totals: [TotalForecast { span, value: 31.0, range: Range { low: 28.0, high: 33.0 } }],
  })

  bench.run_with_totals("both", request => Reply {
    forecasts: flat(request, 15.0),
    totals: [TotalForecast { span, value: 36.0, range: Range { low: 30.0, high: 40.0 } }],
  })

  report = bench.report()
  expect headings(report) == [
    "Horizon 2: compared on 0 of 2 targets (2 lacking a forecast)",
    "Total of horizons 1 to 2: compared on 2 of 2 targets, ranges on 2",
  ]

  expect report.score("direct", 2)?.missing == 2
  expect "{report}".lines()[8..] == [
    "method      missing  invalid   bias  error  scaled  vs last value  no range   coverage      width",
    "last value        0        0  -6.00   6.00    0.96           1.00         2  undefined  undefined",
    "daily             0        0  -2.00   2.00    0.33           0.33         2  undefined  undefined",
    "direct            0        0  -1.00   2.00    0.31           0.33         0      50.0%       5.00",
    "both              0        0   4.00   4.00    0.54           0.67         0     100.0%      10.00",
  ]
}

test "each baseline's total is the sum of its forecasts" {
  span = Span(1, 3)
  plan = Plan { origins: [after(3)], spans: [span], season: 2 }
  bench = Bench(sales([10.0, 20.0, 12.0, 24.0, 14.0, 26.0, 18.0]), plan)

  [total] = bench.totals else panic("there's one total")
  expect total.outcome == :truth(58.0) and total.scale == :value(9.0)
  expect total.answers == [:given(Estimate { value: 72.0 }), :given(Estimate { value: 48.0 })]
  expect "{bench.report()}".lines()[2..4].map(line => line.words().list()[6]) == ["1.56", "1.11"]
}

test "spans are printed once each, in order of first horizon and then of last" {
  plan = Plan { origins: [after(1)], spans: [Span(8, 14), Span(1, 14), Span(1, 7), Span(1, 7)] }
  var bench = Bench(sales(List.filled_by(16, period => F64(period))), plan)
  bench.run("flat", request => {
    expect request.horizons == [1, 2, 3, 4, 5, 6, 7, 8, 9, 10, 11, 12, 13, 14]
    flat(request, 1.0)
  })

  expect headings(bench.report()) == [
    "Total of horizons 1 to 7: compared on 1 of 1 target",
    "Total of horizons 1 to 14: compared on 1 of 1 target",
    "Total of horizons 8 to 14: compared on 1 of 1 target",
  ]
}

test "a total for a span that wasn't asked for changes nothing" {
  plan = Plan { origins: [after(1)], spans: [Span(8, 14), Span(1, 14), Span(1, 7)] }
  var plain = Bench(sales(List.filled_by(16, period => F64(period))), plan), eager = copy plain
  plain.run("flat", request => flat(request, 1.0))
  eager.run_with_totals("flat", request => Reply {
    forecasts: flat(request, 1.0),
    totals: [TotalForecast { span: Span(2, 7), value: 99.0 }],
  })

  expect eager.totals == plain.totals and eager.report() == plain.report()
}

test "the longest span is scored, and its horizons have no commas" {
  plan = Plan { origins: [after(1)], spans: [Span(1, 10_000)] }
  report = Bench(sales(List.filled_by(10_002, period => F64(period))), plan).report()
  expect headings(report) == ["Total of horizons 1 to 10000: compared on 1 of 1 target"]
  expect report.total_score("last value", Span(1, 10_000))?.bias == :value(-50_005_000.0)
}

test "a long span's scale counts every one of its periods" {
  (last, truth, error, scaled) =
    each((500, 125_750.0, 125_250.0, 250.5), (10_000, 50_015_000.0, 50_005_000.0, 5000.5))
  span = Span(1, last)
  plan = Plan { origins: [after(1)], spans: [span] }
  bench = Bench(sales(List.filled_by(last + 2, period => F64(period))), plan)

  expect bench.totals[0].outcome == :truth(truth) and bench.totals[0].scale == :value(F64(last))
  expect bench.report().total_score("last value", span)?.absolute_error == :value(error)
  expect bench.report().total_score("last value", span)?.scaled_error == :value(scaled)
}

data ModelFailed {}

test "a run with totals that fails leaves nothing behind, and may be tried again" {
  span = Span(1, 2)
  plan = Plan { origins: [1, 2].map(after), horizons: [1], spans: [span] }
  before = Bench(sales([10.0, 14.0, 12.0, 18.0, 16.0]), plan)
  var bench = copy before
  expect bench.run_with_totals("direct", request => {
    if request.origin == after(2) { fail ModelFailed {} }
    Reply { totals: [TotalForecast { span, value: 99.0 }] }
  }) fails ModelFailed {}

  expect bench.methods == before.methods and bench.report() == before.report()

  bench.run_with_totals("direct", _ => Reply { totals: [TotalForecast { span, value: 31.0 }] })
  report = bench.report()
  expect headings(report)[1] == "Total of horizons 1 to 2: compared on 2 of 2 targets"
  expect report.total_score("direct", span)?.bias == :value(-1.0)
  expect report.total_score("direct", span)?.absolute_error == :value(2.0)
  expect report.score("direct", 1)?.missing == 2
}

test "perfect forecasts have an error of exactly 0" {
  var bench =
    Bench(sales([5.0, 7.0, 0.1, 0.2, 0.3]), Plan { origins: [after(1)], spans: [Span(1, 3)] })
  bench.run("perfect", _ => [
    Forecast { horizon: 3, value: 0.3 },
    Forecast { horizon: 2, value: 0.2 },
    Forecast { horizon: 1, value: 0.1 },
  ])

  expect bench.report().total_score("perfect", Span(1, 3))?.absolute_error == :value(0.0)
}

test "a total whose truth overflows is still compared" {
  plan = Plan { origins: [after(1)], spans: [Span(1, 3)] }
  report = Bench(sales([5.0, 7.0, 1e308, 1e308, 1e308]), plan).report()
  expect headings(report) == ["Total of horizons 1 to 3: compared on 1 of 1 target"]
  expect report.total_score("last value", Span(1, 3))
    is some(Score { bias: :overflowed, absolute_error: :overflowed, scaled_error: :overflowed, .. })
}

test "a truth that overflows isn't a miss for a range, and leaves its width alone" {
  span = Span(1, 3)
  values = [5.0, 7.0, 1e308, 1e308, -1e308]
  var bench = Bench(sales(values), Plan { origins: [after(1)], spans: [span] })
  bench.run_with_totals("direct", _ => Reply {
    totals: [TotalForecast { span, value: 1e308, range: Range { low: 0.0, high: 1.5e308 } }],
  })

  report = bench.report()
  expect report.total_score("direct", span)?.coverage == :overflowed
  expect report.total_score("direct", span)?.range_width == :value(1.5e308)
  expect report.total_score("last value", span)?.coverage == :undefined
}

test "a sum of forecasts that overflows spoils only its own method's scores" {
  var bench = Bench(sales([5.0, 7.0, 8.0, 9.0]), Plan { origins: [after(1)], spans: [Span(1, 2)] })
  bench.run("huge", request => flat(request, 1e308))

  report = bench.report()
  expect report.total_score("last value", Span(1, 2))?.bias == :value(-3.0)
  expect report.total_score("huge", Span(1, 2)) is some(Score {
    invalid: 0,
    bias: :overflowed,
    absolute_error: :overflowed,
    scaled_error: :overflowed,
    ..,
  })
}

test "a report on one series has just its totals" {
  series = [Series("a", daily([1.0, 2.0, 3.0, 4.0])), Series("b", daily([1.0, 2.0, 1.0, 0.0]))]
  bench = Bench(series, Plan { origins: [after(1)], spans: [Span(1, 2)] })
  expect bench.report_for("a")?.total_score("last value", Span(1, 2))?.bias == :value(-3.0)
  expect bench.report_for("b")?.total_score("last value", Span(1, 2))?.bias == :value(3.0)
  expect bench.report().total_score("last value", Span(1, 2))?.bias == :value(0.0)
}

test "a score is only found for a span or a horizon that the plan lists" {
  report =
    Bench(sales([1.0, 2.0, 3.0, 4.0]), Plan { origins: [after(0)], spans: [Span(1, 3)] }).report()
  expect report.total_score("oracle", Span(1, 3)) is none
  expect report.total_score("last value", each(Span(1, 2), Span(2, 3))) is none
  expect report.score("last value", each(1, 2, 3)) is none
}
