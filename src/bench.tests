import ./baselines { last_value }
import ./forecast { Answer, Estimate, Origin }
import ./history { Figure }
import ./samples { after, day, figure, on_time }
import ./span { Span }

fn sales() -> Series {
  Series("sales", [figure(0, 1, 10.0), figure(1, 2, 14.0), figure(1, 3, 12.0), figure(2, 3, 20.0)])
}

fn visits() -> Series { Series("visits", [figure(0, 3, 7.0)]) }

fn new_bench() -> Bench {
  Bench([sales(), visits()], Plan { origins: [after(2), after(1)], horizons: [2, 1] })
}

fn given(horizon: Int, value: F64) -> Answer { :given(Forecast { horizon, value }) }

test "a forecaster sees each starting point as it was, in order of time across all series" {
  var bench = new_bench(), seen = List<(Text, Origin, List<Figure>)>()
  bench.run("spy", request => {
    expect request.horizons == [1, 2]
    seen.push((request.series, request.origin, request.history.figures))
    []
  })

  expect seen == [
    ("sales", after(1), [figure(0, 1, 10.0), figure(1, 2, 14.0)]),
    ("visits", after(1), []),
    ("sales", after(2), [figure(0, 1, 10.0), figure(1, 3, 12.0), figure(2, 3, 20.0)]),
    ("visits", after(2), [figure(0, 3, 7.0)]),
  ]
}

test "a forecaster is told the spans, and still called once for each series and starting point" {
  spans: List<Span> = [Span(3, 5), Span(2, 4), Span(3, 5)]
  var bench = Bench([sales(), visits()], Plan { ..new_bench().plan, horizons: [7, 3], spans })
  var calls = 0
  bench.run("spy", request => {
    expect request.horizons == [2, 3, 4, 5, 7]
    expect request.spans == [Span(2, 4), Span(3, 5)]
    calls += 1
    []
  })

  expect calls == 4
  expect bench.report().comparisons.map(comparison => comparison.horizon) == [3, 7]
}

test "each answer is filed under the target that it was for" {
  var bench = new_bench()
  bench.run("labels", request => request.horizons.map(horizon => {
    Forecast { horizon, value: F64(request.series.size * 100 + request.origin.period) }
  }))

  expect bench.targets.size == 8
  for target in bench.targets {
    label = bench.series[target.series].name.size * 100 + target.origin.period
    expect target.answers[1] == given(target.horizon, F64(label))
  }
}

test "there's a total for each series, starting point and span, in that order" {
  bench = Bench([sales(), visits()], Plan { ..new_bench().plan, spans: [Span(2, 3), Span(1, 2)] })
  expect bench.totals.map(total => (Int(total.series), total.origin.period, Int(total.span.first)))
    == [(0, 1, 1), (0, 1, 2), (0, 2, 1), (0, 2, 2), (1, 1, 1), (1, 1, 2), (1, 2, 1), (1, 2, 2)]
  expect bench.targets == new_bench().targets
}

test "each sum is filed under the total that it was for" {
  plan = Plan { ..new_bench().plan, horizons: [2], spans: [Span(1, 2), Span(2, 4), Span(7, 8)] }
  var bench = Bench([sales(), visits()], plan)
  bench.run("labels", request => request.horizons.map(horizon => {
    Forecast {
      horizon,
      value: F64(request.series.size * 1000 + request.origin.period * 100 + horizon),
    }
  }))

  expect bench.totals.size == 12
  for total in bench.totals {
    label = bench.series[total.series].name.size * 1000 + total.origin.period * 100
    sum = total.span.size() * (2 * label + total.span.first + total.span.last) / 2
    expect total.answers[1] == :given(Estimate { value: F64(sum) })
  }
}

test "the baselines run first, and the seasonal one only if there are seasons" {
  expect new_bench().methods == ["last value"]
  bench = Bench([sales()], Plan { origins: [after(2)], horizons: [1], season: 2 })
  expect bench.methods == ["last value", "last season"]
  expect bench.targets[0].answers == [given(1, 20.0), given(1, 12.0)]
}

data ModelFailed {}

test "a forecaster's failure reaches the caller, and leaves nothing behind" {
  before = Bench([sales(), visits()], Plan { ..new_bench().plan, spans: each([], [Span(1, 2)]) })
  var bench = copy before
  expect bench.run("flaky", request => {
    if request.origin.at == day(3) { fail ModelFailed {} }
    last_value(request)
  }) fails ModelFailed {}

  expect bench == before
}

test "a name can't be used twice" {
  var bench = new_bench()
  expect bench.run("last value", last_value) fails :repeated_method("last value")
  expect Bench([sales(), visits(), sales()], bench.plan) fails :repeated_series("sales")
}

test "a target beyond the last possible period is refused" {
  origins = [Origin { at: day(1), period: Int.max_value() - 1 }]
  expect Bench([sales()], Plan { origins, horizons: [1] }).targets.size == 1
  expect Bench([sales()], Plan { origins, horizons: [2, 1] }) fails :period_too_large(_)
}

test "a span that reaches beyond the last possible period is refused" {
  origins = [Origin { at: day(1), period: Int.max_value() - 2 }]
  expect Bench([sales()], Plan { origins, spans: [Span(1, 2)] }).methods == ["last value"]
  expect Bench([sales()], Plan {
    origins,
    horizons: [1],
    spans: [Span(0, 3), Span(1, 2)],
  }) fails :period_too_large(_)
}

test "a span may end at the last possible horizon" {
  span = Span(Int.max_value() - 1, Int.max_value())
  bench = Bench([sales()], Plan { origins: [after(0)], spans: [span] })
  expect bench.plan.asked_horizons() == [span.first, span.last]
}

test "a refusal says what's wrong" {
  expect "{BenchError.repeated_series("sales")}" == "two series are named sales"
  expect "{BenchError.repeated_method("trend")}" == "two methods are named trend"
  expect "{BenchError.period_too_large(after(4))}"
    == "period 4 plus a horizon is too large for an Int"
}

test "a trial with no horizons or no series is empty" {
  no_horizons = Bench([sales()], Plan { origins: [after(1)], horizons: [] })
  expect no_horizons.report_for("sales")?.comparisons == []
  no_series = Bench([], Plan { origins: [after(1)], horizons: [1] })
  expect no_series.report().comparisons[0].targets == 0
}

type RealSeason = Int where 2 <= it <= 8760

// The model's seasons are short. Here each value is its period's number, so that a forecast shows
// which period it repeats, and the change over a season is that season's length.
test "the baselines and the scale use the plan's season, however long" (season: RealSeason) {
  today = 2 * season
  figures = List.filled_by(today + 1, period => on_time(period, F64(period)))
  bench =
    Bench([Series("sales", figures)], Plan { origins: [after(today - 1)], horizons: [1], season })

  expect bench.targets[0].answers == [given(1, F64(today - 1)), given(1, F64(today - season))]
  expect bench.targets[0].scale == :value(F64(season))
}
