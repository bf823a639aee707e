// Runs trials of a realistic size, in the shapes that would show up any quadratic work.
import backtest { Bench, Figure, Forecast, Origin, Plan, Series }

fn hour(number: Int) -> Moment { Moment.epoch() + 1h * number }

// Each period's first figure is one too low. Its revision, five periods later, is its own number.
fn rising(name: Str, size: Int) -> Series {
  var figures = List<Figure>()
  for period in 0..size {
    figures.push(Figure { period, published: hour(period + 1), value: F64(period - 1) })
    figures.push(Figure { period, published: hour(period + 6), value: F64(period) })
  }

  Series(name, figures)
}

// The older half of the history turns up in one batch, after the newer half.
fn backfilled(size: Int) -> Series {
  Series("backfilled", List.filled_by(size, period => Figure {
    period,
    published: hour(if period < size / 2 { size - 50 } else { period + 1 }),
    value: F64(period),
  }))
}

fn check(title: Str, take series: List<Series>, first: Int, count: Size, last_value_bias: F64) {
  start = Clock.monotonic()
  origins = List.filled_by(count, n => Origin { at: hour(first + n), period: first + n - 1 })
  var bench = Bench(series, Plan { origins, horizons: [1, 2, 3, 6, 12, 24], season: 24 })
  bench.run("exact", request => {
    request.horizons.map(horizon => Forecast { horizon, value: F64(request.period(horizon)) })
  })

  report = bench.report()
  is_right = report.comparisons.all(comparison => comparison.compared == bench.series.size * count)
    and report.score("exact", 24)?.scaled_error == :value(0.0)
    and report.score("last value", 1)?.bias == :value(last_value_bias)
    and bench.series.all(one => bench.report_for(one.name)?.comparisons[0].compared == count)
  if not is_right { panic("{title} gave the wrong report:\n{report}") }
  Console.print("{title}: {bench.targets.size} targets in {Clock.monotonic() - start}")
}

fn main() {
  check("ten years of hours", [rising("load", 87_700)], 50, 87_600, -2.0)
  check("1,000 series", List.filled_by(1000, n => rising("shop {n}", 400)), 200, 100, -2.0)
  check("a backfill", [backfilled(175_200)], 175_100, 70, -1.0)
}
