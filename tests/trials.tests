// Whole trials that show what README.md warns a user of, and what a bench does with a run's name.
import backtest { Bench, Figure, Plan, Season, Series, Stretch }
import /src/samples { after, after_each, daily, day, figure, flat, next_day, on_time }

test "several rows for one period are revisions, and are never added up" {
  (rows, known) =
    each(([(9h, 1.0), (10h, 2.0), (11h, 3.0)], 3.0), ([(9h, 1.0), (9h, 1.0), (9h, 1.0)], 1.0))

  reported = rows.map(((time, value)) => Figure { period: 0, published: day(0) + time, value })
  expect Series.with_zeros("sales", reported, Stretch(0, 0), next_day).known_at(day(1)).get(0)
    == known
}

test "a stretch that starts before its log shrinks the scale" {
  (first, scale, printed) = each((10, 3.0, "2.00"), (0, 16.0 / 12.0, "4.50"))
  reported = [on_time(10, 10.0), on_time(11, 14.0), on_time(12, 12.0), on_time(13, 18.0)]
  series = Series.with_zeros("sales", reported, Stretch(first, 13), next_day)
  bench = Bench([series], Plan { origins: [after(12)], horizons: [1] })

  expect bench.targets[0].scale == :value(scale)
  expect bench.report().score("last value", 1)?.absolute_error == :value(6.0)
  expect "{bench.report()}".lines()[2].words().list()[6] == printed
}

test "targets whose revisions aren't in yet count against a method that's right" {
  revisions = List.filled_by(10, period => figure(period, period + 21, 100.0))
  series = Series("sales", daily([90.0; 30]) + revisions)
  (last_origin, own_error, baseline_error) = each((24, 8.0, 2.0), (8, 0.0, 10.0))
  var bench = Bench([series], Plan { origins: after_each(5, last_origin), horizons: [1] })
  bench.run("hundred", request => flat(request, 100.0))

  expect bench.report().score("hundred", 1)?.absolute_error == :value(own_error)
  expect bench.report().score("last value", 1)?.absolute_error == :value(baseline_error)
}

fn with_season(season: Season) -> Bench {
  series = Series("sales", daily([10.0, 14.0, 12.0, 18.0, 16.0]))
  Bench([series], Plan { origins: [after(1)], horizons: [1], season })
}

test "a method may be named after a baseline that doesn't run, and doesn't become one" {
  var bench = with_season(1)
  bench.run("last season", request => flat(request, 13.0))

  report = bench.report()
  expect report.score("last season", 1)?.absolute_error == :value(1.0)
  expect report.score("last season", 1)?.against_baselines == [:value(0.5)]
  expect "{report}".contains("vs last value") and not "{report}".contains("vs last season")
}

test "a name that's taken is refused before its forecaster is called" {
  var bench = with_season(2), calls = 0, refusal = ""
  bench.run("last season", request => {
    calls += 1
    flat(request, 13.0)
  }) catch e {
    refusal = "{e}"
  }

  expect refusal == "two methods are named last season"
  expect calls == 0
}
