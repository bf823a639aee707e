# backtest

This Stet package gives a forecasting method an honest trial, for anyone who predicts demand, traffic or workload. It replays history from successive starting points, and hands your function only the figures that had been published by each. It then scores the forecasts against two simple baselines, which repeat the last value and the last season.

## A first trial
Add the package with `stet add DIR scope/backtest`, where DIR is this folder. A trial then takes four steps.
1. Put your data in a `Series` of figures. A **figure** is the value of one period, such as a month, with the time that it was published. A later figure for the same period is a revision.
2. Write a `Plan`. Its **origins** are the starting points, and its **horizons** say how many periods ahead to forecast.
3. Make a `Bench`, and run each of your methods on it. A **target** is one series, origin and horizon, and its **truth** is the figure that forecasts are scored against.
4. Print the report.

```stet
import time
import scope/backtest { Bench, Calendar, Figure, Forecast, Plan, Range, Request, Series }

fn date(text: Str) -> time.Date { time.Date.read(text) else panic("{text} isn't a date") }

fn sales(month: Str, published: Str, value: F64) -> Figure {
  period = Calendar.monthly.period(date("{month}-01"))
  Figure { period, published: date(published).start_of_day(), value }
}

// Carries on the latest change, give or take 5. With too little history it gives no forecasts.
fn trend(request: Request) -> List<Forecast> {
  [before, last] = request.history.figures.last_items(2) else return []
  slope = (last.value - before.value) / F64(last.period - before.period)
  request.horizons.map(horizon => {
    value = last.value + slope * F64(request.period(horizon) - last.period)
    Forecast { horizon, value, range: Range { low: value - 5.0, high: value + 5.0 } }
  })
}

fn main() {
  series = Series("sales", [
    sales("2026-01", "2026-02-01", 100.0),
    sales("2026-02", "2026-03-01", 104.0),
    sales("2026-02", "2026-03-20", 110.0),  // A revision, which March's forecast can't see.
    sales("2026-03", "2026-04-01", 118.0),
    sales("2026-04", "2026-05-01", 129.0),
  ])

  origins = Calendar.monthly.origins(date("2026-02-01"), date("2026-05-01"))
  var bench = Bench([series], Plan { origins, horizons: [1] })
  bench.run("trend", trend)
  Console.print("{bench.report()}")
}
```
```text
Horizon 1: compared on 2 of 4 targets (1 lacking a forecast, 1 with no truth), ranges on 2
method      missing  invalid    bias  error  scaled  vs last value  no range   coverage      width
last value        0        0  -12.50  12.50    2.36           1.00         2  undefined  undefined
trend             1        0   -6.50   6.50    1.42           0.52         0      50.0%      10.00
```

demo/main.stet is a longer example, with seasons and several horizons.

## Reading a report
There's a table for each horizon, with a row for each method. Every method is scored on the same targets, which are those with a truth and a usable forecast from all the methods, baselines included. The heading counts the rest.

Above, two of the four months are compared, since "trend" had too little history to forecast February, and May has no figure yet. On those two, "trend" was 6.50 too low on average, which is 0.52 times the last value's error. One of its two ranges held the truth.

| Column | Field of `Score` | Meaning |
|-|-|-|
| missing | `missing` | The targets with a truth that the method gave no forecast for. |
| invalid | `invalid` | Those where it gave a number that isn't finite, a backward range, or two forecasts. |
| bias | `bias` | The mean of forecast minus truth. |
| error | `absolute_error` | The mean absolute error. |
| scaled | `scaled_error` | The mean of each absolute error divided by its target's **scale**, which is the series' mean change over one season, as known at the origin (MASE). |
| vs … | `against_baselines` | The error divided by a baseline's. Below 1 beats it. |
| no range | `without_range` | The compared targets that the method gave no range for. |
| coverage | `coverage` | How often its ranges held the truth. It prints as `>99.9%` or `<0.1%` where rounding would hide a miss or a hit. |
| width | `range_width` | The mean width of those ranges. |

The heading may count two more kinds of target.
- A target is **already known** if its period had a figure by the starting point. Nobody is scored on it.
- A target is **without a scale** if its series had shown no change over a season by then, or had no two figures a season apart, as for a new product. It's left out of every method's scaled error, and counts in every other measure. The scaled error is undefined if no compared target has a scale, and overflowed if any one's scale is.

A `Measure` is `:value(number)`, `:undefined` if a denominator is zero, or `:overflowed` if the arithmetic outgrew an F64. The table rounds, and a report's fields don't. A measure whose size is under 0.001 but not zero, or is 1e12 or more, prints with three significant digits, as in `7.14e-4`.

## What can mislead you
- **Total each period's rows first.** Several rows for one period are revisions, and are never added up. Rows of 1, 2 and 3 at successive times give 3, and three rows of 1 at one time give 1.
- **End the starting points before their targets reach figures that may still be revised.** Otherwise a method that predicts the final figures is marked down against early ones, and the report doesn't show it.
- **One method's gaps shrink the trial for all,** which can change how the others rank. A method that gives nothing leaves nothing to compare. One that skips the hard targets looks better than it is, so read its scores together with `missing`, `invalid` and `no range`.
- **One method that gives few ranges shrinks the targets on which everyone's coverage is scored.** The methods that give ranges are only scored where all of them gave one, and the heading counts those targets, as in `ranges on 2`.
- **Over series in different units,** only the scaled error and the coverage weigh them fairly. Even rounding noise counts as a scale, so a series that's almost flat can have a huge scaled error.
- **The bench only controls what it passes to your function.** It can't stop a closure from reading the full data by another route, from remembering an earlier run, or from using settings that were tuned on it.

## Totals over a lead time
An order has to cover several periods together, and the method that's best on single days may be worse on their total. To score the totals, list **spans** of horizons in the plan.

```stet
import scope/backtest {
  Bench, Figure, Forecast, Origin, Plan, Range, Reply, Series, Span, TotalForecast,
}

fn day(number: Int) -> Moment { Moment.epoch() + 24h * number }

fn main() {
  sold = [0.0, 0.0, 6.0, 0.0, 0.0, 6.0, 0.0, 0.0, 6.0]
  figures =
    List.filled_by(9, period => Figure { period, published: day(period + 1), value: sold[period] })
  origins = [2, 5].map(period => Origin { at: day(period + 1), period })
  lead_time = Span(1, 3)
  var bench = Bench([Series("sales", figures)], Plan { origins, horizons: [1], spans: [lead_time] })

  // This method's total is the sum of its forecasts for horizons 1, 2 and 3.
  bench.run("zero", request => request.horizons.map(horizon => Forecast { horizon, value: 0.0 }))

  // This one gives its own total, so that it can have a range.
  bench.run_with_totals("two", request => Reply {
    forecasts: request.horizons.map(horizon => Forecast { horizon, value: 2.0 }),
    totals: request.spans.map(span => {
      value = 2.0 * F64(span.size())
      TotalForecast { span, value, range: Range { low: value - 2.0, high: value + 2.0 } }
    }),
  })

  Console.print("{bench.report()}")
}
```
```text
Horizon 1: compared on 2 of 2 targets
method      missing  invalid  bias  error  scaled  vs last value  no range   coverage      width
last value        0        0  6.00   6.00    1.83           1.00         2  undefined  undefined
zero              0        0  0.00   0.00    0.00           0.00         2  undefined  undefined
two               0        0  2.00   2.00    0.61           0.33         2  undefined  undefined

Total of horizons 1 to 3: compared on 2 of 2 targets, ranges on 2
method      missing  invalid   bias  error  scaled  vs last value  no range   coverage      width
last value        0        0  12.00  12.00    1.22           1.00         2  undefined  undefined
zero              0        0  -6.00   6.00    0.61           0.50         2  undefined  undefined
two               0        0   0.00   0.00    0.00           0.00         0     100.0%       4.00
```

A span's table follows the same rules as a horizon's, with totals for its targets.
- A total's truth is the sum of its periods' truths. It's already known if any of those periods was, and otherwise has no truth if any of them lacks one.
- Its scale is the usual one, times the number of periods.
- A sum of forecasts is invalid if any of them is, and otherwise missing if any is missing. It has no range, since ranges don't add up.
- A method's own total takes the place of the sum, even if it's invalid. It needs no forecasts for single horizons, and never counts as one.
- A sum that overflows is still compared, and the measures that depend on it are overflowed. In `bench.totals` it's an infinity.

## Days with no sales
A period with no figure is normally a gap, which can't be scored. If your log has no row for a day when nothing sold, make the series with `Series.with_zeros`. Give it the **stretch** of periods that the log covers, and a rule for when each period's figure is due.

```stet
import scope/backtest { Bench, Figure, Origin, Plan, Series, Stretch }

fn day(number: Int) -> Moment { Moment.epoch() + 24h * number }

// A day's figure is due on the morning after it ends.
fn due(period: Int) -> Moment { day(period + 1) + 6h }

fn main() {
  // The log covers days 0 to 8, and something sold on three of them.
  sold = [2, 5, 8].map(period => Figure { period, published: due(period), value: 6.0 })
  series = Series.with_zeros("sales", sold, Stretch(0, 8), due)
  Console.print("{series.known_at(due(5)).figures.map(figure => figure.value)}")

  origins = [2, 5].map(period => Origin { at: due(period), period })
  Console.print("{Bench([series], Plan { origins, horizons: [1] }).report()}")
}
```
```text
[0, 0, 6, 0, 0, 6]
Horizon 1: compared on 2 of 2 targets
method      missing  invalid  bias  error  scaled  vs last value  no range   coverage      width
last value        0        0  6.00   6.00    1.83           1.00         2  undefined  undefined
```

A period of the stretch that has nothing reported when it's due gets a figure of 0, published at that moment. That's a figure like any other, in histories, truths, totals, baselines and scales. Reported figures are kept as they are, and outside the stretch gaps stay gaps. A product that never sold needs no figures, and one trial may have series of both kinds.
- **Start the stretch where your log starts,** or the extra zeros shrink the scale, and so inflate the scaled error.
- **End it where your log ends,** or the days that you haven't recorded yet are scored as zeros.
- **A late figure revises a zero,** since until then nobody could tell that it was coming. Until it comes, its period is a zero in histories, in the scale and in a truth as of that time, and it's already known from when it's due.
- **A period's first release is its first reported figure,** however late that came. It's the made-up zero only if nothing was ever reported. A 0 that you report is a reported figure, and so is each one that you copy from another series' `figures`.
- **Choose a due time by which your figures are normally in, but don't start between a period's sales and its due time.** At such a starting point a period with a sale is already known, as is a total that covers it. So only the quiet periods are scored, which favors zero.
  - It happens if sales are published at 22:00 and are due at 06:00 the next morning. Starting points at midnight, such as those of `Calendar.daily.origins`, then meet it at horizon 0. If each row is published at the start of its own day, they meet it at horizon 1 too.
  - It shows in a heading such as `compared on 10 of 20 targets (10 already known)`. If every other day sold 10, "always zero" then has error 0, though over all the days it ties with "always ten".
  - To avoid it, publish each early sale when its period is due, as the example does. Or else only score horizons and spans whose periods can't have a sale out by the starting point.

## Reading a second series
To forecast one series from another, such as load from weather, make a `Lookup` of the other. It holds the whole series and answers for any moment, so give it `request.origin.at`, or your forecaster may see the future.

```stet
import scope/backtest { Bench, Figure, Forecast, Lookup, Origin, Plan, Series }

fn hour(number: Int) -> Moment { Moment.epoch() + 1h * number }

fn hourly(name: Str, values: [F64]) -> Series {
  Series(name, List.filled_by(values.size, period => {
    Figure { period, published: hour(period + 1), value: values[period] }
  }))
}

fn main() {
  load = hourly("load", [50.0, 40.0, 62.0, 48.0])
  origins = [1, 2].map(period => Origin { at: hour(period + 1), period })
  var bench = Bench([load], Plan { origins, horizons: [1] })

  // Make it once, and not inside the forecaster.
  weather = Lookup(hourly("weather", [4.0, 6.0, 5.0, 7.0]))
  bench.run("from weather", request => {
    degrees = weather.get(request.origin.period, request.origin.at) else return []
    [Forecast { horizon: 1, value: 10.0 * degrees }]
  })

  Console.print("{bench.report()}")
}
```
```text
Horizon 1: compared on 2 of 2 targets
method        missing  invalid   bias  error  scaled  vs last value  no range   coverage      width
last value          0        0  -4.00  18.00    1.54           1.00         2  undefined  undefined
from weather        0        0   0.00   2.00    0.16           0.11         2  undefined  undefined
```

## The parts
| Name | What it is |
|-|-|
| `Series(name, figures)` | The figures may be in any order, and periods are consecutive whole numbers. `known_at(moment)` returns the `History` as it stood then. |
| `Series.with_zeros(name, figures, stretch, due)` | `due` is a function or closure with no effects, and is only asked about the stretch's periods. |
| `Stretch(first, last)` | It covers 1 to 1,000,000 periods, including both ends, and they may be negative. Any other fails with a `StretchError`. |
| `Span(first, last)` | It covers 2 to 10,000 horizons, including both ends, and none may be negative. Any other fails with a `SpanError`. |
| `Lookup(series)` | `get(period, moment)` has the same answer as `series.known_at(moment).get(period)`, which is none if the period wasn't known yet. The moments may be in any order. |
| `Origin` | It has a moment `at`, and the `period` that horizons count from. |
| `Calendar` | It makes periods and origins from UTC dates, from `hourly` to `yearly`. `origins(first, last, step)` starts at the first moment of each period, and `origin(date, hour)` later in one. Horizon 1 is the period that's under way. |
| `Plan` | It has the `origins`, any `horizons` and `spans`, and the length of a `season`. "last season" only runs if that's more than the default of 1. The `truth` is the `:latest` revision by default, or else `:first_release` or `:as_of(moment)`. |
| `Bench(series, plan)` | It settles the targets and runs the baselines. `targets` and `totals` list each one, with its truth and every method's answer. |
| `bench.run(name, forecaster)` | It calls a function or closure with a `Request` for each origin and series, in order of time. If the forecaster fails, `run` fails too and records nothing, so catch the failure and return `[]` to have it counted as missing. |
| `bench.run_with_totals(name, forecaster)` | It does the same for a forecaster that returns a `Reply`, with any `forecasts` and `totals`. |
| `bench.report()`, `bench.report_for(series)` | They score all the series, or one. Print the `Report`, or read `comparisons` or `score(method, horizon)`. For spans, read `span_comparisons`, where each `horizon` is a `Span`, or `total_score(method, span)`. |
| `last_value`, `last_season` | These are the baselines, which your forecaster can build on. |

NOTES.md has the finer rules, and the reasons for which a series, a bench or a run is refused.

## Speed
A trial of half a million targets takes about a second and 250 MB. A series with zeros stores each one, so it costs about what it would with them written out, and the longest stretch takes about half a second.

One span costs less than listing its horizons: 28 days from 52 starting points for 1,000 series take under a second. But each span is added up separately, so **many overlapping spans can cost more than listing their horizons.** On as many series and starting points, every lead time from 2 to 365 days took 101 s, and listing the 365 horizons took 20 s.

Three things cost more as a history grows.
- Each call of `known_at` replays the series from its start. Calling it at every origin takes a second for one year of hours, and two minutes for ten. With a `Lookup`, the ten years take under a second, even with revisions.
- An origin at which old periods have turned up copies all the later ones. Ten years of hours that are backfilled a day at a time take about two seconds, and an hour at a time would take far longer.
- If your forecaster calls `last_season` with a season other than the plan's, **some pairs of seasons can take minutes.** That's only where a place in your season, such as 03:00 or Sunday, goes without a figure for a long time. The times below are for ten years of hours, with 24 horizons from every hour.

| The season that you call it with | Cost | Examples |
|-|-|-|
| It divides the plan's. | It's quick, unless the plan's is tens or hundreds of times as long. | On office hours, 24 takes a second if the plan's is 168, 3 s if it's 720, and 40 s if it's 8,760. |
| It's a multiple of the plan's. | It's quick for gaps that come in each of the plan's seasons, and slow for others. | If the plan's is 24, 168 takes under a second with no figures at night, and 13 s with none at weekends. |
| It only shares a factor with the plan's. | It's quick for gaps that repeat by their greatest common factor, unless the plan's is tens or hundreds of times that. It's slow for others. | On office hours, 48 takes a second if the plan's is 168. 168 takes 25 s if it's 8,760. |
| It shares none, as when the plan's is the default of 1. | It's slow, since it goes back one season at a time until it finds a figure. | On office hours, 24 takes over two minutes if the plan's is 1 or 7. |

So if you can, give the plan the longer of two seasons that you want to try.

## What's proved
- **A forecaster never sees the future.** Its history holds every period that had been published by the starting point, once, in order and in its latest revision by then, and nothing later. `known_at` and a `Lookup` give the same for any moment.
- **It's asked every question.** A run makes one request for each series and origin, in order of time. Each has the plan's spans, and just the horizons that are listed or that a span covers, once each and in ascending order.
- **The targets and totals are the ones that you planned.** There's exactly one for each series, origin and horizon or span. Each is already known, lacks a truth or has the plan's revision as its truth, exactly as this page says. A total's truth takes each of its periods once, in order. A scale is unknown exactly when no two periods a season apart had been published.
- **Answers are recorded as they were given.** A run adds one answer to every target and total, from the request for that series and origin, and changes nothing else. The answer is missing, invalid, a sum or the method's own numbers, exactly as this page says. A run that fails changes nothing.
- **Methods are compared on the same targets.** `report()` covers every target and total, and `report_for` those of one series. Each horizon and span has one comparison, in ascending order. Every count is exact, the compared and left-out targets add up to all of them, and each measure is taken over just the targets that this page says.
- **A zero denominator gives an undefined measure,** and no measure is NaN or infinity. Bias and error are undefined exactly when nothing was compared, and scaled error exactly when no compared target has a scale. Coverage is overflowed if a range was to be scored against a truth that overflowed.
- **Zeros are only made up for silent periods.** Every reported figure is kept unchanged. Any other is a 0 in the stretch, published when it's due, for a period with nothing reported by then. Every period of the stretch has a figure when it's due.
- **A zero never hides a reported figure.** Once that's published, no history shows the zero in its place, and the first release of a target, or of a part of a total, is its first reported figure. The zero can still be the truth under an earlier `:as_of`. For the same stretch and due rule, the zeros that are out by some moment don't depend on anything that's reported later.
- **The baselines repeat the right figure.** For each horizon, that's the latest known one that's a whole number of seasons before the target, with a season of 1 for the last value. A horizon only goes without if there's no such figure.
- **Refusals are exact.** A series, a stretch, a span, a bench or a run is refused for just the reasons in NOTES.md, or because the forecaster failed.

The proofs are about calls that return, and indexes and integer overflow are checked at run time. Those about `run` are checked with this project's forecasters, which are the baselines, the demo's and those in test/. The measures are proved to be their formulas in F64 arithmetic, added up in the targets' order, but nothing bounds the rounding error.

## What's only tested
- A known scale is the mean change over a season, and a total's is that times its number of periods. So which targets have a scale of zero is only tested too, on up to 100,000 periods with revisions of any age.
- Adding a span to a plan changes no other scores.
- A bench runs the right baseline under each name, with the plan's season. The two lines that call your forecaster pass on what it returns, and a refusal gives the right error.
- A trial with zeros gives the same report as one with them written out, apart from the first releases of late figures. The due rule is only asked about the stretch.
- A report prints what its fields hold. Coverage only prints as 100.0% if every range held, and as 0.0% if none did.
- The calendar makes the right periods and origins.
- Trials are quick. test/large.stet times large ones, and test/shapes.stet checks that no mix of gaps, publication times and horizons takes far longer than a plain trial.

Whole trials are also compared with a plain model, on random series with gaps, late figures, revisions, zeros and extreme values, and with every kind of unusable answer. test/caller.sh runs this page's examples from a separate project.
