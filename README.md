# backtest

A Stet package that gives a forecasting method an honest trial. It replays history from successive starting points, hands your function only the figures that had been published by each, and scores it by horizon, or on totals over a lead time, against repeating the last value or the last season.

Add it with `stet add DIR scope/backtest`, where DIR is this folder.

```stet
import time
import scope/backtest { Bench, Calendar, Figure, Forecast, Plan, Range, Request, Series }

fn date(text: Str) -> time.Date { time.Date.read(text) else panic("{text} isn't a date") }

fn sales(month: Str, published: Str, value: F64) -> Figure {
  period = Calendar.monthly.period(date("{month}-01"))
  Figure { period, published: date(published).start_of_day(), value }
}

// Carries on the latest change, give or take 5. With too little history it gives no forecasts.
fn trend(request: Request) -> List<Forecast> {
  [before, last] = request.history.figures.last_items(2) else return []
  slope = (last.value - before.value) / F64(last.period - before.period)
  request.horizons.map(horizon => {
    value = last.value + slope * F64(request.period(horizon) - last.period)
    Forecast { horizon, value, range: Range { low: value - 5.0, high: value + 5.0 } }
  })
}

fn main() {
  series = Series("sales", [
    sales("2026-01", "2026-02-01", 100.0),
    sales("2026-02", "2026-03-01", 104.0),
    sales("2026-02", "2026-03-20", 110.0),  // A revision, which March's forecast can't see.
    sales("2026-03", "2026-04-01", 118.0),
    sales("2026-04", "2026-05-01", 129.0),
  ])

  origins = Calendar.monthly.origins(date("2026-02-01"), date("2026-05-01"))
  var bench = Bench([series], Plan { origins, horizons: [1] })
  bench.run("trend", trend)
  Console.print("{bench.report()}")
}
```
```text
Horizon 1: compared on 2 of 4 targets (1 lacking a forecast, 1 with no truth), ranges on 2
method      missing  invalid    bias  error  scaled  vs last value  no range   coverage      width
last value        0        0  -12.50  12.50    2.36           1.00         2  undefined  undefined
trend             1        0   -6.50   6.50    1.42           0.52         0      50.0%      10.00
```

demo/main.stet is a longer example, with seasons and several horizons.

## Totals over a lead time
An order has to cover several periods together, and the method that's best on single days may be worse on their total. To score the totals, list spans in the plan.

```stet
import scope/backtest {
  Bench, Figure, Forecast, Origin, Plan, Range, Reply, Series, Span, TotalForecast,
}

fn day(number: Int) -> Moment { Moment.epoch() + 24h * number }

fn main() {
  sold = [0.0, 0.0, 6.0, 0.0, 0.0, 6.0, 0.0, 0.0, 6.0]
  figures =
    List.filled_by(9, period => Figure { period, published: day(period + 1), value: sold[period] })
  origins = [2, 5].map(period => Origin { at: day(period + 1), period })
  lead_time = Span(1, 3)
  var bench = Bench([Series("sales", figures)], Plan { origins, horizons: [1], spans: [lead_time] })

  // This method's total is the sum of its forecasts for horizons 1, 2 and 3.
  bench.run("zero", request => request.horizons.map(horizon => Forecast { horizon, value: 0.0 }))

  // This one gives its own total, so that it can have a range.
  bench.run_with_totals("two", request => Reply {
    forecasts: request.horizons.map(horizon => Forecast { horizon, value: 2.0 }),
    totals: request.spans.map(span => {
      value = 2.0 * F64(span.size())
      TotalForecast { span, value, range: Range { low: value - 2.0, high: value + 2.0 } }
    }),
  })

  Console.print("{bench.report()}")
}
```
```text
Horizon 1: compared on 2 of 2 targets
method      missing  invalid  bias  error  scaled  vs last value  no range   coverage      width
last value        0        0  6.00   6.00    1.83           1.00         2  undefined  undefined
zero              0        0  0.00   0.00    0.00           0.00         2  undefined  undefined
two               0        0  2.00   2.00    0.61           0.33         2  undefined  undefined

Total of horizons 1 to 3: compared on 2 of 2 targets, ranges on 2
method      missing  invalid   bias  error  scaled  vs last value  no range   coverage      width
last value        0        0  12.00  12.00    1.22           1.00         2  undefined  undefined
zero              0        0  -6.00   6.00    0.61           0.50         2  undefined  undefined
two               0        0   0.00   0.00    0.00           0.00         0     100.0%       4.00
```

A span's table has the same counts, measures and rules as a horizon's, with totals for its targets.
- **The truth** is the sum of its periods' truths. A total is already known if any of its periods had a figure at the starting point, and otherwise has no truth if any of them lacks one.
- **The scale** is the usual one, times the number of periods.
- **A sum of forecasts** is invalid if any of them is, and otherwise missing if any is missing. It has no range, since ranges don't add up.
- **A method's own total** takes the place of the sum, even if it's invalid. It needs no forecasts for single horizons, and never counts as one.
- **A sum that overflows** is still compared, and the measures that depend on it are overflowed. In `bench.totals` it's an infinity.

## Days with no sales
A period with no figure is normally a gap, which can't be scored. If your log has no row for a day when nothing sold, make the series with `Series.with_zeros`. Give it the stretch of periods that the log covers, and a rule for when each period's figure is due.

```stet
import scope/backtest { Bench, Figure, Origin, Plan, Series, Stretch }

fn day(number: Int) -> Moment { Moment.epoch() + 24h * number }

// A day's figure is due on the morning after it ends.
fn due(period: Int) -> Moment { day(period + 1) + 6h }

fn main() {
  // The log covers days 0 to 8, and something sold on three of them.
  sold = [2, 5, 8].map(period => Figure { period, published: due(period), value: 6.0 })
  series = Series.with_zeros("sales", sold, Stretch(0, 8), due)
  Console.print("{series.known_at(due(5)).figures.map(figure => figure.value)}")

  origins = [2, 5].map(period => Origin { at: due(period), period })
  Console.print("{Bench([series], Plan { origins, horizons: [1] }).report()}")
}
```
```text
[0, 0, 6, 0, 0, 6]
Horizon 1: compared on 2 of 2 targets
method      missing  invalid  bias  error  scaled  vs last value  no range   coverage      width
last value        0        0  6.00   6.00    1.83           1.00         2  undefined  undefined
```

A period of the stretch that has nothing reported by the time it's due gets a figure of 0, published at that moment. That's a figure like any other, in histories, truths, totals, baselines and scales, except that it never takes a reported figure's place as the first release. One trial may have series of both kinds.
- **End the stretch where your log ends,** or the days that you haven't recorded yet will be scored as zeros. Outside it, figures are kept and gaps stay gaps.
- **A reported figure is kept as it is,** with its revisions. A product that never sold needs no figures.
- **A figure that's published after it was due revises a zero,** since until then nobody could tell that it was coming. Until it comes, its period is a zero in histories, in the scale and in a truth as of that time, and it's already known from when it's due.
- **Choose a due time by which your figures are normally in, but don't start between a period's sales and its due time.** That favors zero. A figure is known from its publication, whenever it's due, so at such a starting point a period with a sale is already known, and only the quiet ones are scored. The same goes for a total that covers the period.
  - **When it happens.** Say that sales are published at 22:00, and a day is due at 06:00 the next morning. Starting points at midnight, such as those of `Calendar.daily.origins`, then meet it at horizon 0. If each row is published at the start of its own day, they meet it at horizon 1 too.
  - **How it shows.** The heading has some of the targets as already known, and the rest as compared: `compared on 10 of 20 targets (10 already known)`. If every other day sold 10, "always zero" then has error 0, though over all the days it ties with "always ten".
  - **How to avoid it.** Publish each sale when its period is due, if it came earlier, as the example above does. Or else only score horizons and spans whose periods can't have a sale out by the starting point.
- **A period's first release is its first reported figure,** however late that came, in totals too. It's the made-up zero only if nothing was ever reported. A 0 that you report is a reported figure, and so is each one that you copy into a new series from another's `figures`.

## Reading a second series
To forecast one series from another, such as load from weather, make a `Lookup` of the other, and ask it for a period as of the request's starting point.

```stet
import scope/backtest { Bench, Figure, Forecast, Lookup, Origin, Plan, Series }

fn hour(number: Int) -> Moment { Moment.epoch() + 1h * number }

fn hourly(name: Str, values: [F64]) -> Series {
  Series(name, List.filled_by(values.size, period => {
    Figure { period, published: hour(period + 1), value: values[period] }
  }))
}

fn main() {
  load = hourly("load", [50.0, 40.0, 62.0, 48.0])
  origins = [1, 2].map(period => Origin { at: hour(period + 1), period })
  var bench = Bench([load], Plan { origins, horizons: [1] })

  // Make it once, and not inside the forecaster.
  weather = Lookup(hourly("weather", [4.0, 6.0, 5.0, 7.0]))
  bench.run("from weather", request => {
    degrees = weather.get(request.origin.period, request.origin.at) else return []
    [Forecast { horizon: 1, value: 10.0 * degrees }]
  })

  Console.print("{bench.report()}")
}
```
```text
Horizon 1: compared on 2 of 2 targets
method        missing  invalid   bias  error  scaled  vs last value  no range   coverage      width
last value          0        0  -4.00  18.00    1.54           1.00         2  undefined  undefined
from weather        0        0   0.00   2.00    0.16           0.11         2  undefined  undefined
```

`Lookup(series).get(period, moment)` has the same answer as `series.known_at(moment).get(period)`. But `known_at` replays the series from its start on every call. Calling it at every starting point takes a second for one year of hours, and two minutes for ten. With a `Lookup`, that ten-year trial takes under a second, even with revisions.

A `Lookup` holds the whole series, and answers for any moment that you give it. So give it `request.origin.at`, or your forecaster may see the future.

## The parts
| Name | What it is |
|-|-|
| `Figure` | A period's value, and when it was published. A revision is another figure for the same period. Periods are consecutive whole numbers. |
| `Series(name, figures)` | All the figures, in any order. `known_at(moment)` returns the `History` as it stood then, and replays the series each time to make it. |
| `Series.with_zeros(name, figures, stretch, due)` | The same, with a figure of 0 for each period of the stretch that has none by `due(period)`. The rule is a function or closure with no effects, and is only asked about the stretch's periods. |
| `Stretch(first, last)` | The periods from one to the other, both included. They may be negative. It fails with a `StretchError` unless there are 1 to 1,000,000 of them. |
| `Lookup(series)` | A copy of a series that's quick to read. `get(period, moment)` returns the period's value as it stood then, or none if it wasn't known yet. The moments may be in any order. |
| `Origin` | A starting point: a moment `at`, and the `period` that horizons count from. |
| `Calendar` | Makes periods and origins from UTC dates, from `hourly` to `yearly`. `origins(first, last, step)` starts at the first moment of each period, and `origin(date, hour)` later in one. Either way, horizon 1 is the period that's under way. |
| `Span(first, last)` | The horizons from one to the other, both included. It fails unless there are 2 to 10,000 of them, none negative. |
| `Plan` | The `origins`, any `horizons` and `spans`, the length of a `season` (1 for none), and which revision is the `truth`: `:latest`, `:first_release` or `:as_of(moment)`. |
| `Bench(series, plan)` | Settles the targets and runs the baselines. A target is one series, origin and listed horizon, and a total is one series, origin and span. |
| `bench.run(name, forecaster)` | Calls a function or closure with a `Request` for each origin and series, in order of time. The request's `horizons` are those that are listed or that its `spans` cover, and the function returns a `Forecast` for each that it can. If it fails, `run` fails too and records nothing, so catch the failure and return `[]` to have it counted as missing. |
| `bench.run_with_totals(name, forecaster)` | The same, for one that returns a `Reply`, with any `forecasts` and any `totals` of its own. |
| `bench.report()`, `bench.report_for(series)` | The scores over all the series, or one. Print the `Report`, or read `comparisons` or `score(method, horizon)`. For spans, read `span_comparisons`, where each `horizon` is a `Span`, or `total_score(method, span)`. |
| `bench.targets`, `bench.totals` | Every target and every total, with its truth and each method's answer. |
| `last_value`, `last_season` | The baselines, as forecasters that yours can build on. |

The bench controls what it passes to your function. It can't stop a closure from reading the full data by some other route, from remembering an earlier run, or from using settings that were tuned on it.

## Reading a report
Every method is scored on the targets that have a truth and a usable forecast from all the methods, baselines included. The heading counts the rest. So one method's gaps shrink the trial for all, and a method that gives nothing leaves nothing to compare. A method that skips the targets where it would do badly looks better than it is, so read its scores together with `missing`, `invalid` and `no range`.

| Column | Field of `Score` | Meaning |
|-|-|-|
| missing | `missing` | Targets with a truth that the method gave no forecast for. |
| invalid | `invalid` | Those where it gave a number that isn't finite, a backward range, or two forecasts. |
| bias | `bias` | The mean of forecast minus truth. |
| error | `absolute_error` | The mean absolute error. |
| scaled | `scaled_error` | The mean of each absolute error divided by the series' mean change over one season, as known at its origin (MASE). It only covers the compared targets that have such a scale. |
| vs … | `against_baselines` | The error divided by a baseline's. Below 1 beats it. |
| no range | `without_range` | Compared targets that the method gave no range for. |
| coverage | `coverage` | How often its ranges held the truth. Methods that give ranges are scored where all of them gave one. It prints as `>99.9%` or `<0.1%` where rounding would hide a miss or a hit. |
| width | `range_width` | The mean width of those ranges. |

A target is "without a scale" if its series had shown no change over a season by its origin, or had no two figures a season apart, as for a product that's new or hasn't sold yet. The heading counts those targets. They're left out of every method's scaled error, and still count in every other measure. If no compared target has a scale, the scaled error is undefined, and if the scale of any of them overflowed, it's overflowed.

A `Measure` is `:value(number)`, `:undefined` if a denominator is zero, or `:overflowed` if the arithmetic outgrew an F64. Over series in different units, only the scaled error and the coverage weigh them fairly.

The table rounds, and a report's fields don't. A measure whose size is under 0.001 but not zero, or is 1e12 or more, prints with three significant digits, as in `7.14e-4` or `1.23e+12`.

## What's proved, and what's tested
Proved:
- **What a forecaster knows.** The history in a request holds no value or revision published after the request's starting point. It holds every period that had been published by then, once, in order, and in its latest revision. A run's requests come in order of time, one for each series and origin, and each has the plan's spans and asks for just the horizons that are listed or covered, once each and in ascending order.
- **Reading a series as of a moment.** `known_at` and a `Lookup` each give a period's latest revision by then, and nothing published later. They only leave out a period that had no figure yet.
- **The zeros.** A series that's made with zeros has every reported figure, unchanged. Any other figure in it is a 0 for a period of the stretch, published at the moment that it's due, and that period had nothing reported by then. Every period of the stretch has a figure by the time it's due. Apart from first releases, the other proofs take these zeros as figures like any other.
- **Zeros and late figures.** Once a period's reported figure is published, no history shows a made-up zero in its place. With `:first_release`, the truth of a target, and each part of a total's, is its period's first reported figure, or 0 if it has none. The zero can still be a late period's truth under an earlier `:as_of`. For the same stretch and due rule, the zeros that are out by some moment don't depend on anything that's reported later.
- **The targets.** A bench has exactly one for each series, origin and horizon that you listed. A target is already known exactly when its period had a figure by its starting point. Otherwise its truth is the revision that the plan asks for, if the series has one. Its scale is unknown exactly when no two periods a season apart had been published by its starting point.
- **The answers.** A run adds one answer to every target and total, which comes from the request for that series and origin, and it changes nothing else. A method's only forecast for a horizon is taken unchanged, if its numbers are finite and its range isn't backward. With no forecast the answer is missing, and otherwise it's invalid. A run that fails changes nothing.
- **The report.** `report()` covers every target, and `report_for` just those of the series that you name. At each horizon, the compared targets are exactly those with a truth and a forecast from every method. Every count is exact, and the compared and left-out targets add up to all of them. Each method's bias, absolute error and error against each baseline is taken over all the compared targets and no others. Its scaled error is taken over just the compared targets whose scale is neither zero nor unknown, and the rest are counted. Coverage and width are taken over the compared targets where every method that gives ranges gave one.
- **The totals.** A bench has exactly one for each series, origin and span. A total is already known exactly when any of its periods had a figure by its starting point. Any other has no truth exactly when one of its periods has none. Otherwise its truth is the sum of one figure for each period, in order of horizon and in the revision that the plan asks for. Its scale is unknown exactly when a target's would be.
- **The answers for totals.** A method's own total for a span is taken unchanged. It's invalid if a number isn't finite, its range is backward, or the method gave more than one. If the method gave none, the answer is the sum of one forecast for each horizon of the span, in order, with no range. That sum is invalid if any of those forecasts is, and otherwise missing if any is missing. A horizon's answer never comes from a total.
- **The report on spans.** Each span has one comparison, in order of first horizon and then of last. It's of just that span's totals, and all that's proved of a horizon's holds for it. Coverage is overflowed if a range was to be scored against a truth that overflowed.
- **Undefined measures.** Bias and absolute error are undefined exactly when nothing was compared, and scaled error exactly when no compared target has a scale. The division behind every measure gives undefined exactly when its denominator is zero, and never gives NaN or infinity.
- **The baselines.** `last_value` and `last_season` give one forecast for each horizon. It repeats the latest known figure that's a whole number of seasons before the target, with a season of 1 for the last value. A horizon only goes without if there's no such figure.
- **Refusals.** A series, a stretch, a span, a bench or a run is refused for just the reasons in NOTES.md, or because the forecaster failed.

Where the proofs stop:
- The scaled error is proved to use each target's `scale`. That a known scale is the mean change over a season, over the whole history and in the revisions known at the origin, is only tested, on up to 100,000 periods with revisions of any age. So it's only tested which targets have a scale of zero, and are left out of the scaled error for it. That a total's scale is a target's times its number of periods is only tested too.
- Each comparison is proved to come from its own targets or totals alone. That two whole trials give the same scores, when one has a span more, is only tested.
- That a bench runs the right baseline under each name, with the plan's season, is only tested. So are the two lines that call your forecaster and pass on what it returns, and which error a refusal gives.
- The proofs about `run` are checked with the forecasters in this project: the baselines, the demo's and those in test/.
- That a trial with zeros gives the same report as one with them written out, apart from the first releases of late figures, is only tested. So is that the due rule is only asked about the stretch.
- The measures are proved to be their formulas in F64 arithmetic, added up in the targets' order. Nothing bounds the rounding error.
- The proofs end at a `Report`'s fields. What's printed is only tested, by examples and on random counts and measures. That includes the rule that coverage only prints as 100.0% if every range held, and as 0.0% if none did. The calendar is only tested too.
- The claims are about calls that return. Indexes and integer overflow are checked at run time.

Whole trials are also tested against a plain model. The random series have gaps, late figures and revisions, values that are negative, tiny or huge, and stretches of zeros, and the methods give every kind of unusable answer, for horizons and for spans. test/caller.sh runs this page's examples, and prints a plan, from a separate project that adds the package.

## Speed
A trial of half a million targets takes about a second and 250 MB. test/large.stet times ones such as ten years of hourly figures from every hour, and test/shapes.stet checks that no mix of gaps, publication times and horizons takes far longer than a plain trial, even with a `Lookup` or a season that's related to the plan's. A span costs less than listing its horizons: 28 days from 52 starting points for 1,000 series take under a second. Spans that overlap are each added up separately. A series with zeros stores each one, so it costs about what it would with them written out: the longest stretch takes about half a second. Nothing about speed is proved.

Three things still cost more as a history grows:
- Each call of `known_at` replays the series from its start, so a forecaster that calls it at every origin takes two minutes on ten years of hours. Use a `Lookup` there.
- An origin at which old periods have turned up copies all the later ones. Ten years of hours that are backfilled a day at a time take about two seconds, and an hour at a time would take far longer.
- If your forecaster calls `last_season` with a season other than the plan's, **some pairs of seasons can take minutes.** That's only where a place in your season, such as 03:00 or Sunday, goes without a figure for a long time. The times below are for ten years of hours, with 24 horizons from every hour.

| The season that you call it with | Cost | Examples |
|-|-|-|
| It divides the plan's. | It's quick, unless the plan's is tens or hundreds of times as long. | On office hours, 24 takes a second if the plan's is 168, 3 s if it's 720, and 40 s if it's 8,760. |
| It's a multiple of the plan's. | It's quick for gaps that come in each of the plan's seasons, and slow for others. | If the plan's is 24, 168 takes under a second with no figures at night, and 13 s with none at weekends. |
| It only shares a factor with the plan's. | It's quick for gaps that repeat by their greatest common factor, unless the plan's is tens or hundreds of times that. It's slow for others. | On office hours, 48 takes a second if the plan's is 168. 168 takes 25 s if it's 8,760. |
| It shares none, as when the plan's is the default of 1. | It's slow, since it goes back one season at a time until it finds a figure. | On office hours, 24 takes over two minutes if the plan's is 1 or 7. |

So if you can, give the plan the longer of two seasons that you want to try.
