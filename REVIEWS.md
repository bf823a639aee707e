# Reviews

## 2027-01-09, at 4a668f2
I found one bug, of speed. I found no wrong score, lost figure, leak of the future or panic.

### Bug: "the same hour yesterday" takes three minutes in a plan with a weekly season
- **Input:** ten years of office hours. Of the periods 0 to 87,599, those with `9 <= p % 24 < 17` have the value p, published at hour p + 1. Every period p has an origin at hour p + 1. The plan has horizons 1 to 24 and a season of 168. Call `bench.run("yesterday", request => last_season(request, 24))`.
- **Right answer:** a second or so. The same call takes 0.3 s if the plan's season is 24, and its forecasts add up to the same total. Trying yesterday against last week is an ordinary thing to do with hourly figures.
- **What it did:** it took 189 s, in a program made by `stet build`. One year takes 1.5 s and five take 44 s. README.md says that such a call costs more as a history grows, but not that it can take minutes.

### For the owner to decide
These follow the written rules, but could hurt a user.
1. **Late figures can make "always zero" perfect, with no warning.** Days 0 to 29 each sell 10, published one minute after they're due, and the stretch is 0 to 29. With origins after days 5 to 24, horizon 1 and `:first_release`, every truth is a made-up 0. "Always zero" has error 0 and "always ten" has error 10, on 20 of 20 targets. `:as_of` also takes the zero, if its moment falls before the late figure. This is NOTES.md's open question. Should the first release be the first *reported* figure?
2. **Several rows for one day aren't added up.** Three sales of 1 with one publication time give a figure of 1. Rows of 1, 2 and 3 at successive times give 3, since they're revisions. Should README.md tell someone with a sales log to total each day first?
3. **A stretch that's longer than the log changes the scores silently, at either end.** With 10 sold on each of days 0 to 9, and the stretch and origins of item 1, "always zero" beats "always ten" by 2 to 8. README.md warns of that end, but not of the start. For a log of 2026 in `Calendar.daily` periods, with 10 sold every fifth day, a stretch that starts at 0 starts in 1970. The last value's scaled error then goes from 1.00 to 112.50.
4. **One method's skips can reverse how two others rank.** With 10 sold every fifth day, a method that's always 0.5 off beats "always zero" by 0.50 to 2.00. Add a method that skips the days with a sale, and the first loses by 0.50 to 0.00. The heading does count the 4 of 20 targets that were dropped.
5. **Rounding noise counts as a scale.** A series that goes 0.3, 0.1 + 0.2, 2, 3, 4 and so on, tried after periods 1 to 20, gives the last value an error of 1.03 and a scaled error of 1.53e+15.
6. **A backfill of an hour at a time is slow,** as README.md says. Ten years, newest first, took 107 s.

### What I tried
All of it was through a separate project that added the package with `stet add`.
- 10,000 random trials against a model that I wrote in Python. They had both kinds of series, early, late and repeated figures, tied and shuffled due times, all three truths, spans, unusable answers, values from 5e-324 to 1e308, and periods at both ends of Int. Every history, count and measure agreed, in `report` and `report_for`, and so did the tables' cells, to their rounding.
- Every calendar's origins from 1900 to 2100 against Python's dates, and the years 0 and 9999.
- The longest stretch with an origin at every period took 2 to 4 s, whether its figures were prompt, late, early or due in batches. The longest span from 1,000 origins took 5 s, and a million revisions of one period took 1 s.
- A forecaster that fails midway, repeated and odd names, an empty trial, the largest horizon and season, a monthly due rule, and README.md's three examples.

### What's called proved
I read each rule against its claims. In a scratch copy, I also made a failing forecaster change the bench, and the proof then failed, as it should. Three things in README.md could mislead, so I've reworded them:
- A zero is only proved to give way to a reported figure in what's known at a moment. It can still be the truth (item 1).
- Zeros are only proved not to depend on later reports for the same stretch and due rule. A stretch that ends at a product's last sale does depend on them.
- It's proved when a scale is unknown, but only tested when it's zero. Both decide which targets the scaled error leaves out.

## 2027-01-09, second review, at 613be7d
I looked where the review above didn't, and found one bug of speed and one small one. I found no wrong score, lost figure, leak of the future or panic. The code hasn't changed, so that review's bug and its six questions still stand.

### Bug: a forecaster that looks up a second series takes two minutes
- **Input:** two series, "load" and "weather", each with ten years of hours. Each period p from 0 to 87,599 has the value `p % 100`, published at hour p + 1. The bench has only "load", with horizon 1 and an origin for every period p at hour p + 1. The forecaster's value is `weather.known_at(request.origin.at).get(request.origin.period) else 0.0`.
- **Right answer:** a few seconds. Forecasting load from weather, or sales from prices, is ordinary, and `known_at` is the package's only way to read another series as it stood at the origin. The trial takes 2.4 s if the forecaster instead copies all the figures in `weather.figures` that were published by then, at every origin, and the report is the same. README.md lists two things that cost more as a history grows, and this isn't one of them.
- **What it did:** it took 113 s, and 111 s on a second run, in a program made by `stet build`. One year takes 0.9 s and five take 26 s.

### Small bug: a program that adds the package can't print a `Plan`
- **Input:** in a project that has run `stet add DIR scope/backtest`, write `plan = Plan { origins: [], horizons: [1] }` and `Console.print("{plan}")`.
- **Right answer:** the plan, with its spans. NOTES.md says "A `Plan` that a caller prints by itself shows its spans, even if there are none." A program in the package's own folder does print it.
- **What it did:** it didn't compile: "not-printable: A `scope/backtest.Plan` can't be interpolated". The plan's fields can be printed one by one. A `Target`, `Total`, `Comparison` or `Score` is refused in the same way, though nothing promises that those print.

### For the owner to decide
These follow the written rules, but could hurt a user. They're numbered on from the six above.

7. **Sales that are reported before they're due can leave only the zeros to be scored.** Each even day from 0 to 28 sells 10, published at 22:00 that day. The stretch is 0 to 29, and a day is due at 06:00 the next morning, as in README.md. The origins are at the midnights after days 5 to 24, which is when `Calendar.daily.origins` puts them. At horizon 0, each day with a sale is already known and each day without one is compared. So "always zero" has error 0 and "always ten" has error 10, on 10 of 20 targets, though over all 20 days they tie at 5. The same happens at horizon 1 if the log only has dates, and each row is published at the start of its own day. The heading says "10 already known", but not that those are all the sales. This is item 1's opposite, and README.md's advice to choose a due time by which figures are normally in leads to it. Should README.md warn against an origin that falls between a period's sales and its due time?
8. **One method's few ranges can make every method's coverage 100%.** Period p has the value `p % 5`, with origins after 5 to 24 and horizon 1. The ranges 0 to 0 and 0 to 3 cover 20.0% and 80.0%. Add a method that forecasts every target but only gives a range after period 9, and both print 100.0%, with 0 under "no range". The heading does say "ranges on 1". It's item 4 for ranges, but here no forecast is missing.
9. **By default, recent targets are scored against figures that haven't been revised yet.** Days 0 to 29 are first reported as 90 and revised to 100 twenty days later, and the log ends on day 30. With origins after 5 to 24 and horizon 1, a method that always gives the final 100 has error 8, and the last value has 2. Nothing counts the 16 of 20 truths that are still first releases. Should README.md say to end the origins before the figures that may still change?
10. **Many overlapping spans are slow,** as README.md hints. Every lead time from 2 to 365 days, each starting at horizon 1, took 101 s for 1,000 series and 52 origins. Listing the 365 horizons took 20 s, though README.md says that a span costs less than listing its horizons. Lead times up to 90 days for 100 series took under a second.

### What I tried
All of it was through separate projects that added the package with `stet add`. These gave no trouble:
- `stet prove`, `stet prove deps` and `stet release` in a caller's project, and `stet release` in a copy of the package. A caller can't build a `Series`, `History` or `Stretch` with braces, to get round its checks.
- A forecaster that tunes itself by a trial of its own, whose inner bench is refused, that keeps a count, reads the clock and starts tasks, or that panics. Copies of one bench that run in several tasks.
- A sweep of 1,000 methods over ten years of days took 2.4 s and 770 MB. 30,490 slow sellers of 1,941 days took 21 s and 4.5 GB, about ten times what a tenth of them did.
- A whole history that's published again on each of 3,650 days took 2.6 s. Periods 2^32 apart, 200,000 short series with a season, and hourly figures that come up to 90 days late in random order each took under a second.
- Measures at each edge of the table's rounding, negative zeros, the messages of five refusals, and a season that's longer than the history. Calendar origins with the largest step, backward dates or the wrong calendar for the series.

As the issue asked, I didn't check what README.md calls proved.
