# Reviews

## 2027-01-09, at 4a668f2
I found one bug, of speed. I found no wrong score, lost figure, leak of the future or panic.

### Bug: "the same hour yesterday" takes three minutes in a plan with a weekly season
- **Input:** ten years of office hours. Of the periods 0 to 87,599, those with `9 <= p % 24 < 17` have the value p, published at hour p + 1. Every period p has an origin at hour p + 1. The plan has horizons 1 to 24 and a season of 168. Call `bench.run("yesterday", request => last_season(request, 24))`.
- **Right answer:** a second or so. The same call takes 0.3 s if the plan's season is 24, and its forecasts add up to the same total. Trying yesterday against last week is an ordinary thing to do with hourly figures.
- **What it did:** it took 189 s, in a program made by `stet build`. One year takes 1.5 s and five take 44 s. README.md says that such a call costs more as a history grows, but not that it can take minutes.

### For the owner to decide
These follow the written rules, but could hurt a user.
1. **Late figures can make "always zero" perfect, with no warning.** Days 0 to 29 each sell 10, published one minute after they're due, and the stretch is 0 to 29. With origins after days 5 to 24, horizon 1 and `:first_release`, every truth is a made-up 0. "Always zero" has error 0 and "always ten" has error 10, on 20 of 20 targets. `:as_of` also takes the zero, if its moment falls before the late figure. This is NOTES.md's open question. Should the first release be the first *reported* figure?
2. **Several rows for one day aren't added up.** Three sales of 1 with one publication time give a figure of 1. Rows of 1, 2 and 3 at successive times give 3, since they're revisions. Should README.md tell someone with a sales log to total each day first?
3. **A stretch that's longer than the log changes the scores silently, at either end.** With 10 sold on each of days 0 to 9, and the stretch and origins of item 1, "always zero" beats "always ten" by 2 to 8. README.md warns of that end, but not of the start. For a log of 2026 in `Calendar.daily` periods, with 10 sold every fifth day, a stretch that starts at 0 starts in 1970. The last value's scaled error then goes from 1.00 to 112.50.
4. **One method's skips can reverse how two others rank.** With 10 sold every fifth day, a method that's always 0.5 off beats "always zero" by 0.50 to 2.00. Add a method that skips the days with a sale, and the first loses by 0.50 to 0.00. The heading does count the 4 of 20 targets that were dropped.
5. **Rounding noise counts as a scale.** A series that goes 0.3, 0.1 + 0.2, 2, 3, 4 and so on, tried after periods 1 to 20, gives the last value an error of 1.03 and a scaled error of 1.53e+15.
6. **A backfill of an hour at a time is slow,** as README.md says. Ten years, newest first, took 107 s.

### What I tried
All of it was through a separate project that added the package with `stet add`.
- 10,000 random trials against a model that I wrote in Python. They had both kinds of series, early, late and repeated figures, tied and shuffled due times, all three truths, spans, unusable answers, values from 5e-324 to 1e308, and periods at both ends of Int. Every history, count and measure agreed, in `report` and `report_for`, and so did the tables' cells, to their rounding.
- Every calendar's origins from 1900 to 2100 against Python's dates, and the years 0 and 9999.
- The longest stretch with an origin at every period took 2 to 4 s, whether its figures were prompt, late, early or due in batches. The longest span from 1,000 origins took 5 s, and a million revisions of one period took 1 s.
- A forecaster that fails midway, repeated and odd names, an empty trial, the largest horizon and season, a monthly due rule, and README.md's three examples.

### What's called proved
I read each rule against its claims. In a scratch copy, I also made a failing forecaster change the bench, and the proof then failed, as it should. Three things in README.md could mislead, so I've reworded them:
- A zero is only proved to give way to a reported figure in what's known at a moment. It can still be the truth (item 1).
- Zeros are only proved not to depend on later reports for the same stretch and due rule. A stretch that ends at a product's last sale does depend on them.
- It's proved when a scale is unknown, but only tested when it's zero. Both decide which targets the scaled error leaves out.
