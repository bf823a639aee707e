# Notes

## Open questions
None.

## Rules that must always hold
1. My forecaster never receives a value or revision published after its starting point.
2. It receives everything that was known by then: each period once, in its latest revision.
3. Methods are compared on exactly the same targets: one that any method skips is dropped for all.
4. Missing forecasts are counted openly, and every target is accounted for.
5. An error measure with a zero denominator is reported as undefined, and never as a number.
6. Nobody is scored on a figure that was already published when the forecast was made.
7. Every method's scaled error is taken over exactly the same targets, and each compared target that's left out of it is counted.
8. Nothing stands in for a zero or unknown scale. With no target that has a scale, the scaled error is undefined, and never a number.
9. Coverage prints as 100.0% only if every scored range held, and as 0.0% only if none did.
10. No part of a span ever passes for the whole. A total's truth, and any sum of forecasts, takes each period of the span exactly once.
11. Rules 1 to 9 hold for totals too. So a total is scored for nobody if any of its periods was already published.
12. Adding a span to a plan changes no other span's or horizon's scores, given the same forecasts for those.
13. Counting silence as zero loses and changes no reported figure.
14. No zero is made up outside a series' stretch, or before it's due.
15. A made-up zero is never the first release of a period that has a reported figure.
16. However I read a series as of some moment, I get each period's latest revision by then, and nothing published later.

## Other rules
- The truth is the latest revision by default. A plan may choose the first release, or the latest as of some time.
- A period that had a figure at the starting point is counted, and scored for nobody, even if that figure was revised later. So running totals of an unfinished period don't belong in a series.
- A skipped forecast or range is counted, and costs a method nothing more.
- Errors are added up in plain F64, so errors of 1e17, 3 and -1e17 have a bias of 0, and a bias that should be 0 may show as about 1e-17. A ratio of 0.996 may print as 1.00.
- A figure published at the very moment of a starting point is known at it.
- A series is refused if a value isn't finite, or if a period has two different values with one publication time. An exact repeat is accepted.
- A stretch covers 1 to 1,000,000 periods, which may be negative, and any other is refused when it's made.
- A period of a stretch gets a figure of 0, published when it's due, unless it has a figure that was published by that very moment. Due times may be in any order, and periods may share one.
- Two series are equal if they have the same name and figures, unless a late figure revises a zero that was made up in one and reported in the other.
- Two series, or two methods, can't share a name. "last value" and "last season" are taken by the baselines that run.
- A repeated origin or horizon counts once, but two origins that only share a moment both count. A horizon may be 0, for a period that has ended but has no figure yet, and can't be negative.
- A span covers 2 to 10,000 horizons, none negative, and any other is refused when it's made. Spans may overlap, and a repeated one counts once.
- A caller can print a `Plan`. It shows its origins, horizons, spans, season and truth, even if a list is empty.
- A plan is refused if a target's period, or one that a span covers, wouldn't fit in an Int.
- The forecaster is asked for every horizon that's listed or that a span covers, once each and in ascending order. That's so at every origin, even with an empty history or where there will be no truth, since leaving one out would tell it about the future.
- A forecast for a horizon, or a total for a span, that wasn't asked for is ignored.
- A total is already known if any of its periods had a figure at the starting point, even if another has no truth.
- A sum of forecasts is invalid if any of them is, even if another is missing. A method's own total takes the place of the sum even if it's invalid, as two for one span are.
- Truths and forecasts are added up in order of horizon, in plain F64. A sum that overflows is kept as an infinity, and its total is still compared. The measures that depend on it are overflowed, which for a truth includes coverage but not width. One whose denominator is zero is still undefined.
- A range includes both of its ends. One with an infinite end makes the whole forecast invalid.
- "last value" repeats the latest known period before the target. "last season" repeats the latest known one that's a whole number of seasons before it, and is missing if there's none. It only runs if the season is longer than 1.
- The scale only uses pairs of known periods that are exactly one season apart. A small scale is still a scale: only one that comes to exactly zero leaves its target out of the scaled error.
- A calendar's weeks begin on Monday.
- A measure that's printed with an exponent is rounded from its shortest decimal form, and a tie goes away from zero, so 1.125e12 prints as 1.13e+12.
