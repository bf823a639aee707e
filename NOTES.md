# Notes

## Open questions
None.

## Rules that must always hold
They hold for the totals of spans as they do for single horizons.

1. Whoever reads a series as of some moment gets each period that was known by then, once and in its latest revision, and nothing that was published later. A forecaster receives its series as of its starting point.
2. Methods are compared on exactly the same targets: one that any method skips is dropped for all. Their scaled errors are taken over exactly the same targets too.
3. Every target is accounted for. Missing forecasts are counted openly, and so is each compared target that's left out of the scaled error.
4. An error measure with a zero denominator is reported as undefined, and never as a number. Nothing stands in for a zero or unknown scale, so with no target that has a scale, the scaled error is undefined.
5. Nobody is scored on a figure that was already published when the forecast was made, or on a total of which any period was.
6. Coverage prints as 100.0% only if every scored range held, and as 0.0% only if none did.
7. No part of a span ever passes for the whole. A total's truth, and any sum of forecasts, takes each period of the span exactly once.
8. Adding a span to a plan changes no other span's or horizon's scores, given the same forecasts for those.
9. Counting silence as zero loses and changes no reported figure. A made-up zero is never the first release of a period that has one.
10. No zero is made up outside a series' stretch, or before it's due.

## Other rules
### Reasons for a refusal
- A series is refused if a value isn't finite, or if a period has two different values with one publication time. An exact repeat is accepted.
- A stretch is refused unless it covers 1 to 1,000,000 periods, and a span unless it covers 2 to 10,000 horizons, none negative.
- A bench is refused if two series share a name, or if a target's period, or one that a span covers, wouldn't fit in an Int.
- A run is refused if its method's name is taken, and its forecaster is then never called. "last value" and "last season" are taken by the baselines that run.

### Series and plans
- A figure that's published at the very moment of a starting point is known at it, and one at the very moment that it's due isn't late.
- Due times may be in any order, and periods may share one.
- Two series are equal if they have the same name and figures, unless a late figure revises a zero that was made up in one and reported in the other.
- A repeated origin, horizon or span counts once, but two origins that only share a moment both count.
- A horizon may be 0, for a period that has ended but has no figure yet, and can't be negative.
- A caller can print a `Plan`. It shows its origins, horizons, spans, season and truth, even if a list is empty.
- A calendar's weeks begin on Monday.

### Forecasts
- The forecaster is asked for every horizon at every origin, even with an empty history or where there will be no truth, since leaving one out would tell it about the future.
- A forecast for a horizon, or a total for a span, that wasn't asked for is ignored.
- A range includes both of its ends. One with an infinite end makes the whole forecast invalid.

### Scores
- A period that had a figure at the starting point is already known, even if that figure was revised later. So running totals of an unfinished period don't belong in a series.
- A skipped forecast or range is counted, and costs a method nothing more.
- The scale only uses pairs of known periods that are exactly one season apart. A small scale is still a scale: only one that comes to exactly zero leaves its target out of the scaled error.
- Errors, and the parts of a total, are added up in plain F64. So errors of 1e17, 3 and -1e17 have a bias of 0, and a bias that should be 0 may show as about 1e-17.
- If a total's truth overflows, coverage is overflowed too, but width isn't. A measure whose denominator is zero is still undefined.
- A ratio of 0.996 may print as 1.00. A measure that's printed with an exponent is rounded from its shortest decimal form, and a tie goes away from zero, so 1.125e12 prints as 1.13e+12.
