# Notes

## Open questions
SPEC.md leaves these open. Each line gives the answer that the package takes for now.

- **Which revision is the truth?** The caller chooses: the latest (the default), the first release, or the latest as of some time.
- **Is a period that already had a figure at the starting point a fair target?** No, even if that figure was revised later. It's counted, and scored for nobody. So running totals of an unfinished period don't belong in a series.
- **What scales the scaled error?** The mean absolute change from one season earlier, in the history known at the starting point (MASE). If that is zero or unknown for even one compared target, the mean is undefined, and those targets are counted.

## Rules that must always hold
1. My forecaster never receives a value or revision published after its starting point.
2. It receives everything that was known by then: each period once, in its latest revision.
3. Methods are compared on exactly the same targets, so none looks better by skipping the hard ones.
4. Missing forecasts are counted openly, and every target is accounted for.
5. An error measure with a zero denominator is reported as undefined, and never as a number.
6. Nobody is scored on a figure that was already published when the forecast was made.
