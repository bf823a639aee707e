// Replays history to a forecasting function from successive starting points, using only the figures
// known then, and scores it against simple baselines, by horizon and on totals over spans.

pub module

import ./src/baselines
import ./src/bench
import ./src/calendar
import ./src/forecast
import ./src/history
import ./src/lookup
import ./src/measure
import ./src/plan
import ./src/report
import ./src/scoring
import ./src/season
import ./src/series
import ./src/span
import ./src/stretch
import ./src/targets
import ./src/totals

pub type Figure = history.Figure
pub type History = history.History
pub type Series = series.Series
pub type SeriesError = series.SeriesError
pub type Lookup = lookup.Lookup
pub type Stretch = stretch.Stretch
pub type StretchError = stretch.StretchError

pub type Horizon = forecast.Horizon
pub type Span = span.Span
pub type SpanError = span.SpanError
pub type Origin = forecast.Origin
pub type Request = forecast.Request
pub type Forecast = forecast.Forecast
pub type TotalForecast = forecast.TotalForecast
pub type Reply = forecast.Reply
pub type Range = forecast.Range
pub type Answer = forecast.Answer
pub type Estimate = forecast.Estimate
pub type TotalAnswer = forecast.Answer<Estimate>
pub type Season = season.Season
pub type Measure = measure.Measure

pub type Calendar = calendar.Calendar
pub type Step = calendar.Step
pub type Plan = plan.Plan
pub type Truth = plan.Truth
pub type Target = targets.Target
pub type Outcome = targets.Outcome
pub type Total = totals.Total
pub type TotalOutcome = targets.Outcome<F64>
pub type Bench = bench.Bench
pub type BenchError = bench.BenchError

pub type Report = report.Report
pub type Comparison = scoring.Comparison
pub type SpanComparison = scoring.Comparison<Span>
pub type Score = scoring.Score

// The baselines, for a forecaster that builds on one or falls back on it.
pub fn last_value(request: Request) -> List<Forecast> {
  claim baselines.are_repeats(result, request, 1)

  baselines.last_value(request)
}

pub fn last_season(request: Request, season: Season) -> List<Forecast> {
  claim baselines.are_repeats(result, request, season)

  baselines.last_season(request, season)
}
