// The simple methods that a forecaster has to beat. They're ordinary forecasters, so they know no
// more than any other.
import ./forecast { Forecast, Request }
import ./history { History }

// The number of periods in a season, such as 7 for daily figures with a weekly pattern.
pub type Season = Int where it >= 1

// Repeats the latest known value from before each target.
pub fn last_value(request: Request) -> List<Forecast> { last_season(request, 1) }

// Repeats the latest known value that's a whole number of seasons before each target.
pub fn last_season(request: Request, season: Season) -> List<Forecast> {
  request.horizons.filter_map(horizon => {
    value = try value_seasons_before(request.history, request.period(horizon), season)
    Forecast { horizon, value }
  })
}

// Jumps over gaps, so that a long one costs no more than a short one. A subtraction only overflows
// where there are no earlier periods to look at.
fn value_seasons_before(history: History, target: Int, season: Season) -> F64? {
  var wanted = try target.checked_sub(season)
  loop {
    decreases wanted - Int.min_value()

    found = try history.at_or_before(wanted)
    offset = (found.period.floor_mod(season) - target.floor_mod(season)).floor_mod(season)
    if offset == 0 { return found.value }
    wanted = try found.period.checked_sub(offset)
  }
}
