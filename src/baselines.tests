import ./forecast { Horizon, Origin }
import ./samples { day, figure }
import ./series { Series }

// Each period's value is its own number, so a forecast shows which period it repeats.
fn series_of(periods: [Int]) -> Series {
  Series("sales", periods.map(period => figure(period, 0, F64(period))))
}

// Returns each horizon that gets a forecast from period 6, with that forecast's value.
fn points(
  periods: [Int],
  horizons: [Horizon],
  forecaster: fn(Request) -> List<Forecast>,
) -> List<(Int, F64)> {
  series = series_of(periods)
  history = series.known_at(day(0))
  forecaster(Request(series, Origin { at: day(0), period: 6 }, horizons, history))
    .map(forecast => (Int(forecast.horizon), forecast.value))
}

test "the last value is repeated at every horizon, even if it's stale" {
  expect points([1, 2, 4], [0, 1, 9], last_value) == [(0, 4.0), (1, 4.0), (9, 4.0)]
}

test "the last season wraps around for a horizon beyond it" {
  expect points([1, 2, 3, 4, 5, 6], [1, 2, 3, 4], request => last_season(request, 3))
    == [(1, 4.0), (2, 5.0), (3, 6.0), (4, 4.0)]
}

test "a gap falls back on an earlier season, or else gives no forecast" {
  expect points([-2, 3, 6], [1, 2, 3], request => last_season(request, 3)) == [(1, -2.0), (3, 6.0)]
}

test "an empty history gives no forecasts" { expect points([], [1], last_value).is_empty() }

test "it agrees with a plain search" (periods: List<Int>, target: Int, season: Season) {
  earlier = periods.filter(period => period < target and (i128(target) - period) % season == 0)
  history = series_of(periods).known_at(day(0))
  expect value_seasons_before(history, target, season) == earlier.max().map(n => F64(n))
}
