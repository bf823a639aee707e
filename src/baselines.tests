import ./forecast { Origin }
import ./samples { day, figure }
import ./series { Series }

// Each period's value is its own number, so a forecast shows which period it repeats.
fn history_of(periods: [Int]) -> History {
  Series("sales", periods.map(period => figure(period, 0, F64(period)))).known_at(day(0))
}

fn points(forecasts: [Forecast]) -> List<(Int, F64)> {
  forecasts.map(forecast => (Int(forecast.horizon), forecast.value))
}

const origin = Origin { at: Moment.epoch(), period: 6 }

test "the last value is repeated at every horizon, even if it's stale" {
  history = history_of([1, 2, 4])
  request = Request("sales", origin, [0, 1, 9], history)
  expect points(last_value(request)) == [(0, 4.0), (1, 4.0), (9, 4.0)]
}

test "the last season wraps around for a horizon beyond it" {
  history = history_of([1, 2, 3, 4, 5, 6])
  request = Request("sales", origin, [1, 2, 3, 4], history)
  expect points(last_season(request, 3)) == [(1, 4.0), (2, 5.0), (3, 6.0), (4, 4.0)]
}

test "a gap falls back on an earlier season, or else gives no forecast" {
  history = history_of([-2, 3, 6])
  request = Request("sales", origin, [1, 2, 3], history)
  expect points(last_season(request, 3)) == [(1, -2.0), (3, 6.0)]
}

test "an empty history gives no forecasts" {
  history = history_of([])
  expect last_value(Request("sales", origin, [1], history)).is_empty()
}

test "it agrees with a plain search" (periods: List<Int>, target: Int, season: Season) {
  earlier = periods.filter(period => period < target and (i128(target) - period) % season == 0)
  expect value_seasons_before(history_of(periods), target, season) == earlier.max().map(n => F64(n))
}
