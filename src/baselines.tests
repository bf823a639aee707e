import random
import ./forecast { Horizon, Origin }
import ./samples { day, figure }
import ./series { Replay, Series }

// Each period's value is its own number, so a forecast shows which period it repeats.
fn series_of(periods: [Int]) -> Series {
  Series("sales", periods.map(period => figure(period, 0, F64(period))))
}

// Returns each horizon that gets a forecast from period 6, with that forecast's value.
fn points(
  periods: [Int],
  horizons: [Horizon],
  forecaster: fn(Request) -> List<Forecast>,
) -> List<(Int, F64)> {
  series = series_of(periods)
  var replay = Replay(series, 3)
  _ = replay.advance(day(0))
  origin = Origin { at: day(0), period: 6 }
  forecaster(Request(series, origin, horizons, [], replay.history, replay.slots))
    .map(forecast => (Int(forecast.horizon), forecast.value))
}

test "the last value is repeated at every horizon, even if it's stale" {
  expect points([1, 2, 4], [0, 1, 9], last_value) == [(0, 4.0), (1, 4.0), (9, 4.0)]
}

test "the last season wraps around for a horizon beyond it" {
  expect points([1, 2, 3, 4, 5, 6], [1, 2, 3, 4], request => last_season(request, 3))
    == [(1, 4.0), (2, 5.0), (3, 6.0), (4, 4.0)]
}

test "a gap falls back on an earlier season, or else gives no forecast" {
  expect points([-2, 3, 6], [1, 2, 3], request => last_season(request, 3)) == [(1, -2.0), (3, 6.0)]
}

test "an empty history gives no forecasts" { expect points([], [1], last_value).is_empty() }

// The index may be of this season, or of another.
fn agrees_with_plain_search(periods: [Int], target: Int, season: Season) -> Bool {
  earlier = periods.filter(period => period < target and (i128(target) - period) % season == 0)
  series = series_of(periods)
  [season, 1, 2].all(indexed => {
    var replay = Replay(series, indexed)
    _ = replay.advance(day(0))
    value_seasons_before(replay.history, replay.slots, target, season)
      == earlier.max().map(n => F64(n))
  })
}

test "it agrees with a plain search" (periods: List<Int>, target: Int, season: Season) {
  expect agrees_with_plain_search(periods, target, season)
}

// Most slots of some short cycle are empty, but for a few strays, so the search has far to go.
test "it agrees with a plain search across empty slots, for every pair of seasons" (seed: u32) {
  var rng = random.new(seed), periods = List<Int>()
  is_open = List.filled_by(2 + rng.below(7), _ => rng.chance(0.4))
  for period in -150..150 {
    if is_open[period.floor_mod(is_open.size)] != rng.chance(0.03) { periods.push(period) }
  }

  series = series_of(periods)
  for indexed in 1..=12 {
    var replay = Replay(series, indexed)
    _ = replay.advance(day(0))
    for season in 1..=12 {
      target = rng.below(320) - 160
      plain = periods.last_where(period => period < target and (target - period) % season == 0)
      expect value_seasons_before(replay.history, replay.slots, target, season)
        == plain.map(n => F64(n))
    }
  }
}
