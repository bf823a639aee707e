// Makes up small and messy trials, and two methods to try in them. Both the package and the plain
// model are given these.
import backtest { Figure, Forecast, Horizon, Origin, Plan, Range, Span, TotalForecast, Truth }
import random
import /src/samples { day }

// The first few logs may each have a silence, which is a stretch where that means zero.
pub data World { logs: List<List<Figure>>, plan: Plan, silences: List<Silence> = [] }

// It has a due time for each period, from `first` on.
pub data Silence { first: Int, due: List<Moment> }

// There are gaps, revisions and ties, and figures that come late or before their period. A series
// mostly takes just four values, so that flat stretches and perfect forecasts are common. They may
// be tiny, huge or negative. The unit is a power of two, so the model's scale needs no rounding.
fn random_log(edit rng: random.Rng) -> List<Figure> {
  unit = 2.0.powi([-900, -40, -10, -2, 0, 0, 12, 40, 900][rng.below(9)])
  lowest = [0, -2, -1000, 1000][rng.below(4)]
  var log = List<Figure>()
  for period in -6..12 {
    var published = period + if rng.chance(0.1) { rng.below(9) - 3 } else { 1 }
    for _ in 0..rng.below(4) {
      units = lowest
        + if rng.chance(0.05) { rng.below(2_000_000) - 1_000_000 } else { rng.below(4) }
      log.push(Figure { period, published: day(published), value: F64(units) * unit })
      published += 1 + rng.below(4)
    }
  }

  rng.shuffle(edit log)
  log
}

// They're in the order that a report has them.
pub const all_spans: List<Span> = [(0, 1), (1, 2), (1, 3), (1, 4), (2, 3), (2, 4), (6, 7)].map(
  ((first, last)) => Span { first, last }
)

pub fn random_world(seed: u32) -> World {
  var rng = random.new(seed), logs = List<List<Figure>>(), origins = List<Origin>()
  for _ in 0..=rng.below(3) { logs.push(random_log(edit rng)) }
  for _ in 0..rng.below(8) {
    start = rng.below(14) - 2
    origins.push(Origin { at: day(start), period: start - rng.below(2) })
  }

  var horizons: List<Horizon> = [1]
  for _ in 0..rng.below(5) { horizons.push(rng.below(6)) }
  truth = [Truth.latest, :first_release, :as_of(day(rng.below(16)))][rng.below(3)]
  season = 1 + rng.below(3)
  var spans = List<Span>()
  for _ in 0..rng.below(5) { spans.push(all_spans[rng.below(all_spans.size)]) }
  World { logs, plan: Plan { origins, horizons, spans, season, truth } }
}

// A stretch may reach past either end of its log, and a few of its periods are due out of order.
pub fn random_world_with_zeros(seed: u32) -> World {
  world = random_world(seed)

  // With the world's own seed, the stretches would be drawn from the same numbers as its logs.
  var rng = random.new(~seed), silences = List<Silence>()
  for _ in 0..=rng.below(world.logs.size) {
    first = rng.below(14) - 9
    delay = rng.below(4)
    due = List.filled_by(1 + rng.below(24), place => {
      day(first + place + if rng.chance(0.1) { rng.below(9) - 3 } else { delay })
    })

    silences.push(Silence { first, due })
  }

  World { ..world, silences }
}

// A method whose answers depend on all that it knows, and are sometimes missing or unusable. It
// answers in no order, and for horizons that nobody asked about. The model has to get the same
// answers as the package, so they're drawn from a seed that's worked out from what's known. `salt`
// is added to that, so that two methods that know the same don't say the same. It's the method's
// number, 0 or 1.
pub fn erratic(known: [Figure], salt: Int) -> List<Forecast> {
  seed = known.sum(figure => Int(figure.value.bits() % 1009) * (figure.period + 7)) + salt
  var rng = random.new(u32(seed)), forecasts = List<Forecast>()
  for horizon in 0..8 {
    [value, low, high] = List.filled_by(3, _ => rng.choice(known)?.value else -1.0) else continue
    range = Range { low: min(low, high), high: max(low, high) }
    forecast = Forecast { horizon, value, range }
    forecasts += match rng.below(40) {
      0 | 1 => []
      2 => [forecast, forecast]
      3 => [Forecast { ..forecast, value: F64.nan() }]
      4 => [Forecast { ..forecast, range: Range { low, high: F64.infinity() } }]
      5 => [Forecast { ..forecast, range: Range { low: range.high, high: range.low } }]
      6..=11 => [Forecast { horizon, value }]
      else => [forecast]
    }
  }

  rng.shuffle(edit forecasts)
  forecasts
}

// The second method also gives its own totals for half of the spans, with the same kinds of fault.
pub fn erratic_totals(known: [Figure], salt: Int) -> List<TotalForecast> {
  if salt == 0 { return [] }

  // They have a salt of their own, so that a total isn't one of the method's forecasts over again.
  erratic(known, 100)
    .filter(
      forecast => forecast.horizon < all_spans.size and (forecast.horizon + known.size) % 2 == 0
    )
    .map(forecast => {
      TotalForecast {
        span: all_spans[forecast.horizon],
        value: forecast.value,
        range: forecast.range,
      }
    })
}
