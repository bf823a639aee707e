// Short ways to write the tests' data.
import ./history { Figure }

pub fn day(number: Int) -> Moment { Moment.epoch() + 24h * number }

pub fn figure(period: Int, published_day: Int, value: F64) -> Figure {
  Figure { period, published: day(published_day), value }
}
