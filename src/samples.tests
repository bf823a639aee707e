// Short ways to write the tests' data.
import ./forecast { Origin }
import ./history { Figure }

pub fn day(number: Int) -> Moment { Moment.epoch() + 24h * number }

pub fn figure(period: Int, published_day: Int, value: F64) -> Figure {
  Figure { period, published: day(published_day), value }
}

// The start of a day, by which the day before has ended.
pub fn morning(number: Int) -> Origin { Origin { at: day(number), period: number - 1 } }
