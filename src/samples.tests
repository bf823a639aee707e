// Short ways to write the tests' data, and to read their reports.
import ./forecast { Forecast, Origin, Request }
import ./history { Figure }
import ./report { Report }

pub fn day(number: Int) -> Moment { Moment.epoch() + 24h * number }

// A period is a day, and its figure is due at the start of the next one.
pub fn next_day(period: Int) -> Moment { day(period + 1) }

// The starting point at which this period has just ended, and its figure is due.
pub fn after(period: Int) -> Origin { Origin { at: next_day(period), period } }

pub fn after_each(first: Int, last: Int) -> List<Origin> {
  List.filled_by(last - first + 1, n => after(first + n))
}

pub fn figure(period: Int, published_day: Int, value: F64) -> Figure {
  Figure { period, published: day(published_day), value }
}

pub fn on_time(period: Int, value: F64) -> Figure { figure(period, period + 1, value) }

// Returns a figure for each period from 0 on, published when it's due.
pub fn daily(values: [F64]) -> List<Figure> {
  List.filled_by(values.size, period => on_time(period, values[period]))
}

// Forecasts the same value at every horizon.
pub fn flat(request: Request, value: F64) -> List<Forecast> {
  request.horizons.map(horizon => Forecast { horizon, value })
}

pub fn headings(report: Report) -> List<Text> {
  "{report}".lines().filter(line => line.contains(": compared on ")).map(line => Text(line))
}
