// Tries two ways of forecasting a shop's daily orders. The first count of a day comes out the next
// morning and is too low, since late orders are only added three days after that.
import backtest { Bench, Calendar, Figure, Forecast, Plan, Range, Request, Series }
import random
import time

const calendar = Calendar.daily

fn date(text: Str) -> time.Date { time.Date.read(text) else panic("{text} isn't a date") }

// Makes up a year of orders, which grow slowly and peak on Saturdays.
fn orders() -> Series {
  by_weekday = [90.0, 85.0, 95.0, 105.0, 130.0, 160.0, 60.0]
  var rng = random.new(7), figures = List<Figure>()
  for age, day in date("2026-01-01").through(date("2026-12-31")) {
    period = calendar.period(day)
    total = (by_weekday[day.weekday() - 1] + 0.05 * F64(age) + 8.0 * rng.normal()).round()
    first_count = (total * 0.9).round()
    figures.push(Figure { period, published: day.start_of_day() + 30h, value: first_count })
    figures.push(Figure { period, published: day.start_of_day() + 102h, value: total })
  }

  Series("orders", figures)
}

// Averages the same weekday over some earlier weeks, and predicts the range that those had. It
// gives no forecast unless it knows all of them.
fn weekday_average(request: Request, weeks: Int) -> List<Forecast> {
  request.horizons.filter_map(horizon => {
    var values = List<F64>()
    first_week = horizon / 7 + 1
    for week in first_week..first_week + weeks {
      values.push(try request.history.get(request.period(horizon) - 7 * week))
    }

    range = Range { low: try values.min(), high: try values.max() }
    Forecast { horizon, value: values.sum() / F64(weeks), range }
  })
}

fn main() {
  // Each day's forecasts are made at 09:00, when yesterday's first count is out.
  origins = date("2026-02-15").through(date("2026-12-31")).map(day => calendar.origin(day, 9))
  var bench = Bench([orders()], Plan { origins, horizons: [1, 6, 14], season: 7 })
  bench.run("3-week average", request => weekday_average(request, 3))
  bench.run("8-week average", request => weekday_average(request, 8))
  Console.print("{bench.report()}".trim_end())
}
