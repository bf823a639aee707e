fn date(text: Str) -> time.Date { time.Date.read(text) else panic("the test has a bad date") }

fn starts(calendar: Calendar, first: Str, last: Str, step: Step = 1) -> List<Text> {
  calendar.origins(date(first), date(last), step).map(origin => time.format(origin.at)[..13])
}

test "periods count from the start of 1970" {
  calendar = each(Calendar.all)
  expect calendar.period(date("1970-01-01")) == 0
  expect calendar.period(date("1969-12-31"), 23) == if calendar is :weekly { 0 } else { -1 }
}

test "starting points fall where periods begin, on both end dates too" {
  expect starts(:hourly, "2024-02-28", "2024-02-29", step: 18)
    == ["2024-02-28T00", "2024-02-28T18", "2024-02-29T12"]
  expect starts(:daily, "2024-02-28", "2024-03-01")
    == ["2024-02-28T00", "2024-02-29T00", "2024-03-01T00"]
  expect starts(:weekly, "2026-01-01", "2026-01-12") == ["2026-01-05T00", "2026-01-12T00"]
  expect starts(:monthly, "2025-11-02", "2026-02-28", step: 2) == ["2025-12-01T00", "2026-02-01T00"]
  expect starts(:quarterly, "2025-08-01", "2026-01-01") == ["2025-10-01T00", "2026-01-01T00"]
  expect starts(:yearly, "2024-01-01", "2025-12-31") == ["2024-01-01T00", "2025-01-01T00"]
}

test "dates in the wrong order give no starting points" {
  expect starts(:daily, "2026-01-02", "2026-01-01").is_empty()
}

test "a huge step gives just the first starting point" {
  expect starts(:daily, "2026-01-01", "2026-01-09", step: Int.max_value()) == ["2026-01-01T00"]
}

test "in the middle of a period, horizon 1 is that period" {
  origin = Calendar.monthly.origin(date("2026-03-15"), 9)
  expect time.format(origin.at).starts_with("2026-03-15T09:00")
  expect origin.period + 1 == Calendar.monthly.period(date("2026-03-01"))
}

test "a starting point's period has just ended, and the next one follows it" {
  calendar = each(Calendar.all)
  origins = calendar.origins(date("1968-12-30"), date("1971-01-04"))
  expect origins.size >= 3
  for at, origin in origins {
    before = origin.at - 1us
    expect calendar.period(time.date(before), time.time_of_day(before).hour) == origin.period
    expect origin.period == origins[0].period + at
  }
}

test "on any date, the period moves on just where there's a starting point" (today: time.Date) {
  calendar = each(Calendar.all)
  yesterday = today.plus_days(-1) else return
  ended = calendar.period(yesterday, 23)
  origins = calendar.origins(today, today)

  expect calendar.period(today, 23) == ended + origins.size
  for nth, origin in origins {
    expect origin == Origin { at: today.start_of_day() + 1h * nth, period: ended + nth }
  }
}
