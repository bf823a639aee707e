import ./forecast { Range }

fn points(take pairs: List<(Horizon, F64)>) -> List<Forecast> {
  pairs.map(((horizon, value)) => Forecast { horizon, value })
}

fn summed(span: Span, forecasts: [Forecast]) -> Answer<Estimate> {
  total_answers_for([span], Reply { forecasts: copy forecasts })[0]
}

fn point(value: F64) -> Answer<Estimate> { :given(Estimate { value }) }

test "a sum takes each horizon of its span once, and no other" {
  forecasts = points([(3, 100.0), (0, F64.nan()), (1, 1.0), (4, 1000.0), (2, 10.0)])
  expect total_answers_for([Span(1, 2), Span(1, 4), Span(2, 3)], Reply { forecasts })
    == [point(11.0), point(1111.0), point(110.0)]
}

test "a sum has no range, even if each of its forecasts has" {
  range = Range { low: 10.0, high: 20.0 }
  expect summed(Span(1, 2), [1, 2].map(horizon => Forecast { horizon, value: 15.0, range }))
    == point(30.0)
}

test "a sum is missing if any of its forecasts is" {
  absent = each(1, 2, 3)
  forecasts = points([(1, 6.0), (2, 6.0), (3, 6.0)]).filter(forecast => forecast.horizon != absent)
  expect summed(Span(1, 3), forecasts) == :missing
}

test "a sum is invalid if any of its forecasts is, even if another is missing" {
  expect summed(Span(1, 3), points([(each(1, 2, 3), F64.nan())])) == :invalid
  expect summed(Span(1, 2), points([(1, 6.0), (1, 6.0)])) == :invalid

  backward = Forecast { horizon: 2, value: 6.0, range: Range { low: 7.0, high: 5.0 } }
  expect summed(Span(1, 2), points([(1, 6.0)]) + [backward]) == :invalid
}

test "forecasts are added up in order of horizon, whatever order they came in" {
  expect summed(Span(1, 3), points([(3, 0.3), (2, 0.2), (1, 0.1)])) == point(0.1 + 0.2 + 0.3)
}

test "a sum that overflows is still an answer" {
  expect summed(Span(1, 2), points([(1, -1e308), (2, -1e308)])) == point(-F64.infinity())
}

// The forecasts beside them add up to 12 over either span.
fn with_own(take totals: List<TotalForecast>) -> List<Answer<Estimate>> {
  forecasts = points([(1, 6.0), (2, 6.0), (3, 6.0)])
  total_answers_for([Span(1, 2), Span(2, 3)], Reply { forecasts, totals })
}

test "a method's own total takes the place of the sum, for its span alone" {
  range = each(none, some(Range { low: 10.0, high: 14.0 }))
  expect with_own([TotalForecast { span: Span(1, 2), value: 13.0, range }])
    == [:given(Estimate { value: 13.0, range }), point(12.0)]
}

test "its own total needs no forecasts, and isn't spoiled by invalid ones" {
  forecasts = points(each([], [(1, F64.nan())]))
  totals: List<TotalForecast> = [TotalForecast { span: Span(1, 2), value: 13.0 }]
  expect total_answers_for([Span(1, 2)], Reply { forecasts, totals }) == [point(13.0)]
}

test "the sum doesn't stand in for an invalid total" {
  sound = TotalForecast { span: Span(1, 2), value: 13.0 }
  totals: List<TotalForecast> = each(
    [TotalForecast { ..sound, value: F64.nan() }],
    [TotalForecast { ..sound, value: F64.infinity() }],
    [TotalForecast { ..sound, range: Range { low: 14.0, high: 10.0 } }],
    [TotalForecast { ..sound, range: Range { low: 10.0, high: F64.infinity() } }],
    [sound, sound],
    [sound, sound, sound],
  )

  expect with_own(totals) == [:invalid, point(12.0)]
}

test "a total for a span that wasn't asked for is ignored" {
  expect with_own([TotalForecast { span: Span(1, 3), value: each(99.0, F64.nan()) }])
    == [point(12.0), point(12.0)]
}
