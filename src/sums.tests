import ./forecast { Range }

fn points(take pairs: List<(Horizon, F64)>) -> List<Forecast> {
  pairs.map(((horizon, value)) => Forecast { horizon, value })
}

fn summed(span: Span, forecasts: [Forecast]) -> Answer<Estimate> {
  total_answers_for([span], forecasts)[0]
}

fn point(value: F64) -> Answer<Estimate> { :given(Estimate { value }) }

test "a sum takes each horizon of its span once, and no other" {
  forecasts = points([(3, 100.0), (0, F64.nan()), (1, 1.0), (4, 1000.0), (2, 10.0)])
  expect total_answers_for([Span(1, 2), Span(1, 4), Span(2, 3)], forecasts)
    == [point(11.0), point(1111.0), point(110.0)]
}

test "a sum has no range, even if each of its forecasts has" {
  range = Range { low: 10.0, high: 20.0 }
  expect summed(Span(1, 2), [1, 2].map(horizon => Forecast { horizon, value: 15.0, range }))
    == point(30.0)
}

test "a sum is missing if any of its forecasts is" {
  absent = each(1, 2, 3)
  forecasts = points([(1, 6.0), (2, 6.0), (3, 6.0)]).filter(forecast => forecast.horizon != absent)
  expect summed(Span(1, 3), forecasts) == :missing
}

test "a sum is invalid if any of its forecasts is, even if another is missing" {
  expect summed(Span(1, 3), points([(each(1, 2, 3), F64.nan())])) == :invalid
  expect summed(Span(1, 2), points([(1, 6.0), (1, 6.0)])) == :invalid

  backward = Forecast { horizon: 2, value: 6.0, range: Range { low: 7.0, high: 5.0 } }
  expect summed(Span(1, 2), points([(1, 6.0)]) + [backward]) == :invalid
}

test "forecasts are added up in order of horizon, whatever order they came in" {
  expect summed(Span(1, 3), points([(3, 0.3), (2, 0.2), (1, 0.1)])) == point(0.1 + 0.2 + 0.3)
}

test "a sum that overflows is still an answer" {
  expect summed(Span(1, 2), points([(1, -1e308), (2, -1e308)])) == point(-F64.infinity())
}
