test "a forecast is matched by its horizon, in any order" {
  near = Forecast { horizon: 1, value: 5.0 }
  far = Forecast { horizon: 3, value: 7.0, range: Range { low: 7.0, high: 7.0 } }
  expect answers_for([1, 2, 3], [far, near]) == [:given(near), :missing, :given(far)]
}

test "two forecasts for one horizon are invalid" {
  forecasts = [Forecast { horizon: 1, value: 5.0 }, Forecast { horizon: 1, value: 6.0 }]
  expect answers_for([1], forecasts) == [:invalid]
}

test "a value that isn't finite is invalid" {
  value = each(F64.nan(), F64.infinity(), -F64.infinity())
  expect answers_for([1], [Forecast { horizon: 1, value }]) == [:invalid]
}

test "a range that's backward or isn't finite is invalid" {
  (low, high) = each((2.0, 1.0), (F64.nan(), 1.0), (-F64.infinity(), 1.0), (1.0, F64.infinity()))
  expect answers_for([1], [Forecast { horizon: 1, value: 1.0, range: Range { low, high } }])
    == [:invalid]
}

test "a range holds both of its ends" {
  range = Range { low: 1.0, high: 2.0 }
  expect [0.5, 1.0, 2.0, 2.5].map(value => range.holds(value)) == [false, true, true, false]
}

test "any finite forecast is taken as it is" {
  value = each(-1.7e308, -2.5, 0.0, 5e-324, 1.7e308)
  range = each(none, some(Range { low: -9.0, high: -8.0 }))
  forecast = Forecast { horizon: 1, value, range }
  expect answers_for([1], [forecast]) == [:given(forecast)]
}
