import ./samples { figure }

fn scale_of(season: Season, values: [(Int, F64)]) -> Measure {
  var scale = Scale(season)
  for (period, value) in values { scale.learn(figure(period, 0, value)) }
  scale.measure()
}

test "it's the mean change over one season" {
  values = [(1, 10.0), (2, 14.0), (3, 12.0), (4, 11.0), (5, 12.0)]
  expect scale_of(1, values) == :value(2.0)
  expect scale_of(3, values) == :value(1.5)
  expect scale_of(5, values) == :undefined
}

test "a gap isn't a change, until it's filled" {
  expect scale_of(1, [(1, 10.0), (3, 20.0)]) == :undefined
  expect scale_of(1, [(1, 10.0), (3, 20.0), (2, 14.0)]) == :value(5.0)
}

test "a series that's revised to be flat has a scale of exactly zero" {
  typo = each(0.7, 1e17, -1.7e308)
  expect scale_of(1, [(1, 0.1), (2, typo), (3, 0.1), (2, 0.1)]) == :value(0.0)
}

test "changes too large for a float are reported" {
  expect scale_of(1, [(1, 1.7e308), (2, -1.7e308)]) == :overflowed
}

test "the first and last periods aren't neighbors" {
  expect scale_of(1, [(Int.max_value(), 1.0), (Int.min_value(), 2.0)]) == :undefined
}
