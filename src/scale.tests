import ./samples { figure }

fn scale_of(season: Season, values: [(Int, F64)]) -> Measure {
  var scale = Scale(season)
  for (period, value) in values { scale.learn(figure(period, 0, value)) }
  scale.measure()
}

test "it's the mean change over one season" {
  values = [(1, 10.0), (2, 14.0), (3, 12.0), (4, 11.0), (5, 12.0)]
  expect scale_of(1, values) == :value(2.0)
  expect scale_of(3, values) == :value(1.5)
  expect scale_of(5, values) == :undefined
}

test "a gap isn't a change, until it's filled" {
  expect scale_of(1, [(1, 10.0), (3, 20.0)]) == :undefined
  expect scale_of(1, [(1, 10.0), (3, 20.0), (2, 14.0)]) == :value(5.0)
}

test "a series that's revised to be flat has a scale of exactly zero" {
  typo = each(0.7, 1e17, -1.7e308)
  expect scale_of(1, [(1, 0.1), (2, typo), (3, 0.1), (2, 0.1)]) == :value(0.0)
}

test "changes too large for a float are reported" {
  expect scale_of(1, [(1, 1.7e308), (2, -1.7e308)]) == :overflowed
}

test "the first and last periods aren't neighbors" {
  expect scale_of(1, [(Int.max_value(), 1.0), (Int.min_value(), 2.0)]) == :undefined
}

test "a series of small rates keeps its scale" {
  step = each(0.001, 1e-12, 1e-300, 5e-324)
  expect scale_of(1, [(1, 0.0), (2, step), (3, 0.0)]) == :value(step)
}

type Period = Int where 0 <= it <= 5
type Value = F64 where -1e300 <= it <= 1e300  // The test of larger changes is above.

// The plain mean rounds at each step, so it may differ in its last few places.
test "it agrees with a plain mean, after any revisions" (steps: List<(Period, Value)>) {
  season = each(1, 2)
  values = steps.map(((period, value)) => (Int(period), F64(value)))
  latest = Map.of_pairs(values)
  changes = latest.filter_map((period, value) => (value - try latest.get(period - season)).abs())
  if changes.is_empty() {
    expect scale_of(season, values) == :undefined
  } else {
    plain = changes.sum() / F64(changes.size)
    expect scale_of(season, values) is :value(scale) and (scale - plain).abs() <= plain * 1e-14
  }
}
