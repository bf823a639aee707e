import ./stretch { Stretch }

fn hour(number: Int) -> Moment { Moment.epoch() + 1h * number }

fn revised() -> List<Figure> {
  [
    Figure { period: 3, published: hour(9), value: 6.0 },
    Figure { period: 3, published: hour(4), value: 5.0 },
  ]
}

test "each revision is known from the very moment that it's published, in any order of asking" {
  lookup = Lookup(Series("weather", revised()))
  moments = [hour(9), hour(4) - 1us, hour(9) - 1us, hour(1000), hour(4), hour(0)]
  expect moments.map(moment => lookup.get(3, moment)) == [6.0, none, 5.0, 6.0, 5.0, none]
  expect moments.all(moment => lookup.get(2, moment) is none and lookup.get(4, moment) is none)
}

test "a made-up zero is known from when it's due" {
  lookup = Lookup(Series.with_zeros("sales", revised(), Stretch(2, 3), period => hour(period + 1)))
  expect lookup.get(2, hour(3) - 1us) is none
  expect lookup.get(2, hour(3)) == 0.0 and lookup.get(3, hour(4)) == 5.0
}

test "nothing is known of an empty series" {
  expect Lookup(Series("new", [])).get(each(Int.min_value(), 0, Int.max_value()), hour(0)) is none
}
