import ./samples { day, figure }

fn revised() -> Series {
  Series("sales", [figure(1, 5, 11.0), figure(3, 4, 30.0), figure(1, 2, 10.0), figure(2, 6, 20.0)])
}

test "a revision replaces a value only once it's published" {
  expect revised().known_at(day(1)).figures.is_empty()
  expect revised().known_at(day(4)).figures == [figure(1, 2, 10.0), figure(3, 4, 30.0)]
  expect revised().known_at(day(5)).figures == [figure(1, 5, 11.0), figure(3, 4, 30.0)]
}

test "a figure is known from the very moment that it's published" {
  expect revised().known_at(day(2) - 1us).get(1) is none
  expect revised().known_at(day(2)).get(1) == 10.0
}

test "a late figure fills its gap" {
  expect revised().known_at(day(5)).get(2) is none
  expect revised().known_at(day(5)).at_or_before(2) == figure(1, 5, 11.0)
  expect revised().known_at(day(6)).figures.map(known => known.value) == [11.0, 20.0, 30.0]
}

test "a replay takes in each figure once" {
  series = revised()
  var replay = Replay(series)
  expect replay.advance(day(4)) == [figure(1, 2, 10.0), figure(3, 4, 30.0)]
  expect replay.advance(day(4)).is_empty()
  expect replay.advance(day(9)) == [figure(1, 5, 11.0), figure(2, 6, 20.0)]
}

test "a value that isn't finite is refused" {
  value = each(F64.nan(), F64.infinity(), -F64.infinity())
  expect Series("sales", [figure(1, 2, 1.0), figure(2, 3, value)]) fails :not_finite("sales", _)
}

test "two values for one period and one publication time are refused, unless they agree" {
  expect Series("sales", [
    figure(1, 2, 1.0),
    figure(2, 2, 5.0),
    figure(1, 2, 2.0),
  ]) fails :conflicting("sales", _)

  repeated = Series("sales", [figure(1, 2, 1.0), figure(1, 2, 1.0)])
  expect repeated.known_at(day(2)).figures == [figure(1, 2, 1.0)]
}

test "a refusal names the figure" {
  expect "{SeriesError.conflicting("sales", figure(1, 2, 1.0))}"
    == "sales has two different values for period 1, published at 1970-01-03T00:00:00.000Z"
}

test "so does the refusal of a value that isn't finite" {
  expect "{SeriesError.not_finite("sales", figure(1, 2, F64.nan()))}"
    == "sales has a value that isn't finite for period 1, published at 1970-01-03T00:00:00.000Z"
}
