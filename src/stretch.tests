const lowest = Int.min_value()
const highest = Int.max_value()

test "a stretch covers 1 to 1,000,000 periods, which may be negative" {
  (first, last) = each((3, 3), (-2, 1), (1, 1_000_000), (lowest, lowest), (highest - 1, highest))
  stretch = Stretch(first, last)
  expect (stretch.first, stretch.last) == (first, last)
}

test "a stretch with no periods is refused" {
  expect Stretch(5, 4) fails :empty(5, 4)
  expect Stretch(highest, lowest) fails :empty(_, _)
}

test "a longer stretch is refused, even if its length doesn't fit in an Int" {
  expect Stretch(0, 1_000_000) fails :too_long(0, 1_000_000)
  expect Stretch(0, highest) fails :too_long(_, _)
  expect Stretch(lowest, highest) fails :too_long(_, _)
}

test "a refusal names the stretch" {
  expect "{StretchError.empty(5, 4)}" == "the stretch 5 to 4 covers no periods"
  expect "{StretchError.too_long(0, 1_000_000)}"
    == "the stretch 0 to 1000000 covers more than 1,000,000 periods"
}
