test "a span covers both of its ends" {
  span = Span(2, 4)
  expect span.size() == 3
  expect [1, 2, 3, 4, 5].filter(horizon => span.covers(horizon)) == [2, 3, 4]
}

test "a span covers 2 to 10,000 horizons, none negative" {
  expect Span(0, 1).size() == 2
  expect Span(1, 10_000).size() == 10_000
  expect Span(Int.max_value() - 1, Int.max_value()).size() == 2

  expect Span(3, 3) fails :too_short(3, 3)
  expect Span(5, 2) fails :too_short(5, 2)
  expect Span(1, 10_001) fails :too_long(1, 10_001)
  expect Span(0, Int.max_value()) fails :too_long(_, _)
  expect Span(-1, 3) fails :negative(-1, 3)
  expect Span(Int.min_value(), Int.max_value()) fails :negative(_, _)
  expect Span(1, Int.min_value()) fails :negative(_, _)
}

test "a refusal says what's wrong" {
  expect "{SpanError.negative(-1, 3)}" == "the span -1 to 3 has a negative horizon"
  expect "{SpanError.too_short(5, 2)}" == "the span 5 to 2 covers fewer than 2 horizons"
  expect "{SpanError.too_long(1, 10_001)}" == "the span 1 to 10001 covers more than 10,000 horizons"
}
