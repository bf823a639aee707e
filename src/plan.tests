import ./samples { morning }

test "origins and horizons are sorted, and a repeated one counts once" {
  plan = Plan { origins: [morning(5), morning(2), morning(5)], horizons: [7, 1, 7], season: 3 }
  expect plan.in_order() == Plan { origins: [morning(2), morning(5)], horizons: [1, 7], season: 3 }
}

test "two origins that share a moment or a period both count" {
  origins = [Origin { ..morning(2), period: 0 }, morning(2), Origin { ..morning(3), period: 1 }]
  expect Plan { origins: origins.reversed(), horizons: [1] }.in_order().origins == origins
}

test "spans are sorted by first horizon and then by last, and a repeated one counts once" {
  plan = Plan { origins: [], spans: [Span(8, 14), Span(1, 14), Span(1, 7), Span(2, 3), Span(1, 7)] }
  expect plan.in_order().spans == [Span(1, 7), Span(1, 14), Span(2, 3), Span(8, 14)]
}

test "each horizon that's listed or covered is asked for once, in ascending order" {
  plan = Plan { origins: [], horizons: [12, 3, 0], spans: [Span(8, 9), Span(2, 4), Span(3, 5)] }
  expect plan.asked_horizons() == [0, 2, 3, 4, 5, 8, 9, 12]
}
