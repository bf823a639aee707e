import ./samples { after }

test "origins and horizons are sorted, and a repeated one counts once" {
  plan = Plan { origins: [after(4), after(1), after(4)], horizons: [7, 1, 7], season: 3 }
  expect plan.in_order() == Plan { origins: [after(1), after(4)], horizons: [1, 7], season: 3 }
}

test "two origins that share a moment or a period both count" {
  origins = [Origin { ..after(1), period: 0 }, after(1), Origin { ..after(2), period: 1 }]
  expect Plan { origins: origins.reversed(), horizons: [1] }.in_order().origins == origins
}

test "spans are sorted by first horizon and then by last, and a repeated one counts once" {
  plan = Plan { origins: [], spans: [Span(8, 14), Span(1, 14), Span(1, 7), Span(2, 3), Span(1, 7)] }
  expect plan.in_order().spans == [Span(1, 7), Span(1, 14), Span(2, 3), Span(8, 14)]
}

test "each horizon that's listed or covered is asked for once, in ascending order" {
  plan = Plan { origins: [], horizons: [12, 3, 0], spans: [Span(8, 9), Span(2, 4), Span(3, 5)] }
  expect plan.asked_horizons() == [0, 2, 3, 4, 5, 8, 9, 12]
}
