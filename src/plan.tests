import ./samples { morning }

test "origins and horizons are sorted, and a repeated one counts once" {
  plan = Plan { origins: [morning(5), morning(2), morning(5)], horizons: [7, 1, 7], season: 3 }
  expect plan.in_order() == Plan { origins: [morning(2), morning(5)], horizons: [1, 7], season: 3 }
}

test "two origins that share a moment or a period both count" {
  origins = [Origin { ..morning(2), period: 0 }, morning(2), Origin { ..morning(3), period: 1 }]
  expect Plan { origins: origins.reversed(), horizons: [1] }.in_order().origins == origins
}
