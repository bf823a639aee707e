import ./samples { day, figure, morning }

fn sales() -> Series {
  Series("sales", [
    figure(0, 1, 10.0),
    figure(1, 2, 14.0),
    figure(1, 3, 12.0),
    figure(2, 3, 20.0),
    figure(2, 5, 21.0),
    figure(2, 9, 22.0),
  ])
}

fn outcomes(horizons: [Horizon], truth: Truth) -> List<Outcome> {
  plan = Plan { origins: [morning(2)], horizons: copy horizons, truth }
  targets_of(sales(), 0, plan).map(target => target.outcome)
}

test "the plan chooses which revision is the truth" {
  expect outcomes([1], :latest) == [:truth(figure(2, 9, 22.0))]
  expect outcomes([1], :first_release) == [:truth(figure(2, 3, 20.0))]
  expect outcomes([1], :as_of(day(5))) == [:truth(figure(2, 5, 21.0))]
  expect outcomes([1], :as_of(day(2))) == [:no_truth]
}

test "a period that had a figure isn't a fair target, even if it was revised later" {
  expect outcomes([0], :latest) == [:already_known]
}

test "a period that never gets a figure has no truth" {
  expect outcomes([2], :latest) == [:no_truth]
  plan = Plan { origins: [morning(2)], horizons: [1] }
  expect targets_of(Series("new", []), 0, plan)[0].outcome == :no_truth
}

test "the scale comes from what was known at the starting point" {
  plan = Plan { origins: [morning(1), morning(2), morning(3)], horizons: [1] }
  expect targets_of(sales(), 0, plan).map(target => target.scale)
    == [:undefined, :value(4.0), :value(5.0)]
}

test "any figure can be a truth" {
  only = figure(2, 3, each(-1.7e308, -2.5, 0.0, 5e-324, 1.7e308))
  plan = Plan { origins: [morning(2)], horizons: [1] }
  expect targets_of(Series("profit", [only]), 0, plan)[0].outcome == :truth(only)
}
