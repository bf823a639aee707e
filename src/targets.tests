import random
import ./plan { Plan }
import ./samples { after, day, figure }
import ./settling { settle_series }

fn sales() -> Series {
  Series("sales", [
    figure(0, 1, 10.0),
    figure(1, 2, 14.0),
    figure(1, 3, 12.0),
    figure(2, 3, 20.0),
    figure(2, 5, 21.0),
    figure(2, 9, 22.0),
  ])
}

fn outcomes(horizons: [Horizon], truth: Truth) -> List<Outcome> {
  plan = Plan { origins: [after(1)], horizons: copy horizons, truth }
  settle_series(sales(), 0, plan).targets.map(target => target.outcome)
}

test "the plan chooses which revision is the truth" {
  expect outcomes([1], :latest) == [:truth(figure(2, 9, 22.0))]
  expect outcomes([1], :first_release) == [:truth(figure(2, 3, 20.0))]
  expect outcomes([1], :as_of(day(5))) == [:truth(figure(2, 5, 21.0))]
  expect outcomes([1], :as_of(day(2))) == [:no_truth]
}

test "a period that had a figure isn't a fair target, even if it was revised later" {
  expect outcomes([0], :latest) == [:already_known]
}

test "a period that never gets a figure has no truth" {
  expect outcomes([2], :latest) == [:no_truth]
  plan = Plan { origins: [after(1)], horizons: [1] }
  expect settle_series(Series("new", []), 0, plan).targets[0].outcome == :no_truth
}

test "the scale comes from what was known at the starting point" {
  plan = Plan { origins: [after(0), after(1), after(2)], horizons: [1] }
  expect settle_series(sales(), 0, plan).targets.map(target => target.scale)
    == [:undefined, :value(4.0), :value(5.0)]
}

test "any figure can be a truth" {
  only = figure(2, 3, each(-1.7e308, -2.5, 0.0, 5e-324, 1.7e308))
  plan = Plan { origins: [after(1)], horizons: [1] }
  expect settle_series(Series("profit", [only]), 0, plan).targets[0].outcome == :truth(only)
}

// A tenth of the periods come late and a tenth are revised, each at any time up to the last day.
// The values are whole numbers, so a plain total is exact.
fn expect_plain_scales(seed: u32, days: Size, season: Int) {
  require season >= 1

  var rng = random.new(seed), log = List<Figure>()
  for period in 0..days {
    first = period + 1 + if rng.chance(0.1) { rng.below(days - period) } else { 0 }
    log.push(figure(period, first, F64(rng.below(1000))))
    if rng.chance(0.1) {
      log.push(figure(period, first + 1 + rng.below(days + 1 - first), F64(rng.below(1000))))
    }
  }

  plan = Plan { origins: [days / 2 - 1, days - 2, days].map(after), horizons: [1], season }
  for target in settle_series(Series("long", log), 0, plan.in_order()).targets {
    known = log.filter(one => one.published <= target.origin.at)
    latest = Map.of(known, one => (one.period, one.value))
    changes = latest.filter_map((period, value) => (value - try latest.get(period - season)).abs())
    expect target.scale
      == if changes.is_empty() { :undefined } else { :value(changes.sum() / F64(changes.size)) }
  }
}

type Days = Int where 1 <= it <= 3000

test "the scale is the mean change in all that's known, however old" (seed: u32, days: Days) {
  expect_plain_scales(seed, days, each(1, 7, 365))
}

test "the scale is still that over 100,000 periods" {
  expect_plain_scales(1, 100_000, each(1, 8760))
}
