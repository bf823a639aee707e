// Compares the methods at one horizon.
import ./forecast { Forecast, Horizon, Range }
import ./measure { Measure, mean, ratio }
import ./targets { Target }

// Each target is counted in exactly one of `already_known`, `no_truth`, `incomplete` and
// `compared`.
pub data Comparison {
  horizon: Horizon,
  targets: Int,
  already_known: Int,
  no_truth: Int,
  incomplete: Int,      // These have a truth, but some method has no usable forecast.
  compared: Int,        // Every method is scored on these, and on no others.
  unscaled: Int,        // Those compared whose scale is zero or unknown.
  ranged: Int,          // Those compared on which ranges are scored.
  scores: List<Score>,  // One for each method.
}

// An error is the forecast minus the truth, so a positive bias means that forecasts were too high.
pub data Score {
  method: Text,
  missing: Int,        // Targets with a truth for which this method gave no forecast.
  invalid: Int,        // Those for which it gave one that couldn't be used.
  without_range: Int,  // Compared targets for which it gave no range.
  bias: Measure,
  absolute_error: Measure,
  scaled_error: Measure,
  // Its absolute error divided by each baseline's, in the methods' order. Below 1 beats the
  // baseline.
  against_baselines: List<Measure>,
  coverage: Measure,     // The share of its ranges that held the truth, from 0 to 1.
  range_width: Measure,  // Their mean width, since a wide enough range always holds.
}

// A target that has a truth, and a forecast from every method. Only these can be scored.
type Case { truth: F64, scale: Measure, forecasts: List<Forecast> }

fn case_of(target: Target) -> Case? {
  claim (result is not none) == is_comparable(target)
  claim if result is some(case) { case.forecasts.size == target.answers.size }

  :truth(truth) = target.outcome else return none
  var forecasts = List<Forecast>()
  for answer in target.answers {
    :given(forecast) = answer else return none
    forecasts.push(forecast)
  }

  Case { truth: truth.value, scale: target.scale, forecasts }
}

fn Case.error(self, method: Size) -> F64 { @forecasts[method].value - @truth }

fn Case.has_range(self, method: Size) -> Bool { @forecasts[method].range is not none }

// The first `baselines` of the methods are the baselines.
internal fn compare(
  horizon: Horizon,
  methods: [Text],
  baselines: Size,
  targets: [read Target],
) -> Comparison {
  claim result.targets == targets.size
  claim result.targets
    == result.already_known + result.no_truth + result.incomplete + result.compared
  claim result.compared == targets.count(target => is_comparable(target))
  claim result.scores.size == methods.size
  claim every method, score in result.scores {
    score.missing == targets.count(
      target => target.outcome is :truth(_) and target.answers.get(method) is some(:missing)
    )
  }

  cases = targets.filter_map(target => case_of(target))
  ranged = ranged_cases(cases, methods.size)
  errors = List.filled_by(methods.size, method => absolute_error(cases, method))
  Comparison {
    horizon,
    targets: targets.size,
    already_known: targets.count(target => target.outcome is :already_known),
    no_truth: targets.count(target => target.outcome is :no_truth),
    incomplete: targets.count(target => target.has_truth()) - cases.size,
    compared: cases.size,
    unscaled: cases.count(case => case.scale.is_zero_or_undefined()),
    ranged: ranged.size,
    scores: List.filled_by(methods.size, method => Score {
      method: methods[method],
      missing: targets.count(target => target.has_truth() and target.answers[method] is :missing),
      invalid: targets.count(target => target.has_truth() and target.answers[method] is :invalid),
      without_range: cases.count(case => not case.has_range(method)),
      bias: mean(cases.sum(case => case.error(method)), cases.size),
      absolute_error: errors[method],
      scaled_error: scaled_error(cases, method),
      against_baselines: errors[..baselines].map(baseline => ratio(errors[method], baseline)),
      coverage: range_mean(ranged, method, (range, truth) => F64(Int(range.holds(truth)))),
      range_width: range_mean(ranged, method, (range, _) => range.high - range.low),
    }),
  }
}

fn absolute_error(cases: [Case], method: Size) -> Measure {
  mean(cases.sum(case => case.error(method).abs()), cases.size)
}

// Leaving out a case that has no scale would put this measure on other targets than the rest.
fn scaled_error(cases: [Case], method: Size) -> Measure {
  claim (result is :undefined)
    == (cases.is_empty() or cases.any(case => case.scale.is_zero_or_undefined()))

  if cases.any(case => case.scale.is_zero_or_undefined()) { return :undefined }
  var total = 0.0
  for case in cases {
    :value(scaled) = ratio(:value(case.error(method).abs()), case.scale) else return :overflowed
    total += scaled
  }

  mean(total, cases.size)
}

// Ranges are optional, so a method that gives none doesn't hold the others back. Those that give
// any are scored where all of them gave one, so that none can gain by withholding its risky ranges.
fn ranged_cases(cases: [Case], method_count: Size) -> List<Case> {
  var entrants = List<Size>()
  for method in 0..method_count {
    if cases.any(case => case.has_range(method)) { entrants.push(method) }
  }

  if entrants.is_empty() { return [] }
  cases.filter(case => entrants.all(method => case.has_range(method)))
}

// A method has a range in all of these cases or in none of them, and then its mean is undefined.
fn range_mean(ranged: [Case], method: Size, measure: fn(Range, F64) -> F64) -> Measure {
  values = ranged.filter_map(case => measure(try case.forecasts[method].range, case.truth))
  mean(values.sum(), values.size)
}

spec fn is_comparable(target: Target) -> Bool {
  target.outcome is :truth(_) and every answer in target.answers { answer is :given(_) }
}
