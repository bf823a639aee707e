// Compares the methods at one horizon.
import ./forecast { Answer, Forecast, Horizon, Range }
import ./measure { Measure, mean, ratio }
import ./targets { Target }

// Each target is counted in exactly one of `already_known`, `no_truth`, `incomplete` and
// `compared`.
pub data Comparison {
  horizon: Horizon,
  targets: Int,
  already_known: Int,
  no_truth: Int,
  incomplete: Int,      // These have a truth, but some method has no usable forecast.
  compared: Int,        // Every method is scored on these, and on no others.
  unscaled: Int,        // Those compared whose scale is zero or unknown.
  ranged: Int,          // Those compared on which ranges are scored.
  scores: List<Score>,  // One for each method.
}

// An error is the forecast minus the truth, so a positive bias means that forecasts were too high.
pub data Score {
  method: Text,
  missing: Int,        // Targets with a truth for which this method gave no forecast.
  invalid: Int,        // Those for which it gave one that couldn't be used.
  without_range: Int,  // Compared targets for which it gave no range.
  bias: Measure,
  absolute_error: Measure,
  scaled_error: Measure,
  // Its absolute error divided by each baseline's, in the methods' order. Below 1 beats the
  // baseline.
  against_baselines: List<Measure>,
  coverage: Measure,     // The share of its ranges that held the truth, from 0 to 1.
  range_width: Measure,  // Their mean width, since a wide enough range always holds.
}

// A target that has a truth, and a forecast from every method. Only these can be scored.
type Case { truth: F64, scale: Measure, forecasts: List<Forecast> }

fn case_of(target: Target) -> Case? {
  claim (result is not none) == is_comparable(target)
  claim if result is some(case) { case.forecasts.size == target.answers.size }
  claim if result is some(case) {
    every method in 0..case.forecasts.size {
      identical(case.error(method), error_on(target, method))
    }
  }

  :truth(truth) = target.outcome else return none
  var forecasts = List<Forecast>()
  for answer in target.answers {
    :given(forecast) = answer else return none
    forecasts.push(forecast)
  }

  Case { truth: truth.value, scale: target.scale, forecasts }
}

fn cases_of(targets: [read Target], method_count: Size) -> List<Case> {
  require every target in targets { target.answers.size == method_count }

  claim result.size == targets.count(target => is_comparable(target))
  claim every case in result { case.forecasts.size == method_count }
  claim every method in 0..method_count {
    identical(result.sum(case => case.error(method).abs()), total_error(targets, method))
  }

  var cases = List<Case>()
  for target in targets {
    invariant every case in cases { case.forecasts.size == method_count }

    if case_of(target) is some(case) { cases.push(case) }
  }

  cases
}

fn Case.error(self, method: Size) -> F64 { @forecasts[method].value - @truth }

fn Case.has_range(self, method: Size) -> Bool { @forecasts[method].range is not none }

// The first `baselines` of the methods are the baselines.
internal fn compare(
  horizon: Horizon,
  methods: [Text],
  baselines: Size,
  targets: [read Target],
) -> Comparison {
  require baselines <= methods.size
  require every target in targets { target.answers.size == methods.size }

  claim result.targets == targets.size
  claim result.targets
    == result.already_known + result.no_truth + result.incomplete + result.compared
  claim result.compared == targets.count(target => is_comparable(target))
  claim result.scores.size == methods.size
  claim every method, score in result.scores {
    score.missing == targets.count(target => answer_due(target, method) is some(:missing))
      and score.invalid == targets.count(target => answer_due(target, method) is some(:invalid))
  }

  claim every score in result.scores {
    (score.bias is :undefined) == (result.compared == 0)
      and (score.absolute_error is :undefined) == (result.compared == 0)
      and (score.scaled_error is :undefined) == (result.compared == 0 or result.unscaled > 0)
  }

  // The error is the mean over the targets that every method answered, and over all of those.
  claim every method, score in result.scores {
    identical(score.absolute_error, mean(total_error(targets, method), result.compared))
  }

  cases = cases_of(targets, methods.size)
  ranged = ranged_cases(cases, methods.size)
  errors = absolute_errors(cases, methods.size)
  prove every method, error in errors {
    identical(error, mean(total_error(targets, method), cases.size))
  }

  Comparison {
    horizon,
    targets: targets.size,
    already_known: targets.count(target => target.outcome is :already_known),
    no_truth: targets.count(target => target.outcome is :no_truth),
    incomplete: targets.count(target => target.has_truth()) - cases.size,
    compared: cases.size,
    unscaled: cases.count(case => case.scale.is_zero_or_undefined()),
    ranged: ranged.size,
    scores: List.filled_by(methods.size, method => Score {
      method: methods[method],
      missing: targets.count(target => target.has_truth() and target.answers[method] is :missing),
      invalid: targets.count(target => target.has_truth() and target.answers[method] is :invalid),
      without_range: cases.count(case => not case.has_range(method)),
      bias: mean(cases.sum(case => case.error(method)), cases.size),
      absolute_error: errors[method],
      scaled_error: scaled_error(cases, method),
      against_baselines: errors[..baselines].map(baseline => ratio(errors[method], baseline)),
      coverage: range_mean(ranged, method, (range, truth) => F64(Int(range.holds(truth)))),
      range_width: range_mean(ranged, method, (range, _) => range.high - range.low),
    }),
  }
}

fn absolute_errors(cases: [Case], method_count: Size) -> List<Measure> {
  require every case in cases { case.forecasts.size == method_count }

  claim result.size == method_count
  claim every method, error in result {
    identical(error, mean(cases.sum(case => case.error(method).abs()), cases.size))
  }

  List.filled_by(
    method_count,
    method => mean(cases.sum(case => case.error(method).abs()), cases.size),
  )
}

// Leaving out a case that has no scale would put this measure on other targets than the rest.
fn scaled_error(cases: [Case], method: Size) -> Measure {
  claim (result is :undefined)
    == (cases.is_empty() or cases.any(case => case.scale.is_zero_or_undefined()))

  if cases.any(case => case.scale.is_zero_or_undefined()) { return :undefined }
  var total = 0.0
  for case in cases {
    :value(scaled) = ratio(:value(case.error(method).abs()), case.scale) else return :overflowed
    total += scaled
  }

  mean(total, cases.size)
}

// Ranges are optional, so a method that gives none doesn't hold the others back. Those that give
// any are scored where all of them gave one, so that none can gain by withholding its risky ranges.
fn ranged_cases(cases: [Case], method_count: Size) -> List<Case> {
  var entrants = List<Size>()
  for method in 0..method_count {
    if cases.any(case => case.has_range(method)) { entrants.push(method) }
  }

  if entrants.is_empty() { return [] }
  cases.filter(case => entrants.all(method => case.has_range(method)))
}

// A method has a range in all of these cases or in none of them, and then its mean is undefined.
fn range_mean(ranged: [Case], method: Size, measure: fn(Range, F64) -> F64) -> Measure {
  values = ranged.filter_map(case => measure(try case.forecasts[method].range, case.truth))
  mean(values.sum(), values.size)
}

// The claims above are written in terms of these definitions.

// An answer is only due where there's a truth to score it against.
spec fn answer_due(target: Target, method: Int) -> Answer? {
  if target.outcome is :truth(_) { target.answers.get(method) } else { none }
}

spec fn is_comparable(target: Target) -> Bool {
  target.outcome is :truth(_) and every answer in target.answers { answer is :given(_) }
}

spec fn error_on(target: Target, method: Int) -> F64 {
  :truth(truth) = target.outcome else return 0.0
  if target.answers.get(method) is some(:given(forecast)) {
    forecast.value - truth.value
  } else {
    0.0
  }
}

spec fn total_error(targets: [read Target], method: Int) -> F64 {
  last = targets.last() else return 0.0
  before = total_error(targets[..targets.size - 1], method)
  if is_comparable(last) { before + error_on(last, method).abs() } else { before }
}
