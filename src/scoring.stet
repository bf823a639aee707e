// Compares the methods at one horizon.
import ./forecast { Answer, Forecast, Horizon, Range }
import ./measure { Measure, mean, ratio }
import ./scoring_spec {
  bias_over, compared_among, error_on, error_over, forecast_on, has_right_counts, has_right_errors,
  missing_among, invalid_among, is_comparable, is_comparison_of, lacks_scale, scaled_error_on,
  scaled_error_over, truth_of,
}
import ./targets { Target }

// Each target is counted in exactly one of `already_known`, `no_truth`, `incomplete` and
// `compared`.
pub data Comparison {
  horizon: Horizon,
  targets: Int,
  already_known: Int,
  no_truth: Int,
  incomplete: Int,      // These have a truth, but some method has no usable forecast.
  compared: Int,        // Every method is scored on these, and on no others.
  unscaled: Int,        // Those compared whose scale is zero or unknown.
  ranged: Int,          // Those compared on which ranges are scored.
  scores: List<Score>,  // One for each method.
}

// An error is the forecast minus the truth, so a positive bias means that forecasts were too high.
pub data Score {
  method: Text,
  missing: Int,        // Targets with a truth for which this method gave no forecast.
  invalid: Int,        // Those for which it gave one that couldn't be used.
  without_range: Int,  // Compared targets for which it gave no range.
  bias: Measure,
  absolute_error: Measure,
  scaled_error: Measure,
  // Its absolute error divided by each baseline's, in the methods' order. Below 1 beats the
  // baseline.
  against_baselines: List<Measure>,
  coverage: Measure,     // The share of its ranges that held the truth, from 0 to 1.
  range_width: Measure,  // Their mean width, since a wide enough range always holds.
}

// A target that has a truth, and a forecast from every method. Only these can be scored.
type Case { truth: F64, scale: Measure, forecasts: List<Forecast>, target: ProofOnly<Target> }
  claim identical(@truth, truth_of(@target)) and identical(@scale, @target.scale)
  claim @forecasts.size == @target.answers.size
  claim every method, forecast in @forecasts {
    identical(forecast_on(@target, method), some(forecast))
  }

fn case_of(target: Target) -> Case? {
  claim (result is not none) == is_comparable(target)
  claim if result is some(case) { identical(case.target, target) }

  :truth(truth) = target.outcome else return none
  var forecasts = List<Forecast>()
  for answer in target.answers {
    :given(forecast) = answer else return none
    forecasts.push(forecast)
  }

  Case { truth: truth.value, scale: target.scale, forecasts, target: proof_only(target) }
}

fn cases_of(targets: [read Target], method_count: Size) -> List<Case> {
  require every target in targets { target.answers.size == method_count }

  claim identical(targets_in(result), compared_among(targets))
  claim every case in result { case.forecasts.size == method_count }

  var cases = List<Case>()
  for done, target in targets {
    invariant every case in cases { case.forecasts.size == method_count }
    invariant identical(targets_in(cases), compared_among(targets[..done]))

    if case_of(target) is some(case) { cases.push(case) }
  }

  cases
}

fn Case.error(self, method: Size) -> F64 {
  claim identical(result, error_on(@target, method))

  @forecasts[method].value - @truth
}

fn Case.has_range(self, method: Size) -> Bool { @forecasts[method].range is not none }

// The first `baselines` of the methods are the baselines.
internal fn compare(
  horizon: Horizon,
  methods: [Text],
  baselines: Size,
  targets: [read Target],
) -> Comparison {
  require baselines <= methods.size
  require every target in targets { target.answers.size == methods.size }

  claim is_comparison_of(result, methods, baselines, targets)

  // Every target is accounted for.
  claim targets.size == result.already_known + result.no_truth + result.incomplete + result.compared

  claim every score in result.scores {
    (score.bias is :undefined) == (result.compared == 0)
      and (score.absolute_error is :undefined) == (result.compared == 0)
      and (score.scaled_error is :undefined) == (result.compared == 0 or result.unscaled > 0)
  }

  cases = cases_of(targets, methods.size)
  ranged = ranged_cases(cases, methods.size)
  errors = List.filled_by(methods.size, method => absolute_error(cases, method))

  Comparison {
    horizon,
    targets: targets.size,
    already_known: targets.count(target => target.outcome is :already_known),
    no_truth: targets.count(target => target.outcome is :no_truth),
    incomplete: targets.count(target => target.has_truth()) - cases.size,
    compared: cases.size,
    unscaled: cases.count(case => case.scale.is_zero_or_undefined()),
    ranged: ranged.size,
    scores: List.filled_by(methods.size, method => Score {
      method: methods[method],
      missing: count_missing(targets, method),
      invalid: count_invalid(targets, method),
      without_range: cases.count(case => not case.has_range(method)),
      bias: bias(cases, method),
      absolute_error: errors[method],
      scaled_error: scaled_error(cases, method),
      against_baselines: errors[..baselines].map(baseline => ratio(errors[method], baseline)),
      coverage: range_mean(ranged, method, (range, truth) => F64(Int(range.holds(truth)))),
      range_width: range_mean(ranged, method, (range, _) => range.high - range.low),
    }),
  }
}

fn count_missing(targets: [read Target], method: Size) -> Int {
  require every target in targets { method < target.answers.size }

  claim result == missing_among(targets, method)

  targets.count(target => target.has_truth() and target.answers[method] is :missing)
}

fn count_invalid(targets: [read Target], method: Size) -> Int {
  require every target in targets { method < target.answers.size }

  claim result == invalid_among(targets, method)

  targets.count(target => target.has_truth() and target.answers[method] is :invalid)
}

fn bias(cases: [Case], method: Size) -> Measure {
  require every case in cases { method < case.forecasts.size }

  claim identical(result, bias_over(targets_in(cases), method))

  proof same_total(cases, case => case.error(method), target => error_on(target, method))
  mean(cases.sum(case => case.error(method)), cases.size)
}

fn absolute_error(cases: [Case], method: Size) -> Measure {
  require every case in cases { method < case.forecasts.size }

  claim identical(result, error_over(targets_in(cases), method))

  proof same_total(
    cases,
    case => case.error(method).abs(),
    target => error_on(target, method).abs(),
  )
  mean(cases.sum(case => case.error(method).abs()), cases.size)
}

// Leaving out a case that has no scale would put this measure on other targets than the rest.
fn scaled_error(cases: [Case], method: Size) -> Measure {
  require every case in cases { method < case.forecasts.size }

  claim identical(result, scaled_error_over(targets_in(cases), method))
  claim (result is :undefined)
    == (cases.is_empty() or cases.any(case => case.scale.is_zero_or_undefined()))

  if cases.any(case => case.scale.is_zero_or_undefined()) { return :undefined }
  var total = 0.0
  for done, case in cases {
    invariant every target in targets_in(cases)[..done] {
      scaled_error_on(target, method) is not none
    }

    invariant identical(
      total,
      targets_in(cases)[..done].sum(target => scaled_error_on(target, method) else 0.0),
    )

    prove identical(targets_in(cases)[done], case.target)
    :value(scaled) = ratio(:value(case.error(method).abs()), case.scale) else return :overflowed
    total += scaled
  }

  mean(total, cases.size)
}

// Ranges are optional, so a method that gives none doesn't hold the others back. Those that give
// any are scored where all of them gave one, so that none can gain by withholding its risky ranges.
fn ranged_cases(cases: [Case], method_count: Size) -> List<Case> {
  var entrants = List<Size>()
  for method in 0..method_count {
    if cases.any(case => case.has_range(method)) { entrants.push(method) }
  }

  if entrants.is_empty() { return [] }
  cases.filter(case => entrants.all(method => case.has_range(method)))
}

// A method has a range in all of these cases or in none of them, and then its mean is undefined.
fn range_mean(ranged: [Case], method: Size, measure: fn(Range, F64) -> F64) -> Measure {
  values = ranged.filter_map(case => measure(try case.forecasts[method].range, case.truth))
  mean(values.sum(), values.size)
}

spec fn targets_in(cases: [Case]) -> [Target] { cases.map(case => case.target) }

proof fn same_total(cases: [Case], of_case: fn(Case) -> F64, of_target: fn(Target) -> F64) {
  require every case in cases { identical(of_case(case), of_target(case.target)) }

  claim identical(cases.sum(of_case), targets_in(cases).sum(of_target))

  if not cases.is_empty() {
    before = cases[..cases.size - 1]
    same_total(before, of_case, of_target)
    prove identical(targets_in(cases)[..before.size], targets_in(before))
  }
}
