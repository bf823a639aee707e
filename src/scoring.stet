// Compares the methods at one horizon, or on the totals of one span. Here those count as targets.
import ./forecast { Estimate, Horizon, Range }
import ./measure { Measure, mean, ratio }
import ./scorable { Scorable }
import ./scoring_spec {
  bias_over, compared_among, coverage_over, error_on, error_over, forecast_on, gives_ranges,
  held_on, incomplete_among, invalid_among, is_comparable, is_comparison_of, is_ranged,
  missing_among, range_on, ranged_among, scaled_among, scaled_error_on, scaled_error_over, truth_of,
  unranged_among, width_on, width_over,
}

// Each target is counted in exactly one of `already_known`, `no_truth`, `incomplete` and
// `compared`.
pub data Comparison<Ahead = Horizon> {
  horizon: Ahead,  // A Horizon, or the Span of the totals.
  targets: Int,
  already_known: Int,
  no_truth: Int,
  incomplete: Int,      // These have a truth, but some method has no usable forecast.
  compared: Int,        // Every method is scored on these, and on no others.
  unscaled: Int,        // Those compared whose scale is zero or unknown.
  ranged: Int,          // Those compared on which ranges are scored.
  scores: List<Score>,  // One for each method.
}

// An error is the forecast minus the truth, so a positive bias means that forecasts were too high.
pub data Score {
  method: Text,
  missing: Int,        // Targets with a truth for which this method gave no forecast.
  invalid: Int,        // Those for which it gave one that couldn't be used.
  without_range: Int,  // Compared targets for which it gave no range.
  bias: Measure,
  absolute_error: Measure,
  scaled_error: Measure,  // Over the compared targets that aren't `unscaled`.
  // Its absolute error divided by each baseline's, in the methods' order. Below 1 beats the
  // baseline.
  against_baselines: List<Measure>,
  coverage: Measure,     // The share of its ranges that held the truth, from 0 to 1.
  range_width: Measure,  // Their mean width, since a wide enough range always holds.
}

// A target that has a truth, and a forecast from every method. Only these can be scored. The
// claims tie it to that target, so that each measure can be stated of the targets themselves.
type Case<T: Scorable> {
  truth: F64,
  scale: Measure,
  forecasts: List<Estimate>,
  target: ProofOnly<T>,
}
  claim identical(@truth, truth_of(@target)) and identical(@scale, @target.scale())
  claim @forecasts.size == @target.method_count()
  claim every method, forecast in @forecasts {
    identical(forecast_on(@target, method), some(forecast))
  }

fn case_of<T: Scorable>(target: T) -> Case<T>? {
  claim (result is not none) == is_comparable(target)
  claim if result is some(case) { identical(case.target, target) }

  :truth(truth) = target.outcome() else return none
  var forecasts = List<Estimate>()
  for method in 0..target.method_count() {
    some(:given(forecast)) = target.answer(method) else return none
    forecasts.push(forecast)
  }

  Case { truth, scale: target.scale(), forecasts, target: proof_only(target) }
}

fn cases_of<T: Scorable>(targets: [read T], method_count: Size) -> List<Case<T>> {
  require every target in targets { target.method_count() == method_count }

  claim identical(targets_in(result), compared_among<T>(targets))
  claim every case in result { case.forecasts.size == method_count }

  var cases = List<Case<T>>()
  for target in targets {
    if case_of(target) is some(case) { cases.push(case) }
  }

  cases
}

fn Case.error(self, method: Size) -> F64 {
  claim identical(result, error_on(@target, method))

  @forecasts[method].value - @truth
}

fn Case.has_range(self, method: Size) -> Bool {
  claim result == (range_on(@target, method) is not none)

  @forecasts[method].range is not none
}

// Returns 1 if the method's range held the truth, and otherwise 0.
fn Case.held(self, method: Size) -> F64 {
  claim identical(result, held_on(@target, method))

  if @range(method).holds(@truth) { 1.0 } else { 0.0 }
}

fn Case.width(self, method: Size) -> F64 {
  claim identical(result, width_on(@target, method))

  range = @range(method)
  range.high - range.low
}

fn Case.range(self, method: Size) -> Range {
  @forecasts[method].range else panic("only a case that has a range is scored on it")
}

// The first `baselines` of the methods are the baselines.
internal fn compare<Ahead: Plain, T: Scorable>(
  horizon: Ahead,
  methods: [Text],
  baselines: Size,
  targets: [read T],
) -> Comparison<Ahead> {
  require baselines <= methods.size
  require every target in targets { target.method_count() == methods.size }

  claim identical(result.horizon, horizon)
    and is_comparison_of<Ahead, T>(result, methods, baselines, targets)

  // Every target is accounted for.
  claim targets.size == result.already_known + result.no_truth + result.incomplete + result.compared

  // So is every compared one that the scaled error leaves out.
  claim result.compared == scaled_among(compared_among<T>(targets)).size + result.unscaled

  claim every score in result.scores {
    (score.bias is :undefined) == (result.compared == 0)
      and (score.absolute_error is :undefined) == (result.compared == 0)
      and (score.scaled_error is :undefined) == (result.unscaled == result.compared)
  }

  cases = cases_of(targets, methods.size)
  ranged = ranged_cases(cases, methods.size)
  errors = List.filled_by(methods.size, method => absolute_error(cases, method))

  Comparison {
    horizon,
    targets: targets.size,
    already_known: targets.count(target => target.outcome() is :already_known),
    no_truth: targets.count(target => target.outcome() is :no_truth),
    incomplete: count_with_truth(targets) - cases.size,
    compared: cases.size,
    unscaled: cases.count(case => case.scale.is_zero_or_undefined()),
    ranged: ranged.size,
    scores: List.filled_by(methods.size, method => Score {
      method: methods[method],
      missing: count_missing(targets, method),
      invalid: count_invalid(targets, method),
      without_range: count_unranged(cases, method),
      bias: bias(cases, method),
      absolute_error: errors[method],
      scaled_error: scaled_error(cases, method),
      against_baselines: errors[..baselines].map(baseline => ratio(errors[method], baseline)),
      coverage: coverage(ranged, method),
      range_width: range_width(ranged, method),
    }),
  }
}

fn count_with_truth<T: Scorable>(targets: [read T]) -> Int {
  claim result == incomplete_among<T>(targets) + compared_among<T>(targets).size

  targets.count(target => target.has_truth())
}

fn count_missing<T: Scorable>(targets: [read T], method: Size) -> Int {
  require every target in targets { method < target.method_count() }

  claim result == missing_among<T>(targets, method)

  targets.count(target => target.has_truth() and target.answer(method) is some(:missing))
}

fn count_invalid<T: Scorable>(targets: [read T], method: Size) -> Int {
  require every target in targets { method < target.method_count() }

  claim result == invalid_among<T>(targets, method)

  targets.count(target => target.has_truth() and target.answer(method) is some(:invalid))
}

fn count_unranged<T: Scorable>(cases: [Case<T>], method: Size) -> Int {
  require every case in cases { method < case.forecasts.size }

  claim result == unranged_among(targets_in(cases), method)

  cases.count(case => not case.has_range(method))
}

fn bias<T: Scorable>(cases: [Case<T>], method: Size) -> Measure {
  require every case in cases { method < case.forecasts.size }

  claim identical(result, bias_over(targets_in(cases), method))

  errors = cases.map(case => case.error(method))
  proof equal_terms_have_equal_sums(errors, targets_in(cases), target => error_on(target, method))
  mean(errors.sum(), errors.size)
}

fn absolute_error<T: Scorable>(cases: [Case<T>], method: Size) -> Measure {
  require every case in cases { method < case.forecasts.size }

  claim identical(result, error_over(targets_in(cases), method))

  errors = cases.map(case => case.error(method).abs())
  proof equal_terms_have_equal_sums(
    errors,
    targets_in(cases),
    target => error_on(target, method).abs(),
  )
  mean(errors.sum(), errors.size)
}

// A case whose scale is zero or unknown is left out. That's the same for every method, since a
// scale only depends on the history.
fn scaled_error<T: Scorable>(cases: [Case<T>], method: Size) -> Measure {
  require every case in cases { method < case.forecasts.size }

  claim identical(result, scaled_error_over(targets_in(cases), method))
  claim (result is :undefined) == cases.all(case => case.scale.is_zero_or_undefined())

  var total = 0.0, count = 0
  for done, case in cases {
    invariant count == scaled_among(targets_in(cases)[..done]).size
    invariant every target in scaled_among(targets_in(cases)[..done]) {
      scaled_error_on(target, method) is not none
    }

    invariant identical(
      total,
      scaled_among(targets_in(cases)[..done])
        .sum(target => scaled_error_on(target, method) else 0.0),
    )

    if case.scale.is_zero_or_undefined() { continue }
    :value(scaled) = ratio(:value(case.error(method).abs()), case.scale) else return :overflowed
    total += scaled
    count += 1
  }

  mean(total, count)
}

// Ranges are optional, so a method that gives none doesn't hold the others back. Those that give
// any are scored where all of them gave one, so that their coverage is of the same targets.
fn ranged_cases<T: Scorable>(cases: [Case<T>], method_count: Size) -> List<Case<T>> {
  require every case in cases { case.forecasts.size == method_count }

  claim identical(targets_in(result), ranged_among(targets_in(cases)))
  claim every case in result { case.forecasts.size == method_count }

  var entrants = List<Size>()
  for method in 0..method_count {
    invariant every one in 0..method {
      if gives_ranges(targets_in(cases), one) { entrants.has(one) }
    }

    if cases.any(case => case.has_range(method)) { entrants.push(method) }
  }

  prove every case in cases {
    is_ranged(case.target, targets_in(cases))
      == (not entrants.is_empty() and entrants.all(method => case.has_range(method)))
  }

  if entrants.is_empty() { return [] }
  cases.filter(case => entrants.all(method => case.has_range(method)))
}

// A method has a range in all of these cases or in none of them.
fn coverage<T: Scorable>(ranged: [Case<T>], method: Size) -> Measure {
  require every case in ranged { method < case.forecasts.size }

  claim identical(result, coverage_over(targets_in(ranged), method))

  if not ranged.all(case => case.has_range(method)) { return :undefined }

  // Nothing says whether a range held a total whose truth overflowed.
  if ranged.any(case => not case.truth.is_finite()) { return :overflowed }
  hits = ranged.map(case => case.held(method))
  proof equal_terms_have_equal_sums(hits, targets_in(ranged), target => held_on(target, method))
  mean(hits.sum(), hits.size)
}

fn range_width<T: Scorable>(ranged: [Case<T>], method: Size) -> Measure {
  require every case in ranged { method < case.forecasts.size }

  claim identical(result, width_over(targets_in(ranged), method))

  if not ranged.all(case => case.has_range(method)) { return :undefined }
  widths = ranged.map(case => case.width(method))
  proof equal_terms_have_equal_sums(widths, targets_in(ranged), target => width_on(target, method))
  mean(widths.sum(), widths.size)
}

// The claims above are written in terms of this definition, and those in scoring_spec.stet.

spec fn targets_in<T: Scorable>(cases: [Case<T>]) -> [T] { cases.map(case => case.target) }

proof fn equal_terms_have_equal_sums<T: Scorable>(
  values: [F64],
  targets: [T],
  value_on: fn(T) -> F64,
) {
  require values.size == targets.size
  require every at, value in values { identical(value, value_on(targets[at])) }

  claim identical(values.sum(), targets.sum(value_on))

  if not values.is_empty() {
    equal_terms_have_equal_sums(values[..values.size - 1], targets[..targets.size - 1], value_on)
  }
}
