// What a comparison has to say of its targets. The claims about scores and reports are written in
// these terms. Don't share any of it with scoring.stet, or one slip would change both.
import ./forecast { Answer, Estimate, Range }
import ./measure { Measure, mean, ratio }
import ./scorable { Scorable }
import ./scoring { Comparison, Score }

// The first `baselines` of the methods are the baselines.
internal spec fn is_comparison_of<Ahead, T: Scorable>(
  comparison: Comparison<Ahead>,
  methods: [Text],
  baselines: Int,
  targets: [T],
) -> Bool {
  opaque

  compared = compared_among(targets)
  has_right_counts(comparison, targets)
    and comparison.scores.size == methods.size
    and every method, score in comparison.scores {
      score.method == methods[method]
        and score.missing == missing_among(targets, method)
        and score.invalid == invalid_among(targets, method)
        and has_right_errors(score, method, baselines, compared)
        and has_right_ranges(score, method, compared)
    }
}

// Every method is scored on these, which don't depend on the method.
internal spec fn compared_among<T: Scorable>(targets: [T]) -> [T] {
  targets.filter(target => is_comparable(target))
}

internal spec fn is_comparable<T: Scorable>(target: T) -> Bool {
  target.outcome() is :truth(_)
    and every method in 0..target.method_count() { target.answer(method) is some(:given(_)) }
}

spec fn has_right_counts<Ahead, T: Scorable>(comparison: Comparison<Ahead>, targets: [T]) -> Bool {
  comparison.targets == targets.size
    and comparison.already_known == targets.count(target => target.outcome() is :already_known)
    and comparison.no_truth == targets.count(target => target.outcome() is :no_truth)
    and comparison.incomplete == incomplete_among(targets)
    and comparison.compared == compared_among(targets).size
    and comparison.unscaled == compared_among(targets).count(target => lacks_scale(target))
    and comparison.ranged == ranged_among(compared_among(targets)).size
}

internal spec fn incomplete_among<T: Scorable>(targets: [T]) -> Int {
  opaque

  targets.count(target => target.outcome() is :truth(_) and not is_comparable(target))
}

internal spec fn missing_among<T: Scorable>(targets: [T], method: Int) -> Int {
  opaque

  targets.count(target => answer_due(target, method) is some(:missing))
}

internal spec fn invalid_among<T: Scorable>(targets: [T], method: Int) -> Int {
  opaque

  targets.count(target => answer_due(target, method) is some(:invalid))
}

// An answer is only due where there's a truth to score it against.
spec fn answer_due<T: Scorable>(target: T, method: Int) -> Answer<Estimate>? {
  if target.outcome() is :truth(_) { target.answer(method) } else { none }
}

spec fn has_right_errors<T: Scorable>(
  score: Score,
  method: Int,
  baselines: Int,
  compared: [T],
) -> Bool {
  identical(score.bias, bias_over(compared, method))
    and identical(score.absolute_error, error_over(compared, method))
    and identical(score.scaled_error, scaled_error_over(compared, method))
    and score.against_baselines.size == baselines
    and every baseline, against in score.against_baselines {
      identical(against, ratio(error_over(compared, method), error_over(compared, baseline)))
    }
}

internal spec fn bias_over<T: Scorable>(compared: [T], method: Int) -> Measure {
  average(compared.sum(target => error_on(target, method)), compared.size)
}

internal spec fn error_over<T: Scorable>(compared: [T], method: Int) -> Measure {
  average(compared.sum(target => error_on(target, method).abs()), compared.size)
}

internal spec fn scaled_error_over<T: Scorable>(compared: [T], method: Int) -> Measure {
  scaled = scaled_among(compared)
  if any target in scaled { scaled_error_on(target, method) is none } { return :overflowed }
  average(scaled.sum(target => scaled_error_on(target, method) else 0.0), scaled.size)
}

// Every method's scaled error is taken over these, which don't depend on the method.
internal spec fn scaled_among<T: Scorable>(compared: [T]) -> [T] {
  compared.filter(target => not lacks_scale(target))
}

// Every method that gives ranges has them scored on the same targets.
spec fn has_right_ranges<T: Scorable>(score: Score, method: Int, compared: [T]) -> Bool {
  ranged = ranged_among(compared)
  score.without_range == unranged_among(compared, method)
    and identical(score.coverage, coverage_over(ranged, method))
    and identical(score.range_width, width_over(ranged, method))
}

internal spec fn unranged_among<T: Scorable>(compared: [T], method: Int) -> Int {
  opaque

  compared.count(target => range_on(target, method) is none)
}

internal spec fn gives_ranges<T: Scorable>(compared: [T], method: Int) -> Bool {
  any target in compared { range_on(target, method) is not none }
}

internal spec fn ranged_among<T: Scorable>(compared: [T]) -> [T] {
  opaque

  compared.filter(target => is_ranged(target, compared))
}

// It has a range from some method, and from every method that gives any.
internal spec fn is_ranged<T: Scorable>(target: T, compared: [T]) -> Bool {
  (any method in 0..target.method_count() { range_on(target, method) is not none })
    and every method in 0..target.method_count() {
      if gives_ranges(compared, method) { range_on(target, method) is not none }
    }
}

internal spec fn coverage_over<T: Scorable>(ranged: [T], method: Int) -> Measure {
  opaque

  if any target in ranged { range_on(target, method) is none } { return :undefined }
  if any target in ranged { not truth_of(target).is_finite() } { return :overflowed }
  average(ranged.sum(target => held_on(target, method)), ranged.size)
}

internal spec fn width_over<T: Scorable>(ranged: [T], method: Int) -> Measure {
  opaque

  if any target in ranged { range_on(target, method) is none } { return :undefined }
  average(ranged.sum(target => width_on(target, method)), ranged.size)
}

// A count in a proof has no limit, though a real one always fits in an Int.
spec fn average(total: F64, count: Int) -> Measure {
  if 0 <= count <= Int.max_value() { mean(total, count) } else { :overflowed }
}

spec fn lacks_scale<T: Scorable>(target: T) -> Bool {
  target.scale() is :undefined or (target.scale() is :value(scale) and scale == 0.0)
}

internal spec fn scaled_error_on<T: Scorable>(target: T, method: Int) -> F64? {
  :value(scale) = target.scale() else return none
  scaled = error_on(target, method).abs() / scale
  if scale.is_finite() and scaled.is_finite() { scaled } else { none }
}

internal spec fn error_on<T: Scorable>(target: T, method: Int) -> F64 {
  if forecast_on(target, method) is some(forecast) {
    forecast.value - truth_of(target)
  } else {
    0.0
  }
}

internal spec fn held_on<T: Scorable>(target: T, method: Int) -> F64 {
  range = range_on(target, method) else return 0.0
  if range.low <= truth_of(target) <= range.high { 1.0 } else { 0.0 }
}

internal spec fn width_on<T: Scorable>(target: T, method: Int) -> F64 {
  range = range_on(target, method) else return 0.0
  range.high - range.low
}

internal spec fn range_on<T: Scorable>(target: T, method: Int) -> Range? {
  forecast_on(target, method)?.range
}

internal spec fn forecast_on<T: Scorable>(target: T, method: Int) -> Estimate? {
  if target.answer(method) is some(:given(forecast)) { forecast } else { none }
}

internal spec fn truth_of<T: Scorable>(target: T) -> F64 {
  if target.outcome() is :truth(truth) { truth } else { 0.0 }
}
