// A span of periods to be forecast together, and what its truth is.
import ./forecast { Answer, Estimate, Origin }
import ./history { Figure, History, is_among }
import ./measure { Measure }
import ./plan { Plan, Truth }
import ./series { Series, is_known_at }
import ./span { Span }
import ./targets { Outcome, are_truths, had_pair, is_eligible, is_truth, outcome_of }

// The periods that a span covers in one series, seen from one starting point. A truth or an answer
// whose sum overflowed is an infinity.
pub data Total {
  series: Size,  // An index into the bench's series.
  origin: Origin,
  span: Span,
  outcome: Outcome<F64>,
  scale: Measure,
  answers: List<Answer<Estimate>> = [],  // One for each of the bench's methods.
}

internal fn total_outcome(
  origin: Origin,
  span: Span,
  known: History,
  truths: History,
) -> Outcome<F64> {
  claim is_outcome_among(result, origin, span, known.figures, truths.figures)

  var sum = 0.0, is_whole = true
  spec var parts: [Figure] = []
  for done in 0..span.size() {
    // No period so far was known, and the sum has each of them once unless one lacked a truth.
    invariant every figure in known.figures { not (0 <= place_in(span, origin, figure) < done) }
    invariant if is_whole {
      parts.size == done
        and are_parts(parts, origin, span, truths.figures)
        and identical(sum, parts.sum(part => part.value))
    } else {
      has_gap(truths.figures, origin, span)
    }

    match outcome_of(origin.period + (span.first + done), known, truths) {
      :truth(figure) => {
        sum += figure.value
        spec parts = parts + [figure]
      }
      :no_truth => is_whole = false  // A later period may still be already known.
      :already_known => return :already_known
    }
  }

  if is_whole { :truth(sum) } else { :no_truth }
}

// The claims above, and those about a bench's totals, are written in terms of these definitions.

// A total only has a truth if nothing about any of its periods was published by the origin. That's
// then the sum of one figure for each period, in order and in the revision that the plan asks for.
internal spec fn is_right_total(
  outcome: Outcome<F64>,
  origin: Origin,
  span: Span,
  series: Series,
  truth: Truth,
) -> Bool {
  opaque

  was_known = any figure in series.figures {
    is_covered(figure, origin, span) and figure.published <= origin.at
  }

  match outcome {
    :already_known => was_known
    :no_truth => not was_known and any place in 0..span.size() {
      every figure in series.figures {
        place_in(span, origin, figure) != place or not is_eligible(figure, series, truth)
      }
    }
    :truth(sum) => not was_known and any parts: [Figure] {
      is_sum_of_figures(sum, parts, origin, span)
        and every part in parts { is_truth(part, series, truth) }
    }
  }
}

// The same, in terms of the figures that were known and those that are truths.
internal spec fn is_outcome_among(
  outcome: Outcome<F64>,
  origin: Origin,
  span: Span,
  known: [Figure],
  truths: [Figure],
) -> Bool {
  was_known = any figure in known { is_covered(figure, origin, span) }
  match outcome {
    :already_known => was_known
    :no_truth => not was_known and has_gap(truths, origin, span)
    :truth(sum) => not was_known and any parts: [Figure] {
      is_sum_of_figures(sum, parts, origin, span) and every part in parts { is_among(part, truths) }
    }
  }
}

internal spec fn is_sum_of_figures(sum: F64, parts: [Figure], origin: Origin, span: Span) -> Bool {
  parts.size == span.size()
    and (every place, part in parts { place_in(span, origin, part) == place })
    and identical(sum, parts.sum(part => part.value))
}

spec fn are_parts(parts: [Figure], origin: Origin, span: Span, truths: [Figure]) -> Bool {
  every place, part in parts {
    place_in(span, origin, part) == place and is_among(part, truths)
  }
}

spec fn has_gap(truths: [Figure], origin: Origin, span: Span) -> Bool {
  any place in 0..span.size() {
    every figure in truths { place_in(span, origin, figure) != place }
  }
}

spec fn is_covered(figure: Figure, origin: Origin, span: Span) -> Bool {
  span.first <= figure.period - origin.period <= span.last
}

// The span's first period is at place 0.
spec fn place_in(span: Span, origin: Origin, figure: Figure) -> Int {
  figure.period - origin.period - span.first
}

// It has the right outcome, and a scale exactly when a target from its origin would.
internal spec fn is_total_settled(total: Total, series: Series, plan: Plan) -> Bool {
  is_right_total(total.outcome, total.origin, total.span, series, plan.truth)
    and (total.scale is not :undefined) == had_pair(series.figures, total.origin.at, plan.season)
}

// An outcome that's right for what was known and for the truths is right for their series.
internal proof fn outcome_is_right_for_series(
  outcome: Outcome<F64>,
  origin: Origin,
  span: Span,
  known: [Figure],
  truths: [Figure],
  series: Series,
  truth: Truth,
) {
  require is_known_at(known, series.figures, origin.at), are_truths(truths, series, truth)
  require is_outcome_among(outcome, origin, span, known, truths)

  claim is_right_total(outcome, origin, span, series, truth)
}
