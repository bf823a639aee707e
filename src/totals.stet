// The totals to be forecast. Like targets, they're settled before any method runs.
import ./forecast { Answer, Estimate, Origin }
import ./history { History }
import ./measure { Measure }
import ./span { Span }
import ./targets { Outcome, outcome_of }

// The periods that a span covers in one series, seen from one starting point. A truth or an answer
// whose sum overflowed is an infinity.
pub data Total {
  series: Size,  // An index into the bench's series.
  origin: Origin,
  span: Span,
  outcome: Outcome<F64>,
  scale: Measure,
  answers: List<Answer<Estimate>> = [],  // One for each of the bench's methods.
}

internal fn total_outcome(
  origin: Origin,
  span: Span,
  known: History,
  truths: History,
) -> Outcome<F64> {
  var sum = 0.0, is_whole = true
  for horizon in span.first..=span.last {
    match outcome_of(origin.period + horizon, known, truths) {
      :truth(figure) => sum += figure.value
      :no_truth => is_whole = false  // A later period may still be already known.
      :already_known => return :already_known
    }
  }

  if is_whole { :truth(sum) } else { :no_truth }
}
