// Works out a method's answer for each span from what its forecaster returned.
import ./forecast { Answer, Estimate, Forecast, Horizon, by_horizon }
import ./span { Span }

internal fn total_answers_for(spans: [Span], forecasts: [Forecast]) -> List<Answer<Estimate>> {
  claim result.size == spans.size

  if spans.is_empty() { return [] }
  parts = by_horizon(forecasts)
  spans.map(span => sum_over(span, parts))
}

// The sum has no range, since ranges don't add up. It's added up in the same order as the truth.
fn sum_over(span: Span, parts: Map<Horizon, Answer>) -> Answer<Estimate> {
  var sum = 0.0, is_whole = true
  for horizon in span.first..=span.last {
    match parts.get(horizon) else :missing {
      :given(forecast) => sum += forecast.value
      :missing => is_whole = false  // A later forecast may still be invalid.
      :invalid => return :invalid
    }
  }

  if is_whole { :given(Estimate { value: sum }) } else { :missing }
}
