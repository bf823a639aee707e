// Works out a method's answer for each span from what its forecaster returned.
import ./forecast { Answer, Estimate, Horizon, Reply, TotalForecast, by_horizon, is_usable }
import ./span { Span }

internal fn total_answers_for(spans: [Span], reply: Reply) -> List<Answer<Estimate>> {
  claim result.size == spans.size

  if spans.is_empty() { return [] }
  own = by_span(reply.totals)
  parts = by_horizon(reply.forecasts)
  spans.map(span => own.get(span) else sum_over(span, parts))
}

// An invalid total has an entry too, so that the sum doesn't stand in for it.
fn by_span(totals: [TotalForecast]) -> Map<Span, Answer<Estimate>> {
  var answers = Map<Span, Answer<Estimate>>()
  for total in totals {
    is_valid = is_usable(total.value, total.range) and not answers.has(total.span)
    estimate = Estimate { value: total.value, range: total.range }
    answers[total.span] = if is_valid { :given(estimate) } else { :invalid }
  }

  answers
}

// The sum has no range, since ranges don't add up. It's added up in the same order as the truth.
fn sum_over(span: Span, parts: Map<Horizon, Answer>) -> Answer<Estimate> {
  var sum = 0.0, is_whole = true
  for horizon in span.first..=span.last {
    match parts.get(horizon) else :missing {
      :given(forecast) => sum += forecast.value
      :missing => is_whole = false  // A later forecast may still be invalid.
      :invalid => return :invalid
    }
  }

  if is_whole { :given(Estimate { value: sum }) } else { :missing }
}
