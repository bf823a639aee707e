// Works out a method's answer for each span from what its forecaster returned.
import ./forecast {
  Answer, Estimate, Forecast, Horizon, Reply, TotalForecast, by_horizon, is_answer_to, is_sound,
  is_usable,
}
import ./span { Span }

internal fn total_answers_for(spans: [Span], reply: Reply) -> List<Answer<Estimate>> {
  claim result.size == spans.size
  claim every nth, answer in result { is_total_answer_to(answer, spans[nth], reply) }

  if spans.is_empty() { return [] }
  own = by_span(reply.totals)
  parts = by_horizon(reply.forecasts)
  forecasts: ProofOnly<List<Forecast>> = proof_only(reply.forecasts)
  spans.map(span => own.get(span) else sum_over(span, parts, forecasts))
}

// An invalid total has an entry too, so that the sum doesn't stand in for it.
fn by_span(totals: [TotalForecast]) -> Map<Span, Answer<Estimate>> {
  claim every span: Span { is_own_total(result.get(span), span, totals) }

  var answers = Map<Span, Answer<Estimate>>()
  for done, total in totals {
    invariant every span: Span { is_own_total(answers.get(span), span, totals[..done]) }

    is_valid = is_usable(total.value, total.range) and not answers.has(total.span)
    estimate = Estimate { value: total.value, range: total.range }
    answers[total.span] = if is_valid { :given(estimate) } else { :invalid }
  }

  answers
}

// The sum has no range, since ranges don't add up. It's added up in the same order as the truth.
fn sum_over(
  span: Span,
  parts: Map<Horizon, Answer>,
  forecasts: ProofOnly<List<Forecast>>,
) -> Answer<Estimate> {
  proved require every horizon: Horizon {
    is_answer_to(parts.get(horizon) else :missing, horizon, forecasts)
  }

  claim is_sum_of_forecasts(result, span, forecasts)

  var sum = 0.0, is_whole = true
  for done in 0..span.size() {
    invariant every horizon in span.first..span.first + done {
      not is_answer_to(:invalid, horizon, forecasts)
    }

    invariant is_whole == every horizon in span.first..span.first + done {
      not is_answer_to(:missing, horizon, forecasts)
    }

    invariant if is_whole {
      identical(
        sum,
        range_list(span.first, span.first + done).sum(horizon => value_at(horizon, forecasts)),
      )
    }

    match parts.get(span.first + done) else :missing {
      :given(forecast) => sum += forecast.value
      :missing => is_whole = false  // A later forecast may still be invalid.
      :invalid => return :invalid
    }
  }

  if is_whole { :given(Estimate { value: sum }) } else { :missing }
}

// The claims above are written in terms of these definitions.

// The sum is only the answer if the method gave no total of its own for the span.
internal spec fn is_total_answer_to(answer: Answer<Estimate>, span: Span, reply: Reply) -> Bool {
  opaque

  if is_own_total(none, span, reply.totals) {
    is_sum_of_forecasts(answer, span, reply.forecasts)
  } else {
    is_own_total(answer, span, reply.totals)
  }
}

// A method's only total for a span is its answer, unchanged, if it's sound. Any other is invalid.
spec fn is_own_total(answer: Answer<Estimate>?, span: Span, totals: [TotalForecast]) -> Bool {
  offered = totals.filter(total => total.span == span)
  is_valid = offered.size == 1 and is_sound(offered[0].value, offered[0].range)
  match answer {
    none => offered.size == 0
    some(:given(estimate)) => is_valid
      and identical(estimate.value, offered[0].value)
      and identical(estimate.range, offered[0].range)
    some(:invalid) => offered.size > 0 and not is_valid
    some(:missing) => false
  }
}

// A sum needs a usable forecast for every horizon of the span, and takes each once, in order.
spec fn is_sum_of_forecasts(answer: Answer<Estimate>, span: Span, forecasts: [Forecast]) -> Bool {
  end = span.last + 1
  has_invalid = any horizon in span.first..end { is_answer_to(:invalid, horizon, forecasts) }
  has_missing = any horizon in span.first..end { is_answer_to(:missing, horizon, forecasts) }
  match answer {
    :invalid => has_invalid
    :missing => has_missing and not has_invalid
    :given(sum) => not has_invalid
      and not has_missing
      and sum.range is none
      and identical(
        sum.value,
        range_list(span.first, end).sum(horizon => value_at(horizon, forecasts)),
      )
  }
}

spec fn value_at(horizon: Int, forecasts: [Forecast]) -> F64 {
  forecasts.filter(forecast => forecast.horizon == horizon).first()?.value else 0.0
}
