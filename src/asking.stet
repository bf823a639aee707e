// Replays history to a forecaster, and collects its answers.
import ./forecast { Answer, Estimate, Horizon, Origin, Reply, Request, answers_for, is_answer_to }
import ./plan { Plan, are_asked_by, is_in_order }
import ./series { Replay, Series, is_known_at }
import ./span { Span }
import ./sums { is_total_answer_to, total_answers_for }

// Returns each series' answers, in its targets' order and in its totals'. All the series move
// through time together, so even a forecaster that remembers its earlier calls has seen nothing
// from after its starting point.
internal fn collect_answers<E>(
  series: [Series],
  plan: Plan,
  forecaster: fn(Request) -> Reply fails E,
) -> (List<List<Answer>>, List<List<Answer<Estimate>>>) fails E {
  proved require is_in_order(plan)

  claim fails == (ask failed _)
  claim if succeeds { ask.calls.size == plan.origins.size * series.size }
  claim if succeeds {
    result.0.size == series.size and every at, row in result.0 {
      row.size == plan.origins.size * plan.horizons.size and were_answered(row, series[at], plan)
    }
  }

  claim if succeeds {
    result.1.size == series.size and every at, row in result.1 {
      row.size == plan.origins.size * plan.spans.size
        and were_totals_answered(row, series[at], plan)
    }
  }

  horizons = plan.asked_horizons()
  var replays = series.map(one => Replay(one, plan.season))
  var answers = List.filled(series.size, List<Answer>())
  var total_answers = List.filled(series.size, List<Answer<Estimate>>())
  for done, origin in plan.origins {
    invariant ask.calls.size == done * series.size
    invariant every replay in replays {
      every known in replay.history.figures {
        done > 0 and known.published <= plan.origins[done - 1].at
      }
    }

    invariant every ask(earlier, _) returned _ {
      done > 0 and earlier.origin.at <= plan.origins[done - 1].at
    }

    invariant every i, row in answers {
      row.size == done * plan.horizons.size and were_answered(row, series[i], plan)
    }

    invariant every i, row in total_answers {
      row.size == done * plan.spans.size and were_totals_answered(row, series[i], plan)
    }

    for at, one in series {
      invariant ask.calls.size == done * series.size + at
      invariant every i, row in answers {
        row.size == (if i < at { done + 1 } else { done }) * plan.horizons.size
          and were_answered(row, series[i], plan)
      }

      invariant every i, row in total_answers {
        row.size == (if i < at { done + 1 } else { done }) * plan.spans.size
          and were_totals_answered(row, series[i], plan)
      }

      _ = replays[at].advance(origin.at)
      request = Request(one, origin, horizons, plan.spans, replays[at].history, replays[at].slots)
      reply = ask(request, forecaster)
      fresh = answers_for(plan.horizons, reply.forecasts)
      prove every nth, answer in fresh { was_answered(answer, one, origin, plan.horizons[nth]) }
      answers[at].append(fresh)
      prove were_answered(answers[at], one, plan)

      sums = total_answers_for(plan.spans, reply)
      prove every nth, answer in sums { was_total_answered(answer, one, origin, plan.spans[nth]) }
      total_answers[at].append(sums)
      prove were_totals_answered(total_answers[at], one, plan)
    }
  }

  (answers, total_answers)
}

// A claim can't name the calls of a closure, so they all go through here.
internal fn ask<E>(request: Request, forecaster: fn(Request) -> Reply fails E) -> Reply fails E {
  forecaster(request)
}

// The claims above, and those about a run, are written in terms of these definitions.

internal spec fn is_fair_request(request: Request, series: [Series], plan: Plan) -> Bool {
  are_asked_by(request.horizons, plan) and request.spans == plan.spans and any one in series {
    one.name == request.series
      and is_known_at(request.history.figures, one.figures, request.origin.at)
  }
}

// Whether the forecaster gave this answer, when it was asked about this series from this origin.
internal spec fn was_answered(
  answer: Answer,
  series: Series,
  origin: Origin,
  horizon: Horizon,
) -> Bool {
  any ask(request, _) returned reply {
    request.series == series.name
      and request.origin == origin
      and request.horizons.has(horizon)
      and is_answer_to(answer, horizon, reply.forecasts)
  }
}

spec fn were_answered(answers: [Answer], series: Series, plan: Plan) -> Bool {
  every place, answer in answers {
    not plan.horizons.is_empty()
      and plan.origins.get(place / plan.horizons.size) is some(origin)
      and was_answered(answer, series, origin, plan.horizons[place % plan.horizons.size])
  }
}

internal spec fn was_total_answered(
  answer: Answer<Estimate>,
  series: Series,
  origin: Origin,
  span: Span,
) -> Bool {
  any ask(request, _) returned reply {
    request.series == series.name
      and request.origin == origin
      and request.spans.has(span)
      and is_total_answer_to(answer, span, reply)
  }
}

spec fn were_totals_answered(answers: [Answer<Estimate>], series: Series, plan: Plan) -> Bool {
  every place, answer in answers {
    not plan.spans.is_empty()
      and plan.origins.get(place / plan.spans.size) is some(origin)
      and was_total_answered(answer, series, origin, plan.spans[place % plan.spans.size])
  }
}
