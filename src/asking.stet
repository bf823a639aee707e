// Replays history to a forecaster, and collects its answers.
import ./forecast { Answer, Estimate, Forecast, Origin, Reply, Request, answers_for }
import ./layout { Rows }
import ./plan { Plan, are_asked_by, is_in_order }
import ./question { Question }
import ./series { Replay, Series, is_known_at }
import ./sums { total_answers_for }
import ./targets { Target }
import ./totals { Total }

// All that one method said.
internal data Answers { to_targets: Rows<Forecast>, to_totals: Rows<Estimate> }

fn Answers.new(series_count: Size) -> Answers {
  Answers {
    to_targets: List.filled(series_count, List<Answer>()),
    to_totals: List.filled(series_count, List<Answer<Estimate>>()),
  }
}

// Takes in the reply about one series from its next origin.
fn Answers.add(edit self, series: Size, reply: Reply, plan: Plan) {
  @to_targets[series].append(answers_for(plan.horizons, reply.forecasts))
  @to_totals[series].append(total_answers_for(plan.spans, reply))
}

// All the series move through time together, so even a forecaster that remembers its earlier calls
// has seen nothing from after its starting point.
internal fn collect_answers<E>(
  series: [Series],
  plan: Plan,
  forecaster: fn(Request) -> Reply fails E,
) -> Answers fails E {
  proved require is_in_order(plan)

  claim fails == (ask failed _)
  claim if succeeds { has_collected(result, series, plan, plan.origins.size, 0) }

  horizons = plan.asked_horizons()
  var replays = series.map(one => Replay(one, plan.season))
  var answers = Answers(series.size)
  for done, origin in plan.origins {
    invariant has_collected(answers, series, plan, done, 0)
    invariant has_only_reached(done, plan.origins, replays)

    for at, one in series {
      invariant has_collected(answers, series, plan, done, at)

      _ = replays[at].advance(origin.at)
      request = Request(one, origin, horizons, plan.spans, replays[at].history, replays[at].slots)
      answers.add(at, ask(request, forecaster), plan)
    }
  }

  answers
}

// A claim can't name the calls of a closure, so they all go through here.
internal fn ask<E>(request: Request, forecaster: fn(Request) -> Reply fails E) -> Reply fails E {
  forecaster(request)
}

// The claims above, and those about a run, are written in terms of these definitions.

internal spec fn is_fair_request(request: Request, series: [Series], plan: Plan) -> Bool {
  are_asked_by(request.horizons, plan) and request.spans == plan.spans and any one in series {
    one.name == request.series
      and is_known_at(request.history.figures, one.figures, request.origin.at)
  }
}

// Neither the replays nor the requests so far have gone past the first `done` origins.
spec fn has_only_reached(done: Int, origins: [Origin], replays: [Replay]) -> Bool {
  (every replay in replays {
    every known in replay.history.figures { done > 0 and known.published <= origins[done - 1].at }
  }) and every ask(earlier, _) returned _ { done > 0 and earlier.origin.at <= origins[done - 1].at }
}

// The forecaster was asked about every series from the first `done` origins, and about the first
// `at` series from the next one. These are just its answers.
spec fn has_collected(answers: Answers, series: [Series], plan: Plan, done: Int, at: Int) -> Bool {
  ask.calls.size == done * series.size + at
    and are_rows_filled<Target>(answers.to_targets, series, plan, done, at)
    and are_rows_filled<Total>(answers.to_totals, series, plan, done, at)
}

spec fn are_rows_filled<Q: Question>(
  rows: Rows<Q.Given>,
  series: [Series],
  plan: Plan,
  done: Int,
  at: Int,
) -> Bool {
  rows.size == series.size and every index, row in rows {
    row.size == (if index < at { done + 1 } else { done }) * Q.listed_in(plan).size
      and were_answered<Q>(row, series[index], plan)
  }
}

// Each answer in one series' row was given for the origin, and the horizon or span, of its place.
spec fn were_answered<Q: Question>(row: [Answer<Q.Given>], series: Series, plan: Plan) -> Bool {
  listed = Q.listed_in(plan)
  every place, answer in row {
    not listed.is_empty()
      and plan.origins.get(place / listed.size) is some(origin)
      and was_answered<Q>(answer, series, origin, listed[place % listed.size])
  }
}

// Whether the forecaster gave this answer, when it was asked about this series from this origin.
internal spec fn was_answered<Q: Question>(
  answer: Answer<Q.Given>,
  series: Series,
  origin: Origin,
  ahead: Q.Ahead,
) -> Bool {
  any ask(request, _) returned reply {
    request.series == series.name
      and request.origin == origin
      and Q.is_asked_and_answered(ahead, request, reply, answer)
  }
}
