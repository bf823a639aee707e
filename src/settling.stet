// Works out every target and total. That's done before any method runs, so no method can affect
// them.
import ./history { Figure, History, has_period }
import ./layout { have_answers, is_at, is_laid_out, per_series }
import ./plan { Plan, Truth, is_in_time_order }
import ./question { Question }
import ./scale { Scale, has_pair }
import ./series { Replay, Series, is_known_at }
import ./targets { Target, are_truths, had_pair, outcome_of }
import ./totals { Total, outcome_is_right_for_series, total_outcome }

internal data Settled { targets: List<Target> = [], totals: List<Total> = [] }

internal fn settle_all(series: [Series], plan: Plan) -> Settled {
  proved require is_in_time_order(plan.origins)

  claim are_settled(result.targets, series, plan) and are_settled(result.totals, series, plan)
  claim have_answers(result.targets, 0) and have_answers(result.totals, 0)

  var all = Settled {}
  for index, one in series {
    Settled { targets, totals } = settle_series(one, index, plan)
    all.targets.append(targets)
    all.totals.append(totals)
  }

  all
}

// Returns one series' targets and totals, in order of origin and then of horizon or span. They
// share one replay, which is most of the work for a long history.
internal fn settle_series(series: Series, index: Size, plan: Plan) -> Settled {
  proved require is_in_time_order(plan.origins)

  claim result.targets.size == per_series<Target>(plan)
  claim result.totals.size == per_series<Total>(plan)
  claim are_settled_for(result.targets, series, index, plan)
  claim are_settled_for(result.totals, series, index, plan)
  claim have_answers(result.targets, 0) and have_answers(result.totals, 0)

  truths = truths_of(series, plan.truth)
  var replay = Replay(series), scale = Scale(plan.season)
  var targets = List<Target>(), totals = List<Total>()
  for done, origin in plan.origins {
    invariant every known in replay.history.figures {
      done > 0 and known.published <= plan.origins[done - 1].at
    }

    invariant targets.size == done * plan.horizons.size
    invariant totals.size == done * plan.spans.size
    invariant are_settled_for(targets, series, index, plan)
    invariant are_settled_for(totals, series, index, plan)

    // The scale knows just the periods that a forecaster would.
    invariant every period: Int {
      scale.values.has(period) == has_period(replay.history.figures, period)
    }

    scale.learn_all(replay.advance(origin.at))
    measure = scale.measure()
    proof scale_has_published_pairs(
      scale.values, replay.history.figures, series.figures, origin.at, plan.season,
    )

    // There are two loops because the rules differ. A target's truth is one figure, and a total's
    // is a sum, whose scale grows with its span.
    for horizon in plan.horizons {
      outcome = outcome_of(origin.period + horizon, replay.history, truths)
      targets.push(Target { series: index, origin, horizon, outcome, scale: measure })
    }

    for span in plan.spans {
      outcome = total_outcome(origin, span, replay.history, truths)
      proof outcome_is_right_for_series(
        outcome, origin, span, replay.history.figures, truths.figures, series, plan.truth,
      )
      totals.push(Total { series: index, origin, span, outcome, scale: measure.times(span.size()) })
    }
  }

  Settled { targets, totals }
}

fn truths_of(series: Series, truth: Truth) -> History {
  claim are_truths(result.figures, series, truth)

  match truth {
    :latest => series.known_at(series.figures.last()?.published else return History.empty())
    :first_release => series.first_releases()
    :as_of(moment) => series.known_at(moment)
  }
}

// A scale that knows just the periods of a history has a pair exactly when one had been published.
proof fn scale_has_published_pairs(
  values: Map<Int, F64>,
  known: [Figure],
  log: [Figure],
  at: Moment,
  season: Int,
) {
  require is_known_at(known, log, at)
  require every period: Int { values.has(period) == has_period(known, period) }

  claim has_pair(values, season) == had_pair(log, at, season)

  prove every figure in log {
    if figure.published <= at { values.has(figure.period) }
  }
}

// The claims above are written in terms of these definitions.

// There's one for each series, origin and horizon or span. Each is settled from its own series.
internal spec fn are_settled<Q: Question>(questions: [Q], series: [Series], plan: Plan) -> Bool {
  is_laid_out(questions, series.size, plan) and every question in questions {
    series.get(question.series()) is some(one) and question.is_settled(one, plan)
  }
}

// Each is of the series at `index`, is settled from it, and is in its place among that one's.
spec fn are_settled_for<Q: Question>(
  questions: [Q],
  series: Series,
  index: Int,
  plan: Plan,
) -> Bool {
  (every question in questions {
    question.series() == index and question.is_settled(series, plan)
  }) and every place, question in questions { is_at(question, place, plan) }
}
