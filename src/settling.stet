// Works out every target and total. That's done before any method runs, so no method can affect
// them.
import ./history { Figure, History, has_period }
import ./plan { Plan, Truth, is_in_time_order }
import ./scale { Scale, has_pair }
import ./series { Replay, Series, is_known_at }
import ./targets {
  Target, are_truths, had_pair, has_right_outcome, is_at, is_scaled_when_known, outcome_of,
}
import ./totals { Total, is_total_at, is_total_settled, outcome_is_right_for_series, total_outcome }

internal data Settled { targets: List<Target> = [], totals: List<Total> = [] }

internal fn settle_all(series: [Series], plan: Plan) -> Settled {
  proved require is_in_time_order(plan.origins)

  claim is_laid_out(result.targets, series.size, plan)
  claim every target in result.targets {
    is_settled(target, series, plan) and target.answers.is_empty()
  }

  claim are_totals_laid_out(result.totals, series.size, plan)
  claim every total in result.totals {
    is_settled_in(total, series, plan) and total.answers.is_empty()
  }

  var all = Settled {}
  for index, one in series {
    Settled { targets, totals } = settle_series(one, index, plan)
    all.targets.append(targets)
    all.totals.append(totals)
  }

  all
}

// Returns one series' targets and totals, in order of origin and then of horizon or span. They
// share one replay, which is most of the work for a long history.
internal fn settle_series(series: Series, index: Size, plan: Plan) -> Settled {
  proved require is_in_time_order(plan.origins)

  claim result.targets.size == plan.origins.size * plan.horizons.size
  claim every target in result.targets { target.series == index and target.answers.is_empty() }
  claim every place, target in result.targets { is_at(target, place, plan) }
  claim every target in result.targets { has_right_outcome(target, series, plan.truth) }
  claim every target in result.targets { is_scaled_when_known(target, series.figures, plan.season) }

  claim result.totals.size == plan.origins.size * plan.spans.size
  claim every total in result.totals { total.series == index and total.answers.is_empty() }
  claim every place, total in result.totals { is_total_at(total, place, plan) }
  claim every total in result.totals { is_total_settled(total, series, plan) }

  truths = truths_of(series, plan.truth)
  var replay = Replay(series), scale = Scale(plan.season)
  var targets = List<Target>(), totals = List<Total>()
  for done, origin in plan.origins {
    invariant every known in replay.history.figures {
      done > 0 and known.published <= plan.origins[done - 1].at
    }

    invariant targets.size == done * plan.horizons.size
    invariant totals.size == done * plan.spans.size

    // The scale knows just the periods that a forecaster would.
    invariant every period: Int {
      scale.values.has(period) == has_period(replay.history.figures, period)
    }

    scale.learn_all(replay.advance(origin.at))
    measure = scale.measure()
    proof scale_has_published_pairs(
      scale.values, replay.history.figures, series.figures, origin.at, plan.season,
    )
    for horizon in plan.horizons {
      outcome = outcome_of(origin.period + horizon, replay.history, truths)
      target = Target { series: index, origin, horizon, outcome, scale: measure }
      prove has_right_outcome(target, series, plan.truth)
      targets.push(target)
    }

    for span in plan.spans {
      outcome = total_outcome(origin, span, replay.history, truths)
      proof outcome_is_right_for_series(
        outcome, origin, span, replay.history.figures, truths.figures, series, plan.truth,
      )
      totals.push(Total { series: index, origin, span, outcome, scale: measure.times(span.size()) })
    }
  }

  Settled { targets, totals }
}

fn truths_of(series: Series, truth: Truth) -> History {
  claim are_truths(result.figures, series, truth)

  match truth {
    :latest => series.known_at(series.figures.last()?.published else return History.empty())
    :first_release => series.first_releases()
    :as_of(moment) => series.known_at(moment)
  }
}

// A scale that knows just the periods of a history has a pair exactly when one had been published.
proof fn scale_has_published_pairs(
  values: Map<Int, F64>,
  known: [Figure],
  log: [Figure],
  at: Moment,
  season: Int,
) {
  require is_known_at(known, log, at)
  require every period: Int { values.has(period) == has_period(known, period) }

  claim has_pair(values, season) == had_pair(log, at, season)

  prove every figure in log {
    if figure.published <= at { values.has(figure.period) }
  }
}

// The claims above are written in terms of these definitions.

internal spec fn is_laid_out(targets: [Target], series_count: Int, plan: Plan) -> Bool {
  per_series = plan.origins.size * plan.horizons.size
  targets.size == series_count * per_series and every at, target in targets {
    place = at - target.series * per_series
    0 <= place < per_series and is_at(target, place, plan)
  }
}

internal spec fn is_settled(target: Target, series: [Series], plan: Plan) -> Bool {
  series.get(target.series) is some(one)
    and has_right_outcome(target, one, plan.truth)
    and is_scaled_when_known(target, one.figures, plan.season)
}

internal spec fn are_totals_laid_out(totals: [Total], series_count: Int, plan: Plan) -> Bool {
  per_series = plan.origins.size * plan.spans.size
  totals.size == series_count * per_series and every at, total in totals {
    place = at - total.series * per_series
    0 <= place < per_series and is_total_at(total, place, plan)
  }
}

internal spec fn is_settled_in(total: Total, series: [Series], plan: Plan) -> Bool {
  series.get(total.series) is some(one) and is_total_settled(total, one, plan)
}
