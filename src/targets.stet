// The things to be forecast. They're settled before any method runs, so no method can affect them.
import ./forecast { Answer, Horizon, Origin }
import ./history { Figure, History, has_period, is_among }
import ./measure { Measure }
import ./plan { Plan, Truth, is_in_time_order }
import ./scale { Scale, has_pair }
import ./series { Replay, Series, is_known_at }
import ./totals { Total, is_total_at, is_total_settled, outcome_is_right_for_series, total_outcome }

// Only a target with a `truth` can be scored. One is `already_known` if its period had any figure
// at the starting point. Keeping those that were revised later would pick targets by how they
// turned out.
pub type Outcome<Actual = Figure> = truth(Actual) | already_known | no_truth

// One period of one series, seen from one starting point.
pub data Target {
  series: Size,  // An index into the bench's series.
  origin: Origin,
  horizon: Horizon,
  outcome: Outcome,
  scale: Measure,
  answers: List<Answer> = [],  // One for each of the bench's methods.
}

pub fn Target.has_truth(self) -> Bool { @outcome is :truth(_) }

internal data Settled { targets: List<Target> = [], totals: List<Total> = [] }

// Returns one series' targets and totals, in order of origin and then of horizon or span. They
// share one replay, which is most of the work for a long history.
internal fn settle_series(series: Series, index: Size, plan: Plan) -> Settled {
  proved require is_in_time_order(plan.origins)

  claim result.targets.size == plan.origins.size * plan.horizons.size
  claim every target in result.targets { target.series == index and target.answers.is_empty() }
  claim every place, target in result.targets { is_at(target, place, plan) }
  claim every target in result.targets { has_right_outcome(target, series, plan.truth) }
  claim every target in result.targets { is_scaled_when_known(target, series.figures, plan.season) }

  claim result.totals.size == plan.origins.size * plan.spans.size
  claim every total in result.totals { total.series == index and total.answers.is_empty() }
  claim every place, total in result.totals { is_total_at(total, place, plan) }
  claim every total in result.totals { is_total_settled(total, series, plan) }

  truths = truths_of(series, plan.truth)
  var replay = Replay(series), scale = Scale(plan.season)
  var targets = List<Target>(), totals = List<Total>()
  for done, origin in plan.origins {
    invariant every known in replay.history.figures {
      done > 0 and known.published <= plan.origins[done - 1].at
    }

    invariant targets.size == done * plan.horizons.size
    invariant totals.size == done * plan.spans.size

    // The scale knows just the periods that a forecaster would.
    invariant every period: Int {
      scale.values.has(period) == has_period(replay.history.figures, period)
    }

    scale.learn_all(replay.advance(origin.at))
    measure = scale.measure()
    proof scale_has_published_pairs(
      scale.values, replay.history.figures, series.figures, origin.at, plan.season,
    )
    for horizon in plan.horizons {
      outcome = outcome_of(origin.period + horizon, replay.history, truths)
      target = Target { series: index, origin, horizon, outcome, scale: measure }
      prove has_right_outcome(target, series, plan.truth)
      targets.push(target)
    }

    for span in plan.spans {
      outcome = total_outcome(origin, span, replay.history, truths)
      proof outcome_is_right_for_series(
        outcome, origin, span, replay.history.figures, truths.figures, series, plan.truth,
      )
      totals.push(Total { series: index, origin, span, outcome, scale: measure.times(span.size()) })
    }
  }

  Settled { targets, totals }
}

fn truths_of(series: Series, truth: Truth) -> History {
  claim are_truths(result.figures, series, truth)

  match truth {
    :latest => series.known_at(series.figures.last()?.published else return History.empty())
    :first_release => series.first_releases()
    :as_of(moment) => series.known_at(moment)
  }
}

internal fn outcome_of(period: Int, known: History, truths: History) -> Outcome {
  claim (result is :already_known) == any figure in known.figures { figure.period == period }
  claim if result is :truth(figure) { figure.period == period and is_among(figure, truths.figures) }
  claim if result is :no_truth {
    every figure in truths.figures { figure.period != period }
  }

  if known.get(period) is not none { return :already_known }
  if truths.at_or_before(period) is some(figure) and figure.period == period {
    :truth(figure)
  } else {
    :no_truth
  }
}

// The claims above are written in terms of these definitions.

// Whether the target belongs at this place among its series' targets.
internal spec fn is_at(target: Target, place: Int, plan: Plan) -> Bool {
  not plan.horizons.is_empty()
    and plan.origins.get(place / plan.horizons.size) == target.origin
    and plan.horizons.get(place % plan.horizons.size) == target.horizon
}

// A truth is the revision that the plan asks for, of a period of which nothing was published by the
// origin. A target only goes without one if its period was already known, or if the log has none.
internal spec fn has_right_outcome(target: Target, series: Series, truth: Truth) -> Bool {
  log = series.figures
  period = target.origin.period + target.horizon
  was_known = any figure in log {
    figure.period == period and figure.published <= target.origin.at
  }

  can_be_scored = any figure in log {
    figure.period == period and is_eligible(figure, series, truth)
  }

  match target.outcome {
    :already_known => was_known
    :no_truth => not was_known and not can_be_scored
    :truth(figure) => not was_known and figure.period == period and is_truth(figure, series, truth)
  }
}

// A target has a scale exactly when two periods a season apart had been published by its origin.
internal spec fn is_scaled_when_known(target: Target, log: [Figure], season: Int) -> Bool {
  (target.scale is not :undefined) == had_pair(log, target.origin.at, season)
}

internal spec fn had_pair(log: [Figure], moment: Moment, season: Int) -> Bool {
  opaque

  any later in log {
    later.published <= moment and any earlier in log {
      earlier.published <= moment and later.period - earlier.period == season
    }
  }
}

internal spec fn is_eligible(figure: Figure, series: Series, truth: Truth) -> Bool {
  match truth {
    :latest => true
    :first_release => not series.is_stand_in(figure)
    :as_of(moment) => figure.published <= moment
  }
}

// Whether this is the revision of its period that the plan asks for.
internal spec fn is_truth(figure: Figure, series: Series, truth: Truth) -> Bool {
  log = series.figures
  is_among(figure, log) and is_eligible(figure, series, truth) and every other in log {
    if other.period == figure.period and is_eligible(other, series, truth) {
      if truth is :first_release {
        figure.published <= other.published
      } else {
        other.published <= figure.published
      }
    }
  }
}

internal spec fn are_truths(truths: [Figure], series: Series, truth: Truth) -> Bool {
  (every figure in truths { is_truth(figure, series, truth) }) and every figure in series.figures {
    if is_eligible(figure, series, truth) {
      any one in truths { one.period == figure.period }
    }
  }
}

// A scale that knows just the periods of a history has a pair exactly when one had been published.
proof fn scale_has_published_pairs(
  values: Map<Int, F64>,
  known: [Figure],
  log: [Figure],
  at: Moment,
  season: Int,
) {
  require is_known_at(known, log, at)
  require every period: Int { values.has(period) == has_period(known, period) }

  claim has_pair(values, season) == had_pair(log, at, season)

  prove every figure in log {
    if figure.published <= at { values.has(figure.period) }
  }
}
