// A single period to be forecast, and what its truth is.
import ./forecast { Answer, Horizon, Origin }
import ./history { Figure, History, is_among }
import ./measure { Measure }
import ./plan { Plan, Truth }
import ./series { Series }

// Only a target with a `truth` can be scored. One is `already_known` if its period had any figure
// at the starting point. Keeping those that were revised later would pick targets by how they
// turned out.
pub type Outcome<Actual = Figure> = truth(Actual) | already_known | no_truth

// One period of one series, seen from one starting point.
pub data Target {
  series: Size,  // An index into the bench's series.
  origin: Origin,
  horizon: Horizon,
  outcome: Outcome,
  scale: Measure,
  answers: List<Answer> = [],  // One for each of the bench's methods.
}

pub fn Target.has_truth(self) -> Bool { @outcome is :truth(_) }

internal fn outcome_of(period: Int, known: History, truths: History) -> Outcome {
  claim (result is :already_known) == any figure in known.figures { figure.period == period }
  claim if result is :truth(figure) { figure.period == period and is_among(figure, truths.figures) }
  claim if result is :no_truth {
    every figure in truths.figures { figure.period != period }
  }

  if known.get(period) is not none { return :already_known }
  if truths.at_or_before(period) is some(figure) and figure.period == period {
    :truth(figure)
  } else {
    :no_truth
  }
}

// The claims above are written in terms of these definitions.

// It has the right outcome, and a scale exactly when two periods a season apart had been published
// by its origin.
internal spec fn is_target_settled(target: Target, series: Series, plan: Plan) -> Bool {
  has_right_outcome(target, series, plan.truth)
    and (target.scale is not :undefined) == had_pair(series.figures, target.origin.at, plan.season)
}

// A truth is the revision that the plan asks for, of a period of which nothing was published by the
// origin. A target only goes without one if its period was already known, or if the log has none.
internal spec fn has_right_outcome(target: Target, series: Series, truth: Truth) -> Bool {
  log = series.figures
  period = target.origin.period + target.horizon
  was_known = any figure in log {
    figure.period == period and figure.published <= target.origin.at
  }

  can_be_scored = any figure in log {
    figure.period == period and is_eligible(figure, series, truth)
  }

  match target.outcome {
    :already_known => was_known
    :no_truth => not was_known and not can_be_scored
    :truth(figure) => not was_known and figure.period == period and is_truth(figure, series, truth)
  }
}

internal spec fn had_pair(log: [Figure], moment: Moment, season: Int) -> Bool {
  opaque

  any later in log {
    later.published <= moment and any earlier in log {
      earlier.published <= moment and later.period - earlier.period == season
    }
  }
}

internal spec fn is_eligible(figure: Figure, series: Series, truth: Truth) -> Bool {
  match truth {
    :latest => true
    :first_release => not series.is_stand_in(figure)
    :as_of(moment) => figure.published <= moment
  }
}

// Whether this is the revision of its period that the plan asks for.
internal spec fn is_truth(figure: Figure, series: Series, truth: Truth) -> Bool {
  log = series.figures
  is_among(figure, log) and is_eligible(figure, series, truth) and every other in log {
    if other.period == figure.period and is_eligible(other, series, truth) {
      if truth is :first_release {
        figure.published <= other.published
      } else {
        other.published <= figure.published
      }
    }
  }
}

internal spec fn are_truths(truths: [Figure], series: Series, truth: Truth) -> Bool {
  (every figure in truths { is_truth(figure, series, truth) }) and every figure in series.figures {
    if is_eligible(figure, series, truth) {
      any one in truths { one.period == figure.period }
    }
  }
}
