// What a forecaster is given, and what it gives back.
import ./history { History }
import ./series { Series, is_known_at }
import ./slots { Slots }
import ./span { Span }

// A distance ahead, in periods. 0 is the starting point's own period, whose figure may not be out
// yet.
pub type Horizon = Int where it >= 0

// A starting point. The forecaster knows what was published at or before `at`, and horizons count
// from `period`, which is usually the last one that had ended by then.
pub data Origin { at: Moment, period: Int }

// All that a forecaster receives. It says nothing of later figures, not even which periods have
// one.
pub type Request {
  pub readonly series: Str,
  pub readonly origin: Origin,
  pub readonly horizons: [Horizon],  // Those that the plan lists, and those that its spans cover.
  pub readonly spans: [Span],
  pub readonly history: read History,
  internal readonly slots: read Slots,
}
  claim every figure in @history.figures { figure.published <= @origin.at }
  claim @slots.covers(@history.figures)
  claim @horizons.all_distinct(horizon => horizon)

internal fn Request.new(
  series: Series,
  origin: Origin,
  horizons: [Horizon],
  spans: [Span],
  history: History,
  slots: Slots,
) -> Request {
  proved require is_known_at(history.figures, series.figures, origin.at)
  proved require slots.covers(history.figures)
  proved require horizons.all_distinct(horizon => horizon)

  Request { series: series.name, origin, horizons, spans, history, slots }
}

// Returns the period that a forecast at this horizon is for.
pub fn Request.period(self, horizon: Horizon) -> Int { @origin.period + horizon }

// A predicted range, which includes both of its ends.
pub data Range { low: F64, high: F64 }

pub fn Range.holds(self, value: F64) -> Bool { @low <= value <= @high }

pub data Forecast { horizon: Horizon, value: F64, range: Range? = none }

// A method's own forecast of a span's total. It takes the place of the sum of its forecasts.
pub data TotalForecast { span: Span, value: F64, range: Range? = none }

// What a forecaster returns if it gives totals of its own.
pub data Reply { forecasts: List<Forecast> = [], totals: List<TotalForecast> = [] }

// A predicted value and range, whatever they're for.
pub data Estimate { value: F64, range: Range? = none }

// What a method had to say about one target, or as an Estimate about one total.
pub type Answer<Given = Forecast> = given(Given) | missing | invalid

// Picks each horizon's answer out of what a forecaster returned.
internal fn answers_for(horizons: [Horizon], forecasts: [Forecast]) -> List<Answer> {
  claim result.size == horizons.size
  claim every nth, answer in result { is_answer_to(answer, horizons[nth], forecasts) }

  answers = by_horizon(forecasts)
  horizons.map(horizon => answers.get(horizon) else :missing)
}

// A horizon whose answer is missing has no entry.
internal fn by_horizon(forecasts: [Forecast]) -> Map<Horizon, Answer> {
  claim every horizon: Horizon {
    is_answer_to(result.get(horizon) else :missing, horizon, forecasts)
  }

  var answers = Map<Horizon, Answer>()
  for done, forecast in forecasts {
    invariant every _, answer in answers { answer is not :missing }
    invariant every horizon: Horizon {
      is_answer_to(answers.get(horizon) else :missing, horizon, forecasts[..done])
    }

    is_valid = is_usable(forecast.value, forecast.range) and not answers.has(forecast.horizon)
    answers[forecast.horizon] = if is_valid { :given(forecast) } else { :invalid }
  }

  answers
}

internal fn is_usable(value: F64, range: Range?) -> Bool {
  if not value.is_finite() { return false }
  Range { low, high } = range else return true
  low.is_finite() and high.is_finite() and low <= high
}

// The claims above are written in terms of these definitions.

// A method's only forecast for a horizon is its answer, unchanged, if it's sound. With none the
// answer is missing, and in any other case it's invalid.
internal spec fn is_answer_to(answer: Answer, horizon: Int, forecasts: [Forecast]) -> Bool {
  offered = forecasts.filter(forecast => forecast.horizon == horizon)
  match answer {
    :given(forecast) => offered.size == 1
      and is_sound(offered[0].value, offered[0].range)
      and identical(forecast, offered[0])
    :missing => offered.size == 0
    :invalid =>
      offered.size > 1 or (offered.size == 1 and not is_sound(offered[0].value, offered[0].range))
  }
}

internal spec fn is_sound(value: F64, range: Range?) -> Bool {
  value.is_finite()
    and if range is some(ends) {
      -F64.infinity() < ends.low <= ends.high < F64.infinity()
    } else {
      true
    }
}
