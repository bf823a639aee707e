// Proves that a made-up zero can't mislead a forecaster or a score. Each rule is about several
// calls, so it's no claim of any one function. Nothing here runs.
import ./bench { Bench }
import ./history { Figure, has_period, is_among, was_published }
import ./series { Series }
import ./stretch { Stretch }
import ./targets { is_truth }
import ./totals { Total, is_right_total, is_sum_of_figures }

// Once anything has been reported for a period, no made-up zero is known in its place.
pub proof fn no_zero_hides_a_report(
  reported: [Figure],
  stretch: Stretch,
  due: pure fn(Int) -> Moment,
  moment: Moment,
) {
  claim if Series.with_zeros("", reported, stretch, due) returns series {
    if series.known_at(moment) returns history {
      every known in history.figures {
        if was_published(reported, known.period, moment) { is_among(known, reported) }
      }
    }
  }
}

// Which zeros are out by some moment doesn't depend on anything that's reported after it.
pub proof fn no_zero_tells_the_future(
  reported: [Figure],
  other: [Figure],
  stretch: Stretch,
  due: pure fn(Int) -> Moment,
  moment: Moment,
) {
  require is_all_in(reported, other, moment) and is_all_in(other, reported, moment)

  claim if Series.with_zeros("", reported, stretch, due) returns series {
    if Series.with_zeros("", other, stretch, due) returns twin {
      is_all_in(series.figures, twin.figures, moment)
    }
  }
}

// In a series with zeros, a period's first release is its first reported figure, however late that
// came. It's only a made-up zero if nothing was ever reported.
pub proof fn first_release_is_first_report(
  bench: Bench,
  index: Size,
  name: Text,
  reported: [Figure],
  stretch: Stretch,
  due: pure fn(Int) -> Moment,
) {
  require bench.plan.truth is :first_release, index < bench.series.size
  require Series.with_zeros(name, reported, stretch, due) returns series
    and identical(bench.series[index], series)

  claim every target in bench.targets {
    if target.series == index and target.outcome is :truth(truth) {
      is_first_report(truth, reported)
    }
  }

  claim every total in bench.totals {
    if total.series == index { adds_up_first_reports(total, reported) }
  } by {
    parts_are_first_reports(total, bench.series[index], reported)
  }

  // Nor does a late period go without a truth.
  claim every target in bench.targets {
    if target.series == index and target.outcome is :no_truth {
      period = target.origin.period + target.horizon
      not has_period(reported, period) and not (stretch.first <= period <= stretch.last)
    }
  }
}

// If each of a series' first releases is a first report, then so is each part of a total's truth.
proof fn parts_are_first_reports(total: Total, series: Series, reported: [Figure]) {
  claim if is_right_total(total.outcome, total.origin, total.span, series, :first_release)
      and (every figure in series.figures {
        if is_truth(figure, series, :first_release) { is_first_report(figure, reported) }
      }) {
    adds_up_first_reports(total, reported)
  }
}

// The claims above are written in terms of these definitions.

// All that `log` had published by `moment` is in `other` too.
spec fn is_all_in(log: [Figure], other: [Figure], moment: Moment) -> Bool {
  every figure in log {
    if figure.published <= moment { is_among(figure, other) }
  }
}

// It's the earliest reported figure of its period, or else a zero for a period that has none.
spec fn is_first_report(figure: Figure, reported: [Figure]) -> Bool {
  if not has_period(reported, figure.period) { return identical(figure.value, 0.0) }
  is_among(figure, reported) and every other in reported {
    if other.period == figure.period { figure.published <= other.published }
  }
}

spec fn adds_up_first_reports(total: Total, reported: [Figure]) -> Bool {
  opaque

  :truth(sum) = total.outcome else return true
  any parts: [Figure] {
    is_sum_of_figures(sum, parts, total.origin, total.span)
      and every part in parts { is_first_report(part, reported) }
  }
}
