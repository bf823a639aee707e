// A series that's arranged for reading one period at a time, as of any moment. It's apart from the
// Series, so that a trial that doesn't need one doesn't pay for it.
import ./history { Figure, was_published }
import ./series { Series }

pub type Lookup { figures: List<Figure> }
  claim is_in_revision_order(@figures)

// This copies and sorts the series, so make it once, outside the forecaster.
pub fn Lookup.new(series: Series) -> Lookup {
  claim is_permutation(result.figures, series.figures)

  Lookup { figures: series.figures.sorted_by(figure => (figure.period, figure.published)) }
}

// Returns the period's latest revision that was published at or before `moment`, or none if it
// wasn't known by then.
pub fn Lookup.get(self, period: Int, moment: Moment) -> F64? {
  claim is_value_at(result, @figures, period, moment)

  end = @figures.partition_point(figure => (figure.period, figure.published) <= (period, moment))
  latest = try @figures.get(end - 1)
  if latest.period == period { latest.value } else { none }
}

// A lookup gives what its series had published by then, and nothing later.
pub proof fn reads_its_series(series: Series, period: Int, moment: Moment) {
  claim is_value_at(Lookup(series).get(period, moment), series.figures, period, moment)
}

// The claims above are written in terms of these definitions.

spec fn is_in_revision_order(figures: [Figure]) -> Bool {
  every i in 0..figures.size {
    every j in 0..i {
      figures[j].period < figures[i].period
        or (figures[j].period == figures[i].period and figures[j].published <= figures[i].published)
    }
  }
}

// It's the period's latest revision by `moment`, and is only none if the period had no figure yet.
spec fn is_value_at(found: F64?, log: [Figure], period: Int, moment: Moment) -> Bool {
  value = found else return not was_published(log, period, moment)
  any figure in log {
    figure.period == period
      and figure.published <= moment
      and identical(figure.value, value)
      and every other in log {
        if other.period == period and other.published <= moment {
          other.published <= figure.published
        }
      }
  }
}
