// What was known of one series at some moment.

// One publication: the value of a period, as it stood from `published` on. A revision is another
// Figure for the same period. Periods are numbered consecutively, in whatever unit suits the
// series.
pub data Figure { period: Int, published: Moment, value: F64 }

// One figure for each known period, oldest period first. There may be gaps between periods.
pub type History { pub readonly figures: List<Figure> }
  claim every i in 0..@figures.size {
    every j in 0..i { @figures[j].period < @figures[i].period }
  }

internal fn History.empty() -> History { History { figures: [] } }

// Adds a figure, in place of any that its period had.
internal fn History.learn(edit self, figure: Figure) {
  claim any known in @figures { identical(known, figure) }
  claim every known in @figures {
    identical(known, figure) or any before in old @figures { identical(before, known) }
  }

  claim every before in old @figures {
    before.period == figure.period or any known in @figures { identical(known, before) }
  }

  at = @figures.partition_point(known => known.period < figure.period)
  if at < @figures.size and @figures[at].period == figure.period {
    @figures[at] = figure
  } else {
    @figures.insert(at, figure)
  }
}

// Returns the figure of the latest known period that isn't after the given one.
pub fn History.at_or_before(self, period: Int) -> Figure? {
  claim if result is some(found) {
    found.period <= period and any known in @figures { identical(known, found) }
  }

  claim every known in @figures {
    if known.period <= period { result is some(found) and known.period <= found.period }
  }

  @figures.get(@figures.partition_point(known => known.period <= period) - 1)
}

// Returns a period's value, or none if it isn't known.
pub fn History.get(self, period: Int) -> F64? {
  figure = try @at_or_before(period)
  if figure.period == period { figure.value } else { none }
}
