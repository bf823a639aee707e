// What was known of one series at some moment.

// One publication: the value of a period, as it stood from `published` on. A revision is another
// Figure for the same period. Periods are numbered consecutively, in whatever unit suits the
// series.
pub data Figure { period: Int, published: Moment, value: F64 }

// One figure for each known period, oldest period first. There may be gaps between periods.
pub type History { pub readonly figures: List<Figure> }
  claim is_in_period_order(@figures)

internal fn History.empty() -> History { History { figures: [] } }

// Takes in figures, in any order, and keeps the latest revision of each period.
internal fn History.learn_all(edit self, batch: [Figure]) {
  claim has_learned(@figures, old @figures, batch)

  var revisions = List<Figure>(), fresh = List<Figure>()
  for done, figure in batch {
    invariant every one in revisions { is_among(one, batch) }
    invariant every one in fresh { is_among(one, batch) }
    invariant every one in batch[..done] { is_among(one, revisions) or is_among(one, fresh) }

    if @get(figure.period) is none { fresh.push(figure) } else { revisions.push(figure) }
  }

  @learn_each(revisions)
  @add_periods(fresh)
}

// Inserting old periods one by one would move all the later ones each time. So those are taken off
// once, and put back in whole runs between the new ones.
fn History.add_periods(edit self, fresh: [Figure]) {
  claim has_learned(@figures, old @figures, fresh)

  pending = fresh.sorted_by(figure => figure.period)
  oldest = pending.first()?.period else return
  later = @figures.split_off(@figures.partition_point(known => known.period < oldest))
  var restored = 0
  for done, figure in pending {
    invariant 0 <= restored <= later.size and are_before(@figures, later[restored..])

    // Nothing is made up, and every figure is either in place or still to be put back.
    invariant every known in @figures { is_among(known, old @figures) or is_among(known, fresh) }
    invariant every before in old @figures {
      has_caught_up_with(@figures, before) or is_among(before, later[restored..])
    }

    invariant every one in pending[..done] { has_caught_up_with(@figures, one) }

    end = restored + later[restored..].partition_point(known => known.period <= figure.period)
    @append(later[restored..end])
    @learn(figure)
    restored = end
  }

  @append(later[restored..])
}

fn History.append(edit self, run: [Figure]) {
  proved require is_in_period_order(run) and are_before(@figures, run)

  claim has_learned(@figures, old @figures, run)

  @figures.extend(run)
}

fn History.learn_each(edit self, batch: [Figure]) {
  claim has_learned(@figures, old @figures, batch)

  for figure in batch { @learn(figure) }
}

// Adds a figure, unless its period has a later revision already.
internal fn History.learn(edit self, figure: Figure) {
  claim has_caught_up_with(@figures, figure)
  claim every before in old @figures { has_caught_up_with(@figures, before) }
  claim every known in @figures { identical(known, figure) or is_among(known, old @figures) }
  claim every before in old @figures {
    before.period == figure.period or is_among(before, @figures)
  }

  at = @figures.partition_point(known => known.period < figure.period)
  if at == @figures.size or @figures[at].period != figure.period {
    @figures.insert(at, figure)
  } else if @figures[at].published <= figure.published {
    @figures[at] = figure
  }
}

// Returns the figure of the latest known period that isn't after the given one.
pub fn History.at_or_before(self, period: Int) -> Figure? {
  claim if result is some(found) {
    found.period <= period and any known in @figures { identical(known, found) }
  }

  claim every known in @figures {
    if known.period <= period { result is some(found) and known.period <= found.period }
  }

  @figures.get(@figures.partition_point(known => known.period <= period) - 1)
}

// Returns a period's value, or none if it isn't known.
pub fn History.get(self, period: Int) -> F64? {
  claim (result is none) == every known in @figures { known.period != period }
  claim every known in @figures {
    if known.period == period { identical(result, some(known.value)) }
  }

  figure = try @at_or_before(period)
  if figure.period == period { figure.value } else { none }
}

// The claims above are written in terms of these definitions.

spec fn is_in_period_order(figures: [Figure]) -> Bool {
  every i in 0..figures.size {
    every j in 0..i { figures[j].period < figures[i].period }
  }
}

spec fn are_before(earlier: [Figure], later: [Figure]) -> Bool {
  every one in earlier {
    every other in later { one.period < other.period }
  }
}

pub spec fn is_among(figure: Figure, figures: [Figure]) -> Bool {
  any other in figures { identical(other, figure) }
}

internal spec fn has_period(figures: [Figure], period: Int) -> Bool {
  any figure in figures { figure.period == period }
}

internal spec fn was_published(log: [Figure], period: Int, moment: Moment) -> Bool {
  any figure in log { figure.period == period and figure.published <= moment }
}

// Whether `known` has this figure or a later revision of it.
pub spec fn has_caught_up_with(known: [Figure], figure: Figure) -> Bool {
  any other in known {
    other.period == figure.period and other.published >= figure.published
  }
}

// Nothing was made up, and nothing was lost except to a later revision.
internal spec fn has_learned(known: [Figure], before: [Figure], batch: [Figure]) -> Bool {
  (every figure in known { is_among(figure, before) or is_among(figure, batch) })
    and (every figure in before { has_caught_up_with(known, figure) })
    and every figure in batch { has_caught_up_with(known, figure) }
}
