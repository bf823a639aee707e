// A series with all of its revisions, and the replay of it through time.
import ./history {
  Figure, History, has_caught_up_with, has_learned, has_period, is_among, was_published,
}
import ./season { Season }
import ./slots { Slots }
import ./stretch { Stretch, is_due_zero }

// A stand-in is a made-up zero whose period's figure was reported later. It's among the figures
// like any other, but it's no first release.
pub type Series {
  pub readonly name: Text,
  pub readonly figures: List<Figure>,
  stand_ins: Map<Int, Moment> = Map(),  // The period of each one, and when it was published.
}
  claim is_in_published_order(@figures)

pub Series is Equal

pub type SeriesError = not_finite(Text, Figure) | conflicting(Text, Figure)

pub SeriesError is Shown {
  fn text(self) -> Text {
    match self {
      :not_finite(name, figure) => "{name} has a value that isn't finite for {describe(figure)}"
      :conflicting(name, figure) => "{name} has two different values for {describe(figure)}"
    }
  }
}

fn describe(figure: Figure) -> Text { "period {figure.period}, published at {figure.published}" }

// The figures may be in any order.
pub fn Series.new(take name: Text, figures: [Figure]) -> Series fails SeriesError {
  claim succeeds == is_acceptable(figures)
  claim if succeeds {
    result.name == name and is_permutation(result.figures, figures)
  }

  claim if succeeds {
    every figure in result.figures { not result.is_stand_in(figure) }
  }

  // One NaN or infinity would spoil every mean that it went into.
  if figures.first_where(figure => not figure.value.is_finite()) is some(figure) {
    fail SeriesError.not_finite(name, figure)
  }

  in_order = figures.sorted_by(figure => (figure.published, figure.period))
  for i in 1..in_order.size {
    if is_conflict(in_order[i - 1], in_order[i]) { fail SeriesError.conflicting(name, in_order[i]) }
  }

  Series { name, figures: in_order }
}

// Makes a series in which silence means zero. A period of the stretch that has nothing reported by
// `due(period)` gets a figure of 0, published at that moment, which any later figure revises. `due`
// is only asked about the stretch's periods.
pub fn Series.with_zeros(
  take name: Text,
  reported: [Figure],
  stretch: Stretch,
  due: pure fn(Int) -> Moment,
) -> Series fails SeriesError {
  claim succeeds == is_acceptable(reported)
  claim if succeeds { result.name == name }

  // No reported figure is lost or changed.
  claim if succeeds {
    every figure in reported { is_among(figure, result.figures) }
  }

  // No zero is made up outside the stretch, or before it's due.
  claim if succeeds {
    every figure in result.figures {
      is_among(figure, reported) or is_due_zero(figure, reported, stretch, due)
    }
  }

  // No period of the stretch is still a gap when it's due.
  claim if succeeds {
    every period in stretch.first..=stretch.last {
      was_published(result.figures, period, due(period))
    }
  }

  // The stand-ins are just the made-up zeros of periods that have a reported figure.
  claim if succeeds {
    every figure in result.figures {
      result.is_stand_in(figure)
        == (has_period(reported, figure.period) and not is_among(figure, reported))
    }
  }

  zeros = stretch.zeros(reported, due)
  var series = Series(name, reported + zeros)
  series.stand_ins = stand_ins_among(zeros, reported)
  series
}

fn stand_ins_among(zeros: [Figure], reported: [Figure]) -> Map<Int, Moment> {
  periods = Set.of(reported.map(figure => figure.period))
  Map.of(zeros.filter(zero => periods.has(zero.period)), zero => (zero.period, zero.published))
}

internal fn Series.is_stand_in(self, figure: Figure) -> Bool {
  @stand_ins.get(figure.period) == figure.published
}

// Neither of two such figures revises the other, so nothing says which was believed.
fn is_conflict(a: Figure, b: Figure) -> Bool {
  a.period == b.period and a.published == b.published and a.value != b.value
}

// Returns the latest revision of each period that was published at or before `moment`. Each call
// replays the series from its start, so to read a few periods at every origin, use a Lookup.
pub fn Series.known_at(self, moment: Moment) -> History {
  claim every known in result.figures { known.published <= moment }
  claim is_known_at(result.figures, @figures, moment)

  var replay = Replay(self)
  _ = replay.advance(moment)
  replay.history
}

// Returns each period's first reported figure, or its made-up zero if nothing was ever reported.
internal fn Series.first_releases(self) -> History {
  claim is_earliest_of(result.figures, @figures.filter(figure => not @is_stand_in(figure)))

  var history = History.empty()
  var in_order = @figures.filter(figure => not @is_stand_in(figure))
  in_order.sort_by(figure => (figure.period, figure.published))
  for done, figure in in_order {
    invariant is_earliest_of(history.figures, in_order[..done])

    if history.get(figure.period) is none { history.learn(figure) }
  }

  history
}

// Moves forward through a series' publications, so that a starting point costs only as much as
// what was published since the one before it.
internal type Replay {
  internal readonly log: [Figure],
  seen: Size,
  internal readonly history: History,
  internal readonly slots: Slots,
}
  claim @slots.covers(@history.figures)
  claim is_in_published_order(@log)
  claim @seen <= @log.size and is_latest_of(@history.figures, @log[..@seen])

internal fn Replay.new(series: Series, season: Season = 1) -> Replay {
  Replay { log: series.figures, seen: 0, history: History.empty(), slots: Slots(season) }
}

// Brings the history up to `moment`, and returns the figures that this took in. It can't go back.
internal fn Replay.advance(edit self, moment: Moment) -> [Figure] {
  claim identical(@log, old @log)
  claim has_learned(@history.figures, old @history.figures, result)
  claim if (every known in old @history.figures { known.published <= moment }) {
    is_known_at(@history.figures, @log, moment)
  }

  start = @seen
  while @seen < @log.size and @log[@seen].published <= moment { @seen += 1 }
  @history.learn_all(@log[start..@seen])
  @slots.learn_all(@log[start..@seen])
  @log[start..@seen]
}

// The claims above are written in terms of these definitions.

// Every value is finite, and no period has two different values with one publication time.
spec fn is_acceptable(figures: [Figure]) -> Bool {
  every a in figures {
    a.value.is_finite() and every b in figures {
      if a.period == b.period and a.published == b.published { a.value == b.value }
    }
  }
}

spec fn is_in_published_order(figures: [Figure]) -> Bool {
  every i in 0..figures.size {
    every j in 0..i { figures[j].published <= figures[i].published }
  }
}

// Everything in `known` was really published by `moment`, and so was nothing newer for any period.
pub spec fn is_known_at(known: [Figure], log: [Figure], moment: Moment) -> Bool {
  (every figure in known { figure.published <= moment and is_among(figure, log) })
    and every figure in log {
      if figure.published <= moment { has_caught_up_with(known, figure) }
    }
}

spec fn is_latest_of(known: [Figure], seen: [Figure]) -> Bool {
  (every figure in known { is_among(figure, seen) })
    and every figure in seen { has_caught_up_with(known, figure) }
}

spec fn is_earliest_of(firsts: [Figure], log: [Figure]) -> Bool {
  (every figure in firsts { is_among(figure, log) }) and every figure in log {
    any first in firsts {
      first.period == figure.period and first.published <= figure.published
    }
  }
}
