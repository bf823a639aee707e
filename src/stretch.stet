// A run of periods in which silence means zero, as in a sales log with no row for a quiet day.
import ./history { Figure, was_published }

const longest = 1_000_000

// The periods from `first` to `last`, both included.
pub type Stretch { pub readonly first: Int, pub readonly last: Int }
  claim 1 <= @last - @first + 1 <= 1_000_000

// These hold the first and last periods of what was refused.
pub type StretchError = empty(Int, Int) | too_long(Int, Int)

pub StretchError is Shown {
  fn text(self) -> Text {
    match self {
      :empty(first, last) => "the stretch {first} to {last} covers no periods"
      :too_long(first, last) =>
        "the stretch {first} to {last} covers more than {longest.with_commas()} periods"
    }
  }
}

pub fn Stretch.new(first: Int, last: Int) -> Stretch fails StretchError {
  claim never panics
  claim succeeds == (1 <= last - first + 1 <= 1_000_000)
  claim if succeeds { result.first == first and result.last == last }

  if last < first { fail StretchError.empty(first, last) }
  if i128(last) - first >= longest { fail StretchError.too_long(first, last) }
  Stretch { first, last }
}

// Returns a figure of 0 for each period that had nothing reported when it was due. One that's
// reported later gets a zero too, since a gap would tell a forecaster that its figure is coming.
internal fn Stretch.zeros(self, reported: [Figure], due: pure fn(Int) -> Moment) -> List<Figure> {
  claim every zero in result { is_due_zero(zero, reported, self, due) }
  claim every period in @first..=@last {
    was_published(reported, period, due(period)) or was_published(result, period, due(period))
  }

  var is_silent = List.filled(@last - @first + 1, true)
  for done, figure in reported {
    invariant every place, silent in is_silent {
      silent == not was_published(reported[..done], @first + place, due(@first + place))
    }

    if @first <= figure.period <= @last and figure.published <= due(figure.period) {
      is_silent[figure.period - @first] = false
    }
  }

  var zeros = List<Figure>()
  for place in 0..is_silent.size {
    period = @first + place
    if is_silent[place] {
      zeros.push(Figure { period, published: due(period), value: 0.0 })
    }
  }

  zeros
}

// The claims above are written in terms of these definitions.

// It's a 0 in the stretch, published when it was due, for a period with nothing reported by then.
internal spec fn is_due_zero(
  zero: Figure,
  reported: [Figure],
  stretch: Stretch,
  due: pure fn(Int) -> Moment,
) -> Bool {
  identical(zero.value, 0.0)
    and stretch.first <= zero.period <= stretch.last
    and zero.published == due(zero.period)
    and not was_published(reported, zero.period, zero.published)
}
