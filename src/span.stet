// A run of horizons that are forecast together, such as the days of a lead time.
import ./forecast { Horizon }

const longest = 10_000

// The horizons from `first` to `last`, both included, whose total is to be forecast.
pub data Span { first: Horizon, last: Horizon } where first < last and last - first < longest

// These hold the first and last horizons of what was refused.
pub type SpanError = negative(Int, Int) | too_short(Int, Int) | too_long(Int, Int)

pub SpanError is Shown {
  fn text(self) -> Text {
    match self {
      :negative(first, last) => "the span {first} to {last} has a negative horizon"
      :too_short(first, last) => "the span {first} to {last} covers fewer than 2 horizons"
      :too_long(first, last) =>
        "the span {first} to {last} covers more than {longest.with_commas()} horizons"
    }
  }
}

pub fn Span.new(first: Int, last: Int) -> Span fails SpanError {
  claim succeeds == (first >= 0 and 2 <= last - first + 1 <= 10_000)
  claim if succeeds { result.first == first and result.last == last }

  if first < 0 or last < 0 { fail SpanError.negative(first, last) }
  if last <= first { fail SpanError.too_short(first, last) }
  if last - first >= longest { fail SpanError.too_long(first, last) }
  Span { first, last }
}

// Returns the number of horizons that it covers.
pub fn Span.size(self) -> Size {
  claim result == @last - @first + 1

  @last - @first + 1
}

pub fn Span.covers(self, horizon: Int) -> Bool { @first <= horizon <= @last }
