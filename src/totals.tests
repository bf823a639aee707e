import ./samples { after, daily, day, figure, on_time }
import ./series { Series }
import ./settling { settle_series }

// There's an origin after each of the periods.
fn totals(figures: [Figure], periods: [Int], span: Span, truth: Truth = :latest) -> List<Total> {
  plan = Plan { origins: periods.map(after), spans: [span], truth }
  settle_series(Series("sales", figures), 0, plan).totals
}

test "each period's truth is in the revision that the plan asks for" {
  figures = daily([10.0, 20.0, 30.0, 40.0]) + [figure(2, 10, 35.0), figure(3, 20, 50.0)]
  expect totals(figures, [1], Span(1, 2))[0].outcome == :truth(85.0)
  expect totals(figures, [1], Span(1, 2), :first_release)[0].outcome == :truth(70.0)
  expect totals(figures, [1], Span(1, 2), :as_of(day(15)))[0].outcome == :truth(75.0)
  expect totals(figures, [1], Span(1, 2), :as_of(day(3)))[0].outcome == :no_truth
}

test "one period that's already known, or else has no truth, decides the whole total" {
  figures = [0, 1, 2, 5, 6, 7].map(period => on_time(period, 10.0)) + [figure(3, 2, 10.0)]
  expect totals(figures, [0, 1, 2, 3, 5, 6], Span(1, 2)).map(total => total.outcome)
    == [:truth(20.0), :already_known, :already_known, :no_truth, :truth(20.0), :no_truth]
}

test "a total is already known even if an earlier period of it has no truth" {
  expect totals([figure(2, 1, 10.0)], [0], Span(1, 2))[0].outcome == :already_known
}

test "truths are added up in order of horizon" {
  expect totals(daily([5.0, 0.1, 0.2, 0.3]), [0], Span(1, 3))[0].outcome == :truth(0.1 + 0.2 + 0.3)
  expect 0.1 + 0.2 + 0.3 != 0.3 + 0.2 + 0.1
}

test "a truth that overflows is still a truth" {
  expect totals(daily([5.0, 1e308, 1e308, -1e308]), [0], Span(1, 3))[0].outcome
    == :truth(F64.infinity())
}

test "a total's scale is the usual one, times its number of periods" {
  figures = daily([0.0, 0.0, 6.0, 0.0, 0.0, 6.0, 0.0, 0.0, 6.0])
  expect totals(figures, [0, 1, 2, 5], Span(1, 3)).map(total => total.scale)
    == [:undefined, :value(0.0), :value(9.0), :value(10.8)]
  expect totals(figures, [2], Span(5, 6))[0].scale == :value(6.0)
}

test "a total's scale may overflow, whether or not the usual one does" {
  first = each(0.0, -1e308)
  expect totals(daily([first, 1e308]), [1], Span(1, 2))[0].scale == :overflowed
}
