import ./forecast { Answer, Forecast }
import ./samples { after, figure }
import ./targets { Outcome, Target }

fn point(value: F64) -> Answer { :given(Forecast { horizon: 1, value }) }

fn between(low: F64, high: F64) -> Answer {
  :given(Forecast { horizon: 1, value: low, range: Range { low, high } })
}

fn target(truth: F64, take answers: List<Answer>, scale: Measure = :value(1.0)) -> Target {
  outcome = Outcome.truth(figure(1, 2, truth))
  Target { series: 0, origin: after(0), horizon: 1, outcome, scale, answers }
}

fn comparison_of(targets: [Target]) -> Comparison {
  var borrowed = List<read Target>()
  for one in targets { borrowed.push(one) }
  compare(1, ["a", "b"], 1, borrowed)
}

test "errors of opposite signs cancel in the bias, and nowhere else" {
  score = comparison_of([
    target(10.0, [point(10.0), point(16.0)], scale: :value(2.0)),
    target(20.0, [point(20.0), point(18.0)], scale: :value(4.0)),
  ]).scores[1]

  expect score.method == "b"
  expect score.bias == :value(2.0)
  expect score.absolute_error == :value(4.0)
  expect score.scaled_error == :value(1.75)
}

test "a target that one method skips is dropped for all, and is counted" {
  comparison = comparison_of([
    target(10.0, [point(11.0), point(11.0)]),
    target(99.0, [point(11.0), :missing]),
    target(99.0, [point(11.0), :invalid]),
    target(99.0, [:missing, :missing]),
  ])

  expect comparison.compared == 1 and comparison.incomplete == 3
  expect comparison.scores.map(score => (score.missing, score.invalid)) == [(1, 0), (2, 1)]
  expect comparison.scores.all(score => score.absolute_error == :value(1.0))
}

test "a target that can't be scored is counted, and held against nobody" {
  unanswered = target(1.0, [point(5.0), :missing])
  comparison = comparison_of([
    Target { ..unanswered, outcome: :already_known },
    Target { ..unanswered, outcome: :no_truth },
    Target { ..unanswered, outcome: :no_truth },
  ])

  expect comparison is Comparison { targets: 3, already_known: 1, no_truth: 2, compared: 0, .. }
  expect comparison.scores[1] is Score {
    missing: 0,
    bias: :undefined,
    absolute_error: :undefined,
    scaled_error: :undefined,
    ..,
  }
}

test "with no target that has a scale, the scaled error is undefined" {
  comparison = comparison_of([
    target(10.0, [point(10.0), point(11.0)], scale: each(Measure.value(0.0), :undefined)),
    target(10.0, [point(10.0), point(11.0)], scale: each(Measure.value(0.0), :undefined)),
    target(10.0, [point(10.0), :missing]),
  ])

  expect comparison.compared == 2 and comparison.unscaled == 2
  expect comparison.scores.all(score => score.scaled_error == :undefined)
}

test "an overflowed scale isn't left out, even beside a target without a scale" {
  comparison = comparison_of([
    target(10.0, [point(10.0), point(11.0)], scale: :overflowed),
    target(10.0, [point(10.0), point(11.0)], scale: each(Measure.value(0.0), :undefined)),
  ])

  expect comparison.unscaled == 1
  expect comparison.scores.all(score => score.scaled_error == :overflowed)
  expect comparison.scores[1].absolute_error == :value(1.0)
}

test "a forecast that explodes spoils only its own scores" {
  scores = comparison_of([target(-1e308, [point(-1e308), point(1e308)])]).scores
  expect scores[0].scaled_error == :value(0.0)
  expect scores[1]
    is Score { bias: :overflowed, absolute_error: :overflowed, scaled_error: :overflowed, .. }
}

test "an error is set against the baseline's, unless the baseline was perfect" {
  beaten = comparison_of([target(10.0, [point(14.0), point(9.0)])])
  expect beaten.scores.map(score => score.against_baselines) == [[:value(1.0)], [:value(0.25)]]
  perfect = comparison_of([target(10.0, [point(10.0), point(9.0)])])
  expect perfect.scores.map(score => score.against_baselines) == [[:undefined], [:undefined]]
}

test "coverage is the share of ranges that held the truth" {
  comparison = comparison_of([
    target(1.0, [point(0.0), between(1.0, 3.0)]),
    target(3.0, [point(0.0), between(1.0, 3.0)]),
    target(2.0, [point(0.0), between(1.0, 3.0)]),
    target(9.0, [point(0.0), between(1.0, 7.0)]),
  ])

  expect comparison.ranged == 4
  expect comparison.scores.map(score => score.coverage) == [:undefined, :value(0.75)]
  expect comparison.scores.map(score => score.range_width) == [:undefined, :value(3.0)]
  expect comparison.scores.map(score => score.without_range) == [4, 0]
}

test "a range that one method withholds is dropped for all, and is counted" {
  comparison = comparison_of([
    target(2.0, [between(1.0, 3.0), between(1.0, 3.0)]),
    target(9.0, [between(1.0, 3.0), point(1.0)]),
  ])

  expect comparison.compared == 2 and comparison.ranged == 1
  expect comparison.scores.map(score => score.coverage) == [:value(1.0), :value(1.0)]
  expect comparison.scores.map(score => score.without_range) == [0, 1]
}

// NOTES.md makes this a rule, and README.md warns of it.
test "a method can improve its own scores by skipping, and only the counts show it" {
  easy = target(10.0, [point(12.0), between(9.0, 11.0)])
  honest = comparison_of([easy, target(20.0, [point(18.0), between(9.0, 11.0)])]).scores[1]
  choosy = comparison_of([easy, target(20.0, [point(18.0), :missing])]).scores[1]

  expect honest.against_baselines == [:value(3.0)] and honest.coverage == :value(0.5)
  expect choosy.against_baselines == [:value(0.5)] and choosy.coverage == :value(1.0)
  expect honest.missing == 0 and choosy.missing == 1
}
