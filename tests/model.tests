// Compares the package with the plain model, on random trials.
import backtest { Bench, Lookup, Plan, Reply, Series, Stretch }
import /src/samples { day }
import ./plain_model { expected_report, known_at, versions_of, written_out }
import ./random_trials {
  Silence, World, erratic, erratic_totals, random_world, random_world_with_zeros,
}

fn series_of(world: World) -> List<Series> {
  List.filled_by(world.logs.size, at => {
    Silence { first, due } = world.silences.get(at) else return Series("{at}", world.logs[at])
    stretch = Stretch(first, first + due.size - 1)
    Series.with_zeros("{at}", world.logs[at], stretch, period => due[period - first])
  })
}

fn run_package(world: World) -> Bench {
  var bench = Bench(series_of(world), world.plan)
  bench.run("erratic 0", request => erratic(request.history.figures, 0))
  bench.run_with_totals("erratic 1", request => Reply {
    forecasts: erratic(request.history.figures, 1),
    totals: erratic_totals(request.history.figures, 1),
  })

  bench
}

test "every count and measure agrees with the model, for horizons and for spans" (seed: u32) {
  world = random_world(seed)
  expect run_package(world).report() == expected_report(world)
}

test "so does the report on each series" (seed: u32) {
  world = random_world(seed)
  bench = run_package(world)
  for at, log in world.logs {
    expect bench.report_for("{at}") == expected_report(World { ..world, logs: [log] })
  }
}

test "a trial with zeros agrees with the model" (seed: u32) {
  world = random_world_with_zeros(seed)
  bench = run_package(world)
  expect bench.report() == expected_report(world)
  for at, log in written_out(world) {
    expect bench.series[at].figures == log.sorted_by(figure => (figure.published, figure.period))
  }
}

test "both ways of reading a series as of a moment agree with the model" (seed: u32) {
  world = random_world_with_zeros(seed)
  logs = written_out(world)
  for at, series in series_of(world) {
    lookup = Lookup(series)
    for number in reverse -10..30 {
      known = known_at(logs[at], day(number))
      expect series.known_at(day(number)).figures == known
      for period in -10..30 {
        expect lookup.get(period, day(number))
          == known.first_where(figure => figure.period == period)?.value
      }
    }
  }
}

test "adding a span changes no other span's or horizon's scores" (seed: u32) {
  world = random_world(seed)
  report = run_package(world).report()
  for added in world.plan.spans {
    plan = Plan { ..world.plan, spans: world.plan.spans.filter(span => span != added) }
    before = run_package(World { ..world, plan }).report()
    expect before.comparisons == report.comparisons
    expect before.span_comparisons
      == report.span_comparisons.filter(comparison => comparison.horizon != added)
  }
}

// Lists all that a forecaster has been told by the time that it passes `moment`.
fn told_by(moment: Moment, world: World) -> List<Text> {
  var bench = Bench(series_of(world), world.plan)
  var told = List<Text>(), needed = 0
  bench.run("spy", request => {
    asked = "{request.series} {request.origin} {request.horizons} {request.spans}"
    told.push("{asked} {request.history.figures}")
    if request.origin.at <= moment { needed = told.size }
    []
  })

  copy told[..needed]
}

test "a forecaster can't tell whether there's any future at all" (seed: u32) {
  world = each(random_world(seed), random_world_with_zeros(seed))
  for origin in world.plan.origins {
    past = world.logs.map(log => log.filter(figure => figure.published <= origin.at))
    expect told_by(origin.at, world) == told_by(origin.at, World { ..world, logs: past })
  }
}

test "the random trials often have numbers to agree on" {
  scores = List
    .filled_by(100, seed => run_package(random_world(u32(seed))).report())
    .filter_map(report => copy report.score("erratic 1", 1))
  expect scores.count(score => score.scaled_error is :value(_)) >= 25
  expect scores.count(score => score.coverage is :value(_)) >= 25
  expect scores.count(score => score.missing > 0) >= 10
  expect scores.count(score => score.invalid > 0) >= 10
}

test "the random trials often have targets with a scale beside ones without" {
  comparisons = List
    .filled_by(100, seed => run_package(random_world(u32(seed))).report())
    .flat_map(report => report.comparisons)
  expect comparisons.count(comparison => 0 < comparison.unscaled < comparison.compared) >= 10
}

test "the random trials often have totals of every kind" {
  comparisons = List
    .filled_by(200, seed => run_package(random_world(u32(seed))).report())
    .flat_map(report => report.span_comparisons)
  expect comparisons.count(comparison => comparison.already_known > 0) >= 25
  expect comparisons.count(comparison => comparison.no_truth > 0) >= 25
  expect comparisons.count(comparison => 0 < comparison.unscaled < comparison.compared) >= 10

  scores = comparisons.filter_map(comparison => copy comparison.scores.last())
  expect scores.count(score => score.scaled_error is :value(_)) >= 25
  expect scores.count(score => score.coverage is :value(_)) >= 25
  expect scores.count(score => score.without_range > 0) >= 25
  expect scores.count(score => score.missing > 0) >= 10
  expect scores.count(score => score.invalid > 0) >= 10
}

test "the random trials with zeros often score one, revise one, and have both kinds of series" {
  worlds = List.filled_by(100, seed => random_world_with_zeros(u32(seed)))
  expect worlds.count(world => world.silences.size < world.logs.size) >= 25
  expect worlds.count(world => run_package(world).targets.any(target => {
    target.outcome is :truth(truth) and not world.logs[target.series].has(truth)
  })) >= 25

  expect worlds.count(world => written_out(world)[0][world.logs[0].size..]
      .any(zero => { world.logs[0].any(figure => figure.period == zero.period) }))
    >= 25
}

test "the random trials with zeros often score a late figure as a first release" {
  worlds = List.filled_by(200, seed => random_world_with_zeros(u32(seed)))
  expect worlds.count(world => {
    bench = run_package(World { ..world, plan: Plan { ..world.plan, truth: :first_release } })
    bench.targets.any(target => {
      target.outcome is :truth(truth)
        and versions_of(bench.series[target.series].figures, truth.period)[0] != truth
    })
  }) >= 25
}
