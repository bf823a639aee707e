// Runs forecasters over one set of targets, and collects their answers.
import ./baselines { last_season, last_value }
import ./forecast { Answer, Forecast, Origin, Request, answer_for }
import ./plan { Plan, is_in_time_order }
import ./report { Report, is_report_on, report_on }
import ./series { Replay, Series }
import ./targets { Target, targets_of }

// The methods begin with the baselines: "last value", and "last season" if the plan has seasons.
// The targets are in order of series, then origin, then horizon.
pub type Bench {
  pub readonly series: List<Series>,
  pub readonly plan: Plan,
  pub readonly methods: List<Text>,
  pub readonly targets: List<Target>,
  baseline_count: Size = 0,
}
  claim is_in_time_order(@plan.origins)
  // Every method has an answer on record for every target, even if that's "missing".
  claim every target in @targets { target.answers.size == @methods.size }

pub type BenchError = repeated_series(Text) | repeated_method(Text) | period_too_large(Origin)

pub BenchError is Shown {
  fn text(self) -> Text {
    match self {
      :repeated_series(name) => "two series are named {name}"
      :repeated_method(name) => "two methods are named {name}"
      :period_too_large(origin) => "period {origin.period} plus a horizon is too large for an Int"
    }
  }
}

// Settles the targets, and runs the baselines on them.
pub fn Bench.new(take series: List<Series>, plan: Plan) -> Bench fails BenchError {
  check_names(series)
  check_periods(plan)
  in_order = plan.in_order()
  var targets = List<Target>()
  for index, one in series { targets.append(targets_of(one, index, in_order)) }

  var bench = Bench { series, plan: in_order, methods: [], targets }
  bench.run("last value", last_value)
  if plan.season > 1 {
    bench.run("last season", request => last_season(request, plan.season))
  }

  bench.baseline_count = bench.methods.size
  bench
}

// Forecasters and reports tell series apart by their names.
fn check_names(series: [Series]) {
  var names = Set<Text>()
  for one in series {
    if names.has(one.name) { fail BenchError.repeated_series(one.name) }
    names.add(one.name)
  }
}

fn check_periods(plan: Plan) {
  farthest = plan.horizons.max() else return
  for origin in plan.origins {
    if origin.period.checked_add(farthest) is none { fail BenchError.period_too_large(origin) }
  }
}

// Calls the forecaster once for each starting point and series, and records its answers. A horizon
// that it leaves out is missing, and one that wasn't asked for is ignored. If it fails, so does
// this call, and nothing is recorded.
pub fn Bench.run<E>(edit self, take name: Text, forecaster: fn(Request) -> List<Forecast> fails E)
    fails BenchError | E {
  claim if fails { identical(self, old self) }

  if @methods.has(name) { fail BenchError.repeated_method(name) }
  answers = collect_answers(@series, @plan, forecaster)
  for at, edit target in @targets { target.answers.push(answers[at]) }
  @methods.push(name)
}

// Compares all the methods so far, over all the series together. If those are in different units,
// the largest dominates every measure but the scaled error and the coverage.
pub fn Bench.report(self) -> Report {
  claim is_report_on(result, @targets, @plan.horizons, @methods, @baseline_count)

  report_on(@targets, @plan.horizons, @methods, @baseline_count)
}

// Compares them on one series. Returns none if no series has that name.
pub fn Bench.report_for(self, series: Str) -> Report? {
  index = try @series.find_where(one => one.name == series)
  targets = @targets.chunk(index, @plan.origins.size * @plan.horizons.size)
  report_on(targets, @plan.horizons, @methods, @baseline_count)
}

// Returns the answers in the targets' order. All the series move through time together, so even a
// forecaster that remembers its earlier calls has seen nothing from after its starting point.
fn collect_answers<E>(
  series: [Series],
  plan: Plan,
  forecaster: fn(Request) -> List<Forecast> fails E,
) -> List<Answer> fails E {
  proved require is_in_time_order(plan.origins)

  var replays = series.map(one => Replay(one)), answers = List.filled(series.size, List<Answer>())
  for done, origin in plan.origins {
    invariant every replay in replays {
      every known in replay.history.figures {
        done > 0 and known.published <= plan.origins[done - 1].at
      }
    }

    for at, one in series {
      _ = replays[at].advance(origin.at)
      forecasts = forecaster(Request(one, origin, plan.horizons, replays[at].history))
      for horizon in plan.horizons { answers[at].push(answer_for(horizon, forecasts)) }
    }
  }

  answers.flatten()
}
