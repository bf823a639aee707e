// A trial: its targets and totals, the methods that have run on them, and their answers.
import ./asking { ask, collect_answers, is_fair_request, was_answered }
import ./baselines { last_season }
import ./forecast { Forecast, Origin, Reply, Request }
import ./layout { file_answers, have_answers, have_one_more_answer, of_series }
import ./plan { Plan, asks_the_same, is_in_order }
import ./question { Question }
import ./report { Report, is_report_on, report_on }
import ./season { Season }
import ./series { Series }
import ./settling { Settled, are_settled, settle_all }
import ./targets { Target }
import ./totals { Total }

// The methods begin with the baselines: "last value", and "last season" if the plan has seasons.
// The targets and totals are in order of series, then origin, then horizon or span.
pub type Bench {
  pub readonly series: List<Series>,
  pub readonly plan: Plan,
  pub readonly methods: List<Text>,
  pub readonly targets: List<Target>,
  pub readonly totals: List<Total>,
  series_by_name: Map<Text, Size>,
  baseline_count: Size = 0,
}
  claim is_index_of(@series_by_name, @series)
  claim is_in_order(@plan)
  // There's one target for each series, origin and horizon, and one total for each span likewise.
  claim are_settled(@targets, @series, @plan) and are_settled(@totals, @series, @plan)
  // Every method has an answer on record for every target and total, even if that's "missing".
  claim have_answers(@targets, @methods.size) and have_answers(@totals, @methods.size)

pub type BenchError = repeated_series(Text) | repeated_method(Text) | period_too_large(Origin)

pub BenchError is Shown {
  fn text(self) -> Text {
    match self {
      :repeated_series(name) => "two series are named {name}"
      :repeated_method(name) => "two methods are named {name}"
      :period_too_large(origin) => "period {origin.period} plus a horizon is too large for an Int"
    }
  }
}

// Settles the targets and totals, and runs the baselines on them.
pub fn Bench.new(take series: List<Series>, plan: Plan) -> Bench fails BenchError {
  claim succeeds == (are_named_apart(old series) and has_room(plan))
  claim if succeeds {
    identical(result.series, old series)
      and asks_the_same(result.plan, plan)
      and result.methods == baselines_of(plan)
      and result.baseline_count == result.methods.size
  }

  series_by_name = index_by_name(series)
  check_periods(plan)
  in_order = plan.in_order()
  Settled { targets, totals } = settle_all(series, in_order)
  var bench = Bench { series, plan: in_order, methods: [], targets, totals, series_by_name }
  bench.run_baseline("last value", 1)
  if plan.season > 1 { bench.run_baseline("last season", plan.season) }
  bench.baseline_count = bench.methods.size
  bench
}

fn Bench.run_baseline(edit self, take name: Text, season: Season) fails BenchError {
  proved require not @methods.has(name)

  claim succeeds and has_one_more_method(self, old self, old name)

  @run_with_totals(name, request => Reply { forecasts: last_season(request, season) })
}

// Forecasters and reports tell series apart by their names.
fn index_by_name(series: [Series]) -> Map<Text, Size> {
  claim succeeds == are_named_apart(series)
  claim if succeeds { is_index_of(result, series) }

  var index = Map<Text, Size>()
  for at, one in series {
    invariant is_index_of(index, series[..at])

    if index.has(one.name) { fail BenchError.repeated_series(one.name) }
    index[one.name] = at
  }

  index
}

fn check_periods(plan: Plan) {
  claim succeeds == has_room(plan)

  farthest = (plan.horizons + plan.spans.map(span => span.last)).max() else return
  for origin in plan.origins {
    if origin.period.checked_add(farthest) is none { fail BenchError.period_too_large(origin) }
  }
}

// Calls the forecaster once for each starting point and series, and records its answers. A horizon
// that it leaves out is missing, and one that wasn't asked for is ignored. Its total for a span is
// the sum of its forecasts. If it fails, so does this call, and nothing is recorded.
pub fn Bench.run<E>(edit self, take name: Text, forecaster: fn(Request) -> List<Forecast> fails E)
    fails BenchError | E {
  claim if fails { identical(self, old self) }
  claim fails == ((old @methods).has(old name) or ask failed _)

  // The forecaster gets just what had been published, and is asked about every horizon and span.
  claim before ask(request, _) { is_fair_request(request, old @series, old @plan) }

  // Nor can it remember the future from an earlier call.
  claim before ask(request, _) {
    every ask(earlier, _) returned _ { earlier.origin.at <= request.origin.at }
  }

  // Nor does it get a second try.
  claim if succeeds { ask.calls.size == @plan.origins.size * @series.size }

  // It adds one method and its answers, and changes nothing else.
  claim if succeeds { has_one_more_method(self, old self, old name) }

  // Each answer is filed under the target or total that it was for.
  claim if succeeds { was_last_method_heard(self) }

  @run_with_totals(name, request => Reply { forecasts: forecaster(request) })
}

// Does the same for a forecaster that may give its own totals for spans. It has the same claims as
// `run`, since a caller only sees those of the function that it calls.
pub fn Bench.run_with_totals<E>(
  edit self,
  take name: Text,
  forecaster: fn(Request) -> Reply fails E,
) fails BenchError | E {
  claim if fails { identical(self, old self) }
  claim fails == ((old @methods).has(old name) or ask failed _)

  // The forecaster gets just what had been published, and is asked about every horizon and span.
  claim before ask(request, _) { is_fair_request(request, old @series, old @plan) }

  // Nor can it remember the future from an earlier call.
  claim before ask(request, _) {
    every ask(earlier, _) returned _ { earlier.origin.at <= request.origin.at }
  }

  // Nor does it get a second try.
  claim if succeeds { ask.calls.size == @plan.origins.size * @series.size }

  // It adds one method and its answers, and changes nothing else.
  claim if succeeds { has_one_more_method(self, old self, old name) }

  // Each answer is filed under the target or total that it was for.
  claim if succeeds { was_last_method_heard(self) }

  if @methods.has(name) { fail BenchError.repeated_method(name) }
  answers = collect_answers(@series, @plan, forecaster)
  file_answers(edit @targets, answers.to_targets, @plan)
  file_answers(edit @totals, answers.to_totals, @plan)
  @methods.push(name)
}

// Compares all the methods so far, over all the series together. If those are in different units,
// the largest dominates every measure but the scaled error and the coverage.
pub fn Bench.report(self) -> Report {
  claim is_report_on(result, @targets, @totals, @plan, @methods, @baseline_count)

  report_on(@targets, @totals, @plan, @methods, @baseline_count)
}

// Compares them on one series. Returns none if no series has that name.
pub fn Bench.report_for(self, series: Str) -> Report? {
  claim (result is none) == every one in @series { one.name != series }
  claim if result is some(report) {
    any index in 0..@series.size {
      @series[index].name == series
        and is_report_on(
          report,
          @targets.filter(target => target.series == index),
          @totals.filter(total => total.series == index),
          @plan,
          @methods,
          @baseline_count,
        )
    }
  }

  index = try @series_by_name.get(series)
  targets = of_series(@targets, index, @series.size, @plan)
  totals = of_series(@totals, index, @series.size, @plan)
  report_on(targets, totals, @plan, @methods, @baseline_count)
}

// The claims above are written in terms of these definitions.

spec fn are_named_apart(series: [Series]) -> Bool { series.all_distinct(one => one.name) }

spec fn is_index_of(index: Map<Text, Size>, series: [Series]) -> Bool {
  (every name, at in index { at < series.size and series[at].name == name })
    and every at, one in series { index.get(one.name) == at }
}

// Every period that's listed or covered fits in an Int.
spec fn has_room(plan: Plan) -> Bool {
  every origin in plan.origins {
    (every horizon in plan.horizons { origin.period + horizon <= Int.max_value() })
      and every span in plan.spans { origin.period + span.last <= Int.max_value() }
  }
}

spec fn baselines_of(plan: Plan) -> [Text] {
  if plan.season == 1 { ["last value"] } else { ["last value", "last season"] }
}

spec fn has_one_more_method(bench: Bench, before: Bench, name: Text) -> Bool {
  identical(bench, Bench {
    ..before,
    methods: bench.methods,
    targets: bench.targets,
    totals: bench.totals,
  })
    and bench.methods == before.methods + [name]
    and have_one_more_answer(bench.targets, before.targets)
    and have_one_more_answer(bench.totals, before.totals)
}

// Every answer of the last method is one that its forecaster gave.
spec fn was_last_method_heard(bench: Bench) -> Bool {
  last = bench.methods.size - 1
  last >= 0
    and was_heard(last, bench.targets, bench.series)
    and was_heard(last, bench.totals, bench.series)
}

spec fn was_heard<Q: Question>(method: Int, questions: [Q], series: [Series]) -> Bool {
  every question in questions {
    answer = question.answers()[method]
    was_answered<Q>(answer, series[question.series()], question.origin(), question.ahead())
  }
}
