// What a trial asks of every method.
import ./forecast { Horizon, Origin }
import ./season { Season }
import ./span { Span }

// Which revision of a period its forecasts are scored against.
pub type Truth = latest | first_release | as_of(Moment)

// The origins, horizons and spans may be in any order, and a repeated one counts once. A season of
// 1 means that the series have none.
pub data Plan {
  origins: List<Origin>,
  horizons: List<Horizon> = [],
  spans: List<Span> = [],
  season: Season = 1,
  truth: Truth = :latest,
}

// Without this line, a record that holds lists only prints inside its own package.
pub Plan is Shown {
  fn text(self) -> Text {
    Plan { origins, horizons, spans, season, truth } = self
    lists = "origins: {origins}, horizons: {horizons}, spans: {spans}"
    "Plan \{ {lists}, season: {season}, truth: {truth} }"
  }
}

// Returns the plan with its origins, horizons and spans in ascending order, and each once.
internal fn Plan.in_order(self) -> Plan {
  claim is_in_order(result) and asks_the_same(result, self)

  var origins = Set.of(@origins).keys(), horizons = Set.of(@horizons).keys()
  var spans = Set.of(@spans).keys()
  origins.sort_by(origin => (origin.at, origin.period))
  horizons.sort()
  spans.sort_by(span => (span.first, span.last))
  Plan { ..self, origins, horizons, spans }
}

// Returns the horizons that a forecaster is asked for.
internal fn Plan.asked_horizons(self) -> List<Horizon> {
  claim are_asked_by(result, self)

  var asked = Set.of(@horizons)
  for done, span in @spans {
    invariant every horizon: Horizon {
      asked.has(horizon) == is_asked(horizon, @horizons, @spans[..done])
    }

    for place in 0..span.size() {
      invariant every horizon: Horizon {
        asked.has(horizon)
          == (is_asked(horizon, @horizons, @spans[..done])
            or span.first <= horizon < span.first + place)
      }

      asked.add(span.first + place)
    }
  }

  asked.keys().sorted()
}

internal spec fn is_in_time_order(origins: [Origin]) -> Bool {
  every i in 0..origins.size {
    every j in 0..i { origins[j].at <= origins[i].at }
  }
}

spec fn is_ascending(horizons: [Horizon]) -> Bool {
  every i in 0..horizons.size {
    every j in 0..i { horizons[j] < horizons[i] }
  }
}

spec fn are_in_span_order(spans: [Span]) -> Bool {
  every i in 0..spans.size {
    every j in 0..i {
      spans[j].first < spans[i].first
        or (spans[j].first == spans[i].first and spans[j].last < spans[i].last)
    }
  }
}

// The origins, horizons and spans are in ascending order, and none is repeated.
internal spec fn is_in_order(plan: Plan) -> Bool {
  is_in_time_order(plan.origins)
    and plan.origins.all_distinct(origin => origin)
    and is_ascending(plan.horizons)
    and are_in_span_order(plan.spans)
}

// The plans only differ in the order of their origins, horizons and spans, and in repeats.
internal spec fn asks_the_same(plan: Plan, other: Plan) -> Bool {
  (every origin: Origin { plan.origins.has(origin) == other.origins.has(origin) })
    and (every horizon: Horizon { plan.horizons.has(horizon) == other.horizons.has(horizon) })
    and (every span: Span { plan.spans.has(span) == other.spans.has(span) })
    and plan.season == other.season
    and plan.truth == other.truth
}

// They're just the horizons that the plan lists or a span covers, once each and in ascending order.
internal spec fn are_asked_by(horizons: [Horizon], plan: Plan) -> Bool {
  is_ascending(horizons) and every horizon: Horizon {
    horizons.has(horizon) == is_asked(horizon, plan.horizons, plan.spans)
  }
}

spec fn is_asked(horizon: Horizon, listed: [Horizon], spans: [Span]) -> Bool {
  listed.has(horizon) or any span in spans { span.first <= horizon <= span.last }
}
