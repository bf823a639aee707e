// What a trial asks of every method.
import ./baselines { Season }
import ./forecast { Horizon, Origin }

// Which revision of a period its forecasts are scored against.
pub type Truth = latest | first_release | as_of(Moment)

// The origins and horizons may be in any order, and a repeated one counts once. A season of 1 means
// that the series have none.
pub data Plan {
  origins: List<Origin>,
  horizons: List<Horizon>,
  season: Season = 1,
  truth: Truth = :latest,
}

// Returns the plan with its origins and horizons in ascending order, and each of them once.
internal fn Plan.in_order(self) -> Plan {
  claim is_in_order(result) and asks_the_same(result, self)

  var origins = Set.of(@origins).keys(), horizons = Set.of(@horizons).keys()
  origins.sort_by(origin => (origin.at, origin.period))
  horizons.sort()
  Plan { ..self, origins, horizons }
}

internal spec fn is_in_time_order(origins: [Origin]) -> Bool {
  every i in 0..origins.size {
    every j in 0..i { origins[j].at <= origins[i].at }
  }
}

// The origins and horizons are in ascending order, and none is repeated.
internal spec fn is_in_order(plan: Plan) -> Bool {
  is_in_time_order(plan.origins)
    and plan.origins.all_distinct(origin => origin)
    and every i in 0..plan.horizons.size {
      every j in 0..i { plan.horizons[j] < plan.horizons[i] }
    }
}

// The plans only differ in the order of their origins and horizons, and in repeats.
internal spec fn asks_the_same(plan: Plan, other: Plan) -> Bool {
  (every origin: Origin { plan.origins.has(origin) == other.origins.has(origin) })
    and (every horizon: Horizon { plan.horizons.has(horizon) == other.horizons.has(horizon) })
    and plan.season == other.season
    and plan.truth == other.truth
}
