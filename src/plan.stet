// What a trial asks of every method.
import ./baselines { Season }
import ./forecast { Horizon, Origin }

// Which revision of a period its forecasts are scored against.
pub type Truth = latest | first_release | as_of(Moment)

// The origins and horizons may be in any order, and a repeated one counts once. A season of 1 means
// that the series have none.
pub data Plan {
  origins: List<Origin>,
  horizons: List<Horizon>,
  season: Season = 1,
  truth: Truth = :latest,
}

// Returns the plan with its origins and horizons in ascending order, and each of them once.
internal fn Plan.in_order(self) -> Plan {
  claim is_in_time_order(result.origins)

  var origins = Set.of(@origins).keys(), horizons = Set.of(@horizons).keys()
  origins.sort_by(origin => (origin.at, origin.period))
  horizons.sort()
  Plan { ..self, origins, horizons }
}

internal spec fn is_in_time_order(origins: [Origin]) -> Bool {
  every i in 0..origins.size {
    every j in 0..i { origins[j].at <= origins[i].at }
  }
}
