// The simple methods that a forecaster has to beat. They're ordinary forecasters, so they know no
// more than any other.
import ./forecast { Forecast, Request }
import ./history { Figure, History }
import ./season { Season }
import ./slots { Slots }

// Repeats the latest known value from before each target.
pub fn last_value(request: Request) -> List<Forecast> {
  claim are_repeats(result, request, 1)

  last_season(request, 1)
}

// Repeats the latest known value that's a whole number of seasons before each target.
pub fn last_season(request: Request, season: Season) -> List<Forecast> {
  claim are_repeats(result, request, season)

  request.horizons.filter_map(horizon => {
    value =
      try value_seasons_before(request.history, request.slots, request.period(horizon), season)
    Forecast { horizon, value }
  })
}

// Jumps over gaps, so that a long one costs no more than a short one. To jump a gap in just the
// target's slot it needs the index, which is by the plan's season. That shows the gaps in any cycle
// that divides both seasons, such as the nights in a day and a week. A subtraction only overflows
// where there are no earlier periods to look at.
fn value_seasons_before(history: History, slots: Slots, target: Int, season: Season) -> F64? {
  proved require slots.covers(history.figures)

  claim terminates
  claim if result is some(value) {
    is_repeat(value, history.figures, target, season)
  } else {
    not can_repeat(history.figures, target, season)
  }

  slot = target.floor_mod(season)
  cycle = season.gcd(slots.season)
  var wanted = try target.checked_sub(season), misses = 0, searches = 0
  loop {
    decreases wanted - Int.min_value()
    invariant wanted < target
    invariant every figure in history.figures {
      if is_seasons_before(figure, target, season) { figure.period <= wanted }
    }

    found = try history.at_or_before(wanted)
    offset = (found.period.floor_mod(season) - slot).floor_mod(season)
    if offset == 0 { return found.value }

    // The jump passes over no figure that could be repeated.
    prove every figure in history.figures {
      if is_seasons_before(figure, target, season) { figure.period <= found.period - offset }
    }

    wanted = try found.period.checked_sub(offset)

    // A search of the index looks in several slots, and may not help. So it waits until as many
    // steps have missed, and longer each time.
    misses += 1
    if cycle > 1 and misses / (searches + 1) >= slots.season / cycle {
      wanted = try slots.latest_in_cycle(wanted, cycle)
      searches += 1
      misses = 0
    }
  }
}

// The claims above are written in terms of these definitions.

// A horizon gets one forecast, which repeats the right figure. It only goes without if there's no
// such figure. A second one would make the baseline invalid, and take the target from every method.
pub spec fn are_repeats(forecasts: [Forecast], request: Request, season: Season) -> Bool {
  known = request.history.figures
  forecasts.all_distinct(forecast => forecast.horizon)
    and (every forecast in forecasts {
      forecast.range is none
        and is_repeat(forecast.value, known, request.origin.period + forecast.horizon, season)
    })
    and every horizon in request.horizons {
      if can_repeat(known, request.origin.period + horizon, season) {
        any forecast in forecasts { forecast.horizon == horizon }
      }
    }
}

spec fn is_repeat(value: F64, known: [Figure], target: Int, season: Season) -> Bool {
  any figure in known {
    identical(figure.value, value)
      and is_seasons_before(figure, target, season)
      and every other in known {
        if is_seasons_before(other, target, season) { other.period <= figure.period }
      }
  }
}

spec fn can_repeat(known: [Figure], target: Int, season: Season) -> Bool {
  any figure in known { is_seasons_before(figure, target, season) }
}

spec fn is_seasons_before(figure: Figure, target: Int, season: Season) -> Bool {
  figure.period < target and (target - figure.period) % season == 0
}
