// An index of the known periods by their slot, which is their place in the season, such as Sundays.
// It finds a slot's latest figure at once, however long the slot has gone without one.
import sorted { SortedMap }
import ./history { Figure }
import ./season { Season }

// Each key is a slot and a period. A season of 1 has only one slot, so nothing is kept for it.
internal type Slots { internal readonly season: Season, periods: SortedMap<(Int, Int), ()> }
  claim @periods.is_valid()

internal fn Slots.new(season: Season) -> Slots { Slots { season, periods: SortedMap.new() } }

internal fn Slots.learn_all(edit self, batch: [Figure]) {
  claim @season == old @season and @covers(batch)
  claim every period: Int {
    if (old self).has(period) { @has(period) }
  }

  if @season == 1 { return }
  for figure in batch {
    _ = @periods.put((figure.period.floor_mod(@season), figure.period), ())
  }
}

// Returns the latest period that's a whole number of cycles before `limit`, or is `limit` itself.
// The cycle has to divide the season, and this looks in one slot for each cycle of the season.
internal fn Slots.latest_in_cycle(self, limit: Int, cycle: Season) -> Int? {
  proved require @season > 1 and @season % cycle == 0

  claim if result is some(found) { found <= limit }
  claim every period: Int {
    if @has(period) and period.floor_mod(cycle) == limit.floor_mod(cycle) and period <= limit {
      result is some(found) and period <= found
    }
  }

  first_slot = limit.floor_mod(cycle)
  var latest: Int? = none
  for nth in 0..@season / cycle {
    invariant if latest is some(found) { found <= limit }
    invariant every period: Int {
      if @has(period) and period <= limit and is_in_slots(period, @season, cycle, first_slot, nth) {
        latest is some(found) and period <= found
      }
    }

    if @at_or_before(first_slot + nth * cycle, limit) is some(found) {
      latest = max(found, latest else found)
    }
  }

  prove every period: Int {
    if period.floor_mod(cycle) == first_slot {
      is_in_slots(period, @season, cycle, first_slot, @season / cycle)
    }
  } by {
    slot_is_in_cycle(period, @season, cycle)
  }

  latest
}

// Returns the slot's latest period that isn't after `limit`.
fn Slots.at_or_before(self, slot: Int, limit: Int) -> Int? {
  proved require @season > 1

  claim if result is some(found) { found <= limit }
  claim every period: Int {
    if @has(period) and period.floor_mod(@season) == slot and period <= limit {
      result is some(found) and period <= found
    }
  }

  (found_slot, period) = try @periods.iter().at_most((slot, limit)).descending().first()?.key
  if found_slot == slot { period } else { none }
}

// The claims above are written in terms of these definitions.

internal spec fn Slots.has(self, period: Int) -> Bool {
  @season == 1 or any entry in @periods.entries() {
    entry.key.0 == period.floor_mod(@season) and entry.key.1 == period
  }
}

internal spec fn Slots.covers(self, figures: [Figure]) -> Bool {
  every figure in figures { @has(figure.period) }
}

// Whether the period is in one of the first `count` slots that are a cycle apart.
spec fn is_in_slots(
  period: Int,
  season: Season,
  cycle: Season,
  first_slot: Int,
  count: Int,
) -> Bool {
  slot = period.floor_mod(season)
  slot % cycle == first_slot and slot / cycle < count
}

proof fn slot_is_in_cycle(period: Int, season: Season, cycle: Season) {
  require season % cycle == 0

  claim is_in_slots(period, season, cycle, period.floor_mod(cycle), season / cycle)
}
