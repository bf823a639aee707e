// The denominator of the scaled error: the mean absolute change between known periods that are one
// season apart. It's kept up to date as figures are published.
import math
import ./history { Figure, has_period }
import ./measure { Measure, mean }
import ./season { Season }

// The total is exact, so a revision takes back just what its old value added. With rounding, a
// series that was revised to be flat would get a tiny scale, and not a zero one.
internal type Scale {
  internal readonly season: Season,
  internal readonly values: Map<Int, F64> = Map(),
  total: math.ExactSum = math.ExactSum.new(),
  pairs: Int = 0,
}
  claim @pairs >= 0 and (@pairs > 0) == has_pair(@values, @season)

internal fn Scale.new(season: Season) -> Scale { Scale { season } }

// Takes in figures, in the order that they were published.
internal fn Scale.learn_all(edit self, batch: [Figure]) {
  claim @season == old @season
  claim every period: Int {
    @values.has(period) == ((old @values).has(period) or has_period(batch, period))
  }

  for figure in batch { @learn(figure) }
}

// Takes in a figure, in place of any that its period had.
fn Scale.learn(edit self, figure: Figure) {
  claim @season == old @season
  claim every period: Int {
    @values.has(period) == (period == figure.period or (old @values).has(period))
  }

  // No revision is too old to be taken in, and no history is too long for a new pair to count.
  claim identical(@values.get(figure.period), some(figure.value))
  claim @pairs == old @pairs + pairs_made_by(figure.period, old @values, @season)

  replaced = @values.get(figure.period)
  for period in [figure.period.checked_sub(@season), figure.period.checked_add(@season)] {
    neighbor = @values.get(period else continue) else continue
    if replaced is some(before) {
      @total.add(min(before, neighbor))
      @total.add(-max(before, neighbor))
    } else {
      @pairs += 1
    }

    @total.add(max(figure.value, neighbor))
    @total.add(-min(figure.value, neighbor))
  }

  @values[figure.period] = figure.value
}

internal fn Scale.measure(self) -> Measure {
  // There's no threshold below which a scale is taken for zero.
  claim identical(result, mean(@total.value(), @pairs))
  claim (result is :undefined) == not has_pair(@values, @season)

  mean(@total.value(), @pairs)
}

// The claims above are written in terms of these definitions.

internal spec fn has_pair(values: Map<Int, F64>, season: Int) -> Bool {
  any later, _ in values {
    any earlier, _ in values { later - earlier == season }
  }
}

// A new period makes a pair with each known one that's a season away.
spec fn pairs_made_by(period: Int, values: Map<Int, F64>, season: Int) -> Int {
  if values.has(period) { return 0 }
  values.keys().count(known => (known - period).abs() == season)
}
