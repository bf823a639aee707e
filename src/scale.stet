// The denominator of the scaled error: the mean absolute change between known periods that are one
// season apart. It's kept up to date as figures are published.
import math
import ./baselines { Season }
import ./history { Figure }
import ./measure { Measure, mean }

// The total is exact, so a revision takes back just what its old value added. With rounding, a
// series that was revised to be flat would get a tiny scale, and not a zero one.
internal type Scale {
  season: Season,
  values: Map<Int, F64> = Map(),
  total: math.ExactSum = math.ExactSum.new(),
  pairs: Int = 0,
}

internal fn Scale.new(season: Season) -> Scale { Scale { season } }

// Takes in a figure, in place of any that its period had.
internal fn Scale.learn(edit self, figure: Figure) {
  replaced = @values.get(figure.period)
  for period in [figure.period.checked_sub(@season), figure.period.checked_add(@season)] {
    neighbor = @values.get(period else continue) else continue
    if replaced is some(before) {
      @total.add(min(before, neighbor))
      @total.add(-max(before, neighbor))
    } else {
      @pairs += 1
    }

    @total.add(max(figure.value, neighbor))
    @total.add(-min(figure.value, neighbor))
  }

  @values[figure.period] = figure.value
}

internal fn Scale.measure(self) -> Measure {
  // However small the total is, it isn't taken for zero.
  claim identical(result, mean(@total.value(), @pairs))

  mean(@total.value(), @pairs)
}
