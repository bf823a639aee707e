// The result of a division, which may not be a number.

// `undefined` means that a denominator was zero, and `overflowed` that a step was too large for an
// F64.
pub type Measure = value(F64) | undefined | overflowed

pub Measure is Shown {
  fn text(self) -> Text {
    match self {
      :value(number) => "{number}"
      :undefined => "undefined"
      :overflowed => "overflowed"
    }
  }
}

// Every division is made here.
internal fn quotient(numerator: F64, denominator: F64) -> Measure {
  claim (result is :undefined) == (denominator == 0.0)
  claim (result is :value(_))
    == (denominator != 0.0 and denominator.is_finite() and (numerator / denominator).is_finite())
  claim if result is :value(number) {
    number.is_finite() and identical(number, numerator / denominator)
  }

  if denominator == 0.0 { return :undefined }
  number = numerator / denominator

  // An infinite denominator would make any error look like 0.
  if number.is_finite() and denominator.is_finite() { :value(number) } else { :overflowed }
}

internal fn mean(total: F64, count: Int) -> Measure {
  claim (result is :undefined) == (count == 0)
  claim identical(result, quotient(total, F64(count)))

  quotient(total, F64(count))
}

internal fn ratio(numerator: Measure, denominator: Measure) -> Measure {
  claim (result is :undefined) == (numerator is :undefined or denominator.is_zero_or_undefined())
  claim if numerator is :value(above) and denominator is :value(below) {
    identical(result, quotient(above, below))
  } else {
    result is not :value(_)
  }

  if numerator is :undefined or denominator.is_zero_or_undefined() { return :undefined }
  :value(above) = numerator else return :overflowed
  :value(below) = denominator else return :overflowed
  quotient(above, below)
}

internal fn Measure.times(self, count: Size) -> Measure {
  claim if self is :value(number) {
    if (number * F64(count)).is_finite() {
      result is :value(product) and identical(product, number * F64(count))
    } else {
      result is :overflowed
    }
  } else {
    identical(result, self)
  }

  :value(number) = self else return self
  product = number * F64(count)
  if product.is_finite() { :value(product) } else { :overflowed }
}

internal fn Measure.is_zero_or_undefined(self) -> Bool {
  claim result == (self is :undefined or (self is :value(number) and number == 0.0))

  match self {
    :value(number) => number == 0.0
    :undefined => true
    :overflowed => false
  }
}
