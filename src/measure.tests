expect quotient(3.0, 2.0) == :value(1.5)
expect quotient(0.0, 2.0) == :value(0.0)
expect ratio(:value(1.0), :value(4.0)) == :value(0.25)

test quotient {
  3.0, 0.0            => :undefined
  0.0, -0.0           => :undefined
  1e300, 1e-300       => :overflowed
  F64.infinity(), 2.0 => :overflowed
  2.0, F64.infinity() => :overflowed
}

test ratio {
  :value(0.0), :value(0.0) => :undefined
  :overflowed, :value(0.0) => :undefined
  :undefined, :value(1.0)  => :undefined
  :value(1.0), :undefined  => :undefined
  :value(1.0), :overflowed => :overflowed
  :overflowed, :value(1.0) => :overflowed
}

expect mean(0.0, 0) == :undefined
expect "{mean(3.0, 2)} {mean(3.0, 0)} {quotient(1e300, 1e-300)}" == "1.5 undefined overflowed"
