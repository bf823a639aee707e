import ./bench { Bench }
import ./forecast { Forecast, Range }
import ./measure { mean }
import ./plan { Plan }
import ./samples { after, after_each, daily, figure }
import ./series { Series }

// Forecasts one day ahead, from just after the figure of each period from `first` to `last`.
fn day_ahead(take series: List<Series>, first: Int, last: Int) -> Bench {
  Bench(series, Plan { origins: after_each(first, last), horizons: [1] })
}

fn first_line(report: Report) -> Text { "{report}".lines()[0] }

// "guess" says 15, give or take 2, but has nothing to say on day 3 about the day after.
fn trial() -> Bench {
  plan = Plan { origins: [after(2), after(3)], horizons: [1, 2], season: 2 }
  var bench = Bench(
    [Series("rising", daily([10.0, 12.0, 14.0, 16.0, 18.0])), Series("flat", daily([5.0; 6]))],
    plan,
  )
  bench.run(
    "guess",
    request => request.horizons
      .filter(horizon => request.origin.period != 2 or horizon != 2)
      .map(horizon => Forecast { horizon, value: 15.0, range: Range { low: 13.0, high: 17.0 } }),
  )
  bench
}

// At horizon 1 the truths are 16 and 18, and the scale is 4. The last values are 14 and 16, and the
// last seasons 12 and 14.
test "a report on one series" {
  expect "{try trial().report_for("rising")}" == """
    Horizon 1: compared on 2 of 2 targets, ranges on 2
    method       missing  invalid   bias  error  scaled  vs last value  vs last season  no range   coverage      width
    last value         0        0  -2.00   2.00    0.50           1.00            0.50         2  undefined  undefined
    last season        0        0  -4.00   4.00    1.00           2.00            1.00         2  undefined  undefined
    guess              0        0  -2.00   2.00    0.50           1.00            0.50         0      50.0%       4.00

    Horizon 2: compared on 0 of 2 targets (1 lacking a forecast, 1 with no truth)
    method       missing  invalid       bias      error     scaled  vs last value  vs last season  no range   coverage      width
    last value         0        0  undefined  undefined  undefined      undefined       undefined         0  undefined  undefined
    last season        0        0  undefined  undefined  undefined      undefined       undefined         0  undefined  undefined
    guess              1        0  undefined  undefined  undefined      undefined       undefined         0  undefined  undefined

    """
}

test "a flat series has no scaled error, and doesn't take away the pooled one" {
  bench = trial()
  flat = try bench.report_for("flat")
  expect flat.score("guess", 1)?.scaled_error == :undefined
  expect flat.score("guess", 1)?.against_baselines == [:undefined, :undefined]

  pooled = bench.report()
  expect "{pooled}".starts_with("Horizon 1: compared on 4 of 4 targets, 2 without a scale")
  expect pooled.comparisons[0] is Comparison { compared: 4, unscaled: 2, .. }
  expect pooled.score("guess", 1)?.scaled_error == :value(0.5)
  expect pooled.score("guess", 1)?.bias == :value(4.0)
}

test "targets with a zero scale count in every measure but the scaled error" {
  var bench = day_ahead(
    [Series("rising", daily([10.0, 12.0, 14.0, 16.0, 18.0])), Series("flat", daily([5.0; 5]))],
    2,
    3,
  )
  bench.run("guess", _ => [Forecast { horizon: 1, value: 13.0 }])

  report = bench.report()
  expect first_line(report) == "Horizon 1: compared on 4 of 4 targets, 2 without a scale"
  expect report.score("guess", 1)?.bias == :value(2.0)
  expect report.score("guess", 1)?.absolute_error == :value(6.0)
  expect report.score("guess", 1)?.scaled_error == :value(2.0)
  expect report.score("last value", 1)?.absolute_error == :value(1.0)
  expect report.score("last value", 1)?.scaled_error == :value(1.0)
  expect (try bench.report_for("flat")).comparisons[0].scores.map(score => score.scaled_error)
    == [:undefined, :undefined]
}

test "a new series has a scaled error, though its first target has no scale" {
  bench = day_ahead([Series("new", daily([10.0, 14.0, 12.0, 18.0]))], 0, 2)
  expect bench.targets.map(target => target.scale) == [:undefined, :value(4.0), :value(3.0)]

  report = bench.report()
  expect first_line(report) == "Horizon 1: compared on 3 of 3 targets, 1 without a scale"
  expect report.score("last value", 1)?.absolute_error == :value(4.0)
  expect report.score("last value", 1)?.scaled_error == :value(1.25)
}

test "the scale covers the whole of a long history" {
  late_starter =
    Series("late starter", daily(List.filled_by(2002, period => F64(max(period - 1000, 0)))))
  bench = day_ahead([late_starter], 2000, 2000)
  expect bench.targets[0].scale == :value(0.5)
  expect bench.report().score("last value", 1)?.scaled_error == :value(2.0)
}

test "the scale takes in a revision of an old period" {
  figures = daily(List.filled(101, 5.0) + [8.0]) + [figure(10, 101, 55.0)]
  bench = day_ahead([Series("revised", figures)], 99, 100)
  expect bench.targets.map(target => target.scale) == [:value(0.0), :value(1.0)]

  report = bench.report()
  expect report.comparisons[0].unscaled == 1
  expect report.score("last value", 1)?.absolute_error == :value(1.5)
  expect report.score("last value", 1)?.scaled_error == :value(3.0)
}

test "an unknown series, method or horizon finds nothing" {
  expect trial().report_for("falling") is none
  expect trial().report().score("oracle", 1) is none
  expect trial().report().score("guess", 3) is none
}

test "a trial with no starting points has nothing but undefined measures" {
  report = Bench([Series("flat", daily([5.0]))], Plan { origins: [], horizons: [1] }).report()
  expect report.comparisons[0].targets == 0
  expect report.score("last value", 1)?.bias == :undefined
}

test "a small error isn't shown as zero" {
  expect [0.0, 1.0, -0.012345, 2e-9, 1e300].map(number => rounded(:value(number)))
    == ["0.00", "1.00", "-0.0123", "2e-9", "1e+300"]
}

test rounded {
  :value(1.0 / 1400.0)            => "7.14e-4"
  :value(-4.4408920985006264e-17) => "-4.44e-17"
  :value(0.0009996)               => "1e-3"
  :value(0.001)                   => "0.0010"
  :value(0.00012)                 => "1.2e-4"
  :value(5e-324)                  => "5e-324"
  :value(999_999_999_999.0)       => "999999999999.00"
  :value(1e12)                    => "1e+12"
  :value(1_234_567_890_123.0)     => "1.23e+12"
  :value(-1_125_000_000_000.0)    => "-1.13e+12"
  :value(-9_995_000_000_000.0)    => "-1e+13"
  :value(F64.max_value())         => "1.8e+308"
}

// A number is drawn as its first three digits, twelve more, and the first one's power of ten. An
// F64 keeps 15 digits at all of these powers.
type Leading = Int where 100 <= it <= 999
type Trailing = Int where 0 <= it < 1_000_000_000_000
type Power = Int where -307 <= it <= -4 or 12 <= it <= 307

test "any tiny or huge measure prints as its nearest three digits" (
  leading: Leading,
  drawn: Trailing,
  power: Power,
) {
  half = 500_000_000_000
  trailing: Int = each(drawn, 0, half - 1, half)
  sign = each(1, -1)
  text = rounded(:value(F64.from_decimal(sign * (leading * 2 * half + trailing), power - 14)))

  nearest = if trailing < half { leading } else { leading + 1 }
  expect text.to_float() == F64.from_decimal(sign * nearest, power - 2)

  (digits, exponent) = text.trim_prefix("-").cut('e')
  expect digits.to_float() is some(number) and 1.0 <= number < 10.0
  expect digits.size <= 4 and not digits.ends_with("0") and not digits.ends_with(".")
  expect exponent is some(signed) and signed[0] is '+' | '-' and signed[1] != '0'
}

// Of 5,000 ranges, "close" misses only with its last, and "stuck" holds only with its last.
fn long_trial() -> Report {
  var bench =
    day_ahead([Series("counting", daily(List.filled_by(5002, period => F64(period))))], 1, 5000)
  bench.run("close", request => {
    value = if request.origin.period == 5000 { 0.0 } else { F64(request.period(1)) }
    [Forecast { horizon: 1, value, range: Range { low: value - 1.0, high: value + 1.0 } }]
  })

  bench.run("stuck", _ => {
    [Forecast { horizon: 1, value: 5001.0, range: Range { low: 5001.0, high: 5001.0 } }]
  })

  bench.report()
}

// Returns what the first table has under a title, for each method. Two spaces separate columns.
fn column(report: Report, title: Str) -> List<Text> {
  rows = "{report}".lines()[1..].map(line => {
    line.split_text("  ").map(cell => Text(cell.trim())).filter(cell => not cell.is_empty())
  })

  at = rows[0].find(title) else panic("no column is titled {title}")
  rows[1..=report.comparisons[0].scores.size].map(row => row[at])
}

test "one range in 5,000 isn't rounded away" {
  report = long_trial()
  expect report.score("close", 1)?.coverage == :value(0.9998)
  expect column(report, "coverage") == ["undefined", ">99.9%", "<0.1%"]
}

test "a long trial's counts have commas" {
  report = long_trial()
  expect first_line(report) == "Horizon 1: compared on 5,000 of 5,000 targets, ranges on 5,000"
  expect column(report, "no range") == ["5,000", "0", "0"]
}

type RangeCount = Int where 1 <= it <= 1_000_000_000

// 2,000 ranges are the fewest of which one can be rounded away.
test "printed coverage never hides a hit or a miss" (drawn: RangeCount, number: Size) {
  ranges: Int = each(drawn, 1999, 2000, 2001)
  some_of_them = each(0, 1, ranges / 2000, ranges / 2000 + 1, number % ranges)
  held = each(some_of_them, ranges - some_of_them)
  missed = ranges - held
  text = percent(mean(F64(held), ranges))

  expect (text == "100.0%") == (missed == 0)
  expect (text == "0.0%") == (held == 0)
  if 0 < missed * 2000 <= ranges {
    expect text == ">99.9%"
  } else if 0 < held * 2000 < ranges {
    expect text == "<0.1%"
  } else {
    // It's the nearest tenth of a percent. Floats may take a tie either way.
    tenths = try text.trim_suffix("%").replace(".", "").to_int()
    expect (tenths * ranges - 1000 * held).abs() * 2 <= ranges
  }
}

// The proofs stop at the report's fields, so every number here is different.
test "each field is printed under its own title" {
  score = Score {
    method: "guess",
    missing: 1,
    invalid: 2,
    without_range: 3,
    bias: :value(-4.0),
    absolute_error: :value(5.0),
    scaled_error: :overflowed,
    against_baselines: [:value(6.0), :undefined],
    coverage: :value(0.875),
    range_width: :value(7.0),
  }

  comparison = Comparison<Horizon> {
    horizon: 9,
    targets: 100,
    already_known: 10,
    no_truth: 20,
    incomplete: 30,
    compared: 40,
    unscaled: 11,
    ranged: 16,
    scores: [score],
  }

  expect "{Report { baselines: ["a", "b"], comparisons: [comparison] }}" == """
    Horizon 9: compared on 40 of 100 targets (30 lacking a forecast, 20 with no truth, 10 already known), 11 without a scale, ranges on 16
    method  missing  invalid   bias  error      scaled  vs a       vs b  no range  coverage  width
    guess         1        2  -4.00   5.00  overflowed  6.00  undefined         3     87.5%   7.00

    """
}

test "every count has its commas, and the horizon has none" {
  plain = trial().report().comparisons[0]
  comparison = Comparison<Horizon> {
    horizon: 8760,
    targets: 1_010_000,
    already_known: 1000,
    no_truth: 2000,
    incomplete: 7000,
    compared: 1_000_000,
    unscaled: 5000,
    ranged: 994_000,
    scores: [Score { ..plain.scores[0], missing: 3000, invalid: 4000, without_range: 6000 }],
  }

  report = Report { baselines: ["a", "b"], comparisons: [comparison] }
  expect first_line(report)
    == "Horizon 8760: compared on 1,000,000 of 1,010,000 targets"
      + " (7,000 lacking a forecast, 2,000 with no truth, 1,000 already known)"
      + ", 5,000 without a scale, ranges on 994,000"
  expect ["missing", "invalid", "no range"].flat_map(title => column(report, title))
    == ["3,000", "4,000", "6,000"]
}

test "the heading says so when the methods' ranges share no target" {
  var bench = day_ahead([Series("sales", daily([10.0, 14.0, 12.0, 18.0]))], 1, 2)
  for (name, period) in [("a", 1), ("b", 2)] {
    bench.run(name, request => {
      range = if request.origin.period == period { Range { low: 10.0, high: 20.0 } } else { none }
      [Forecast { horizon: 1, value: 15.0, range }]
    })
  }

  report = bench.report()
  expect first_line(report) == "Horizon 1: compared on 2 of 2 targets, ranges on 0"
  expect report.score("a", 1)?.coverage == :undefined
  expect report.score("b", 1)?.coverage == :undefined
}

type Offer = nothing | point | with_range

// One series with one target, and what each of two methods offers for it.
data Product { is_flat: Bool, offers: [Offer; 2] }

test "the heading counts targets without a scale, and those that ranges were scored on" (
  products: List<Product>,
) {
  series = List.filled_by(products.size, at => {
    Series("{at}", daily([if products[at].is_flat { 5.0 } else { 4.0 }, 5.0, 6.0]))
  })

  var bench = day_ahead(series, 1, 1)
  for method in 0..2 {
    bench.run("{method}", request => {
      at = request.series.to_int() else panic("a series is named by its number")
      match products[at].offers[method] {
        :nothing => []
        :point => [Forecast { horizon: 1, value: 5.0 }]
        :with_range => [Forecast { horizon: 1, value: 5.0, range: Range { low: 4.0, high: 6.0 } }]
      }
    })
  }

  compared = products.filter(product => not product.offers.has(:nothing))
  flat = compared.count(product => product.is_flat)
  givers = [0, 1].filter(method => compared.any(product => product.offers[method] is :with_range))
  ranged = compared.count(product => givers.all(method => product.offers[method] is :with_range))

  var expected = List<Text>()
  if flat > 0 { expected.push("{flat.with_commas()} without a scale") }
  if not givers.is_empty() { expected.push("ranges on {ranged.with_commas()}") }
  expect first_line(bench.report()).split_text(", ").list()[1..].map(part => Text(part)) == expected
}
