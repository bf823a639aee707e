// The results of a trial, as data and as text.
import unicode
import ./forecast { Horizon }
import ./measure { Measure }
import ./plan { Plan }
import ./question { Question }
import ./scorable { Scorable }
import ./scoring { Comparison, Score, compare }
import ./scoring_spec { is_comparison_of }
import ./span { Span }
import ./targets { Target }
import ./totals { Total }

pub data Report {
  baselines: List<Text>,
  comparisons: List<Comparison>,                  // One for each listed horizon, nearest first.
  span_comparisons: List<Comparison<Span>> = [],  // In order of first horizon and then of last.
}

// The first `baselines` of the methods are the baselines.
internal fn report_on(
  targets: [Target],
  totals: [Total],
  plan: Plan,
  methods: [Text],
  baselines: Size,
) -> Report {
  claim is_report_on(result, targets, totals, plan, methods, baselines)

  Report {
    baselines: copy methods[..baselines],
    comparisons: compare_each(targets, plan, methods, baselines),
    span_comparisons: compare_each(totals, plan, methods, baselines),
  }
}

// Returns a comparison for each of the plan's horizons, or for each of its spans.
fn compare_each<Q: Question + Scorable>(
  questions: [Q],
  plan: Plan,
  methods: [Text],
  baselines: Size,
) -> List<Comparison<Q.Ahead>> {
  claim is_each_compared(result, questions, plan, methods, baselines)

  var groups = Map<Q.Ahead, List<read Q>>()
  for ahead in Q.listed_in(plan) { groups[ahead] = [] }
  for done, question in questions {
    invariant every ahead, group in groups { identical(group, those_at(ahead, questions[..done])) }

    groups[question.ahead()].push(question)
  }

  Q.listed_in(plan).map(ahead => compare(ahead, methods, baselines, groups[ahead]))
}

// Returns none if the trial had no such method or horizon.
pub fn Report.score(self, method: Str, horizon: Horizon) -> read Score? {
  from self

  claim is_score_in(result, @comparisons, method, horizon)

  find_score(@comparisons, method, horizon)
}

// Returns none if the trial had no such method or span.
pub fn Report.total_score(self, method: Str, span: Span) -> read Score? {
  from self

  claim is_score_in(result, @span_comparisons, method, span)

  find_score(@span_comparisons, method, span)
}

fn find_score<Ahead: Plain + Key>(
  comparisons: [Comparison<Ahead>],
  method: Str,
  ahead: Ahead,
) -> read Score? {
  from comparisons

  comparison = try comparisons.first_where(comparison => comparison.horizon == ahead)
  comparison.scores.first_where(score => score.method == method)
}

pub Report is Shown {
  fn text(self) -> Text {
    var tables = List<Text>()
    for comparison in @comparisons {
      title = "Horizon {comparison.horizon}"
      tables.push(heading(title, comparison) + score_table(comparison.scores, @baselines))
    }

    for comparison in @span_comparisons {
      title = "Total of horizons {comparison.horizon.first} to {comparison.horizon.last}"
      tables.push(heading(title, comparison) + score_table(comparison.scores, @baselines))
    }

    tables.join("\n")
  }
}

fn heading<Ahead>(title: Str, comparison: Comparison<Ahead>) -> Text {
  left_out = [
    (comparison.incomplete, "lacking a forecast"),
    (comparison.no_truth, "with no truth"),
    (comparison.already_known, "already known"),
  ].filter_map(((count, reason)) => if count > 0 { "{count.with_commas()} {reason}" } else { none })

  var text = "{title}: compared on {comparison.compared.with_commas()} of "
  text.add(comparison.targets.with_noun("target", "targets"))
  if not left_out.is_empty() { text.add(" ({left_out.join(", ")})") }
  if comparison.unscaled > 0 {
    text.add(", {comparison.unscaled.with_commas()} without a scale")
  }

  if comparison.scores.any(score => score.without_range < comparison.compared) {
    text.add(", ranges on {comparison.ranged.with_commas()}")
  }

  text + "\n"
}

fn score_table(scores: [Score], baselines: [Text]) -> Text {
  var titles: List<Text> = ["method", "missing", "invalid", "bias", "error", "scaled"]
  for baseline in baselines { titles.push("vs {baseline}") }
  titles += ["no range", "coverage", "width"]
  alignments = [unicode.Align.left] + List.filled(titles.size - 1, unicode.Align.right)
  unicode.format_table([titles] + scores.map(score_row), alignments)
}

fn score_row(score: Score) -> List<Text> {
  var row: List<Text> = [score.method, score.missing.with_commas(), score.invalid.with_commas()]
  row += [score.bias, score.absolute_error, score.scaled_error].map(rounded)
  row += score.against_baselines.map(rounded)
  row + [score.without_range.with_commas(), percent(score.coverage), rounded(score.range_width)]
}

// Two places would show a tiny number as zero, and a huge one as a wall of digits.
fn rounded(measure: Measure) -> Text {
  :value(number) = measure else return "{measure}"
  if number == 0.0 or 0.1 <= number.abs() < 1e12 { return number.to_fixed(2) }
  if 0.001 <= number.abs() < 0.1 { number.to_fixed(4) } else { with_exponent(number) }
}

// Rounds to three significant digits, as in 7.14e-4 or 1e+12. It works on the decimal digits, since
// scaling the float would round it twice, or overflow.
fn with_exponent(number: F64) -> Text {
  require number != 0.0

  (digits, last_power) = number.decimal_digits() else return "{number}"
  places = digits.abs().ilog10()
  hundredths = digits.mul_div(100, 10.pow(places), :half_up) else panic("it's at most 1,000")

  // Rounding may carry, as from 9.996 to 10.
  carry = if hundredths.abs() == 1000 { 1 } else { 0 }
  power = last_power + places + carry
  "{F64.from_decimal(hundredths, -2 - carry)}e{if power > 0 { "+" } else { "" }}{power}"
}

// 100.0% means that every range held, and 0.0% that none did.
fn percent(measure: Measure) -> Text {
  :value(share) = measure else return "{measure}"
  match (share * 100.0).to_fixed(1) {
    "100.0" if share < 1.0 => ">99.9%"
    "0.0" if share > 0.0 => "<0.1%"
    digits => "{digits}%"
  }
}

// The claims above are written in terms of these definitions.

// Each listed horizon has a comparison, which is of all the targets at that horizon and nothing
// else. So has each span, of its totals.
internal spec fn is_report_on(
  report: Report,
  targets: [Target],
  totals: [Total],
  plan: Plan,
  methods: [Text],
  baselines: Int,
) -> Bool {
  opaque

  0 <= baselines <= methods.size
    and report.baselines == methods[..baselines]
    and is_each_compared(report.comparisons, targets, plan, methods, baselines)
    and is_each_compared(report.span_comparisons, totals, plan, methods, baselines)
}

spec fn is_each_compared<Q: Question + Scorable>(
  comparisons: [Comparison<Q.Ahead>],
  questions: [Q],
  plan: Plan,
  methods: [Text],
  baselines: Int,
) -> Bool {
  listed = Q.listed_in(plan)
  comparisons.size == listed.size and every at, comparison in comparisons {
    comparison.horizon == listed[at]
      and is_comparison_of(comparison, methods, baselines, those_at(listed[at], questions))
  }
}

spec fn those_at<Q: Question>(ahead: Q.Ahead, questions: [Q]) -> [Q] {
  questions.filter(question => question.ahead() == ahead)
}

// It's the method's score at that horizon or span, and is only none if there's no such score.
spec fn is_score_in<Ahead: Plain + Key>(
  found: Score?,
  comparisons: [Comparison<Ahead>],
  method: Str,
  ahead: Ahead,
) -> Bool {
  if found is some(score) {
    score.method == method and any comparison in comparisons {
      comparison.horizon == ahead and any one in comparison.scores { identical(one, score) }
    }
  } else if comparisons.all_distinct(comparison => comparison.horizon) {
    every comparison in comparisons {
      comparison.horizon != ahead or every score in comparison.scores { score.method != method }
    }
  } else {
    true
  }
}
