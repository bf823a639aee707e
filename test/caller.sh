#!/bin/sh
# Uses the package from a separate project that adds it. Less compiles there than in the package's
# own folder, where all the other tests are.
set -eu

package=$PWD
work=$(mktemp -d)
trap 'rm -rf "$work"' EXIT
cd "$work"
stet new caller tool empty >/dev/null
cd caller
stet add "$package" scope/backtest >/dev/null

# Runs a program in that project, and compares what it prints with a file.
expect_output() {
  cp "$1" src/main.stet
  stet run src/main.stet >"$work/printed"
  diff "$2" "$work/printed"
}

cat >"$work/plans.stet" <<'END'
import scope/backtest { Origin, Plan, Span }

fn main() {
  Console.print("{Plan { origins: [], horizons: [1], spans: [Span(1, 3)] }}")

  at = Moment.epoch()
  origins = [Origin { at, period: -1 }]
  Console.print("{Plan { origins: copy origins, horizons: [7, 1], season: 7, truth: :as_of(at) }}")
}
END
cat >"$work/plans.txt" <<'END'
Plan { origins: [], horizons: [1], spans: [Span { first: 1, last: 3 }], season: 1, truth: latest }
Plan { origins: [Origin { at: 1970-01-01T00:00:00.000Z, period: -1 }], horizons: [7, 1], spans: [], season: 7, truth: as_of(1970-01-01T00:00:00.000Z) }
END
expect_output "$work/plans.stet" "$work/plans.txt"

# A caller can print a plan, a report and every refusal, and can compare what they make.
cat >"$work/traits.stet" <<'END'
import scope/backtest {
  BenchError, Figure, History, Measure, Origin, Plan, Report, Series, SeriesError, Span, SpanError,
  StretchError, Truth,
}

fn prints<T: Shown>(_values: List<T>) {}

fn compares<T: Equal>(_values: List<T>) {}

fn main() {
  prints(List<(Plan, Origin, Span, Truth, Figure, Report, Measure)>())
  prints(List<(SeriesError, StretchError, SpanError, BenchError)>())
  compares(List<(Plan, Series, History, Report)>())
}
END
expect_output "$work/traits.stet" /dev/null

# Each of README.md's examples prints the text that follows it.
awk -v work="$work" '
  /^```stet$/ { file = work "/example" ++count ".stet"; next }
  /^```text$/ { file = work "/example" count ".txt"; next }
  /^```$/ { if (file ~ /txt$/) print "" > file; file = "" }
  file != "" { print > file }
' "$package/README.md"
for example in "$work"/example*.stet; do
  expect_output "$example" "${example%.stet}.txt"
done
