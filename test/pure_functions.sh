#!/bin/sh
# Checks which of a caller's functions have to be pure: all but the step.
#
# A key, a time or a length that changes would make the pairs depend on the order of the input, and
# on how often it's asked for. So a program that passes such a function has to be refused.
set -eu
mkdir -p tmp
program=tmp/pure_functions.stet
trap 'rm -f "$program"' EXIT
status=0
module=lookback

# Checks a program that makes a call, and expects it to pass or to get the named error.
expect() {
  cat > "$program" <<END
import lookback { Cutoff, Policy }
import tzdata
import lookback/newest

fn main() {
  rows: List<(Text, Int)> = [("north", 3), ("", 2), ("", 1), ("south", 3), ("", 2), ("", 1)]
  policy = Policy { no_period: :report, several_periods: :report, several_items: :together }
  cutoff = Cutoff { period: 2, elapsed: 5, portion: :same_share }
  paris = tzdata.load("Europe/Paris") else return
  var store: Text = "", calls = 0
  _ = $module.$2
}
END
  if output=$(stet check "$program" 2>&1); then
    verdict=passes
  else
    verdict=$(echo "$output" | sed -n 's/.*: error: \([a-z-]*\):.*/\1/p' | sort -u)
  fi

  if [ "$verdict" != "$1" ]; then
    echo "Expected $1, but got $verdict: $2"
    status=1
  fi
}

to_date() { expect "$1" "compare_to_date(rows, $2, $step, policy, cutoff, $3, $4)"; }

key='row => row'
step='month => [month - 1]'

expect_of_key() {
  expect "$1" "compare(rows, $2, $step, policy)"
  to_date "$1" "$2" '_ => 1' '_ => 30'
}

# Tries a statement in key_of, in elapsed_at and in length_of.
expect_of_each() {
  expect_of_key "$1" "row => { $2; row }"
  to_date "$1" "$key" "_ => { $2; 1 }" '_ => 30'
  to_date "$1" "$key" '_ => 1' "_ => { $2; 30 }"
}

# The rows name a store only where it changes, as a spreadsheet does, and the key remembers it.
expect_of_key capture-edited 'row => { if row.0 != "" { store = row.0 }; (store, row.1) }'

expect_of_each capture-edited 'calls += 1'
expect_of_each effect-not-allowed '_ = Clock.now()'
expect_of_each passes '_ = paris.to_local(Moment.from_ms(0))'

# A span's functions have to be pure too. Each in turn reads the clock.
clock='_ = Clock.now()'
word='(_, _) => false'
span() { expect "$1" "compare_span(rows, $2, $step, policy, [2], $3, $4)"; }
span_to_date() {
  expect "$1" "compare_span_to_date(rows, $2, $step, policy, cutoff, ${5:-_ => 1}, ${6:-_ => 30}, [2], $3, $4)"
}

for call in span span_to_date; do
  $call effect-not-allowed "row => { $clock; row }" '_ => 1' "$word"
  $call effect-not-allowed "$key" "_ => { $clock; 1 }" "$word"
  $call effect-not-allowed "$key" '_ => 1' "(_, _) => { $clock; false }"
done
span_to_date effect-not-allowed "$key" '_ => 1' "$word" "_ => { $clock; 1 }"
span_to_date effect-not-allowed "$key" '_ => 1' "$word" '_ => 1' "_ => { $clock; 30 }"

# A step is asked at most once about a period, in an order that the input's doesn't change, so it may
# keep a cache or use a port.
step='month => { calls += 1; _ = Clock.now(); [month - 1] }'
expect_of_key passes "$key"
for call in span span_to_date; do $call passes "$key" '_ => 1' "$word"; done

# With the newest alone, the reference and the revision have to be pure, but the step still needn't.
module=newest
whole="rows, $key, $step, policy"
cut="$whole, cutoff, _ => 1, _ => 30"
totals="[2], _ => 1, $word"
for call in "compare($whole" "compare_to_date($cut" "compare_span($whole, $totals" \
    "compare_span_to_date($cut, $totals"; do
  expect passes "$call, _ => 0, _ => 1)"
  expect effect-not-allowed "$call, _ => { $clock; 0 }, _ => 1)"
  expect effect-not-allowed "$call, _ => 0, _ => { $clock; 1 })"
done

exit $status
