#!/bin/sh
# A caller's function that changes its answers would make the pairs depend on when it's asked. So a
# program that passes one has to be refused.
set -eu
mkdir -p tmp
program=tmp/changing_answers.stet
trap 'rm -f "$program"' EXIT

# The rows name a store only where it changes, as a spreadsheet does, and the key remembers it.
cat > "$program" <<'END'
import lookback { Cutoff, Policy }

fn main() {
  rows: List<(Text, Int)> = [("north", 3), ("", 2), ("", 1), ("south", 3), ("", 2), ("", 1)]
  var store: Text = ""
  pairs = lookback.compare_to_date(
    rows,
    row => {
      if row.0 != "" { store = row.0 }
      (store, row.1)
    },
    month => [month - 1],
    Policy { no_period: :report, several_periods: :report, several_items: :together },
    Cutoff { period: 2, elapsed: 5, portion: :same_time },
    _ => 1,
    _ => 30,
  )

  for pair in pairs { Console.print("{pair.series} has {pair.items.size} in {pair.period}") }
}
END
if stet check "$program"; then
  stet run "$program"
  echo "A key that remembers earlier rows was accepted."
  exit 1
fi
