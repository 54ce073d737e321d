#!/bin/sh
# Pairs 1,000 days for each of 1,000 stores. The step may be slow, so it has to be asked once for
# each day, and not once for each pair.
#
# The package's proofs take a step to be a function of its period, which one that counts isn't. So
# this program is only written out to be run, and isn't among those that `stet prove` covers.
set -eu
mkdir -p tmp
program=tmp/large_steps
trap 'rm -f "$program" "$program.stet"' EXIT

cat > "$program.stet" <<'END'
import lookback { Cutoff, Pair, Policy }
import random
import lookback/newest

data Sale { store: Int, day: Int }

const policy = Policy { no_period: :refuse, several_periods: :refuse, several_items: :refuse }
const day_500 = Cutoff { period: 500, elapsed: 1, portion: :same_time }

fn key_of(sale: Sale) -> (Int, Int) { (sale.store, sale.day) }

fn pairs_of(
  sales: [Sale],
  is_newest: Bool,
  is_cut: Bool,
  step_back: fn(Int) -> List<Int>,
) -> List<Pair<Sale, Int, Int>> {
  match (is_newest, is_cut) {
    (false, false) => lookback.compare(sales, key_of, step_back, policy)
    (false, true) =>
      lookback.compare_to_date(sales, key_of, step_back, policy, day_500, _ => 1, _ => 1)
    (true, false) => newest.compare(sales, key_of, step_back, policy, _ => 0, _ => 1)
    (true, true) => newest.compare_to_date(
      sales,
      key_of,
      step_back,
      policy,
      day_500,
      _ => 1,
      _ => 1,
      _ => 0,
      _ => 1,
    )
  }
}

fn main() -> u8 {
  var sales = List.filled_by(1_000_000, i => Sale { store: i / 1000, day: i % 1000 + 1 })
  var rng = random.new(1), status: u8 = 0
  rng.shuffle(edit sales)

  for is_newest in [false, true] {
    for (is_cut, days) in [(false, 1000), (true, 500)] {
      var asked = 0
      pairs = pairs_of(sales, is_newest, is_cut, day => {
        asked += 1
        [day - 1]
      })

      Console.print("{pairs.size} pairs, and the step was asked {asked} times")
      if pairs.size != 1000 * days or asked != days { status = 1 }
    }
  }

  status
}
END

stet build "$program.stet" -o "$program"
"$program"
