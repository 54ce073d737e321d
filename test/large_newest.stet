// Keeps the newest of a million shuffled versions in each of seven shapes. Work that grew with the
// square of a figure's versions, or of a period's figures, would never finish.

import lookback { Cutoff, Policy, Sums }
import random
import lookback/newest { References, Tie }

data Sale { store: Text, period: Int, receipt: Text, revision: Int, amount: Int }

const million = 1_000_000
const policy = Policy { no_period: :refuse, several_periods: :refuse, several_items: :together }

fn sale(store: Int, period: Int, receipt: Int, revision: Int, amount: Int) -> Sale {
  Sale { store: "store {store}", period, receipt: "receipt {receipt}", revision, amount }
}

// Returns period 1's totals against period 0's, or none for a tie.
fn totals(shape: Str, sale_at: fn(Int) -> Sale, references: References = :within_period) -> Sums? {
  var sales = List.filled_by(million, sale_at), rng = random.new(1)
  rng.shuffle(edit sales)

  started = Clock.monotonic()
  report = newest.compare_span_to_date(
    sales,
    sale => (sale.store, sale.period),
    _ => [0],
    policy,
    Cutoff { period: 1, elapsed: 1, portion: :same_share },
    _ => 1,
    _ => 2,
    [1],
    sale => sale.amount,
    (_, _) => false,
    sale => sale.receipt,
    sale => sale.revision,
    references,
  ) catch Tie(_) {
    Console.print("{shape}: refused in {Clock.monotonic() - started}")
    return none
  }

  Console.print("{shape}: {report.lines.size} lines in {Clock.monotonic() - started}")
  report.totals.all
}

fn main() -> u8 {
  verdicts = [
    totals("one figure", i => sale(0, 1, 0, i, i)) == Sums { current: million - 1, earlier: none },
    totals("one figure, all tied", i => sale(0, 1, 0, 1, i)) is none,
    totals("no corrections", i => sale(0, i % 2, i, 1, 1))
      == Sums { current: million / 2, earlier: million / 2 },
    totals("all corrected", i => sale(i / 4, i / 2 % 2, 0, i % 2, 1 + i % 2))
      == Sums { current: million / 2, earlier: million / 2 },
    totals("all sent twice", i => sale(0, i / 2 % 2, i / 2, 1, 1))
      == Sums { current: million / 4, earlier: million / 4 },
    totals("all moved", i => sale(i, i % 2, i / 2, i % 2, 1), :across_input)
      == Sums { current: million / 2, earlier: none },
    totals("one figure, tied in every store", i => sale(i, 1, 0, 1, 1), :across_input) is none,
  ]

  if verdicts.has(false) { 1 } else { 0 }
}
