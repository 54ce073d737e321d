// Totals a million shuffled sales in each of four shapes. Work that grew with the number of series
// times the number of periods would never finish the last two.

import lookback { Cutoff, Policy, Sums }
import random

data Sale { store: Text, period: Int }

const half = 500_000

// Sale `i` is current if it's in the second half. Each has an amount of 1.
fn is_right(
  shape: Str,
  sale_at: fn(Int) -> Sale,
  span: [Int],
  step_back: fn(Int) -> List<Int>,
  line_count: Int,
) -> Bool {
  var sales = List.filled_by(2 * half, sale_at), rng = random.new(1)
  rng.shuffle(edit sales)

  started = Clock.monotonic()
  report = lookback.compare_span_to_date(
    sales,
    sale => (sale.store, sale.period),
    step_back,
    Policy { no_period: :refuse, several_periods: :together, several_items: :refuse },
    Cutoff { period: span[span.size - 1], elapsed: 1, portion: :same_share },
    _ => 1,
    _ => 2,
    span,
    _ => 1,
    (_, _) => false,
  )

  Console.print("{shape}: {report.lines.size} lines in {Clock.monotonic() - started}")
  report.lines.size == line_count and report.totals.all == Sums { current: half, earlier: half }
}

fn sale(store: Int, period: Int) -> Sale { Sale { store: "store {store}", period } }

fn main() -> u8 {
  first_half = List.filled_by(half, i => i)
  second_half = first_half.map(i => half + i)
  verdicts = [
    is_right("many series", i => sale(i % half, i / half), [1], _ => [0], half),
    is_right("many periods", i => sale(0, i), second_half, period => [period - half], half),
    is_right("many of both", i => sale(i, i), second_half, period => [period - half], 2 * half),
    is_right("many taken together", i => sale(i, min(i, half)), [half], _ => first_half, 2 * half),
  ]

  if verdicts.has(false) { 1 } else { 0 }
}
