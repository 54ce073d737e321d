// Monthly totals, of which last year's and this year's were both corrected.

import lookback { Policy }
import time { YearMonth }
import lookback/calendars
import lookback/newest

data Total { store: Text, month: YearMonth, revision: Int, amount: Int }

fn january(year: Int, revision: Int, amount: Int) -> Total {
  Total { store: "Quay", month: YearMonth { year, month: 1 }, revision, amount }
}

fn main() {
  pairs = newest.compare(
    [january(2026, 1, 100), january(2026, 2, 105), january(2027, 2, 125), january(2027, 1, 120)],
    total => (total.store, total.month),
    calendars.same_month_last_year,
    Policy { no_period: :report, several_periods: :report, several_items: :refuse },
    _ => 0,  // A month has one total, so they all have the same reference.
    total => total.revision,
  )

  for pair in pairs {
    if pair.counterpart.items() is some(earlier) {
      Console.print("{pair.period}: {pair.items[0].amount}, was {earlier[0].amount}")
    }
  }
}
