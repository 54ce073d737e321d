// Pairs 1.4 million shuffled sales: four years of days for each of 1,000 stores.

import lookback { Cutoff, Policy }
import random
import time { Date }
import lookback/calendars

data Sale { store: Text, day: Date }

fn main() -> u8 {
  today = Date { year: 2027, month: 12, day: 10 }
  days = Date { year: 2024, month: 1, day: 1 }.through(today)
  var sales = List<Sale>(), rng = random.new(1)
  for store in 0..1000 {
    for day in days { sales.push(Sale { store: "store {store}", day }) }
  }

  rng.shuffle(edit sales)

  // With a period for each day, there are as many pairs as sales. Only 2024's have no counterpart.
  one_each = Policy { no_period: :report, several_periods: :refuse, several_items: :refuse }
  by_day =
    lookback.compare(sales, sale => (sale.store, sale.day), calendars.same_date_last_year, one_each)
  missing = by_day.count(pair => pair.counterpart is :missing(_))

  by_month = lookback.compare_to_date(
    sales,
    sale => (sale.store, sale.day.year_month()),
    calendars.same_month_last_year,
    Policy { ..one_each, several_items: :together },
    Cutoff { period: today.year_month(), elapsed: today.day, portion: :same_time },
    sale => sale.day.day,
    calendars.days_in_month,
  )

  cut = by_month.count(pair => pair.counterpart.items() is some(earlier) and earlier.size == 10)
  Console.print("{by_day.size} days, {missing} missing, {by_month.size} months, {cut} cut")
  if (by_day.size, missing, by_month.size, cut) == (1_440_000, 366_000, 48_000, 1000) {
    0
  } else {
    1
  }
}
