// A shop's daily sales, compared with last year's by month, by week and for the month so far.

import lookback { Cutoff, Pair, Policy }
import time { Date }
import lookback/calendars { Week }

data Sale { store: Text, day: Date, amount: Int }

// The store takes 100 a day in 2026 and 110 in 2027. The records for November 2026 were lost.
fn sample_sales(today: Date) -> List<Sale> {
  days = Date { year: 2026, month: 10, day: 1 }.through(today)
  days
    .filter(day => not (day.year == 2026 and day.month == 11))
    .map(day => Sale { store: "Quay", day, amount: if day.year == 2026 { 100 } else { 110 } })
}

fn total(sales: [Sale]) -> Int { sales.sum(sale => sale.amount) }

fn describe<Period: Shown>(pair: Pair<Sale, Text, Period>) -> Text {
  earlier = match pair.counterpart {
    :found(parts) => parts.map(part => "{total(part.items)} in {part.period}").join(" and ")
    :missing(:no_period) => "no such period last year"
    :missing(:no_items(period)) => "no figures for {period}"
    :missing(:nothing_by_cutoff(period)) => "no figures this early in {period}"
    :ambiguous(periods) => "one of {periods}"
  }

  so_far = if pair.cutoff is some(days) { " (first {days} days)" } else { "" }
  "  {pair.series} {pair.period}{so_far}: {total(pair.items)}, against {earlier}"
}

fn main() {
  today = Date { year: 2027, month: 12, day: 10 }
  policy = Policy { no_period: :report, several_periods: :together, several_items: :together }

  Console.print("By month, on {today}")
  months = lookback.compare_to_date(
    sample_sales(today),
    sale => (sale.store, sale.day.year_month()),
    calendars.same_month_last_year,
    policy,
    Cutoff { period: today.year_month(), elapsed: today.day, portion: :same_time },
    sale => sale.day.day,
    calendars.days_in_month,
  )

  for pair in months.last_items(3) { Console.print(describe(pair)) }

  Console.print("By week, after the year's end")
  weeks = lookback.compare(
    sample_sales(Date { year: 2028, month: 1, day: 2 }),
    sale => (sale.store, Week.containing(sale.day)),
    calendars.same_week_with_extra,
    policy,
  )

  for pair in weeks {
    if pair.period.number >= 52 { Console.print(describe(pair)) }
  }
}
