// A chain's year to date, overall and like for like. Mill closed last June, and Dock opened last
// March 8.

import lookback { Cutoff, Policy, Sums }
import time { Date, YearMonth }
import lookback/calendars

data Sale { store: Text, day: Date, amount: Int }

// A store takes 100 a day in 2026, and 110 in 2027.
fn daily(store: Str, first: Date, last: Date) -> List<Sale> {
  first.through(last)
    .map(day => Sale { store, day, amount: if day.year == 2026 { 100 } else { 110 } })
}

fn figure(sum: Int?) -> Text { sum.map(n => n.with_commas()) else "missing" }

fn show(title: Str, sums: Sums) {
  Console.print("{title}: {figure(sums.current)} against {figure(sums.earlier)}")
}

fn main() {
  start = Date { year: 2026, month: 1, day: 1 }
  dock_opened = Date { year: 2026, month: 3, day: 8 }
  today = Date { year: 2027, month: 3, day: 10 }
  sales = daily("Quay", start, today)
    + daily("Mill", start, Date { year: 2026, month: 6, day: 30 })
    + daily("Dock", dock_opened, today)

  report = lookback.compare_span_to_date(
    sales,
    sale => (sale.store, sale.day.year_month()),
    calendars.same_month_last_year,
    Policy { no_period: :report, several_periods: :report, several_items: :together },
    Cutoff { period: today.year_month(), elapsed: today.day, portion: :same_time },
    sale => sale.day.day,
    calendars.days_in_month,
    List.filled_by(12, i => YearMonth { year: today.year, month: i + 1 }),
    sale => sale.amount,
    (store, month) => store == "Dock" and month == dock_opened.year_month(),
  )

  show("Like for like", report.totals.like_for_like)
  show("This year only", report.totals.current_only)
  show("Last year only", report.totals.earlier_only)
  show("Incomplete", report.totals.incomplete)
  show("Overall", report.totals.all)
}
