// Corrections that move a figure to another series or period.

import lookback { Cutoff, Pair, Policy, Report, Sums }
import time { Date, YearMonth }
import lookback/calendars
import lookback/newest { References, Tie }

data Sale { store: Text = "Quay", receipt: Int, day: Date, amount: Int, revision: Int = 1 }

fn date(year: Int, number: Int, day: Int) -> Date { Date { year, month: number, day } }

fn month(year: Int, number: Int) -> YearMonth { YearMonth { year, month: number } }

fn key_of(sale: Sale) -> (Text, YearMonth) { (sale.store, sale.day.year_month()) }

const policy = Policy { no_period: :report, several_periods: :report, several_items: :together }
const march_10 = Cutoff { period: month(2027, 3), elapsed: 10, portion: :same_time }

fn either_order(sales: [Sale]) -> List<Sale> {
  if each(false, true) { sales.reversed() } else { copy sales }
}

fn pairs_of(sales: [Sale]) -> List<Pair<Sale, Text, YearMonth>> {
  newest.compare_to_date(
    either_order(sales),
    key_of,
    calendars.same_month_last_year,
    policy,
    march_10,
    sale => sale.day.day,
    calendars.days_in_month,
    sale => sale.receipt,
    sale => sale.revision,
    :across_input,
  )
}

fn report_of(sales: [Sale], references: References = :across_input) -> Report<Text, YearMonth> {
  newest.compare_span_to_date(
    either_order(sales),
    key_of,
    calendars.same_month_last_year,
    policy,
    march_10,
    sale => sale.day.day,
    calendars.days_in_month,
    [month(2027, 1), month(2027, 2), month(2027, 3)],
    sale => sale.amount,
    (_, _) => false,
    sale => sale.receipt,
    sale => sale.revision,
    references,
  )
}

fn receipt_7(day: Date, revision: Int = 1) -> Sale {
  Sale { receipt: 7, day, amount: 110, revision }
}

test "a sale that's moved to another month counts there alone, if references hold across the input" {
  sales = [
    Sale { receipt: 1, day: date(2026, 1, 20), amount: 100 },
    Sale { receipt: 2, day: date(2026, 2, 20), amount: 90 },
    receipt_7(date(2027, 1, 31)),
    receipt_7(date(2027, 2, 1), 2),
  ]

  report = report_of(sales)
  expect report.totals.like_for_like == Sums { current: 110, earlier: 90 }
  expect report.lines[0].period == month(2027, 1) and report.lines[0].kind == :earlier_only
  expect report.totals.all == Sums { current: 110, earlier: 190 }
  expect pairs_of(sales).map(pair => pair.period)
    == [month(2026, 1), month(2026, 2), month(2027, 2)]

  expect report_of(sales, :within_period).totals.like_for_like
    == Sums { current: 220, earlier: 190 }
}

test "a sale follows its newest version to another store, and then out of the report" {
  var sales: List<Sale> = [
    Sale { store: "Mill", receipt: 1, day: date(2026, 3, 2), amount: 100 },
    receipt_7(date(2027, 3, 5)),
    Sale { ..receipt_7(date(2027, 3, 5), 2), store: "Mill" },
  ]

  report = report_of(sales)
  expect report.lines.map(line => line.series) == ["Mill"]
  expect report.totals.like_for_like == Sums { current: 110, earlier: 100 }

  sales.push(Sale { ..receipt_7(date(2027, 4, 2), 3), store: "Mill" })
  later = report_of(sales)
  expect later.lines.map(line => line.kind) == [:earlier_only]
  expect later.totals.all == Sums { current: none, earlier: 100 }
}

test "a sale that's in two periods at one revision is a tie, named where it's first checked" {
  (other_day, named) = each((date(2027, 1, 31), "2027-01"), (date(2026, 12, 31), "2027-02"))
  due = Tie { series: "Quay", period: named, reference: "7" }
  expect report_of([receipt_7(other_day), receipt_7(date(2027, 2, 1))]) fails Tie(tie)
    and tie == due
}

test "a tie between two periods that aren't checked is ignored" {
  expect report_of([receipt_7(date(2027, 4, 1)), receipt_7(date(2027, 5, 1))]).lines == []
}
