// Versions that share a figure's highest revision are either a repeat, which counts once, or a tie.

import lookback { Cutoff, Pair, Policy, Report, Sums }
import time { YearMonth }
import lookback/calendars
import lookback/newest { Tie }

// One of Quay's receipts in 2027, at revision 1.
data Sale { receipt: Int, month: Int, day: Int, amount: Int, line: Int = 1, margin: F64 = 0.25 }

// A row with an equality of its own.
type ByReceipt { sale: Sale }

ByReceipt is Equal {
  fn equals(self, other: ByReceipt) -> Bool { @sale.receipt == other.sale.receipt }
}

fn month(number: Int) -> YearMonth { YearMonth { year: 2027, month: number } }

const policy = Policy { no_period: :report, several_periods: :report, several_items: :together }
const march_10 = Cutoff { period: month(3), elapsed: 10, portion: :same_time }

fn pairs_of<Row: Equal + Copy>(
  rows: [Row],
  sale_of: pure fn(Row) -> Sale,
) -> List<Pair<Row, Text, YearMonth>> {
  newest.compare_to_date(
    rows,
    row => (copy "Quay", month(sale_of(row).month)),
    calendars.same_month_last_year,
    policy,
    march_10,
    row => sale_of(row).day,
    calendars.days_in_month,
    row => sale_of(row).receipt,
    _ => 1,
  )
}

fn report_of<Row: Copy>(rows: [Row], sale_of: pure fn(Row) -> Sale) -> Report<Text, YearMonth> {
  newest.compare_span_to_date(
    rows,
    row => (copy "Quay", month(sale_of(row).month)),
    calendars.same_month_last_year,
    policy,
    march_10,
    row => sale_of(row).day,
    calendars.days_in_month,
    [month(1), month(2), month(3)],
    row => sale_of(row).amount,
    (_, _) => false,
    row => sale_of(row).receipt,
    _ => 1,
  )
}

fn either_order(a: Sale, b: Sale) -> List<Sale> {
  if each(false, true) { [a, b] } else { [b, a] }
}

test "rows that are equal by their own test are a tie in a span if their amounts differ" {
  sale = Sale { receipt: 7, month: 1, day: 5, amount: 100 }
  rows = either_order(sale, Sale { ..sale, amount: 90 }).map(one => ByReceipt { sale: one })
  due = Tie { series: "Quay", period: "2027-01", reference: "7" }
  expect report_of(rows, row => row.sale) fails Tie(tie) and tie == due
}

test "rows that are equal by their own test are a tie under a cutoff if their times differ" {
  sale = Sale { receipt: 7, month: 3, day: 5, amount: 100 }
  rows = either_order(sale, Sale { ..sale, day: 12 }).map(one => ByReceipt { sale: one })
  due = Tie { series: "Quay", period: "2027-03", reference: "7" }
  expect report_of(rows, row => row.sale) fails Tie(tie) and tie == due
  expect pairs_of(rows, row => row.sale) fails Tie(tie) and tie == due
}

test "a figure that's only sent again counts once in a span, and is still a tie in pairs" {
  sale = Sale { receipt: 8, month: 1, day: 5, amount: 100 }
  no_margin = Sale { ..sale, margin: 0.0 / 0.0 }
  rows = each(either_order(sale, Sale { ..sale, line: 2 }), either_order(no_margin, no_margin))
  report = report_of(rows, row => row)
  expect report.lines.map(line => (line.kind, line.current)) == [(:current_only, some(100))]
  expect report.totals.all == Sums { current: 100, earlier: none }
  expect pairs_of(rows, row => row) fails Tie { series: "Quay", period: "2027-01", reference: "8" }
}

test "versions outside the span aren't asked for their amounts" {
  report = newest.compare_span(
    [(1, some(100)), (2, none), (2, none)],
    row => (0, row.0),
    period => [period - 1],
    policy,
    [1],
    row => row.1 else panic("a later period has no amount yet"),
    (_, _) => false,
    _ => 0,
    _ => 1,
  )

  expect report.totals.all.current == 100
}
