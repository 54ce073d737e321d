// The sales that the tests in this folder use, and a short way to make each of the four calls.

import lookback { Cutoff, Pair, Policy, Report }
import time { YearMonth }
import lookback/calendars
import lookback/newest { References }
import ../helpers { march_10, month, one_item_each }

pub data Sale {
  store: Text = "Quay",
  month: YearMonth,
  day: Int,
  reference: Int,
  revision: Int,
  amount: Int,
  // No comparison uses these two.
  line: Int = 1,
  margin: F64 = 0.25,
}

// A store's total for January.
pub fn total(store: Str, year: Int, amount: Int, revision: Int = 1) -> Sale {
  Sale { store, month: month(year, 1), day: 31, reference: 0, revision, amount }
}

// One of Quay's receipts, on a year, month and day that needn't be a real date.
pub fn receipt(reference: Int, on: (Int, Int, Int), amount: Int, revision: Int = 1) -> Sale {
  (year, number, day) = on
  Sale { month: month(year, number), day, reference, revision, amount }
}

// The calls below take a Sale, or a row that wraps one to give it another equality.
pub trait HoldsSale { sale(self) -> Sale }

pub Sale is HoldsSale {
  fn sale(self) -> Sale { self }
}

pub fn key_of(sale: Sale) -> (Text, YearMonth) { (sale.store, sale.month) }

// The test goes on once with each order.
pub fn either_order<Row: Copy>(rows: [Row]) -> List<Row> {
  if each(false, true) { rows.reversed() } else { copy rows }
}

pub const first_quarter: List<YearMonth> = [month(2027, 1), month(2027, 2), month(2027, 3)]

pub fn pairs_of<Row: HoldsSale + Equal + Copy>(
  rows: [Row],
  policy: Policy = one_item_each,
) -> List<Pair<Row, Text, YearMonth>> {
  newest.compare(
    rows,
    row => key_of(row.sale()),
    calendars.same_month_last_year,
    policy,
    row => row.sale().reference,
    row => row.sale().revision,
  )
}

pub fn pairs_to_date<Row: HoldsSale + Equal + Copy>(
  rows: [Row],
  policy: Policy = one_item_each,
  cutoff: Cutoff<YearMonth> = march_10,
  references: References = :within_period,
) -> List<Pair<Row, Text, YearMonth>> {
  newest.compare_to_date(
    rows,
    row => key_of(row.sale()),
    calendars.same_month_last_year,
    policy,
    cutoff,
    row => row.sale().day,
    calendars.days_in_month,
    row => row.sale().reference,
    row => row.sale().revision,
    references,
  )
}

pub fn whole_report(
  sales: [Sale],
  policy: Policy = one_item_each,
  span: [YearMonth] = [month(2027, 1)],
  references: References = :within_period,
) -> Report<Text, YearMonth> {
  whole_report_by(sales, policy, span, references, calendars.same_month_last_year)
}

pub fn whole_report_by(
  sales: [Sale],
  policy: Policy,
  span: [YearMonth],
  references: References,
  step_back: fn(YearMonth) -> List<YearMonth>,
) -> Report<Text, YearMonth> {
  newest.compare_span(
    sales,
    key_of,
    step_back,
    policy,
    span,
    sale => sale.amount,
    (_, _) => false,
    sale => sale.reference,
    sale => sale.revision,
    references,
  )
}

// A Row needn't be Equal here, since a span mustn't ask for that.
pub fn report_to_date<Row: HoldsSale + Copy>(
  rows: [Row],
  policy: Policy = one_item_each,
  span: [YearMonth] = [month(2027, 3)],
  references: References = :within_period,
) -> Report<Text, YearMonth> {
  newest.compare_span_to_date(
    rows,
    row => key_of(row.sale()),
    calendars.same_month_last_year,
    policy,
    march_10,
    row => row.sale().day,
    calendars.days_in_month,
    span,
    row => row.sale().amount,
    (_, _) => false,
    row => row.sale().reference,
    row => row.sale().revision,
    references,
  )
}
