import lookback { Policy, Report, SeveralPeriods, Totals }
import lookback/calendars { Week }
import ./helpers { choosing, date, month, one_item_each, reporting, sums, week }

data Sale<Period> { store: Text, period: Period, amount: Int }

fn sale<Period>(store: Str, take period: Period, amount: Int) -> Sale<Period> {
  Sale { store, period, amount }
}

fn report_on<Period: Key + Ordered + Shown + Copy + Owned>(
  sales: [Sale<Period>],
  span: [Period],
  step_back: fn(Period) -> List<Period>,
  policy: Policy = reporting,
) -> Report<Text, Period> {
  lookback.compare_span(
    sales,
    sale => (sale.store, sale.period),
    step_back,
    policy,
    span,
    sale => sale.amount,
    (_, _) => false,
  )
}

fn extra_week_sales() -> List<Sale<Week>> {
  [
    sale("Quay", week(2027, 52), 900),
    sale("Quay", week(2026, 52), 700),
    sale("Quay", week(2026, 53), 300),
    sale("Dock", week(2027, 52), 600),
    sale("Dock", week(2026, 52), 500),
    sale("Mill", week(2026, 53), 400),
  ]
}

fn extra_week_report(several_periods: SeveralPeriods) -> Report<Text, Week> {
  policy = choosing(several_periods)
  report_on(extra_week_sales(), [week(2027, 52)], calendars.same_week_with_extra, policy)
}

test "weeks taken together are a counterpart only if both have items" {
  report = extra_week_report(:together)
  expect report.lines.map(line => (line.series, line.kind, line.current, line.counterpart)) == [
    ("Dock", :incomplete, 600, :missing(:no_items(week(2026, 53)))),
    ("Mill", :incomplete, none, :missing(:no_items(week(2026, 52)))),
    ("Quay", :like_for_like, 900, :found([week(2026, 52), week(2026, 53)], 1000)),
  ]

  expect report.totals == Totals {
    like_for_like: sums(900, 1000),
    current_only: sums(none, none),
    earlier_only: sums(none, none),
    incomplete: sums(600, 900),
    all: sums(1500, 1900),
  }
}

test "a week that the policy passes over makes no line" {
  report = extra_week_report(:earliest)
  expect report.lines.map(line => (line.series, line.kind, line.counterpart)) == [
    ("Dock", :like_for_like, :found([week(2026, 52)], 500)),
    ("Quay", :like_for_like, :found([week(2026, 52)], 700)),
  ]

  expect report.totals.like_for_like == sums(1500, 1200)
}

test "where several weeks are reported, a line is ambiguous and current only" {
  report = extra_week_report(:report)
  expect report.lines.map(line => (line.series, line.kind, line.counterpart)) == [
    ("Dock", :current_only, :ambiguous([week(2026, 52), week(2026, 53)])),
    ("Quay", :current_only, :ambiguous([week(2026, 52), week(2026, 53)])),
  ]

  expect report.totals.current_only == sums(1500, none)
}

test "calling any of a line's periods incomplete keeps it from being like for like" {
  lacking = each(week(2027, 52), week(2026, 52), week(2026, 53), week(2026, 51))
  report = lookback.compare_span(
    extra_week_sales(),
    sale => (sale.store, sale.period),
    calendars.same_week_with_extra,
    choosing(:together),
    [week(2027, 52)],
    sale => sale.amount,
    (store, period) => store == "Quay" and period == lacking,
  )

  expect report.lines[2].kind == if lacking.number == 51 { :like_for_like } else { :incomplete }
}

test "the policy applies to each period of the span, with items or without, and to no other" {
  policy = Policy { ..reporting, no_period: :refuse }
  span = [date(2025, 2, 28), date(2025, 3, 1)].list()
  sales = date(2024, 2, 28).through(date(2024, 3, 1)).map(day => sale("Quay", day, 100))
    + span.map(day => sale("Quay", day, 110))

  report = report_on(sales, span, calendars.same_date_last_year, policy)
  expect report.lines.map(line => line.kind) == [:like_for_like, :like_for_like]
  expect report.totals.like_for_like == sums(220, 200) and report.totals.all == sums(220, 200)

  with_leap_day = span + [date(2024, 2, 29)]
  expect report_on(
    sales[..each(0, 5)],
    with_leap_day,
    calendars.same_date_last_year,
    policy,
  ) fails :no_period("2024-02-29")
}

test "an earlier week can't be chosen twice, but a week of the span can be named twice" {
  sales = [sale("Quay", week(2025, 52), 10), sale("Quay", week(2026, 52), 20)]
  expect report_on(sales, [week(2026, 52), week(2026, 53)], _ => [
    week(2025, 52),
  ]) fails :chosen_twice("2025-W52")

  once = report_on(sales, [week(2026, 52)], _ => [week(2025, 52)])
  expect once.lines.size == 1
  expect report_on(sales, [week(2026, 52), week(2026, 52)], _ => [week(2025, 52)]) == once
}

test "of the periods that are chosen twice, the oldest is named" {
  expect report_on(List<Sale<Int>>(), [5, 6, 7, 8], period => [
    if period < 7 { 2 } else { 1 },
  ]) fails :chosen_twice("1")
}

test "a month that's both in the span and chosen counts once on each side" {
  (january, february, march) = (month(2027, 1), month(2027, 2), month(2027, 3))
  sales = [sale("Quay", january, 10), sale("Quay", february, 20), sale("Quay", march, 40)]
  report = report_on(sales, [march, february], calendars.previous_month)
  expect report.lines.map(line => (line.period, line.current, line.counterpart))
    == [(february, 20, :found([january], 10)), (march, 40, :found([february], 20))]
  expect report.totals.like_for_like == sums(60, 30)
}

test "a sum is exact in any order, and is refused if it's too large" {
  (limit, beyond) = each((Int.max_value(), 1), (Int.min_value(), -1))
  var sales = [sale("Quay", 1, limit)].list()
  sales.insert(each(0..2), sale("Quay", 1, beyond))
  expect report_on(sales, [1], period => [period - 1]) fails :sum_too_large
  expect report_on(sales, [2], period => [period - 1]) fails :sum_too_large

  sales.insert(each(0..3), sale("Quay", 1, -beyond))
  lines = report_on(sales, [1, 2], period => [period - 1]).lines
  expect lines[0].current == limit and lines[1].counterpart == :found([1], limit)
}

test "several items are refused only in the span and its chosen periods" {
  span = [month(2027, 1)]
  sales = [
    sale("Quay", month(2027, 1), 120),
    sale("Quay", month(2026, 1), 100),
    sale("Quay", month(2026, 7), 1),
    sale("Quay", month(2026, 7), 2),
  ].list()

  report = report_on(sales, span, calendars.same_month_last_year, one_item_each)
  expect report.lines.map(line => line.kind) == [:like_for_like]
  expect report.totals.like_for_like == sums(120, 100)

  with_mill = sales + [sale("Mill", month(2026, 1), 1), sale("Mill", month(2026, 1), 2)]
  expect report_on(
    with_mill, span, calendars.same_month_last_year, one_item_each,
  ) fails :several_items("Mill", "2026-01")
}

test "each series and each period that has a line has its totals, in order" {
  sales = [sale("Quay", 13, 8), sale("Quay", 11, 4), sale("Quay", 1, 2), sale("Mill", 3, 1)]
  report = report_on(sales, [13, 12, 11], period => [period - 10])
  expect report.by_series.map(((store, totals)) => (store, totals.like_for_like, totals.all))
    == [("Mill", sums(none, none), sums(none, 1)), ("Quay", sums(4, 2), sums(12, 2))]
  expect report.by_period.map(((period, totals)) => (period, totals.like_for_like, totals.all))
    == [(11, sums(4, 2), sums(4, 2)), (13, sums(none, none), sums(8, 1))]
}

test "any one total that's too large is refused, though every line fits" {
  most = Int.max_value()
  sales: List<Sale<Int>> = each(
    // For one series, for one period, for one kind, for all kinds, and for the whole span.
    [sale("Quay", 11, most), sale("Quay", 12, 1), sale("Mill", 12, -1)],
    [sale("Quay", 11, most), sale("Mill", 11, 1), sale("Mill", 12, -1)],
    [sale("Quay", 11, most), sale("Mill", 11, 1), sale("Dock", 11, -1), sale("Dock", 1, 0)],
    [sale("Quay", 11, most), sale("Dock", 11, 1), sale("Dock", 1, 0)],
    [sale("Quay", 1, most), sale("Mill", 2, 1)],
  )

  expect report_on(sales, [11, 12], period => [period - 10]) fails :sum_too_large
}

test "a sum that isn't reported may be of any size" {
  // Periods 3 and 6 have no items, so no line has a sum. Each line's would be too large.
  most = Int.max_value()
  sales = [1, 2].flat_map(period => [
    sale("Quay", period, most),
    sale("Mill", period, -most),
    sale("Quay", period + 3, -most),
    sale("Mill", period + 3, most),
  ])

  report = report_on(sales, [11, 14], n => [n - 10, n - 9, n - 8], choosing(:together))
  expect report.totals.incomplete == sums(none, 0)
}

test "last year's week 53 is in no total, unless the step takes it with week 52" {
  days = date(2025, 12, 29).through(date(2028, 1, 2))
  sales = days.map(day => sale("Quay", Week.containing(day), 100))
  span = List.filled_by(52, i => week(2027, i + 1))

  without = report_on(sales, span, calendars.same_week_last_year, choosing(:together)).totals
  expect without.like_for_like == sums(36_400, 36_400) and without.all == without.like_for_like

  with_extra = report_on(sales, span, calendars.same_week_with_extra, choosing(:together)).totals
  expect with_extra.like_for_like == sums(36_400, 37_100)
    and with_extra.all == with_extra.like_for_like
}

test "two periods may share a candidate, unless the policy chooses it for both" {
  sales = [(1, 10), (2, 20), (3, 40), (5, 100), (6, 200)].map(
    ((period, amount)) => sale("Quay", period, amount)
  )
  expect overlapping_totals(sales, :earliest).like_for_like == sums(300, 30)
  expect overlapping_totals(sales, :latest).like_for_like == sums(300, 60)
  expect overlapping_totals(sales, :report).current_only == sums(300, none)
  expect overlapping_totals(sales, :together) fails :chosen_twice("2")
}

// Period 5 steps back to 1 and 2, and period 6 to 2 and 3.
fn overlapping_totals(sales: [Sale<Int>], several_periods: SeveralPeriods) -> Totals {
  report_on(sales, [5, 6], period => [period - 4, period - 3], choosing(several_periods)).totals
}
