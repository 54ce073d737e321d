// Corrections that move a figure to another series or period.

import lookback { Cutoff }
import lookback/newest
import ../helpers { month, reporting, sums }
import ./sales {
  Sale, either_order, first_quarter, pairs_to_date, receipt, report_to_date, whole_report,
}

test "a sale that's moved to another month counts there alone, if references hold across the input" {
  sales = either_order([
    receipt(1, (2026, 1, 20), 100),
    receipt(2, (2026, 2, 20), 90),
    receipt(7, (2027, 1, 31), 110),
    receipt(7, (2027, 2, 1), 110, 2),
  ])

  report = report_to_date(sales, reporting, first_quarter, :across_input)
  expect report.totals.like_for_like == sums(110, 90)
  expect report.lines[0].period == month(2027, 1) and report.lines[0].kind == :earlier_only
  expect report.totals.all == sums(110, 190)
  expect pairs_to_date(sales, reporting, references: :across_input).map(pair => pair.period)
    == [month(2026, 1), month(2026, 2), month(2027, 2)]

  expect report_to_date(sales, reporting, first_quarter, :within_period).totals.like_for_like
    == sums(220, 190)
}

test "a sale that's moved a year on isn't its own counterpart, if references hold across the input" {
  sales = either_order([receipt(7, (2026, 3, 5), 100), receipt(7, (2027, 3, 5), 110, 2)])
  span = [month(2027, 3)]
  report = whole_report(sales, reporting, span, :across_input)
  expect report.lines.map(line => line.kind) == [:current_only]
  expect report.totals.all == sums(110, none)
  expect whole_report(sales, reporting, span).totals.like_for_like == sums(110, 100)
}

fn at_mill(sale: Sale) -> Sale { Sale { ..sale, store: "Mill" } }

test "a sale follows its newest version to another store, and then out of the report" {
  var sales: List<Sale> = [
    at_mill(receipt(1, (2026, 3, 2), 100)),
    receipt(7, (2027, 3, 5), 110),
    at_mill(receipt(7, (2027, 3, 5), 110, 2)),
  ]

  report = report_to_date(either_order(sales), reporting, first_quarter, :across_input)
  expect report.lines.map(line => line.series) == ["Mill"]
  expect report.totals.like_for_like == sums(110, 100)

  sales.push(at_mill(receipt(7, (2027, 4, 2), 110, 3)))
  later = report_to_date(either_order(sales), reporting, first_quarter, :across_input)
  expect later.lines.map(line => line.kind) == [:earlier_only]
  expect later.totals.all == sums(none, 100)
}

// The helpers in sales.tests pass `references`, so these calls are written out.
test "references hold within a period unless the caller says otherwise" {
  periods = [1, 2]
  now = Cutoff { period: 2, elapsed: 1, portion: :same_time }
  pairs = newest.compare_to_date(
    periods,
    n => (0, n),
    n => [n - 1],
    reporting,
    now,
    _ => 1,
    _ => 1,
    _ => 7,
    n => n,
  )
  expect pairs.map(pair => pair.period) == [1, 2]

  report = newest.compare_span_to_date(
    periods,
    n => (0, n),
    n => [n - 1],
    reporting,
    now,
    _ => 1,
    _ => 1,
    [2],
    _ => 100,
    (_, _) => false,
    _ => 7,
    n => n,
  )
  expect report.totals.like_for_like == sums(100, 100)

  whole = newest.compare_span(
    periods,
    n => (0, n),
    n => [n - 1],
    reporting,
    [2],
    _ => 100,
    (_, _) => false,
    _ => 7,
    n => n,
  )
  expect whole == report
}
