// Which version of a figure is kept, and that the comparison then sees no other.

import lookback
import lookback/calendars
import lookback/newest
import ../helpers { month, one_item_each, reporting, sums }
import ./sales {
  Sale, key_of, pairs_of, pairs_to_date, receipt, report_to_date, total, whole_report,
}

test "a correction replaces its figure on both sides of a pair, if that's asked for" {
  last_year = total("Quay", 2026, 105, 2)
  this_year = total("Quay", 2027, 125, 2)
  sales = [total("Quay", 2026, 100), last_year, total("Quay", 2027, 120), this_year]

  pairs = pairs_of(sales)
  expect pairs.size == 2
  expect pairs[0].items == [last_year] and pairs[1].items == [this_year]
  expect pairs[0].counterpart == :missing(:no_items(month(2025, 1)))
  expect pairs[1].counterpart.items() == some([last_year])

  expect lookback.compare(
    sales, key_of, calendars.same_month_last_year, one_item_each,
  ) fails :several_items("Quay", "2026-01")
}

fn corrected_days() -> List<Sale> {
  List.filled_by(31, i => receipt(i + 1, (2026, 3, i + 1), 100))
    + List.filled_by(10, i => receipt(i + 1, (2027, 3, i + 1), 110))
    + [
      receipt(3, (2026, 3, 3), 90, 2),
      receipt(20, (2026, 3, 20), 500, 2),
      receipt(5, (2027, 3, 5), 150, 2),
    ]
}

fn count_and_sum(sales: [Sale]) -> (Int, Int) { (sales.size, sales.sum(sale => sale.amount)) }

test "ten corrected days are paired with ten" {
  pair = pairs_to_date(corrected_days(), reporting)[1]
  expect pair.period == month(2027, 3) and count_and_sum(pair.items) == (10, 1140)
  expect pair.counterpart.items() is some(earlier) and count_and_sum(earlier) == (10, 990)
}

test "a revision can be any Int" {
  lowest = total("Quay", 2027, 1, Int.min_value())
  highest = total("Quay", 2027, 2, Int.max_value())
  expect pairs_of([lowest])[0].items == [lowest]
  expect pairs_of([lowest, highest])[0].items == [highest]
  expect pairs_of([highest, lowest])[0].items == [highest]
}

test "kept items stay in their input order, and a repeat counts once" {
  seven = receipt(7, (2027, 3, 1), 85, 2)
  eight = receipt(8, (2027, 3, 2), 110)
  nine = receipt(9, (2027, 3, 3), 50)
  sales = [receipt(7, (2027, 3, 1), 80), eight, seven, nine, eight, seven]
  expect pairs_of(sales, reporting)[0].items == [eight, seven, nine]
}

test "revisions needn't start at 1, be in order or follow on" {
  sales = [
    total("Quay", 2027, 120, -1),
    total("Quay", 2027, 130, 10),
    total("Quay", 2027, 125, 9),
    total("Quay", 2026, 100),
    total("Mill", 2027, 80),
    total("Mill", 2026, 70, 3),
  ]

  expect whole_report(sales).totals.like_for_like == sums(210, 170)
}

test "a correction to zero is a figure like any other" {
  sales = [total("Quay", 2027, 120), total("Quay", 2026, 100), total("Quay", 2026, 0, 2)]
  expect whole_report(sales).totals.like_for_like == sums(120, 0)
}

expect report_to_date(corrected_days(), reporting).totals.like_for_like == sums(1140, 990)

test "an old version doesn't stand in for one that's beyond the matching cutoff" {
  current = receipt(8, (2027, 3, 5), 110)
  report = report_to_date([current, receipt(7, (2026, 3, 9), 80), receipt(7, (2026, 3, 12), 80, 2)])
  expect report.lines.map(line => (line.kind, line.counterpart))
    == [(:current_only, :missing(:nothing_by_cutoff(month(2026, 3))))]

  swapped =
    report_to_date([current, receipt(7, (2026, 3, 9), 80, 2), receipt(7, (2026, 3, 12), 80)])
  expect swapped.totals.like_for_like == sums(110, 80)
}

test "a dropped version isn't checked, and the policy for several items applies to what's kept" {
  var sales: List<Sale> = [
    receipt(7, (2026, 3, 9), 80),
    receipt(8, (2027, 3, 40), 110),
    receipt(8, (2027, 3, 4), 110, 2),
  ]
  expect report_to_date(sales).totals.like_for_like == sums(110, 80)

  sales.push(receipt(9, (2027, 3, 6), 50))
  expect report_to_date(sales) fails :several_items("Quay", "2027-03")
}
