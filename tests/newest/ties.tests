// Versions that share a figure's highest revision are either a repeat, which counts once, or a tie.

import lookback { Cutoff, Report }
import time { YearMonth }
import lookback/newest { Tie }
import ../helpers { march_10, month, one_item_each, reporting, sums }
import ./sales {
  HoldsSale, Sale, either_order, first_quarter, pairs_of, pairs_to_date, receipt, report_to_date,
  total, whole_report, whole_report_by,
}

test "a tie is refused in either order and under either policy, until a later revision settles it" {
  var sales = either_order([receipt(7, (2027, 3, 5), 80, 2), receipt(7, (2027, 3, 5), 85, 2)])
  policy = each(one_item_each, reporting)
  expect pairs_of(sales, policy) fails Tie(tie)
    and "{tie}" == "Quay has different versions of 7 in 2027-03, and none is the newest"

  sales.push(receipt(7, (2027, 3, 5), 90, 3))
  expect pairs_of(sales, policy)[0].items == [sales[2]]
}

test "a tie is refused up to the cutoff's period, but not after it" {
  sales = [receipt(7, (2027, 3, 5), 80), receipt(7, (2027, 3, each(5, 12)), 85)]
  expect pairs_to_date(sales) fails Tie { series: "Quay", period: "2027-03", reference: "7" }
  expect pairs_to_date(sales, cutoff: Cutoff { ..march_10, period: month(2027, 2) }) == []
}

test "a cutoff outside its period is named before a tie" {
  sales = [receipt(7, (2027, 3, 5), 80), receipt(7, (2027, 3, 5), 85)]
  expect pairs_to_date(sales, cutoff: Cutoff { ..march_10, elapsed: 32 }) fails :cutoff_outside(
    "2027-03"
  )
}

// Items may be of a type with private fields, a borrow or a float that isn't equal to itself.
type Reading { place: Str, level: F64 }

test "a lone version is never tied with itself" {
  readings = [Reading { place: "Quay", level: 0.0 / 0.0 }]
  expect newest.compare(readings, _ => (0, 1), _ => [0], one_item_each, _ => 0, _ => 1).size == 1
}

test "a tie on either side of a span is refused" {
  year = each(2026, 2027)
  expect whole_report([total("Quay", year, 100), total("Quay", year, 105)], reporting) fails Tie(
    tie
  ) and tie.period == "{year}-01"
  expect report_to_date(
    [receipt(7, (year, 3, 5), 80), receipt(7, (year, 3, 12), 80)],
    reporting,
  ) fails Tie(tie) and tie.period == "{year}-03"
}

test "a tie that a span doesn't take in changes nothing" {
  sales: List<Sale> = [total("Quay", 2027, 120), total("Quay", 2026, 100)]
  year = each(2025, 2028)
  tied = sales + [total("Quay", year, 90), total("Quay", year, 95)]
  expect whole_report(tied) == whole_report(sales)

  span = [month(2027, 1), month(2028, 1)]
  expect report_to_date(tied, span: span).totals.all == sums(120, 100)
}

test "versions outside the span aren't asked for their amounts" {
  report = newest.compare_span(
    [(1, some(100)), (2, none), (2, none)],
    row => (0, row.0),
    period => [period - 1],
    reporting,
    [1],
    row => row.1 else panic("a later period has no amount yet"),
    (_, _) => false,
    _ => 0,
    _ => 1,
  )

  expect report.totals.all.current == 100
}

test "a sale that's in two periods at one revision is a tie, named where it's first checked" {
  (other_day, named) = each(((2027, 1, 31), "2027-01"), ((2026, 12, 31), "2027-02"))
  sales = either_order([receipt(7, other_day, 110), receipt(7, (2027, 2, 1), 110)])
  due = Tie { series: "Quay", period: named, reference: "7" }
  expect report_to_date(sales, reporting, first_quarter, :across_input) fails Tie(tie)
    and tie == due
}

test "a tie between two periods that aren't checked is ignored" {
  sales = either_order([receipt(7, (2027, 4, 1), 110), receipt(7, (2027, 5, 1), 110)])
  expect report_to_date(sales, reporting, first_quarter, :across_input).lines == []
}

test "a figure that's only sent again counts once in a span, and is still a tie in pairs" {
  sale = receipt(8, (2027, 1, 5), 100)
  no_margin = Sale { ..sale, margin: 0.0 / 0.0 }
  sales = either_order(each([sale, Sale { ..sale, line: 2 }], [no_margin, no_margin]))
  report = report_to_date(sales, reporting, first_quarter)
  expect report.lines.map(line => (line.kind, line.current)) == [(:current_only, some(100))]
  expect report.totals.all == sums(100, none)
  expect pairs_to_date(sales, reporting) fails Tie {
    series: "Quay",
    period: "2027-01",
    reference: "8",
  }
}

// A row with an equality of its own.
type ByReceipt { held: Sale }

ByReceipt is Equal {
  fn equals(self, other: ByReceipt) -> Bool { @held.reference == other.held.reference }
}

ByReceipt is HoldsSale {
  fn sale(self) -> Sale { @held }
}

fn by_receipt(sales: [Sale]) -> List<ByReceipt> { sales.map(sale => ByReceipt { held: sale }) }

test "rows that are equal by their own test are a tie in a span if their amounts differ" {
  rows = by_receipt(either_order([receipt(7, (2027, 1, 5), 100), receipt(7, (2027, 1, 5), 90)]))
  due = Tie { series: "Quay", period: "2027-01", reference: "7" }
  expect report_to_date(rows, reporting, first_quarter) fails Tie(tie) and tie == due
}

test "rows that are equal by their own test are a tie under a cutoff if their times differ" {
  rows = by_receipt(either_order([receipt(7, (2027, 3, 5), 100), receipt(7, (2027, 3, 12), 100)]))
  due = Tie { series: "Quay", period: "2027-03", reference: "7" }
  expect report_to_date(rows, reporting, first_quarter) fails Tie(tie) and tie == due
  expect pairs_to_date(rows, reporting) fails Tie(tie) and tie == due
}

test "pairs take rows that are equal by their own test for a repeat, and hand back the first" {
  sales = either_order([receipt(7, (2027, 1, 5), 100), receipt(7, (2027, 1, 5), 90)])
  pairs = pairs_of(by_receipt(sales), reporting)
  expect pairs.size == 1 and pairs[0].items.map(row => row.held) == [sales[0]]
}

// Totals January 2027, where January 2026 has a tie.
fn report_by(step_back: fn(YearMonth) -> List<YearMonth>) -> Report<Text, YearMonth> {
  sales =
    either_order([total("Quay", 2027, 110), total("Quay", 2026, 100), total("Quay", 2026, 90)])
  whole_report_by(sales, reporting, [month(2027, 1)], :within_period, step_back)
}

test "a step's first answer holds for the whole call, so a later one can't lead to a tie" {
  var questions = 0
  report = report_by(_ => {
    questions += 1
    [month(if questions == 1 { 2025 } else { 2026 }, 1)]
  })

  expect report.lines.map(line => (line.kind, line.counterpart))
    == [(:current_only, :missing(:no_items(month(2025, 1))))]
  expect report.totals.all == sums(110, none)
  expect questions == 1
}

test "nor can a later answer lead away from a tie" {
  var questions = 0
  expect report_by(_ => {
    questions += 1
    [month(if questions == 1 { 2026 } else { 2025 }, 1)]
  }) fails Tie(tie) and tie.period == "2026-01"

  expect questions == 1
}
