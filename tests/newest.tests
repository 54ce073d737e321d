import lookback { Cutoff, Pair, Policy, Report, Sums }
import time { Date, YearMonth }
import lookback/calendars
import lookback/newest { Tie }

data Sale { store: Text, month: YearMonth, day: Int, reference: Int, revision: Int, amount: Int }

fn month(year: Int, number: Int) -> YearMonth { YearMonth { year, month: number } }

// A store's total for January.
fn total(store: Str, year: Int, amount: Int, revision: Int = 1) -> Sale {
  Sale { store, month: month(year, 1), day: 31, reference: 0, revision, amount }
}

// One of Quay's receipts in March.
fn receipt(reference: Int, year: Int, day: Int, amount: Int, revision: Int = 1) -> Sale {
  Sale { store: "Quay", month: month(year, 3), day, reference, revision, amount }
}

fn key_of(sale: Sale) -> (Text, YearMonth) { (sale.store, sale.month) }

const one_each = Policy { no_period: :report, several_periods: :report, several_items: :refuse }
const together = Policy { ..one_each, several_items: :together }
const march_10 = Cutoff { period: month(2027, 3), elapsed: 10, portion: :same_time }

fn pairs_of(sales: [Sale], policy: Policy = one_each) -> List<Pair<Sale, Text, YearMonth>> {
  newest.compare(
    sales,
    key_of,
    calendars.same_month_last_year,
    policy,
    sale => sale.reference,
    sale => sale.revision,
  )
}

fn pairs_to_date(
  sales: [Sale],
  policy: Policy = one_each,
  cutoff: Cutoff<YearMonth> = march_10,
) -> List<Pair<Sale, Text, YearMonth>> {
  newest.compare_to_date(
    sales,
    key_of,
    calendars.same_month_last_year,
    policy,
    cutoff,
    sale => sale.day,
    calendars.days_in_month,
    sale => sale.reference,
    sale => sale.revision,
  )
}

test "a correction replaces its figure on both sides of a pair, if that's asked for" {
  last_year = total("Quay", 2026, 105, 2)
  this_year = total("Quay", 2027, 125, 2)
  sales = [total("Quay", 2026, 100), last_year, total("Quay", 2027, 120), this_year]

  pairs = pairs_of(sales)
  expect pairs.size == 2
  expect pairs[0].items == [last_year] and pairs[1].items == [this_year]
  expect pairs[0].counterpart == :missing(:no_items(month(2025, 1)))
  expect pairs[1].counterpart.items() == some([last_year])

  expect lookback.compare(
    sales, key_of, calendars.same_month_last_year, one_each,
  ) fails :several_items("Quay", "2026-01")
}

fn corrected_days() -> List<Sale> {
  List.filled_by(31, i => receipt(i + 1, 2026, i + 1, 100))
    + List.filled_by(10, i => receipt(i + 1, 2027, i + 1, 110))
    + [receipt(3, 2026, 3, 90, 2), receipt(20, 2026, 20, 500, 2), receipt(5, 2027, 5, 150, 2)]
}

fn count_and_sum(sales: [Sale]) -> (Int, Int) { (sales.size, sales.sum(sale => sale.amount)) }

test "ten corrected days are paired with ten" {
  pair = pairs_to_date(corrected_days(), together)[1]
  expect pair.period == month(2027, 3) and count_and_sum(pair.items) == (10, 1140)
  expect pair.counterpart.items() is some(earlier) and count_and_sum(earlier) == (10, 990)
}

test "a revision can be any Int" {
  lowest = total("Quay", 2027, 1, Int.min_value())
  highest = total("Quay", 2027, 2, Int.max_value())
  expect pairs_of([lowest])[0].items == [lowest]
  expect pairs_of([lowest, highest])[0].items == [highest]
  expect pairs_of([highest, lowest])[0].items == [highest]
}

test "kept items stay in their input order, and a repeat counts once" {
  seven = receipt(7, 2027, 1, 85, 2)
  eight = receipt(8, 2027, 2, 110)
  nine = receipt(9, 2027, 3, 50)
  sales = [receipt(7, 2027, 1, 80), eight, seven, nine, eight, seven]
  expect pairs_of(sales, together)[0].items == [eight, seven, nine]
}

test "a tie is refused in either order and under either policy, until a later revision settles it" {
  var sales: List<Sale> = [receipt(7, 2027, 5, 80, 2), receipt(7, 2027, 5, 85, 2)]
  if each(false, true) { sales.reverse() }
  policy = each(one_each, together)
  expect pairs_of(sales, policy) fails Tie(tie)
    and "{tie}" == "Quay has different versions of 7 in 2027-03, and none is the newest"

  sales.push(receipt(7, 2027, 5, 90, 3))
  expect pairs_of(sales, policy)[0].items == [sales[2]]
}

test "a tie is refused up to the cutoff's period, but not after it" {
  sales = [receipt(7, 2027, 5, 80), receipt(7, 2027, each(5, 12), 85)]
  expect pairs_to_date(sales) fails Tie { series: "Quay", period: "2027-03", reference: "7" }
  expect pairs_to_date(sales, cutoff: Cutoff { ..march_10, period: month(2027, 2) }) == []
}

test "a cutoff outside its period is named before a tie" {
  sales = [receipt(7, 2027, 5, 80), receipt(7, 2027, 5, 85)]
  expect pairs_to_date(sales, cutoff: Cutoff { ..march_10, elapsed: 32 }) fails :cutoff_outside(
    "2027-03"
  )
}

// Items may be of a type with private fields, a borrow or a float that isn't equal to itself.
type Reading { place: Str, level: F64 }

test "a lone version is never tied with itself" {
  readings = [Reading { place: "Quay", level: 0.0 / 0.0 }]
  expect newest.compare(readings, _ => (0, 1), _ => [0], one_each, _ => 0, _ => 1).size == 1
}

fn january_report(sales: [Sale], policy: Policy = one_each) -> Report<Text, YearMonth> {
  newest.compare_span(
    sales,
    key_of,
    calendars.same_month_last_year,
    policy,
    [month(2027, 1)],
    sale => sale.amount,
    (_, _) => false,
    sale => sale.reference,
    sale => sale.revision,
  )
}

fn march_report(
  sales: [Sale],
  policy: Policy = one_each,
  span: [YearMonth] = [month(2027, 3)],
) -> Report<Text, YearMonth> {
  newest.compare_span_to_date(
    sales,
    key_of,
    calendars.same_month_last_year,
    policy,
    march_10,
    sale => sale.day,
    calendars.days_in_month,
    span,
    sale => sale.amount,
    (_, _) => false,
    sale => sale.reference,
    sale => sale.revision,
  )
}

fn sums(current: Int, earlier: Int) -> Sums { Sums { current, earlier } }

test "revisions needn't start at 1, be in order or follow on" {
  sales = [
    total("Quay", 2027, 120, -1),
    total("Quay", 2027, 130, 10),
    total("Quay", 2027, 125, 9),
    total("Quay", 2026, 100),
    total("Mill", 2027, 80),
    total("Mill", 2026, 70, 3),
  ]

  expect january_report(sales).totals.like_for_like == sums(210, 170)
}

test "a correction to zero is a figure like any other" {
  sales = [total("Quay", 2027, 120), total("Quay", 2026, 100), total("Quay", 2026, 0, 2)]
  expect january_report(sales).totals.like_for_like == sums(120, 0)
}

expect march_report(corrected_days(), together).totals.like_for_like == sums(1140, 990)

test "an old version doesn't stand in for one that's beyond the matching cutoff" {
  current = receipt(8, 2027, 5, 110)
  report = march_report([current, receipt(7, 2026, 9, 80), receipt(7, 2026, 12, 80, 2)])
  expect report.lines.map(line => (line.kind, line.counterpart))
    == [(:current_only, :missing(:nothing_by_cutoff(month(2026, 3))))]

  swapped = march_report([current, receipt(7, 2026, 9, 80, 2), receipt(7, 2026, 12, 80)])
  expect swapped.totals.like_for_like == sums(110, 80)
}

test "a dropped version isn't checked, and the policy for several items applies to what's kept" {
  var sales: List<Sale> = [
    receipt(7, 2026, 9, 80),
    receipt(8, 2027, 40, 110),
    receipt(8, 2027, 4, 110, 2),
  ]
  expect march_report(sales).totals.like_for_like == sums(110, 80)

  sales.push(receipt(9, 2027, 6, 50))
  expect march_report(sales) fails :several_items("Quay", "2027-03")
}

test "a tie on either side of a span is refused" {
  year = each(2026, 2027)
  expect january_report([total("Quay", year, 100), total("Quay", year, 105)], together) fails Tie(
    tie
  ) and tie.period == "{year}-01"
  expect march_report([receipt(7, year, 5, 80), receipt(7, year, 12, 80)], together) fails Tie(tie)
    and tie.period == "{year}-03"
}

test "a tie that a span doesn't take in changes nothing" {
  sales: List<Sale> = [total("Quay", 2027, 120), total("Quay", 2026, 100)]
  year = each(2025, 2028)
  tied = sales + [total("Quay", year, 90), total("Quay", year, 95)]
  expect january_report(tied) == january_report(sales)

  span = [month(2027, 1), month(2028, 1)]
  expect march_report(tied, span: span).totals.all == sums(120, 100)
}
