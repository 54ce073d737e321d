import lookback { Cutoff, Line, Policy, Portion, Report, Sums, Totals }
import time { Date, YearMonth }
import lookback/calendars
import ./helpers { date, march_10, month, one_item_each, reporting, sums }

data Sale { store: Text, day: Date, amount: Int }

fn sale(store: Str, day: Date, amount: Int) -> Sale { Sale { store, day, amount } }

const nothing = sums(none, none)

// A day's sales are 100 in 2026 and 110 in 2027.
fn daily(store: Str, first: Date, last: Date) -> List<Sale> {
  first.through(last).map(day => sale(store, day, if day.year == 2026 { 100 } else { 110 }))
}

fn all_march(store: Str, year: Int) -> List<Sale> {
  daily(store, date(year, 3, 1), date(year, 3, 31))
}

const march = month(2027, 3)

fn year_on_year(
  sales: [Sale],
  span: [YearMonth],
  incomplete: [(Text, YearMonth)] = [],
  policy: Policy = reporting,
  cutoff: Cutoff<YearMonth> = march_10,
) -> Report<Text, YearMonth> {
  lookback.compare_span_to_date(
    sales,
    sale => (sale.store, sale.day.year_month()),
    calendars.same_month_last_year,
    policy,
    cutoff,
    sale => sale.day.day,
    calendars.days_in_month,
    span,
    sale => sale.amount,
    (store, period) => incomplete.has((store, period)),
  )
}

fn chain_sales() -> List<Sale> {
  all_march("Quay", 2026)
    + all_march("Quay", 2027)
    + all_march("Mill", 2026)
    + all_march("Park", 2027)
    + daily("Dock", date(2026, 3, 8), date(2027, 3, 31))
}

test "stores that stayed, closed, are new or opened midway are totaled apart" {
  report = year_on_year(chain_sales(), [march], [("Dock", month(2026, 3))])
  expect report.lines.map(line => (line.series, line.kind)) == [
    ("Dock", :incomplete),
    ("Mill", :earlier_only),
    ("Park", :current_only),
    ("Quay", :like_for_like),
  ]
  expect report.totals == Totals {
    like_for_like: sums(1100, 1000),
    current_only: sums(1100, none),
    earlier_only: sums(none, 1000),
    incomplete: sums(1100, 300),
    all: sums(3300, 2300),
  }
}

test "without the caller's word, a store that opened midway is like for like" {
  totals = year_on_year(chain_sales(), [march]).totals
  expect totals.like_for_like == sums(2200, 1300) and totals.incomplete == nothing
}

test "the caller's word doesn't change a line that has only one side" {
  word: (Text, YearMonth) = (each("Mill", "Park"), month(each(2026, 2027), 3))
  expect year_on_year(chain_sales(), [march], [word]) == year_on_year(chain_sales(), [march])
}

fn without_february() -> List<Sale> {
  daily("Quay", date(2026, 1, 1), date(2027, 12, 31))
    .filter(sale => sale.day.year_month() != month(2026, 2))
}

test "a year to date stops at the cutoff, and a lost month isn't like for like" {
  report = year_on_year(without_february(), List.filled_by(12, i => month(2027, i + 1)))
  expect report.lines.size == 3
  expect report.lines[1].counterpart == :missing(:no_items(month(2026, 2)))
  expect report.totals.like_for_like == sums(4510, 4100)
  expect report.totals.current_only == sums(3080, none)
  expect report.totals.all == sums(7590, 4100)

  (january, totals) = report.by_period[0]
  expect january == month(2027, 1) and totals.like_for_like == sums(3410, 3100)
}

test "an empty span has no lines, and every total is missing" {
  totals = Totals {
    like_for_like: nothing,
    current_only: nothing,
    earlier_only: nothing,
    incomplete: nothing,
    all: nothing,
  }

  expect year_on_year(without_february(), [])
    == Report<Text, YearMonth> { lines: [], totals, by_series: [], by_period: [] }
}

test "amounts that cancel are zero, and an item beyond the matching cutoff counts nowhere" {
  var sales: List<Sale> = [
    sale("Quay", date(2027, 3, 2), 50),
    sale("Quay", date(2027, 3, 2), -50),
    sale("Quay", date(2026, 3, 10), 80),
    sale("Mill", date(2026, 3, 11), 100),
  ]

  report = year_on_year(sales, [march])
  expect report.totals.like_for_like == sums(0, 80)
  expect report.lines.map(line => line.series) == ["Quay"] and report.by_series.size == 1

  sales.push(sale("Mill", date(2027, 3, 5), 110))
  expect year_on_year(sales, [march]).lines[0] == Line<Text, YearMonth> {
    series: "Mill",
    period: march,
    kind: :current_only,
    current: 110,
    counterpart: :missing(:nothing_by_cutoff(month(2026, 3))),
  }
}

test "as in compare_to_date, a second item is overlooked only beyond the cutoff itself" {
  this_year = daily("Quay", date(2027, 3, 10), date(2027, 3, 11))
  expect year_on_year(this_year, [march], [], one_item_each).totals.all == sums(110, none)

  last_year = daily("Quay", date(2026, 3, 10), date(2026, 3, 11))
  expect year_on_year(last_year, [march], [], one_item_each) fails :several_items("Quay", "2026-03")
}

fn february_against_january(elapsed: Int, portion: Portion) -> Sums {
  february = month(2026, 2)
  report = lookback.compare_span_to_date(
    daily("Quay", date(2026, 1, 1), date(2026, 2, 28)),
    sale => (sale.store, sale.day.year_month()),
    calendars.previous_month,
    reporting,
    Cutoff { period: february, elapsed, portion },
    sale => sale.day.day,
    calendars.days_in_month,
    [february],
    sale => sale.amount,
    (_, _) => false,
  )

  report.totals.like_for_like
}

test february_against_january {
  14, :same_time  => sums(1400, 1400)
  14, :same_share => sums(1400, 1500)
  28, :same_time  => sums(2800, 3100)
}

expect february_against_january(29, :same_time) fails :cutoff_outside("2026-02")

fn steady_sales(first: Date, last: Date) -> List<Sale> {
  first.through(last).map(day => sale("Quay", day, 100))
}

test "a cutoff after the span cuts nothing, but is still checked" {
  sales = steady_sales(date(2026, 1, 1), date(2027, 3, 31))
  span = [month(2027, 1)]
  expect year_on_year(sales, span).totals.like_for_like == sums(3100, 3100)
  expect year_on_year(sales, span, cutoff: Cutoff {
    ..march_10,
    elapsed: 32,
  }) fails :cutoff_outside("2027-03")
}

// Totals 2025 up to March 10, with years as the periods.
fn year_so_far(time_of: pure fn(Date) -> Int, length_of: pure fn(Int) -> Size) -> Sums {
  today = date(2025, 3, 10)
  report = lookback.compare_span_to_date(
    steady_sales(date(2024, 1, 1), today),
    sale => (0, Int(sale.day.year)),
    year => [year - 1],
    reporting,
    Cutoff { period: 2025, elapsed: time_of(today), portion: :same_time },
    sale => time_of(sale.day),
    length_of,
    [2025],
    sale => sale.amount,
    (_, _) => false,
  )

  report.totals.like_for_like
}

test "a year to date is a day out after a February 29, unless every year is counted with one" {
  expect year_so_far(day => day.day_of_year(), year => if year == 2024 { 366 } else { 365 })
    == sums(6900, 6900)
  expect year_so_far(day => Date { ..day, year: 2024 }.day_of_year(), _ => 366) == sums(6900, 7000)
}
