import lookback { Counterpart, Cutoff, Pair, Part, Portion }
import ./helpers { choosing }

// Months are numbered from 1, which is January of a year that isn't a leap year.
data Sale { month: Int, day: Int }

fn sale(month: Int, day: Int) -> Sale { Sale { month, day } }

fn days(month: Int, last: Int) -> List<Sale> { List.filled_by(last, i => sale(month, i + 1)) }

fn month_length(month: Int) -> Size { [31, 28, 31, 30][month - 1] }

fn month_on_month(sales: [Sale], cutoff: Cutoff<Int>) -> List<Pair<Sale, Int, Int>> {
  lookback.compare_to_date(
    sales,
    sale => (0, sale.month),
    month => [month - 1],
    choosing(:together),
    cutoff,
    sale => sale.day,
    month_length,
  )
}

fn at(period: Int, elapsed: Int, portion: Portion = :same_time) -> Cutoff<Int> {
  Cutoff { period, elapsed, portion }
}

fn first_days(month: Int, last: Int) -> Counterpart<Sale, Int> {
  :found([Part { period: month, items: days(month, last), cutoff: last }])
}

test "only the unfinished month and its counterpart are cut" {
  pairs = month_on_month(days(1, 31) + days(2, 28) + days(3, 10), at(3, 10))
  expect pairs.map(pair => pair.cutoff) == [none, none, 10]
  expect pairs[1].items == days(2, 28) and pairs[1].counterpart.items() == days(1, 31)
  expect pairs[2].items == days(3, 10) and pairs[2].counterpart == first_days(2, 10)
}

test "the cutoff comes from the caller, and not from the last item" {
  expect month_on_month(days(1, 31) + days(2, 3), at(2, 10))[1].counterpart == first_days(1, 10)
}

test "items beyond the cutoff change nothing" {
  so_far = days(1, 31) + days(2, 10)
  with_later = days(1, 31) + days(2, 28) + [sale(3, 1), sale(99, -5)]
  expect month_on_month(with_later, at(2, 10)) == month_on_month(so_far, at(2, 10))
  expect month_on_month(with_later, at(2, 0)).map(pair => pair.period) == [1]
}

test "the portion decides between months of different lengths" {
  sales = days(1, 31) + days(2, 28) + days(3, 31)
  expect month_on_month(sales, at(2, 14, :same_time))[1].counterpart == first_days(1, 14)
  expect month_on_month(sales, at(2, 14, :same_share))[1].counterpart == first_days(1, 15)
  expect month_on_month(sales, at(3, 30, :same_time))[2].counterpart == first_days(2, 28)
  expect month_on_month(sales, at(3, 30, :same_share))[2].counterpart == first_days(2, 27)
}

test "a month that has all elapsed is compared with all of a longer one" {
  pair = month_on_month(days(1, 31) + days(2, 28), at(2, 28, each(Portion.all)))[1]
  expect pair.cutoff is none
  expect pair.counterpart == :found([Part { period: 1, items: days(1, 31) }])
}

test "a month's total isn't compared with a part of a month" {
  total = sale(1, 31)
  expect month_on_month([total, sale(2, 10)], at(2, 10))[1].counterpart
    == :missing(:nothing_by_cutoff(1))
  expect month_on_month([sale(2, 10)], at(2, 10))[0].counterpart == :missing(:no_items(1))
}

fn against_two_months(sales: [Sale]) -> Counterpart<Sale, Int> {
  pairs = lookback.compare_to_date(
    sales,
    sale => (0, sale.month),
    month => if month == 4 { [1, 2] } else { [] },
    choosing(:together),
    at(4, 15, :same_share),
    sale => sale.day,
    month_length,
  )

  pairs[pairs.size - 1].counterpart
}

test "each of several earlier periods has its own cutoff" {
  expect against_two_months(days(1, 31) + days(2, 28) + days(4, 15)).items()
    == days(1, 15) + days(2, 14)
  expect against_two_months(days(1, 31) + [sale(2, 15), sale(4, 1)])
    == :missing(:nothing_by_cutoff(2))
}

test "a cutoff or an item outside its period is refused" {
  expect month_on_month([], at(2, each(-1, 29))) fails :cutoff_outside("2")
  expect month_on_month([sale(2, each(-1, 29))], at(each(2, 3), 10)) fails :item_outside("0", "2")
  expect month_on_month([sale(2, 40), sale(1, 40)], at(2, 10)) fails :item_outside("0", "1")
}

test "a share of a year in nanoseconds is exact" {
  day = 86_400_000_000_000
  pairs = lookback.compare_to_date(
    [(2024, 183 * day), (2023, 365 * day / 2), (2023, 365 * day / 2 + 1)],
    item => (0, item.0),
    year => [year - 1],
    choosing(:together),
    at(2024, 183 * day, :same_share),
    item => item.1,
    year => if year == 2024 { 366 * day } else { 365 * day },
  )

  expect pairs[1].counterpart.items() == [(2023, 365 * day / 2)]
}
