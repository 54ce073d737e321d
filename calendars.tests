fn date(text: Str) -> Date { Date.parse(text) else panic("that's a date") }

fn month(year: time.Year, number: time.Month) -> YearMonth { YearMonth { year, month: number } }

fn week(year: Int, number: Int) -> Week { Week.of(year, number) else panic("that is a week") }

test "months step across the start of a year, but not of the calendar" {
  expect previous_month(month(2025, 1)) == [month(2024, 12)]
  expect same_month_last_year(month(2025, 3)) == [month(2024, 3)]
  expect previous_month(month(0, 1)) == [] and same_month_last_year(month(0, 12)) == []
  expect days_in_month(month(2024, 2)) == 29 and days_in_month(month(2100, 2)) == 28
}

test "a leap day has no counterpart, and shifts no other day" {
  expect same_date_last_year(date("2024-02-29")) == []
  expect same_date_last_year(date("2024-03-01")) == [date("2023-03-01")]
  expect same_date_last_year(date("2025-02-28")) == [date("2024-02-28")]
}

// Counting rows back is right for a list that has no gaps, so that's the model here.
test "every month steps one or twelve places back in the list of all months" {
  months = month(0, 1).through(month(9999, 12))
  for at, now in months {
    expect previous_month(now) == if at < 1 { [] } else { [months[at - 1]] }
    expect same_month_last_year(now) == if at < 12 { [] } else { [months[at - 12]] }
    expect days_in_month(now) == now.last_day().day
  }
}

test "without leap days, every date steps 365 places back" {
  first_year = each(0, 1896, 1996, 9990)
  days = month(first_year, 1).first_day().through(month(first_year + 9, 12).last_day())
  usual = days.filter(day => not (day.month == 2 and day.day == 29))
  for at in 365..usual.size { expect same_date_last_year(usual[at]) == [usual[at - 365]] }
}

expect same_date_last_year(date("0000-12-31")) == []

test "the three steps for weeks differ around an extra week" {
  expect same_week_last_year(week(2026, 53)) == []
  expect same_week_last_year(week(2027, 52)) == [week(2026, 52)]
  expect same_week_with_extra(week(2026, 53)) == []
  expect same_week_with_extra(week(2026, 52)) == [week(2025, 52)]
  expect same_week_with_extra(week(2027, 51)) == [week(2026, 51)]
  expect same_week_with_extra(week(2027, 52)) == [week(2026, 52), week(2026, 53)]
  expect fifty_two_weeks_earlier(week(2026, 53)) == [week(2026, 1)]
  expect fifty_two_weeks_earlier(week(2027, 1)) == [week(2026, 2)]
}

test "a week is checked, ordered and printed" {
  expect Week.of(2025, 53) is none and Week.of(2025, 0) is none
  expect Week.of(each(Int.min_value(), 10_000), 1) is none
  expect week(2026, 53) < week(2027, 1)
  expect "{Week.containing(date("2027-01-01"))} {week(2027, 1)}" == "2026-W53 2027-W01"
  expect "{week(987, 6)}" == "0987-W06"
  expect Week.containing(date("0000-01-01")) == week(-1, 52)
  expect Week.containing(date("9999-12-31")) == week(9999, 52)
  expect same_week_last_year(week(-1, 52)) == []
}

test "every year has as many weeks as its dates say" {
  for year in 0..=9999 {
    expect weeks_in(year) == Date { year, month: 12, day: 28 }.iso_week().1
  }
}

// The calendar repeats every 400 years.
test "every date is in the week that the standard library says" {
  for day in date("2000-01-01").through(date("2400-01-08")) {
    containing = Week.containing(day)
    expect (Int(containing.year), Int(containing.number)) == day.iso_week()
  }
}

test "52 weeks earlier is 364 days earlier" {
  for day in date("2000-01-01").day_number()..date("2400-01-08").day_number() by 7 {
    earlier = Week.containing(Date.from_day_number(day - 364))
    expect fifty_two_weeks_earlier(Week.containing(Date.from_day_number(day))) == [earlier]
  }
}

// The model searches last year's weeks, as the standard library numbers their Thursdays.
test "every week steps back to the week of last year that has its number" {
  var last_year = List<Week>()
  for year in 1999..=2400 {
    days = month(year, 1).first_day().through(month(year, 12).last_day())
    weeks = days.filter(day => day.weekday() == 4).map(day => week(year, day.iso_week().1))
    if year > 1999 {
      for now in weeks {
        expect same_week_last_year(now) == last_year.filter(then => then.number == now.number)
        expect same_week_with_extra(now)
          == last_year.filter(then => min(then.number, 52) == now.number)
      }

      // With the extra week, each of last year's weeks is counted once.
      expect weeks.flat_map(same_week_with_extra) == last_year
    }

    last_year = weeks
  }
}
