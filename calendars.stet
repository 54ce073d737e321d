// Steps for the usual calendars, to pass as `step_back`. Each gives no period where none
// corresponds, and never the nearest one. A fiscal calendar needs a function of the caller's own.

pub module

must not panic

part proofs/weeks

import time { Date, YearMonth }

pub fn previous_month(month: YearMonth) -> List<YearMonth> {
  claim result.size == if month.year == 0 and month.month == 1 { 0 } else { 1 }
  claim every earlier in result {
    if month.month == 1 {
      earlier.year == month.year - 1 and earlier.month == 12
    } else {
      earlier.year == month.year and earlier.month == month.month - 1
    }
  }

  listed(month.plus_months(-1))
}

pub fn same_month_last_year(month: YearMonth) -> List<YearMonth> {
  claim result.size == if month.year == 0 { 0 } else { 1 }
  claim every earlier in result {
    earlier.year == month.year - 1 and earlier.month == month.month
  }

  listed(month.plus_months(-12))
}

// A month's length in days, to pass as `length_of`.
pub fn days_in_month(month: YearMonth) -> Size {
  claim every day: Int {
    (Date.of(month.year, month.month, day) is not none) == (1 <= day <= result)
  }

  time.days_in_month(month.year, month.month)
}

// February 29 has no counterpart.
pub fn same_date_last_year(date: Date) -> List<Date> {
  claim result.size == if date.year == 0 or (date.month == 2 and date.day == 29) { 0 } else { 1 }
  claim every earlier in result {
    earlier.year == date.year - 1 and earlier.month == date.month and earlier.day == date.day
  }

  listed(Date.of(date.year - 1, date.month, date.day))
}

// The first two days of the year 0 are in the last week of the year before it.
pub type WeekYear = Int where -1 <= it <= 9999
pub type WeekNumber = Int where 1 <= it <= 53

// A week of ISO 8601, which starts on a Monday. Most years have 52, and some have 53.
pub type Week { pub readonly year: WeekYear, pub readonly number: WeekNumber }
  claim @number <= weeks_in(@year)

pub Week is Ordered

pub Week is Shown {
  fn text(self) -> Text { "{@year.zero_pad(4)}-W{@number.zero_pad(2)}" }
}

// Returns none if there's no such week.
pub fn Week.of(year: Int, number: Int) -> Week? {
  claim (result is not none) == (-1 <= year <= 9999 and 1 <= number <= weeks_in(year))
  claim if result is some(week) { week.year == year and week.number == number }

  week_year = try WeekYear.of(year)
  if 1 <= number <= weeks_in(week_year) { Week { year: week_year, number } } else { none }
}

// This doesn't call `Date.iso_week`, which claims no range. A proof about items that are keyed by
// week needs to know that it can't panic.
pub fn Week.containing(date: Date) -> Week {
  claim never panics

  day = date.day_of_year()
  days_since_monday = (last_weekday(date.year - 1) + day - 1) % 7

  // A week belongs to the year that its Thursday is in.
  thursday = day - days_since_monday + 3
  number = (thursday + 6) / 7
  if number < 1 {
    return Week { year: date.year - 1, number: weeks_in(date.year - 1) }
  }

  if number > weeks_in(date.year) { return Week { year: date.year + 1, number: 1 } }
  Week { year: date.year, number }
}

// Week 53 has no counterpart, and is no week's counterpart.
pub fn same_week_last_year(week: Week) -> List<Week> {
  claim result.size == if week.year >= 0 and week.number <= 52 { 1 } else { 0 }
  claim every earlier in result {
    earlier.year == week.year - 1 and earlier.number == week.number
  }

  // Two years in a row never both have a week 53.
  listed(Week.of(week.year - 1, week.number))
}

// The same, except that week 52 corresponds to both 52 and 53 if last year had them.
pub fn same_week_with_extra(week: Week) -> List<Week> {
  spec has_extra = week.number == 52 and week.year >= 0 and weeks_in(week.year - 1) == 53
  claim if not has_extra { result == same_week_last_year(week) }
  claim if has_extra {
    result.map(earlier => (earlier.year, earlier.number))
      == [(week.year - 1, 52), (week.year - 1, 53)]
  }

  same = same_week_last_year(week)
  if week.number == 52 { same + listed(Week.of(week.year - 1, 53)) } else { same }
}

// The week 364 days earlier. For week 53, that's week 1 of the same year, and all through the next
// year it's the week whose number is one higher.
pub fn fifty_two_weeks_earlier(week: Week) -> List<Week> {
  if week.number == 53 { return listed(Week.of(week.year, 1)) }
  follows_long_year = Week.of(week.year - 1, 53) is not none
  listed(Week.of(week.year - 1, if follows_long_year { week.number + 1 } else { week.number }))
}

// A year has an extra week if it starts or ends on a Thursday.
fn weeks_in(year: WeekYear) -> Int {
  if last_weekday(year - 1) == 3 or last_weekday(year) == 4 { 53 } else { 52 }
}

// The weekday of December 31, where 0 is Sunday.
fn last_weekday(year: Int) -> Int {
  require -2 <= year <= 9999

  (year + year.floor_div(4) - year.floor_div(100) + year.floor_div(400)).floor_mod(7)
}

fn listed<Period>(take period: Period?) -> List<Period> {
  if take period is some(only) { [only] } else { [] }
}
