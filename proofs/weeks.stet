// Laws that hold the weeks to ISO 8601's own definition, which is in days. The code works from the
// weekday on which a year ends instead, so the two share no helper.

part of calendars

// January 1, counted as `Date.day_number` does.
pub spec fn new_year(year: Int) -> Int {
  opaque
  leap_days = (year - 1).floor_div(4) - (year - 1).floor_div(100) + (year - 1).floor_div(400) - 477
  365 * (year - 1970) + leap_days
}

// The day on which a week starts. Week 1 is the one that has January 4, and day 0 was a Thursday.
pub spec fn monday_of(year: Int, number: Int) -> Int {
  january_4 = new_year(year) + 3
  january_4 - (january_4 + 3).floor_mod(7) + 7 * (number - 1)
}

// A year's last week ends just where the next year's first week starts.
pub proof fn weeks_fill_the_year(year: WeekYear) {
  claim monday_of(year, weeks_in(year)) + 7 == monday_of(year + 1, 1)

  year_length(year)
  weekday_before(year)
  weekday_before(year + 1)
}

pub proof fn a_date_is_within_its_week(date: Date) {
  spec week = Week.containing(date)
  claim 0 <= date.day_number() - monday_of(week.year, week.number) < 7

  days_since_new_year(date)
  year_length(date.year)
  weekday_before(date.year)
  weeks_fill_the_year(date.year - 1)
  weeks_fill_the_year(date.year)
}

pub proof fn weeks_are_ordered_by_time(a: Week, b: Week) {
  claim (a < b) == (monday_of(a.year, a.number) < monday_of(b.year, b.number))

  // Each week is over by the time that any later year starts.
  weeks_fill_the_year(a.year)
  weeks_fill_the_year(b.year)
  years_are_in_order(a.year + 1, b.year)
  years_are_in_order(b.year + 1, a.year)  // Either week may be in the earlier year.
}

pub proof fn fifty_two_weeks_are_364_days(week: Week) {
  spec steps = fifty_two_weeks_earlier(week)
  claim steps.size == if week.year == -1 { 0 } else { 1 }
  claim every earlier in steps {
    monday_of(earlier.year, earlier.number) == monday_of(week.year, week.number) - 364
  }

  if week.year >= 0 { weeks_fill_the_year(week.year - 1) }
}

// Otherwise a total of the counterparts would count that week twice.
pub proof fn no_week_is_the_counterpart_of_two(a: Week, b: Week, earlier: Week) {
  require a != b
  claim not (same_week_last_year(a).has(earlier) and same_week_last_year(b).has(earlier))
  claim not (same_week_with_extra(a).has(earlier) and same_week_with_extra(b).has(earlier))
  claim not (fifty_two_weeks_earlier(a).has(earlier) and fifty_two_weeks_earlier(b).has(earlier))
}

proof fn year_length(year: Int) { claim 365 <= new_year(year + 1) - new_year(year) <= 366 }

proof fn weekday_before(year: Int) {
  require -1 <= year <= 10_000
  claim last_weekday(year - 1) == (new_year(year) + 3).floor_mod(7)
}

proof fn days_since_new_year(date: Date) {
  claim date.day_number() == new_year(date.year) + date.day_of_year() - 1
  claim new_year(date.year) <= date.day_number() < new_year(date.year + 1)
}

proof fn years_are_in_order(a: Int, b: Int) {
  claim if a <= b { monday_of(a, 1) <= monday_of(b, 1) }
}
