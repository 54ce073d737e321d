// What the tests with written-out cases share.

import lookback { Cutoff, Policy, SeveralPeriods, Sums }
import time { Date, YearMonth }
import lookback/calendars { Week }

pub fn date(year: Int, number: Int, day: Int) -> Date { Date { year, month: number, day } }

pub fn week(year: Int, number: Int) -> Week { Week.of(year, number) else panic("no such week") }

pub fn month(year: Int, number: Int) -> YearMonth { YearMonth { year, month: number } }

pub fn sums(current: Int?, earlier: Int?) -> Sums { Sums { current, earlier } }

pub const march_10 = Cutoff { period: month(2027, 3), elapsed: 10, portion: :same_time }

// This policy refuses nothing.
pub const reporting = Policy {
  no_period: :report,
  several_periods: :report,
  several_items: :together,
}

pub const one_item_each = Policy { ..reporting, several_items: :refuse }

pub fn choosing(several_periods: SeveralPeriods) -> Policy {
  Policy { ..reporting, several_periods }
}
