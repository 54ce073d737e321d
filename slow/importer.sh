#!/bin/sh
# A program that says `must not panic` has to be able to use the package. It's judged more strictly
# than the programs in this project are, so this adds the package to a project of its own.
#
# Run it from the package's folder. Adding the package takes over two minutes if no proof is cached.
set -eu
package=$PWD
project=$(mktemp -d)
trap 'rm -rf "$project"' EXIT
cd "$project"
stet new . tool empty > /dev/null
stet add "$package" reports/lookback > /dev/null

cat > src/main.stet <<'END'
must not panic

import reports/lookback { Cutoff, Policy }
import reports/lookback/calendars
import reports/lookback/newest
import time { Date }

type Sale { day: Date, receipt: Text, revision: Int }

fn main() {
  today = Date { year: 2027, month: 12, day: 10 }
  pairs = lookback.compare_to_date(
    [today],
    day => (0, day.year_month()),
    calendars.same_month_last_year,
    Policy { no_period: :report, several_periods: :report, several_items: :together },
    Cutoff { period: today.year_month(), elapsed: today.day, portion: :same_time },
    day => day.day,
    calendars.days_in_month,
  )

  for pair in pairs { Console.print("{pair.period}") }

  report = lookback.compare_span_to_date(
    [today],
    day => (0, day.year_month()),
    calendars.same_month_last_year,
    Policy { no_period: :report, several_periods: :report, several_items: :together },
    Cutoff { period: today.year_month(), elapsed: today.day, portion: :same_time },
    day => day.day,
    calendars.days_in_month,
    [today.year_month()],
    day => day.year,
    (_, month) => month.month == 1,
  )

  for line in report.lines { Console.print("{line.period}") }

  corrected = newest.compare_span_to_date(
    [Sale { day: today, receipt: "A7", revision: 2 }],
    sale => (0, sale.day.year_month()),
    calendars.same_month_last_year,
    Policy { no_period: :report, several_periods: :report, several_items: :together },
    Cutoff { period: today.year_month(), elapsed: today.day, portion: :same_time },
    sale => sale.day.day,
    calendars.days_in_month,
    [today.year_month()],
    sale => sale.day.year,
    (_, _) => false,
    sale => sale.receipt,
    sale => sale.revision,
    references: :across_input,
  )

  for line in corrected.lines { Console.print("{line.period}") }
}
END
stet prove

# If one of the package's guards needed a claim, this program would have to prove the package's
# claims again for its own types, which is slow and might not succeed.
if stet check 2>&1 | grep 'need.* claim'; then exit 1; fi
