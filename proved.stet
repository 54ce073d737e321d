// This file is only here for its proofs. A generic function is proved for the types and functions
// that it's given, so here the calendar is a table, which can describe any calendar at all.

import ./lookback { Cutoff, Pair, Policy }

pub data Row { series: Int, period: Int, elapsed: Int, value: Int }

pub data Calendar { steps: Map<Int, List<Int>>, lengths: Map<Int, Size> }

pub fn key_of(row: Row) -> (Int, Int) { (row.series, row.period) }

pub fn Calendar.step_back(self, period: Int) -> List<Int> { @steps.get(period) else [] }

pub fn compare(rows: [Row], calendar: Calendar, policy: Policy) -> List<Pair<Row, Int, Int>> {
  lookback.compare(rows, key_of, period => calendar.step_back(period), policy)
}

pub fn Calendar.length_of(self, period: Int) -> Size { @lengths.get(period) else 0 }

pub fn compare_to_date(
  rows: [Row],
  calendar: Calendar,
  policy: Policy,
  cutoff: Cutoff<Int>,
) -> List<Pair<Row, Int, Int>> {
  lookback.compare_to_date(
    rows,
    key_of,
    period => calendar.step_back(period),
    policy,
    cutoff,
    row => row.elapsed,
    period => calendar.length_of(period),
  )
}
