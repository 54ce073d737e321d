// A slow model of a span, written from README.md and NOTES.md. It calls none of the package's code,
// and takes its counterparts from the model of pairs, since those have to be the same.

import lookback { CounterpartSum, Cutoff, Kind, Line, Refusal, Report, Sums, Totals }
import ./calls { Call, Row, Span }
import ./pairs_model

// A line, with the amounts that count on each of its sides.
data Tally { line: Line<Int, Int>, current: List<Int>, earlier: List<Int> }

pub fn report(call: Call, span: Span) -> Report<Int, Int> {
  last = call.cutoff?.period else 4
  reached = List.filled_by(last + 1, i => i).filter(period => span.periods.has(period))
  check(call, reached)

  tallies =
    [0, 1].flat_map(series => reached.filter_map(period => tally(call, span, series, period)))
  Report {
    lines: tallies.map(one => one.line),
    totals: totals(tallies),
    by_series: totals_by(tallies, line => line.series),
    by_period: totals_by(tallies, line => line.period),
  }
}

// Fails with the first refusal that's due, in the order that NOTES.md gives.
pub fn check(call: Call, span: [Int]) {
  if call.cutoff is some(now) { pairs_model.check_times([], call.calendar, now) }

  earlier = span.flat_map(period => chosen(call, period))
  for period in -1..5 {
    if earlier.count(other => other == period) > 1 { fail Refusal.chosen_twice("{period}") }
  }

  rows = call.rows.filter(row => span.has(row.period) or earlier.has(row.period))
  if call.cutoff is some(now) { pairs_model.check_times(rows, call.calendar, now) }
  for series in 0..2 {
    for period in 0..5 {
      count = rows.count(row => row.key() == (series, period) and is_reached(call, row))
      if count > 1 and call.policy.several_items == :refuse {
        fail Refusal.several_items("{series}", "{period}")
      }
    }
  }
}

// The periods that a pair would be given, if none of them lacked items.
pub fn chosen(call: Call, period: Int) -> List<Int> {
  one_in_each = List.filled_by(6, id => Row { series: 0, period: id - 1, elapsed: 0, id })
  counterpart = pairs_model.counterpart_of(one_in_each, period, call.calendar, call.policy, none)
  if counterpart is :found(parts) { parts.map(part => part.period) } else { [] }
}

pub fn is_reached(call: Call, row: Row) -> Bool {
  now = call.cutoff else return true
  row.period != now.period or row.elapsed <= now.elapsed
}

fn tally(call: Call, span: Span, series: Int, period: Int) -> Tally? {
  var unfinished: Cutoff<Int>? = none
  if call.cutoff is some(now)
      and now.period == period
      and now.elapsed < call.calendar.lengths[period] {
    unfinished = now
  }

  rows = call.rows.filter(row => row.series == series)
  periods = chosen(call, period)
  var current = List<Int>(), earlier = List<Int>()
  for row in rows {
    if row.period == period and is_reached(call, row) { current.push(row.amount) }
    is_late = unfinished is some(now)
      and row.elapsed > pairs_model.matching_cutoff(call.calendar, now, row.period)
    if periods.has(row.period) and not is_late { earlier.push(row.amount) }
  }

  if current.is_empty() and earlier.is_empty() { return none }

  paired = pairs_model.counterpart_of(rows, period, call.calendar, call.policy, unfinished)
  counterpart: CounterpartSum<Int> = match paired {
    :found(parts) => {
      amounts = parts.flat_map(part => part.items).map(row => row.amount)
      :found(parts.map(part => part.period), total(amounts) else panic("a part has items"))
    }
    :missing(gap) => :missing(gap)
    :ambiguous(several) => :ambiguous(several)
  }

  is_complete = (periods + [period]).all(other => not span.incomplete.has((series, other)))
  kind = kind_of(current.size > 0, earlier.size > 0, paired is :found(_), is_complete)
  Tally {
    line: Line { series, period, kind, current: total(current), counterpart },
    current,
    earlier,
  }
}

table kind_of(has_current: Bool, has_earlier: Bool, is_found: Bool, is_complete: Bool) -> Kind {
  true  | _     | true | true => :like_for_like
  _     | false | _    | _    => :current_only
  false | _     | true | _    => :earlier_only
  _     | _     | _    | _    => :incomplete
}

fn totals_by(tallies: [Tally], key_of: fn(Line<Int, Int>) -> Int) -> List<(Int, Totals)> {
  keys = [0, 1, 2, 3, 4].filter(key => tallies.any(one => key_of(one.line) == key))
  keys.map(key => (key, totals(tallies.filter(one => key_of(one.line) == key))))
}

fn totals(tallies: [Tally]) -> Totals {
  Totals {
    like_for_like: sums(tallies.filter(one => one.line.kind == :like_for_like)),
    current_only: sums(tallies.filter(one => one.line.kind == :current_only)),
    earlier_only: sums(tallies.filter(one => one.line.kind == :earlier_only)),
    incomplete: sums(tallies.filter(one => one.line.kind == :incomplete)),
    all: sums(tallies),
  }
}

fn sums(tallies: [Tally]) -> Sums {
  Sums {
    current: total(tallies.flat_map(one => one.current)),
    earlier: total(tallies.flat_map(one => one.earlier)),
  }
}

fn total(amounts: [Int]) -> Int? {
  if amounts.is_empty() { return none }
  sum = amounts.sum(amount => i128(amount))
  if sum < Int.min_value() or sum > Int.max_value() { fail Refusal.sum_too_large }
  Int(sum)
}
