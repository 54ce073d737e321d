// Compares a span's report with a slow model that was written from the ticket's words. It uses the
// calendars and calls of model.tests, and its counterparts too, since those have to be the same.

import ./model { Calendar, Call, Row, WrongStep }
import lookback {
  CounterpartSum, Cutoff, Kind, Line, NoPeriod, Policy, Portion, Refusal, Report, SeveralItems,
  SeveralPeriods, Sums, Totals,
}
import random

// A row's amount is at its id.
pub data SpanCall { call: Call, span: List<Int>, amounts: List<Int>, incomplete: List<(Int, Int)> }

fn actual(asked: SpanCall) -> Report<Int, Int> {
  actual_by(asked, period => asked.call.calendar.step_back(period))
}

pub fn actual_by(asked: SpanCall, step_back: fn(Int) -> List<Int>) -> Report<Int, Int> {
  Call { rows, calendar, policy, cutoff } = asked.call
  now = cutoff else return lookback.compare_span(
    rows,
    model.key_of,
    step_back,
    policy,
    asked.span,
    row => asked.amounts[row.id],
    (series, period) => asked.incomplete.has((series, period)),
  )

  lookback.compare_span_to_date(
    rows,
    model.key_of,
    step_back,
    policy,
    now,
    row => row.elapsed,
    period => calendar.lengths[period],
    asked.span,
    row => asked.amounts[row.id],
    (series, period) => asked.incomplete.has((series, period)),
  )
}

// A line, with the amounts that count on each of its sides.
data Tally { line: Line<Int, Int>, current: List<Int>, earlier: List<Int> }

pub fn expected(asked: SpanCall) -> Report<Int, Int> {
  last = asked.call.cutoff?.period else 4
  span = List.filled_by(last + 1, i => i).filter(period => asked.span.has(period))
  check(asked.call, span)

  tallies = [0, 1].flat_map(series => span.filter_map(period => tally(asked, series, period)))
  Report {
    lines: tallies.map(one => one.line),
    totals: totals(tallies),
    by_series: totals_by(tallies, line => line.series),
    by_period: totals_by(tallies, line => line.period),
  }
}

// Fails with the first refusal that's due, in the order that NOTES.md gives.
pub fn check(call: Call, span: [Int]) {
  if call.cutoff is some(now) { model.model_check_times([], call.calendar, now) }

  earlier = span.flat_map(period => chosen(call, period))
  for period in -1..5 {
    if earlier.count(other => other == period) > 1 { fail Refusal.chosen_twice("{period}") }
  }

  rows = call.rows.filter(row => span.has(row.period) or earlier.has(row.period))
  if call.cutoff is some(now) { model.model_check_times(rows, call.calendar, now) }
  for series in 0..2 {
    for period in 0..5 {
      count = rows.count(row => model.key_of(row) == (series, period) and is_reached(call, row))
      if count > 1 and call.policy.several_items == :refuse {
        fail Refusal.several_items("{series}", "{period}")
      }
    }
  }
}

// The periods that a pair would be given, if none of them lacked items.
pub fn chosen(call: Call, period: Int) -> List<Int> {
  one_in_each = List.filled_by(6, id => Row { series: 0, period: id - 1, elapsed: 0, id })
  counterpart = model.model_counterpart(one_in_each, period, call.calendar, call.policy, none)
  if counterpart is :found(parts) { parts.map(part => part.period) } else { [] }
}

pub fn is_reached(call: Call, row: Row) -> Bool {
  now = call.cutoff else return true
  row.period != now.period or row.elapsed <= now.elapsed
}

fn tally(asked: SpanCall, series: Int, period: Int) -> Tally? {
  call = asked.call
  var unfinished: Cutoff<Int>? = none
  if call.cutoff is some(now)
      and now.period == period
      and now.elapsed < call.calendar.lengths[period] {
    unfinished = now
  }

  rows = call.rows.filter(row => row.series == series)
  periods = chosen(call, period)
  var current = List<Int>(), earlier = List<Int>()
  for row in rows {
    if row.period == period and is_reached(call, row) { current.push(asked.amounts[row.id]) }
    is_late =
      unfinished is some(now) and row.elapsed > model.model_cutoff(call.calendar, now, row.period)
    if periods.has(row.period) and not is_late { earlier.push(asked.amounts[row.id]) }
  }

  if current.is_empty() and earlier.is_empty() { return none }

  paired = model.model_counterpart(rows, period, call.calendar, call.policy, unfinished)
  counterpart: CounterpartSum<Int> = match paired {
    :found(parts) => {
      amounts = parts.flat_map(part => part.items).map(row => asked.amounts[row.id])
      :found(parts.map(part => part.period), total(amounts) else panic("a part has items"))
    }
    :missing(gap) => :missing(gap)
    :ambiguous(several) => :ambiguous(several)
  }

  is_complete = (periods + [period]).all(other => not asked.incomplete.has((series, other)))
  kind = kind_of(current.size > 0, earlier.size > 0, paired is :found(_), is_complete)
  Tally {
    line: Line { series, period, kind, current: total(current), counterpart },
    current,
    earlier,
  }
}

table kind_of(has_current: Bool, has_earlier: Bool, is_found: Bool, is_complete: Bool) -> Kind {
  true  | _     | true | true => :like_for_like
  _     | false | _    | _    => :current_only
  false | _     | true | _    => :earlier_only
  _     | _     | _    | _    => :incomplete
}

fn totals_by(tallies: [Tally], key_of: fn(Line<Int, Int>) -> Int) -> List<(Int, Totals)> {
  keys = [0, 1, 2, 3, 4].filter(key => tallies.any(one => key_of(one.line) == key))
  keys.map(key => (key, totals(tallies.filter(one => key_of(one.line) == key))))
}

fn totals(tallies: [Tally]) -> Totals {
  Totals {
    like_for_like: sums(tallies.filter(one => one.line.kind == :like_for_like)),
    current_only: sums(tallies.filter(one => one.line.kind == :current_only)),
    earlier_only: sums(tallies.filter(one => one.line.kind == :earlier_only)),
    incomplete: sums(tallies.filter(one => one.line.kind == :incomplete)),
    all: sums(tallies),
  }
}

fn sums(tallies: [Tally]) -> Sums {
  Sums {
    current: total(tallies.flat_map(one => one.current)),
    earlier: total(tallies.flat_map(one => one.earlier)),
  }
}

fn total(amounts: [Int]) -> Int? {
  if amounts.is_empty() { return none }
  sum = amounts.sum(amount => i128(amount))
  if sum < Int.min_value() or sum > Int.max_value() { fail Refusal.sum_too_large }
  Int(sum)
}

// One call in four has amounts so large that some of their sums don't fit.
pub fn draw_span(call: Call, edit rng: random.Rng) -> SpanCall {
  is_huge = rng.below(4) == 0
  huge = [Int.max_value(), Int.min_value(), -Int.max_value()]
  amounts = List.filled_by(call.rows.size, _ => {
    if is_huge and rng.below(4) == 0 { huge[rng.below(3)] } else { rng.below(21) - 10 }
  })

  span = List.filled_by(rng.below(5), _ => rng.below(5))
  incomplete = List.filled_by(rng.below(4), _ => (rng.below(2), rng.below(5)))
  SpanCall { call, span, amounts, incomplete }
}

type Answer = given(Report<Int, Int>) | refused(Refusal)

fn answer(report: fn() -> Report<Int, Int> fails Refusal) -> Answer {
  given = report() catch refusal { return :refused(refusal) }
  :given(given)
}

test "a span agrees with the model" (
  calendar: Calendar,
  drawn: Policy,
  portion: Portion,
  seed: u64,
) {
  var rng = random.new(seed)
  for call in model.draw_calls(calendar, drawn, portion, edit rng) {
    asked = draw_span(call, edit rng)
    expect answer(() => actual(asked)) == answer(() => expected(asked))
  }
}

test "shuffling the items or the span changes no line, total or refusal" (
  calendar: Calendar,
  drawn: Policy,
  portion: Portion,
  seed: u64,
) {
  var rng = random.new(seed)
  for call in model.draw_calls(calendar, drawn, portion, edit rng) {
    asked = draw_span(call, edit rng)
    var shuffled = copy asked
    rng.shuffle(edit shuffled.call.rows)
    rng.shuffle(edit shuffled.span)
    expect answer(() => actual(shuffled)) == answer(() => actual(asked))
  }
}

fn kinds_of_answer(given: Answer) -> List<Text> {
  match given {
    :given(report) => report.lines.map(kind_of_line)
    :refused(:no_period(_)) => ["no period"]
    :refused(:several_periods(_)) => ["several periods"]
    :refused(:several_items(_, _)) => ["several items"]
    :refused(:not_earlier(_)) => ["not earlier"]
    :refused(:cutoff_outside(_)) => ["cutoff outside"]
    :refused(:item_outside(_, _)) => ["item outside"]
    :refused(:chosen_twice(_)) => ["chosen twice"]
    :refused(:sum_too_large) => ["sum too large"]
  }
}

fn kind_of_line(line: Line<Int, Int>) -> Text {
  counterpart = match line.counterpart {
    :found(_, _) => "found"
    :missing(:no_period) => "no period"
    :missing(:no_items(_)) => "no items"
    :missing(:nothing_by_cutoff(_)) => "nothing by cutoff"
    :ambiguous(_) => "ambiguous"
  }

  "{line.kind.name}: {counterpart}"
}

// A change to the draws could leave the tests here passing, with a kind of answer never tried.
test "the draws reach all eight refusals, and all nine pairings of a kind with a counterpart" {
  calendar = Calendar {
    steps: [:one(0), :nothing, :two(1, 0), :one(0), :three(0, 2, 0)],
    lengths: [9, 0, 7, 4, 5],
    wrong_step: WrongStep { period: 3, is_ahead: false, is_first: false },
  }

  var rng = random.new(1), seen = Set<Text>()
  for _ in 0..500 {
    policy = Policy {
      no_period: NoPeriod.all[rng.below(2)],
      several_periods: SeveralPeriods.all[rng.below(5)],
      several_items: SeveralItems.all[rng.below(2)],
    }

    for call in model.draw_calls(calendar, policy, Portion.all[rng.below(2)], edit rng) {
      asked = draw_span(call, edit rng)
      given = answer(() => actual(asked))
      expect given == answer(() => expected(asked))
      seen.extend(kinds_of_answer(given))
    }
  }

  expect seen.size == 8 + 9
}
