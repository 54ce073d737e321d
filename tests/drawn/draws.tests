// Draws calls at random. A call starts as one for pairs, and may then be given a span or
// corrections.

import lookback { Cutoff, NoPeriod, Policy, Portion, SeveralItems, SeveralPeriods }
import random
import lookback/newest { References }
import ./calls { Calendar, Call, Corrections, Equality, Row, Span, WrongStep }

// It has each kind of step, a wrong one, and a period of length 0.
pub const awkward_calendar = Calendar {
  steps: [:one(0), :nothing, :two(1, 0), :one(0), :three(0, 2, 0)],
  lengths: [9, 0, 7, 4, 5],
  wrong_step: WrongStep { period: 3, is_ahead: false, is_first: false },
}

pub fn draw_policy(edit rng: random.Rng) -> Policy {
  Policy {
    no_period: NoPeriod.all[rng.below(2)],
    several_periods: SeveralPeriods.all[rng.below(5)],
    several_items: SeveralItems.all[rng.below(2)],
  }
}

// A mistake usually ends in a refusal too, so each input is tried without any, and then with some.
pub fn draw_calls(
  calendar: Calendar,
  drawn: Policy,
  portion: Portion,
  edit rng: random.Rng,
) -> List<Call> {
  rows = draw_rows(calendar, edit rng)
  var stray_rows = copy rows
  for edit row in stray_rows {
    if rng.below(16) == 0 {
      row.elapsed = draw_stray_time(calendar, edit rng, row.period)
    }
  }

  var calls = List<Call>()
  for policy in [drawn, lenient(drawn)] {
    now = draw_cutoff(calendar, edit rng, portion)
    for cutoff in [none, some(now)] {
      calls.push(Call { rows, calendar: Calendar { ..calendar, wrong_step: none }, policy, cutoff })
      calls.push(Call { rows: stray_rows, calendar, policy, cutoff })
    }

    stray = Cutoff { ..now, elapsed: draw_stray_time(calendar, edit rng, now.period) }
    calls.push(Call { rows: stray_rows, calendar, policy, cutoff: stray })
  }

  calls
}

// Draws up to 40 rows, so that some inputs are full of gaps and others have none.
fn draw_rows(calendar: Calendar, edit rng: random.Rng) -> List<Row> {
  List.filled_by(rng.below(41), id => {
    period = rng.below(5)
    Row { series: rng.below(2), period, elapsed: rng.below(calendar.lengths[period] + 1), id }
  })
}

fn draw_cutoff(calendar: Calendar, edit rng: random.Rng, portion: Portion) -> Cutoff<Int> {
  period = rng.below(5)
  Cutoff { period, elapsed: rng.below(calendar.lengths[period] + 1), portion }
}

// A time just before the period's start, or just after its end.
fn draw_stray_time(calendar: Calendar, edit rng: random.Rng, period: Int) -> Int {
  if rng.below(2) == 0 { -1 } else { calendar.lengths[period] + 1 }
}

// Most generated policies end in a refusal, so each input is also tried with one that never does.
fn lenient(policy: Policy) -> Policy {
  several_periods = if policy.several_periods == :refuse {
    :together
  } else {
    policy.several_periods
  }

  Policy { no_period: :report, several_periods, several_items: :together }
}

// One call in four has amounts so large that some of their sums don't fit.
pub fn with_span(take call: Call, edit rng: random.Rng) -> Call {
  var drawn = call
  is_huge = rng.below(4) == 0
  huge = [Int.max_value(), Int.min_value(), -Int.max_value()]
  for edit row in drawn.rows {
    row.amount = if is_huge and rng.below(4) == 0 { huge[rng.below(3)] } else { rng.below(21) - 10 }
  }

  drawn.span = Span {
    periods: List.filled_by(rng.below(5), _ => rng.below(5)),
    incomplete: List.filled_by(rng.below(4), _ => (rng.below(2), rng.below(5))),
  }

  drawn
}

// Half of these calls have a span too. Some have one reference, and some have so few revisions that
// ties are common. A few rows are sent twice. References that hold across the input are more
// varied, or few rows would be kept.
pub fn with_corrections(take call: Call, edit rng: random.Rng) -> Call {
  var drawn = if rng.below(2) == 0 { with_span(call, edit rng) } else { call }
  references = References.all[rng.below(2)]
  drawn.corrections = Corrections { references, equality: Equality.all[rng.below(3)] }

  reference_count = 1 + rng.below(if references == :across_input { 30 } else { 3 })
  revision_count = [3, 20, 1000][rng.below(3)]
  for edit row in drawn.rows {
    row.reference = rng.below(reference_count)
    row.revision = rng.below(revision_count) - revision_count / 2
  }

  drawn.rows += drawn.rows.filter(_ => rng.below(8) == 0)
  for _ in 0..rng.below(3) { send_again(edit drawn, edit rng) }
  drawn
}

// Sends a row again at the same revision, under a new id, and with at most one other change.
fn send_again(edit call: Call, edit rng: random.Rng) {
  original = rng.choice(call.rows) else return
  var row = Row { ..original, id: call.rows.size }
  match rng.below(6) {
    0 => row.amount = rng.below(21) - 10
    1 => row.elapsed = rng.below(call.calendar.lengths[row.period] + 1)
    2 => row.series = 1 - row.series
    3 => row.period = rng.below(5)
    else => {}
  }

  call.rows.push(row)
}

pub fn shuffled(take call: Call, edit rng: random.Rng) -> Call {
  var other = call
  rng.shuffle(edit other.rows)
  if edit other.span is some(span) { rng.shuffle(edit span.periods) }
  other
}
