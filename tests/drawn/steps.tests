// A step may be slow, or change its mind, so a call asks it at most once about a period.

import lookback { Policy, Portion }
import random
import ./actual { actual_by }
import ./calls { Calendar, Call, Span }
import ./draws { draw_calls, with_corrections }
import ./newest_model
import ./pairs_model
import ./span_model

// The periods that pairs have to ask about: those that get a pair, up to the first refusal.
fn due_for_pairs(call: Call) -> List<Int> {
  var due = List<Int>()
  if call.cutoff is some(now) {
    pairs_model.check_times(call.rows, call.calendar, now) catch _ { return due }
  }

  for series in 0..2 {
    for period in 0..=(call.cutoff?.period else 4) {
      count = call.rows.count(row => {
        row.key() == (series, period) and span_model.is_reached(call, row)
      })

      if count == 0 { continue }
      if count > 1 and call.policy.several_items == :refuse { return due }
      due.push_unique(period)
      _ = span_model.chosen(call, period) catch _ { return due }
    }
  }

  due
}

// A span has to ask about its own periods, up to the cutoff's or the first that's refused.
fn due_for_span(call: Call, span: Span) -> List<Int> {
  var due = List<Int>()
  if call.cutoff is some(now) {
    pairs_model.check_times([], call.calendar, now) catch _ { return due }
  }

  for period in 0..=(call.cutoff?.period else 4) {
    if not span.periods.has(period) { continue }
    due.push(period)
    _ = span_model.chosen(call, period) catch _ { return due }
  }

  due
}

test "each comparison asks the step once about each period that it needs, and about no other" (
  calendar: Calendar,
  policy: Policy,
  portion: Portion,
  is_newest: Bool,
  seed: u64,
) {
  var rng = random.new(seed)
  for plain in draw_calls(calendar, policy, portion, edit rng) {
    var call = with_corrections(plain, edit rng), questions = List<Int>()
    if not is_newest { call.corrections = none }
    given = actual_by(call, period => {
      questions.push(period)
      call.calendar.step_back(period)
    })

    due: List<Int> = if call.span is some(span) {
      due_for_span(call, span)
    } else if not is_newest {
      due_for_pairs(call)
    } else if given is :tied(_) {
      []
    } else {
      due_for_pairs(Call { ..call, rows: newest_model.kept_rows(call) })
    }

    expect Set.of(questions) == Set.of(due)
    expect questions.size == due.size
  }
}
