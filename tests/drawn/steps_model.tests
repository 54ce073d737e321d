// A slow model of which periods a call has to ask its step about.

import ./calls { Call, Span }
import ./newest_model
import ./pairs_model
import ./span_model

pub fn due_questions(call: Call) -> List<Int> {
  if call.span is some(span) { return due_for_span(call, span) }
  if call.corrections is none { return due_for_pairs(call) }

  // A tie refuses pairs before any is made.
  if newest_model.expected(call) is :tied(_) { return [] }
  due_for_pairs(Call { ..call, rows: newest_model.kept_rows(call) })
}

// The periods that pairs have to ask about: those that get a pair, up to the first refusal.
fn due_for_pairs(call: Call) -> List<Int> {
  var due = List<Int>()
  if call.cutoff is some(now) {
    pairs_model.check_times(call.rows, call.calendar, now) catch _ { return due }
  }

  for series in 0..2 {
    for period in 0..=(call.cutoff?.period else 4) {
      count = call.rows.count(row => {
        row.key() == (series, period) and span_model.is_reached(call, row)
      })

      if count == 0 { continue }
      if count > 1 and call.policy.several_items == :refuse { return due }
      due.push_unique(period)
      _ = span_model.chosen(call, period) catch _ { return due }
    }
  }

  due
}

// A span has to ask about its own periods, up to the cutoff's or the first that's refused.
fn due_for_span(call: Call, span: Span) -> List<Int> {
  var due = List<Int>()
  if call.cutoff is some(now) {
    pairs_model.check_times([], call.calendar, now) catch _ { return due }
  }

  for period in 0..=(call.cutoff?.period else 4) {
    if not span.periods.has(period) { continue }
    due.push(period)
    _ = span_model.chosen(call, period) catch _ { return due }
  }

  due
}
