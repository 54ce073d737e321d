// A step may be slow, or change its mind, so a call asks it at most once about a period.

import lookback { Policy, Portion }
import random
import ./model { Calendar, Call }
import ./newest_model { Answer, NewestCall }
import ./span_model { SpanCall }

// The periods that pairs have to ask about: those that get a pair, up to the first refusal.
fn due_for_pairs(call: Call) -> List<Int> {
  var due = List<Int>()
  if call.cutoff is some(now) {
    model.model_check_times(call.rows, call.calendar, now) catch _ { return due }
  }

  for series in 0..2 {
    for period in 0..=(call.cutoff?.period else 4) {
      count = call.rows.count(row => {
        model.key_of(row) == (series, period) and span_model.is_reached(call, row)
      })

      if count == 0 { continue }
      if count > 1 and call.policy.several_items == :refuse { return due }
      due.push_unique(period)
      _ = span_model.chosen(call, period) catch _ { return due }
    }
  }

  due
}

// A span has to ask about its own periods, up to the cutoff's or the first that's refused.
fn due_for_span(asked: SpanCall) -> List<Int> {
  call = asked.call
  var due = List<Int>()
  if call.cutoff is some(now) {
    model.model_check_times([], call.calendar, now) catch _ { return due }
  }

  for period in 0..=(call.cutoff?.period else 4) {
    if not asked.span.has(period) { continue }
    due.push(period)
    _ = span_model.chosen(call, period) catch _ { return due }
  }

  due
}

fn ask(versions: NewestCall, is_newest: Bool, step_back: fn(Int) -> List<Int>) -> Answer {
  if is_newest { return versions.actual_by(step_back) }
  if versions.is_span {
    return :report(span_model.actual_by(versions.asked, step_back))
  }

  :pairs(model.actual_by(versions.asked.call, step_back))
}

test "each comparison asks the step once about each period that it needs, and about no other" (
  calendar: Calendar,
  drawn: Policy,
  portion: Portion,
  is_newest: Bool,
  seed: u64,
) {
  var rng = random.new(seed)
  for plain in model.draw_calls(calendar, drawn, portion, edit rng) {
    versions = newest_model.draw_newest(plain, edit rng)
    asked = versions.asked
    var questions = List<Int>()
    given = newest_model.answer(() => ask(versions, is_newest, period => {
      questions.push(period)
      plain.calendar.step_back(period)
    }))

    due: List<Int> = if versions.is_span {
      due_for_span(asked)
    } else if not is_newest {
      due_for_pairs(asked.call)
    } else if given is :tied(_) {
      []
    } else {
      due_for_pairs(Call { ..asked.call, rows: versions.kept() })
    }

    expect Set.of(questions) == Set.of(due)
    expect questions.size == due.size
  }
}
