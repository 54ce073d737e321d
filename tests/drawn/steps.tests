// A step may be slow, or change its mind, so a call asks it at most once about a period.

import lookback { Policy, Portion }
import random
import ./actual { actual_by }
import ./calls { Calendar }
import ./draws { draw_calls, with_corrections }
import ./steps_model { due_questions }

test "each comparison asks the step once about each period that it needs, and about no other" (
  calendar: Calendar,
  policy: Policy,
  portion: Portion,
  is_newest: Bool,
  seed: u64,
) {
  var rng = random.new(seed)
  for plain in draw_calls(calendar, policy, portion, edit rng) {
    var call = with_corrections(plain, edit rng), questions = List<Int>()
    if not is_newest { call.corrections = none }
    _ = actual_by(call, period => {
      questions.push(period)
      call.calendar.step_back(period)
    })

    due = due_questions(call)
    expect Set.of(questions) == Set.of(due)
    expect questions.size == due.size
  }
}
