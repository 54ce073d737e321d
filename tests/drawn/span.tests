// Tries spans on drawn calls, against their model and against themselves shuffled.

import lookback { Line, Policy, Portion }
import random
import ./actual { actual }
import ./calls { Answer, Calendar, Call, answer }
import ./draws { awkward_calendar, draw_calls, draw_policy, shuffled, with_span }
import ./span_model

fn expected(call: Call) -> Answer {
  span = call.span else panic("every call here has a span")
  answer(() => :report(span_model.report(call, span)))
}

test "a span agrees with the model" (
  calendar: Calendar,
  policy: Policy,
  portion: Portion,
  seed: u64,
) {
  var rng = random.new(seed)
  for plain in draw_calls(calendar, policy, portion, edit rng) {
    call = with_span(plain, edit rng)
    expect actual(call) == expected(call)
  }
}

test "shuffling the items or the span changes no line, total or refusal" (
  calendar: Calendar,
  policy: Policy,
  portion: Portion,
  seed: u64,
) {
  var rng = random.new(seed)
  for plain in draw_calls(calendar, policy, portion, edit rng) {
    call = with_span(plain, edit rng)
    expect actual(shuffled(call, edit rng)) == actual(call)
  }
}

fn kinds_of_answer(given: Answer) -> List<Text> {
  match given {
    :report(made) => made.lines.map(kind_of_line)
    :refused(:no_period(_)) => ["no period"]
    :refused(:several_periods(_)) => ["several periods"]
    :refused(:several_items(_, _)) => ["several items"]
    :refused(:not_earlier(_)) => ["not earlier"]
    :refused(:cutoff_outside(_)) => ["cutoff outside"]
    :refused(:item_outside(_, _)) => ["item outside"]
    :refused(:chosen_twice(_)) => ["chosen twice"]
    :refused(:sum_too_large) => ["sum too large"]
    :pairs(_) | :tied(_) => panic("a plain span has no such answer")
  }
}

fn kind_of_line(line: Line<Int, Int>) -> Text {
  counterpart = match line.counterpart {
    :found(_, _) => "found"
    :missing(:no_period) => "no period"
    :missing(:no_items(_)) => "no items"
    :missing(:nothing_by_cutoff(_)) => "nothing by cutoff"
    :ambiguous(_) => "ambiguous"
  }

  "{line.kind.name}: {counterpart}"
}

// A change to the draws could leave the tests here passing, with a kind of answer never tried.
test "the draws reach all eight refusals, and all nine pairings of a kind with a counterpart" {
  var rng = random.new(1), seen = Set<Text>()
  for _ in 0..500 {
    policy = draw_policy(edit rng)
    for plain in draw_calls(awkward_calendar, policy, Portion.all[rng.below(2)], edit rng) {
      call = with_span(plain, edit rng)
      given = actual(call)
      expect given == expected(call)
      seen.extend(kinds_of_answer(given))
    }
  }

  expect seen.size == 8 + 9
}
