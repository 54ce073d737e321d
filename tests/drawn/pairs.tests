// Tries pairs on drawn calls, against their model and against themselves shuffled.

import lookback { Pair, Policy, Portion }
import random
import ./actual { actual }
import ./calls { Answer, Calendar, Call, Row, answer }
import ./draws { awkward_calendar, draw_calls, draw_policy, shuffled }
import ./pairs_model

fn expected(call: Call) -> Answer { answer(() => :pairs(pairs_model.pairs(call))) }

test "pairs agree with the model" (
  calendar: Calendar,
  policy: Policy,
  portion: Portion,
  seed: u64,
) {
  var rng = random.new(seed)
  for call in draw_calls(calendar, policy, portion, edit rng) {
    expect actual(call) == expected(call)
  }
}

fn kinds_of_answer(given: Answer) -> List<Text> {
  match given {
    :pairs(made) => made.map(kind_of_pair)
    :refused(:no_period(_)) => ["refused: no period"]
    :refused(:several_periods(_)) => ["refused: several periods"]
    :refused(:several_items(_, _)) => ["refused: several items"]
    :refused(:not_earlier(_)) => ["refused: not earlier"]
    :refused(:cutoff_outside(_)) => ["refused: cutoff outside"]
    :refused(:item_outside(_, _)) => ["refused: item outside"]
    else => panic("plain pairs have no such answer")
  }
}

fn kind_of_pair(pair: Pair<Row, Int, Int>) -> Text {
  match pair.counterpart {
    :found(parts) => if parts[0].cutoff is none { "whole" } else { "cut" }
    :missing(:no_period) => "no period"
    :missing(:no_items(_)) => "no items"
    :missing(:nothing_by_cutoff(_)) => "nothing by cutoff"
    :ambiguous(_) => "ambiguous"
  }
}

// A change to the draws could leave the tests here passing, with a kind of answer never tried.
test "the draws reach all twelve kinds of answer, on a calendar with a period of length 0" {
  var rng = random.new(1), seen = Set<Text>()
  for _ in 0..200 {
    policy = draw_policy(edit rng)
    for call in draw_calls(awkward_calendar, policy, Portion.all[rng.below(2)], edit rng) {
      given = actual(call)
      expect given == expected(call)
      seen.extend(kinds_of_answer(given))
    }
  }

  expect seen.size == 12
}

test "shuffling changes no pairing and no refusal" (
  calendar: Calendar,
  policy: Policy,
  portion: Portion,
  seed: u64,
) {
  var rng = random.new(seed)
  for call in draw_calls(calendar, policy, portion, edit rng) {
    expect actual(shuffled(call, edit rng)).sorted_by_id() == actual(call)
  }
}
