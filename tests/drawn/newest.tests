// Tries `newest` on drawn calls, against its model and against itself shuffled.

import lookback { Policy, Portion }
import random
import lookback/newest { References }
import ./actual { actual }
import ./calls { Calendar }
import ./draws { awkward_calendar, draw_calls, shuffled, with_corrections }
import ./newest_model { expected, tied_rows }

test "the newest alone agrees with the model" (
  calendar: Calendar,
  policy: Policy,
  portion: Portion,
  seed: u64,
) {
  var rng = random.new(seed)
  for plain in draw_calls(calendar, policy, portion, edit rng) {
    call = with_corrections(plain, edit rng)
    expect actual(call) == expected(call)
  }
}

test "shuffling the versions changes no pairing, report, tie or refusal" (
  calendar: Calendar,
  policy: Policy,
  portion: Portion,
  seed: u64,
) {
  var rng = random.new(seed)
  for plain in draw_calls(calendar, policy, portion, edit rng) {
    var call = with_corrections(plain, edit rng)

    // Pairs hand back the first copy of a repeat, so its copies have to be the same row.
    if edit call.corrections is some(corrections) {
      if call.span is none and corrections.equality == :by_reference {
        corrections.equality = :by_id
      }
    }

    expect actual(shuffled(call, edit rng)).sorted_by_id() == actual(call).sorted_by_id()
  }
}

// A change to the draws could leave the tests here passing, with ties never tried or always there.
test "in each comparison, the draws reach a tie that's refused, one that isn't, and none at all" {
  policy = Policy { no_period: :report, several_periods: :together, several_items: :refuse }
  var rng = random.new(1), seen = Set<(Bool, Bool, References, Text)>()
  for _ in 0..100 {
    for plain in draw_calls(awkward_calendar, policy, :same_time, edit rng) {
      call = with_corrections(plain, edit rng)
      given = actual(call)
      expect given == expected(call)

      outcome: Text = match given {
        :refused(_) => continue
        :tied(_) => "refused"
        :pairs(_) | :report(_) => if tied_rows(call).size > 0 { "let by" } else { "none" }
      }

      references = call.corrections?.references else panic("the call was given corrections")
      seen.add((call.span is none, call.cutoff is none, references, outcome))
    }
  }

  // `compare` has no span or cutoff. It checks every period, so it lets no tie by.
  expect seen.size == (4 * 3 - 1) * 2
  for references in References.all { expect not seen.has((true, true, references, "let by")) }
}
