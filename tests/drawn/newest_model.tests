// A slow model of `newest`, written from README.md and NOTES.md. It takes the dropped versions out
// of the input, one at a time, and asks the models of pairs and spans about what's left.

import lookback { Policy, Portion }
import random
import lookback/newest { References, Tie }
import ./actual { actual }
import ./calls { Answer, Calendar, Call, Corrections, Row, answer }
import ./draws { awkward_calendar, draw_calls, shuffled, with_corrections }
import ./pairs_model
import ./span_model

pub fn expected(call: Call) -> Answer {
  answer(() => {
    periods = checked_periods(call)
    for (series, period, reference) in tied_rows(call).map(name_of).sorted() {
      if periods.has(period) {
        fail Tie { series: "{series}", period: "{period}", reference: "{reference}" }
      }
    }

    plain = Call { ..call, rows: kept_rows(call), corrections: none }
    match plain.span {
      none => :pairs(pairs_model.pairs(plain))
      some(span) => :report(span_model.report(plain, span))
    }
  })
}

// Both versions of a tie are kept here, so an answer that either could change would show it.
pub fn kept_rows(call: Call) -> List<Row> {
  var kept = List<Row>()
  for row in call.rows {
    is_corrected =
      call.rows.any(other => is_same_figure(call, row, other) and other.revision > row.revision)
    if not is_corrected and not kept.any(other => is_repeat(call, row, other)) { kept.push(row) }
  }

  kept
}

pub fn tied_rows(call: Call) -> List<Row> {
  kept = kept_rows(call)
  kept.filter(row => kept.count(other => is_same_figure(call, row, other)) > 1)
}

fn corrections_of(call: Call) -> Corrections {
  call.corrections else panic("this model is for calls of newest")
}

fn name_of(row: Row) -> (Int, Int, Int) { (row.series, row.period, row.reference) }

fn is_same_figure(call: Call, row: Row, other: Row) -> Bool {
  match corrections_of(call).references {
    :within_period => name_of(row) == name_of(other)
    :across_input => row.reference == other.reference
  }
}

fn is_repeat(call: Call, row: Row, other: Row) -> Bool {
  if name_of(row) != name_of(other) { return false }
  if call.cutoff is not none and row.elapsed != other.elapsed { return false }
  if call.span is not none { return row.amount == other.amount }
  equality = corrections_of(call).equality
  equality.item_of(row) == equality.item_of(other)
}

// Fails with any refusal that NOTES.md puts before a tie.
fn checked_periods(call: Call) -> List<Int> {
  reached = List.filled_by((call.cutoff?.period else 4) + 1, i => i)
  in_span = reached.filter(period => call.span is some(span) and span.periods.has(period))
  span_model.check(Call { ..call, rows: [] }, in_span)
  if call.span is none { return reached }
  in_span + in_span.flat_map(period => span_model.chosen(call, period))
}

test "the newest alone agrees with the model" (
  calendar: Calendar,
  policy: Policy,
  portion: Portion,
  seed: u64,
) {
  var rng = random.new(seed)
  for plain in draw_calls(calendar, policy, portion, edit rng) {
    call = with_corrections(plain, edit rng)
    expect actual(call) == expected(call)
  }
}

test "shuffling the versions changes no pairing, report, tie or refusal" (
  calendar: Calendar,
  policy: Policy,
  portion: Portion,
  seed: u64,
) {
  var rng = random.new(seed)
  for plain in draw_calls(calendar, policy, portion, edit rng) {
    var call = with_corrections(plain, edit rng)

    // Pairs hand back the first copy of a repeat, so its copies have to be the same row.
    if edit call.corrections is some(corrections) {
      if call.span is none and corrections.equality == :by_reference {
        corrections.equality = :by_id
      }
    }

    expect actual(shuffled(call, edit rng)).sorted_by_id() == actual(call).sorted_by_id()
  }
}

// A change to the draws could leave the tests here passing, with ties never tried or always there.
test "in each comparison, the draws reach a tie that's refused, one that isn't, and none at all" {
  policy = Policy { no_period: :report, several_periods: :together, several_items: :refuse }
  var rng = random.new(1), seen = Set<(Bool, Bool, References, Text)>()
  for _ in 0..100 {
    for plain in draw_calls(awkward_calendar, policy, :same_time, edit rng) {
      call = with_corrections(plain, edit rng)
      given = actual(call)
      expect given == expected(call)

      outcome: Text = match given {
        :refused(_) => continue
        :tied(_) => "refused"
        :pairs(_) | :report(_) => if tied_rows(call).size > 0 { "let by" } else { "none" }
      }

      references = call.corrections?.references else panic("the call was given corrections")
      seen.add((call.span is none, call.cutoff is none, references, outcome))
    }
  }

  // `compare` has no span or cutoff. It checks every period, so it lets no tie by.
  expect seen.size == (4 * 3 - 1) * 2
  for references in References.all { expect not seen.has((true, true, references, "let by")) }
}
