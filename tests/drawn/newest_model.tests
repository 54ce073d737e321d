// A slow model of `newest`, written from README.md and NOTES.md. It takes the dropped versions out
// of the input, one at a time, and asks the models of pairs and spans about what's left.

import lookback/newest { Tie }
import ./calls { Answer, Call, Corrections, Row, answer }
import ./pairs_model
import ./span_model

pub fn expected(call: Call) -> Answer {
  answer(() => {
    periods = checked_periods(call)
    for (series, period, reference) in tied_rows(call).map(name_of).sorted() {
      if periods.has(period) {
        fail Tie { series: "{series}", period: "{period}", reference: "{reference}" }
      }
    }

    plain = Call { ..call, rows: kept_rows(call), corrections: none }
    match plain.span {
      none => :pairs(pairs_model.pairs(plain))
      some(span) => :report(span_model.report(plain, span))
    }
  })
}

// Both versions of a tie are kept here, so an answer that either could change would show it.
pub fn kept_rows(call: Call) -> List<Row> {
  var kept = List<Row>()
  for row in call.rows {
    is_corrected =
      call.rows.any(other => is_same_figure(call, row, other) and other.revision > row.revision)
    if not is_corrected and not kept.any(other => is_repeat(call, row, other)) { kept.push(row) }
  }

  kept
}

pub fn tied_rows(call: Call) -> List<Row> {
  kept = kept_rows(call)
  kept.filter(row => kept.count(other => is_same_figure(call, row, other)) > 1)
}

fn corrections_of(call: Call) -> Corrections {
  call.corrections else panic("this model is for calls of newest")
}

fn name_of(row: Row) -> (Int, Int, Int) { (row.series, row.period, row.reference) }

fn is_same_figure(call: Call, row: Row, other: Row) -> Bool {
  match corrections_of(call).references {
    :within_period => name_of(row) == name_of(other)
    :across_input => row.reference == other.reference
  }
}

fn is_repeat(call: Call, row: Row, other: Row) -> Bool {
  if name_of(row) != name_of(other) { return false }
  if call.cutoff is not none and row.elapsed != other.elapsed { return false }
  if call.span is not none { return row.amount == other.amount }
  equality = corrections_of(call).equality
  equality.item_of(row) == equality.item_of(other)
}

// Fails with any refusal that NOTES.md puts before a tie.
fn checked_periods(call: Call) -> List<Int> {
  reached = List.filled_by((call.cutoff?.period else 4) + 1, i => i)
  in_span = reached.filter(period => call.span is some(span) and span.periods.has(period))
  span_model.check(Call { ..call, rows: [] }, in_span)
  if call.span is none { return reached }
  in_span + in_span.flat_map(period => span_model.chosen(call, period))
}
