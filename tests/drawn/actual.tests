// Puts a made-up call to the package itself.

import lookback { Pair, Part }
import lookback/newest
import ./calls { Answer, Call, Corrections, Item, Row, answer }

pub fn actual(call: Call) -> Answer { actual_by(call, period => call.calendar.step_back(period)) }

// `step_back` is used in place of the calendar's own, so that a test can watch it.
pub fn actual_by(call: Call, step_back: fn(Int) -> List<Int>) -> Answer {
  answer(() => match call.corrections {
    none => ask_plain(call, step_back)
    some(corrections) => ask_newest(call, corrections, step_back)
  })
}

fn ask_plain(call: Call, step_back: fn(Int) -> List<Int>) -> Answer {
  Call { rows, calendar, policy, .. } = call
  match (call.span, call.cutoff) {
    (none, none) => :pairs(lookback.compare(rows, row => row.key(), step_back, policy))
    (none, some(now)) => :pairs(
      lookback.compare_to_date(
        rows,
        row => row.key(),
        step_back,
        policy,
        now,
        row => row.elapsed,
        period => calendar.lengths[period],
      )
    )
    (some(span), none) => :report(
      lookback.compare_span(
        rows,
        row => row.key(),
        step_back,
        policy,
        span.periods,
        row => row.amount,
        (series, period) => span.incomplete.has((series, period)),
      )
    )
    (some(span), some(now)) => :report(
      lookback.compare_span_to_date(
        rows,
        row => row.key(),
        step_back,
        policy,
        now,
        row => row.elapsed,
        period => calendar.lengths[period],
        span.periods,
        row => row.amount,
        (series, period) => span.incomplete.has((series, period)),
      )
    )
  }
}

fn ask_newest(call: Call, corrections: Corrections, step_back: fn(Int) -> List<Int>) -> Answer {
  Call { rows, calendar, policy, .. } = call
  items = rows.map(row => corrections.equality.item_of(row))
  match (call.span, call.cutoff) {
    (none, none) => answer_of_pairs(
      newest.compare(
        items,
        item => item.row.key(),
        step_back,
        policy,
        item => item.row.reference,
        item => item.row.revision,
        corrections.references,
      )
    )
    (none, some(now)) => answer_of_pairs(
      newest.compare_to_date(
        items,
        item => item.row.key(),
        step_back,
        policy,
        now,
        item => item.row.elapsed,
        period => calendar.lengths[period],
        item => item.row.reference,
        item => item.row.revision,
        corrections.references,
      )
    )
    (some(span), none) => :report(
      newest.compare_span(
        items,
        item => item.row.key(),
        step_back,
        policy,
        span.periods,
        item => item.row.amount,
        (series, period) => span.incomplete.has((series, period)),
        item => item.row.reference,
        item => item.row.revision,
        corrections.references,
      )
    )
    (some(span), some(now)) => :report(
      newest.compare_span_to_date(
        items,
        item => item.row.key(),
        step_back,
        policy,
        now,
        item => item.row.elapsed,
        period => calendar.lengths[period],
        span.periods,
        item => item.row.amount,
        (series, period) => span.incomplete.has((series, period)),
        item => item.row.reference,
        item => item.row.revision,
        corrections.references,
      )
    )
  }
}

fn rows_of(items: [Item]) -> List<Row> { items.map(item => item.row) }

fn answer_of_pairs(pairs: [Pair<Item, Int, Int>]) -> Answer {
  :pairs(pairs.map(pair => Pair {
    series: pair.series,
    period: pair.period,
    items: rows_of(pair.items),
    counterpart: match pair.counterpart {
      :found(parts) => :found(parts.map(part => Part {
        period: part.period,
        items: rows_of(part.items),
        cutoff: part.cutoff,
      }))
      :missing(gap) => :missing(gap)
      :ambiguous(periods) => :ambiguous(periods)
    },
    cutoff: pair.cutoff,
  }))
}
