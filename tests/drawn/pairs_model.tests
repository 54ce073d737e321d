// A slow model of pairs, written from SPEC.md and NOTES.md. It calls none of the package's code.

import lookback { Counterpart, Cutoff, Pair, Part, Policy, Refusal }
import ./calls { Calendar, Call, Pairs, Row }

// Fails with the first refusal that's due, in the order that NOTES.md gives.
pub fn pairs(call: Call) -> Pairs {
  Call { rows, calendar, policy, cutoff, .. } = call
  if cutoff is some(now) { check_times(rows, calendar, now) }

  var due: Pairs = []
  for series in 0..2 {
    for period in 0..5 {
      var items = rows.filter(row => row.series == series and row.period == period)
      var unfinished: Cutoff<Int>? = none
      if cutoff is some(now) and period >= now.period {
        items.retain(row => period == now.period and row.elapsed <= now.elapsed)
        if now.elapsed < calendar.lengths[period] { unfinished = now }
      }

      if items.is_empty() { continue }
      if items.size > 1 and policy.several_items == :refuse {
        fail Refusal.several_items("{series}", "{period}")
      }

      in_series = rows.filter(row => row.series == series)
      counterpart = counterpart_of(in_series, period, calendar, policy, unfinished)
      due.push(Pair { series, period, items, counterpart, cutoff: unfinished?.elapsed })
    }
  }

  due
}

pub fn check_times(rows: [Row], calendar: Calendar, now: Cutoff<Int>) {
  if now.elapsed < 0 or now.elapsed > calendar.lengths[now.period] {
    fail Refusal.cutoff_outside("{now.period}")
  }

  for series in 0..2 {
    for period in 0..=now.period {
      for row in rows.filter(row => row.series == series and row.period == period) {
        if row.elapsed < 0 or row.elapsed > calendar.lengths[period] {
          fail Refusal.item_outside("{series}", "{period}")
        }
      }
    }
  }
}

pub fn counterpart_of(
  rows: [Row],
  period: Int,
  calendar: Calendar,
  policy: Policy,
  unfinished: Cutoff<Int>?,
) -> Counterpart<Row, Int> {
  var chosen = List.filled_by(7, i => i - 1).filter(p => calendar.step_back(period).has(p))
  if chosen.last() is some(latest) and latest >= period { fail Refusal.not_earlier("{period}") }
  if chosen.is_empty() {
    if policy.no_period == :refuse { fail Refusal.no_period("{period}") }
    return :missing(:no_period)
  }

  while chosen.size > 1 {
    match policy.several_periods {
      :report => return :ambiguous(chosen)
      :refuse => fail Refusal.several_periods("{period}")
      :earliest => _ = chosen.pop()
      :latest => _ = chosen.remove(0)
      :together => break
    }
  }

  for earlier in chosen {
    if not rows.any(row => row.period == earlier) { return :missing(:no_items(earlier)) }
  }

  var parts = List<Part<Row, Int>>()
  for earlier in chosen {
    cutoff = unfinished.map(now => matching_cutoff(calendar, now, earlier))
    items = rows.filter(
      row => row.period == earlier and (cutoff is none or row.elapsed <= (cutoff else 0))
    )
    if items.is_empty() { return :missing(:nothing_by_cutoff(earlier)) }
    parts.push(Part { period: earlier, items, cutoff })
  }

  :found(parts)
}

// Walks through the earlier period for as long as it isn't ahead of the unfinished one.
pub fn matching_cutoff(calendar: Calendar, now: Cutoff<Int>, earlier: Int) -> Int {
  var reached = 0
  for next in 1..=calendar.lengths[earlier] {
    is_ahead = match now.portion {
      :same_time => next > now.elapsed
      :same_share => next * calendar.lengths[now.period] > now.elapsed * calendar.lengths[earlier]
    }

    if not is_ahead { reached = next }
  }

  reached
}
