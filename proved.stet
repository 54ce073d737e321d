// This file is only here for its proofs. A generic function is proved for the types and functions
// that it's given, so here the calendar is a table, which can describe any calendar at all.
//
// The rows and the calendar are here, with the laws of pairs. Those of spans are in span/proved,
// and those of corrections in newest/proved.

part newest/proved
part proofs/newest
part proofs/pairs_shuffling
part proofs/span_rows
part proofs/span_shuffling
part span/proved

import ./lookback {
  Choice, Comparison, Counterpart, Cutoff, Entry, Line, Pair, Plan, Policy, Posting, Report, Side,
  Sums, Totals,
}
import ./newest { References }

pub data Row { series: Int, period: Int, elapsed: Int, value: Int, reference: Int, revision: Int }

pub data Calendar { steps: Map<Int, List<Int>>, lengths: Map<Int, Size> }

pub fn key_of(row: Row) -> (Int, Int) { (row.series, row.period) }

pub fn value_of(row: Row) -> Int { row.value }

pub fn elapsed_of(row: Row) -> Int { row.elapsed }

pub fn reference_of(row: Row) -> Int { row.reference }

pub fn revision_of(row: Row) -> Int { row.revision }

pub fn Calendar.step_back(self, period: Int) -> List<Int> { @steps.get(period) else [] }

pub fn compare(rows: [Row], calendar: Calendar, policy: Policy) -> List<Pair<Row, Int, Int>> {
  claim never panics
  claim if succeeds {
    every pair in result { is_own_history(pair, rows) }
  }

  lookback.compare(rows, key_of, period => calendar.step_back(period), policy)
}

pub fn Calendar.length_of(self, period: Int) -> Size { @lengths.get(period) else 0 }

pub fn compare_to_date(
  rows: [Row],
  calendar: Calendar,
  policy: Policy,
  cutoff: Cutoff<Int>,
) -> List<Pair<Row, Int, Int>> {
  claim never panics
  claim if succeeds {
    every pair in result { is_own_history(pair, rows) }
  }

  // No earlier period is taken further than the unfinished one has got. Each is judged by itself,
  // so several together can cover more time than it has had.
  claim if succeeds {
    every pair in result {
      if pair.period == cutoff.period
          and cutoff.elapsed < calendar.length_of(cutoff.period)
          and pair.counterpart is :found(parts) {
        every part in parts {
          every row in part.items { not is_ahead(row, calendar, cutoff) }
        }
      }
    }
  }

  // Nor is one cut short, which would make the unfinished period look better than it is.
  claim if succeeds {
    every pair in result {
      if pair.period == cutoff.period
          and cutoff.elapsed < calendar.length_of(cutoff.period)
          and pair.counterpart is :found(parts) {
        every part in parts {
          every row in rows {
            if key_of(row) == (pair.series, part.period) and not is_ahead(row, calendar, cutoff) {
              part.items.has(row)
            }
          }
        }
      }
    }
  }

  lookback.compare_to_date(
    rows,
    key_of,
    period => calendar.step_back(period),
    policy,
    cutoff,
    row => row.elapsed,
    period => calendar.length_of(period),
  )
}

// Whether a row is further into its period than the cutoff is into its own. This doesn't divide or
// round, so it can't share a mistake with `matching_point`.
pub spec fn is_ahead(row: Row, calendar: Calendar, cutoff: Cutoff<Int>) -> Bool {
  match cutoff.portion {
    :same_time => row.elapsed > cutoff.elapsed
    :same_share => row.elapsed * calendar.length_of(cutoff.period)
      > cutoff.elapsed * calendar.length_of(row.period)
  }
}

// What's found is never empty, made up, another series' or from the same period or a later one.
pub spec fn is_own_history(pair: Pair<Row, Int, Int>, rows: [Row]) -> Bool {
  :found(parts) = pair.counterpart else return true
  parts.size > 0 and every part in parts {
    part.items.size > 0 and every row in part.items {
      rows.has(row)
        and row.series == pair.series
        and row.period == part.period
        and row.period < pair.period
    }
  }
}

// Whatever a caller gets from `items` has something to add up, so no gap can pass for zero.
pub proof fn no_counterpart_is_an_empty_list(pair: Pair<Row, Int, Int>, rows: [Row]) {
  require is_own_history(pair, rows)
  claim if pair.counterpart.items() is some(earlier) { earlier.size > 0 }
}

// Shuffling changes neither whether a comparison is refused, nor any pairing. The two lists can be
// swapped, so whatever one result has, the other has too.
pub proof fn shuffling_changes_no_pairing(
  rows: [Row],
  shuffled: [Row],
  calendar: Calendar,
  policy: Policy,
) {
  require is_permutation(rows, shuffled)

  spec first = compare(rows, calendar, policy)
  spec second = compare(shuffled, calendar, policy)
  claim if first fails _ { second fails _ }
  claim if first succeeds and second succeeds { are_paired_alike(first, second) }

  if first succeeds and second succeeds {
    prove every pair in first {
      any other in second { is_same_pair(pair, other) }
    } by {
      same_items(rows, shuffled, pair.series, pair.period)
      prove any row in shuffled { key_of(row) == (pair.series, pair.period) }
      prove every other in second {
        if pair.series == other.series and pair.period == other.period { is_same_pair(pair, other) }
      } by {
        same_whole_counterpart(
          pair.counterpart,
          other.counterpart,
          rows,
          shuffled,
          pair.series,
          calendar.step_back(pair.period),
          policy,
        )
      }
    }
  }
}

pub proof fn shuffling_changes_no_pairing_to_date(
  rows: [Row],
  shuffled: [Row],
  calendar: Calendar,
  policy: Policy,
  cutoff: Cutoff<Int>,
) {
  require is_permutation(rows, shuffled)

  spec first = compare_to_date(rows, calendar, policy, cutoff)
  spec second = compare_to_date(shuffled, calendar, policy, cutoff)
  claim if first fails _ { second fails _ }
  claim if first succeeds and second succeeds { are_paired_alike(first, second) }

  same_refusal_to_date(rows, shuffled, calendar, policy, cutoff)
  if first succeeds and second succeeds {
    prove every pair in first {
      any other in second { is_same_pair(pair, other) }
    } by {
      same_items_so_far(pair, rows, shuffled, cutoff)
      prove every other in second {
        if pair.series == other.series and pair.period == other.period { is_same_pair(pair, other) }
      } by {
        spec candidates = calendar.step_back(pair.period)
        if pair.cutoff is none {
          same_whole_counterpart(
            pair.counterpart, other.counterpart, rows, shuffled, pair.series, candidates, policy,
          )
        } else {
          same_cut_counterpart(
            pair.counterpart, other.counterpart, rows, shuffled, pair.series, candidates, policy,
            calendar, cutoff,
          )
        }
      }
    }
  }
}

pub spec fn are_paired_alike(pairs: [Pair<Row, Int, Int>], others: [Pair<Row, Int, Int>]) -> Bool {
  every pair in pairs {
    any other in others { is_same_pair(pair, other) }
  }
}

pub spec fn is_same_pair(a: Pair<Row, Int, Int>, b: Pair<Row, Int, Int>) -> Bool {
  a.series == b.series
    and a.period == b.period
    and a.cutoff == b.cutoff
    and is_permutation(a.items, b.items)
    and is_same_counterpart(a.counterpart, b.counterpart)
}

pub spec fn is_same_counterpart(a: Counterpart<Row, Int>, b: Counterpart<Row, Int>) -> Bool {
  match (a, b) {
    (:found(parts), :found(others)) => every part in parts {
      any other in others {
        part.period == other.period
          and part.cutoff == other.cutoff
          and is_permutation(part.items, other.items)
      }
    }
    (:missing(gap), :missing(other)) => gap == other
    (:ambiguous(periods), :ambiguous(others)) => periods == others
    else => false
  }
}
