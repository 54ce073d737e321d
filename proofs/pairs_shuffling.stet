// Lemmas for the laws that shuffling changes no pairing. Each says that what the package claims of
// two results leaves them no room to differ.

part of proved

proof fn same_items(rows: [Row], shuffled: [Row], series: Int, period: Int) {
  require is_permutation(rows, shuffled)

  spec mine = lookback.items_at(rows, key_of, series, period)
  spec theirs = lookback.items_at(shuffled, key_of, series, period)
  claim is_permutation(mine, theirs) and mine.size == theirs.size
}

proof fn same_refusal(rows: [Row], shuffled: [Row], calendar: Calendar, policy: Policy) {
  require is_permutation(rows, shuffled)
  claim lookback.is_refused(rows, key_of, period => calendar.step_back(period), policy)
    == lookback.is_refused(shuffled, key_of, period => calendar.step_back(period), policy)

  prove every row in rows {
    lookback.items_at(rows, key_of, row.series, row.period).size
      == lookback.items_at(shuffled, key_of, row.series, row.period).size
  } by {
    same_items(rows, shuffled, row.series, row.period)
  }
}

proof fn same_ambiguity(
  a: Counterpart<Row, Int>,
  b: Counterpart<Row, Int>,
  candidates: [Int],
  policy: Policy,
) {
  require lookback.follows_policy(a, candidates, policy)
    and lookback.follows_policy(b, candidates, policy)
  claim if a is :ambiguous(periods) and b is :ambiguous(others) { periods == others }

  if a is :ambiguous(periods) and b is :ambiguous(others) {
    same_members_sorted(periods, others, (x, y) => x < y)
  }
}

proof fn same_whole_counterpart(
  a: Counterpart<Row, Int>,
  b: Counterpart<Row, Int>,
  rows: [Row],
  shuffled: [Row],
  series: Int,
  candidates: [Int],
  policy: Policy,
) {
  require is_permutation(rows, shuffled)
  require lookback.follows_policy(a, candidates, policy)
    and lookback.is_whole(a, rows, key_of, series)
    and lookback.names_oldest_absent(a, rows, key_of, series, candidates, policy)
  require lookback.follows_policy(b, candidates, policy)
    and lookback.is_whole(b, shuffled, key_of, series)
    and lookback.names_oldest_absent(b, shuffled, key_of, series, candidates, policy)
  claim is_same_counterpart(a, b)

  same_ambiguity(a, b, candidates, policy)
  prove every period in candidates {
    mine = lookback.items_at(rows, key_of, series, period)
    theirs = lookback.items_at(shuffled, key_of, series, period)
    is_permutation(mine, theirs) and mine.size == theirs.size
  }

  if a is :found(parts) and b is :found(others) {
    prove every part in parts { lookback.is_chosen(part.period, candidates, policy) }
    prove every part in parts {
      any other in others { part.period == other.period }
    }
  }
}

proof fn same_refusal_to_date(
  rows: [Row],
  shuffled: [Row],
  calendar: Calendar,
  policy: Policy,
  cutoff: Cutoff<Int>,
) {
  require is_permutation(rows, shuffled)

  spec mine = rows.filter(row => lookback.is_reached(cutoff, key_of(row).1, row.elapsed))
  spec theirs = shuffled.filter(row => lookback.is_reached(cutoff, key_of(row).1, row.elapsed))
  claim lookback.is_refused(mine, key_of, period => calendar.step_back(period), policy)
    == lookback.is_refused(theirs, key_of, period => calendar.step_back(period), policy)
  claim lookback.has_stray_time(
    rows,
    key_of,
    cutoff,
    row => row.elapsed,
    period => calendar.length_of(period),
  )
    == lookback.has_stray_time(
      shuffled,
      key_of,
      cutoff,
      row => row.elapsed,
      period => calendar.length_of(period),
    )

  same_refusal(mine, theirs, calendar, policy)
}

proof fn same_items_so_far(
  pair: Pair<Row, Int, Int>,
  rows: [Row],
  shuffled: [Row],
  cutoff: Cutoff<Int>,
) {
  require is_permutation(rows, shuffled)
  require lookback.has_items_so_far(pair, rows, key_of, cutoff, row => row.elapsed)

  spec theirs = lookback.items_at(shuffled, key_of, pair.series, pair.period)
  claim is_permutation(
    pair.items,
    theirs.filter(row => lookback.is_reached(cutoff, pair.period, row.elapsed)),
  )
  claim any row in shuffled {
    key_of(row) == (pair.series, pair.period)
      and lookback.is_reached(cutoff, pair.period, row.elapsed)
  }

  prove rows.has(pair.items[0])
}

// All that `compare_to_date` claims of an unfinished period's counterpart.
spec fn is_cut_counterpart(
  counterpart: Counterpart<Row, Int>,
  rows: [Row],
  series: Int,
  candidates: [Int],
  policy: Policy,
  calendar: Calendar,
  cutoff: Cutoff<Int>,
) -> Bool {
  lookback.follows_policy(counterpart, candidates, policy)
    and lookback.is_cut(
      counterpart,
      rows,
      key_of,
      series,
      cutoff,
      row => row.elapsed,
      period => calendar.length_of(period),
    )
    and lookback.names_oldest_absent(counterpart, rows, key_of, series, candidates, policy)
    and lookback.names_oldest_late(
      counterpart,
      rows,
      key_of,
      series,
      candidates,
      policy,
      cutoff,
      row => row.elapsed,
      period => calendar.length_of(period),
    )
}

proof fn same_cut_counterpart(
  a: Counterpart<Row, Int>,
  b: Counterpart<Row, Int>,
  rows: [Row],
  shuffled: [Row],
  series: Int,
  candidates: [Int],
  policy: Policy,
  calendar: Calendar,
  cutoff: Cutoff<Int>,
) {
  require is_permutation(rows, shuffled)
  require is_cut_counterpart(a, rows, series, candidates, policy, calendar, cutoff)
  require is_cut_counterpart(b, shuffled, series, candidates, policy, calendar, cutoff)
  claim is_same_counterpart(a, b)

  if a is :found(parts) {
    prove every part in parts { lookback.is_chosen(part.period, candidates, policy) }
  }

  match (a, b) {
    (:found(parts), :found(others)) => {
      prove every part in parts {
        any other in others { part.period == other.period }
      }

      prove every part in parts {
        every other in others {
          if part.period == other.period { is_permutation(part.items, other.items) }
        }
      }
    }
    (:found(parts), :missing(:no_items(period) | :nothing_by_cutoff(period)))
        | (:missing(:no_items(period) | :nothing_by_cutoff(period)), :found(parts)) => {
      prove any part in parts { part.period == period }
      same_items_by(rows, shuffled, series, period, calendar, cutoff)
    }
    (:missing(_), :missing(_)) => {
      gap_is_no_later(a, b, rows, shuffled, series, candidates, policy, calendar, cutoff)
      gap_is_no_later(b, a, shuffled, rows, series, candidates, policy, calendar, cutoff)
    }
    else => same_ambiguity(a, b, candidates, policy)
  }
}

// The gap that `a` names is a gap in the shuffled rows too, so `b` names it or one that comes
// first.
proof fn gap_is_no_later(
  a: Counterpart<Row, Int>,
  b: Counterpart<Row, Int>,
  rows: [Row],
  shuffled: [Row],
  series: Int,
  candidates: [Int],
  policy: Policy,
  calendar: Calendar,
  cutoff: Cutoff<Int>,
) {
  require is_permutation(rows, shuffled)
  require is_cut_counterpart(a, rows, series, candidates, policy, calendar, cutoff)
  require is_cut_counterpart(b, shuffled, series, candidates, policy, calendar, cutoff)
  claim match (a, b) {
    (:missing(:no_items(period)), :missing(gap)) => gap is :no_items(other) and other <= period
    (:missing(:nothing_by_cutoff(period)), :missing(:nothing_by_cutoff(other))) => other <= period
    else => true
  }

  if a is :missing(:no_items(period) | :nothing_by_cutoff(period)) {
    prove candidates.has(period) and lookback.is_chosen(period, candidates, policy)
    same_items(rows, shuffled, series, period)
  }
}

proof fn same_items_by(
  rows: [Row],
  shuffled: [Row],
  series: Int,
  period: Int,
  calendar: Calendar,
  cutoff: Cutoff<Int>,
) {
  require is_permutation(rows, shuffled)

  spec limit = lookback.matching_point(cutoff, period, earlier => calendar.length_of(earlier))
  spec mine = lookback.items_at(rows, key_of, series, period)
  spec theirs = lookback.items_at(shuffled, key_of, series, period)
  claim is_permutation(
    mine.filter(row => row.elapsed <= limit),
    theirs.filter(row => row.elapsed <= limit),
  )
  claim mine.filter(row => row.elapsed <= limit).size
    == theirs.filter(row => row.elapsed <= limit).size
}
