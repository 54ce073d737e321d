// Lemmas for the law that shuffling changes no report. The plans are alike, so the entries are only
// reordered, and what the package claims of a report leaves no room for a second one.

part of proved

proof fn same_periods(request: Request, other: Request) {
  require is_reordered(request, other)
  claim request.is_refused() == other.is_refused()
  claim every plan: Plan<Int> { request.has_plan(plan) == other.has_plan(plan) }

  prove is_permutation(request.periods(), other.periods())
}

spec fn are_alike(a: Plan<Int>, b: Plan<Int>) -> Bool {
  (every period: Int { identical(a.current.get(period), b.current.get(period)) })
    and every period: Int { identical(a.earlier.get(period), b.earlier.get(period)) }
}

proof fn only_one_choice(a: Choice<Int>, b: Choice<Int>, candidates: [Int], policy: Policy) {
  require lookback.is_choice_of(a, candidates, policy), lookback.is_choice_of(b, candidates, policy)
  claim identical(a, b)

  match (a, b) {
    (:chosen(periods), :chosen(others)) | (:ambiguous(periods), :ambiguous(others)) =>
      same_members_sorted(periods, others, (x, y) => x < y)
    else => {}
  }
}

proof fn only_one_plan(a: Plan<Int>, b: Plan<Int>, request: Request) {
  require request.has_plan(a), request.has_plan(b)
  claim are_alike(a, b)

  prove every period: Int { identical(a.current.get(period), b.current.get(period)) } by {
    if a.current.get(period) is some(mine) and b.current.get(period) is some(theirs) {
      only_one_choice(
        mine.choice,
        theirs.choice,
        request.calendar.step_back(period),
        request.policy,
      )
    }
  }
}

proof fn permutation_filter_map<T: Exact, U: Exact>(a: [T], b: [T], f: fn(T) -> U?) {
  require is_permutation(a, b)
  claim is_permutation(a.filter_map(f), b.filter_map(f))

  prove every value in a.filter_map(f) + b.filter_map(f) {
    a.filter_map(f).count_of(value) == b.filter_map(f).count_of(value)
  } by {
    count_in_filter_map(a, f, value)
  }
}

proof fn count_in_filter_map<T: Exact, U: Exact>(xs: [T], f: fn(T) -> U?, value: U) {
  claim xs.filter_map(f).count_of(value) == xs.count(x => identical(f(x), some(value)))

  if xs.size > 0 { count_in_filter_map(xs[..xs.size - 1], f, value) }
}

proof fn same_entries(
  a: Plan<Int>,
  b: Plan<Int>,
  rows: [Row],
  shuffled: [Row],
  request: Request,
  other: Request,
) {
  require are_alike(a, b), is_permutation(rows, shuffled), is_reordered(request, other)
  claim is_permutation(entries_for(a, rows, request), entries_for(b, shuffled, other))

  entries_row_by_row(b, shuffled, other)
  prove every row in shuffled {
    identical(as_current(row, a, request), as_current(row, b, other))
  }

  prove every row in shuffled {
    identical(as_earlier(row, a, request), as_earlier(row, b, other))
  }

  prove identical(
    shuffled.filter_map(row => as_current(row, a, request)),
    shuffled.filter_map(row => as_current(row, b, other)),
  )
  prove identical(
    shuffled.filter_map(row => as_earlier(row, a, request)),
    shuffled.filter_map(row => as_earlier(row, b, other)),
  )
  permutation_filter_map(rows, shuffled, row => as_current(row, a, request))
  permutation_filter_map(rows, shuffled, row => as_earlier(row, a, request))
}

proof fn same_several_items(
  a: Plan<Int>,
  b: Plan<Int>,
  rows: [Row],
  shuffled: [Row],
  policy: Policy,
) {
  require are_alike(a, b), is_permutation(rows, shuffled)
  claim lookback.has_several_items(rows, key_of, a, policy)
    == lookback.has_several_items(shuffled, key_of, b, policy)

  prove every row in rows { a.includes(row.period) == b.includes(row.period) }
  prove every row in rows {
    lookback.items_at(rows, key_of, row.series, row.period).size
      == lookback.items_at(shuffled, key_of, row.series, row.period).size
  } by {
    same_items(rows, shuffled, row.series, row.period)
  }
}

proof fn same_bad_rows(
  a: Plan<Int>,
  b: Plan<Int>,
  rows: [Row],
  shuffled: [Row],
  request: Request,
  other: Request,
) {
  require are_alike(a, b), is_permutation(rows, shuffled), is_reordered(request, other)
  claim has_bad_row(a, rows, request) == has_bad_row(b, shuffled, other)

  prove every row in rows { a.includes(row.period) == b.includes(row.period) }

  if request.cutoff is some(cutoff) {
    same_several_items(
      a,
      b,
      rows.filter(row => lookback.is_reached(cutoff, key_of(row).1, elapsed_of(row))),
      shuffled.filter(row => lookback.is_reached(cutoff, key_of(row).1, elapsed_of(row))),
      request.policy,
    )
    prove is_permutation(
      rows.filter(row => a.includes(key_of(row).1)),
      shuffled.filter(row => b.includes(key_of(row).1)),
    )
  } else {
    same_several_items(a, b, rows, shuffled, request.policy)
  }
}

// `mine` and `theirs` are the entries of one line.
proof fn same_line<K: Ordered + Copy + Owned>(
  mine: [Entry<K, K>],
  theirs: [Entry<K, K>],
  comparison: Comparison<K>,
  is_incomplete: fn(K, K) -> Bool,
) {
  require is_permutation(mine, theirs)
  claim every series: K {
    lookback.kind_of(series, comparison, mine, is_incomplete)
      == lookback.kind_of(series, comparison, theirs, is_incomplete)
  }

  claim lookback.is_large_line(comparison.choice, mine)
    == lookback.is_large_line(comparison.choice, theirs)
  claim every line: Line<K, K> {
    if lookback.is_line_of(line, comparison, mine, is_incomplete) {
      lookback.is_line_of(line, comparison, theirs, is_incomplete)
    }
  }

  prove every entry in mine { theirs.has(entry) }
  prove every entry in theirs { mine.has(entry) }
  prove every period: K {
    lookback.has_items(mine, period) == lookback.has_items(theirs, period)
  }

  prove every period: K {
    lookback.has_items_by_cutoff(mine, period) == lookback.has_items_by_cutoff(theirs, period)
  }

  prove lookback.is_found(comparison.choice, mine) == lookback.is_found(comparison.choice, theirs)

  lookback.same_amounts(mine, theirs, entry => entry.side == :current, entry => entry.amount)
  lookback.same_amounts(mine, theirs, entry => entry.side == :earlier, entry => entry.amount)
}

proof fn same_lines<K: Ordered + Copy + Owned>(
  a: [Entry<K, K>],
  b: [Entry<K, K>],
  is_incomplete: fn(K, K) -> Bool,
) {
  require is_permutation(a, b)
  claim lookback.has_large_line(a) == lookback.has_large_line(b)
  claim every line: Line<K, K> {
    if lookback.is_line_from(line, a, is_incomplete) {
      lookback.is_line_from(line, b, is_incomplete)
    }
  }

  claim every entry in a {
    identical(
      lookback.posting_of(entry, a, is_incomplete),
      lookback.posting_of(entry, b, is_incomplete),
    )
  }

  prove every entry in a {
    mine = lookback.on_line(a, entry.line_key())
    theirs = lookback.on_line(b, entry.line_key())
    lookback.kind_of(entry.series, entry.comparison, mine, is_incomplete)
        == lookback.kind_of(entry.series, entry.comparison, theirs, is_incomplete)
      and lookback.is_large_line(entry.comparison.choice, mine)
        == lookback.is_large_line(entry.comparison.choice, theirs)
      and every line: Line<K, K> {
        if lookback.is_line_of(line, entry.comparison, mine, is_incomplete) {
          lookback.is_line_of(line, entry.comparison, theirs, is_incomplete)
        }
      }
  } by {
    same_line(
      lookback.on_line(a, entry.line_key()),
      lookback.on_line(b, entry.line_key()),
      entry.comparison,
      is_incomplete,
    )
  }
}

proof fn same_postings<K: Ordered + Copy + Owned>(
  a: [Entry<K, K>],
  b: [Entry<K, K>],
  is_incomplete: fn(K, K) -> Bool,
) {
  require is_permutation(a, b)
  claim is_permutation(
    lookback.postings_of(a, is_incomplete),
    lookback.postings_of(b, is_incomplete),
  )
  claim lookback.has_large_sum(a, is_incomplete) == lookback.has_large_sum(b, is_incomplete)

  same_lines(a, b, is_incomplete)
  map_same(
    a.filter(entry => entry.counts()),
    entry => lookback.posting_of(entry, a, is_incomplete),
    entry => lookback.posting_of(entry, b, is_incomplete),
  )
  permutation_map(
    a.filter(entry => entry.counts()),
    b.filter(entry => entry.counts()),
    entry => lookback.posting_of(entry, b, is_incomplete),
  )
  lookback.same_large_totals(
    lookback.postings_of(a, is_incomplete),
    lookback.postings_of(b, is_incomplete),
  )
}

proof fn lines_are_among<K: Ordered + Copy + Owned>(
  lines: [Line<K, K>],
  others: [Line<K, K>],
  entries: [Entry<K, K>],
  is_incomplete: fn(K, K) -> Bool,
) {
  require lookback.are_consistent(entries)
  require lookback.are_lines_of(lines, entries, is_incomplete),
    lookback.are_lines_of(others, entries, is_incomplete)
  claim every line in lines {
    any other in others { identical(line, other) }
  }
}

proof fn only_one_listing<K: Ordered + Copy + Owned>(
  a: [(K, Totals)],
  b: [(K, Totals)],
  postings: [Posting<K, K>],
  key: fn(Posting<K, K>) -> K,
) {
  require lookback.are_totals_by(a, postings, key), lookback.are_totals_by(b, postings, key)
  claim identical(a, b)

  prove every one in a {
    every other in b {
      if one.0 == other.0 { identical(one, other) }
    }
  } by {
    only_one_total(one.1, other.1, postings.filter(posting => key(posting) == one.0))
  }
}

proof fn only_one_total<K: Ordered + Copy + Owned>(
  a: Totals,
  b: Totals,
  postings: [Posting<K, K>],
) {
  require lookback.are_totals_of(a, postings), lookback.are_totals_of(b, postings)
  claim identical(a, b)
}

proof fn only_one_report<K: Ordered + Copy + Owned>(
  first: Report<K, K>,
  second: Report<K, K>,
  a: [Entry<K, K>],
  b: [Entry<K, K>],
  is_incomplete: fn(K, K) -> Bool,
) {
  require is_permutation(a, b), lookback.are_consistent(b)
  require lookback.is_report_of(first, a, is_incomplete),
    lookback.is_report_of(second, b, is_incomplete)
  claim first == second

  spec postings = lookback.postings_of(b, is_incomplete)
  same_lines(a, b, is_incomplete)
  lines_are_among(first.lines, second.lines, b, is_incomplete)
  same_members_sorted(
    first.lines,
    second.lines,
    (x, y) => (x.series, x.period) < (y.series, y.period),
  )

  same_postings(a, b, is_incomplete)
  lookback.same_report_totals(first, lookback.postings_of(a, is_incomplete), postings)
  only_one_total(first.totals, second.totals, postings)
  only_one_listing(first.by_series, second.by_series, postings, posting => posting.series)
  only_one_listing(first.by_period, second.by_period, postings, posting => posting.period)
}

proof fn same_answer(
  first: Report<Int, Int>,
  second: Report<Int, Int>,
  rows: [Row],
  shuffled: [Row],
  request: Request,
  other: Request,
) {
  require is_permutation(rows, shuffled), is_reordered(request, other)
  require is_answer(first, rows, request), is_answer(second, shuffled, other)
  claim first == second

  same_periods(request, other)
  prove every a: Plan<Int> {
    every b: Plan<Int> {
      if is_answer_by(a, first, rows, request) and is_answer_by(b, second, shuffled, other) {
        first == second
      }
    }
  } by {
    only_one_plan(a, b, request)
    same_entries(a, b, rows, shuffled, request, other)
    checks_cover_earlier_rows(b, shuffled, other)
    entries_are_consistent(b, shuffled, other)
    same_word(
      entries_for(b, shuffled, other),
      (series, period) => other.is_incomplete(series, period),
      (series, period) => request.is_incomplete(series, period),
    )
    only_one_report(
      first,
      second,
      entries_for(a, rows, request),
      entries_for(b, shuffled, other),
      (series, period) => request.is_incomplete(series, period),
    )
  }
}

proof fn refusal_has_no_answer(
  report: Report<Int, Int>,
  rows: [Row],
  shuffled: [Row],
  request: Request,
  other: Request,
) {
  require is_permutation(rows, shuffled), is_reordered(request, other)
  claim not (is_refusal_due(rows, request) and is_answer(report, shuffled, other))

  same_periods(request, other)
  prove every a: Plan<Int> {
    every b: Plan<Int> {
      if request.has_plan(a) and other.has_plan(b) {
        are_rows_refused(a, rows, request) == are_rows_refused(b, shuffled, other)
      }
    }
  } by {
    only_one_plan(a, b, request)
    same_entries(a, b, rows, shuffled, request, other)
    same_bad_rows(a, b, rows, shuffled, request, other)
    same_word(
      entries_for(b, shuffled, other),
      (series, period) => other.is_incomplete(series, period),
      (series, period) => request.is_incomplete(series, period),
    )
    same_postings(
      entries_for(a, rows, request),
      entries_for(b, shuffled, other),
      (series, period) => request.is_incomplete(series, period),
    )
  }
}
