// The lemmas behind a span's claims.

part of lookback

internal proof fn filter_twice<T: Exact>(
  xs: [T],
  first: fn(T) -> Bool,
  second: fn(T) -> Bool,
  both: fn(T) -> Bool,
) {
  require every x in xs { both(x) == (first(x) and second(x)) }
  claim identical(xs.filter(first).filter(second), xs.filter(both))

  if xs.size > 0 { filter_twice(xs[..xs.size - 1], first, second, both) }
}

// What the lines rely on of their entries. It's a premise and not a `proved require`, which each
// program that imports the package would have to prove for its own types.
internal spec fn are_consistent<Series, Period: Equal + Owned>(
  entries: [Entry<Series, Period>],
) -> Bool {
  (every entry in entries { entry.comparison.choice is not :chosen([]) })
    and every entry in entries {
      every other in entries {
        if entry.comparison.period == other.comparison.period {
          identical(entry.comparison, other.comparison)
        }
      }
    }
}

internal proof fn same_sums<Series, Period>(
  a: [Posting<Series, Period>],
  b: [Posting<Series, Period>],
) {
  require is_permutation(a, b)
  claim every sums: Sums { are_sums_of(sums, a) == are_sums_of(sums, b) }
  claim has_large_side(a) == has_large_side(b)

  same_amounts(a, b, posting => posting.side == :current, posting => posting.amount)
  same_amounts(a, b, posting => posting.side == :earlier, posting => posting.amount)
}

internal proof fn same_amounts<T: Exact>(
  a: [T],
  b: [T],
  is_wanted: fn(T) -> Bool,
  amount_of: fn(T) -> Int,
) {
  require is_permutation(a, b)

  spec mine = a.filter(is_wanted).map(amount_of)
  spec theirs = b.filter(is_wanted).map(amount_of)
  claim mine.size == theirs.size and mine.sum() == theirs.sum()
}

internal proof fn same_totals<Series, Period>(
  a: [Posting<Series, Period>],
  b: [Posting<Series, Period>],
) {
  require is_permutation(a, b)
  claim every totals: Totals { are_totals_of(totals, a) == are_totals_of(totals, b) }
  claim has_large_total(a) == has_large_total(b)

  same_sums(a, b)
  same_sums(of_kind(a, :like_for_like), of_kind(b, :like_for_like))
  same_sums(of_kind(a, :current_only), of_kind(b, :current_only))
  same_sums(of_kind(a, :earlier_only), of_kind(b, :earlier_only))
  same_sums(of_kind(a, :incomplete), of_kind(b, :incomplete))
}

internal proof fn same_totals_by<Series, Period, K: Ordered>(
  a: [Posting<Series, Period>],
  b: [Posting<Series, Period>],
  key_of: fn(Posting<Series, Period>) -> K,
  listed: [(K, Totals)],
) {
  require is_permutation(a, b)
  claim if are_totals_by(listed, a, key_of) { are_totals_by(listed, b, key_of) }

  prove every one in listed {
    are_totals_of(one.1, a.filter(posting => key_of(posting) == one.0))
      == are_totals_of(one.1, b.filter(posting => key_of(posting) == one.0))
  } by {
    same_totals(
      a.filter(posting => key_of(posting) == one.0),
      b.filter(posting => key_of(posting) == one.0),
    )
  }
}

internal proof fn same_large_total_by<Series, Period, K: Equal>(
  a: [Posting<Series, Period>],
  b: [Posting<Series, Period>],
  key_of: fn(Posting<Series, Period>) -> K,
) {
  require is_permutation(a, b)
  claim has_large_total_by(a, key_of) == has_large_total_by(b, key_of)

  prove every posting in a {
    has_large_total(a.filter(other => key_of(other) == key_of(posting)))
      == has_large_total(b.filter(other => key_of(other) == key_of(posting)))
  } by {
    same_totals(
      a.filter(other => key_of(other) == key_of(posting)),
      b.filter(other => key_of(other) == key_of(posting)),
    )
  }
}

internal proof fn same_report_totals<Series: Ordered + Copy, Period: Ordered + Copy>(
  report: Report<Series, Period>,
  a: [Posting<Series, Period>],
  b: [Posting<Series, Period>],
) {
  claim if is_permutation(a, b) and has_totals_of(report, a) { has_totals_of(report, b) }

  if is_permutation(a, b) {
    same_totals(a, b)
    same_totals_by(a, b, posting => posting.series, report.by_series)
    same_totals_by(a, b, posting => posting.period, report.by_period)
  }
}

internal proof fn same_large_totals<Series: Ordered + Copy, Period: Ordered + Copy>(
  a: [Posting<Series, Period>],
  b: [Posting<Series, Period>],
) {
  claim if is_permutation(a, b) { has_any_large_total(a) == has_any_large_total(b) }

  if is_permutation(a, b) {
    same_totals(a, b)
    same_large_total_by(a, b, posting => posting.series)
    same_large_total_by(a, b, posting => posting.period)
  }
}

spec fn posted_for<Series: Ordered + Copy, Period: Ordered + Copy + Owned>(
  keys: [(Series, Period)],
  entries: [Entry<Series, Period>],
  is_incomplete: fn(Series, Period) -> Bool,
) -> [Posting<Series, Period>] {
  opaque

  postings_of(entries, is_incomplete).filter(posting => keys.has((posting.series, posting.period)))
}

internal proof fn filter_after_map<T: Exact, U: Exact>(
  xs: [T],
  f: fn(T) -> U,
  after: fn(U) -> Bool,
  before: fn(T) -> Bool,
) {
  require every x in xs { after(f(x)) == before(x) }
  claim identical(xs.map(f).filter(after), xs.filter(before).map(f))

  if xs.size > 0 { filter_after_map(xs[..xs.size - 1], f, after, before) }
}

// The postings of one line's entries.
spec fn posted_at<Series: Ordered + Copy, Period: Ordered + Copy + Owned>(
  key: (Series, Period),
  entries: [Entry<Series, Period>],
  is_incomplete: fn(Series, Period) -> Bool,
) -> [Posting<Series, Period>] {
  on_line(entries, key)
    .filter(entry => entry.counts())
    .map(entry => posting_of(entry, entries, is_incomplete))
}

// Posting the entries line by line only changes their order.
proof fn posted_line_by_line<Series: Ordered + Copy, Period: Ordered + Copy + Owned>(
  keys: [(Series, Period)],
  entries: [Entry<Series, Period>],
  is_incomplete: fn(Series, Period) -> Bool,
) {
  require every j in 0..keys.size {
    every i in 0..j { keys[i] < keys[j] }
  }

  claim is_permutation(
    keys.flat_map(key => posted_at(key, entries, is_incomplete)),
    posted_for(keys, entries, is_incomplete),
  )

  if keys.last() is some(last) {
    spec before = keys[..keys.size - 1]
    posted_line_by_line(before, entries, is_incomplete)
    postings_of_one_line(last, entries, is_incomplete)
  }
}

proof fn postings_of_one_line<Series: Ordered + Copy, Period: Ordered + Copy + Owned>(
  key: (Series, Period),
  entries: [Entry<Series, Period>],
  is_incomplete: fn(Series, Period) -> Bool,
) {
  claim identical(
    posted_at(key, entries, is_incomplete),
    postings_of(entries, is_incomplete).filter(posting => (posting.series, posting.period) == key),
  )

  filter_twice(
    entries,
    entry => entry.line_key() == key,
    entry => entry.counts(),
    entry => entry.line_key() == key and entry.counts(),
  )
  filter_twice(
    entries,
    entry => entry.counts(),
    entry => entry.line_key() == key,
    entry => entry.line_key() == key and entry.counts(),
  )
  filter_after_map(
    entries.filter(entry => entry.counts()),
    entry => posting_of(entry, entries, is_incomplete),
    posting => (posting.series, posting.period) == key,
    entry => entry.line_key() == key,
  )
}

proof fn posted_under_its_line<Series: Ordered + Copy, Period: Ordered + Copy + Owned>(
  line: Line<Series, Period>,
  first: Entry<Series, Period>,
  entries: [Entry<Series, Period>],
  is_incomplete: fn(Series, Period) -> Bool,
) {
  spec own = on_line(entries, first.line_key())

  require are_consistent(entries), entries.has(first), first.series == line.series
  require is_line_of(line, first.comparison, own, is_incomplete)

  claim identical(
    own.filter(entry => entry.counts()).map(entry => entry.posted_as(line.kind)),
    posted_at(first.line_key(), entries, is_incomplete),
  )
}

proof fn all_are_posted<Series: Ordered + Copy, Period: Ordered + Copy + Owned>(
  keys: [(Series, Period)],
  entries: [Entry<Series, Period>],
  is_incomplete: fn(Series, Period) -> Bool,
) {
  require every j in 0..keys.size {
    every i in 0..j { keys[i] < keys[j] }
  }

  require every entry in entries { keys.has(entry.line_key()) }
  claim is_permutation(
    keys.flat_map(key => posted_at(key, entries, is_incomplete)),
    postings_of(entries, is_incomplete),
  )

  posted_line_by_line(keys, entries, is_incomplete)
}

proof fn chooses_by_policy<Period: Key + Ordered + Shown + Copy + Owned>(
  current: Map<Period, Frozen<Comparison<Period>>>,
  span: [Period],
  step_back: fn(Period) -> List<Period>,
  policy: Policy,
) {
  require are_comparisons_of(current, span, step_back, policy)
  claim every period in span {
    any comparison in current.values() { comparison.period == period }
  }

  claim every comparison in current.values() {
    span.has(comparison.period)
      and (every earlier in comparison.chosen() {
        step_back(comparison.period).has(earlier)
          and is_chosen(earlier, step_back(comparison.period), policy)
      })
      and every earlier in step_back(comparison.period) {
        if is_chosen(earlier, step_back(comparison.period), policy) {
          comparison.chosen().has(earlier)
        }
      }
  }
}

internal spec fn are_planned<Series, Period: Key + Owned>(
  entries: [Entry<Series, Period>],
  plan: Plan<Period>,
) -> Bool {
  every entry in entries {
    (plan.current.get(entry.source) is some(own) and identical(own, entry.comparison))
      or (plan.earlier.get(entry.source) is some(chooser) and identical(chooser, entry.comparison))
  }
}

internal proof fn planned_are_consistent<Series, Period: Key + Ordered + Shown + Copy + Owned>(
  entries: [Entry<Series, Period>],
  plan: Plan<Period>,
  span: [Period],
  step_back: fn(Period) -> List<Period>,
  policy: Policy,
) {
  require is_plan_of(plan, span, step_back, policy), are_planned(entries, plan)
  claim are_consistent(entries)
}
