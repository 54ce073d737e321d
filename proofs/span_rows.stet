// Lemmas that lead from a span's entries back to the caller's rows.

part of proved

// All that the package claims of a report, with a cutoff or without.
spec fn is_answer(report: Report<Int, Int>, rows: [Row], request: Request) -> Bool {
  any plan: Plan<Int> { is_answer_by(plan, report, rows, request) }
}

spec fn is_refusal_due(rows: [Row], request: Request) -> Bool {
  request.is_refused() or any plan: Plan<Int> {
    request.has_plan(plan) and are_rows_refused(plan, rows, request)
  }
}

spec fn is_answer_by(
  plan: Plan<Int>,
  report: Report<Int, Int>,
  rows: [Row],
  request: Request,
) -> Bool {
  not request.is_refused()
    and request.has_plan(plan)
    and not are_rows_refused(plan, rows, request)
    and lookback.is_report_of(
      report,
      entries_for(plan, rows, request),
      (series, period) => request.is_incomplete(series, period),
    )
}

spec fn Request.periods(self) -> [Int] {
  if @cutoff is some(cutoff) { @span.filter(period => period <= cutoff.period) } else { @span }
}

spec fn is_checked(plan: Plan<Int>, rows: [Row], request: Request) -> Bool {
  request.has_plan(plan)
    and if request.cutoff is some(cutoff) {
      every row in rows {
        if plan.earlier.has(row.period) {
          row.period < cutoff.period
            and 0 <= row.elapsed <= request.calendar.length_of(row.period)
            and cutoff.elapsed >= 0
        }
      }
    }
}

spec fn Request.has_plan(self, plan: Plan<Int>) -> Bool {
  lookback.is_plan_of(plan, @periods(), period => @calendar.step_back(period), @policy)
}

spec fn Request.is_refused(self) -> Bool {
  (@cutoff is some(cutoff) and not (0 <= cutoff.elapsed <= @calendar.length_of(cutoff.period)))
    or lookback.is_span_refused(@periods(), period => @calendar.step_back(period), @policy)
}

spec fn has_bad_row(plan: Plan<Int>, rows: [Row], request: Request) -> Bool {
  cutoff = request.cutoff else return lookback.has_several_items(rows, key_of, plan, request.policy)
  lookback.has_bad_item_to_date(
    rows,
    key_of,
    plan,
    request.policy,
    cutoff,
    elapsed_of,
    period => request.calendar.length_of(period),
  )
}

spec fn are_rows_refused(plan: Plan<Int>, rows: [Row], request: Request) -> Bool {
  has_bad_row(plan, rows, request)
    or lookback.has_large_sum(
      entries_for(plan, rows, request),
      (series, period) => request.is_incomplete(series, period),
    )
}

// The prover doesn't take a closure in code to be the same as one in a spec, even if they read
// alike.
proof fn same_word<K: Ordered + Copy + Owned>(
  entries: [Entry<K, K>],
  word: fn(K, K) -> Bool,
  other: fn(K, K) -> Bool,
) {
  require every series: K {
    every period: K { word(series, period) == other(series, period) }
  }

  claim lookback.has_large_sum(entries, word) == lookback.has_large_sum(entries, other)
  claim every report: Report<K, K> {
    if lookback.is_report_of(report, entries, word) {
      lookback.is_report_of(report, entries, other)
    }
  }

  prove identical(lookback.postings_of(entries, word), lookback.postings_of(entries, other))
}

proof fn checks_cover_earlier_rows(plan: Plan<Int>, rows: [Row], request: Request) {
  require request.has_plan(plan), not request.is_refused(), not has_bad_row(plan, rows, request)
  claim is_checked(plan, rows, request)
}

spec fn entries_for(plan: Plan<Int>, rows: [Row], request: Request) -> [Entry<Int, Int>] {
  cutoff = request.cutoff else return lookback.whole_entries(rows, key_of, value_of, plan)
  lookback.entries_to_date(
    rows,
    key_of,
    value_of,
    plan,
    cutoff,
    elapsed_of,
    period => request.calendar.length_of(period),
  )
}

spec fn as_current(row: Row, plan: Plan<Int>, request: Request) -> Entry<Int, Int>? {
  if request.cutoff is some(cutoff) and not lookback.is_reached(cutoff, row.period, row.elapsed) {
    return none
  }

  lookback.current_entry(key_of(row), row.value, plan)
}

spec fn as_earlier(row: Row, plan: Plan<Int>, request: Request) -> Entry<Int, Int>? {
  cutoff =
    request.cutoff else return lookback.earlier_entry(key_of(row), row.value, plan, _ => true)
  if not lookback.is_reached(cutoff, row.period, row.elapsed) { return none }
  lookback.earlier_entry(
    key_of(row),
    row.value,
    plan,
    period => lookback.is_matched(
      cutoff,
      period,
      row.period,
      row.elapsed,
      other => request.calendar.length_of(other),
    ),
  )
}

proof fn entries_row_by_row(plan: Plan<Int>, rows: [Row], request: Request) {
  claim identical(
    entries_for(plan, rows, request),
    rows.filter_map(row => as_current(row, plan, request))
      + rows.filter_map(row => as_earlier(row, plan, request)),
  )

  if request.cutoff is some(cutoff) {
    filter_map_after_filter(
      rows,
      row => lookback.is_reached(cutoff, key_of(row).1, row.elapsed),
      row => lookback.current_entry(key_of(row), row.value, plan),
      row => as_current(row, plan, request),
    )
    filter_map_after_filter(
      rows,
      row => lookback.is_reached(cutoff, key_of(row).1, row.elapsed),
      row => lookback.earlier_entry(
        key_of(row),
        row.value,
        plan,
        period => lookback.is_matched(
          cutoff,
          period,
          key_of(row).1,
          row.elapsed,
          other => request.calendar.length_of(other),
        ),
      ),
      row => as_earlier(row, plan, request),
    )
  }
}

proof fn filter_map_after_filter<T: Exact, U: Exact>(
  xs: [T],
  keep: fn(T) -> Bool,
  f: fn(T) -> U?,
  both: fn(T) -> U?,
) {
  require every x in xs {
    if keep(x) { identical(both(x), f(x)) } else { both(x) is none }
  }

  claim identical(xs.filter(keep).filter_map(f), xs.filter_map(both))

  if xs.size > 0 { filter_map_after_filter(xs[..xs.size - 1], keep, f, both) }
}

spec fn is_entered_rightly(row: Row, plan: Plan<Int>, request: Request) -> Bool {
  (match as_current(row, plan, request) {
    some(entry) => request.is_current(row)
      and entry.side == :current
      and entry.line_key() == key_of(row)
      and entry.amount == row.value
    none => not request.is_current(row)
  })
    and match as_earlier(row, plan, request) {
      some(entry) => entry.side != :current
        and (entry.series, entry.source) == key_of(row)
        and entry.amount == row.value
        and request.reports(entry.comparison.period)
        and (entry.side == :earlier) == request.is_earlier(row, entry.comparison.period)
        and every period in request.span {
          if request.is_earlier(row, period) { period == entry.comparison.period }
        }
      none => every period in request.span { not request.is_earlier(row, period) }
    }
}

proof fn row_is_entered_rightly(row: Row, plan: Plan<Int>, rows: [Row], request: Request) {
  require is_checked(plan, rows, request), rows.has(row)
  claim is_entered_rightly(row, plan, request)

  prove every period in request.span { request.reports(period) == request.periods().has(period) }
  prove every period in request.periods() { request.reports(period) }

  if request.cutoff is some(cutoff)
      and plan.earlier.has(row.period)
      and cutoff.elapsed < request.calendar.length_of(cutoff.period) {
    ahead_is_beyond(row, request.calendar, cutoff)
  }
}

proof fn ahead_is_beyond(row: Row, calendar: Calendar, cutoff: Cutoff<Int>) {
  require 0 <= cutoff.elapsed < calendar.length_of(cutoff.period)
  require 0 <= row.elapsed <= calendar.length_of(row.period)
  claim is_ahead(row, calendar, cutoff)
    == (row.elapsed
      > lookback.matching_point(cutoff, row.period, period => calendar.length_of(period)))
}

// If a test of entries and a test of rows agree, they pick the same amounts.
proof fn picks_alike(
  rows: [Row],
  enter: fn(Row) -> Entry<Int, Int>?,
  is_picked: fn(Entry<Int, Int>) -> Bool,
  is_wanted: fn(Row) -> Bool,
) {
  require every row in rows {
    match enter(row) {
      some(entry) => is_picked(entry) == is_wanted(row) and entry.amount == row.value
      none => not is_wanted(row)
    }
  }

  claim rows.filter_map(enter).filter(is_picked).map(entry => entry.amount)
    == values_where(rows, is_wanted)

  if rows.size > 0 {
    picks_alike(rows[..rows.size - 1], enter, is_picked, is_wanted)
  }
}

// The amounts on each side of some lines are those of the rows that belong there.
proof fn sides_are_rows(
  plan: Plan<Int>,
  rows: [Row],
  request: Request,
  is_line: fn((Int, Int)) -> Bool,
) {
  require is_checked(plan, rows, request)

  spec picked = entries_for(plan, rows, request).filter(entry => is_line(entry.line_key()))
  claim lookback.entered_on(picked, :current)
    == values_where(rows, row => is_line(key_of(row)) and request.is_current(row))
  claim lookback.entered_on(picked, :earlier)
    == values_where(rows, row => any period in request.span {
      is_line((row.series, period)) and request.is_earlier(row, period)
    })

  spec current = rows.filter_map(row => as_current(row, plan, request))
  spec earlier = rows.filter_map(row => as_earlier(row, plan, request))
  entries_row_by_row(plan, rows, request)
  prove every row in rows { is_entered_rightly(row, plan, request) } by {
    row_is_entered_rightly(row, plan, rows, request)
  }

  sides_are_apart(current, earlier, is_line)
  picks_alike(
    rows,
    row => as_current(row, plan, request),
    entry => is_line(entry.line_key()) and entry.side == :current,
    row => is_line(key_of(row)) and request.is_current(row),
  )
  picks_alike(
    rows,
    row => as_earlier(row, plan, request),
    entry => is_line(entry.line_key()) and entry.side == :earlier,
    row => any period in request.span {
      is_line((row.series, period)) and request.is_earlier(row, period)
    },
  )
}

proof fn sides_are_apart(
  current: [Entry<Int, Int>],
  earlier: [Entry<Int, Int>],
  is_line: fn((Int, Int)) -> Bool,
) {
  require every entry in current { entry.side == :current }
  require every entry in earlier { entry.side != :current }

  spec picked = (current + earlier).filter(entry => is_line(entry.line_key()))
  claim identical(
    picked.filter(entry => entry.side == :current),
    current.filter(entry => is_line(entry.line_key()) and entry.side == :current),
  )
  claim identical(
    picked.filter(entry => entry.side == :earlier),
    earlier.filter(entry => is_line(entry.line_key()) and entry.side == :earlier),
  )

  filter_none(current, entry => is_line(entry.line_key()) and entry.side == :earlier)
  filter_none(earlier, entry => is_line(entry.line_key()) and entry.side == :current)
  lookback.filter_twice(
    current + earlier,
    entry => is_line(entry.line_key()),
    entry => entry.side == :current,
    entry => is_line(entry.line_key()) and entry.side == :current,
  )
  lookback.filter_twice(
    current + earlier,
    entry => is_line(entry.line_key()),
    entry => entry.side == :earlier,
    entry => is_line(entry.line_key()) and entry.side == :earlier,
  )
}

proof fn answer_does_no_harm(report: Report<Int, Int>, rows: [Row], request: Request) {
  require is_answer(report, rows, request)
  claim counts_each_once(report.totals.all, rows, request)
  claim every line in report.lines { is_true_to_rows(line, rows, request) }
  claim are_all_balanced(report)

  prove every plan: Plan<Int> {
    if is_answer_by(plan, report, rows, request) {
      counts_each_once(report.totals.all, rows, request)
        and are_all_balanced(report)
        and every line in report.lines { is_true_to_rows(line, rows, request) }
    }
  } by {
    checks_cover_earlier_rows(plan, rows, request)
    each_is_counted_once(report.totals, plan, rows, request)
    entries_are_consistent(plan, rows, request)
    report_is_balanced(report, entries_for(plan, rows, request), request)
    prove every one in report.lines { is_true_to_rows(one, rows, request) } by {
      line_is_true(one, plan, rows, request)
    }
  }
}

proof fn entries_are_consistent(plan: Plan<Int>, rows: [Row], request: Request) {
  require is_checked(plan, rows, request)

  spec entries = entries_for(plan, rows, request)
  claim lookback.are_consistent(entries)
  claim every entry in entries {
    request.reports(entry.comparison.period)
      and lookback.is_choice_of(
        entry.comparison.choice,
        request.calendar.step_back(entry.comparison.period),
        request.policy,
      )
  }

  lookback.planned_are_consistent(
    entries,
    plan,
    request.periods(),
    period => request.calendar.step_back(period),
    request.policy,
  )
}

spec fn postings_for(entries: [Entry<Int, Int>], request: Request) -> [Posting<Int, Int>] {
  lookback.postings_of(entries, (series, period) => request.is_incomplete(series, period))
}

proof fn each_is_counted_once(totals: Totals, plan: Plan<Int>, rows: [Row], request: Request) {
  spec entries = entries_for(plan, rows, request)

  require is_checked(plan, rows, request),
    lookback.are_totals_of(totals, postings_for(entries, request))

  claim counts_each_once(totals.all, rows, request)

  sides_are_rows(plan, rows, request, _ => true)
  filter_all(entries, _ => true)
  posted_are_entered(entries, request, :current)
  posted_are_entered(entries, request, :earlier)
}

proof fn posted_are_entered(entries: [Entry<Int, Int>], request: Request, side: Side) {
  require side != :beyond_cutoff
  claim lookback.posted_on(postings_for(entries, request), side)
    == lookback.entered_on(entries, side)

  lookback.filter_after_map(
    entries.filter(entry => entry.counts()),
    entry => lookback.posting_of(
      entry,
      entries,
      (series, period) => request.is_incomplete(series, period),
    ),
    posting => posting.side == side,
    entry => entry.side == side,
  )
  lookback.filter_twice(
    entries,
    entry => entry.counts(),
    entry => entry.side == side,
    entry => entry.side == side,
  )
}

proof fn line_is_true(line: Line<Int, Int>, plan: Plan<Int>, rows: [Row], request: Request) {
  spec entries = entries_for(plan, rows, request)

  require is_checked(plan, rows, request)
  require lookback.is_line_from(
    line,
    entries,
    (series, period) => request.is_incomplete(series, period),
  )

  claim is_true_to_rows(line, rows, request)

  entries_are_consistent(plan, rows, request)
  line_has_its_rows((line.series, line.period), plan, rows, request)
  spec own = lookback.on_line(entries, (line.series, line.period))
  prove every entry in entries {
    if entry.line_key() == (line.series, line.period)
        and lookback.is_line_of(
          line,
          entry.comparison,
          own,
          (series, period) => request.is_incomplete(series, period),
        ) {
      is_true_to_rows(line, rows, request)
    }
  } by {
    like_for_like_is_earned(line, entry.comparison, own, request)
  }
}

proof fn like_for_like_is_earned(
  line: Line<Int, Int>,
  comparison: Comparison<Int>,
  own: [Entry<Int, Int>],
  request: Request,
) {
  require lookback.is_line_of(
    line,
    comparison,
    own,
    (series, period) => request.is_incomplete(series, period),
  )
  claim lookback.is_total_of(line.current, lookback.entered_on(own, :current))
  claim if line.counterpart is :found(periods, sum) {
    comparison.choice is :chosen(chosen)
      and identical(chosen, periods)
      and (every period in periods { lookback.has_items_by_cutoff(own, period) })
      and sum == lookback.entered_on(own, :earlier).sum()
      and (line.kind == :like_for_like)
        == (line.current is not none
          and not request.incomplete.has((line.series, comparison.period))
          and every period in periods { not request.incomplete.has((line.series, period)) })
  } else {
    line.kind != :like_for_like
  }
}

proof fn line_has_its_rows(key: (Int, Int), plan: Plan<Int>, rows: [Row], request: Request) {
  require is_checked(plan, rows, request)

  spec own = lookback.on_line(entries_for(plan, rows, request), key)
  claim lookback.entered_on(own, :current)
    == values_where(rows, row => key_of(row) == key and request.is_current(row))
  claim lookback.entered_on(own, :earlier)
    == values_where(rows, row => row.series == key.0 and request.is_earlier(row, key.1))
  claim every entry in own {
    if entry.side == :earlier {
      any row in rows {
        key_of(row) == (key.0, entry.source) and request.is_earlier(row, key.1)
      }
    }
  }

  sides_are_rows(plan, rows, request, other => other == key)
  filter_same(
    rows,
    row => any period in request.span {
      (row.series, period) == key and request.is_earlier(row, period)
    },
    row => row.series == key.0 and request.is_earlier(row, key.1),
  )
  entries_row_by_row(plan, rows, request)
  prove every row in rows { is_entered_rightly(row, plan, request) } by {
    row_is_entered_rightly(row, plan, rows, request)
  }
}

// Whether each like-for-like posting has one on the other side of its line.
spec fn are_paired(postings: [Posting<Int, Int>]) -> Bool {
  (every posting in postings { posting.side != :beyond_cutoff }) and every posting in postings {
    if posting.kind == :like_for_like {
      any other in postings {
        other.series == posting.series
          and other.period == posting.period
          and other.kind == :like_for_like
          and other.side != posting.side
      }
    }
  }
}

proof fn report_is_balanced(
  report: Report<Int, Int>,
  entries: [Entry<Int, Int>],
  request: Request,
) {
  spec postings = postings_for(entries, request)

  require lookback.are_consistent(entries), lookback.has_totals_of(report, postings)

  claim are_all_balanced(report)

  postings_are_paired(entries, (series, period) => request.is_incomplete(series, period))
  totals_are_balanced(report.totals, postings)
  prove every one in report.by_series { are_balanced(one.1) } by {
    totals_are_balanced(one.1, postings.filter(posting => posting.series == one.0))
  }

  prove every one in report.by_period { are_balanced(one.1) } by {
    totals_are_balanced(one.1, postings.filter(posting => posting.period == one.0))
  }
}

proof fn postings_are_paired(entries: [Entry<Int, Int>], is_incomplete: fn(Int, Int) -> Bool) {
  require lookback.are_consistent(entries)
  claim are_paired(lookback.postings_of(entries, is_incomplete))

  prove every entry in entries {
    if lookback.posting_of(entry, entries, is_incomplete).kind == :like_for_like {
      any other in entries {
        other.counts()
          and other.side != entry.side
          and other.line_key() == entry.line_key()
          and lookback.posting_of(other, entries, is_incomplete).kind == :like_for_like
      }
    }
  } by {
    spec own = lookback.on_line(entries, entry.line_key())
    if entry.comparison.choice is :chosen(periods) {
      prove lookback.has_items_by_cutoff(own, periods[0])
    }
  }
}

proof fn totals_are_balanced(totals: Totals, postings: [Posting<Int, Int>]) {
  require lookback.are_totals_of(totals, postings), are_paired(postings)
  claim are_balanced(totals)

  kinds_add_up(postings, :current)
  kinds_add_up(postings, :earlier)
}

proof fn kinds_add_up(postings: [Posting<Int, Int>], side: Side) {
  claim lookback.posted_on(postings, side).sum()
    == lookback.posted_on(lookback.of_kind(postings, :like_for_like), side).sum()
      + lookback.posted_on(lookback.of_kind(postings, :current_only), side).sum()
      + lookback.posted_on(lookback.of_kind(postings, :earlier_only), side).sum()
      + lookback.posted_on(lookback.of_kind(postings, :incomplete), side).sum()

  if postings.size > 0 { kinds_add_up(postings[..postings.size - 1], side) }
}
