// The terms that a span's claims are written in. None of this is compiled.

part of lookback

// Whether a total is the exact sum of these amounts, or is none because there aren't any.
pub spec fn is_total_of(total: Int?, amounts: [Int]) -> Bool {
  match total {
    some(sum) => amounts.size > 0 and sum == amounts.sum()
    none => amounts.size == 0
  }
}

pub spec fn is_too_large(amounts: [Int]) -> Bool {
  not (Int.min_value() <= amounts.sum() <= Int.max_value())
}

internal spec fn posted_on<Series, Period>(
  postings: [Posting<Series, Period>],
  side: Side,
) -> [Int] {
  postings.filter(posting => posting.side == side).map(posting => posting.amount)
}

internal spec fn of_kind<Series, Period>(
  postings: [Posting<Series, Period>],
  kind: Kind,
) -> [Posting<Series, Period>] {
  postings.filter(posting => posting.kind == kind)
}

internal spec fn are_sums_of<Series, Period>(
  sums: Sums,
  postings: [Posting<Series, Period>],
) -> Bool {
  is_total_of(sums.current, posted_on(postings, :current))
    and is_total_of(sums.earlier, posted_on(postings, :earlier))
}

internal spec fn are_totals_of<Series, Period>(
  totals: Totals,
  postings: [Posting<Series, Period>],
) -> Bool {
  opaque

  are_sums_of(totals.like_for_like, of_kind(postings, :like_for_like))
    and are_sums_of(totals.current_only, of_kind(postings, :current_only))
    and are_sums_of(totals.earlier_only, of_kind(postings, :earlier_only))
    and are_sums_of(totals.incomplete, of_kind(postings, :incomplete))
    and are_sums_of(totals.all, postings)
}

// Whether each key that has a posting is listed once, in order, with the totals of its own
// postings.
internal spec fn are_totals_by<Series, Period, K: Ordered>(
  listed: [(K, Totals)],
  postings: [Posting<Series, Period>],
  key_of: fn(Posting<Series, Period>) -> K,
) -> Bool {
  (every j in 0..listed.size {
    every i in 0..j { listed[i].0 < listed[j].0 }
  })
    and (every posting in postings {
      any one in listed { one.0 == key_of(posting) }
    })
    and every one in listed {
      (any posting in postings { key_of(posting) == one.0 })
        and are_totals_of(one.1, postings.filter(posting => key_of(posting) == one.0))
    }
}

internal spec fn has_large_side<Series, Period>(postings: [Posting<Series, Period>]) -> Bool {
  is_too_large(posted_on(postings, :current)) or is_too_large(posted_on(postings, :earlier))
}

internal spec fn has_large_total<Series, Period>(postings: [Posting<Series, Period>]) -> Bool {
  opaque

  has_large_side(of_kind(postings, :like_for_like))
    or has_large_side(of_kind(postings, :current_only))
    or has_large_side(of_kind(postings, :earlier_only))
    or has_large_side(of_kind(postings, :incomplete))
    or has_large_side(postings)
}

internal spec fn has_large_total_by<Series, Period, K: Equal>(
  postings: [Posting<Series, Period>],
  key_of: fn(Posting<Series, Period>) -> K,
) -> Bool {
  any posting in postings {
    has_large_total(postings.filter(other => key_of(other) == key_of(posting)))
  }
}

// Whether a report has just the lines and the totals that these entries make.
internal spec fn is_report_of<Series: Ordered + Copy, Period: Ordered + Copy + Owned>(
  report: Report<Series, Period>,
  entries: [Entry<Series, Period>],
  is_incomplete: fn(Series, Period) -> Bool,
) -> Bool {
  opaque

  are_lines_of(report.lines, entries, is_incomplete)
    and has_totals_of(report, postings_of(entries, is_incomplete))
}

internal spec fn has_totals_of<Series: Ordered + Copy, Period: Ordered + Copy>(
  report: Report<Series, Period>,
  postings: [Posting<Series, Period>],
) -> Bool {
  are_totals_of(report.totals, postings)
    and are_totals_by(report.by_series, postings, posting => posting.series)
    and are_totals_by(report.by_period, postings, posting => posting.period)
}

// Whether any sum that the report would give doesn't fit in an Int.
internal spec fn has_large_sum<Series: Ordered + Copy, Period: Ordered + Copy + Owned>(
  entries: [Entry<Series, Period>],
  is_incomplete: fn(Series, Period) -> Bool,
) -> Bool {
  opaque

  has_large_line(entries) or has_any_large_total(postings_of(entries, is_incomplete))
}

internal spec fn has_any_large_total<Series: Ordered + Copy, Period: Ordered + Copy>(
  postings: [Posting<Series, Period>],
) -> Bool {
  has_large_total(postings)
    or has_large_total_by(postings, posting => posting.series)
    or has_large_total_by(postings, posting => posting.period)
}

// Each entry that counts is posted once, under the kind of its line.
internal spec fn postings_of<Series: Ordered + Copy, Period: Ordered + Copy + Owned>(
  entries: [Entry<Series, Period>],
  is_incomplete: fn(Series, Period) -> Bool,
) -> [Posting<Series, Period>] {
  entries.filter(entry => entry.counts()).map(entry => posting_of(entry, entries, is_incomplete))
}

internal spec fn posting_of<Series: Ordered + Copy, Period: Ordered + Copy + Owned>(
  entry: Entry<Series, Period>,
  entries: [Entry<Series, Period>],
  is_incomplete: fn(Series, Period) -> Bool,
) -> Posting<Series, Period> {
  own = on_line(entries, entry.line_key())
  entry.posted_as(kind_of(entry.series, entry.comparison, own, is_incomplete))
}

internal spec fn on_line<Series: Ordered + Copy, Period: Ordered + Copy + Owned>(
  entries: [Entry<Series, Period>],
  key: (Series, Period),
) -> [Entry<Series, Period>] {
  entries.filter(entry => entry.line_key() == key)
}

// Whether there's one line, in order, for each series and period that has an entry that counts.
internal spec fn are_lines_of<Series: Ordered + Copy, Period: Ordered + Copy + Owned>(
  lines: [Line<Series, Period>],
  entries: [Entry<Series, Period>],
  is_incomplete: fn(Series, Period) -> Bool,
) -> Bool {
  (every j in 0..lines.size {
    every i in 0..j {
      (lines[i].series, lines[i].period) < (lines[j].series, lines[j].period)
    }
  })
    and (every entry in entries {
      if entry.counts() {
        any line in lines { entry.line_key() == (line.series, line.period) }
      }
    })
    and every line in lines { is_line_from(line, entries, is_incomplete) }
}

internal spec fn is_line_from<Series: Ordered + Copy, Period: Ordered + Copy + Owned>(
  line: Line<Series, Period>,
  entries: [Entry<Series, Period>],
  is_incomplete: fn(Series, Period) -> Bool,
) -> Bool {
  any entry in entries {
    entry.counts()
      and entry.line_key() == (line.series, line.period)
      and is_line_of(line, entry.comparison, on_line(entries, entry.line_key()), is_incomplete)
  }
}

// Here and below, `own` is the entries of one line.
internal spec fn is_line_of<Series: Ordered + Copy, Period: Ordered + Copy + Owned>(
  line: Line<Series, Period>,
  comparison: Comparison<Period>,
  own: [Entry<Series, Period>],
  is_incomplete: fn(Series, Period) -> Bool,
) -> Bool {
  opaque

  line.kind == kind_of(line.series, comparison, own, is_incomplete)
    and is_total_of(line.current, entered_on(own, :current))
    and is_counterpart_sum(line.counterpart, comparison.choice, own)
}

internal spec fn entered_on<Series, Period: Owned>(
  own: [Entry<Series, Period>],
  side: Side,
) -> [Int] {
  own.filter(entry => entry.side == side).map(entry => entry.amount)
}

internal spec fn kind_of<Series: Ordered + Copy, Period: Ordered + Copy + Owned>(
  series: Series,
  comparison: Comparison<Period>,
  own: [Entry<Series, Period>],
  is_incomplete: fn(Series, Period) -> Bool,
) -> Kind {
  opaque

  has_current = any entry in own { entry.side == :current }
  has_earlier = any entry in own { entry.side == :earlier }
  is_called_incomplete = is_incomplete(series, comparison.period)
    or (comparison.choice is :chosen(periods)
      and any period in periods { is_incomplete(series, period) })

  if has_current and is_found(comparison.choice, own) and not is_called_incomplete {
    return :like_for_like
  }

  if not has_earlier { return :current_only }
  if not has_current and is_found(comparison.choice, own) { :earlier_only } else { :incomplete }
}

internal spec fn is_found<Series, Period: Equal + Owned>(
  choice: Choice<Period>,
  own: [Entry<Series, Period>],
) -> Bool {
  choice is :chosen(periods) and every period in periods { has_items_by_cutoff(own, period) }
}

internal spec fn has_items<Series, Period: Equal + Owned>(
  own: [Entry<Series, Period>],
  earlier: Period,
) -> Bool {
  any entry in own { entry.side != :current and entry.source == earlier }
}

internal spec fn has_items_by_cutoff<Series, Period: Equal + Owned>(
  own: [Entry<Series, Period>],
  earlier: Period,
) -> Bool {
  any entry in own { entry.side == :earlier and entry.source == earlier }
}

// A gap names the oldest period with no items, or else the oldest with none by the cutoff.
internal spec fn is_counterpart_sum<Series, Period: Equal + Copy + Owned>(
  counterpart: CounterpartSum<Period>,
  choice: Choice<Period>,
  own: [Entry<Series, Period>],
) -> Bool {
  match choice {
    :no_period => counterpart is :missing(:no_period)
    :ambiguous(periods) => counterpart is :ambiguous(named) and named == periods
    :chosen(periods) => if periods.first_where(period => not has_items(own, period))
        is some(absent) {
      counterpart is :missing(:no_items(named)) and named == absent
    } else if periods.first_where(period => not has_items_by_cutoff(own, period)) is some(late) {
      counterpart is :missing(:nothing_by_cutoff(named)) and named == late
    } else {
      counterpart is :found(named, sum)
        and named == periods
        and sum == entered_on(own, :earlier).sum()
    }
  }
}

internal spec fn has_large_line<Series: Ordered + Copy, Period: Ordered + Copy + Owned>(
  entries: [Entry<Series, Period>],
) -> Bool {
  any entry in entries {
    entry.counts() and is_large_line(entry.comparison.choice, on_line(entries, entry.line_key()))
  }
}

internal spec fn is_large_line<Series, Period: Equal + Owned>(
  choice: Choice<Period>,
  own: [Entry<Series, Period>],
) -> Bool {
  opaque

  is_too_large(entered_on(own, :current))
    or (is_found(choice, own) and is_too_large(entered_on(own, :earlier)))
}

// Whether a plan has just the span's periods on one side, and just their chosen ones on the other.
internal spec fn is_plan_of<Period: Key + Ordered + Shown + Copy + Owned>(
  plan: Plan<Period>,
  span: [Period],
  step_back: fn(Period) -> List<Period>,
  policy: Policy,
) -> Bool {
  opaque

  are_comparisons_of(plan.current, span, step_back, policy)
    and (every period in span {
      every earlier in step_back(period) {
        if is_chosen(earlier, step_back(period), policy) {
          plan.earlier.get(earlier) is some(comparison) and comparison.period == period
        }
      }
    })
    and every earlier, comparison in plan.earlier {
      plan.current.get(comparison.period) is some(same)
        and identical(same, comparison)
        and is_chosen(earlier, step_back(comparison.period), policy)
    }
}

internal spec fn are_comparisons_of<Period: Key + Ordered + Shown + Copy + Owned>(
  current: Map<Period, Frozen<Comparison<Period>>>,
  span: [Period],
  step_back: fn(Period) -> List<Period>,
  policy: Policy,
) -> Bool {
  (every period in span { current.has(period) }) and every period, comparison in current {
    span.has(period)
      and comparison.period == period
      and is_choice_of(comparison.choice, step_back(period), policy)
  }
}

pub spec fn is_span_refused<Period: Key + Ordered + Shown + Copy + Owned>(
  span: [Period],
  step_back: fn(Period) -> List<Period>,
  policy: Policy,
) -> Bool {
  opaque

  any period in span {
    is_step_refused(period, step_back(period), policy)
      or any earlier in step_back(period) { is_chosen_twice(earlier, span, step_back, policy) }
  }
}

pub spec fn is_chosen_twice<Period: Key + Ordered + Shown + Copy + Owned>(
  earlier: Period,
  span: [Period],
  step_back: fn(Period) -> List<Period>,
  policy: Policy,
) -> Bool {
  any period in span {
    any other in span {
      period != other
        and is_chosen(earlier, step_back(period), policy)
        and is_chosen(earlier, step_back(other), policy)
    }
  }
}

internal spec fn has_several_items<Item: Copy, Series: Key + Ordered + Shown + Copy + Owned, Period: Key + Ordered + Shown + Copy + Owned>(
  items: [Item],
  key_of: fn(Item) -> (Series, Period),
  plan: Plan<Period>,
  policy: Policy,
) -> Bool {
  opaque

  policy.several_items == :refuse and any item in items {
    (series, period) = key_of(item)
    plan.includes(period) and items_at(items, key_of, series, period).size > 1
  }
}

internal spec fn has_bad_item_to_date<Item: Copy, Series: Key + Ordered + Shown + Copy + Owned, Period: Key + Ordered + Shown + Copy + Owned>(
  items: [Item],
  key_of: fn(Item) -> (Series, Period),
  plan: Plan<Period>,
  policy: Policy,
  cutoff: Cutoff<Period>,
  elapsed_at: fn(Item) -> Int,
  length_of: fn(Period) -> Size,
) -> Bool {
  opaque

  included = items.filter(item => plan.includes(key_of(item).1))
  so_far = items.filter(item => is_reached(cutoff, key_of(item).1, elapsed_at(item)))
  has_stray_time(included, key_of, cutoff, elapsed_at, length_of)
    or has_several_items(so_far, key_of, plan, policy)
}

internal spec fn whole_entries<Item: Copy, Series: Key + Ordered + Shown + Copy + Owned, Period: Key + Ordered + Shown + Copy + Owned>(
  items: [Item],
  key_of: fn(Item) -> (Series, Period),
  amount_of: fn(Item) -> Int,
  plan: Plan<Period>,
) -> [Entry<Series, Period>] {
  opaque

  entries_of(items, key_of, amount_of, plan, (_, _) => true)
}

internal spec fn entries_to_date<Item: Copy, Series: Key + Ordered + Shown + Copy + Owned, Period: Key + Ordered + Shown + Copy + Owned>(
  items: [Item],
  key_of: fn(Item) -> (Series, Period),
  amount_of: fn(Item) -> Int,
  plan: Plan<Period>,
  cutoff: Cutoff<Period>,
  elapsed_at: fn(Item) -> Int,
  length_of: fn(Period) -> Size,
) -> [Entry<Series, Period>] {
  opaque

  entries_of(
    items.filter(item => is_reached(cutoff, key_of(item).1, elapsed_at(item))),
    key_of,
    amount_of,
    plan,
    (item, period) => is_matched(cutoff, period, key_of(item).1, elapsed_at(item), length_of),
  )
}

// An item has at most one entry on each side.
internal spec fn entries_of<Item: Exact, Series: Copy + Owned, Period: Key + Copy + Owned>(
  items: [Item],
  key_of: fn(Item) -> (Series, Period),
  amount_of: fn(Item) -> Int,
  plan: Plan<Period>,
  is_within: fn(Item, Period) -> Bool,
) -> [Entry<Series, Period>] {
  items.filter_map(item => current_entry(key_of(item), amount_of(item), plan)) + items.filter_map(
    item => earlier_entry(key_of(item), amount_of(item), plan, period => is_within(item, period))
  )
}

internal spec fn current_entry<Series: Copy + Owned, Period: Key + Copy + Owned>(
  key: (Series, Period),
  amount: Int,
  plan: Plan<Period>,
) -> Entry<Series, Period>? {
  comparison = try plan.current.get(key.1)
  Entry { series: key.0, comparison, side: :current, source: key.1, amount }
}

internal spec fn earlier_entry<Series: Copy + Owned, Period: Key + Copy + Owned>(
  key: (Series, Period),
  amount: Int,
  plan: Plan<Period>,
  is_within: fn(Period) -> Bool,
) -> Entry<Series, Period>? {
  comparison = try plan.earlier.get(key.1)
  side: Side = if is_within(comparison.period) { :earlier } else { :beyond_cutoff }
  Entry { series: key.0, comparison, side, source: key.1, amount }
}

// Whether an item of an earlier period is within the cutoff that matches `period`'s, if it has one.
pub spec fn is_matched<Period: Equal>(
  cutoff: Cutoff<Period>,
  period: Period,
  earlier: Period,
  elapsed: Int,
  length_of: fn(Period) -> Size,
) -> Bool {
  opaque

  is_unfinished = period == cutoff.period and cutoff.elapsed < length_of(cutoff.period)
  not is_unfinished or elapsed <= matching_point(cutoff, earlier, length_of)
}
