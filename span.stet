// Totals a span of periods against the earlier ones, overall and like for like.
//
// The calendar alone decides which periods take part (span/plan). Each of their items is then
// entered on its sides, and the entries make the lines (span/lines) and the totals (span/totals).

part of lookback

pub data Report<Series, Period> {
  // Sorted by series and then by period.
  lines: List<Line<Series, Period>>,
  // For the whole span.
  totals: Totals,
  // For each series and each period that has a line, in order.
  by_series: List<(Series, Totals)>,
  by_period: List<(Period, Totals)>,
}

// What one series has in one period of the span, and in the periods that it's compared with.
pub data Line<Series, Period> {
  series: Series,
  period: Period,
  kind: Kind,
  // The sum of the current items, or none if there aren't any.
  current: Int?,
  counterpart: CounterpartSum<Period>,
}

pub type CounterpartSum<Period> =
  // The earlier periods, oldest first, and the sum of their items.
  | found(List<Period>, Int)
  | missing(Gap<Period>)
  // The calendar gave these periods, and the policy is to report that.
  | ambiguous(List<Period>)

pub type Kind =
  // There are current items and a counterpart, and the caller calls none of their periods
  // incomplete.
  | like_for_like
  // There are no earlier items.
  | current_only
  // There's a counterpart, but no current items.
  | earlier_only
  // Only some of the earlier periods have items, or the caller's word is all that keeps the line
  // from being like for like.
  | incomplete

// The totals for each kind of line, and for all kinds together.
pub data Totals {
  like_for_like: Sums,
  current_only: Sums,
  earlier_only: Sums,
  // Where only some of several earlier periods have items, no line gives their sum. They still
  // count here, and in `all`.
  incomplete: Sums,
  all: Sums,
}

// A side that has no items is none, and never zero.
pub data Sums { current: Int?, earlier: Int? }

// Returns a line for each period of the span and each series that has an item on either side, and
// their totals. The span may be in any order, and may repeat a period. `is_incomplete` says whether
// some of a series' data for a period is lacking, as for the month in which a store opened.
pub fn compare_span<Item: Copy, Series: Key + Ordered + Shown + Copy + Owned, Period: Key + Ordered + Shown + Copy + Owned>(
  items: [Item],
  key_of: pure fn(Item) -> (Series, Period),
  step_back: fn(Period) -> List<Period>,
  policy: Policy,
  span: [Period],
  amount_of: pure fn(Item) -> Int,
  is_incomplete: pure fn(Series, Period) -> Bool,
) -> Report<Series, Period> fails Refusal {
  // It's refused for just these reasons, and otherwise reports just what its items' entries make.
  claim if is_span_refused(span, step_back, policy) {
    fails
  } else {
    any planned: Plan<Period> {
      due = whole_entries(items, key_of, amount_of, planned)
      has_bad_item = has_several_items(items, key_of, planned, policy)
      is_plan_of(planned, span, step_back, policy)
        and fails == (has_bad_item or has_large_sum(due, is_incomplete))
        and if succeeds { is_report_of(result, due, is_incomplete) }
    }
  }

  plan = plan_span(span, step_back, policy)
  proof planned_are_consistent(
    whole_entries(items, key_of, amount_of, plan),
    plan,
    span,
    step_back,
    policy,
  )
  total_by_plan(items, key_of, plan, policy, amount_of, is_incomplete)
}

// All that `compare_span` does once it has its plan. This has no step, so it can't ask one again.
internal fn total_by_plan<Item: Copy, Series: Key + Ordered + Shown + Copy + Owned, Period: Key + Ordered + Shown + Copy + Owned>(
  items: [Item],
  key_of: pure fn(Item) -> (Series, Period),
  plan: Plan<Period>,
  policy: Policy,
  amount_of: pure fn(Item) -> Int,
  is_incomplete: pure fn(Series, Period) -> Bool,
) -> Report<Series, Period> fails Refusal {
  spec due = whole_entries(items, key_of, amount_of, plan)
  claim if are_consistent(due) {
    fails == (has_several_items(items, key_of, plan, policy) or has_large_sum(due, is_incomplete))
      and if succeeds { is_report_of(result, due, is_incomplete) }
  }

  check_several_items(items, key_of, plan, policy)
  entries = enter_items(items, key_of, amount_of, plan, (_, _) => true)
  prove identical(entries, due)
  make_report(entries, is_incomplete)
}

// Like `compare_span`, but as things stood at the cutoff, which cuts both sides as it does in
// `compare_to_date`. Periods of the span after the cutoff's are ignored.
pub fn compare_span_to_date<Item: Copy, Series: Key + Ordered + Shown + Copy + Owned, Period: Key + Ordered + Shown + Copy + Owned>(
  items: [Item],
  key_of: pure fn(Item) -> (Series, Period),
  step_back: fn(Period) -> List<Period>,
  policy: Policy,
  cutoff: Cutoff<Period>,
  elapsed_at: pure fn(Item) -> Int,
  length_of: pure fn(Period) -> Size,
  span: [Period],
  amount_of: pure fn(Item) -> Int,
  is_incomplete: pure fn(Series, Period) -> Bool,
) -> Report<Series, Period> fails Refusal {
  spec reached = span.filter(period => period <= cutoff.period)
  claim if not (0 <= cutoff.elapsed <= length_of(cutoff.period))
      or is_span_refused(reached, step_back, policy) {
    fails
  } else {
    any planned: Plan<Period> {
      due = entries_to_date(items, key_of, amount_of, planned, cutoff, elapsed_at, length_of)
      has_bad_item =
        has_bad_item_to_date(items, key_of, planned, policy, cutoff, elapsed_at, length_of)
      is_plan_of(planned, reached, step_back, policy)
        and fails == (has_bad_item or has_large_sum(due, is_incomplete))
        and if succeeds { is_report_of(result, due, is_incomplete) }
    }
  }

  to_date = plan_span_to_date(span, step_back, policy, cutoff, length_of)
  prove is_plan_of(to_date.plan, reached, step_back, policy)
  proof planned_are_consistent(
    entries_to_date(items, key_of, amount_of, to_date.plan, cutoff, elapsed_at, length_of),
    to_date.plan,
    reached,
    step_back,
    policy,
  )
  total_by_plan_to_date(
    items, key_of, to_date, policy, elapsed_at, length_of, amount_of, is_incomplete,
  )
}

// The same for `compare_span_to_date`.
internal fn total_by_plan_to_date<Item: Copy, Series: Key + Ordered + Shown + Copy + Owned, Period: Key + Ordered + Shown + Copy + Owned>(
  items: [Item],
  key_of: pure fn(Item) -> (Series, Period),
  to_date: PlanToDate<Period>,
  policy: Policy,
  elapsed_at: pure fn(Item) -> Int,
  length_of: pure fn(Period) -> Size,
  amount_of: pure fn(Item) -> Int,
  is_incomplete: pure fn(Series, Period) -> Bool,
) -> Report<Series, Period> fails Refusal {
  proved require to_date.checked.length == length_of(to_date.checked.cutoff.period)

  spec due = entries_to_date(
    items, key_of, amount_of, to_date.plan, to_date.checked.cutoff, elapsed_at, length_of,
  )
  spec has_bad_item = has_bad_item_to_date(
    items, key_of, to_date.plan, policy, to_date.checked.cutoff, elapsed_at, length_of,
  )
  claim if are_consistent(due) {
    fails == (has_bad_item or has_large_sum(due, is_incomplete))
      and if succeeds { is_report_of(result, due, is_incomplete) }
  }

  PlanToDate { plan, checked } = to_date
  cutoff = checked.cutoff
  check_item_times(
    items.filter(item => plan.includes(key_of(item).1)),
    key_of,
    cutoff,
    elapsed_at,
    length_of,
  )

  so_far = items.filter(item => cutoff.covers(key_of(item).1, elapsed_at(item)))
  prove identical(
    so_far,
    items.filter(item => is_reached(cutoff, key_of(item).1, elapsed_at(item))),
  )
  prove has_bad_item == has_several_items(so_far, key_of, plan, policy)
  check_several_items(so_far, key_of, plan, policy)
  entries = enter_items(so_far, key_of, amount_of, plan, (item, period) => {
    checked.admits_earlier(period, key_of(item).1, elapsed_at(item), length_of)
  })

  prove identical(
    entries,
    entries_of(
      so_far,
      key_of,
      amount_of,
      plan,
      (item, period) => is_matched(cutoff, period, key_of(item).1, elapsed_at(item), length_of),
    ),
  )
  prove identical(entries, due)
  make_report(entries, is_incomplete)
}

fn check_several_items<Item: Copy, Series: Key + Ordered + Shown + Copy + Owned, Period: Key + Ordered + Shown + Copy + Owned>(
  items: [Item],
  key_of: fn(Item) -> (Series, Period),
  plan: Plan<Period>,
  policy: Policy,
) fails Refusal {
  claim fails == has_several_items(items, key_of, plan, policy)

  if policy.several_items == :together { return }

  for group in sorted_groups(items, key_of) {
    ((series, period), own) = group
    if own.size > 1 and plan.includes(period) { fail :several_items("{series}", "{period}") }
  }
}

fn make_report<Series: Key + Ordered + Copy + Owned, Period: Key + Ordered + Copy + Owned>(
  entries: [Entry<Series, Period>],
  is_incomplete: fn(Series, Period) -> Bool,
) -> Report<Series, Period> fails Refusal {
  claim if succeeds and are_consistent(entries) { is_report_of(result, entries, is_incomplete) }
  claim if are_consistent(entries) { fails == has_large_sum(entries, is_incomplete) }
  claim if fails refusal { refusal == :sum_too_large }

  (lines, postings) = make_lines(entries, is_incomplete)
  proof same_large_totals(postings, postings_of(entries, is_incomplete))
  totals = add_up(postings)
  by_series = add_up_by(postings, posting => posting.series)
  by_period = add_up_by(postings, posting => posting.period)
  report = Report { lines, totals, by_series, by_period }
  proof same_report_totals(report, postings, postings_of(entries, is_incomplete))
  report
}
