// What must never go wrong in a span, on any calendar. These claims are about the caller's own
// rows, so they share nothing with the entries that the package's claims are written in.

part of proved

// All that a caller says about a span, apart from its rows.
pub data Request {
  calendar: Calendar,
  policy: Policy,
  cutoff: Cutoff<Int>?,
  span: List<Int>,
  incomplete: Set<(Int, Int)>,
}

pub fn Request.is_incomplete(self, series: Int, period: Int) -> Bool {
  @incomplete.has((series, period))
}

pub fn compare_span(rows: [Row], request: Request) -> Report<Int, Int> {
  claim never panics

  // No row is lost, counted twice on a side or counted from beyond its cutoff.
  claim if succeeds { counts_each_once(result.totals.all, rows, request) }
  claim if succeeds {
    every line in result.lines { is_true_to_rows(line, rows, request) }
  }

  // No row is under two kinds or none, and like for like never has just one side.
  claim if succeeds { are_all_balanced(result) }

  claim if succeeds { is_answer(result, rows, request) }
  claim if fails { is_refusal_due(rows, request) }

  report = match request.cutoff {
    none =>
      compare_whole_span(rows, request, (series, period) => request.is_incomplete(series, period))
    some(cutoff) => compare_span_to_date(
      rows,
      request,
      cutoff,
      period => request.calendar.length_of(period),
      (series, period) => request.is_incomplete(series, period),
    )
  }

  proof answer_does_no_harm(report, rows, request)
  report
}

fn compare_whole_span(
  rows: [Row],
  request: Request,
  is_incomplete: pure fn(Int, Int) -> Bool,
) -> Report<Int, Int> {
  proved require every series: Int {
    every period: Int {
      is_incomplete(series, period) == request.is_incomplete(series, period)
    }
  }

  proved require request.cutoff is none
  claim if succeeds { is_answer(result, rows, request) }
  claim if fails { is_refusal_due(rows, request) }

  prove every plan: Plan<Int> {
    if request.has_plan(plan) {
      are_rows_refused(plan, rows, request)
        == (has_bad_row(plan, rows, request)
          or lookback.has_large_sum(entries_for(plan, rows, request), is_incomplete))
    }
  } by {
    same_word(
      entries_for(plan, rows, request),
      is_incomplete,
      (series, period) => request.is_incomplete(series, period),
    )
  }

  report = lookback.compare_span(
    rows,
    key_of,
    period => request.calendar.step_back(period),
    request.policy,
    request.span,
    value_of,
    is_incomplete,
  )

  prove every plan: Plan<Int> {
    if request.has_plan(plan)
        and not are_rows_refused(plan, rows, request)
        and lookback.is_report_of(report, entries_for(plan, rows, request), is_incomplete) {
      is_answer_by(plan, report, rows, request)
    }
  }

  report
}

fn compare_span_to_date(
  rows: [Row],
  request: Request,
  cutoff: Cutoff<Int>,
  length_of: pure fn(Int) -> Size,
  is_incomplete: pure fn(Int, Int) -> Bool,
) -> Report<Int, Int> {
  proved require every series: Int {
    every period: Int {
      is_incomplete(series, period) == request.is_incomplete(series, period)
    }
  }

  proved require every period: Int { length_of(period) == request.calendar.length_of(period) }
  proved require request.cutoff == cutoff
  claim if succeeds { is_answer(result, rows, request) }
  claim if fails { is_refusal_due(rows, request) }

  prove every plan: Plan<Int> {
    if request.has_plan(plan) {
      are_rows_refused(plan, rows, request)
        == (has_bad_row(plan, rows, request)
          or lookback.has_large_sum(entries_for(plan, rows, request), is_incomplete))
    }
  } by {
    same_word(
      entries_for(plan, rows, request),
      is_incomplete,
      (series, period) => request.is_incomplete(series, period),
    )
  }

  prove identical(request.periods(), request.span.filter(period => period <= cutoff.period))
  prove every plan: Plan<Int> {
    if request.has_plan(plan) {
      identical(
        entries_for(plan, rows, request),
        lookback.entries_to_date(rows, key_of, value_of, plan, cutoff, elapsed_of, length_of),
      )
        and has_bad_row(plan, rows, request) == lookback.has_bad_item_to_date(
          rows, key_of, plan, request.policy, cutoff, elapsed_of, length_of,
        )
    }
  }

  report = lookback.compare_span_to_date(
    rows,
    key_of,
    period => request.calendar.step_back(period),
    request.policy,
    cutoff,
    elapsed_of,
    length_of,
    request.span,
    value_of,
    is_incomplete,
  )

  prove not request.is_refused()
  prove every plan: Plan<Int> {
    if request.has_plan(plan)
        and not are_rows_refused(plan, rows, request)
        and lookback.is_report_of(report, entries_for(plan, rows, request), is_incomplete) {
      is_answer_by(plan, report, rows, request)
    }
  } by {
    same_word(
      entries_for(plan, rows, request),
      is_incomplete,
      (series, period) => request.is_incomplete(series, period),
    )
  }

  report
}

pub spec fn Request.reports(self, period: Int) -> Bool {
  @span.has(period) and if @cutoff is some(cutoff) { period <= cutoff.period }
}

pub spec fn Request.is_current(self, row: Row) -> Bool {
  @reports(row.period)
    and if @cutoff is some(cutoff) and row.period == cutoff.period { row.elapsed <= cutoff.elapsed }
}

// Whether a row belongs on the earlier side of this period.
pub spec fn Request.is_earlier(self, row: Row, period: Int) -> Bool {
  @reports(period)
    and lookback.is_chosen(row.period, @calendar.step_back(period), @policy)
    and if @cutoff is some(cutoff)
        and period == cutoff.period
        and cutoff.elapsed < @calendar.length_of(period) {
          not is_ahead(row, @calendar, cutoff)
        }
}

pub spec fn values_where(rows: [Row], is_wanted: fn(Row) -> Bool) -> [Int] {
  rows.filter(is_wanted).map(value_of)
}

pub spec fn counts_each_once(all: Sums, rows: [Row], request: Request) -> Bool {
  lookback.is_total_of(all.current, values_where(rows, row => request.is_current(row)))
    and lookback.is_total_of(all.earlier, values_where(rows, row => any period in request.span {
      request.is_earlier(row, period)
    }))
}

// A line's sums are of its own series' rows, and a counterpart has rows in each chosen period. A
// line is like for like exactly if it has both sides, and none of its periods is called incomplete.
pub spec fn is_true_to_rows(line: Line<Int, Int>, rows: [Row], request: Request) -> Bool {
  request.reports(line.period)
    and lookback.is_total_of(
      line.current,
      values_where(
        rows,
        row => key_of(row) == (line.series, line.period) and request.is_current(row),
      ),
    )
    and match line.counterpart {
      :found(periods, sum) => periods.size > 0
        and lookback.are_all_chosen(
          periods,
          request.calendar.step_back(line.period),
          request.policy,
        )
        and (every period in periods {
          any row in rows {
            key_of(row) == (line.series, period) and request.is_earlier(row, line.period)
          }
        })
        and sum
          == values_where(
            rows,
            row => row.series == line.series and request.is_earlier(row, line.period),
          ).sum()
        and (line.kind == :like_for_like)
          == (line.current is not none
            and not request.incomplete.has((line.series, line.period))
            and every period in periods { not request.incomplete.has((line.series, period)) })
      :missing(_) | :ambiguous(_) => line.kind != :like_for_like
    }
}

pub spec fn are_all_balanced(report: Report<Int, Int>) -> Bool {
  are_balanced(report.totals)
    and (every one in report.by_series { are_balanced(one.1) })
    and every one in report.by_period { are_balanced(one.1) }
}

pub spec fn are_balanced(totals: Totals) -> Bool {
  adds_up(totals, sums => sums.current else 0)
    and adds_up(totals, sums => sums.earlier else 0)
    and (totals.like_for_like.current is none) == (totals.like_for_like.earlier is none)
}

pub spec fn adds_up(totals: Totals, side: fn(Sums) -> Int) -> Bool {
  side(totals.all)
    == side(totals.like_for_like)
      + side(totals.current_only)
      + side(totals.earlier_only)
      + side(totals.incomplete)
}

// Shuffling the rows or the span changes neither whether it's refused, nor anything in its report.
pub proof fn shuffling_changes_no_report(
  rows: [Row],
  shuffled: [Row],
  request: Request,
  other: Request,
) {
  require is_permutation(rows, shuffled), is_reordered(request, other)

  spec first = compare_span(rows, request)
  spec second = compare_span(shuffled, other)
  claim if first fails _ { second fails _ }
  claim if first succeeds and second succeeds { first == second }

  if second succeeds {
    refusal_has_no_answer(second, rows, shuffled, request, other)
  }

  if first succeeds and second succeeds {
    same_answer(first, second, rows, shuffled, request, other)
  }
}

pub spec fn is_reordered(request: Request, other: Request) -> Bool {
  is_permutation(request.span, other.span)
    and identical(request.calendar, other.calendar)
    and request.policy == other.policy
    and request.cutoff == other.cutoff
    and identical(request.incomplete, other.incomplete)
}
