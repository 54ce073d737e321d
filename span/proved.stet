// A span's comparisons, on any calendar and with any of the caller's words on what's incomplete.

part of proved

// All that a caller says about a span, apart from its rows and any cutoff.
pub data Request {
  calendar: Calendar,
  policy: Policy,
  span: List<Int>,
  incomplete: Set<(Int, Int)>,
}

pub fn compare_span(rows: [Row], request: Request) -> Report<Int, Int> {
  claim never panics

  lookback.compare_span(
    rows,
    key_of,
    period => request.calendar.step_back(period),
    request.policy,
    request.span,
    row => row.value,
    (series, period) => request.incomplete.has((series, period)),
  )
}

pub fn compare_span_to_date(
  rows: [Row],
  request: Request,
  cutoff: Cutoff<Int>,
) -> Report<Int, Int> {
  claim never panics

  lookback.compare_span_to_date(
    rows,
    key_of,
    period => request.calendar.step_back(period),
    request.policy,
    cutoff,
    row => row.elapsed,
    period => request.calendar.length_of(period),
    request.span,
    row => row.value,
    (series, period) => request.incomplete.has((series, period)),
  )
}
