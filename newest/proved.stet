// What must never go wrong with corrections, on any calendar.

part of proved

pub fn compare_newest(
  rows: [Row],
  calendar: Calendar,
  policy: Policy,
  cutoff: Cutoff<Int>?,
  references: References,
) -> List<Pair<Row, Int, Int>> {
  claim never panics

  // No old version is on either side of a pair, and no figure is there twice.
  claim if succeeds {
    every pair in result { has_only_newest(pair, rows, references) }
  }

  // Nor is a figure that was moved in two pairs, or in two periods of one counterpart.
  claim if succeeds { has_each_in_one_place(result, references) }

  // Nor is a figure lost, if its newest version is within the cutoff.
  claim if succeeds { loses_no_figure(result, rows, cutoff, references) }

  pairs = match cutoff {
    none => newest.compare(
      rows,
      key_of,
      period => calendar.step_back(period),
      policy,
      reference_of,
      revision_of,
      references,
    )
    some(now) => newest.compare_to_date(
      rows,
      key_of,
      period => calendar.step_back(period),
      policy,
      now,
      elapsed_of,
      period => calendar.length_of(period),
      reference_of,
      revision_of,
      references,
    )
  }

  prove are_in_order(pairs)
  prove any kept: List<Row> { are_made_of(pairs, kept, rows, cutoff, references) }
  prove every kept: List<Row> {
    if are_made_of(pairs, kept, rows, cutoff, references) {
      (every pair in pairs { has_only_newest(pair, rows, references) })
        and has_each_in_one_place(pairs, references)
        and loses_no_figure(pairs, rows, cutoff, references)
    }
  } by {
    prove every pair in pairs { has_only_newest(pair, rows, references) } by {
      pair_has_only_newest(pair, kept, rows, cutoff, references)
    }

    each_is_in_one_place(pairs, kept, rows, cutoff, references)
    no_figure_is_lost(pairs, kept, rows, cutoff, references)
  }

  pairs
}

// This claims little itself, but it has to stay. A generic function's claims are only proved for
// the calls that are made of it, and these are the only calls of `newest`'s two spans on any
// calendar, with either kind of reference. Each claims to equal the plain span of what's kept, so
// the laws in span/proved then hold of it too.
pub fn compare_newest_span(
  rows: [Row],
  request: Request,
  references: References,
) -> Report<Int, Int> {
  claim never panics

  cutoff = request.cutoff else return newest.compare_span(
    rows,
    key_of,
    period => request.calendar.step_back(period),
    request.policy,
    request.span,
    value_of,
    (series, period) => request.is_incomplete(series, period),
    reference_of,
    revision_of,
    references,
  )

  newest.compare_span_to_date(
    rows,
    key_of,
    period => request.calendar.step_back(period),
    request.policy,
    cutoff,
    elapsed_of,
    period => request.calendar.length_of(period),
    request.span,
    value_of,
    (series, period) => request.is_incomplete(series, period),
    reference_of,
    revision_of,
    references,
  )
}

pub spec fn is_same_figure(a: Row, b: Row, references: References) -> Bool {
  match references {
    :within_period => a.series == b.series and a.period == b.period and a.reference == b.reference
    :across_input => a.reference == b.reference
  }
}

pub spec fn is_corrected(row: Row, rows: [Row], references: References) -> Bool {
  any other in rows {
    is_same_figure(row, other, references) and other.revision > row.revision
  }
}

pub spec fn has_only_newest(
  pair: Pair<Row, Int, Int>,
  rows: [Row],
  references: References,
) -> Bool {
  are_each_newest(pair.items, rows, references)
    and if pair.counterpart is :found(parts) {
      every part in parts { are_each_newest(part.items, rows, references) }
    }
}

pub spec fn are_each_newest(some_rows: [Row], rows: [Row], references: References) -> Bool {
  (every row in some_rows { rows.has(row) and not is_corrected(row, rows, references) })
    and every j in 0..some_rows.size {
      every i in 0..j { not is_same_figure(some_rows[i], some_rows[j], references) }
    }
}

pub spec fn has_each_in_one_place(pairs: [Pair<Row, Int, Int>], references: References) -> Bool {
  (every j in 0..pairs.size {
    every i in 0..j { share_no_figure(pairs[i].items, pairs[j].items, references) }
  })
    and every pair in pairs {
      if pair.counterpart is :found(parts) {
        every j in 0..parts.size {
          every i in 0..j { share_no_figure(parts[i].items, parts[j].items, references) }
        }
      }
    }
}

pub spec fn share_no_figure(some_rows: [Row], others: [Row], references: References) -> Bool {
  every row in some_rows {
    every other in others { not is_same_figure(row, other, references) }
  }
}

pub spec fn is_within(row: Row, cutoff: Cutoff<Int>?) -> Bool {
  if cutoff is some(now) { lookback.is_reached(now, row.period, row.elapsed) }
}

pub spec fn loses_no_figure(
  pairs: [Pair<Row, Int, Int>],
  rows: [Row],
  cutoff: Cutoff<Int>?,
  references: References,
) -> Bool {
  every row in rows {
    if is_within(row, cutoff) and not is_corrected(row, rows, references) {
      any pair in pairs { pair.items.has(row) }
    }
  }
}
