// Lemmas that lead from the claims about what's kept to those about the caller's own versions.

part of proved

// What `newest` claims of the rows that it keeps, and the plain comparisons of their pairs.
spec fn are_made_of(
  pairs: [Pair<Row, Int, Int>],
  kept: [Row],
  rows: [Row],
  cutoff: Cutoff<Int>?,
  references: References,
) -> Bool {
  feed = newest.feed_of(rows, key_of, reference_of, revision_of, references)
  feed.is_reduced_to(newest.feed_of(kept, key_of, reference_of, revision_of, references))
    and (every version in feed.versions {
      if is_within(version.item, cutoff) { not feed.is_tied(version, (a, b) => a != b) }
    })
    and (every row in kept {
      if is_within(row, cutoff) {
        any pair in pairs { key_of(row) == (pair.series, pair.period) }
      }
    })
    and every pair in pairs { is_made_of(pair, kept, cutoff) }
}

spec fn is_made_of(pair: Pair<Row, Int, Int>, kept: [Row], cutoff: Cutoff<Int>?) -> Bool {
  has_own_items = match cutoff {
    none => identical(pair.items, lookback.items_at(kept, key_of, pair.series, pair.period))
    some(now) => lookback.has_items_so_far(pair, kept, key_of, now, elapsed_of)
  }

  has_own_items
    and if pair.counterpart is :found(parts) {
      every part in parts {
        own = lookback.items_at(kept, key_of, pair.series, part.period)
        match part.cutoff {
          none => identical(part.items, own)
          some(limit) => identical(part.items, own.filter(row => elapsed_of(row) <= limit))
        }
      }
    }
}

spec fn are_in_order(pairs: [Pair<Row, Int, Int>]) -> Bool {
  lookback.is_in_key_order(pairs) and every pair in pairs {
    if pair.counterpart is :found(parts) {
      every j in 0..parts.size {
        every i in 0..j { parts[i].period < parts[j].period }
      }
    }
  }
}

proof fn no_figure_is_lost(
  pairs: [Pair<Row, Int, Int>],
  kept: [Row],
  rows: [Row],
  cutoff: Cutoff<Int>?,
  references: References,
) {
  require are_made_of(pairs, kept, rows, cutoff, references)
  claim loses_no_figure(pairs, rows, cutoff, references)
}

proof fn each_is_in_one_place(
  pairs: [Pair<Row, Int, Int>],
  kept: [Row],
  rows: [Row],
  cutoff: Cutoff<Int>?,
  references: References,
) {
  require are_made_of(pairs, kept, rows, cutoff, references), are_in_order(pairs)
  claim has_each_in_one_place(pairs, references)
}

proof fn pair_has_only_newest(
  pair: Pair<Row, Int, Int>,
  kept: [Row],
  rows: [Row],
  cutoff: Cutoff<Int>?,
  references: References,
) {
  require are_each_newest(kept, rows, references), is_made_of(pair, kept, cutoff)
  claim has_only_newest(pair, rows, references)

  some_are_newest(kept, rows, references, row => key_of(row) == (pair.series, pair.period))
}

proof fn some_are_newest(
  kept: [Row],
  rows: [Row],
  references: References,
  is_wanted: fn(Row) -> Bool,
) {
  require are_each_newest(kept, rows, references)
  claim are_each_newest(kept.filter(is_wanted), rows, references)
}
