// Adds up entries exactly. Totals come from the entries and not from the lines' sums, since a line
// whose counterpart is missing may still have earlier items.

part of lookback

// An entry that counts, under the kind of its line.
internal data Posting<Series, Period> {
  series: Series,
  period: Period,
  kind: Kind,
  side: Side,
  amount: Int,
}

internal fn Entry.posted_as<Series: Copy, Period: Copy + Owned>(
  self,
  kind: Kind,
) -> Posting<Series, Period> {
  Posting { series: @series, period: @comparison.period, kind, side: @side, amount: @amount }
}

fn add_up_by<Series: Copy, Period: Copy, K: Key + Ordered + Copy + Owned>(
  postings: [Posting<Series, Period>],
  key_of: fn(Posting<Series, Period>) -> K,
) -> List<(K, Totals)> fails Refusal {
  claim if succeeds { are_totals_by(result, postings, key_of) }
  claim fails == has_large_total_by(postings, key_of)
  claim if fails refusal { refusal == :sum_too_large }

  groups = sorted_groups(postings, key_of)
  groups.map(group => (group.0, add_up(group.1)))
}

fn add_up<Series, Period>(postings: [Posting<Series, Period>]) -> Totals fails Refusal {
  claim if succeeds { are_totals_of(result, postings) }
  claim fails == has_large_total(postings)
  claim if fails refusal { refusal == :sum_too_large }

  Totals {
    like_for_like: add_sides(postings, kind => kind == :like_for_like),
    current_only: add_sides(postings, kind => kind == :current_only),
    earlier_only: add_sides(postings, kind => kind == :earlier_only),
    incomplete: add_sides(postings, kind => kind == :incomplete),
    all: add_sides(postings, _ => true),
  }
}

fn add_sides<Series, Period>(
  postings: [Posting<Series, Period>],
  is_wanted: fn(Kind) -> Bool,
) -> Sums fails Refusal {
  spec wanted = postings.filter(posting => is_wanted(posting.kind))
  claim if succeeds { are_sums_of(result, wanted) }
  claim fails == has_large_side(wanted)
  claim if fails refusal { refusal == :sum_too_large }

  proof filter_twice(
    postings,
    posting => is_wanted(posting.kind),
    posting => posting.side == :current,
    posting => posting.side == :current and is_wanted(posting.kind),
  )
  proof filter_twice(
    postings,
    posting => is_wanted(posting.kind),
    posting => posting.side == :earlier,
    posting => posting.side == :earlier and is_wanted(posting.kind),
  )
  Sums {
    current: sum_or_none(
      postings,
      posting => posting.side == :current and is_wanted(posting.kind),
      posting => posting.amount,
    ),
    earlier: sum_or_none(
      postings,
      posting => posting.side == :earlier and is_wanted(posting.kind),
      posting => posting.amount,
    ),
  }
}

// A total of nothing is none, since zero is a figure like any other.
fn sum_or_none<T>(entries: [T], is_wanted: fn(T) -> Bool, amount_of: fn(T) -> Int) -> Int?
    fails Refusal {
  spec amounts = entries.filter(is_wanted).map(amount_of)
  claim if succeeds { is_total_of(result, amounts) }
  claim fails == is_too_large(amounts)
  claim if fails refusal { refusal == :sum_too_large }

  if entries.any(is_wanted) { sum_or_zero(entries, is_wanted, amount_of) } else { none }
}

// A sum of nothing is zero here, so this is only for a side that's known to have entries. Only the
// answer has to fit in an Int. If each step had to, the input's order would matter.
fn sum_or_zero<T>(entries: [T], is_wanted: fn(T) -> Bool, amount_of: fn(T) -> Int) -> Int
    fails Refusal {
  spec amounts = entries.filter(is_wanted).map(amount_of)
  claim if succeeds { result == amounts.sum() }
  claim fails == is_too_large(amounts)
  claim if fails refusal { refusal == :sum_too_large }

  var sum: i128 = 0
  for entry in entries {
    if is_wanted(entry) { sum += amount_of(entry) }
  }

  Int.of(sum) else fail :sum_too_large
}
