// Adds up entries exactly. Totals come from the entries and not from the lines' sums, since a line
// whose counterpart is missing may still have earlier items.

part of lookback

// An entry that counts, under the kind of its line.
data Posting<Series, Period> { series: Series, period: Period, kind: Kind, side: Side, amount: Int }

fn Entry.posted_as<Series: Copy, Period: Copy + Owned>(
  self,
  kind: Kind,
) -> Posting<Series, Period> {
  Posting { series: @series, period: @comparison.period, kind, side: @side, amount: @amount }
}

fn add_up_by<Series: Copy, Period: Copy, K: Key + Ordered + Copy + Owned>(
  postings: [Posting<Series, Period>],
  key_of: fn(Posting<Series, Period>) -> K,
) -> List<(K, Totals)> fails Refusal {
  groups = postings.group_by(key_of)
  groups.keys().sorted().map(key => (key, add_up(groups[key])))
}

fn add_up<Series, Period>(postings: [Posting<Series, Period>]) -> Totals fails Refusal {
  Totals {
    like_for_like: add_sides(postings, kind => kind == :like_for_like),
    current_only: add_sides(postings, kind => kind == :current_only),
    earlier_only: add_sides(postings, kind => kind == :earlier_only),
    incomplete: add_sides(postings, kind => kind == :incomplete),
    all: add_sides(postings, _ => true),
  }
}

fn add_sides<Series, Period>(
  postings: [Posting<Series, Period>],
  is_wanted: fn(Kind) -> Bool,
) -> Sums fails Refusal {
  Sums {
    current: total_where(
      postings,
      posting => posting.side == :current and is_wanted(posting.kind),
      posting => posting.amount,
    ),
    earlier: total_where(
      postings,
      posting => posting.side == :earlier and is_wanted(posting.kind),
      posting => posting.amount,
    ),
  }
}

// A total of nothing is none, since zero is a figure like any other.
fn total_where<T>(entries: [T], is_wanted: fn(T) -> Bool, amount_of: fn(T) -> Int) -> Int?
    fails Refusal {
  if entries.any(is_wanted) { sum_where(entries, is_wanted, amount_of) } else { none }
}

// Only the answer has to fit in an Int. If each step had to, the input's order would matter.
fn sum_where<T>(entries: [T], is_wanted: fn(T) -> Bool, amount_of: fn(T) -> Int) -> Int
    fails Refusal {
  var sum: i128 = 0
  for entry in entries {
    if is_wanted(entry) { sum += amount_of(entry) }
  }

  Int.of(sum) else fail :sum_too_large
}
