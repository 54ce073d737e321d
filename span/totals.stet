// Adds up entries exactly.

part of lookback

// A total of nothing is none, since zero is a figure like any other.
fn total_where<T>(entries: [T], is_wanted: fn(T) -> Bool, amount_of: fn(T) -> Int) -> Int?
    fails Refusal {
  if entries.any(is_wanted) { sum_where(entries, is_wanted, amount_of) } else { none }
}

// Only the answer has to fit in an Int. If each step had to, the input's order would matter.
fn sum_where<T>(entries: [T], is_wanted: fn(T) -> Bool, amount_of: fn(T) -> Int) -> Int
    fails Refusal {
  var sum: i128 = 0
  for entry in entries {
    if is_wanted(entry) { sum += amount_of(entry) }
  }

  Int.of(sum) else fail :sum_too_large
}
