// Versions that share a figure's highest revision are a repeat if they agree in all that the
// comparison uses, and are otherwise a tie.

part of newest

// An item, with the series and period that it lies in.
type Placed<Item, K> { item: read Item, key: K }

// Pairs hand their items back, so the copies have to be equal.
fn is_repeat_in_pairs<Item: Equal, K: Equal>(
  a: Placed<Item, K>,
  b: Placed<Item, K>,
  elapsed_at: fn(Item) -> Int,
) -> Bool {
  a.key == b.key and elapsed_at(a.item) == elapsed_at(b.item) and a.item == b.item
}

// A span only adds up amounts, and its items needn't allow `==`.
fn is_repeat_in_span<Item, K: Equal>(
  a: Placed<Item, K>,
  b: Placed<Item, K>,
  elapsed_at: fn(Item) -> Int,
  amount_of: fn(Item) -> Int,
) -> Bool {
  a.key == b.key
    and elapsed_at(a.item) == elapsed_at(b.item)
    and amount_of(a.item) == amount_of(b.item)
}

// The `elapsed_at` of a comparison with no cutoff, where times make no difference.
fn untimed<Item>(_item: Item) -> Int { 0 }

// A tie that's all in periods that the comparison doesn't check can't change its answer, so it's
// let by. Of the other tied versions that are checked, the first is named.
fn refuse_ties<Item, Series: Ordered + Shown + Copy + Owned, Period: Ordered + Shown + Copy + Owned, Reference: Ordered + Shown + Copy + Owned>(
  rivals: [Rival<Item>],
  key_of: fn(Item) -> (Series, Period),
  reference_of: fn(Item) -> Reference,
  is_checked: fn(Period) -> Bool,
  is_repeat: fn(Placed<Item, (Series, Period)>, Placed<Item, (Series, Period)>) -> Bool,
) fails Tie {
  claim fails == any rival in rivals {
    (is_checked(key_of(rival.kept).1) or is_checked(key_of(rival.other).1))
      and not is_repeat(place(rival.kept, key_of), place(rival.other, key_of))
  }

  var tied = List<((Series, Period), Reference)>()
  for rival in rivals {
    kept = place(rival.kept, key_of)
    other = place(rival.other, key_of)
    first = first_checked(kept.key, other.key, is_checked) else continue
    if not is_repeat(kept, other) { tied.push((first, reference_of(kept.item))) }
  }

  if tied.min() is some(((series, period), reference)) {
    fail Tie { series: "{series}", period: "{period}", reference: "{reference}" }
  }
}

fn place<Item, K: Owned>(item: Item, key_of: fn(Item) -> K) -> Placed<Item, K> {
  Placed { item, key: key_of(item) }
}

// Returns the first of two keys whose period is checked, or none if neither is.
fn first_checked<Series: Ordered + Copy + Owned, Period: Ordered + Copy + Owned>(
  a: (Series, Period),
  b: (Series, Period),
  is_checked: fn(Period) -> Bool,
) -> (Series, Period)? {
  match (is_checked(a.1), is_checked(b.1)) {
    (true, true) => if b < a { b } else { a }
    (true, false) => a
    (false, true) => b
    (false, false) => none
  }
}
