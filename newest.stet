// The comparisons of `lookback`, for a feed that keeps a figure's old versions beside its newest.
//
// Each takes two more arguments. `reference_of` says which figure an item is, such as a day or a
// receipt's number, and `revision_of` gives its revision. Items with the same series, period and
// reference are versions of one figure, and only the one with the highest revision is compared.

pub module

must not panic

part newest/rules

import ./lookback { Cutoff, Pair, Policy, Refusal, Report }

// Why a call was refused: two versions of this figure differ, and share its highest revision.
// Keeping both would count it twice, and keeping either would be a guess.
pub data Tie { series: Text, period: Text, reference: Text }

pub Tie is Shown {
  fn text(self) -> Text {
    "{@series} has different versions of {@reference} in {@period}, and none is the newest"
  }
}

// Like `lookback.compare`, with the newest version of each figure alone.
pub fn compare<Item: Equal + Copy, Series: Key + Ordered + Shown + Copy + Owned, Period: Key + Ordered + Shown + Copy + Owned, Reference: Key + Ordered + Shown + Copy + Owned>(
  items: [Item],
  key_of: pure fn(Item) -> (Series, Period),
  step_back: fn(Period) -> List<Period>,
  policy: Policy,
  reference_of: pure fn(Item) -> Reference,
  revision_of: pure fn(Item) -> Int,
) -> List<Pair<Item, Series, Period>> fails Refusal | Tie {
  // Unless there's a tie, the answer is that of the plain comparison on what's kept.
  spec plain = lookback.compare(
    keep_newest(items, key_of, reference_of, revision_of).0,
    key_of,
    step_back,
    policy,
  )
  spec has_tie = any item in items { is_tied(item, items, key_of, reference_of, revision_of) }
  claim if succeeds { not has_tie and plain succeeds and identical(result, plain) }
  claim if plain succeeds { succeeds or fails Tie(_) }
  claim if fails Tie(_) { has_tie }

  (kept, ties) = keep_newest(items, key_of, reference_of, revision_of)
  refuse_ties(ties, _ => true)
  lookback.compare(kept, key_of, step_back, policy)
}

// Like `lookback.compare_to_date`. The cutoff applies to what's kept, so an old version never
// stands in for one that lies beyond it.
pub fn compare_to_date<Item: Equal + Copy, Series: Key + Ordered + Shown + Copy + Owned, Period: Key + Ordered + Shown + Copy + Owned, Reference: Key + Ordered + Shown + Copy + Owned>(
  items: [Item],
  key_of: pure fn(Item) -> (Series, Period),
  step_back: fn(Period) -> List<Period>,
  policy: Policy,
  cutoff: Cutoff<Period>,
  elapsed_at: pure fn(Item) -> Int,
  length_of: pure fn(Period) -> Size,
  reference_of: pure fn(Item) -> Reference,
  revision_of: pure fn(Item) -> Int,
) -> List<Pair<Item, Series, Period>> fails Refusal | Tie {
  spec plain = lookback.compare_to_date(
    keep_newest(items, key_of, reference_of, revision_of).0,
    key_of,
    step_back,
    policy,
    cutoff,
    elapsed_at,
    length_of,
  )
  spec has_tie = any item in items {
    key_of(item).1 <= cutoff.period and is_tied(item, items, key_of, reference_of, revision_of)
  }

  claim if succeeds { not has_tie and plain succeeds and identical(result, plain) }
  claim if plain succeeds { succeeds or fails Tie(_) }
  claim if fails Tie(_) { has_tie }

  cutoff.check(length_of(cutoff.period))
  (kept, ties) = keep_newest(items, key_of, reference_of, revision_of)
  refuse_ties(ties, period => period <= cutoff.period)
  lookback.compare_to_date(kept, key_of, step_back, policy, cutoff, elapsed_at, length_of)
}

// Like `lookback.compare_span`, with the newest version of each figure alone.
pub fn compare_span<Item: Equal + Copy, Series: Key + Ordered + Shown + Copy + Owned, Period: Key + Ordered + Shown + Copy + Owned, Reference: Key + Ordered + Shown + Copy + Owned>(
  items: [Item],
  key_of: pure fn(Item) -> (Series, Period),
  step_back: fn(Period) -> List<Period>,
  policy: Policy,
  span: [Period],
  amount_of: pure fn(Item) -> Int,
  is_incomplete: pure fn(Series, Period) -> Bool,
  reference_of: pure fn(Item) -> Reference,
  revision_of: pure fn(Item) -> Int,
) -> Report<Series, Period> fails Refusal | Tie {
  spec plain = lookback.compare_span(
    keep_newest(items, key_of, reference_of, revision_of).0,
    key_of,
    step_back,
    policy,
    span,
    amount_of,
    is_incomplete,
  )
  spec has_tie = any item in items {
    is_taken_in(key_of(item).1, span, step_back, policy)
      and is_tied(item, items, key_of, reference_of, revision_of)
  }

  claim if succeeds { not has_tie and plain succeeds and identical(result, plain) }
  claim if plain succeeds { succeeds or fails Tie(_) }
  claim if fails Tie(_) { has_tie }

  (kept, ties) = keep_newest(items, key_of, reference_of, revision_of)
  refuse_ties_in_span(ties, span, step_back, policy)
  lookback.compare_span(kept, key_of, step_back, policy, span, amount_of, is_incomplete)
}

// Like `lookback.compare_span_to_date`. Here too, the cutoff applies to what's kept.
pub fn compare_span_to_date<Item: Equal + Copy, Series: Key + Ordered + Shown + Copy + Owned, Period: Key + Ordered + Shown + Copy + Owned, Reference: Key + Ordered + Shown + Copy + Owned>(
  items: [Item],
  key_of: pure fn(Item) -> (Series, Period),
  step_back: fn(Period) -> List<Period>,
  policy: Policy,
  cutoff: Cutoff<Period>,
  elapsed_at: pure fn(Item) -> Int,
  length_of: pure fn(Period) -> Size,
  span: [Period],
  amount_of: pure fn(Item) -> Int,
  is_incomplete: pure fn(Series, Period) -> Bool,
  reference_of: pure fn(Item) -> Reference,
  revision_of: pure fn(Item) -> Int,
) -> Report<Series, Period> fails Refusal | Tie {
  spec reached = span.filter(period => period <= cutoff.period)
  spec plain = lookback.compare_span_to_date(
    keep_newest(items, key_of, reference_of, revision_of).0,
    key_of,
    step_back,
    policy,
    cutoff,
    elapsed_at,
    length_of,
    span,
    amount_of,
    is_incomplete,
  )
  spec has_tie = any item in items {
    is_taken_in(key_of(item).1, reached, step_back, policy)
      and is_tied(item, items, key_of, reference_of, revision_of)
  }

  claim if succeeds { not has_tie and plain succeeds and identical(result, plain) }
  claim if plain succeeds { succeeds or fails Tie(_) }
  claim if fails Tie(_) { has_tie }

  cutoff.check(length_of(cutoff.period))
  (kept, ties) = keep_newest(items, key_of, reference_of, revision_of)
  refuse_ties_in_span(ties, span.filter(period => period <= cutoff.period), step_back, policy)
  lookback.compare_span_to_date(
    kept, key_of, step_back, policy, cutoff, elapsed_at, length_of, span, amount_of, is_incomplete,
  )
}

// Returns the newest version of each figure, in the input's order, and the figures that are tied.
// A tied figure's version depends on that order, so it mustn't reach an answer.
fn keep_newest<Item: Equal + Copy, K: Key + Copy + Owned, Reference: Key + Copy + Owned>(
  items: [Item],
  key_of: fn(Item) -> K,
  reference_of: fn(Item) -> Reference,
  revision_of: fn(Item) -> Int,
) -> (List<Item>, List<(K, Reference)>) {
  claim are_newest_of(result.0, items, key_of, reference_of, revision_of)
  claim every tie in result.1 {
    any item in items {
      (key_of(item), reference_of(item)) == tie
        and is_tied(item, items, key_of, reference_of, revision_of)
    }
  }

  claim every item in items {
    if is_tied(item, items, key_of, reference_of, revision_of) {
      result.1.has((key_of(item), reference_of(item)))
    }
  }

  highest = highest_revisions(items, key_of, reference_of, revision_of)
  var kept = Map<(K, Reference), Item>(), ties = List<(K, Reference)>()
  for at, item in items {
    invariant every figure, one in kept {
      (key_of(one), reference_of(one)) == figure
        and items.has(one)
        and is_newest(one, items, key_of, reference_of, revision_of)
    }

    invariant every done in items[..at] {
      figure = (key_of(done), reference_of(done))
      if is_newest(done, items, key_of, reference_of, revision_of) {
        kept.get(figure) is some(one) and (one == done or ties.has(figure))
      }
    }

    invariant every tie in ties {
      kept.get(tie) is some(one) and is_tied(one, items, key_of, reference_of, revision_of)
    }

    figure = (key_of(item), reference_of(item))
    if highest.get(figure) != revision_of(item) { continue }
    match kept.get(figure) {
      none => kept[figure] = item
      some(first) => if first != item { ties.push(figure) }
    }
  }

  (kept.values(), ties)
}

fn highest_revisions<Item, K: Key + Copy + Owned, Reference: Key + Copy + Owned>(
  items: [Item],
  key_of: fn(Item) -> K,
  reference_of: fn(Item) -> Reference,
  revision_of: fn(Item) -> Int,
) -> Map<(K, Reference), Int> {
  claim every item in items {
    result.get((key_of(item), reference_of(item))) is some(revision)
      and revision >= revision_of(item)
  }

  claim every figure, revision in result {
    any item in items {
      (key_of(item), reference_of(item)) == figure and revision_of(item) == revision
    }
  }

  var highest = Map<(K, Reference), Int>()
  for item in items {
    revision = revision_of(item)
    edit so_far = highest.get_or_insert((key_of(item), reference_of(item)), revision)
    so_far = max(so_far, revision)
  }

  highest
}

// A tie in a period that the comparison doesn't look at can't change its answer, so it's let by.
fn refuse_ties<Series: Ordered + Shown + Copy + Owned, Period: Ordered + Shown + Copy + Owned, Reference: Ordered + Shown + Copy + Owned>(
  ties: [((Series, Period), Reference)],
  is_checked: fn(Period) -> Bool,
) fails Tie {
  claim fails == any tie in ties { is_checked(tie.0.1) }

  checked = ties.filter((((_, period), _)) => is_checked(period))
  if checked.min() is some(((series, period), reference)) {
    fail Tie { series: "{series}", period: "{period}", reference: "{reference}" }
  }
}

fn refuse_ties_in_span<Series: Ordered + Shown + Copy + Owned, Period: Key + Ordered + Shown + Copy + Owned, Reference: Ordered + Shown + Copy + Owned>(
  ties: [((Series, Period), Reference)],
  span: [Period],
  step_back: fn(Period) -> List<Period>,
  policy: Policy,
) fails Refusal | Tie {
  spec has_tie = any tie in ties { is_taken_in(tie.0.1, span, step_back, policy) }
  claim if succeeds { not has_tie }
  claim if fails Refusal(_) { lookback.is_span_refused(span, step_back, policy) }
  claim if fails Tie(_) { has_tie }

  // The comparison plans the span for itself, so this only asks for the steps if it has to.
  if ties.is_empty() { return }

  plan = lookback.plan_span(span, step_back, policy)
  refuse_ties(ties, period => plan.includes(period))
}
