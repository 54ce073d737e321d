// The comparisons of `lookback`, for a feed that keeps a figure's old versions beside its newest.
//
// Each takes two more arguments. `reference_of` says which figure an item is, such as a day or a
// receipt's number, and `revision_of` gives its revision. Of a figure's versions, only the one with
// the highest revision is compared. A third, `references`, may say that they hold across the input.
//
// Versions that share that revision count once if they agree in all that the comparison uses, and
// are otherwise a tie. A span uses only times and amounts, so it can't ask whether items are equal.

pub module

must not panic

part newest/rules

import ./lookback { Cutoff, Pair, Policy, Refusal, Report }

// How far a reference holds, and so which items are versions of one figure.
pub type References =
  // Within its series and period, as a day's number does. A correction that moves a figure to
  // another series or period makes a second one, and both count.
  | within_period
  // Across the whole input, as a receipt's number may. A figure counts only where its newest
  // version lies.
  | across_input

// Why a call was refused: two versions of this figure differ, and share its highest revision.
// Keeping both would count it twice, and keeping either would be a guess.
pub data Tie { series: Text, period: Text, reference: Text }

pub Tie is Shown {
  fn text(self) -> Text {
    "{@series} has different versions of {@reference} in {@period}, and none is the newest"
  }
}

// Like `lookback.compare`, with the newest version of each figure alone.
pub fn compare<Item: Equal + Copy, Series: Key + Ordered + Shown + Copy + Owned, Period: Key + Ordered + Shown + Copy + Owned, Reference: Key + Ordered + Shown + Copy + Owned>(
  items: [Item],
  key_of: pure fn(Item) -> (Series, Period),
  step_back: fn(Period) -> List<Period>,
  policy: Policy,
  reference_of: pure fn(Item) -> Reference,
  revision_of: pure fn(Item) -> Int,
  references: References = :within_period,
) -> List<Pair<Item, Series, Period>> fails Refusal | Tie {
  // Unless there's a tie, the answer is that of the plain comparison on what's kept.
  spec plain = lookback.compare(
    keep_newest(items, key_of, reference_of, revision_of, references).0,
    key_of,
    step_back,
    policy,
  )
  spec has_tie = any item in items {
    is_tied(item, items, key_of, reference_of, revision_of, references, other => other != item)
  }

  claim if succeeds { not has_tie and plain succeeds and identical(result, plain) }
  claim if plain succeeds { succeeds or fails Tie(_) }
  claim if fails Tie(_) { has_tie }

  (kept, rivals) = keep_newest(items, key_of, reference_of, revision_of, references)
  refuse_ties(rivals, key_of, reference_of, _ => true, (a, b) => a == b)
  lookback.compare(kept, key_of, step_back, policy)
}

// Like `lookback.compare_to_date`. The cutoff applies to what's kept, so an old version never
// stands in for one that lies beyond it.
pub fn compare_to_date<Item: Equal + Copy, Series: Key + Ordered + Shown + Copy + Owned, Period: Key + Ordered + Shown + Copy + Owned, Reference: Key + Ordered + Shown + Copy + Owned>(
  items: [Item],
  key_of: pure fn(Item) -> (Series, Period),
  step_back: fn(Period) -> List<Period>,
  policy: Policy,
  cutoff: Cutoff<Period>,
  elapsed_at: pure fn(Item) -> Int,
  length_of: pure fn(Period) -> Size,
  reference_of: pure fn(Item) -> Reference,
  revision_of: pure fn(Item) -> Int,
  references: References = :within_period,
) -> List<Pair<Item, Series, Period>> fails Refusal | Tie {
  spec plain = lookback.compare_to_date(
    keep_newest(items, key_of, reference_of, revision_of, references).0,
    key_of,
    step_back,
    policy,
    cutoff,
    elapsed_at,
    length_of,
  )
  spec has_tie = any item in items {
    key_of(item).1 <= cutoff.period
      and is_tied(
        item,
        items,
        key_of,
        reference_of,
        revision_of,
        references,
        other => elapsed_at(other) != elapsed_at(item) or other != item,
      )
  }

  claim if succeeds { not has_tie and plain succeeds and identical(result, plain) }
  claim if plain succeeds { succeeds or fails Tie(_) }
  claim if fails Tie(_) { has_tie }

  _ = cutoff.check(length_of)
  (kept, rivals) = keep_newest(items, key_of, reference_of, revision_of, references)
  refuse_ties(
    rivals,
    key_of,
    reference_of,
    period => period <= cutoff.period,
    (a, b) => elapsed_at(a) == elapsed_at(b) and a == b,
  )
  lookback.compare_to_date(kept, key_of, step_back, policy, cutoff, elapsed_at, length_of)
}

// Like `lookback.compare_span`, with the newest version of each figure alone.
pub fn compare_span<Item: Copy, Series: Key + Ordered + Shown + Copy + Owned, Period: Key + Ordered + Shown + Copy + Owned, Reference: Key + Ordered + Shown + Copy + Owned>(
  items: [Item],
  key_of: pure fn(Item) -> (Series, Period),
  step_back: fn(Period) -> List<Period>,
  policy: Policy,
  span: [Period],
  amount_of: pure fn(Item) -> Int,
  is_incomplete: pure fn(Series, Period) -> Bool,
  reference_of: pure fn(Item) -> Reference,
  revision_of: pure fn(Item) -> Int,
  references: References = :within_period,
) -> Report<Series, Period> fails Refusal | Tie {
  spec plain = lookback.compare_span(
    keep_newest(items, key_of, reference_of, revision_of, references).0,
    key_of,
    step_back,
    policy,
    span,
    amount_of,
    is_incomplete,
  )
  spec has_tie = any item in items {
    is_taken_in(key_of(item).1, span, step_back, policy)
      and is_tied(
        item,
        items,
        key_of,
        reference_of,
        revision_of,
        references,
        other => amount_of(other) != amount_of(item),
      )
  }

  claim if succeeds { not has_tie and plain succeeds and identical(result, plain) }
  claim if plain succeeds { succeeds or fails Tie(_) }
  claim if fails Tie(_) { has_tie }

  // Ties and totals go by one plan, since the step might not give the same answers again.
  plan = lookback.plan_span(span, step_back, policy)
  (kept, rivals) = keep_newest(items, key_of, reference_of, revision_of, references)
  refuse_ties(
    rivals,
    key_of,
    reference_of,
    period => plan.includes(period),
    (a, b) => amount_of(a) == amount_of(b),
  )
  lookback.total_by_plan(kept, key_of, plan, policy, amount_of, is_incomplete)
}

// Like `lookback.compare_span_to_date`. Here too, the cutoff applies to what's kept.
pub fn compare_span_to_date<Item: Copy, Series: Key + Ordered + Shown + Copy + Owned, Period: Key + Ordered + Shown + Copy + Owned, Reference: Key + Ordered + Shown + Copy + Owned>(
  items: [Item],
  key_of: pure fn(Item) -> (Series, Period),
  step_back: fn(Period) -> List<Period>,
  policy: Policy,
  cutoff: Cutoff<Period>,
  elapsed_at: pure fn(Item) -> Int,
  length_of: pure fn(Period) -> Size,
  span: [Period],
  amount_of: pure fn(Item) -> Int,
  is_incomplete: pure fn(Series, Period) -> Bool,
  reference_of: pure fn(Item) -> Reference,
  revision_of: pure fn(Item) -> Int,
  references: References = :within_period,
) -> Report<Series, Period> fails Refusal | Tie {
  spec reached = span.filter(period => period <= cutoff.period)
  spec plain = lookback.compare_span_to_date(
    keep_newest(items, key_of, reference_of, revision_of, references).0,
    key_of,
    step_back,
    policy,
    cutoff,
    elapsed_at,
    length_of,
    span,
    amount_of,
    is_incomplete,
  )
  spec has_tie = any item in items {
    is_taken_in(key_of(item).1, reached, step_back, policy)
      and is_tied(
        item,
        items,
        key_of,
        reference_of,
        revision_of,
        references,
        other => elapsed_at(other) != elapsed_at(item) or amount_of(other) != amount_of(item),
      )
  }

  claim if succeeds { not has_tie and plain succeeds and identical(result, plain) }
  claim if plain succeeds { succeeds or fails Tie(_) }
  claim if fails Tie(_) { has_tie }

  to_date = lookback.plan_span_to_date(span, step_back, policy, cutoff, length_of)
  prove lookback.is_plan_of(to_date.plan, reached, step_back, policy)
  prove every item in items {
    to_date.plan.includes(key_of(item).1) == is_taken_in(key_of(item).1, reached, step_back, policy)
  }

  (kept, rivals) = keep_newest(items, key_of, reference_of, revision_of, references)
  refuse_ties(
    rivals,
    key_of,
    reference_of,
    period => to_date.plan.includes(period),
    (a, b) => elapsed_at(a) == elapsed_at(b) and amount_of(a) == amount_of(b),
  )
  lookback.total_by_plan_to_date(
    kept, key_of, to_date, policy, elapsed_at, length_of, amount_of, is_incomplete,
  )
}

// A version that was kept, and a later item that shares its figure and its revision.
type Rival<Item> { kept: read Item, other: read Item }

// Returns the newest version of each figure, in the input's order, and their rivals. Which of two
// rivals is kept depends on that order, so if they're a tie, it mustn't reach an answer.
fn keep_newest<Item: Copy, K: Key + Copy + Owned, Reference: Key + Copy + Owned>(
  items: [Item],
  key_of: fn(Item) -> K,
  reference_of: fn(Item) -> Reference,
  revision_of: fn(Item) -> Int,
  references: References,
) -> (List<Item>, List<Rival<Item>>) {
  claim are_newest_of(result.0, items, key_of, reference_of, revision_of, references)
  claim every rival in result.1 {
    is_among(rival.kept, result.0)
      and is_rival(rival, items, key_of, reference_of, revision_of, references)
  }

  claim every item in items {
    if is_newest(item, items, key_of, reference_of, revision_of, references) {
      is_among(item, result.0) or any rival in result.1 { identical(rival.other, item) }
    }
  }

  highest =
    highest_revisions(items, item => figure_of(item, key_of, reference_of, references), revision_of)
  var kept = Map<(K?, Reference), read Item>(), rivals = List<Rival<Item>>()
  for at, item in items {
    invariant every figure, one in kept {
      figure_of(one, key_of, reference_of, references) == figure
        and is_among(one, items)
        and is_newest(one, items, key_of, reference_of, revision_of, references)
    }

    invariant every done in items[..at] {
      if is_newest(done, items, key_of, reference_of, revision_of, references) {
        kept.get(figure_of(done, key_of, reference_of, references)) is some(one)
          and (identical(one, done) or any rival in rivals { identical(rival.other, done) })
      }
    }

    invariant every rival in rivals {
      kept.get(figure_of(rival.other, key_of, reference_of, references)) is some(one)
        and identical(one, rival.kept)
        and is_rival(rival, items, key_of, reference_of, revision_of, references)
    }

    figure = figure_of(item, key_of, reference_of, references)
    if highest.get(figure) != revision_of(item) { continue }
    match kept.get(figure) {
      none => kept[figure] = item
      some(first) => rivals.push(Rival { kept: first, other: item })
    }
  }

  (kept.map((_, item) => copy item), rivals)
}

// What a figure's versions have in common.
fn figure_of<Item, K: Owned, Reference: Owned>(
  item: Item,
  key_of: fn(Item) -> K,
  reference_of: fn(Item) -> Reference,
  references: References,
) -> (K?, Reference) {
  match references {
    :within_period => (some(key_of(item)), reference_of(item))
    :across_input => (none, reference_of(item))
  }
}

fn highest_revisions<Item, Figure: Key + Copy + Owned>(
  items: [Item],
  identify: fn(Item) -> Figure,
  revision_of: fn(Item) -> Int,
) -> Map<Figure, Int> {
  claim every item in items {
    result.get(identify(item)) is some(revision) and revision >= revision_of(item)
  }

  claim every figure, revision in result {
    any item in items { identify(item) == figure and revision_of(item) == revision }
  }

  var highest = Map<Figure, Int>()
  for item in items {
    revision = revision_of(item)
    edit so_far = highest.get_or_insert(identify(item), revision)
    so_far = max(so_far, revision)
  }

  highest
}

// A rival is a repeat if it's alike and in the same series and period, and otherwise a tie. A tie
// that's all in periods that the comparison doesn't look at can't change its answer, so it's let
// by.
fn refuse_ties<Item, Series: Ordered + Shown + Copy + Owned, Period: Ordered + Shown + Copy + Owned, Reference: Ordered + Shown + Copy + Owned>(
  rivals: [Rival<Item>],
  key_of: fn(Item) -> (Series, Period),
  reference_of: fn(Item) -> Reference,
  is_checked: fn(Period) -> Bool,
  are_alike: fn(Item, Item) -> Bool,
) fails Tie {
  claim fails == any rival in rivals {
    (is_checked(key_of(rival.kept).1) or is_checked(key_of(rival.other).1))
      and not (key_of(rival.kept) == key_of(rival.other) and are_alike(rival.kept, rival.other))
  }

  var tied = List<((Series, Period), Reference)>()
  for Rival { kept, other } in rivals {
    keys = [key_of(kept), key_of(other)]
    first = keys.filter(key => is_checked(key.1)).min() else continue
    if keys[0] != keys[1] or not are_alike(kept, other) { tied.push((first, reference_of(kept))) }
  }

  if tied.min() is some(((series, period), reference)) {
    fail Tie { series: "{series}", period: "{period}", reference: "{reference}" }
  }
}
