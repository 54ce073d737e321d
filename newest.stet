// The comparisons of `lookback`, for a feed that keeps a figure's old versions beside its newest.
//
// Each takes two more arguments. `reference_of` says which figure an item is, such as a day or a
// receipt's number, and `revision_of` gives its revision. Of a figure's versions, only the one with
// the highest revision is compared. A third, `references`, may say that they hold across the input.
//
// Each call keeps the newest versions (newest/keep), refuses any tie among those that share a
// highest revision (newest/ties), and makes the plain comparison of what's kept.

pub module

must not panic

part newest/keep
part newest/rules
part newest/ties

import ./lookback { Cutoff, Pair, Policy, Refusal, Report }

// How far a reference holds, and so which items are versions of one figure.
pub type References =
  // Within its series and period, as a day's number does. A correction that moves a figure to
  // another series or period makes a second one, and both count.
  | within_period
  // Across the whole input, as a receipt's number may. A figure counts only where its newest
  // version lies.
  | across_input

// Why a call was refused: two versions of this figure differ, and share its highest revision.
// Keeping both would count it twice, and keeping either would be a guess.
pub data Tie { series: Text, period: Text, reference: Text }

pub Tie is Shown {
  fn text(self) -> Text {
    "{@series} has different versions of {@reference} in {@period}, and none is the newest"
  }
}

// Like `lookback.compare`, with the newest version of each figure alone.
pub fn compare<Item: Equal + Copy, Series: Key + Ordered + Shown + Copy + Owned, Period: Key + Ordered + Shown + Copy + Owned, Reference: Key + Ordered + Shown + Copy + Owned>(
  items: [Item],
  key_of: pure fn(Item) -> (Series, Period),
  step_back: fn(Period) -> List<Period>,
  policy: Policy,
  reference_of: pure fn(Item) -> Reference,
  revision_of: pure fn(Item) -> Int,
  references: References = :within_period,
) -> List<Pair<Item, Series, Period>> fails Refusal | Tie {
  // Unless there's a tie, the answer is that of the plain comparison on what's kept.
  spec plain = lookback.compare(
    keep_newest(items, key_of, reference_of, revision_of, references).kept,
    key_of,
    step_back,
    policy,
  )
  spec feed = feed_of(items, key_of, reference_of, revision_of, references)
  spec has_tie = any version in feed.versions { feed.is_tied(version, (a, b) => a != b) }

  claim if succeeds { not has_tie and plain succeeds and identical(result, plain) }
  claim if plain succeeds { succeeds or fails Tie(_) }
  claim if fails Tie(_) { has_tie }

  Newest { kept, rivals } = keep_newest(items, key_of, reference_of, revision_of, references)
  refuse_ties(rivals, key_of, reference_of, _ => true, (a, b) => is_repeat_in_pairs(a, b, untimed))
  lookback.compare(kept, key_of, step_back, policy)
}

// Like `lookback.compare_to_date`. The cutoff applies to what's kept, so an old version never
// stands in for one that lies beyond it.
pub fn compare_to_date<Item: Equal + Copy, Series: Key + Ordered + Shown + Copy + Owned, Period: Key + Ordered + Shown + Copy + Owned, Reference: Key + Ordered + Shown + Copy + Owned>(
  items: [Item],
  key_of: pure fn(Item) -> (Series, Period),
  step_back: fn(Period) -> List<Period>,
  policy: Policy,
  cutoff: Cutoff<Period>,
  elapsed_at: pure fn(Item) -> Int,
  length_of: pure fn(Period) -> Size,
  reference_of: pure fn(Item) -> Reference,
  revision_of: pure fn(Item) -> Int,
  references: References = :within_period,
) -> List<Pair<Item, Series, Period>> fails Refusal | Tie {
  spec plain = lookback.compare_to_date(
    keep_newest(items, key_of, reference_of, revision_of, references).kept,
    key_of,
    step_back,
    policy,
    cutoff,
    elapsed_at,
    length_of,
  )
  spec feed = feed_of(items, key_of, reference_of, revision_of, references)
  spec has_tie = any version in feed.versions {
    version.key.1 <= cutoff.period
      and feed.is_tied(version, (a, b) => elapsed_at(a) != elapsed_at(b) or a != b)
  }

  claim if succeeds { not has_tie and plain succeeds and identical(result, plain) }
  claim if plain succeeds { succeeds or fails Tie(_) }
  claim if fails Tie(_) { has_tie }

  _ = cutoff.check(length_of)
  Newest { kept, rivals } = keep_newest(items, key_of, reference_of, revision_of, references)
  refuse_ties(
    rivals,
    key_of,
    reference_of,
    period => period <= cutoff.period,
    (a, b) => is_repeat_in_pairs(a, b, elapsed_at),
  )
  lookback.compare_to_date(kept, key_of, step_back, policy, cutoff, elapsed_at, length_of)
}

// Like `lookback.compare_span`, with the newest version of each figure alone.
pub fn compare_span<Item: Copy, Series: Key + Ordered + Shown + Copy + Owned, Period: Key + Ordered + Shown + Copy + Owned, Reference: Key + Ordered + Shown + Copy + Owned>(
  items: [Item],
  key_of: pure fn(Item) -> (Series, Period),
  step_back: fn(Period) -> List<Period>,
  policy: Policy,
  span: [Period],
  amount_of: pure fn(Item) -> Int,
  is_incomplete: pure fn(Series, Period) -> Bool,
  reference_of: pure fn(Item) -> Reference,
  revision_of: pure fn(Item) -> Int,
  references: References = :within_period,
) -> Report<Series, Period> fails Refusal | Tie {
  spec plain = lookback.compare_span(
    keep_newest(items, key_of, reference_of, revision_of, references).kept,
    key_of,
    step_back,
    policy,
    span,
    amount_of,
    is_incomplete,
  )
  spec feed = feed_of(items, key_of, reference_of, revision_of, references)
  spec has_tie = any version in feed.versions {
    is_taken_in(version.key.1, span, step_back, policy)
      and feed.is_tied(version, (a, b) => amount_of(a) != amount_of(b))
  }

  claim if succeeds { not has_tie and plain succeeds and identical(result, plain) }
  claim if plain succeeds { succeeds or fails Tie(_) }
  claim if fails Tie(_) { has_tie }

  // Ties and totals go by one plan, since the step might not give the same answers again.
  plan = lookback.plan_span(span, step_back, policy)
  prove every version in feed.versions {
    plan.includes(version.key.1) == is_taken_in(version.key.1, span, step_back, policy)
  }

  Newest { kept, rivals } = keep_newest(items, key_of, reference_of, revision_of, references)
  refuse_ties(
    rivals,
    key_of,
    reference_of,
    period => plan.includes(period),
    (a, b) => is_repeat_in_span(a, b, untimed, amount_of),
  )
  lookback.total_by_plan(kept, key_of, plan, policy, amount_of, is_incomplete)
}

// Like `lookback.compare_span_to_date`. Here too, the cutoff applies to what's kept.
pub fn compare_span_to_date<Item: Copy, Series: Key + Ordered + Shown + Copy + Owned, Period: Key + Ordered + Shown + Copy + Owned, Reference: Key + Ordered + Shown + Copy + Owned>(
  items: [Item],
  key_of: pure fn(Item) -> (Series, Period),
  step_back: fn(Period) -> List<Period>,
  policy: Policy,
  cutoff: Cutoff<Period>,
  elapsed_at: pure fn(Item) -> Int,
  length_of: pure fn(Period) -> Size,
  span: [Period],
  amount_of: pure fn(Item) -> Int,
  is_incomplete: pure fn(Series, Period) -> Bool,
  reference_of: pure fn(Item) -> Reference,
  revision_of: pure fn(Item) -> Int,
  references: References = :within_period,
) -> Report<Series, Period> fails Refusal | Tie {
  spec reached = span.filter(period => period <= cutoff.period)
  spec plain = lookback.compare_span_to_date(
    keep_newest(items, key_of, reference_of, revision_of, references).kept,
    key_of,
    step_back,
    policy,
    cutoff,
    elapsed_at,
    length_of,
    span,
    amount_of,
    is_incomplete,
  )
  spec feed = feed_of(items, key_of, reference_of, revision_of, references)
  spec has_tie = any version in feed.versions {
    is_taken_in(version.key.1, reached, step_back, policy)
      and feed.is_tied(
        version,
        (a, b) => elapsed_at(a) != elapsed_at(b) or amount_of(a) != amount_of(b),
      )
  }

  claim if succeeds { not has_tie and plain succeeds and identical(result, plain) }
  claim if plain succeeds { succeeds or fails Tie(_) }
  claim if fails Tie(_) { has_tie }

  to_date = lookback.plan_span_to_date(span, step_back, policy, cutoff, length_of)
  prove lookback.is_plan_of(to_date.plan, reached, step_back, policy)
  prove every version in feed.versions {
    to_date.plan.includes(version.key.1) == is_taken_in(version.key.1, reached, step_back, policy)
  }

  Newest { kept, rivals } = keep_newest(items, key_of, reference_of, revision_of, references)
  refuse_ties(
    rivals,
    key_of,
    reference_of,
    period => to_date.plan.includes(period),
    (a, b) => is_repeat_in_span(a, b, elapsed_at, amount_of),
  )
  lookback.total_by_plan_to_date(
    kept, key_of, to_date, policy, elapsed_at, length_of, amount_of, is_incomplete,
  )
}
