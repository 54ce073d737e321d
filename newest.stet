// The comparisons of `lookback`, for a feed that keeps a figure's old versions beside its newest.
//
// Each takes two more arguments. `reference_of` says which figure an item is, such as a day or a
// receipt's number, and `revision_of` gives its revision. Items with the same series, period and
// reference are versions of one figure, and only the one with the highest revision is compared.

pub module

must not panic

import ./lookback { Cutoff, Pair, Policy, Refusal, Report }

// Why a call was refused: two versions of this figure differ, and share its highest revision.
// Keeping both would count it twice, and keeping either would be a guess.
pub data Tie { series: Text, period: Text, reference: Text }

pub Tie is Shown {
  fn text(self) -> Text {
    "{@series} has different versions of {@reference} in {@period}, and none is the newest"
  }
}

// Like `lookback.compare`, with the newest version of each figure alone.
pub fn compare<Item: Equal + Copy, Series: Key + Ordered + Shown + Copy + Owned, Period: Key + Ordered + Shown + Copy + Owned, Reference: Key + Ordered + Shown + Copy + Owned>(
  items: [Item],
  key_of: pure fn(Item) -> (Series, Period),
  step_back: fn(Period) -> List<Period>,
  policy: Policy,
  reference_of: pure fn(Item) -> Reference,
  revision_of: pure fn(Item) -> Int,
) -> List<Pair<Item, Series, Period>> fails Refusal | Tie {
  (kept, ties) = keep_newest(items, item => (key_of(item), reference_of(item)), revision_of)
  refuse_ties(ties, _ => true)
  lookback.compare(kept, key_of, step_back, policy)
}

// Like `lookback.compare_to_date`. The cutoff applies to what's kept, so an old version never
// stands in for one that lies beyond it.
pub fn compare_to_date<Item: Equal + Copy, Series: Key + Ordered + Shown + Copy + Owned, Period: Key + Ordered + Shown + Copy + Owned, Reference: Key + Ordered + Shown + Copy + Owned>(
  items: [Item],
  key_of: pure fn(Item) -> (Series, Period),
  step_back: fn(Period) -> List<Period>,
  policy: Policy,
  cutoff: Cutoff<Period>,
  elapsed_at: pure fn(Item) -> Int,
  length_of: pure fn(Period) -> Size,
  reference_of: pure fn(Item) -> Reference,
  revision_of: pure fn(Item) -> Int,
) -> List<Pair<Item, Series, Period>> fails Refusal | Tie {
  cutoff.check(length_of(cutoff.period))
  (kept, ties) = keep_newest(items, item => (key_of(item), reference_of(item)), revision_of)
  refuse_ties(ties, period => period <= cutoff.period)
  lookback.compare_to_date(kept, key_of, step_back, policy, cutoff, elapsed_at, length_of)
}

// Like `lookback.compare_span`, with the newest version of each figure alone.
pub fn compare_span<Item: Equal + Copy, Series: Key + Ordered + Shown + Copy + Owned, Period: Key + Ordered + Shown + Copy + Owned, Reference: Key + Ordered + Shown + Copy + Owned>(
  items: [Item],
  key_of: pure fn(Item) -> (Series, Period),
  step_back: fn(Period) -> List<Period>,
  policy: Policy,
  span: [Period],
  amount_of: pure fn(Item) -> Int,
  is_incomplete: pure fn(Series, Period) -> Bool,
  reference_of: pure fn(Item) -> Reference,
  revision_of: pure fn(Item) -> Int,
) -> Report<Series, Period> fails Refusal | Tie {
  (kept, ties) = keep_newest(items, item => (key_of(item), reference_of(item)), revision_of)
  refuse_ties_in_span(ties, span, step_back, policy)
  lookback.compare_span(kept, key_of, step_back, policy, span, amount_of, is_incomplete)
}

// Like `lookback.compare_span_to_date`. Here too, the cutoff applies to what's kept.
pub fn compare_span_to_date<Item: Equal + Copy, Series: Key + Ordered + Shown + Copy + Owned, Period: Key + Ordered + Shown + Copy + Owned, Reference: Key + Ordered + Shown + Copy + Owned>(
  items: [Item],
  key_of: pure fn(Item) -> (Series, Period),
  step_back: fn(Period) -> List<Period>,
  policy: Policy,
  cutoff: Cutoff<Period>,
  elapsed_at: pure fn(Item) -> Int,
  length_of: pure fn(Period) -> Size,
  span: [Period],
  amount_of: pure fn(Item) -> Int,
  is_incomplete: pure fn(Series, Period) -> Bool,
  reference_of: pure fn(Item) -> Reference,
  revision_of: pure fn(Item) -> Int,
) -> Report<Series, Period> fails Refusal | Tie {
  cutoff.check(length_of(cutoff.period))
  (kept, ties) = keep_newest(items, item => (key_of(item), reference_of(item)), revision_of)
  refuse_ties_in_span(ties, span.filter(period => period <= cutoff.period), step_back, policy)
  lookback.compare_span_to_date(
    kept, key_of, step_back, policy, cutoff, elapsed_at, length_of, span, amount_of, is_incomplete,
  )
}

// Returns the newest version of each figure, in the input's order, and the figures that are tied.
// A tied figure's version depends on that order, so it mustn't reach an answer.
fn keep_newest<Item: Equal + Copy, Figure: Key + Copy + Owned>(
  items: [Item],
  figure_of: fn(Item) -> Figure,
  revision_of: fn(Item) -> Int,
) -> (List<Item>, List<Figure>) {
  highest = highest_revisions(items, figure_of, revision_of)
  var kept = Map<Figure, Item>(), ties = List<Figure>()
  for item in items {
    figure = figure_of(item)
    if highest.get(figure) != revision_of(item) { continue }
    match kept.get(figure) {
      none => kept[figure] = item
      some(first) => if first != item { ties.push(figure) }
    }
  }

  (kept.values(), ties)
}

fn highest_revisions<Item, Figure: Key + Copy + Owned>(
  items: [Item],
  figure_of: fn(Item) -> Figure,
  revision_of: fn(Item) -> Int,
) -> Map<Figure, Int> {
  var highest = Map<Figure, Int>()
  for item in items {
    revision = revision_of(item)
    edit so_far = highest.get_or_insert(figure_of(item), revision)
    so_far = max(so_far, revision)
  }

  highest
}

// A tie in a period that the comparison doesn't look at can't change its answer, so it's let by.
fn refuse_ties<Series: Ordered + Shown + Copy + Owned, Period: Ordered + Shown + Copy + Owned, Reference: Ordered + Shown + Copy + Owned>(
  ties: [((Series, Period), Reference)],
  is_checked: fn(Period) -> Bool,
) fails Tie {
  checked = ties.filter((((_, period), _)) => is_checked(period))
  if checked.min() is some(((series, period), reference)) {
    fail Tie { series: "{series}", period: "{period}", reference: "{reference}" }
  }
}

fn refuse_ties_in_span<Series: Ordered + Shown + Copy + Owned, Period: Key + Ordered + Shown + Copy + Owned, Reference: Ordered + Shown + Copy + Owned>(
  ties: [((Series, Period), Reference)],
  span: [Period],
  step_back: fn(Period) -> List<Period>,
  policy: Policy,
) fails Refusal | Tie {
  // The comparison plans the span for itself, so this only asks for the steps if it has to.
  if ties.is_empty() { return }

  plan = lookback.plan_span(span, step_back, policy)
  refuse_ties(ties, period => plan.includes(period))
}
