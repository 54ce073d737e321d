// What the private helpers of `compare` and `compare_to_date` claim, and the lemmas that lead from
// there to those two functions' own claims.

part of lookback

spec fn are_groups_of<Item, Series: Key, Period: Key>(
  groups: Map<(Series, Period), List<Item>>,
  items: [Item],
  key_of: fn(Item) -> (Series, Period),
) -> Bool {
  (every item in items { groups.has(key_of(item)) }) and every key, group in groups {
    group.size > 0 and identical(group, items_at(items, key_of, key.0, key.1))
  }
}

spec fn is_from_groups<Item, Series: Key, Period: Key>(
  counterpart: Counterpart<Item, Period>,
  groups: Map<(Series, Period), List<Item>>,
  series: Series,
) -> Bool {
  match counterpart {
    :found(parts) => every part in parts {
      groups.get((series, part.period)) is some(group)
        and identical(part.items, group)
        and part.cutoff is none
    }
    :missing(:no_items(period)) => not groups.has((series, period))
    :missing(:nothing_by_cutoff(_)) => false
    :missing(:no_period) | :ambiguous(_) => true
  }
}

proof fn groups_are_whole<Item, Series: Key, Period: Key>(
  counterpart: Counterpart<Item, Period>,
  groups: Map<(Series, Period), List<Item>>,
  items: [Item],
  key_of: fn(Item) -> (Series, Period),
  series: Series,
) {
  require are_groups_of(groups, items, key_of)

  claim if is_from_groups(counterpart, groups, series) {
    is_whole(counterpart, items, key_of, series)
  }
}

spec fn has_groups_before_gap<Item, Series: Key, Period: Key + Ordered>(
  counterpart: Counterpart<Item, Period>,
  groups: Map<(Series, Period), List<Item>>,
  series: Series,
  candidates: [Period],
  policy: Policy,
) -> Bool {
  :missing(:no_items(named)) = counterpart else return true
  every period in candidates {
    if period < named and is_chosen(period, candidates, policy) { groups.has((series, period)) }
  }
}

// What `compare` knows of each pair that it has made so far.
spec fn is_paired<Item, Series: Key, Period: Key + Ordered>(
  pair: Pair<Item, Series, Period>,
  groups: Map<(Series, Period), List<Item>>,
  candidates: [Period],
  policy: Policy,
) -> Bool {
  pair.cutoff is none
    and not (pair.items.size > 1 and policy.several_items == :refuse)
    and not is_step_refused(pair.period, candidates, policy)
    and follows_policy(pair.counterpart, candidates, policy)
    and is_from_groups(pair.counterpart, groups, pair.series)
    and has_groups_before_gap(pair.counterpart, groups, pair.series, candidates, policy)
}

// Leaving out what's beyond the cutoff takes nothing from a counterpart, since it's earlier.
proof fn earlier_periods_are_whole<Item, Series: Equal, Period: Ordered>(
  pair: Pair<Item, Series, Period>,
  so_far: [Item],
  items: [Item],
  key_of: fn(Item) -> (Series, Period),
  candidates: [Period],
  policy: Policy,
  cutoff: Cutoff<Period>,
  elapsed_at: fn(Item) -> Int,
) {
  require identical(
    so_far,
    items.filter(item => is_reached(cutoff, key_of(item).1, elapsed_at(item))),
  )
  require pair.items.size > 0
    and identical(pair.items, items_at(so_far, key_of, pair.series, pair.period))
  require every candidate in candidates { candidate < pair.period }
  require follows_policy(pair.counterpart, candidates, policy)
  require is_whole(pair.counterpart, so_far, key_of, pair.series)
  require names_oldest_absent(pair.counterpart, so_far, key_of, pair.series, candidates, policy)
  claim has_items_so_far(pair, items, key_of, cutoff, elapsed_at)
  claim is_whole(pair.counterpart, items, key_of, pair.series)
  claim names_oldest_absent(pair.counterpart, items, key_of, pair.series, candidates, policy)

  prove every period in candidates {
    identical(
      items_at(so_far, key_of, pair.series, period),
      items_at(items, key_of, pair.series, period),
    )
  } by {
    items_so_far(items, key_of, pair.series, period, cutoff, elapsed_at)
  }
}

proof fn items_so_far<Item, Series: Equal, Period: Ordered>(
  items: [Item],
  key_of: fn(Item) -> (Series, Period),
  series: Series,
  period: Period,
  cutoff: Cutoff<Period>,
  elapsed_at: fn(Item) -> Int,
) {
  claim identical(
    items_at(
      items.filter(item => is_reached(cutoff, key_of(item).1, elapsed_at(item))),
      key_of,
      series,
      period,
    ),
    items_at(items, key_of, series, period)
      .filter(item => is_reached(cutoff, period, elapsed_at(item))),
  )
}

spec fn is_cut_from<Item, Series, Period: Equal>(
  pair: Pair<Item, Series, Period>,
  whole: Pair<Item, Series, Period>,
  cutoff: Cutoff<Period>,
  elapsed_at: fn(Item) -> Int,
  length_of: fn(Period) -> Size,
) -> Bool {
  identical(pair.series, whole.series)
    and pair.period == whole.period
    and identical(pair.items, whole.items)
    and pair.cutoff == cutoff.elapsed
    and match (whole.counterpart, pair.counterpart) {
      (:found(parts), :found(shortened)) => shortened.size == parts.size
        and every i, part in shortened {
          limit = matching_point(cutoff, part.period, length_of)
          part.period == parts[i].period
            and part.cutoff is some(stated)
            and stated == limit
            and part.items.size > 0
            and identical(part.items, parts[i].items.filter(item => elapsed_at(item) <= limit))
        }
      (:found(parts), :missing(:nothing_by_cutoff(period))) => any at in 0..parts.size {
        parts[at].period == period
          and (every item in parts[at].items {
            elapsed_at(item) > matching_point(cutoff, period, length_of)
          })
          and every i in 0..at {
            limit = matching_point(cutoff, parts[i].period, length_of)
            parts[i].items.filter(item => elapsed_at(item) <= limit).size > 0
          }
      }
      (:found(_), _) => false
      else => identical(pair.counterpart, whole.counterpart)
    }
}

proof fn cutting_keeps_the_periods<Item, Series, Period: Ordered>(
  pair: Pair<Item, Series, Period>,
  whole: Pair<Item, Series, Period>,
  candidates: [Period],
  policy: Policy,
  cutoff: Cutoff<Period>,
  elapsed_at: fn(Item) -> Int,
  length_of: fn(Period) -> Size,
) {
  require is_cut_from(pair, whole, cutoff, elapsed_at, length_of)
  require follows_policy(whole.counterpart, candidates, policy)
  claim follows_policy(pair.counterpart, candidates, policy)
}

proof fn cutting_names_the_oldest_gap<Item, Series: Equal, Period: Ordered>(
  pair: Pair<Item, Series, Period>,
  whole: Pair<Item, Series, Period>,
  items: [Item],
  key_of: fn(Item) -> (Series, Period),
  candidates: [Period],
  policy: Policy,
  cutoff: Cutoff<Period>,
  elapsed_at: fn(Item) -> Int,
  length_of: fn(Period) -> Size,
) {
  require is_cut_from(pair, whole, cutoff, elapsed_at, length_of)
  require follows_policy(whole.counterpart, candidates, policy)
  require is_whole(whole.counterpart, items, key_of, whole.series)
  require names_oldest_absent(whole.counterpart, items, key_of, whole.series, candidates, policy)
  claim names_oldest_absent(pair.counterpart, items, key_of, pair.series, candidates, policy)
  claim names_oldest_late(
    pair.counterpart, items, key_of, pair.series, candidates, policy, cutoff, elapsed_at, length_of,
  )
}
