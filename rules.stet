// The terms that the claims are written in. None of this is compiled.

part of lookback

pub spec fn items_at<Item: Exact, Series: Equal, Period: Equal>(
  items: [Item],
  key_of: fn(Item) -> (Series, Period),
  series: Series,
  period: Period,
) -> [Item] {
  items.filter(item => key_of(item) == (series, period))
}

// The order is strict, so no series has a period twice.
pub spec fn is_in_key_order<Item, Series: Ordered, Period: Ordered>(
  pairs: [Pair<Item, Series, Period>],
) -> Bool {
  every j in 0..pairs.size {
    every i in 0..j {
      (pairs[i].series, pairs[i].period) < (pairs[j].series, pairs[j].period)
    }
  }
}

pub spec fn has_several<Period: Equal>(candidates: [Period]) -> Bool {
  any candidate in candidates { candidate != candidates[0] }
}

pub spec fn is_step_refused<Period: Ordered>(
  period: Period,
  candidates: [Period],
  policy: Policy,
) -> Bool {
  (any candidate in candidates { candidate >= period })
    or (policy.no_period == :refuse and candidates.size == 0)
    or (policy.several_periods == :refuse and has_several(candidates))
}

// Whether the policy picks this period from those that the calendar gave.
pub spec fn is_chosen<Period: Ordered>(
  period: Period,
  candidates: [Period],
  policy: Policy,
) -> Bool {
  candidates.has(period) and match policy.several_periods {
    :report | :refuse => not has_several(candidates)
    :earliest => every other in candidates { period <= other }
    :latest => every other in candidates { period >= other }
    :together => true
  }
}

// Whether a counterpart names the right periods, whatever items there are.
pub spec fn follows_policy<Item, Period: Ordered>(
  counterpart: Counterpart<Item, Period>,
  candidates: [Period],
  policy: Policy,
) -> Bool {
  match counterpart {
    :found(parts) =>
      parts.size > 0 and are_all_chosen(parts.map(part => part.period), candidates, policy)
    :missing(:no_period) => candidates.size == 0
    :missing(:no_items(period)) | :missing(:nothing_by_cutoff(period)) =>
      is_chosen(period, candidates, policy)
    :ambiguous(periods) => policy.several_periods == :report
      and has_several(candidates)
      and (every period in periods { candidates.has(period) })
      and (every period in candidates { periods.has(period) })
  }
}

// Whether these are all of the periods that the policy picks, each once and oldest first.
pub spec fn are_all_chosen<Period: Ordered>(
  periods: [Period],
  candidates: [Period],
  policy: Policy,
) -> Bool {
  (every period in periods { is_chosen(period, candidates, policy) })
    and (every period in candidates {
      if is_chosen(period, candidates, policy) { periods.has(period) }
    })
    and every j in 0..periods.size {
      every i in 0..j { periods[i] < periods[j] }
    }
}

// Whether a counterpart has all that the series has in its periods, or is rightly missing.
pub spec fn is_whole<Item, Series: Equal, Period: Equal>(
  counterpart: Counterpart<Item, Period>,
  items: [Item],
  key_of: fn(Item) -> (Series, Period),
  series: Series,
) -> Bool {
  match counterpart {
    :found(parts) => every part in parts {
      part.items.size > 0
        and identical(part.items, items_at(items, key_of, series, part.period))
        and part.cutoff is none
    }
    :missing(:no_items(period)) => items_at(items, key_of, series, period).size == 0
    :missing(:nothing_by_cutoff(_)) => false
    :missing(:no_period) | :ambiguous(_) => true
  }
}

spec fn are_groups_of<Item, Series: Key, Period: Key>(
  groups: Map<(Series, Period), List<Item>>,
  items: [Item],
  key_of: fn(Item) -> (Series, Period),
) -> Bool {
  (every item in items { groups.has(key_of(item)) }) and every key, group in groups {
    group.size > 0 and identical(group, items_at(items, key_of, key.0, key.1))
  }
}

spec fn is_from_groups<Item, Series: Key, Period: Key>(
  counterpart: Counterpart<Item, Period>,
  groups: Map<(Series, Period), List<Item>>,
  series: Series,
) -> Bool {
  match counterpart {
    :found(parts) => every part in parts {
      groups.get((series, part.period)) is some(group)
        and identical(part.items, group)
        and part.cutoff is none
    }
    :missing(:no_items(period)) => not groups.has((series, period))
    :missing(:nothing_by_cutoff(_)) => false
    :missing(:no_period) | :ambiguous(_) => true
  }
}

proof fn groups_are_whole<Item, Series: Key, Period: Key>(
  counterpart: Counterpart<Item, Period>,
  groups: Map<(Series, Period), List<Item>>,
  items: [Item],
  key_of: fn(Item) -> (Series, Period),
  series: Series,
) {
  require are_groups_of(groups, items, key_of)

  claim if is_from_groups(counterpart, groups, series) {
    is_whole(counterpart, items, key_of, series)
  }
}
