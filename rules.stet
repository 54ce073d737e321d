// The terms that the claims are written in. None of this is compiled.

part of lookback

pub spec fn items_at<Item: Exact, Series: Equal, Period: Equal>(
  items: [Item],
  key_of: fn(Item) -> (Series, Period),
  series: Series,
  period: Period,
) -> [Item] {
  items.filter(item => key_of(item) == (series, period))
}

// The order is strict, so no series has a period twice.
pub spec fn is_in_key_order<Item, Series: Ordered, Period: Ordered>(
  pairs: [Pair<Item, Series, Period>],
) -> Bool {
  every j in 0..pairs.size {
    every i in 0..j {
      (pairs[i].series, pairs[i].period) < (pairs[j].series, pairs[j].period)
    }
  }
}

pub spec fn has_several<Period: Equal>(candidates: [Period]) -> Bool {
  any candidate in candidates { candidate != candidates[0] }
}

pub spec fn is_step_refused<Period: Ordered>(
  period: Period,
  candidates: [Period],
  policy: Policy,
) -> Bool {
  (any candidate in candidates { candidate >= period })
    or (policy.no_period == :refuse and candidates.size == 0)
    or (policy.several_periods == :refuse and has_several(candidates))
}

pub spec fn is_refused<Item, Series: Equal, Period: Ordered>(
  items: [Item],
  key_of: fn(Item) -> (Series, Period),
  step_back: fn(Period) -> List<Period>,
  policy: Policy,
) -> Bool {
  any item in items {
    (series, period) = key_of(item)
    is_step_refused(period, step_back(period), policy)
      or (policy.several_items == :refuse and items_at(items, key_of, series, period).size > 1)
  }
}

// Whether a refusal says something that's true of this period's step, and that calls for one.
pub spec fn is_step_fault<Period: Ordered + Shown>(
  refusal: Refusal,
  period: Period,
  candidates: [Period],
  policy: Policy,
) -> Bool {
  match refusal {
    :not_earlier(named) => named == "{period}"
      and any candidate in candidates { candidate >= period }
    :no_period(named) =>
      named == "{period}" and policy.no_period == :refuse and candidates.size == 0
    :several_periods(named) =>
      named == "{period}" and policy.several_periods == :refuse and has_several(candidates)
    :several_items(_, _) | :cutoff_outside(_) | :item_outside(_, _) => false
    :chosen_twice(_) | :sum_too_large => false
  }
}

// Whether a refusal names the series or the period of some item, and a fault that's really there.
pub spec fn is_true_reason<Item, Series: Equal + Shown, Period: Ordered + Shown>(
  refusal: Refusal,
  items: [Item],
  key_of: fn(Item) -> (Series, Period),
  step_back: fn(Period) -> List<Period>,
  policy: Policy,
) -> Bool {
  any item in items {
    (series, period) = key_of(item)
    if refusal is :several_items(named_series, named_period) {
      named_series == "{series}"
        and named_period == "{period}"
        and policy.several_items == :refuse
        and items_at(items, key_of, series, period).size > 1
    } else {
      is_step_fault(refusal, period, step_back(period), policy)
    }
  }
}

// Whether the policy picks this period from those that the calendar gave.
pub spec fn is_chosen<Period: Ordered>(
  period: Period,
  candidates: [Period],
  policy: Policy,
) -> Bool {
  candidates.has(period) and match policy.several_periods {
    :report | :refuse => not has_several(candidates)
    :earliest => every other in candidates { period <= other }
    :latest => every other in candidates { period >= other }
    :together => true
  }
}

// Whether a counterpart names the right periods, whatever items there are.
pub spec fn follows_policy<Item, Period: Ordered>(
  counterpart: Counterpart<Item, Period>,
  candidates: [Period],
  policy: Policy,
) -> Bool {
  match counterpart {
    :found(parts) =>
      parts.size > 0 and are_all_chosen(parts.map(part => part.period), candidates, policy)
    :missing(:no_period) => candidates.size == 0
    :missing(:no_items(period)) | :missing(:nothing_by_cutoff(period)) =>
      is_chosen(period, candidates, policy)
    :ambiguous(periods) => are_all_reported(periods, candidates, policy)
  }
}

// Whether the policy reports several periods, and these are all of them, each once and oldest
// first.
pub spec fn are_all_reported<Period: Ordered>(
  periods: [Period],
  candidates: [Period],
  policy: Policy,
) -> Bool {
  policy.several_periods == :report
    and has_several(candidates)
    and (every period in periods { candidates.has(period) })
    and (every period in candidates { periods.has(period) })
    and every j in 0..periods.size {
      every i in 0..j { periods[i] < periods[j] }
    }
}

// Whether these are all of the periods that the policy picks, each once and oldest first.
pub spec fn are_all_chosen<Period: Ordered>(
  periods: [Period],
  candidates: [Period],
  policy: Policy,
) -> Bool {
  (every period in periods { is_chosen(period, candidates, policy) })
    and (every period in candidates {
      if is_chosen(period, candidates, policy) { periods.has(period) }
    })
    and every j in 0..periods.size {
      every i in 0..j { periods[i] < periods[j] }
    }
}

// Whether a counterpart has all that the series has in its periods, or is rightly missing.
pub spec fn is_whole<Item, Series: Equal, Period: Equal>(
  counterpart: Counterpart<Item, Period>,
  items: [Item],
  key_of: fn(Item) -> (Series, Period),
  series: Series,
) -> Bool {
  match counterpart {
    :found(parts) => every part in parts {
      part.items.size > 0
        and identical(part.items, items_at(items, key_of, series, part.period))
        and part.cutoff is none
    }
    :missing(:no_items(period)) => items_at(items, key_of, series, period).size == 0
    :missing(:nothing_by_cutoff(_)) => false
    :missing(:no_period) | :ambiguous(_) => true
  }
}

// Whether a gap names the oldest of the chosen periods that have no items, if there are any.
pub spec fn names_oldest_absent<Item, Series: Equal, Period: Ordered>(
  counterpart: Counterpart<Item, Period>,
  items: [Item],
  key_of: fn(Item) -> (Series, Period),
  series: Series,
  candidates: [Period],
  policy: Policy,
) -> Bool {
  match counterpart {
    :missing(:no_items(named)) => every period in candidates {
      if period < named and is_chosen(period, candidates, policy) {
        items_at(items, key_of, series, period).size > 0
      }
    }
    :missing(:nothing_by_cutoff(_)) => every period in candidates {
      if is_chosen(period, candidates, policy) { items_at(items, key_of, series, period).size > 0 }
    }
    :found(_) | :missing(:no_period) | :ambiguous(_) => true
  }
}

pub spec fn is_reached<Period: Ordered>(
  cutoff: Cutoff<Period>,
  period: Period,
  elapsed: Int,
) -> Bool {
  (period, elapsed) <= (cutoff.period, cutoff.elapsed)
}

// The last point of an earlier period that's no further into it than the cutoff is into its own.
pub spec fn matching_point<Period>(
  cutoff: Cutoff<Period>,
  earlier: Period,
  length_of: fn(Period) -> Size,
) -> Int {
  match cutoff.portion {
    :same_time => min(cutoff.elapsed, length_of(earlier))
    :same_share => cutoff.elapsed * length_of(earlier) / max(length_of(cutoff.period), 1)
  }
}

// Whether a counterpart has just what the series had by each matching cutoff, or is rightly
// missing.
pub spec fn is_cut<Item, Series: Equal, Period: Equal>(
  counterpart: Counterpart<Item, Period>,
  items: [Item],
  key_of: fn(Item) -> (Series, Period),
  series: Series,
  cutoff: Cutoff<Period>,
  elapsed_at: fn(Item) -> Int,
  length_of: fn(Period) -> Size,
) -> Bool {
  match counterpart {
    :found(parts) => every part in parts {
      limit = matching_point(cutoff, part.period, length_of)
      part.cutoff is some(stated)
        and stated == limit
        and part.items.size > 0
        and identical(
          part.items,
          items_at(items, key_of, series, part.period).filter(item => elapsed_at(item) <= limit),
        )
    }
    :missing(:no_items(period)) => items_at(items, key_of, series, period).size == 0
    :missing(:nothing_by_cutoff(period)) => items_at(items, key_of, series, period).size > 0
      and every item in items_at(items, key_of, series, period) {
        elapsed_at(item) > matching_point(cutoff, period, length_of)
      }
    :missing(:no_period) | :ambiguous(_) => true
  }
}

// Whether `:nothing_by_cutoff` names the oldest of the chosen periods that it's true of.
pub spec fn names_oldest_late<Item, Series: Equal, Period: Ordered>(
  counterpart: Counterpart<Item, Period>,
  items: [Item],
  key_of: fn(Item) -> (Series, Period),
  series: Series,
  candidates: [Period],
  policy: Policy,
  cutoff: Cutoff<Period>,
  elapsed_at: fn(Item) -> Int,
  length_of: fn(Period) -> Size,
) -> Bool {
  :missing(:nothing_by_cutoff(named)) = counterpart else return true
  every period in candidates {
    if period < named and is_chosen(period, candidates, policy) {
      limit = matching_point(cutoff, period, length_of)
      items_at(items, key_of, series, period).filter(item => elapsed_at(item) <= limit).size > 0
    }
  }
}

pub spec fn has_items_so_far<Item, Series: Equal, Period: Ordered>(
  pair: Pair<Item, Series, Period>,
  items: [Item],
  key_of: fn(Item) -> (Series, Period),
  cutoff: Cutoff<Period>,
  elapsed_at: fn(Item) -> Int,
) -> Bool {
  in_period = items_at(items, key_of, pair.series, pair.period)
  pair.items.size > 0
    and identical(
      pair.items,
      in_period.filter(item => is_reached(cutoff, pair.period, elapsed_at(item))),
    )
}

pub spec fn has_stray_time<Item, Series, Period: Ordered>(
  items: [Item],
  key_of: fn(Item) -> (Series, Period),
  cutoff: Cutoff<Period>,
  elapsed_at: fn(Item) -> Int,
  length_of: fn(Period) -> Size,
) -> Bool {
  not (0 <= cutoff.elapsed <= length_of(cutoff.period)) or any item in items {
    key_of(item).1 <= cutoff.period and not (0 <= elapsed_at(item) <= length_of(key_of(item).1))
  }
}

// Whether a refusal names a time that's really outside its period.
pub spec fn names_stray_time<Item, Series: Shown, Period: Ordered + Shown>(
  refusal: Refusal,
  items: [Item],
  key_of: fn(Item) -> (Series, Period),
  cutoff: Cutoff<Period>,
  elapsed_at: fn(Item) -> Int,
  length_of: fn(Period) -> Size,
) -> Bool {
  match refusal {
    :cutoff_outside(named) =>
      named == "{cutoff.period}" and not (0 <= cutoff.elapsed <= length_of(cutoff.period))
    :item_outside(named_series, named_period) => any item in items {
      (series, period) = key_of(item)
      named_series == "{series}"
        and named_period == "{period}"
        and period <= cutoff.period
        and not (0 <= elapsed_at(item) <= length_of(period))
    }
    :no_period(_) | :several_periods(_) | :several_items(_, _) | :not_earlier(_) => false
    :chosen_twice(_) | :sum_too_large => false
  }
}
