// Compares a period that's only partly over with the same portion of an earlier one.

part of lookback

// Like `compare`, but as things stood at the cutoff. Items beyond it are left out, and the period
// that it falls in is compared only with what the earlier period had by the matching cutoff. If all
// of that period has elapsed, it's finished, and is compared with all of the earlier one.
//
// `length_of` gives a period's length. `elapsed_at` gives how much of its period has elapsed when
// an item is complete: 10 days for the sales of March 10, and 31 for the total of March. So an item
// that straddles a cutoff is left out, and never split by a guess.
pub fn compare_to_date<Item: Copy, Series: Key + Ordered + Shown + Copy + Owned, Period: Key + Ordered + Shown + Copy + Owned>(
  items: [Item],
  key_of: pure fn(Item) -> (Series, Period),
  step_back: fn(Period) -> List<Period>,
  policy: Policy,
  cutoff: Cutoff<Period>,
  elapsed_at: pure fn(Item) -> Int,
  length_of: pure fn(Period) -> Size,
) -> List<Pair<Item, Series, Period>> fails Refusal {
  // Each item up to the cutoff is in exactly one pair, and no later item is in any.
  claim if succeeds { is_in_key_order(result) }
  claim if succeeds {
    every item in items {
      if is_reached(cutoff, key_of(item).1, elapsed_at(item)) {
        any pair in result { key_of(item) == (pair.series, pair.period) }
      }
    }
  }

  claim if succeeds {
    every pair in result { has_items_so_far(pair, items, key_of, cutoff, elapsed_at) }
  }

  // The counterpart is the one that `compare` would give, and is cut if the period is unfinished.
  claim if succeeds {
    every pair in result {
      step_back(pair.period).all(earlier => earlier < pair.period)
        and follows_policy(pair.counterpart, step_back(pair.period), policy)
    }
  }

  claim if succeeds {
    every pair in result {
      if pair.period == cutoff.period and cutoff.elapsed < length_of(cutoff.period) {
        pair.cutoff == cutoff.elapsed
          and is_cut(pair.counterpart, items, key_of, pair.series, cutoff, elapsed_at, length_of)
      } else {
        pair.cutoff is none and is_whole(pair.counterpart, items, key_of, pair.series)
      }
    }
  }

  claim if succeeds {
    every pair in result {
      names_oldest_absent(
        pair.counterpart,
        items,
        key_of,
        pair.series,
        step_back(pair.period),
        policy,
      )
        and names_oldest_late(
          pair.counterpart,
          items,
          key_of,
          pair.series,
          step_back(pair.period),
          policy,
          cutoff,
          elapsed_at,
          length_of,
        )
    }
  }

  // It refuses only a time outside its period, and what `compare` would of the items so far.
  claim fails
    == (has_stray_time(items, key_of, cutoff, elapsed_at, length_of)
      or is_refused(
        items.filter(item => is_reached(cutoff, key_of(item).1, elapsed_at(item))),
        key_of,
        step_back,
        policy,
      ))
  claim if fails refusal {
    names_stray_time(refusal, items, key_of, cutoff, elapsed_at, length_of)
      or is_true_reason(
        refusal,
        items.filter(item => is_reached(cutoff, key_of(item).1, elapsed_at(item))),
        key_of,
        step_back,
        policy,
      )
  }

  checked = cutoff.check(length_of)
  check_item_times(items, key_of, cutoff, elapsed_at, length_of)

  var pairs = compare_so_far(items, key_of, step_back, policy, cutoff, elapsed_at)
  if not checked.is_unfinished(cutoff.period) { return pairs }

  spec whole = pairs
  for at, edit pair in pairs {
    invariant every i in at..pairs.size { identical(pairs[i], whole[i]) }
    invariant every i in 0..at {
      if whole[i].period == cutoff.period {
        is_cut_from(pairs[i], whole[i], cutoff, elapsed_at, length_of)
      } else {
        identical(pairs[i], whole[i])
      }
    }

    if pair.period == cutoff.period { pair.cut(checked, elapsed_at, length_of) }
  }

  prove every i in 0..pairs.size {
    if whole[i].period == cutoff.period {
      is_cut(pairs[i].counterpart, items, key_of, pairs[i].series, cutoff, elapsed_at, length_of)
        and follows_policy(pairs[i].counterpart, step_back(pairs[i].period), policy)
    }
  } by {
    cutting_keeps_the_periods(
      pairs[i],
      whole[i],
      step_back(whole[i].period),
      policy,
      cutoff,
      elapsed_at,
      length_of,
    )
  }

  prove every i in 0..pairs.size {
    if whole[i].period == cutoff.period {
      names_oldest_absent(
        pairs[i].counterpart,
        items,
        key_of,
        pairs[i].series,
        step_back(pairs[i].period),
        policy,
      )
        and names_oldest_late(
          pairs[i].counterpart,
          items,
          key_of,
          pairs[i].series,
          step_back(pairs[i].period),
          policy,
          cutoff,
          elapsed_at,
          length_of,
        )
    }
  } by {
    cutting_names_the_oldest_gap(
      pairs[i],
      whole[i],
      items,
      key_of,
      step_back(whole[i].period),
      policy,
      cutoff,
      elapsed_at,
      length_of,
    )
  }

  pairs
}

// Pairs the items up to the cutoff with whole counterparts.
fn compare_so_far<Item: Copy, Series: Key + Ordered + Shown + Copy + Owned, Period: Key + Ordered + Shown + Copy + Owned>(
  items: [Item],
  key_of: fn(Item) -> (Series, Period),
  step_back: fn(Period) -> List<Period>,
  policy: Policy,
  cutoff: Cutoff<Period>,
  elapsed_at: fn(Item) -> Int,
) -> List<Pair<Item, Series, Period>> fails Refusal {
  claim fails == is_refused(
    items.filter(item => is_reached(cutoff, key_of(item).1, elapsed_at(item))),
    key_of,
    step_back,
    policy,
  )
  claim if fails refusal {
    is_true_reason(
      refusal,
      items.filter(item => is_reached(cutoff, key_of(item).1, elapsed_at(item))),
      key_of,
      step_back,
      policy,
    )
  }

  claim if succeeds { is_in_key_order(result) }
  claim if succeeds {
    every item in items {
      if is_reached(cutoff, key_of(item).1, elapsed_at(item)) {
        any pair in result { key_of(item) == (pair.series, pair.period) }
      }
    }
  }

  claim if succeeds {
    every pair in result {
      pair.cutoff is none
        and has_items_so_far(pair, items, key_of, cutoff, elapsed_at)
        and step_back(pair.period).all(earlier => earlier < pair.period)
        and follows_policy(pair.counterpart, step_back(pair.period), policy)
        and is_whole(pair.counterpart, items, key_of, pair.series)
    }
  }

  claim if succeeds {
    every pair in result {
      names_oldest_absent(
        pair.counterpart,
        items,
        key_of,
        pair.series,
        step_back(pair.period),
        policy,
      )
    }
  }

  so_far = items.filter(item => cutoff.covers(key_of(item).1, elapsed_at(item)))
  pairs = compare(so_far, key_of, step_back, policy)
  prove every pair in pairs {
    has_items_so_far(pair, items, key_of, cutoff, elapsed_at)
      and is_whole(pair.counterpart, items, key_of, pair.series)
      and names_oldest_absent(
        pair.counterpart,
        items,
        key_of,
        pair.series,
        step_back(pair.period),
        policy,
      )
  } by {
    earlier_periods_are_whole(
      pair,
      so_far,
      items,
      key_of,
      step_back(pair.period),
      policy,
      cutoff,
      elapsed_at,
    )
  }

  pairs
}

// Leaves out the earlier items that are beyond the matching cutoff. A period with none left mustn't
// pass for zero.
fn Pair.cut<Item: Copy, Series, Period: Equal + Copy>(
  edit self,
  checked: CheckedCutoff<Period>,
  elapsed_at: fn(Item) -> Int,
  length_of: fn(Period) -> Size,
) {
  require checked.cutoff.elapsed < checked.length
  claim if checked.length == length_of(checked.cutoff.period) {
    is_cut_from(self, old self, checked.cutoff, elapsed_at, length_of)
  }

  @cutoff = checked.cutoff.elapsed
  :found(parts) = @counterpart else return
  shortened = parts.map(part => {
    limit = checked.limit_in(part.period, length_of)
    Part {
      period: part.period,
      items: part.items.filter(item => elapsed_at(item) <= limit),
      cutoff: limit,
    }
  })

  @counterpart = match shortened.first_where(part => part.items.is_empty()) {
    some(empty) => :missing(:nothing_by_cutoff(empty.period))
    none => :found(shortened)
  }
}
