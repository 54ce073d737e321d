// Compares a period that's only partly over with the same portion of an earlier one.
//
// Time within a period is counted from its start, in any whole unit that the caller likes.

part of lookback

// How far the data goes: `elapsed` units into `period`. For the end of March 10, that's 10 days.
pub data Cutoff<Period> { period: Period, elapsed: Int, portion: Portion }

// What "the same portion" means when two periods differ in length.
pub type Portion =
  // 14 days of February match 14 days of January.
  | same_time
  // Half of February matches half of January, rounded down to 15 days.
  | same_share

// Like `compare`, but as things stood at the cutoff. Items beyond it are left out, and the period
// that it falls in is compared only with what the earlier period had by the matching cutoff. If all
// of that period has elapsed, it's finished, and is compared with all of the earlier one.
//
// `length_of` gives a period's length. `elapsed_at` gives how much of its period has elapsed when
// an item is complete: 10 days for the sales of March 10, and 31 for the total of March. So an item
// that straddles a cutoff is left out, and never split by a guess.
pub fn compare_to_date<Item: Copy, Series: Key + Ordered + Shown + Copy + Owned, Period: Key + Ordered + Shown + Copy + Owned>(
  items: [Item],
  key_of: pure fn(Item) -> (Series, Period),
  step_back: fn(Period) -> List<Period>,
  policy: Policy,
  cutoff: Cutoff<Period>,
  elapsed_at: pure fn(Item) -> Int,
  length_of: pure fn(Period) -> Size,
) -> List<Pair<Item, Series, Period>> fails Refusal {
  // Each item up to the cutoff is in exactly one pair, and no later item is in any.
  claim if succeeds { is_in_key_order(result) }
  claim if succeeds {
    every item in items {
      if is_reached(cutoff, key_of(item).1, elapsed_at(item)) {
        any pair in result { key_of(item) == (pair.series, pair.period) }
      }
    }
  }

  claim if succeeds {
    every pair in result { has_items_so_far(pair, items, key_of, cutoff, elapsed_at) }
  }

  // The counterpart is the one that `compare` would give, and is cut if the period is unfinished.
  claim if succeeds {
    every pair in result {
      step_back(pair.period).all(earlier => earlier < pair.period)
        and follows_policy(pair.counterpart, step_back(pair.period), policy)
    }
  }

  claim if succeeds {
    every pair in result {
      if pair.period == cutoff.period and cutoff.elapsed < length_of(cutoff.period) {
        pair.cutoff == cutoff.elapsed
          and is_cut(pair.counterpart, items, key_of, pair.series, cutoff, elapsed_at, length_of)
      } else {
        pair.cutoff is none and is_whole(pair.counterpart, items, key_of, pair.series)
      }
    }
  }

  claim if succeeds {
    every pair in result {
      names_oldest_absent(
        pair.counterpart,
        items,
        key_of,
        pair.series,
        step_back(pair.period),
        policy,
      )
        and names_oldest_late(
          pair.counterpart,
          items,
          key_of,
          pair.series,
          step_back(pair.period),
          policy,
          cutoff,
          elapsed_at,
          length_of,
        )
    }
  }

  // It refuses only a time outside its period, and what `compare` would of the items so far.
  claim fails
    == (has_stray_time(items, key_of, cutoff, elapsed_at, length_of)
      or is_refused(
        items.filter(item => is_reached(cutoff, key_of(item).1, elapsed_at(item))),
        key_of,
        step_back,
        policy,
      ))
  claim if fails refusal {
    names_stray_time(refusal, items, key_of, cutoff, elapsed_at, length_of)
      or is_true_reason(
        refusal,
        items.filter(item => is_reached(cutoff, key_of(item).1, elapsed_at(item))),
        key_of,
        step_back,
        policy,
      )
  }

  length = length_of(cutoff.period)
  cutoff.check(length)
  check_item_times(items, key_of, cutoff, elapsed_at, length_of)

  var pairs = compare_so_far(items, key_of, step_back, policy, cutoff, elapsed_at)
  if cutoff.elapsed == length { return pairs }

  spec whole = pairs
  for at, edit pair in pairs {
    invariant every i in at..pairs.size { identical(pairs[i], whole[i]) }
    invariant every i in 0..at {
      if whole[i].period == cutoff.period {
        is_cut_from(pairs[i], whole[i], cutoff, elapsed_at, length_of)
      } else {
        identical(pairs[i], whole[i])
      }
    }

    if pair.period == cutoff.period { pair.cut(cutoff, length, elapsed_at, length_of) }
  }

  prove every i in 0..pairs.size {
    if whole[i].period == cutoff.period {
      is_cut(pairs[i].counterpart, items, key_of, pairs[i].series, cutoff, elapsed_at, length_of)
        and follows_policy(pairs[i].counterpart, step_back(pairs[i].period), policy)
    }
  } by {
    cutting_keeps_the_periods(
      pairs[i],
      whole[i],
      step_back(whole[i].period),
      policy,
      cutoff,
      elapsed_at,
      length_of,
    )
  }

  prove every i in 0..pairs.size {
    if whole[i].period == cutoff.period {
      names_oldest_absent(
        pairs[i].counterpart,
        items,
        key_of,
        pairs[i].series,
        step_back(pairs[i].period),
        policy,
      )
        and names_oldest_late(
          pairs[i].counterpart,
          items,
          key_of,
          pairs[i].series,
          step_back(pairs[i].period),
          policy,
          cutoff,
          elapsed_at,
          length_of,
        )
    }
  } by {
    cutting_names_the_oldest_gap(
      pairs[i],
      whole[i],
      items,
      key_of,
      step_back(whole[i].period),
      policy,
      cutoff,
      elapsed_at,
      length_of,
    )
  }

  pairs
}

// A time outside its period was measured from the wrong start or in the wrong unit. Carrying on
// would quietly put items on the wrong side of a cutoff.
internal fn Cutoff.check<Period: Shown>(self, length: Size) fails Refusal {
  claim succeeds == (0 <= @elapsed <= length)

  if not (0 <= @elapsed <= length) { fail :cutoff_outside("{@period}") }
}

fn check_item_times<Item: Copy, Series: Ordered + Shown + Copy + Owned, Period: Ordered + Shown + Copy + Owned>(
  items: [Item],
  key_of: fn(Item) -> (Series, Period),
  cutoff: Cutoff<Period>,
  elapsed_at: fn(Item) -> Int,
  length_of: fn(Period) -> Size,
) fails Refusal {
  claim if 0 <= cutoff.elapsed <= length_of(cutoff.period) {
    fails == has_stray_time(items, key_of, cutoff, elapsed_at, length_of)
  }

  claim if fails refusal {
    names_stray_time(refusal, items, key_of, cutoff, elapsed_at, length_of)
  }

  strays = items.filter(item => {
    period = key_of(item).1
    period <= cutoff.period and not (0 <= elapsed_at(item) <= length_of(period))
  })

  if strays.map(key_of).min() is some((series, period)) {
    fail :item_outside("{series}", "{period}")
  }
}

// Pairs the items up to the cutoff with whole counterparts.
fn compare_so_far<Item: Copy, Series: Key + Ordered + Shown + Copy + Owned, Period: Key + Ordered + Shown + Copy + Owned>(
  items: [Item],
  key_of: fn(Item) -> (Series, Period),
  step_back: fn(Period) -> List<Period>,
  policy: Policy,
  cutoff: Cutoff<Period>,
  elapsed_at: fn(Item) -> Int,
) -> List<Pair<Item, Series, Period>> fails Refusal {
  claim fails == is_refused(
    items.filter(item => is_reached(cutoff, key_of(item).1, elapsed_at(item))),
    key_of,
    step_back,
    policy,
  )
  claim if fails refusal {
    is_true_reason(
      refusal,
      items.filter(item => is_reached(cutoff, key_of(item).1, elapsed_at(item))),
      key_of,
      step_back,
      policy,
    )
  }

  claim if succeeds { is_in_key_order(result) }
  claim if succeeds {
    every item in items {
      if is_reached(cutoff, key_of(item).1, elapsed_at(item)) {
        any pair in result { key_of(item) == (pair.series, pair.period) }
      }
    }
  }

  claim if succeeds {
    every pair in result {
      pair.cutoff is none
        and has_items_so_far(pair, items, key_of, cutoff, elapsed_at)
        and step_back(pair.period).all(earlier => earlier < pair.period)
        and follows_policy(pair.counterpart, step_back(pair.period), policy)
        and is_whole(pair.counterpart, items, key_of, pair.series)
    }
  }

  claim if succeeds {
    every pair in result {
      names_oldest_absent(
        pair.counterpart,
        items,
        key_of,
        pair.series,
        step_back(pair.period),
        policy,
      )
    }
  }

  so_far = items.filter(item => cutoff.covers(key_of(item).1, elapsed_at(item)))
  pairs = compare(so_far, key_of, step_back, policy)
  prove every pair in pairs {
    has_items_so_far(pair, items, key_of, cutoff, elapsed_at)
      and is_whole(pair.counterpart, items, key_of, pair.series)
      and names_oldest_absent(
        pair.counterpart,
        items,
        key_of,
        pair.series,
        step_back(pair.period),
        policy,
      )
  } by {
    earlier_periods_are_whole(
      pair,
      so_far,
      items,
      key_of,
      step_back(pair.period),
      policy,
      cutoff,
      elapsed_at,
    )
  }

  pairs
}

fn Cutoff.covers<Period: Ordered>(self, period: Period, elapsed: Int) -> Bool {
  period < @period or (period == @period and elapsed <= @elapsed)
}

// Returns the point in an earlier period that matches this one, whose own period has `length`.
fn Cutoff.matching(self, length: Size, earlier: Period, length_of: fn(Period) -> Size) -> Int {
  require 0 <= @elapsed < length
  claim if length == length_of(@period) { result == matching_point(self, earlier, length_of) }

  match @portion {
    :same_time => min(@elapsed, length_of(earlier))
    :same_share => length_of(earlier).mul_div(@elapsed, length, :floor) else never
  }
}

// Leaves out the earlier items that are beyond the matching cutoff. A period with none left mustn't
// pass for zero.
fn Pair.cut<Item: Copy, Series, Period: Equal + Copy>(
  edit self,
  cutoff: Cutoff<Period>,
  length: Size,
  elapsed_at: fn(Item) -> Int,
  length_of: fn(Period) -> Size,
) {
  require 0 <= cutoff.elapsed < length
  claim if length == length_of(cutoff.period) {
    is_cut_from(self, old self, cutoff, elapsed_at, length_of)
  }

  @cutoff = cutoff.elapsed
  :found(parts) = @counterpart else return
  shortened = parts.map(part => {
    limit = cutoff.matching(length, part.period, length_of)
    Part {
      period: part.period,
      items: part.items.filter(item => elapsed_at(item) <= limit),
      cutoff: limit,
    }
  })

  @counterpart = match shortened.first_where(part => part.items.is_empty()) {
    some(empty) => :missing(:nothing_by_cutoff(empty.period))
    none => :found(shortened)
  }
}
