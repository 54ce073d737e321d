// Compares a period that's only partly over with the same portion of an earlier one.
//
// Time within a period is counted from its start, in any whole unit that the caller likes.

part of lookback

// How far the data goes: `elapsed` units into `period`. For the end of March 10, that's 10 days.
pub data Cutoff<Period> { period: Period, elapsed: Int, portion: Portion }

// What "the same portion" means when two periods differ in length.
pub type Portion =
  // 14 days of February match 14 days of January.
  | same_time
  // Half of February matches half of January, rounded down to 15 days.
  | same_share

// Like `compare`, but as things stood at the cutoff. Items beyond it are left out, and the period
// that it falls in is compared only with what the earlier period had by the matching cutoff. If all
// of that period has elapsed, it's finished, and is compared with all of the earlier one.
//
// `length_of` gives a period's length. `elapsed_at` gives how much of its period has elapsed when
// an item is complete: 10 days for the sales of March 10, and 31 for the total of March. So an item
// that straddles a cutoff is left out, and never split by a guess.
pub fn compare_to_date<Item: Copy, Series: Key + Ordered + Shown + Copy + Owned, Period: Key + Ordered + Shown + Copy + Owned>(
  items: [Item],
  key_of: fn(Item) -> (Series, Period),
  step_back: fn(Period) -> List<Period>,
  policy: Policy,
  cutoff: Cutoff<Period>,
  elapsed_at: fn(Item) -> Int,
  length_of: fn(Period) -> Size,
) -> List<Pair<Item, Series, Period>> fails Refusal {
  length = length_of(cutoff.period)
  if not (0 <= cutoff.elapsed <= length) { fail :cutoff_outside("{cutoff.period}") }

  // Such an item was measured from the wrong start or in the wrong unit. Carrying on would quietly
  // put it on the wrong side of a cutoff.
  strays = items.filter(item => {
    period = key_of(item).1
    period <= cutoff.period and not (0 <= elapsed_at(item) <= length_of(period))
  })

  if strays.map(key_of).min() is some((series, period)) {
    fail :item_outside("{series}", "{period}")
  }

  so_far = items.filter(item => cutoff.covers(key_of(item).1, elapsed_at(item)))
  var pairs = compare(so_far, key_of, step_back, policy)
  for edit pair in pairs {
    if pair.period != cutoff.period or cutoff.elapsed == length { continue }
    pair.cutoff = cutoff.elapsed
    if pair.counterpart is :found(parts) {
      pair.counterpart = cut(parts, elapsed_at, period => {
        matching_cutoff(cutoff.portion, cutoff.elapsed, length, length_of(period))
      })
    }
  }

  pairs
}

fn Cutoff.covers<Period: Ordered>(self, period: Period, elapsed: Int) -> Bool {
  period < @period or (period == @period and elapsed <= @elapsed)
}

// Returns the point in an earlier period that matches `elapsed` in an unfinished one.
fn matching_cutoff(portion: Portion, elapsed: Int, length: Size, earlier_length: Size) -> Int {
  require 0 <= elapsed < length

  match portion {
    :same_time => min(elapsed, earlier_length)
    :same_share => earlier_length.mul_div(elapsed, length, :floor) else never
  }
}

// Leaves out of each part the items beyond its cutoff. A part with none left mustn't pass for zero.
fn cut<Item: Copy, Period: Copy>(
  parts: [Part<Item, Period>],
  elapsed_at: fn(Item) -> Int,
  cutoff_in: fn(Period) -> Int,
) -> Counterpart<Item, Period> {
  shortened = parts.map(part => {
    cutoff = cutoff_in(part.period)
    Part {
      period: part.period,
      items: part.items.filter(item => elapsed_at(item) <= cutoff),
      cutoff,
    }
  })

  if shortened.first_where(part => part.items.is_empty()) is some(empty) {
    return :missing(:nothing_by_cutoff(empty.period))
  }

  :found(shortened)
}
