// What a cutoff lets in on each side, for both pairs and spans.
//
// Time within a period is counted from its start, in any whole unit that the caller likes.

part of lookback

// How far the data goes: `elapsed` units into `period`. For the end of March 10, that's 10 days.
pub data Cutoff<Period> { period: Period, elapsed: Int, portion: Portion }

// What "the same portion" means when two periods differ in length.
pub type Portion =
  // 14 days of February match 14 days of January.
  | same_time
  // Half of February matches half of January, rounded down to 15 days.
  | same_share

// A cutoff that's within its period, and that period's length. Each earlier item is measured
// against the length, so it's kept here and the caller's `length_of` isn't asked again. The `where`
// is what proves, without a claim, that a share never divides by zero or overflows.
internal data CheckedCutoff<Period> { cutoff: Cutoff<Period>, length: Size }
  where 0 <= cutoff.elapsed <= length

// A time outside its period was measured from the wrong start or in the wrong unit. Carrying on
// would quietly put items on the wrong side of a cutoff.
internal fn Cutoff.check<Period: Shown + Copy>(
  self,
  length_of: fn(Period) -> Size,
) -> CheckedCutoff<Period> fails Refusal {
  claim succeeds == (0 <= @elapsed <= length_of(@period))
  claim if succeeds {
    identical(result.cutoff, self) and result.length == length_of(@period)
  }

  length = length_of(@period)
  if not (0 <= @elapsed <= length) { fail :cutoff_outside("{@period}") }
  CheckedCutoff { cutoff: self, length }
}

fn check_item_times<Item: Copy, Series: Ordered + Shown + Copy + Owned, Period: Ordered + Shown + Copy + Owned>(
  items: [Item],
  key_of: fn(Item) -> (Series, Period),
  cutoff: Cutoff<Period>,
  elapsed_at: fn(Item) -> Int,
  length_of: fn(Period) -> Size,
) fails Refusal {
  claim if 0 <= cutoff.elapsed <= length_of(cutoff.period) {
    fails == has_stray_time(items, key_of, cutoff, elapsed_at, length_of)
  }

  claim if fails refusal {
    names_stray_time(refusal, items, key_of, cutoff, elapsed_at, length_of)
  }

  strays = items.filter(item => {
    period = key_of(item).1
    period <= cutoff.period and not (0 <= elapsed_at(item) <= length_of(period))
  })

  if strays.map(key_of).min() is some((series, period)) {
    fail :item_outside("{series}", "{period}")
  }
}

// Whether a time is no later than the cutoff itself.
fn Cutoff.covers<Period: Ordered>(self, period: Period, elapsed: Int) -> Bool {
  period < @period or (period == @period and elapsed <= @elapsed)
}

// Whether a period's counterpart is cut short. Only the cutoff's own period's is, and not once all
// of that period has elapsed.
fn CheckedCutoff.is_unfinished<Period: Equal>(self, period: Period) -> Bool {
  @cutoff.elapsed < @length and period == @cutoff.period
}

// Returns the matching cutoff: how far into an earlier period the unfinished one is compared.
fn CheckedCutoff.limit_in(self, earlier: Period, length_of: fn(Period) -> Size) -> Int {
  require @cutoff.elapsed < @length
  claim if @length == length_of(@cutoff.period) {
    result == matching_point(@cutoff, earlier, length_of)
  }

  match @cutoff.portion {
    :same_time => min(@cutoff.elapsed, length_of(earlier))
    :same_share => length_of(earlier).mul_div(@cutoff.elapsed, @length, :floor) else never
  }
}

// Whether a time in an earlier period counts toward the counterpart of `period`.
fn CheckedCutoff.admits_earlier<Period: Equal>(
  self,
  period: Period,
  earlier: Period,
  elapsed: Int,
  length_of: fn(Period) -> Size,
) -> Bool {
  claim if @length == length_of(@cutoff.period) {
    result == is_matched(@cutoff, period, earlier, elapsed, length_of)
  }

  not @is_unfinished(period) or elapsed <= @limit_in(earlier, length_of)
}
