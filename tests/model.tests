// Compares the package with a slow model that was written from the spec, on made-up calendars. The
// ranges are small so that items often share a series or a period.

import lookback {
  Counterpart, Cutoff, NoPeriod, Pair, Part, Policy, Portion, Refusal, SeveralItems, SeveralPeriods,
}
import random

pub type Period = Int where 0 <= it <= 4
pub type Length = Int where 0 <= it <= 9

// How far back each earlier period is. They may repeat, or be out of order.
pub type Step = one(Period) | two(Period, Period) | three(Period, Period, Period) | nothing

// A caller's mistake: stepping back from `period` also gives that period, or the next.
pub data WrongStep { period: Period, is_ahead: Bool, is_first: Bool }

pub data Calendar { steps: [Step; 5], lengths: [Length; 5], wrong_step: WrongStep? }
pub data Row { series: Int, period: Int, elapsed: Int, id: Int }

pub type Pairs = List<Pair<Row, Int, Int>>

pub fn Calendar.step_back(self, period: Int) -> List<Int> {
  distances: List<Int> = match @steps[period] {
    :one(a) => [a]
    :two(a, b) => [a, b]
    :three(a, b, c) => [a, b, c]
    :nothing => []
  }

  var periods = distances.map(distance => period - 1 - distance % max(period, 1))
  if @wrong_step is some(wrong) and wrong.period == period {
    periods.insert(
      if wrong.is_first { 0 } else { periods.size },
      if wrong.is_ahead { period + 1 } else { period },
    )
  }

  periods
}

// Draws up to 40 rows, so that some inputs are full of gaps and others have none.
fn Calendar.draw_rows(self, edit rng: random.Rng) -> List<Row> {
  List.filled_by(rng.below(41), id => {
    period = rng.below(5)
    Row { series: rng.below(2), period, elapsed: rng.below(@lengths[period] + 1), id }
  })
}

fn Calendar.draw_cutoff(self, edit rng: random.Rng, portion: Portion) -> Cutoff<Int> {
  period = rng.below(5)
  Cutoff { period, elapsed: rng.below(@lengths[period] + 1), portion }
}

// A time just before the period's start, or just after its end.
fn Calendar.draw_stray_time(self, edit rng: random.Rng, period: Int) -> Int {
  if rng.below(2) == 0 { -1 } else { @lengths[period] + 1 }
}

fn actual(rows: [Row], calendar: Calendar, policy: Policy, cutoff: Cutoff<Int>?) -> Pairs {
  actual_by(Call { rows, calendar, policy, cutoff }, period => calendar.step_back(period))
}

pub fn actual_by(call: Call, step_back: fn(Int) -> List<Int>) -> Pairs {
  limit = call.cutoff else return lookback.compare(call.rows, key_of, step_back, call.policy)

  lookback.compare_to_date(
    call.rows,
    key_of,
    step_back,
    call.policy,
    limit,
    row => row.elapsed,
    period => call.calendar.lengths[period],
  )
}

pub fn key_of(row: Row) -> (Int, Int) { (row.series, row.period) }

// Fails with the first refusal that's due, in the order that NOTES.md gives.
pub fn model(rows: [Row], calendar: Calendar, policy: Policy, cutoff: Cutoff<Int>?) -> Pairs {
  if cutoff is some(now) { model_check_times(rows, calendar, now) }

  var pairs: Pairs = []
  for series in 0..2 {
    for period in 0..5 {
      var items = rows.filter(row => row.series == series and row.period == period)
      var unfinished: Cutoff<Int>? = none
      if cutoff is some(now) and period >= now.period {
        items.retain(row => period == now.period and row.elapsed <= now.elapsed)
        if now.elapsed < calendar.lengths[period] { unfinished = now }
      }

      if items.is_empty() { continue }
      if items.size > 1 and policy.several_items == :refuse {
        fail Refusal.several_items("{series}", "{period}")
      }

      in_series = rows.filter(row => row.series == series)
      counterpart = model_counterpart(in_series, period, calendar, policy, unfinished)
      pairs.push(Pair { series, period, items, counterpart, cutoff: unfinished?.elapsed })
    }
  }

  pairs
}

pub fn model_check_times(rows: [Row], calendar: Calendar, now: Cutoff<Int>) {
  if now.elapsed < 0 or now.elapsed > calendar.lengths[now.period] {
    fail Refusal.cutoff_outside("{now.period}")
  }

  for series in 0..2 {
    for period in 0..=now.period {
      for row in rows.filter(row => row.series == series and row.period == period) {
        if row.elapsed < 0 or row.elapsed > calendar.lengths[period] {
          fail Refusal.item_outside("{series}", "{period}")
        }
      }
    }
  }
}

pub fn model_counterpart(
  rows: [Row],
  period: Int,
  calendar: Calendar,
  policy: Policy,
  unfinished: Cutoff<Int>?,
) -> Counterpart<Row, Int> {
  var chosen = List.filled_by(7, i => i - 1).filter(p => calendar.step_back(period).has(p))
  if chosen.last() is some(latest) and latest >= period { fail Refusal.not_earlier("{period}") }
  if chosen.is_empty() {
    if policy.no_period == :refuse { fail Refusal.no_period("{period}") }
    return :missing(:no_period)
  }

  while chosen.size > 1 {
    match policy.several_periods {
      :report => return :ambiguous(chosen)
      :refuse => fail Refusal.several_periods("{period}")
      :earliest => _ = chosen.pop()
      :latest => _ = chosen.remove(0)
      :together => break
    }
  }

  for earlier in chosen {
    if not rows.any(row => row.period == earlier) { return :missing(:no_items(earlier)) }
  }

  var parts = List<Part<Row, Int>>()
  for earlier in chosen {
    cutoff = unfinished.map(now => model_cutoff(calendar, now, earlier))
    items = rows.filter(
      row => row.period == earlier and (cutoff is none or row.elapsed <= (cutoff else 0))
    )
    if items.is_empty() { return :missing(:nothing_by_cutoff(earlier)) }
    parts.push(Part { period: earlier, items, cutoff })
  }

  :found(parts)
}

// Walks through the earlier period for as long as it isn't ahead of the unfinished one.
pub fn model_cutoff(calendar: Calendar, now: Cutoff<Int>, earlier: Int) -> Int {
  var reached = 0
  for next in 1..=calendar.lengths[earlier] {
    is_ahead = match now.portion {
      :same_time => next > now.elapsed
      :same_share => next * calendar.lengths[now.period] > now.elapsed * calendar.lengths[earlier]
    }

    if not is_ahead { reached = next }
  }

  reached
}

// Most generated policies end in a refusal, so each input is also tried with one that never does.
fn lenient(policy: Policy) -> Policy {
  several_periods = if policy.several_periods == :refuse {
    :together
  } else {
    policy.several_periods
  }

  Policy { no_period: :report, several_periods, several_items: :together }
}

pub data Call { rows: List<Row>, calendar: Calendar, policy: Policy, cutoff: Cutoff<Int>? }

// A mistake usually ends in a refusal too, so each input is tried without any, and then with some.
pub fn draw_calls(
  calendar: Calendar,
  drawn: Policy,
  portion: Portion,
  edit rng: random.Rng,
) -> List<Call> {
  rows = calendar.draw_rows(edit rng)
  var stray_rows = copy rows
  for edit row in stray_rows {
    if rng.below(16) == 0 { row.elapsed = calendar.draw_stray_time(edit rng, row.period) }
  }

  var calls = List<Call>()
  for policy in [drawn, lenient(drawn)] {
    now = calendar.draw_cutoff(edit rng, portion)
    for cutoff in [none, some(now)] {
      calls.push(Call { rows, calendar: Calendar { ..calendar, wrong_step: none }, policy, cutoff })
      calls.push(Call { rows: stray_rows, calendar, policy, cutoff })
    }

    stray = Cutoff { ..now, elapsed: calendar.draw_stray_time(edit rng, now.period) }
    calls.push(Call { rows: stray_rows, calendar, policy, cutoff: stray })
  }

  calls
}

fn expect_agreement(call: Call) {
  Call { rows, calendar, policy, cutoff } = call
  pairs = model(rows, calendar, policy, cutoff) catch due {
    expect actual(rows, calendar, policy, cutoff) fails refusal and refusal == due
    return
  }

  expect actual(rows, calendar, policy, cutoff) == pairs
}

test "it agrees with the model" (calendar: Calendar, drawn: Policy, portion: Portion, seed: u64) {
  var rng = random.new(seed)
  for call in draw_calls(calendar, drawn, portion, edit rng) { expect_agreement(call) }
}

fn kinds_of_answer(call: Call) -> List<Text> {
  pairs = actual(call.rows, call.calendar, call.policy, call.cutoff) catch refusal {
    return [
      match refusal {
        :no_period(_) => "refused: no period"
        :several_periods(_) => "refused: several periods"
        :several_items(_, _) => "refused: several items"
        :not_earlier(_) => "refused: not earlier"
        :cutoff_outside(_) => "refused: cutoff outside"
        :item_outside(_, _) => "refused: item outside"
        :chosen_twice(_) | :sum_too_large => panic("only a span is refused for that")
      },
    ]
  }

  pairs.map(pair => match pair.counterpart {
    :found(parts) => if parts[0].cutoff is none { "whole" } else { "cut" }
    :missing(:no_period) => "no period"
    :missing(:no_items(_)) => "no items"
    :missing(:nothing_by_cutoff(_)) => "nothing by cutoff"
    :ambiguous(_) => "ambiguous"
  })
}

// A change to the draws could leave the tests here passing, with a kind of answer never tried.
test "the draws reach all twelve kinds of answer, on a calendar with a period of length 0" {
  calendar = Calendar {
    steps: [:one(0), :nothing, :two(1, 0), :one(0), :three(0, 2, 0)],
    lengths: [9, 0, 7, 4, 5],
    wrong_step: WrongStep { period: 3, is_ahead: false, is_first: false },
  }

  var rng = random.new(1), seen = Set<Text>()
  for _ in 0..200 {
    policy = Policy {
      no_period: NoPeriod.all[rng.below(2)],
      several_periods: SeveralPeriods.all[rng.below(5)],
      several_items: SeveralItems.all[rng.below(2)],
    }

    for call in draw_calls(calendar, policy, Portion.all[rng.below(2)], edit rng) {
      expect_agreement(call)
      seen.extend(kinds_of_answer(call))
    }
  }

  expect seen.size == 12
}

// Items keep their input order within a period, so this puts them back in the order of their ids.
pub fn by_id(take pairs: Pairs) -> Pairs {
  var sorted = pairs
  for edit pair in sorted {
    pair.items.sort_by(row => row.id)
    if edit pair.counterpart is :found(parts) {
      for edit part in parts { part.items.sort_by(row => row.id) }
    }
  }

  sorted
}

test "shuffling changes no pairing and no refusal" (
  calendar: Calendar,
  drawn: Policy,
  portion: Portion,
  seed: u64,
) {
  var rng = random.new(seed)
  for call in draw_calls(calendar, drawn, portion, edit rng) {
    var shuffled = copy call.rows
    rng.shuffle(edit shuffled)
    pairs = actual(call.rows, call.calendar, call.policy, call.cutoff) catch refusal {
      expect actual(shuffled, call.calendar, call.policy, call.cutoff) fails again
        and again == refusal
      continue
    }

    expect by_id(actual(shuffled, call.calendar, call.policy, call.cutoff)) == pairs
  }
}
