// Compares the package with a slow model that was written from the spec, on made-up calendars. The
// ranges are small so that items often share a series or a period.

import lookback { Counterpart, Cutoff, Pair, Part, Policy, Portion }
import random

type Period = Int where 0 <= it <= 4
type Length = Int where 1 <= it <= 9

// How far back each earlier period is. They may repeat, or be out of order.
type Step = one(Period) | two(Period, Period) | three(Period, Period, Period) | nothing

data Calendar { steps: [Step; 5], lengths: [Length; 5] }
data Row { series: Int, period: Int, elapsed: Int, id: Int }

type Pairs = List<Pair<Row, Int, Int>>

fn Calendar.step_back(self, period: Int) -> List<Int> {
  distances: List<Int> = match @steps[period] {
    :one(a) => [a]
    :two(a, b) => [a, b]
    :three(a, b, c) => [a, b, c]
    :nothing => []
  }

  distances.map(distance => period - 1 - distance % max(period, 1))
}

// Draws up to 40 rows, so that some inputs are full of gaps and others have none.
fn Calendar.draw_rows(self, edit rng: random.Rng) -> List<Row> {
  List.filled_by(rng.below(41), id => {
    period = rng.below(5)
    Row { series: rng.below(2), period, elapsed: rng.below(@lengths[period] + 1), id }
  })
}

fn Calendar.draw_cutoff(self, edit rng: random.Rng, portion: Portion) -> Cutoff<Int> {
  period = rng.below(5)
  Cutoff { period, elapsed: rng.below(@lengths[period] + 1), portion }
}

fn actual(rows: [Row], calendar: Calendar, policy: Policy, cutoff: Cutoff<Int>?) -> Pairs {
  limit =
    cutoff else return lookback.compare(rows, key_of, period => calendar.step_back(period), policy)

  lookback.compare_to_date(
    rows,
    key_of,
    period => calendar.step_back(period),
    policy,
    limit,
    row => row.elapsed,
    period => calendar.lengths[period],
  )
}

fn key_of(row: Row) -> (Int, Int) { (row.series, row.period) }

// Returns none where the policy calls for a refusal.
fn model(rows: [Row], calendar: Calendar, policy: Policy, cutoff: Cutoff<Int>?) -> Pairs? {
  var pairs: Pairs = []
  for series in 0..2 {
    for period in 0..5 {
      var items = rows.filter(row => row.series == series and row.period == period)
      var unfinished: Cutoff<Int>? = none
      if cutoff is some(now) and period >= now.period {
        items.retain(row => period == now.period and row.elapsed <= now.elapsed)
        if now.elapsed < calendar.lengths[period] { unfinished = now }
      }

      if items.is_empty() { continue }
      if items.size > 1 and policy.several_items == :refuse { return none }
      in_series = rows.filter(row => row.series == series)
      counterpart = try model_counterpart(in_series, period, calendar, policy, unfinished)
      pairs.push(Pair { series, period, items, counterpart, cutoff: unfinished?.elapsed })
    }
  }

  pairs
}

fn model_counterpart(
  rows: [Row],
  period: Int,
  calendar: Calendar,
  policy: Policy,
  unfinished: Cutoff<Int>?,
) -> Counterpart<Row, Int>? {
  var chosen = List.filled_by(6, i => i - 1).filter(p => calendar.step_back(period).has(p))
  if chosen.is_empty() {
    return if policy.no_period == :report { :missing(:no_period) } else { none }
  }

  while chosen.size > 1 {
    match policy.several_periods {
      :report => return :ambiguous(chosen)
      :refuse => return none
      :earliest => _ = chosen.pop()
      :latest => _ = chosen.remove(0)
      :together => break
    }
  }

  for earlier in chosen {
    if not rows.any(row => row.period == earlier) { return :missing(:no_items(earlier)) }
  }

  var parts = List<Part<Row, Int>>()
  for earlier in chosen {
    cutoff = unfinished.map(now => model_cutoff(calendar, now, earlier))
    items = rows.filter(
      row => row.period == earlier and (cutoff is none or row.elapsed <= (cutoff else 0))
    )
    if items.is_empty() { return :missing(:nothing_by_cutoff(earlier)) }
    parts.push(Part { period: earlier, items, cutoff })
  }

  :found(parts)
}

// Walks through the earlier period for as long as it isn't ahead of the unfinished one.
fn model_cutoff(calendar: Calendar, now: Cutoff<Int>, earlier: Int) -> Int {
  var reached = 0
  for next in 1..=calendar.lengths[earlier] {
    is_ahead = match now.portion {
      :same_time => next > now.elapsed
      :same_share => next * calendar.lengths[now.period] > now.elapsed * calendar.lengths[earlier]
    }

    if not is_ahead { reached = next }
  }

  reached
}

// Most generated policies end in a refusal, so each input is also tried with one that never does.
fn lenient(policy: Policy) -> Policy {
  several_periods = if policy.several_periods == :refuse {
    :together
  } else {
    policy.several_periods
  }

  Policy { no_period: :report, several_periods, several_items: :together }
}

test "it agrees with the model" (calendar: Calendar, drawn: Policy, portion: Portion, seed: u64) {
  var rng = random.new(seed)
  rows = calendar.draw_rows(edit rng)
  for policy in [drawn, lenient(drawn)] {
    for cutoff in [none, some(calendar.draw_cutoff(edit rng, portion))] {
      match model(rows, calendar, policy, cutoff) {
        some(pairs) => expect actual(rows, calendar, policy, cutoff) == pairs
        none => expect actual(rows, calendar, policy, cutoff) fails _
      }
    }
  }
}

// Items keep their input order within a period, so this puts them back in the order of their ids.
fn by_id(take pairs: Pairs) -> Pairs {
  var sorted = pairs
  for edit pair in sorted {
    pair.items.sort_by(row => row.id)
    if edit pair.counterpart is :found(parts) {
      for edit part in parts { part.items.sort_by(row => row.id) }
    }
  }

  sorted
}

test "shuffling changes no pairing and no refusal" (
  calendar: Calendar,
  drawn: Policy,
  portion: Portion,
  seed: u64,
) {
  var rng = random.new(seed)
  rows = calendar.draw_rows(edit rng)
  var shuffled = copy rows
  rng.shuffle(edit shuffled)
  for policy in [drawn, lenient(drawn)] {
    for cutoff in [none, some(calendar.draw_cutoff(edit rng, portion))] {
      pairs = actual(rows, calendar, policy, cutoff) catch refusal {
        expect actual(shuffled, calendar, policy, cutoff) fails again and again == refusal
        continue
      }

      expect by_id(actual(shuffled, calendar, policy, cutoff)) == pairs
    }
  }
}
