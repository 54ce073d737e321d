# Notes

## Rules that must always hold
1. My figure is only ever compared with the same series, in the period that my calendar and my policy
   name, and with all that the series has there. Where there's no such period or several, the policy
   that I stated decides, and nothing is guessed.
2. What's missing is reported as missing. A counterpart is never replaced by a neighboring row or by a
   part of itself, and no missing counterpart or total passes for zero.
3. Shuffling my items or my span changes no pairing, line, total or refusal. In a span, that holds
   whatever equality my items have.
4. An unfinished period is never compared with anything beyond the matching cutoff, and nothing within
   that cutoff is left out.
5. Each of my items counts exactly once, unless it's beyond its cutoff, when it counts nowhere. In
   pairs, it gets one answer. In a span, each item in the span or in a chosen earlier period counts once
   on its side, under one kind.
6. Like-for-like totals cover the same series and corresponding periods on both sides.
7. When I ask for the newest, a corrected figure counts once, in its newest version. If my references
   hold across the input, it counts at most once on a side, and only where that version lies. A dropped
   version is in no pair, line or total and isn't checked, so the rules above are about what's kept.
8. One call never asks my step twice about a period, so its first answer holds for the whole call.

## Other rules
### In every comparison
- The step is asked only about periods that get a pair or are in the span, up to the cutoff's, and not
  once the call is refused.
- A period that a step names twice counts once.
- The steps in `calendars` give no period only where the calendar has run out, for February 29 in
  `same_date_last_year`, and for week 53 in the two `same_week` steps.
- A gap in the data is always reported, and never refused.
- A gap names the oldest chosen period with no items at all, or else the oldest with none by the
  cutoff.
- A cutoff has no default portion, and an item at exactly the cutoff is within it.
- Items in periods after the cutoff's aren't checked. One that's beyond the cutoff in its own period has
  only its time checked.
- With `:same_time`, the matching cutoff stops at the end of a shorter period, so 30 days of March are
  compared with all of February.
- `several_items: :refuse` overlooks an item beyond the cutoff in the cutoff's own period, but not one
  beyond the matching cutoff in an earlier period.

### In pairs
- Within a period, items keep their input order.
- A pair or a part that was cut says where in its `cutoff` field.
- The policy applies to history too, so `no_period: :refuse` refuses any input with a February 29 in it
  when the step is the same date last year.
- If several refusals are due, a cutoff outside its period comes first, and then an item outside its
  period. Otherwise the first series and period at fault is named, for several items, a step that
  doesn't go back, or no period or several, in that order.

### In a span
- The span may be in any order. A period that it names twice counts once, and those after the cutoff's
  are ignored.
- The step is checked, and the policy applied, for each period of the span, with items or without, and
  for no other. Only the items in those periods and their chosen ones are checked.
- A period that's both in the span and chosen counts once on each side.
- Lines are sorted by series and then by period. `by_series` and `by_period` are in order too, and list
  only those that have a line.
- If only some of several periods taken together have items, the counterpart is missing and the line is
  incomplete, but those items count in that kind's earlier total.
- Periods that the policy reports as ambiguous, or passes over, aren't chosen. So their items aren't
  checked, and two periods of the span may share them.
- The cutoff is checked even if its period isn't in the span.
- A sum that isn't reported may be of any size, such as one along the way, or that of one of several
  periods taken together.
- If several refusals are due, they come in this order: a cutoff outside its period, the oldest period
  whose step is refused, the oldest period chosen twice, an item outside its period, several items, and
  a sum that's too large. The steps come before the items because they decide which items are checked.
  Of several items at fault, the first series and period is named.

### With the newest alone
- A tie in a period that's checked is refused even beyond a cutoff, and whatever the policy. It names
  the first series, period and reference among the tied versions in such periods.
- A tie comes just before an item outside its period in the order of refusals, because it decides which
  items are checked.
- A repeat keeps the place of its first copy among a period's items.
