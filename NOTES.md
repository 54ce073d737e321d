# Notes

## Open questions about the spec
None.

## Rules that must always hold
1. My figure is only ever compared with the same series, in the period that my calendar and my policy
   name, and with all that the series has there.
2. A missing counterpart is reported as missing. It's never replaced by a neighboring row, by zero or
   by a part of itself.
3. Shuffling my input changes no pairing.
4. An unfinished period is never compared with anything beyond the matching cutoff, and nothing within
   that cutoff is left out.
5. When I ask for pairs, each of my items up to the cutoff gets exactly one answer.
6. Where there's no counterpart or several, the policy that I stated decides, and nothing is guessed.
7. When I total a span, each item in it, and each in a chosen earlier period, counts exactly once on
   its side, under one kind. If it's beyond its cutoff, it counts nowhere.
8. Like-for-like totals cover the same series and corresponding periods on both sides, and nothing
   missing ever passes for zero.
9. Shuffling my items or my span changes no line, total or refusal, whatever equality my items have.
10. When I ask for the newest, a figure that was corrected counts once, in its newest version. If my
    references hold across the input, it counts at most once on a side, and only where that version lies.
11. A dropped version is in no pair, line or total. It isn't checked, and "my items" in the rules above
    are those that are kept.
12. One call never asks my step twice about a period, so its first answer holds for the whole call.

## Other rules
### In every comparison
- The step is asked only about periods that get a pair or are in the span, up to the cutoff's, and not
  once the call is refused.
- The caller chooses the same time or the same share, and there's no default.
- Where the step gives no period, a policy only reports or refuses. A gap in the data is always
  reported, and never refused.
- Several earlier periods are each cut by themselves.
- One item makes a period present.
- A finished period meets all of a longer one.
- A period that a step names twice counts once.
- An item at exactly the cutoff is within it.
- With `:same_time`, the matching cutoff stops at the end of a shorter period, so 30 days of March are
  compared with all of February.
- `:same_time` counts units and not dates, so a year to date is a day out after a February 29. To match
  by date, have the cutoff, `elapsed_at` and `length_of` all count every year as if it had that day.
- Of several absent periods, the oldest is named, and one with no items at all comes before one with
  none by the cutoff.
- Items in periods after the cutoff's are ignored, and aren't checked.
- `several_items: :refuse` overlooks an item beyond the cutoff in the cutoff's own period, but not one
  beyond the matching cutoff in an earlier period.

### In pairs
- A series with no current item gets no pair.
- The policy applies to history too, so `no_period: :refuse` refuses any input with a February 29 in it
  when the step is the same date last year.
- A refusal is the same however the input is ordered. If several are due, a cutoff outside its period
  comes first, and then an item outside its period. Otherwise the first series and period at fault is
  named, for several items, a step that doesn't go back, or no period or several, in that order.

### In a span
- Calling a period incomplete only moves a line out of like for like. A current-only or earlier-only
  line keeps its kind.
- Periods that the policy reports as ambiguous, or passes over, aren't chosen. So their items aren't
  checked, and two periods of the span may share them.
- The cutoff is checked even if its period isn't in the span.
- A sum that isn't reported may be of any size, such as that of one of several periods taken together.
- If several refusals are due, they come in this order: a cutoff outside its period, the oldest period
  whose step is refused, a period chosen twice, an item outside its period, several items, and a sum
  that's too large. The steps come before the items because they decide which items are checked. Of
  several items at fault, the first series and period is named.

### With the newest alone
- A tie comes just before an item outside its period in the order of refusals, because it decides which
  items are checked.
- A repeat keeps the place of its first copy among a period's items.
