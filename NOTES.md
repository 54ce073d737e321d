# Notes

## Open questions about the spec
- **Is "the same elapsed portion" the same time or the same share?** Ten days of a 30-day month could
  match ten days of a 31-day one, or a third of it. The caller has to choose, and there's no default.
- **What may a policy do where there's no counterpart?** The spec forbids a stand-in, so it can only
  report that or refuse the whole comparison. A gap in the data is always reported and never refused,
  since the oldest items of any history have nothing before them.
- **Where is the cutoff when one unfinished period is paired with several?** Each is cut by itself, so
  three days of week 52 are compared with three days of week 52 and three of week 53. That keeps the
  proportion that the finished weeks will have.

## Rules that must always hold
1. My figure is only ever compared with the same series, in the period that my calendar and my policy
   name, and with all that the series has there.
2. A missing counterpart is reported as missing. It's never replaced by a neighboring row, by zero or
   by a part of itself.
3. Shuffling my input changes no pairing.
4. An unfinished period is never compared with anything beyond the matching cutoff, and nothing within
   that cutoff is left out.
5. Each of my items up to the cutoff gets exactly one answer.
6. Where there's no counterpart or several, the policy that I stated decides, and nothing is guessed.

## Other rules
- A period that a step names twice counts once.
- An item at exactly the cutoff is within it.
- With `:same_time`, the matching cutoff stops at the end of a shorter period, so 30 days of March are
  compared with all of February.
- `:same_time` counts units and not dates, so a year to date is a day out after a February 29. To match
  by date, have `elapsed_at` and `length_of` count every year as if it had that day.
- Of several absent periods, the oldest is named, and one with no items at all comes before one with
  none by the cutoff.
- Items in periods after the cutoff's are ignored, and aren't checked.
- A series that had items in the earlier period and has none now gets no pair.
- A refusal is the same however the input is ordered. If several are due, a cutoff outside its period
  comes first, and then an item outside its period. Otherwise the first series and period at fault is
  named, for several items, a step that doesn't go back, or no period or several, in that order.
