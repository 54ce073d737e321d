# Notes

## Open questions about the spec
- **Is "the same elapsed portion" the same time or the same share?** Ten days of a 30-day month could
  match ten days of a 31-day one, or a third of it. The caller has to choose, and there's no default.
- **What may a policy do where there's no counterpart?** The spec forbids a stand-in, so it can only
  report that or refuse the whole comparison. A gap in the data is always reported and never refused,
  since the oldest items of any history have nothing before them.
- **Where is the cutoff when one unfinished period is paired with several?** Each is cut by itself, so
  three days of week 52 are compared with three days of week 52 and three of week 53. That keeps the
  proportion that the finished weeks will have. The alternative is to run them end to end, so that
  with `:same_time` only the first three days of week 52 would count.
- **Should a series that has nothing in the current period be reported?** It gets no pair, since the
  spec pairs items. So a total of the counterparts leaves out a store that has closed, or has sold
  nothing yet this month. The alternative is a pair that says that the current side is missing.
- **Should `:refuse` apply to items that are only there as history?** It does, since they get pairs
  too. So `no_period: :refuse` refuses 2025's days against 2024's, because February 29, 2024 has no
  counterpart. The alternative is for the caller to say which periods it wants pairs for.
- **Is an earlier period with only some of its data missing?** One item makes it present, so a store
  that opened on March 30 has a March to compare with. The alternative is for the caller to say which
  periods are complete.

## Rules that must always hold
1. My figure is only ever compared with the same series, in the period that my calendar and my policy
   name, and with all that the series has there.
2. A missing counterpart is reported as missing. It's never replaced by a neighboring row, by zero or
   by a part of itself.
3. Shuffling my input changes no pairing.
4. An unfinished period is never compared with anything beyond the matching cutoff, and nothing within
   that cutoff is left out.
5. Each of my items up to the cutoff gets exactly one answer.
6. Where there's no counterpart or several, the policy that I stated decides, and nothing is guessed.

## Other rules
- A period that a step names twice counts once.
- An item at exactly the cutoff is within it.
- With `:same_time`, the matching cutoff stops at the end of a shorter period, so 30 days of March are
  compared with all of February.
- `:same_time` counts units and not dates, so a year to date is a day out after a February 29. To match
  by date, have the cutoff, `elapsed_at` and `length_of` all count every year as if it had that day.
- Of several absent periods, the oldest is named, and one with no items at all comes before one with
  none by the cutoff.
- Items in periods after the cutoff's are ignored, and aren't checked.
- A refusal is the same however the input is ordered. If several are due, a cutoff outside its period
  comes first, and then an item outside its period. Otherwise the first series and period at fault is
  named, for several items, a step that doesn't go back, or no period or several, in that order.
