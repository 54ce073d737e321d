# lookback
A Stet package that pairs each item with its counterpart from an earlier period. Looking twelve rows back gives last year's figure only if no month is missing. This finds the counterpart by series and period instead, says so when there's none, and compares a period that's only partly over with the same portion of the earlier one.

Add it with `stet add DIR reports/lookback`, where DIR is this folder. Then this is a whole program:

```stet
import reports/lookback { Policy }
import reports/lookback/calendars
import time { YearMonth }

data Total { store: Text, month: YearMonth, amount: Int }

fn main() {
  totals = [
    Total { store: "Quay", month: YearMonth { year: 2026, month: 2 }, amount: 130 },
    Total { store: "Quay", month: YearMonth { year: 2025, month: 1 }, amount: 100 },
    Total { store: "Quay", month: YearMonth { year: 2026, month: 1 }, amount: 120 },
  ]

  pairs = lookback.compare(
    totals,
    total => (total.store, total.month),
    calendars.same_month_last_year,
    Policy { no_period: :report, several_periods: :report, several_items: :refuse },
  )

  for pair in pairs {
    match pair.counterpart.items() {
      some(earlier) => Console.print("{pair.period}: {pair.items[0].amount}, was {earlier[0].amount}")
      none => Console.print("{pair.period}: nothing to compare with")
    }
  }
}
```
```
2025-01: nothing to compare with
2026-01: 120, was 100
2026-02: nothing to compare with
```

[demo/main.stet](demo/main.stet) goes on to daily sales, a month so far and a 53rd week.

## Pairs
`compare(items, key_of, step_back, policy)` returns a pair for each series and period that has items, sorted by series and then by period. Items can be of any type that can be copied. Series and periods can be whole numbers, Texts, dates, tuples or your own ordered records. If a series is a variant, use its `name`, and if you have only one, use 0.

A period's `<` has to mean "earlier", or `compare_to_date` leaves out the wrong items. So in a tuple or a record, put the year first.

`key_of` has to be pure, and so do `elapsed_at` and `length_of` below: the compiler refuses one that changes a variable or reads the clock. If a row's key depends on the rows before it, store it in the item first.

| A pair's `counterpart` | Means |
|-|-|
| `:found(parts)` | One part for each earlier period, with its `period` and its `items` |
| `:missing(:no_period)` | The calendar has no such period |
| `:missing(:no_items(period))` | The series has nothing in that period |
| `:missing(:nothing_by_cutoff(period))` | All that it has there lies beyond the matching cutoff |
| `:ambiguous(periods)` | The calendar gave several, and the policy is to report that |

A period counts as present if it has any item. The package can't tell that a month of daily sales lacks some of its days.

## Calendars and policies
`step_back` takes a period and returns a list of the earlier ones that correspond to it: usually one, but maybe none or several. Write your own for a fiscal calendar, or pass one from `calendars`:

| Period | Steps |
|-|-|
| `time.YearMonth` | `previous_month`, `same_month_last_year` |
| `time.Date` | `same_date_last_year`, in which February 29 has no counterpart |
| `calendars.Week` (ISO 8601) | `same_week_last_year`, `same_week_with_extra` (week 52 gets last year's 52 and 53), `fifty_two_weeks_earlier` |

The policy has no defaults. With `:refuse`, the whole call fails with a `Refusal` that names the period.

| Field | Applies when | Choices |
|-|-|-|
| `no_period` | The step gives no period | `:report`, `:refuse` |
| `several_periods` | It gives several | `:report`, `:refuse`, `:earliest`, `:latest`, `:together` |
| `several_items` | A series has several items in one period | `:refuse` for totals, `:together` for single sales |

If a period that the policy chose has no items, the counterpart is missing, even if another candidate has some.

## An unfinished period
`compare_to_date` compares things as they stood at a cutoff. It takes three more arguments, which count time from a period's start in any whole unit:

- `Cutoff { period, elapsed, portion }` says how far the data goes. With `:same_time`, 14 days of February match 14 of January. With `:same_share`, they match half of January, rounded down to 15.
- `elapsed_at` gives how much of its period has passed when an item is complete: 10 for the sales of March 10, and 31 for March's total. An item that straddles a cutoff is left out, and never split.
- `length_of` gives a period's length, as `calendars.days_in_month` does.

Items beyond the cutoff get no pair. If the whole period has elapsed, it's compared with the whole of the earlier one, even a longer one. A pair or a part that was cut says where in its `cutoff` field. Several earlier periods are each cut by themselves, so with `:together`, three days of week 52 can be compared with three of week 52 and three of week 53.

## What's proved
In both `compare` and `compare_to_date`:

- Each item up to the cutoff is in exactly one pair, and no later item is in any.
- A counterpart that's found is from the same series, and from just the earlier periods that the step and the policy name. For a finished period, it has all of their items.
- A counterpart is missing exactly when the step gives no period, or a chosen one has no items to compare with. Nothing stands in for it. The period that's named is the oldest with no items, or else the oldest with none by the cutoff.
- For an unfinished period, it has all of the earlier items up to the matching cutoff, and none beyond.
- `Counterpart.items` gives none for a counterpart that's missing or ambiguous, and otherwise all of its items.
- A call is refused only for what the policy refuses, a step that doesn't go back, or an elapsed time outside its period, and always for those. The reason that it gives is true of the series and the period that it names.
- Shuffling the input doesn't change whether the call is refused. Nor does it change a pairing, a cutoff, the reason for a gap or a list of ambiguous periods. Within a period, items keep their input order.

In `calendars`, for the years 0 to 9999:

- Each step gives just the month, date or weeks that its name says. It gives none only where the calendar has run out, for February 29 in `same_date_last_year`, and for week 53 in the two `same_week` steps.
- `days_in_month` is the number of dates in the month.
- Every `Week` is one that ISO 8601 has, and weeks sort by time. A date is within the week that `Week.containing` gives, and `fifty_two_weeks_earlier` goes back exactly 364 days.
- No step makes one week the counterpart of two.

Nothing in the package panics, so a program that says `must not panic` can use it.

### Where the proofs stop
The comparisons are generic, but their answers are proved for one case: Int series and periods, with any table of steps and lengths (proved.stet). Apart from shuffling and `Counterpart.items`, they're also proved for the demo's two calls.

Your own functions are taken at their word. Every call checks that a step goes back and that a time is within its period, but nothing can tell that a step names the wrong earlier period. One of your functions can still panic, and a call can run out of memory.

### What's only tested
- Which refusal is given when several are due, and that shuffling doesn't change it.
- The wording of the six refusals, and how a week prints.

The tests also compare every answer and refusal with a slow model, on made-up calendars that have wrong steps, stray times and periods of length 0. And they run 1.4 million items through the package. That takes about 5 seconds and 1 GB, since a result holds copies of its items. Each pair has its own copy of its counterpart, so comparing 20,000 periods with one base period of 20,000 Ints takes 3 GB.
