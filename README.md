# lookback
This Stet package pairs each item with its counterpart from an earlier period. Looking twelve rows back gives last year's figure only if no month is missing. The package finds the counterpart by series and period instead, and says so when there's none. It can also compare a period that's only partly over, total a span such as a year to date, and use just the newest correction of each figure.

## A first comparison
Add the package with `stet add DIR reports/lookback`, where DIR is this folder. Put this program in src/main.stet, and `stet run` prints the lines below it.

```stet
import reports/lookback { Policy }
import reports/lookback/calendars
import time { YearMonth }

data Total { store: Text, month: YearMonth, amount: Int }

fn main() {
  totals = [
    Total { store: "Quay", month: YearMonth { year: 2026, month: 2 }, amount: 130 },
    Total { store: "Quay", month: YearMonth { year: 2025, month: 1 }, amount: 100 },
    Total { store: "Quay", month: YearMonth { year: 2026, month: 1 }, amount: 120 },
  ]

  pairs = lookback.compare(
    totals,
    total => (total.store, total.month),
    calendars.same_month_last_year,
    Policy { no_period: :report, several_periods: :report, several_items: :refuse },
  )

  for pair in pairs {
    match pair.counterpart.items() {
      some(earlier) => Console.print("{pair.period}: {pair.items[0].amount}, was {earlier[0].amount}")
      none => Console.print("{pair.period}: nothing to compare with")
    }
  }
}
```
```
2025-01: nothing to compare with
2026-01: 120, was 100
2026-02: nothing to compare with
```

`compare(items, key_of, step_back, policy)` returns a pair for each series and period that has items, sorted by series and then by period. A pair's `counterpart` is one of these:

| Counterpart | Meaning |
|-|-|
| `:found(parts)` | There's a part for each earlier period, with its items. |
| `:missing(:no_period)` | The calendar has no such period. |
| `:missing(:no_items(period))` | The series has nothing in that period. |
| `:missing(:nothing_by_cutoff(period))` | All that it has there lies beyond the matching cutoff. |
| `:ambiguous(periods)` | The calendar gave several, and the policy is to report that. |

Items can be of any type that can be copied. `key_of` gives an item's series and period, which can be whole numbers, Texts, dates, tuples or your own records. If you have only one series, use 0.

`step_back` lists the earlier periods that correspond to a period. Write your own for a fiscal calendar, or pass one from `calendars`:

| Period | Steps |
|-|-|
| `time.YearMonth` | `previous_month`, `same_month_last_year` |
| `time.Date` | `same_date_last_year` |
| `calendars.Week` (ISO 8601) | `same_week_last_year`, `same_week_with_extra`, `fifty_two_weeks_earlier` |

The policy has no defaults. With `:refuse`, the whole call fails with a `Refusal` that names the period.

| Field | When it applies | Choices |
|-|-|-|
| `no_period` | The step gives no period. | `:report`, `:refuse` |
| `several_periods` | The step gives several. | `:report`, `:refuse`, `:earliest`, `:latest`, `:together` |
| `several_items` | A series has several items in one period. | `:refuse` for totals, `:together` for single sales |

## An unfinished period
`compare_to_date` compares things as they stood at a cutoff, and items beyond it get no pair. [demo/main.stet](demo/main.stet) shows it. It takes three more arguments, which count time from a period's start in any whole unit:

- `Cutoff { period, elapsed, portion }` says how far the data goes. With `:same_time`, 14 days of February match 14 of January. With `:same_share`, they match half of January, rounded down to 15.
- `elapsed_at` gives how much of its period has passed when an item is complete, which is 10 for the sales of March 10, and 31 for March's total. An item that straddles a cutoff is left out.
- `length_of` gives a period's length, as `calendars.days_in_month` does.

A period that has all elapsed is compared with the whole of the earlier one, even a longer one.

## Totals for a span
`compare_span` and `compare_span_to_date` total several periods, as [demo/year_to_date.stet](demo/year_to_date.stet) shows. They take three more arguments than pairs do. `span` lists the periods to report, `amount_of` gives an item's amount, and `is_incomplete` gives your word on whether a series lacks some of its data for a period.

The report has a line for each period of the span and each series that has an item on either side. Each line has a kind:

| Kind | Meaning |
|-|-|
| `:like_for_like` | It has current items and a counterpart, and you call none of those periods incomplete. |
| `:current_only` | It has no earlier items. |
| `:earlier_only` | It has a counterpart, but no current items. |
| `:incomplete` | It's none of those. |

The report's `totals` has a `current` and an `earlier` sum for each kind, and for `all` together. `by_series` and `by_period` break those down. A total of no items is none, and never zero. A span is also refused if two of its periods choose the same earlier one, or if a reported sum wouldn't fit in an Int.

## Corrections
If your feed keeps a figure's old versions, make the same four calls from `newest` instead. Each takes two more functions. `reference_of` says which figure an item is, such as a day or a receipt's number, and `revision_of` gives its revision, which can be any Int. Only the highest revision is kept, and the answer is what it would be without the others. [demo/corrections.stet](demo/corrections.stet) shows that for pairs.

Versions of one figure have the same series, period and reference. With `references: :across_input`, they need only the same reference, so a correction can move a sale. Here receipt 7 moves from January to February:

```stet
import reports/lookback { Policy }
import reports/lookback/calendars
import reports/lookback/newest { References }
import time { YearMonth }

data Sale { receipt: Int, revision: Int, month: YearMonth, amount: Int }

fn main() {
  january = YearMonth { year: 2027, month: 1 }
  february = YearMonth { year: 2027, month: 2 }
  sales = [
    Sale { receipt: 7, revision: 1, month: january, amount: 110 },
    Sale { receipt: 7, revision: 2, month: february, amount: 110 },
  ]

  for references in References.all {
    report = newest.compare_span(
      sales,
      sale => (0, sale.month),
      calendars.same_month_last_year,
      Policy { no_period: :report, several_periods: :report, several_items: :together },
      [january, february],
      sale => sale.amount,
      (_, _) => false,
      sale => sale.receipt,
      sale => sale.revision,
      references,
    )

    if report.totals.all.current is some(sum) { Console.print("{references.name}: {sum}") }
  }
}
```
```
within_period: 220
across_input: 110
```

Versions that share the highest revision are a repeat, which counts once, if they agree in all that the comparison uses. That's their series and period, their elapsed time if there's a cutoff, and their amount in a span or `==` in pairs. Otherwise they're a tie, and the call fails with a `newest.Tie`, unless none of them is in a period that it checks.

## Warnings
### Your types and functions
- A period's `<` has to mean "earlier", or a cutoff leaves out the wrong items. So put the year first in a tuple or a record.
- Your own record has to be ordered and printable to be a series, a period or a reference. Declare it with `data`, and add a line such as `Quarter is Ordered`.
- A variant can't be a series, so use a copy of its name, as in `row => (copy row.store.name, row.month)`.
- Every function but the step has to be pure. If a row's key depends on the rows before it, store the key in the item first. The step may be slow or use a port, since a call asks it at most once about a period.

### Gaps and uneven calendars
- A period counts as present if it has any item. The package can't tell that a month lacks some of its days.
- If a period that the policy chose has no items, the counterpart is missing, even if another candidate has some.
- Several earlier periods are each cut by themselves. So with `:together`, three days of week 52 can be compared with three of week 52 and three of week 53.
- With years as periods, a year to date is a day out after a February 29, since `:same_time` counts units and not dates. To match by date, have the cutoff, `elapsed_at` and `length_of` all count every year as if it had that day.

### Totals
- Don't add up pairs to get a total, since a series with no current item gets no pair. Total a span instead.
- A period that's neither in the span nor chosen is in no total. If you compare 2025's dates with the same dates last year, even `all` leaves out February 29, 2024.
- Under `same_week_last_year`, even `all` leaves out last year's week 53. To count it with week 52, use `same_week_with_extra` and `:together`.

### Corrections
- Without `:across_input`, a sale that's moved to another period or series counts twice.
- With it, use a reference that no other sale has. If each store numbers its own receipts, two stores' sales would pass for one.
- If the newest version lies beyond the cutoff or outside the report, no older one stands in for it.
- Pairs take your equality at its word. A line number that differs, or a NaN, makes a tie there. If your rows are equal whenever their receipt numbers are, you get the first copy, even if another has a different amount.

[NOTES.md](NOTES.md) has the finer rules, such as which periods are checked and which refusal comes first.

## What's proved
These hold for pairs:

- Each item up to the cutoff is in exactly one pair, and no later item is in any.
- A counterpart has all of the same series' items in just the periods that the step and the policy name. For an unfinished period, it has all those up to the matching cutoff, and none beyond.
- A counterpart is missing exactly when the step gives no period, or a chosen one has no items to compare with. Its `items()` is then none, and never an empty list.
- A call is refused exactly when the policy says so, a step doesn't go back, or a time that's checked is outside its period. The reason that it gives is true.
- Shuffling the input changes no pairing, nor whether the call is refused.

These hold for spans:

- Each item in the span or in a chosen period counts exactly once on its side, unless it's beyond its cutoff. No other item counts.
- The lines and their kinds are as described above. Each sum is exact, the four kinds add up to `all`, and no like-for-like total has just one side.
- A call is refused exactly for the same reasons as pairs, a period chosen twice or a sum that's too large.
- Shuffling the items or the span changes nothing in the report, nor whether the call is refused.

These hold for `newest`, with either kind of reference:

- Each figure is kept just once, in a version with its highest revision, and an answer is the plain comparison's for what's kept.
- A call is refused exactly when there's a tie in a period that's checked, or the plain comparison would refuse what's kept.

In `calendars`, each step gives just the month, date or weeks that its name says, for the years 0 to 9999. Weeks follow ISO 8601, and no step makes one week the counterpart of two.

Nothing in the package panics, so a program that says `must not panic` can use it. Your own functions still can, and a call can run out of memory.

The comparisons' answers are proved for items, series, periods and references made of Ints, on any calendar. Other types run the same code. The proofs take a step to depend on its period alone, and nothing can tell that it names the wrong earlier period.

## What's only tested
The tests compare every answer and refusal with a slow model, on made-up calendars. These things are tested, but not proved:

- An item goes into the total for its own line's kind.
- The right refusal is given when several are due, however the input is ordered.
- A refused span or a refused call of `newest` gives the right reason, and names the right series and period.
- In `newest`, kept items stay in their input order, and shuffling the versions changes no pairing or report.
- Items may have an equality of their own, or hold a NaN.
- A call asks the step at most once about a period, and only if it needs to. So a step that keeps a count or uses a port works.
- Refusals, ties and weeks print as they should.

## Time and memory
A call with a million items takes up to about 5 seconds and 1 GB, since its result holds copies of them. Each pair has its own copy of its counterpart, so comparing 20,000 periods with one base period of 20,000 Ints takes 3 GB. Each ambiguous line has its own copy of the list of periods too.

## Working on the package
Pairs are in lookback.stet and to_date.stet, spans in span.stet and span/, and what they share in common/. Corrections are in newest.stet and newest/. The files named rules.stet define the claims' terms, those named proved.stet state the laws, and proofs/ has the lemmas. The slow models are in tests/drawn/.

Run `stet prove --thorough` and `stet test --thorough --scripts` after a change. Run slow/importer.sh by hand, to try the package from a project that says `must not panic`.
