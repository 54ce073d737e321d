# lookback
A Stet package that pairs each item with its counterpart from an earlier period. Looking twelve rows back gives last year's figure only if no month is missing. This finds the counterpart by series and period instead, says so when there's none, and compares a period that's only partly over with the same portion of the earlier one. It also [totals a span of periods](#totals-for-a-span), such as a year to date, overall and like for like, and can [use just the newest correction](#corrections) of each figure.

Add it with `stet add DIR reports/lookback`, where DIR is this folder. Then this is a whole program:

```stet
import reports/lookback { Policy }
import reports/lookback/calendars
import time { YearMonth }

data Total { store: Text, month: YearMonth, amount: Int }

fn main() {
  totals = [
    Total { store: "Quay", month: YearMonth { year: 2026, month: 2 }, amount: 130 },
    Total { store: "Quay", month: YearMonth { year: 2025, month: 1 }, amount: 100 },
    Total { store: "Quay", month: YearMonth { year: 2026, month: 1 }, amount: 120 },
  ]

  pairs = lookback.compare(
    totals,
    total => (total.store, total.month),
    calendars.same_month_last_year,
    Policy { no_period: :report, several_periods: :report, several_items: :refuse },
  )

  for pair in pairs {
    match pair.counterpart.items() {
      some(earlier) => Console.print("{pair.period}: {pair.items[0].amount}, was {earlier[0].amount}")
      none => Console.print("{pair.period}: nothing to compare with")
    }
  }
}
```
```
2025-01: nothing to compare with
2026-01: 120, was 100
2026-02: nothing to compare with
```

[demo/main.stet](demo/main.stet) goes on to daily sales, a month so far and a 53rd week.

## Pairs
`compare(items, key_of, step_back, policy)` returns a pair for each series and period that has items, sorted by series and then by period. Items can be of any type that can be copied. Series and periods can be whole numbers, Texts, dates, tuples or your own ordered records. If a series is a variant, use its `name`, and if you have only one, use 0.

A period's `<` has to mean "earlier", or `compare_to_date` leaves out the wrong items. So in a tuple or a record, put the year first.

`key_of` has to be pure, and so do `elapsed_at` and `length_of` below: the compiler refuses one that changes a variable or reads the clock. If a row's key depends on the rows before it, store it in the item first.

| A pair's `counterpart` | Means |
|-|-|
| `:found(parts)` | One part for each earlier period, with its `period` and its `items` |
| `:missing(:no_period)` | The calendar has no such period |
| `:missing(:no_items(period))` | The series has nothing in that period |
| `:missing(:nothing_by_cutoff(period))` | All that it has there lies beyond the matching cutoff |
| `:ambiguous(periods)` | The calendar gave several, and the policy is to report that |

A period counts as present if it has any item. The package can't tell that a month of daily sales lacks some of its days.

Don't add up pairs to get a total, since a series with no current item gets no pair. Total a span instead.

## Calendars and policies
`step_back` takes a period and returns a list of the earlier ones that correspond to it: usually one, but maybe none or several. Write your own for a fiscal calendar, or pass one from `calendars`:

| Period | Steps |
|-|-|
| `time.YearMonth` | `previous_month`, `same_month_last_year` |
| `time.Date` | `same_date_last_year`, in which February 29 has no counterpart |
| `calendars.Week` (ISO 8601) | `same_week_last_year`, `same_week_with_extra` (week 52 gets last year's 52 and 53), `fifty_two_weeks_earlier` |

A call asks the step at most once about a period, and its answer holds for the whole call. So a step may be slow, or use a port.

The policy has no defaults. With `:refuse`, the whole call fails with a `Refusal` that names the period.

| Field | Applies when | Choices |
|-|-|-|
| `no_period` | The step gives no period | `:report`, `:refuse` |
| `several_periods` | It gives several | `:report`, `:refuse`, `:earliest`, `:latest`, `:together` |
| `several_items` | A series has several items in one period | `:refuse` for totals, `:together` for single sales |

If a period that the policy chose has no items, the counterpart is missing, even if another candidate has some.

## An unfinished period
`compare_to_date` compares things as they stood at a cutoff. It takes three more arguments, which count time from a period's start in any whole unit:

- `Cutoff { period, elapsed, portion }` says how far the data goes. The portion has no default. With `:same_time`, 14 days of February match 14 of January. With `:same_share`, they match half of January, rounded down to 15.
- `elapsed_at` gives how much of its period has passed when an item is complete: 10 for the sales of March 10, and 31 for March's total. An item that straddles a cutoff is left out, and never split.
- `length_of` gives a period's length, as `calendars.days_in_month` does.

Items beyond the cutoff get no pair. If the whole period has elapsed, it's compared with the whole of the earlier one, even a longer one. A pair or a part that was cut says where in its `cutoff` field. Several earlier periods are each cut by themselves, so with `:together`, three days of week 52 can be compared with three of week 52 and three of week 53.

**With years as periods, a year to date is a day out after a February 29,** since `:same_time` counts units and not dates. To match by date, have the cutoff, `elapsed_at` and `length_of` all count every year as if it had that day.

## Totals for a span
`compare_span` takes what `compare` does, and `compare_span_to_date` takes what `compare_to_date` does. Each then takes three more arguments, of which the two functions have to be pure:

- `span` is the periods to report, in any order. One named twice counts once, and those after the cutoff's period are ignored.
- `amount_of` gives an item's amount, which can be any Int.
- `is_incomplete` takes a series and a period, and gives your word on whether some of that data is lacking.

Here is a year to date, in which Mill closed last June, and Dock opened last March 8:

```stet
import reports/lookback { Cutoff, Policy, Sums }
import time { Date, YearMonth }
import reports/lookback/calendars

data Sale { store: Text, day: Date, amount: Int }

// A store takes 100 a day in 2026, and 110 in 2027.
fn daily(store: Str, first: Date, last: Date) -> List<Sale> {
  first.through(last)
    .map(day => Sale { store, day, amount: if day.year == 2026 { 100 } else { 110 } })
}

fn figure(sum: Int?) -> Text { sum.map(n => n.with_commas()) else "missing" }

fn show(title: Str, sums: Sums) {
  Console.print("{title}: {figure(sums.current)} against {figure(sums.earlier)}")
}

fn main() {
  start = Date { year: 2026, month: 1, day: 1 }
  dock_opened = Date { year: 2026, month: 3, day: 8 }
  today = Date { year: 2027, month: 3, day: 10 }
  sales = daily("Quay", start, today)
    + daily("Mill", start, Date { year: 2026, month: 6, day: 30 })
    + daily("Dock", dock_opened, today)

  report = lookback.compare_span_to_date(
    sales,
    sale => (sale.store, sale.day.year_month()),
    calendars.same_month_last_year,
    Policy { no_period: :report, several_periods: :report, several_items: :together },
    Cutoff { period: today.year_month(), elapsed: today.day, portion: :same_time },
    sale => sale.day.day,
    calendars.days_in_month,
    List.filled_by(12, i => YearMonth { year: today.year, month: i + 1 }),
    sale => sale.amount,
    (store, month) => store == "Dock" and month == dock_opened.year_month(),
  )

  show("Like for like", report.totals.like_for_like)
  show("This year only", report.totals.current_only)
  show("Last year only", report.totals.earlier_only)
  show("Incomplete", report.totals.incomplete)
  show("Overall", report.totals.all)
}
```
```
Like for like: 7,590 against 6,900
This year only: 6,490 against missing
Last year only: missing against 6,900
Incomplete: 1,100 against 300
Overall: 15,180 against 14,100
```

The report's `lines` has one for each period of the span and each series that has an item on either side by the cutoff, sorted by series and then by period. A line has its `current` sum, which may be none, and its `counterpart`. That's `:found(periods, sum)`, or is `:missing` or `:ambiguous` as a pair's would be.

| A line's `kind` | Means |
|-|-|
| `:like_for_like` | It has current items, its counterpart is found, and you call none of those periods incomplete |
| `:current_only` | It has no earlier items, as also where the step gives no period or the policy reports several |
| `:earlier_only` | It has no current items, and its counterpart is found |
| `:incomplete` | Any other. If only some of several periods taken together have items, the counterpart is missing, but those items count in this kind's earlier total |

The report's `totals` has a `current` and an `earlier` sum for each kind, and for `all` together. `by_series` and `by_period` have the same for each series and each period that has a line, in order. A total of no items is none, and never zero.

**A period that's neither in the span nor chosen is in no total.** So if you compare 2025's dates with the same dates last year, even `all` leaves out February 29, 2024. A period that's both in the span and chosen counts once on each side.

The step is checked, and the policy applied, for each period of the span, with items or without, and for no other. Only the items in those periods and their chosen ones are checked. There are two more refusals:

- `:chosen_twice` names the oldest period that two periods of the span chose, since it would count twice.
- `:sum_too_large` means that a sum in the report wouldn't fit in an Int. Sums are exact, so one that's only too large along the way isn't refused.

## Corrections
If your feed keeps a figure's old versions, call `compare`, `compare_to_date`, `compare_span` or `compare_span_to_date` from `newest` instead. Each takes two more functions, which have to be pure:

- `reference_of` says which figure an item is, such as a day or a receipt's number. It can be of any type that a series can.
- `revision_of` gives its revision, which can be any Int.

Items with the same series, period and reference are versions of one figure, unless you say that [references hold across the input](#a-correction-that-moves-a-figure). Only the version with the highest revision is kept. The answer is just what it would be if the others had never been in the input. So they aren't checked, and the cutoff and `several_items` apply to what's kept.

```stet
import reports/lookback { Policy }
import time { YearMonth }
import reports/lookback/calendars
import reports/lookback/newest

data Total { store: Text, month: YearMonth, revision: Int, amount: Int }

fn january(year: Int, revision: Int, amount: Int) -> Total {
  Total { store: "Quay", month: YearMonth { year, month: 1 }, revision, amount }
}

fn main() {
  pairs = newest.compare(
    [january(2026, 1, 100), january(2026, 2, 105), january(2027, 2, 125), january(2027, 1, 120)],
    total => (total.store, total.month),
    calendars.same_month_last_year,
    Policy { no_period: :report, several_periods: :report, several_items: :refuse },
    _ => 0,  // A month has one total, so they all have the same reference.
    total => total.revision,
  )

  for pair in pairs {
    if pair.counterpart.items() is some(earlier) {
      Console.print("{pair.period}: {pair.items[0].amount}, was {earlier[0].amount}")
    }
  }
}
```
```
2027-01: 125, was 105
```

### A correction that moves a figure
A last argument, `references`, says which items are versions of one figure:

| `references` | Versions of one figure have | Suits |
|-|-|-|
| `:within_period`, if you don't say | The same series, period and reference | A reference that recurs, such as a day's number |
| `:across_input` | The same reference, whatever their series or period | One that doesn't, such as a receipt's number |

**Without `:across_input`, a sale that's moved to another period or series counts twice.** Say that receipt 7 is 110 on January 31, and at revision 2 is on February 1. A year to date has 220, unless you ask like this:

```stet
report = newest.compare_span(
  sales,
  sale => (sale.store, sale.day.year_month()),
  calendars.same_month_last_year,
  policy,
  months,
  sale => sale.amount,
  (_, _) => false,
  sale => sale.receipt,
  sale => sale.revision,
  references: :across_input,
)
```

It then has 110, in February. The newest version counts where it now lies, and if that's beyond the cutoff or outside the report, no older one stands in for it. If each store numbers its own receipts, two stores' sales would pass for one, so use a reference that no other sale has.

### Repeats and ties
Versions that share a figure's highest revision are a repeat, which counts once, exactly when:

- they have the same series and period;
- with a cutoff, they have the same elapsed time;
- in a span, they have the same amount, whatever else they hold. In pairs, which hand your items back, they have to be equal by `==`.

Otherwise they're a tie. If any of them lies in a period that's checked, the call fails with a `newest.Tie`, even beyond a cutoff and whatever the policy. It names the first series, period and reference among the tied versions in those periods. A tie is ignored if none does. The periods that aren't checked are those after the cutoff's, and in a span, those that are neither in it nor chosen.

**Pairs take your equality at its word.** So a line number that differs, or a NaN, makes a tie there. And if your rows are equal whenever their receipt numbers are, you get the first copy, even if another has a different amount.

## What's proved
In both `compare` and `compare_to_date`:

- Each item up to the cutoff is in exactly one pair, and no later item is in any.
- A counterpart that's found is from the same series, and from just the earlier periods that the step and the policy name. For a finished period, it has all of their items.
- A counterpart is missing exactly when the step gives no period, or a chosen one has no items to compare with. Nothing stands in for it. The period that's named is the oldest with no items, or else the oldest with none by the cutoff.
- For an unfinished period, it has all of the earlier items up to the matching cutoff, and none beyond.
- `Counterpart.items` gives none for a counterpart that's missing or ambiguous, and otherwise all of its items.
- A call is refused only for what the policy refuses, a step that doesn't go back, or an elapsed time outside its period, and always for those. But items in periods after the cutoff's aren't checked, and one that's later in the cutoff's own period has only its time checked.
- A refusal's reason is true of the series and the period that it names.
- Shuffling the input doesn't change whether the call is refused. Nor does it change a pairing, a cutoff, the reason for a gap or a list of ambiguous periods. Within a period, items keep their input order.

In both `compare_span` and `compare_span_to_date`:

- Each item in the span, and each in a chosen earlier period, counts exactly once on its side, under one kind. One that's beyond its cutoff, or in any other period, counts nowhere. That the totals put it under its own line's kind is only tested.
- The lines, their order, their kinds and their counterparts are just those described above.
- Each sum is exact, and is none exactly when it has no items. The four kinds add up to `all`, for the whole span and for each series and period.
- A like-for-like line has its own series' items in its period and in every chosen one. No like-for-like total has just one side.
- A call is refused only for the same reasons as with pairs, a period chosen twice or a sum that's too large, and always for those. Only the span's steps are checked, and only the items in its periods and their chosen ones.
- Shuffling the items or the span changes nothing in the report, nor whether the call is refused.

In all four comparisons of `newest`, whether or not references hold across the input:

- Each figure is kept just once, in a version with its highest revision.
- An answer is exactly the one that the plain comparison gives for what's kept. So a dropped version is in no pair, line or total, and a figure counts at most once on a side, where its newest version lies.
- A call is refused exactly when there's a tie in a period that's checked, or the plain comparison would refuse what's kept.

In `calendars`, for the years 0 to 9999:

- Each step gives just the month, date or weeks that its name says. It gives none only where the calendar has run out, for February 29 in `same_date_last_year`, and for week 53 in the two `same_week` steps.
- `days_in_month` is the number of dates in the month.
- Every `Week` is one that ISO 8601 has, and weeks sort by time. A date is within the week that `Week.containing` gives, and `fifty_two_weeks_earlier` goes back exactly 364 days.
- No step makes one week the counterpart of two.

Nothing in the package panics, so a program that says `must not panic` can use it. slow/importer.sh tries that in a project of its own, and has to be run by hand.

### Where the proofs stop
The comparisons take your own types, but their answers are proved for one case: items, series, periods and references made of Ints, on any calendar (proved.stet, span/proved.stet and newest/proved.stet). Other types run the same code.

The rules for pairs are also proved for demo/main.stet's two calls, apart from shuffling and `Counterpart.items`. For demo/year_to_date.stet, the lines, the sums and when it's refused are proved.

Your own functions are taken at their word. A call checks that the steps it uses go back and that the times it uses are within their periods, but nothing can tell that a step names the wrong earlier period. The proofs also take `step_back` to depend on its period alone, so a step that keeps a count or uses a port is only tested. One of your functions can still panic, and a call can run out of memory.

### What's only tested
- That an item goes into the total for its own line's kind, such as `like_for_like`.
- Which refusal is given when several are due, and that shuffling doesn't change it.
- Which refusal a span is given even when only one is due, and the series and period that it names.
- In `newest`: which refusal or tie is given and what it names, that kept items stay in their input order, and that shuffling the versions changes no span's answer and no pairing.
- Items that have an equality of their own, or hold a NaN. A span can't ask whether they're equal, since its items needn't allow `==`.
- That a call asks the step at most once about a period, and only about the periods that it needs.
- The wording of the eight refusals and of a tie, and how a week prints.

The tests also compare every answer and refusal with a slow model, on made-up calendars that have wrong steps, stray times and periods of length 0. And they run 1.4 million items through the package. That takes about 5 seconds and 1 GB, since a result holds copies of its items. Each pair has its own copy of its counterpart, so comparing 20,000 periods with one base period of 20,000 Ints takes 3 GB.

A span of a million items takes 2 to 5 seconds and 0.7 GB. That's tested with many series, with many periods, with many of both, and with 500,000 periods taken together. Each ambiguous line has its own copy of the list of periods.

With the newest alone, the time to find the newest is added to that of the plain comparison. A span of a million periods then takes about 5 seconds and 0.9 GB. The tests use a span of one period, and take about 2 seconds and 0.5 GB at most: with a million versions of one figure, tied or not, with no corrections, and with every figure corrected, moved or sent twice.
