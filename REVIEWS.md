# Reviews

## 2027-01-08, at 146ca22
**No bug found.**

### What was tried
All calls were made from a separate project that had added the package with `stet add`.

- 200,000 random calls of the eight comparisons, against a new model in Python. They had Text series and references, months across a new year, many ties and repeats, the largest and smallest amounts and revisions, periods of length 0 and 2^56, wrong steps and stray times. Every answer and refusal agreed.
- The week and the date and week steps of every day in the years 3 to 9999, against Python's calendar. All agreed.
- A million shuffled items through each of `newest`'s four calls, in seven shapes, such as one figure, all repeats and a million series or periods. The slowest took 5.3 s. A million items with many ties took under 1 s in a span.
- Items with floats, Decimals and borrowed text.
- A `must not panic` program that makes all eight calls. It was proved and released.

### For the owner to decide
Each of these is as the documents say, but could hurt a user.

1. **A correction that moves a sale to another month counts it twice, with no warning.** Receipt 7 is 110 on January 31, 2027, and at revision 2 is on February 1. The year to date has 220. That follows the ticket's definition of a figure, but its case 5 shows that corrections do change dates. Of README.md and NOTES.md, only the second spells this out.
2. **A repeat is refused as a tie if it holds a NaN.** Send the same row twice, with an amount of 0 and a `margin` of `0.0 / 0.0`. The call fails with "… has different versions of 0 in 2027-01, and none is the newest", since NaN isn't `==` to itself. With a margin of 0.25, it counts once.
3. **A tie that can't change the answer still refuses the whole report.** To March 10, 2027, receipt 7 is both 80 and 90 at revision 1, on March 20, 2026. Both lie beyond the cutoff, and the span is refused. This bears on the open question in NOTES.md.
4. **Periods that don't sort by time lose items, with no warning.** With `(month, year)` as the period and a cutoff in `(3, 2027)`, December 2026 gets no pair. A span of December, January and March, at 100 each, totals 200.
5. **A year to date is a day out after a February 29.** With years as periods and `day_of_year` as the time, March 10, 2025 is counted and March 10, 2024 isn't. Only NOTES.md warns of this.
6. **`all` leaves out last year's week 53.** At 100 a day, weeks 1 to 52 of 2027 by `same_week_last_year` are 36,400 against 36,400, though 2026's weeks took 37,100. README.md gives the rule, but names only February 29.
7. **A step that changes its answers can let a tie through.** `step_back` needn't be pure, and `newest.compare_span` may ask it twice. If it gives period 1 and then period 2, where 100 and 90 are tied, the earlier total is whichever came first in the input.
8. **Many periods with one base period take a lot of memory.** 20,000 against a base of 20,000 Ints took 3.1 GB.

Two more were settled by the ticket on spans, and still give a lopsided like for like. Three days of week 52 are 300 against 600 when weeks 52 and 53 are taken together. A full January is 3,410 against 100 when last January has just one day's sales.

### What README.md overstated
- It called it proved that each item counts under its line's kind. In a scratch copy, `Entry.posted_as` was changed to file like-for-like items as incomplete, and then earlier-only ones. `stet prove proved.stet` passed both times, because the claims share that helper. The tests were run on the second change, and caught it. The committed code is right.
- It said that a span of a million items with the newest alone takes up to 2 s and 0.5 GB. One of a million periods took 4.8 s and 0.9 GB.

## 2027-01-08, a second review, at d338079
**No bug found.** This one looked where the first didn't: at callers' own types, which the proofs leave out, and at long or concurrent use.

### What was tried
The calls were made from a separate project that had added the package, apart from the timing of the two commits.

- README.md's three programs, as written. Each printed what it shows.
- Fourteen types as series, period and reference, with 12,000 random calls of the eight comparisons for each, on up to 8,000 items. Among them were u64 and i128 beyond an Int's range, Decimals, Moments, dates before 1970, weeks, nested tuples, records, lists, and Texts with NULs, emoji or long shared beginnings. Every answer and refusal matched the same call with Ints. Shuffling changed no report and no refusal.
- A million items in seven patterns that trouble hashing or sorting, such as multiples of 2^43, or a series equal to its period. `newest.compare` and `newest.compare_span` took at most 1.6 s. A feed sent twice, whose rows all share one large record, took 1.3 s.
- 600,000 small calls in one process, with ties and refusals among them. Memory stayed at 13 MB. Calls from 16 tasks at once gave the same counts of pairs and lines as calls made in turn.
- test/large.stet and test/large_span.stet, before corrections were added and now. They're as fast as before, in the same memory.
- `stet prove deps`, and a release of README.md's program on corrections. Both passed.

### For the owner to decide
1. **An item with its own `equals` can hide a tie, and then the input's order decides the total.** Let rows be equal when their ids are, and let receipt 7 be both 100 and 90 at revision 1. `newest.compare_span` totals 100 in one order and 90 in the other, with no refusal. README.md does say that versions are compared with `==`, so this isn't counted as a bug. But NOTES.md says that a repeat is "equal in every field", and its rule 9 makes no exception.
2. **A figure that's sent again is refused if only its bookkeeping differs.** Two rows of 100 at revision 1, which differ only in their line number in the feed, are a tie. So a feed that stamps each row can't repeat a figure. This bears on the open question in NOTES.md.
3. **For pairs, the step is asked once for each pair, and not once for each period.** 1,000 stores over 1,000 days made a million calls. A step may use a port, so one that takes 1 ms to look up a fiscal calendar would need 17 minutes, where 1 s would do. Neither README.md nor NOTES.md says so.

### Advice in README.md that doesn't compile
- "If a series is a variant, use its `name`." Written like the README's other keys, `row => (row.store.name, row.period)` is refused, since a `Str` isn't Owned. `copy row.store.name` works.
- "Your own ordered records" have to be printable too. A `data` record works, but a `type` record that only says `is Ordered` is refused, since it isn't Shown.
