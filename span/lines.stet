// Enters each item on the sides that it counts on, and makes a line of each series' entries for a
// period.

part of lookback

// An item on one side of a line. One whose period is both in the span and chosen has two entries.
internal data Entry<Series, Period: Owned> {
  series: Series,
  comparison: Frozen<Comparison<Period>>,
  side: Side,
  // The item's own period.
  source: Period,
  amount: Int,
}

internal type Side =
  | current
  | earlier
  // An earlier item beyond the matching cutoff. It counts nowhere, and only explains a gap.
  | beyond_cutoff

internal fn Entry.line_key<Series: Copy, Period: Copy + Owned>(self) -> (Series, Period) {
  (@series, @comparison.period)
}

internal fn Entry.counts(self) -> Bool { @side != :beyond_cutoff }

// `is_within` says whether an earlier item is within the matching cutoff of the period that chose
// it.
fn enter_items<Item, Series: Copy + Owned, Period: Key + Copy + Owned>(
  items: [Item],
  key_of: fn(Item) -> (Series, Period),
  amount_of: fn(Item) -> Int,
  plan: Plan<Period>,
  is_within: fn(Item, Period) -> Bool,
) -> List<Entry<Series, Period>> {
  claim identical(result, entries_of(items, key_of, amount_of, plan, is_within))
  claim are_planned(result, plan)

  current = items.filter_map(item => {
    (series, source) = key_of(item)
    comparison = try plan.current.get(source)
    some(Entry { series, comparison, side: :current, source, amount: amount_of(item) })
  })

  earlier = items.filter_map(item => {
    (series, source) = key_of(item)
    comparison = try plan.earlier.get(source)
    side: Side = if is_within(item, comparison.period) { :earlier } else { :beyond_cutoff }
    some(Entry { series, comparison, side, source, amount: amount_of(item) })
  })

  current + earlier
}

// Returns the lines in order, and a posting for each entry that counts.
fn make_lines<Series: Key + Ordered + Copy + Owned, Period: Key + Ordered + Copy + Owned>(
  entries: [Entry<Series, Period>],
  is_incomplete: fn(Series, Period) -> Bool,
) -> (List<Line<Series, Period>>, List<Posting<Series, Period>>) fails Refusal {
  claim if succeeds and are_consistent(entries) { are_lines_of(result.0, entries, is_incomplete) }
  claim if succeeds and are_consistent(entries) {
    is_permutation(result.1, postings_of(entries, is_incomplete))
  }

  claim if are_consistent(entries) { fails == has_large_line(entries) }
  claim if fails refusal { refusal == :sum_too_large }

  groups = sorted_groups(entries, entry => entry.line_key())
  spec keys = groups.map(group => group.0)
  var lines = List<Line<Series, Period>>(), postings = List<Posting<Series, Period>>()
  for at, group in groups {
    invariant every line in lines { keys[..at].has((line.series, line.period)) }
    invariant every j in 0..lines.size {
      every i in 0..j {
        (lines[i].series, lines[i].period) < (lines[j].series, lines[j].period)
      }
    }

    invariant every entry in entries {
      if entry.counts() and keys[..at].has(entry.line_key()) {
        any line in lines { entry.line_key() == (line.series, line.period) }
      }
    }

    invariant if are_consistent(entries) {
      every line in lines { is_line_from(line, entries, is_incomplete) }
    }

    invariant if are_consistent(entries) {
      every entry in entries {
        if entry.counts() and keys[..at].has(entry.line_key()) {
          not is_large_line(entry.comparison.choice, on_line(entries, entry.line_key()))
        }
      }
    }

    invariant if are_consistent(entries) {
      identical(postings, keys[..at].flat_map(done => posted_at(done, entries, is_incomplete)))
    }

    own = group.1
    spec key = keys[at]
    prove identical(own, on_line(entries, key))
    first = own.first_where(entry => entry.counts()) else continue
    prove entries.has(first) and first.line_key() == key
    line = make_line(first.series, first.comparison, own, is_incomplete)
    prove if are_consistent(entries) {
      identical(
        own.filter(entry => entry.counts()).map(entry => entry.posted_as(line.kind)),
        posted_at(key, entries, is_incomplete),
      )
    } by {
      posted_under_its_line(line, first, entries, is_incomplete)
    }

    postings.append(own.filter(entry => entry.counts()).map(entry => entry.posted_as(line.kind)))
    lines.push(line)
  }

  proof all_are_posted(keys, entries, is_incomplete)
  (lines, postings)
}

fn make_line<Series: Ordered + Copy + Owned, Period: Key + Ordered + Copy + Owned>(
  series: Series,
  comparison: Comparison<Period>,
  entries: [Entry<Series, Period>],
  is_incomplete: fn(Series, Period) -> Bool,
) -> Line<Series, Period> fails Refusal {
  claim if succeeds {
    result.series == series and result.period == comparison.period
  }

  claim if succeeds and comparison.choice is not :chosen([]) {
    is_line_of(result, comparison, entries, is_incomplete)
  }

  claim fails == is_large_line(comparison.choice, entries)
  claim if fails refusal { refusal == :sum_too_large }

  Comparison { period, choice } = comparison
  current = sum_or_none(entries, entry => entry.side == :current, entry => entry.amount)
  counterpart = sum_counterpart(entries, choice)
  kind: Kind = match counterpart {
    :found(_, _) if current is none => :earlier_only
    :found(periods, _) => {
      is_lacking =
        is_incomplete(series, period) or periods.any(earlier => is_incomplete(series, earlier))
      if is_lacking { :incomplete } else { :like_for_like }
    }
    :missing(_) | :ambiguous(_) => if entries.any(entry => entry.side == :earlier) {
      :incomplete
    } else {
      :current_only
    }
  }

  Line { series, period, kind, current, counterpart }
}

// Every chosen period has to have items, since leaving one out would count it as zero.
fn sum_counterpart<Series, Period: Key + Copy + Owned>(
  entries: [Entry<Series, Period>],
  choice: Choice<Period>,
) -> CounterpartSum<Period> fails Refusal {
  claim if succeeds { is_counterpart_sum(result, choice, entries) }
  claim if succeeds { (result is :found(_, _)) == is_found(choice, entries) }
  claim fails == (is_found(choice, entries) and is_too_large(entered_on(entries, :earlier)))
  claim if fails refusal { refusal == :sum_too_large }

  match choice {
    :no_period => :missing(:no_period)
    :ambiguous(periods) => :ambiguous(periods)
    :chosen(periods) => {
      if first_absent(periods, entries, entry => entry.side != :current) is some(absent) {
        return :missing(:no_items(absent))
      }

      if first_absent(periods, entries, entry => entry.side == :earlier) is some(late) {
        return :missing(:nothing_by_cutoff(late))
      }

      :found(periods, sum_or_zero(entries, entry => entry.side == :earlier, entry => entry.amount))
    }
  }
}

// Returns the first of the periods that no wanted entry comes from. Its time depends on the number
// of entries, and not of periods, since every series asks about the same periods.
fn first_absent<Series, Period: Key + Copy + Owned>(
  periods: [Period],
  entries: [Entry<Series, Period>],
  is_wanted: fn(Entry<Series, Period>) -> Bool,
) -> Period? {
  claim result == periods.first_where(period => not any entry in entries {
    is_wanted(entry) and entry.source == period
  })

  var present = Set<Period>()
  for at, entry in entries {
    invariant every period in periods {
      present.has(period) == any done in entries[..at] { is_wanted(done) and done.source == period }
    }

    if is_wanted(entry) { present.add(entry.source) }
  }

  periods.first_where(period => not present.has(period))
}
