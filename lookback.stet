// Pairs each item with its counterpart from an earlier period. A counterpart is found by its series
// and its period, and never by its position, so gaps and the order of the input can't shift it.
//
// The caller chooses the types of its items, series and periods. A period's `<` has to mean
// "earlier".

pub module

must not panic

part common/choice
part common/cutoff
part common/groups
part proofs/choice
part proofs/pairs
part proofs/span
part rules
part span
part span/lines
part span/plan
part span/rules
part span/totals
part to_date

// What to do where the match isn't one to one. There are no defaults, since each is a decision
// about what the figures mean.
pub data Policy {
  no_period: NoPeriod,
  several_periods: SeveralPeriods,
  several_items: SeveralItems,
}

// What to do when the calendar gives no earlier period, as for a week 53.
pub type NoPeriod = report | refuse

// What to do when the calendar gives several earlier periods, such as weeks 52 and 53. The choice
// is made on the calendar alone, so if a chosen period has no items, the counterpart is missing.
pub type SeveralPeriods = report | refuse | earliest | latest | together

// What to do when a series has several items in one period. That's normal for a list of sales, but
// in a list of monthly totals it would count a month twice.
pub type SeveralItems = refuse | together

// The items that one series has in one period, and what they're compared with.
pub data Pair<Item, Series, Period> {
  series: Series,
  period: Period,
  items: List<Item>,
  counterpart: Counterpart<Item, Period>,
  // How much of the period has elapsed, or none if it's finished.
  cutoff: Int? = none,
}

pub type Counterpart<Item, Period> =
  // One part for each earlier period, oldest first. Only the policy `:together` gives more than
  // one.
  | found(List<Part<Item, Period>>)
  | missing(Gap<Period>)
  // The calendar gave these periods, and the policy is to report that.
  | ambiguous(List<Period>)

// The items that the same series has in one earlier period. There's at least one.
pub data Part<Item, Period> {
  period: Period,
  items: List<Item>,
  // How far into the period the items were taken, or none for a comparison of finished periods.
  cutoff: Int? = none,
}

// Why a counterpart is missing.
pub type Gap<Period> =
  // The calendar has no such period, as when last year had no week 53.
  | no_period
  // The series has no item in this period.
  | no_items(Period)
  // It has items in this period, but all of them lie beyond the matching cutoff.
  | nothing_by_cutoff(Period)

// Why a whole comparison was refused. It holds the series and the period as text, since a generic
// failure would keep one function from comparing both by month and by week.
pub type Refusal =
  // The policy refuses these three.
  | no_period(Text)
  | several_periods(Text)
  | several_items(Text, Text)
  // Stepping back from this period gave the period itself or a later one.
  | not_earlier(Text)
  // The cutoff's elapsed time is negative, or more than its period's length.
  | cutoff_outside(Text)
  // The same is true of an item's.
  | item_outside(Text, Text)
  // Only a span is refused for these two. Two of its periods chose this earlier one.
  | chosen_twice(Text)
  // A sum that the report would give doesn't fit in an Int.
  | sum_too_large

pub Refusal is Shown {
  fn text(self) -> Text {
    match self {
      :no_period(period) => "no earlier period corresponds to {period}"
      :several_periods(period) => "several earlier periods correspond to {period}"
      :several_items(series, period) => "{series} has several items in {period}"
      :not_earlier(period) => "stepping back from {period} gave a period that isn't earlier"
      :cutoff_outside(period) => "the cutoff's elapsed time is outside {period}"
      :item_outside(series, period) => "{series} has an item whose elapsed time is outside {period}"
      :chosen_twice(period) => "several periods of the span are compared with {period}"
      :sum_too_large => "a sum is too large to report"
    }
  }
}

// Returns the items of all the earlier periods, or none unless the counterpart was found.
pub fn Counterpart.items<Item: Copy, Period>(self) -> List<Item>? {
  // An empty list in place of none would be added up as zero.
  claim match self {
    :found(parts) => result is some(all) and identical(all, parts.flat_map(part => part.items))
    :missing(_) | :ambiguous(_) => result is none
  }

  :found(parts) = self else return none
  parts.flat_map(part => part.items)
}

// Returns a pair for each series and period that has items, sorted by series and then by period.
// `key_of` gives an item's series and period. `step_back` gives the earlier periods that correspond
// to a period, in any order: usually one, but on an uneven calendar none or several. It's
// asked at most once about each period.
pub fn compare<Item: Copy, Series: Key + Ordered + Shown + Copy + Owned, Period: Key + Ordered + Shown + Copy + Owned>(
  items: [Item],
  key_of: pure fn(Item) -> (Series, Period),
  step_back: fn(Period) -> List<Period>,
  policy: Policy,
) -> List<Pair<Item, Series, Period>> fails Refusal {
  // Each item is in exactly one pair, with all the others of its series and period.
  claim if succeeds { is_in_key_order(result) }
  claim if succeeds {
    every item in items {
      any pair in result { key_of(item) == (pair.series, pair.period) }
    }
  }

  claim if succeeds {
    every pair in result {
      pair.items.size > 0
        and identical(pair.items, items_at(items, key_of, pair.series, pair.period))
        and pair.cutoff is none
    }
  }

  // Each pair has the counterpart that the calendar and the policy name, or says why it hasn't.
  claim if succeeds {
    every pair in result {
      step_back(pair.period).all(earlier => earlier < pair.period)
        and follows_policy(pair.counterpart, step_back(pair.period), policy)
        and is_whole(pair.counterpart, items, key_of, pair.series)
    }
  }

  claim if succeeds {
    every pair in result {
      names_oldest_absent(
        pair.counterpart,
        items,
        key_of,
        pair.series,
        step_back(pair.period),
        policy,
      )
    }
  }

  // It refuses only what the policy says to, and a step that doesn't go back.
  claim fails == is_refused(items, key_of, step_back, policy)
  claim if fails refusal { is_true_reason(refusal, items, key_of, step_back, policy) }

  groups = group_items(items, key_of)
  prove are_groups_of(groups, items, key_of)

  // Going through the groups in order also keeps a refusal from depending on the input's order.
  in_order = sorted_copy(groups)
  prove every keyed in in_order {
    any item in items { key_of(item) == keyed.0 }
  } by {
    spec group = items_at(items, key_of, keyed.0.0, keyed.0.1)
    prove items.has(group[0]) and key_of(group[0]) == keyed.0
  }

  prove every item in items {
    any keyed in in_order { keyed.0 == key_of(item) }
  }

  prove every keyed in in_order {
    identical(keyed.1, items_at(items, key_of, keyed.0.0, keyed.0.1))
  }

  // The step may be slow or change its answers, so each period's choice is kept for the next
  // series.
  var choices = Map<Period, Choice<Period>>()
  spec sorted = in_order
  var pairs = List<Pair<Item, Series, Period>>()
  for at, keyed in take in_order {
    invariant pairs.size == at and every i, pair in pairs {
      (pair.series, pair.period) == sorted[i].0
        and identical(pair.items, sorted[i].1)
        and is_paired(pair, groups, step_back(pair.period), policy)
    }

    invariant every known, choice in choices {
      not is_step_refused(known, step_back(known), policy)
        and is_choice_of(choice, step_back(known), policy)
    }

    ((series, period), group) = take keyed
    if group.size > 1 and policy.several_items == :refuse {
      fail Refusal.several_items("{series}", "{period}")
    }

    choice =
      choices.get_or_insert_by(period, () => choose_periods(period, step_back(period), policy))
    counterpart = find_counterpart(groups, series, choice)

    // Without this step, the search is near its limit for some callers' steps.
    prove follows_policy(counterpart, step_back(period), policy)
    pairs.push(Pair { series, period, items: group, counterpart })
  }

  prove every pair in pairs { is_whole(pair.counterpart, items, key_of, pair.series) } by {
    groups_are_whole(pair.counterpart, groups, items, key_of, pair.series)
  }

  pairs
}

fn find_counterpart<Item: Copy, Series: Key + Copy + Owned, Period: Key + Ordered + Copy + Owned>(
  groups: Map<(Series, Period), List<Item>>,
  series: Series,
  choice: Choice<Period>,
) -> Counterpart<Item, Period> {
  claim is_from_groups(result, groups, series)
  claim every candidates: List<Period> {
    every policy: Policy {
      if is_choice_of(choice, candidates, policy) {
        follows_policy(result, candidates, policy)
          and has_groups_before_gap(result, groups, series, candidates, policy)
      }
    }
  }

  match choice {
    :chosen(periods) => look_up(groups, series, periods)
    :no_period => :missing(:no_period)
    :ambiguous(periods) => :ambiguous(periods)
  }
}

// Every period has to have items, since leaving one out would count it as zero.
fn look_up<Item: Copy, Series: Key + Copy, Period: Key + Copy>(
  groups: Map<(Series, Period), List<Item>>,
  series: Series,
  periods: [Period],
) -> Counterpart<Item, Period> {
  claim is_from_groups(result, groups, series)
  claim match result {
    :found(parts) => parts.map(part => part.period) == periods
    :missing(:no_items(period)) => any at in 0..periods.size {
      periods[at] == period and every i in 0..at { groups.has((series, periods[i])) }
    }
    else => false
  }

  if periods.first_where(period => not groups.has((series, period))) is some(absent) {
    return :missing(:no_items(absent))
  }

  :found(periods.map(period => Part { period, items: groups[(series, period)] }))
}
