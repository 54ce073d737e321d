// Works out which periods a span compares, from the calendar and the policy alone.

part of lookback

// A period of the span, and what it's compared with.
internal data Comparison<Period> { period: Period, choice: Choice<Period> }

fn Comparison.chosen(self) -> [Period] {
  if @choice is :chosen(periods) { periods } else { [] }
}

// The comparison that a period's items go into on each side. Their entries all share it, since it
// may name many periods.
internal data Plan<Period: Key + Owned> {
  current: Map<Period, Frozen<Comparison<Period>>>,
  earlier: Map<Period, Frozen<Comparison<Period>>>,
}

internal fn Plan.includes(self, period: Period) -> Bool {
  @current.has(period) or @earlier.has(period)
}

internal fn plan_span<Period: Key + Ordered + Shown + Copy + Owned>(
  span: [Period],
  step_back: fn(Period) -> List<Period>,
  policy: Policy,
) -> Plan<Period> fails Refusal {
  claim if succeeds { is_plan_of(result, span, step_back, policy) }
  claim fails == is_span_refused(span, step_back, policy)

  current = choose_for_each(span, step_back, policy)
  proof chooses_by_policy(current, span, step_back, policy)
  earlier = index_by_chosen(current.values())
  prove every period in span {
    every candidate in step_back(period) {
      if is_chosen(candidate, step_back(period), policy) {
        earlier.get(candidate) is some(chooser) and chooser.period == period
      }
    }
  } by {
    if current.values().first_where(comparison => comparison.period == period) is some(own) {
      prove own.chosen().has(candidate)
    }
  }

  Plan { current, earlier }
}

// A plan of the span's periods up to a cutoff's, and that cutoff.
internal data PlanToDate<Period: Key + Owned> { plan: Plan<Period>, checked: CheckedCutoff<Period> }

// The cutoff is checked first, so that the step isn't asked in a call that's refused for it.
internal fn plan_span_to_date<Period: Key + Ordered + Shown + Copy + Owned>(
  span: [Period],
  step_back: fn(Period) -> List<Period>,
  policy: Policy,
  cutoff: Cutoff<Period>,
  length_of: fn(Period) -> Size,
) -> PlanToDate<Period> fails Refusal {
  spec reached = span.filter(period => period <= cutoff.period)
  claim fails
    == (not (0 <= cutoff.elapsed <= length_of(cutoff.period))
      or is_span_refused(reached, step_back, policy))
  claim if succeeds {
    is_plan_of(result.plan, reached, step_back, policy)
      and identical(result.checked.cutoff, cutoff)
      and result.checked.length == length_of(cutoff.period)
  }

  checked = cutoff.check(length_of)
  periods = span.filter(period => period <= cutoff.period)

  // A caller's step may be safe only for its span's periods, as in test/large_span.stet.
  prove every period in periods { span.has(period) }
  plan = plan_span(periods, step_back, policy)
  PlanToDate { plan, checked }
}

fn choose_for_each<Period: Key + Ordered + Shown + Copy + Owned>(
  span: [Period],
  step_back: fn(Period) -> List<Period>,
  policy: Policy,
) -> Map<Period, Frozen<Comparison<Period>>> fails Refusal {
  claim if succeeds { are_comparisons_of(result, span, step_back, policy) }
  claim fails == any period in span { is_step_refused(period, step_back(period), policy) }

  // Going through the periods in order keeps a refusal from depending on the span's order.
  var periods = span.sorted()
  periods.dedup()
  var comparisons = Map<Period, Frozen<Comparison<Period>>>()
  for at, period in periods {
    invariant are_comparisons_of(comparisons, periods[..at], step_back, policy)
    invariant every done in periods[..at] { not is_step_refused(done, step_back(done), policy) }

    // A caller's step may be safe only for its span's periods.
    prove span.has(period)
    choice = choose_periods(period, step_back(period), policy)
    comparisons[period] = Frozen.of(Comparison { period, choice })
  }

  comparisons
}

// Refuses an earlier period that two periods chose, since its items would count twice.
fn index_by_chosen<Period: Key + Ordered + Shown + Copy + Owned>(
  comparisons: [Frozen<Comparison<Period>>],
) -> Map<Period, Frozen<Comparison<Period>>> fails Refusal {
  claim if succeeds {
    every earlier, chooser in result {
      chooser.chosen().has(earlier)
        and any comparison in comparisons { identical(comparison, chooser) }
    }
  }

  claim if succeeds {
    every comparison in comparisons {
      every earlier in comparison.chosen() {
        result.get(earlier) is some(chooser) and chooser.period == comparison.period
      }
    }
  }

  claim if fails {
    any one in comparisons {
      any other in comparisons {
        one.period != other.period and any earlier in one.chosen() { other.chosen().has(earlier) }
      }
    }
  }

  links =
    comparisons.flat_map(comparison => comparison.chosen().map(earlier => (earlier, comparison)))
  prove every link in links {
    link.1.chosen().has(link.0) and any comparison in comparisons { identical(comparison, link.1) }
  }

  prove every comparison in comparisons {
    every earlier in comparison.chosen() {
      any link in links { link.0 == earlier and link.1.period == comparison.period }
    }
  }

  index = Map.of(links, link => link)
  displaced =
    links.filter(link => index.get(link.0) is some(chooser) and chooser.period != link.1.period)
  if displaced.map(link => link.0).min() is some(oldest) { fail :chosen_twice("{oldest}") }
  index
}
