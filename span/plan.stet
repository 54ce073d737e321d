// Works out which periods a span compares, from the calendar and the policy alone.

part of lookback

// A period of the span, and what it's compared with.
internal data Comparison<Period> { period: Period, choice: Choice<Period> }

// The comparison that a period's items go into on each side. Their entries all share it, since it
// may name many periods.
type Plan<Period: Key + Owned> {
  current: Map<Period, Frozen<Comparison<Period>>>,
  earlier: Map<Period, Frozen<Comparison<Period>>>,
}

fn Plan.includes(self, period: Period) -> Bool { @current.has(period) or @earlier.has(period) }

fn plan_span<Period: Key + Ordered + Shown + Copy + Owned>(
  span: [Period],
  step_back: fn(Period) -> List<Period>,
  policy: Policy,
) -> Plan<Period> fails Refusal {
  // Going through the periods in order keeps a refusal from depending on the span's order.
  var periods = span.sorted()
  periods.dedup()
  current = Map.of(periods, period => {
    choice = choose_periods(period, step_back(period), policy)
    (period, Frozen.of(Comparison { period, choice }))
  })

  earlier = index_by_chosen(current.values())
  Plan { current, earlier }
}

// Refuses an earlier period that two periods chose, since its items would count twice.
fn index_by_chosen<Period: Key + Ordered + Shown + Copy + Owned>(
  comparisons: [Frozen<Comparison<Period>>],
) -> Map<Period, Frozen<Comparison<Period>>> fails Refusal {
  var index = Map<Period, Frozen<Comparison<Period>>>(), repeats = List<Period>()
  for comparison in comparisons {
    :chosen(periods) = comparison.choice else continue
    for period in periods {
      if index.has(period) { repeats.push(period) } else { index[period] = comparison }
    }
  }

  if repeats.min() is some(oldest) { fail :chosen_twice("{oldest}") }
  index
}
