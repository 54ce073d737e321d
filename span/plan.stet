// Works out which periods a span compares, from the calendar and the policy alone.

part of lookback

type Plan<Period: Key> {
  // What each period of the span is compared with.
  choices: Map<Period, Choice<Period>>,
  // For each chosen earlier period, the one period of the span that chose it.
  choosers: Map<Period, Period>,
}

fn Plan.includes(self, period: Period) -> Bool { @choices.has(period) or @choosers.has(period) }

fn plan_span<Period: Key + Ordered + Shown + Copy + Owned>(
  span: [Period],
  step_back: fn(Period) -> List<Period>,
  policy: Policy,
) -> Plan<Period> fails Refusal {
  // Going through the periods in order keeps a refusal from depending on the span's order.
  var periods = span.sorted()
  periods.dedup()
  choices = Map.of(periods, period => (period, choose_periods(period, step_back(period), policy)))
  choosers = find_choosers(choices)
  Plan { choices, choosers }
}

// Refuses an earlier period that two periods chose, since its items would count twice.
fn find_choosers<Period: Key + Ordered + Shown + Copy + Owned>(
  choices: Map<Period, Choice<Period>>,
) -> Map<Period, Period> fails Refusal {
  var choosers = Map<Period, Period>(), repeats = List<Period>()
  for period, choice in choices {
    :chosen(chosen) = choice else continue
    for earlier in chosen {
      if choosers.has(earlier) { repeats.push(earlier) } else { choosers[earlier] = period }
    }
  }

  if repeats.min() is some(oldest) { fail :chosen_twice("{oldest}") }
  choosers
}
