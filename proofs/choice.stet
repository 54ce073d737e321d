// What's claimed of a choice of earlier periods, in pairs and in spans, and the lemma behind it.

part of lookback

internal spec fn is_choice_of<Period: Ordered>(
  choice: Choice<Period>,
  candidates: [Period],
  policy: Policy,
) -> Bool {
  match choice {
    :chosen(periods) => periods.size > 0 and are_all_chosen(periods, candidates, policy)
    :no_period => candidates.size == 0
    :ambiguous(periods) => are_all_reported(periods, candidates, policy)
  }
}

// `earlier` is the candidates in order, without repeats.
proof fn ends_are_chosen<Period: Ordered>(earlier: [Period], candidates: [Period], policy: Policy) {
  require every period in earlier { candidates.has(period) }
  require every period in candidates { earlier.has(period) }
  require every j in 0..earlier.size {
    every i in 0..j { earlier[i] < earlier[j] }
  }

  claim has_several(candidates) == (earlier.size > 1)
  claim if earlier.size == 1 or policy.several_periods == :together {
    are_all_chosen(earlier, candidates, policy)
  }

  claim if earlier.size > 1 and policy.several_periods == :earliest {
    are_all_chosen(earlier[..1], candidates, policy)
  }

  claim if earlier.size > 1 and policy.several_periods == :latest {
    are_all_chosen(earlier[earlier.size - 1..], candidates, policy)
  }
}
