// Applies the policy to a step's answer. Pairs and spans both choose their earlier periods here.

part of lookback

// What the calendar and the policy give a period to compare with, whatever items there are.
internal type Choice<Period> = chosen(List<Period>) | no_period | ambiguous(List<Period>)

// Applies the policy to the periods that the calendar gave for `period`.
fn choose_periods<Period: Ordered + Shown + Copy + Owned>(
  period: Period,
  candidates: [Period],
  policy: Policy,
) -> Choice<Period> fails Refusal {
  claim fails == is_step_refused(period, candidates, policy)
  claim if fails refusal { is_step_fault(refusal, period, candidates, policy) }
  claim if succeeds { is_choice_of(result, candidates, policy) }

  // A period that's compared with itself would show no change, and look like a real answer.
  if candidates.any(candidate => candidate >= period) { fail :not_earlier("{period}") }

  var earlier = candidates.sorted()
  earlier.dedup()
  proof ends_are_chosen(earlier, candidates, policy)
  match earlier.size {
    0 => match policy.no_period {
      :report => :no_period
      :refuse => fail :no_period("{period}")
    }
    1 => :chosen(earlier)
    else => match policy.several_periods {
      :report => :ambiguous(earlier)
      :refuse => fail :several_periods("{period}")
      :earliest => :chosen(earlier[..1])
      :latest => :chosen(earlier[earlier.size - 1..])
      :together => :chosen(earlier)
    }
  }
}
