// A made-up call of any of the eight comparisons, and its answer. The ranges are small so that rows
// often share a series or a period.
//
// draws.tests makes such calls, actual.tests puts them to the package, and the files named _model
// work out what it should answer. Those hold no tests. The other files here compare the two.

import lookback { Cutoff, Pair, Policy, Refusal, Report }
import lookback/newest { References, Tie }

pub data Call {
  rows: List<Row>,
  calendar: Calendar,
  policy: Policy,
  cutoff: Cutoff<Int>?,
  // Without a span, the call asks for pairs.
  span: Span? = none,
  // Without corrections, it's a plain comparison, and not one of `newest`.
  corrections: Corrections? = none,
}

// The id tells apart rows that are otherwise alike. A row that's sent twice has the same one.
pub data Row {
  id: Int,
  series: Int,
  period: Int,
  elapsed: Int,
  amount: Int = 0,
  reference: Int = 0,
  revision: Int = 0,
}

pub fn Row.key(self) -> (Int, Int) { (@series, @period) }

pub type Period = Int where 0 <= it <= 4
pub type Length = Int where 0 <= it <= 9

// How far back each earlier period is. They may repeat, or be out of order.
pub type Step = one(Period) | two(Period, Period) | three(Period, Period, Period) | nothing

// A caller's mistake: stepping back from `period` also gives that period, or the next.
pub data WrongStep { period: Period, is_ahead: Bool, is_first: Bool }

pub data Calendar { steps: [Step; 5], lengths: [Length; 5], wrong_step: WrongStep? }

pub fn Calendar.step_back(self, period: Int) -> List<Int> {
  distances: List<Int> = match @steps[period] {
    :one(a) => [a]
    :two(a, b) => [a, b]
    :three(a, b, c) => [a, b, c]
    :nothing => []
  }

  var periods = distances.map(distance => period - 1 - distance % max(period, 1))
  if @wrong_step is some(wrong) and wrong.period == period {
    periods.insert(
      if wrong.is_first { 0 } else { periods.size },
      if wrong.is_ahead { period + 1 } else { period },
    )
  }

  periods
}

pub data Span { periods: List<Int>, incomplete: List<(Int, Int)> }

pub data Corrections { references: References, equality: Equality }

// A caller's `==` may see more than a comparison uses, or less, or find nothing equal at all.
pub type Equality = by_id | by_reference | like_nan

// A row as `newest` is given it, with that `==`.
pub type Item { pub row: Row, tag: F64 }

pub Item is Equal {
  fn equals(self, other: Item) -> Bool { @tag == other.tag }
}

pub fn Equality.item_of(self, row: Row) -> Item {
  tag = match self {
    :by_id => F64(row.id)
    :by_reference => F64(row.reference)
    :like_nan => 0.0 / 0.0
  }

  Item { row, tag }
}

pub type Pairs = List<Pair<Row, Int, Int>>

pub type Answer = pairs(Pairs) | report(Report<Int, Int>) | refused(Refusal) | tied(Tie)

// Turns a failure into an answer, so that it can be compared.
pub fn answer(ask: fn() -> Answer fails Refusal | Tie) -> Answer {
  ask() catch failure {
    match failure {
      Refusal(refusal) => :refused(refusal)
      Tie(tie) => :tied(tie)
    }
  }
}

// Items keep their input order within a period, so this puts them back in the order of their ids.
pub fn Answer.sorted_by_id(self) -> Answer {
  :pairs(pairs) = self else return self
  var sorted = copy pairs
  for edit pair in sorted {
    pair.items.sort_by(row => row.id)
    if edit pair.counterpart is :found(parts) {
      for edit part in parts { part.items.sort_by(row => row.id) }
    }
  }

  :pairs(sorted)
}
