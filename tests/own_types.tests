// A caller's own variant and record, used as README.md advises.

import lookback
import ./helpers { one_item_each }

type Store = quay | mill

// As `data`, it can be printed, which a refusal that names it needs.
data Quarter { year: Int, number: Int }

Quarter is Ordered

data Total { store: Store, quarter: Quarter, amount: Int }

fn quarter_before(quarter: Quarter) -> List<Quarter> {
  if quarter.number == 1 { return [Quarter { year: quarter.year - 1, number: 4 }] }
  [Quarter { ..quarter, number: quarter.number - 1 }]
}

test "a series can be a variant's name, and a period a record of the caller's own" {
  earlier = Total { store: :quay, quarter: Quarter { year: 2026, number: 4 }, amount: 100 }
  current = Total { store: :quay, quarter: Quarter { year: 2027, number: 1 }, amount: 120 }
  mill = Total { ..current, store: :mill, amount: 80 }
  pairs = lookback.compare(
    [earlier, current, mill],
    total => (copy total.store.name, total.quarter),
    quarter_before,
    one_item_each,
  )

  expect pairs.map(pair => pair.series) == ["mill", "quay", "quay"]
  expect pairs.map(pair => pair.items) == [[mill], [earlier], [current]]
  expect pairs[0].counterpart.items() is none and pairs[1].counterpart.items() is none
  expect pairs[2].counterpart.items() == [earlier]
}
