// A step may be slow, or change its mind, so a call asks it at most once about a period.

import lookback { Policy, Report, Sums }
import lookback/newest { Tie }

data Sale { period: Int, amount: Int }

const policy = Policy { no_period: :report, several_periods: :report, several_items: :together }

// Totals period 3, where period 2 has a tie.
fn report_by(step_back: fn(Int) -> List<Int>) -> Report<Int, Int> {
  var sales: List<Sale> = [
    Sale { period: 3, amount: 110 },
    Sale { period: 2, amount: 100 },
    Sale { period: 2, amount: 90 },
  ]
  if each(false, true) { sales.reverse() }
  newest.compare_span(
    sales,
    sale => (0, sale.period),
    step_back,
    policy,
    [3],
    sale => sale.amount,
    (_, _) => false,
    _ => 0,
    _ => 1,
  )
}

test "a step's first answer holds for the whole call, so a later one can't lead to a tie" {
  var asked = 0
  report = report_by(_ => {
    asked += 1
    if asked == 1 { [1] } else { [2] }
  })

  expect report.lines.map(line => (line.kind, line.counterpart))
    == [(:current_only, :missing(:no_items(1)))]
  expect report.totals.all == Sums { current: 110, earlier: none }
  expect asked == 1
}

test "nor can a later answer lead away from a tie" {
  var asked = 0
  expect report_by(_ => {
    asked += 1
    if asked == 1 { [2] } else { [1] }
  }) fails Tie(tie) and tie.period == "2"

  expect asked == 1
}
