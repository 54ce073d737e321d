// A period is numbered as in 2503, which is the third month or week of 2025.
data Figure { store: Text, period: Int, amount: Int }

fn figure(store: Str, period: Int, amount: Int) -> Figure { Figure { store, period, amount } }

fn store_and_period(figure: Figure) -> (Text, Int) { (figure.store, figure.period) }

fn found(figures: [Figure]) -> Counterpart<Figure, Int> {
  :found(figures.map(figure => Part { period: figure.period, items: [figure] }))
}

const reporting = Policy { no_period: :report, several_periods: :report, several_items: :refuse }

fn year_on_year(figures: [Figure]) -> List<Pair<Figure, Text, Int>> {
  compare(figures, store_and_period, month => [month - 100], reporting)
}

test "a missing month shifts no other pairing" {
  january = figure("north", 2401, 10)
  march = figure("north", 2403, 30)
  this_year = [figure("north", 2501, 11), figure("north", 2502, 22), figure("north", 2503, 33)]
  expect year_on_year([january, march].list() + this_year).map(pair => pair.counterpart) == [
    :missing(:no_items(2301)),
    :missing(:no_items(2303)),
    found([january]),
    :missing(:no_items(2402)),
    found([march]),
  ]
}

test "another series never stands in" {
  pairs = year_on_year([figure("north", 2401, 10), figure("south", 2501, 11)])
  expect pairs[1].series == "south" and pairs[1].counterpart == :missing(:no_items(2401))
}

test "a figure of zero is found like any other" {
  zero = figure("north", 2401, 0)
  pairs = year_on_year([zero, figure("north", 2501, 11)])
  expect pairs[1].counterpart == found([zero])
}

test "pairs are sorted by series and then by period" {
  pairs =
    year_on_year([figure("south", 2401, 1), figure("north", 2501, 2), figure("north", 2401, 3)])
  expect pairs.map(pair => (pair.series, pair.period, pair.items[0].amount))
    == [("north", 2401, 3), ("north", 2501, 2), ("south", 2401, 1)]
}

expect year_on_year([]) == []

// 2020 had 53 weeks, and the years around it had 52.
fn weeks_back(week: Int) -> List<Int> {
  match week {
    2053 => []
    2152 => [2053, 2052]
    else => [week - 100]
  }
}

fn last_counterpart(figures: [Figure], policy: Policy) -> Counterpart<Figure, Int> {
  pairs = compare(figures, store_and_period, weeks_back, policy)
  pairs[pairs.size - 1].counterpart
}

fn choosing(several_periods: SeveralPeriods) -> Policy { Policy { ..reporting, several_periods } }

test "an extra week is reported or refused, and isn't given a neighbor" {
  figures = [figure("north", 1952, 1), figure("north", 2001, 2), figure("north", 2053, 3)]
  expect last_counterpart(figures, reporting) == :missing(:no_period)
  expect last_counterpart(figures, Policy { ..reporting, no_period: :refuse }) fails :no_period(
    "2053"
  )
}

test "the policy decides among several earlier weeks" {
  week_52 = figure("north", 2052, 1)
  week_53 = figure("north", 2053, 2)
  figures = [week_52, week_53, figure("north", 2152, 3)]
  expect last_counterpart(figures, choosing(:report)) == :ambiguous([2052, 2053])
  expect last_counterpart(figures, choosing(:refuse)) fails :several_periods("2152")
  expect last_counterpart(figures, choosing(:earliest)) == found([week_52])
  expect last_counterpart(figures, choosing(:latest)) == found([week_53])
  expect last_counterpart(figures, choosing(:together)) == found([week_52, week_53])
  expect last_counterpart(figures, choosing(:together)).items() == [week_52, week_53]
}

test "a chosen week that has no items isn't replaced by the other" {
  now = figure("north", 2152, 3)
  only_52 = [figure("north", 2052, 1), now]
  only_53 = [figure("north", 2053, 2), now]
  expect last_counterpart(only_52, choosing(each(:latest, :together))) == :missing(:no_items(2053))
  expect last_counterpart(only_53, choosing(each(:earliest, :together)))
    == :missing(:no_items(2052))
  expect last_counterpart(only_52, choosing(:report)) == :ambiguous([2052, 2053])
  expect last_counterpart(only_52, choosing(each(:report, :together))).items() is none
}

test "a counterpart that wasn't found has no items to add up, not even an empty list" {
  counterpart: Counterpart<Figure, Int> = each(
    :missing(:no_period),
    :missing(:no_items(2401)),
    :missing(:nothing_by_cutoff(2401)),
    :ambiguous([2052, 2053]),
  )

  expect counterpart.items() is none
}

test "a period that the calendar names twice counts once" {
  earlier = figure("north", 2401, 1)
  policy = choosing(each(SeveralPeriods.all))
  pairs =
    compare([earlier, figure("north", 2501, 2)], store_and_period, n => [n - 100, n - 100], policy)
  expect pairs[1].counterpart == found([earlier])
}

test "repeated rows are refused or kept together" {
  repeated = [figure("north", 2401, 1), figure("north", 2401, 1)].list()
  figures = repeated + [figure("north", 2501, 3)]
  expect last_counterpart(figures, reporting) fails :several_items("north", "2401")
  expect last_counterpart(figures, Policy { ..reporting, several_items: :together }).items()
    == repeated
}

test "a step that doesn't go back is refused" {
  step = each(0, 1)
  expect compare(
    [figure("north", 2501, 1)],
    store_and_period,
    n => [n - 1, n + step],
    reporting,
  ) fails :not_earlier("2501")
}

fn message(refusal: Refusal) -> Text { "{refusal}" }

test message {
  :no_period("2053")              => "no earlier period corresponds to 2053"
  :several_periods("2152")        => "several earlier periods correspond to 2152"
  :several_items("north", "2401") => "north has several items in 2401"
  :not_earlier("2501")            => "stepping back from 2501 gave a period that isn't earlier"
  :cutoff_outside("2502")         => "the cutoff's elapsed time is outside 2502"
  :item_outside("north", "2502")  => "north has an item whose elapsed time is outside 2502"
  :chosen_twice("2552")           => "several periods of the span are compared with 2552"
  :sum_too_large                  => "a sum is too large to report"
}
