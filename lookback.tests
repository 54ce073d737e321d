// A month is numbered as in 2503, which is March 2025.
data Figure { store: Text, month: Int, amount: Int }

fn figure(store: Str, month: Int, amount: Int) -> Figure { Figure { store, month, amount } }

fn store_and_month(figure: Figure) -> (Text, Int) { (figure.store, figure.month) }

fn year_on_year(figures: [Figure]) -> List<Pair<Figure, Text, Int>> {
  compare(figures, store_and_month, month => month - 100)
}

test "a missing month shifts no other pairing" {
  january = figure("north", 2401, 10)
  march = figure("north", 2403, 30)
  this_year = [figure("north", 2501, 11), figure("north", 2502, 22), figure("north", 2503, 33)]
  expect year_on_year([january, march].list() + this_year).map(pair => pair.counterpart) == [
    :missing(:no_items(2301)),
    :missing(:no_items(2303)),
    :found(Part { period: 2401, items: [january] }),
    :missing(:no_items(2402)),
    :found(Part { period: 2403, items: [march] }),
  ]
}

test "another series never stands in" {
  pairs = year_on_year([figure("north", 2401, 10), figure("south", 2501, 11)])
  expect pairs[1].series == "south" and pairs[1].counterpart == :missing(:no_items(2401))
}

test "a figure of zero is found like any other" {
  zero = figure("north", 2401, 0)
  pairs = year_on_year([zero, figure("north", 2501, 11)])
  expect pairs[1].counterpart == :found(Part { period: 2401, items: [zero] })
}

test "pairs are sorted by series and then by period" {
  pairs =
    year_on_year([figure("south", 2401, 1), figure("north", 2501, 2), figure("north", 2401, 3)])
  expect pairs.map(pair => (pair.series, pair.period, pair.items[0].amount))
    == [("north", 2401, 3), ("north", 2501, 2), ("south", 2401, 1)]
}

expect year_on_year([]) == []
