// Pairs each item with its counterpart from an earlier period. A counterpart is found by its series
// and its period, and never by its position, so gaps and the order of the input can't shift it.
//
// The caller chooses the types of its items, series and periods. A period's `<` has to mean
// "earlier".

pub module

// The items that one series has in one period, and what they're compared with.
pub data Pair<Item, Series, Period> {
  series: Series,
  period: Period,
  items: List<Item>,
  counterpart: Counterpart<Item, Period>,
}

pub type Counterpart<Item, Period> = found(Part<Item, Period>) | missing(Gap<Period>)

// The items that the same series has in one earlier period. There's at least one.
pub data Part<Item, Period> { period: Period, items: List<Item> }

// Why a counterpart is missing.
pub type Gap<Period> =
  // The calendar has no such period, as when last year had no week 53.
  | no_period
  // The series has no item in this period.
  | no_items(Period)

// Returns a pair for each series and period that has items, sorted by series and then by period.
// `key_of` gives an item's series and period. `step_back` gives the earlier period that corresponds
// to a period, if there is one.
pub fn compare<Item: Copy, Series: Key + Ordered + Copy + Owned, Period: Key + Ordered + Copy + Owned>(
  items: [Item],
  key_of: fn(Item) -> (Series, Period),
  step_back: fn(Period) -> Period?,
) -> List<Pair<Item, Series, Period>> {
  groups = items.group_by(key_of)
  groups.keys().sorted().map(((series, period)) => {
    counterpart = look_up(groups, series, step_back(period))
    Pair { series, period, items: groups[(series, period)], counterpart }
  })
}

fn look_up<Item: Copy, Series: Key + Copy, Period: Key + Copy>(
  groups: Map<(Series, Period), List<Item>>,
  series: Series,
  earlier: Period?,
) -> Counterpart<Item, Period> {
  period = earlier else return :missing(:no_period)
  items = groups.get((series, period)) else return :missing(:no_items(period))
  :found(Part { period, items })
}
