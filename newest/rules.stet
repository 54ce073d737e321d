// The terms that the claims about versions are written in. None of this is compiled.

part of newest

pub spec fn is_same_figure<Item, K: Equal, Reference: Equal>(
  a: Item,
  b: Item,
  key_of: fn(Item) -> K,
  reference_of: fn(Item) -> Reference,
  references: References,
) -> Bool {
  reference_of(a) == reference_of(b) and (references == :across_input or key_of(a) == key_of(b))
}

// Whether no version of an item's figure has a higher revision.
pub spec fn is_newest<Item, K: Equal, Reference: Equal>(
  item: Item,
  items: [Item],
  key_of: fn(Item) -> K,
  reference_of: fn(Item) -> Reference,
  revision_of: fn(Item) -> Int,
  references: References,
) -> Bool {
  every other in items {
    if is_same_figure(item, other, key_of, reference_of, references) {
      revision_of(other) <= revision_of(item)
    }
  }
}

// Whether an item shares its figure's highest revision with a version that lies elsewhere, or
// differs from it.
pub spec fn is_tied<Item, K: Equal, Reference: Equal>(
  item: Item,
  items: [Item],
  key_of: fn(Item) -> K,
  reference_of: fn(Item) -> Reference,
  revision_of: fn(Item) -> Int,
  references: References,
  differs: fn(Item) -> Bool,
) -> Bool {
  is_newest(item, items, key_of, reference_of, revision_of, references) and any other in items {
    is_same_figure(item, other, key_of, reference_of, references)
      and revision_of(other) == revision_of(item)
      and (key_of(other) != key_of(item) or differs(other))
  }
}

// Whether `kept` has each figure of `items` just once, in a version with its highest revision.
pub spec fn are_newest_of<Item, K: Equal, Reference: Equal>(
  kept: [Item],
  items: [Item],
  key_of: fn(Item) -> K,
  reference_of: fn(Item) -> Reference,
  revision_of: fn(Item) -> Int,
  references: References,
) -> Bool {
  (every one in kept {
    is_among(one, items) and is_newest(one, items, key_of, reference_of, revision_of, references)
  })
    and (every item in items {
      any one in kept { is_same_figure(one, item, key_of, reference_of, references) }
    })
    and every j in 0..kept.size {
      every i in 0..j {
        not is_same_figure(kept[i], kept[j], key_of, reference_of, references)
      }
    }
}

// Whether a rival's other item is a newest version of the same figure as the one that was kept.
spec fn is_rival<Item, K: Equal, Reference: Equal>(
  rival: Rival<Item>,
  items: [Item],
  key_of: fn(Item) -> K,
  reference_of: fn(Item) -> Reference,
  revision_of: fn(Item) -> Int,
  references: References,
) -> Bool {
  is_among(rival.other, items)
    and is_newest(rival.other, items, key_of, reference_of, revision_of, references)
    and is_same_figure(rival.kept, rival.other, key_of, reference_of, references)
}

// Unlike `has`, this doesn't use the items' own equality.
pub spec fn is_among<Item>(one: Item, items: [Item]) -> Bool {
  any item in items { identical(item, one) }
}

// Whether a period is in the span, or is chosen by one that is.
pub spec fn is_taken_in<Period: Ordered>(
  period: Period,
  span: [Period],
  step_back: fn(Period) -> List<Period>,
  policy: Policy,
) -> Bool {
  span.has(period) or any later in span { lookback.is_chosen(period, step_back(later), policy) }
}
