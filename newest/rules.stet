// The terms that the claims about versions are written in. None of this is compiled.

part of newest

// An item, with what the caller's functions say of it.
pub spec data Version<Item, K, Reference> {
  item: Item,
  key: K,
  reference: Reference,
  revision: Int,
}

// A call's input, as versions of figures. A closure can't be kept in a record, so this holds the
// answers of the caller's functions instead.
pub spec data Feed<Item, K, Reference> {
  versions: [Version<Item, K, Reference>],
  references: References,
}

pub spec fn feed_of<Item, K, Reference>(
  items: [Item],
  key_of: fn(Item) -> K,
  reference_of: fn(Item) -> Reference,
  revision_of: fn(Item) -> Int,
  references: References,
) -> Feed<Item, K, Reference> {
  versions = items.map(item => Version {
    item,
    key: key_of(item),
    reference: reference_of(item),
    revision: revision_of(item),
  })

  Feed { versions, references }
}

pub spec fn Feed.is_same_figure<Item, K: Equal, Reference: Equal>(
  self,
  a: Version<Item, K, Reference>,
  b: Version<Item, K, Reference>,
) -> Bool {
  a.reference == b.reference and (@references == :across_input or a.key == b.key)
}

// Whether no version of the same figure has a higher revision.
pub spec fn Feed.is_newest<Item, K: Equal, Reference: Equal>(
  self,
  version: Version<Item, K, Reference>,
) -> Bool {
  every other in @versions {
    if @is_same_figure(version, other) { other.revision <= version.revision }
  }
}

// Whether a version shares its figure's highest revision with one that lies elsewhere, or whose
// item differs.
pub spec fn Feed.is_tied<Item, K: Equal, Reference: Equal>(
  self,
  version: Version<Item, K, Reference>,
  differ: fn(Item, Item) -> Bool,
) -> Bool {
  @is_newest(version) and any other in @versions {
    @is_same_figure(version, other)
      and other.revision == version.revision
      and (other.key != version.key or differ(other.item, version.item))
  }
}

// Whether `kept` has each figure just once, in a version with its highest revision.
pub spec fn Feed.is_reduced_to<Item, K: Equal, Reference: Equal>(
  self,
  kept: Feed<Item, K, Reference>,
) -> Bool {
  (every one in kept.versions { is_among(one, @versions) and @is_newest(one) })
    and (every version in @versions {
      any one in kept.versions { @is_same_figure(one, version) }
    })
    and every j in 0..kept.versions.size {
      every i in 0..j { not @is_same_figure(kept.versions[i], kept.versions[j]) }
    }
}

// Whether a rival's two items are both newest versions of one figure.
spec fn Feed.has_rival<Item, K: Equal, Reference: Equal>(self, rival: Rival<Item>) -> Bool {
  any kept in @versions {
    any other in @versions {
      identical(kept.item, rival.kept)
        and identical(other.item, rival.other)
        and @is_same_figure(kept, other)
        and @is_newest(kept)
        and @is_newest(other)
    }
  }
}

// Whether no item of the same figure has a higher revision.
spec fn is_highest<Item, Figure: Equal>(
  item: Item,
  items: [Item],
  figure_of: fn(Item) -> Figure,
  revision_of: fn(Item) -> Int,
) -> Bool {
  every other in items {
    if figure_of(other) == figure_of(item) { revision_of(other) <= revision_of(item) }
  }
}

spec fn is_highest_among<Item, Figure: Equal>(
  item: Item,
  items: [Item],
  figure_of: fn(Item) -> Figure,
  revision_of: fn(Item) -> Int,
) -> Bool {
  is_among(item, items) and is_highest(item, items, figure_of, revision_of)
}

// Unlike `has`, this doesn't use the items' own equality.
pub spec fn is_among<Item>(one: Item, items: [Item]) -> Bool {
  any item in items { identical(item, one) }
}

// Whether a period is in the span, or is chosen by one that is.
pub spec fn is_taken_in<Period: Ordered>(
  period: Period,
  span: [Period],
  step_back: fn(Period) -> List<Period>,
  policy: Policy,
) -> Bool {
  span.has(period) or any later in span { lookback.is_chosen(period, step_back(later), policy) }
}
