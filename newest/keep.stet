// Finds the newest version of each figure.

part of newest

type Newest<Item> {
  // One version of each figure, in the input's order. Where several share the highest revision,
  // it's the first, so if they're a tie, it mustn't reach an answer.
  kept: List<Item>,
  rivals: List<Rival<Item>>,
}

// A version that was kept, and a later item that shares its figure and its revision.
type Rival<Item> { kept: read Item, other: read Item }

fn keep_newest<Item: Copy, K: Key + Copy + Owned, Reference: Key + Copy + Owned>(
  items: [Item],
  key_of: fn(Item) -> K,
  reference_of: fn(Item) -> Reference,
  revision_of: fn(Item) -> Int,
  references: References,
) -> Newest<Item> {
  spec feed = feed_of(items, key_of, reference_of, revision_of, references)
  claim feed.is_reduced_to(feed_of(result.kept, key_of, reference_of, revision_of, references))

  // A caller's step may be safe only for the periods of its own items.
  claim every one in result.kept { is_among(one, items) }

  claim every version in feed.versions {
    if feed.is_newest(version) {
      is_among(version.item, result.kept)
        or any rival in result.rivals { identical(rival.other, version.item) }
    }
  }

  claim every rival in result.rivals { is_among(rival.kept, result.kept) and feed.has_rival(rival) }

  keep_highest(items, item => identify(item, key_of, reference_of, references), revision_of)
}

// What a figure's versions have in common.
fn identify<Item, K: Owned, Reference: Owned>(
  item: Item,
  key_of: fn(Item) -> K,
  reference_of: fn(Item) -> Reference,
  references: References,
) -> (K?, Reference) {
  match references {
    :within_period => (some(key_of(item)), reference_of(item))
    :across_input => (none, reference_of(item))
  }
}

// All that `keep_newest` does once it can tell which figure an item is.
fn keep_highest<Item: Copy, Figure: Key + Copy + Owned>(
  items: [Item],
  figure_of: fn(Item) -> Figure,
  revision_of: fn(Item) -> Int,
) -> Newest<Item> {
  // Each figure is kept just once, in a version with its highest revision.
  claim every one in result.kept { is_highest_among(one, items, figure_of, revision_of) }
  claim every item in items {
    any one in result.kept { figure_of(one) == figure_of(item) }
  }

  claim every j in 0..result.kept.size {
    every i in 0..j { figure_of(result.kept[i]) != figure_of(result.kept[j]) }
  }

  // Any other version with that revision is its rival, and nothing else is.
  claim every item in items {
    if is_highest(item, items, figure_of, revision_of) {
      is_among(item, result.kept) or any rival in result.rivals { identical(rival.other, item) }
    }
  }

  claim every rival in result.rivals {
    is_among(rival.kept, result.kept)
      and figure_of(rival.other) == figure_of(rival.kept)
      and is_highest_among(rival.other, items, figure_of, revision_of)
  }

  highest = highest_revisions(items, figure_of, revision_of)
  var kept = Map<Figure, read Item>(), rivals = List<Rival<Item>>()
  for at, item in items {
    invariant every figure, one in kept {
      figure_of(one) == figure and is_highest_among(one, items, figure_of, revision_of)
    }

    invariant every done in items[..at] {
      if is_highest(done, items, figure_of, revision_of) {
        kept.get(figure_of(done)) is some(one)
          and (identical(one, done) or any rival in rivals { identical(rival.other, done) })
      }
    }

    invariant every rival in rivals {
      kept.get(figure_of(rival.other)) is some(one)
        and identical(one, rival.kept)
        and is_highest_among(rival.other, items, figure_of, revision_of)
    }

    figure = figure_of(item)
    if highest.get(figure) != revision_of(item) { continue }
    match kept.get(figure) {
      none => kept[figure] = item
      some(first) => rivals.push(Rival { kept: first, other: item })
    }
  }

  versions = kept.map((_, item) => copy item)
  prove every i in 0..versions.size { figure_of(versions[i]) == kept.keys()[i] }
  Newest { kept: versions, rivals }
}

fn highest_revisions<Item, Figure: Key + Copy + Owned>(
  items: [Item],
  figure_of: fn(Item) -> Figure,
  revision_of: fn(Item) -> Int,
) -> Map<Figure, Int> {
  claim every item in items {
    result.get(figure_of(item)) is some(revision) and revision >= revision_of(item)
  }

  claim every figure, revision in result {
    any item in items { figure_of(item) == figure and revision_of(item) == revision }
  }

  var highest = Map<Figure, Int>()
  for item in items {
    revision = revision_of(item)
    edit so_far = highest.get_or_insert(figure_of(item), revision)
    so_far = max(so_far, revision)
  }

  highest
}
