// Groups items by a key, in the key's order. Results and refusals that follow that order can't
// depend on the input's.

part of lookback

// Within a group, items keep their input order.
fn sorted_groups<T: Copy, K: Key + Ordered + Copy + Owned>(
  items: [T],
  key_of: fn(T) -> K,
) -> List<(K, List<T>)> {
  claim every j in 0..result.size {
    every i in 0..j { result[i].0 < result[j].0 }
  }

  claim every item in items {
    any group in result { group.0 == key_of(item) }
  }

  claim every group in result {
    any item in items { group.0 == key_of(item) }
  }

  claim every group in result {
    identical(group.1, items.filter(item => key_of(item) == group.0))
  }

  groups = in_key_order(group_items(items, key_of).into_list())
  prove every group in groups {
    any item in items { group.0 == key_of(item) }
  } by {
    spec own = items.filter(item => key_of(item) == group.0)
    prove own.size > 0
    prove items.has(own[0]) and key_of(own[0]) == group.0
  }

  groups
}

// A caller that also looks groups up by their keys keeps this map, and gets the list that
// `sorted_groups` would give from `sorted_copy`.
fn group_items<T: Copy, K: Key + Copy + Owned>(items: [T], key_of: fn(T) -> K) -> Map<K, List<T>> {
  claim every item in items { result.has(key_of(item)) }
  claim every key, group in result {
    group.size > 0 and identical(group, items.filter(item => key_of(item) == key))
  }

  items.group_by(key_of)
}

fn sorted_copy<K: Key + Ordered + Copy, V: Copy>(groups: Map<K, V>) -> List<(K, V)> {
  claim every j in 0..result.size {
    every i in 0..j { result[i].0 < result[j].0 }
  }

  claim every group in result { groups.has(group.0) and identical(groups[group.0], group.1) }
  claim every key, _ in groups {
    any group in result { group.0 == key }
  }

  in_key_order(groups.map((key, group) => (copy key, copy group)))
}

fn in_key_order<K: Ordered + Copy, V>(take groups: List<(K, V)>) -> List<(K, V)> {
  var sorted = groups
  sorted.sort_by(group => group.0)
  sorted
}
