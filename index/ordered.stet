// The terms in which claims speak of sorted keys and their values. None of this is compiled.

pub spec fn is_ascending(keys: [Int]) -> Bool {
  every j in 0..keys.size {
    every i in 0..j { keys[i] < keys[j] }
  }
}

// Whether the keys that are less than this one are just the first `rank` of them.
pub spec fn is_rank(keys: [Int], key: Int, rank: Int) -> Bool {
  0 <= rank <= keys.size and every at in 0..keys.size { (keys[at] < key) == (at < rank) }
}

// The number of ascending keys that are less than this one.
pub spec fn rank_in(keys: [Int], key: Int) -> Int {
  opaque

  claim 0 <= result <= keys.size
  claim if is_ascending(keys) { is_rank(keys, key, result) }

  keys.find_where(other => other >= key) else keys.size
}

// The value that's in the same position as the key.
pub spec fn look_up<V: Owned>(keys: [Int], values: [V], key: Int) -> V? {
  if keys.find(key) is some(at) and at < values.size { some(values[at]) } else { none }
}

// The same, among values that may have holes.
pub spec fn look_up_live<V: Owned>(keys: [Int], values: [V?], key: Int) -> V? {
  if keys.find(key) is some(at) and at < values.size { values[at] } else { none }
}

// The same items, as a list that could have holes.
pub spec fn filled<V: Owned>(items: [V]) -> [V?] {
  opaque

  claim result.size == items.size
  claim every at in 0..items.size { identical(result[at], some(items[at])) }

  items.map(item => some(item))
}

pub proof fn parts_ascend(keys: [Int], later: [Int]) {
  require is_ascending(keys + later)
  claim is_ascending(keys) and is_ascending(later)
  claim every key in keys {
    every other in later { key < other }
  }
}

pub proof fn look_up_joined<V: Owned>(keys: [Int], values: [V], more_keys: [Int], more: [V]) {
  require keys.size == values.size
  claim every key: Int {
    identical(
      look_up(keys + more_keys, values + more, key),
      look_up(keys, values, key) else look_up(more_keys, more, key),
    )
  }
}

pub proof fn one_more_key(keys: [Int], key: Int) {
  require is_ascending(keys)
  claim rank_in(keys, key + 1) == rank_in(keys, key) + Int(keys.has(key))
  claim if keys.has(key) { keys.find(key) == rank_in(keys, key) }
}

pub proof fn look_up_without<V: Owned>(keys: [Int], values: [V], start: Int, end: Int) {
  spec rest = values[..start] + values[end..]

  require is_ascending(keys), keys.size == values.size, 0 <= start <= end <= keys.size

  claim every key: Int {
    identical(
      look_up(keys[..start] + keys[end..], rest, key),
      if start <= (keys.find(key) else -1) < end { none } else { look_up(keys, values, key) },
    )
  }

  // The prover only needs this for some types of value, so `--prune` would wrongly drop it.
  proof {
    look_up_joined(keys[..start], values[..start], keys[end..], values[end..])
    look_up_joined(keys[..start], values[..start], keys[start..end], values[start..end])
    look_up_joined(keys[..end], values[..end], keys[end..], values[end..])
    prove identical(values[..start] + values[start..end], values[..end])
    prove identical(values[..end] + values[end..], values)
  }
}
