// Ascending keys, each with a value or a hole where its value was.

// The keys have a list of their own, so that a search reads as little memory as it can.
pub type Slots<V: Owned> { pub readonly keys: List<Int>, pub readonly values: List<V?> }
  where values.size == keys.size
  tested claim is_ascending(@keys)

pub fn Slots.new() -> Slots<V> { Slots { keys: [], values: [] } }

// The pairs may come in any order. If a key is repeated, its last value wins.
pub fn Slots.of_pairs(take pairs: List<(Int, V)>) -> Slots<V> {
  tested claim result.is_full() and result.keys.size <= old pairs.size
  tested claim every key: Int { identical(result.value_of(key), last_value(old pairs, key)) }

  pairs.sort_by_int(pair => pair.0)

  var slots = Slots<V>.new()
  for (key, value) in take pairs {
    if slots.keys.last() == key {
      _ = slots.replace_at(slots.keys.size - 1, value)
    } else {
      slots.push(key, value)
    }
  }

  slots
}

pub fn Slots.value_at(self, at: Size) -> edit V? {
  require at < @keys.size

  try @values[at]
}

// Counts the keys that are less than this one.
pub fn Slots.rank(self, key: Int) -> Size {
  tested claim is_rank(@keys, key, result)

  @keys.partition_point(other => other < key)
}

pub fn Slots.get(self, key: Int) -> edit V? {
  at = @rank(key)
  if @keys.get(at) == key { @value_at(at) } else { none }
}

// Returns what the slot held. Passing none leaves a hole.
pub fn Slots.replace_at(edit self, at: Size, take value: V?) -> V? {
  require at < @keys.size
  tested claim @keys == old @keys and identical(@values, (old @values).with_item_at(at, old value))
  tested claim identical(result, (old @values)[at])
  tested claim @differs_only_at(old self, @keys[at], old value)

  replace(edit @values[at], value)
}

pub fn Slots.put(edit self, key: Int, take value: V) -> V? {
  tested claim identical(result, (old self).value_of(key))
  tested claim @differs_only_at(old self, key, some(old value))
  tested claim every other in @keys { other == key or (old @keys).has(other) }
  tested claim if (old self).is_full() {
    @is_full() and @keys.size == old @keys.size + Int(result is none)
  }

  at = @rank(key)
  if @keys.get(at) == key { return @replace_at(at, value) }
  @keys.insert(at, key)
  @values.insert(at, value)
  none
}

// Removes the key's whole slot, so the later ones move down.
pub fn Slots.remove(edit self, key: Int) -> V? {
  tested claim identical(result, (old self).value_of(key))
  tested claim @differs_only_at(old self, key, none)
  tested claim every other in @keys { (old @keys).has(other) }
  tested claim if (old self).is_full() {
    @is_full() and @keys.size == old @keys.size - Int(result is not none)
  }

  at = @rank(key)
  if @keys.get(at) != key { return none }
  @keys.remove(at)
  @values.remove(at)
}

fn Slots.push(edit self, key: Int, take value: V) {
  proved require every other in @keys { other < key }
  tested claim @keys == old @keys + [key] and identical(@values, old @values + [some(old value)])
  tested claim @differs_only_at(old self, key, some(old value))

  @keys.push(key)
  @values.push(value)
}

pub fn Slots.append(edit self, take more: Slots<V>) {
  proved require every key in @keys {
    every later in more.keys { key < later }
  }

  tested claim @keys == old @keys + old more.keys
    and identical(@values, old @values + old more.values)
  tested claim every key: Int {
    identical(@value_of(key), (old self).value_of(key) else (old more).value_of(key))
  }

  @keys.append(take more.keys)
  @values.append(take more.values)
}

// Appends the entries of two others in order, and leaves out their holes.
pub fn Slots.append_merged(edit self, take left: Slots<V>, take right: Slots<V>) {
  proved require @is_full()
  proved require every key in right.keys { not left.keys.has(key) }
  proved require every key in @keys {
    left.keys.all(later => key < later) and right.keys.all(later => key < later)
  }

  tested claim @is_full()
    and @keys.size == old @keys.size + filled(old left.values) + filled(old right.values)
  tested claim every key: Int {
    identical(
      @value_of(key),
      (old self).value_of(key) else (old left).value_of(key) else (old right).value_of(key),
    )
  }

  var in_left: Size = 0, in_right: Size = 0
  while in_left < left.keys.size or in_right < right.keys.size {
    decreases left.keys.size - in_left + right.keys.size - in_right

    if in_right == right.keys.size
        or (in_left < left.keys.size and left.keys[in_left] < right.keys[in_right]) {
      if left.values[in_left].take() is some(value) { @push(left.keys[in_left], value) }
      in_left += 1
    } else {
      if right.values[in_right].take() is some(value) { @push(right.keys[in_right], value) }
      in_right += 1
    }
  }
}

// Moves a range of the slots to new ones, and leaves holes behind.
pub fn Slots.move_out(edit self, start: Size, end: Size) -> Slots<V> {
  require start <= end <= @keys.size
  tested claim result.keys == @keys[start..end]
    and identical(result.values, (old @values)[start..end])
  tested claim @keys == old @keys
    and every at in end..@keys.size { identical(@values[at], (old @values)[at]) }

  var values = List<V?>()
  values.reserve_exact(end - start)
  for at in start..end { values.push(@values[at].take()) }
  Slots { keys: copy @keys[start..end], values }
}

// The claims above are written in these terms.

pub spec fn is_ascending(keys: [Int]) -> Bool {
  every j in 0..keys.size {
    every i in 0..j { keys[i] < keys[j] }
  }
}

// Whether the keys that are less than this one are just the first `rank` of them.
pub spec fn is_rank(keys: [Int], key: Int, rank: Int) -> Bool {
  0 <= rank <= keys.size and every at in 0..keys.size { (keys[at] < key) == (at < rank) }
}

pub spec fn Slots.value_of(self, key: Int) -> V? {
  if @keys.find(key) is some(at) { @values[at] } else { none }
}

pub spec fn Slots.is_full(self) -> Bool {
  every value in @values { value is not none }
}

pub spec fn Slots.differs_only_at(self, before: Slots<V>, key: Int, value: V?) -> Bool {
  every other: Int {
    identical(@value_of(other), if other == key { value } else { before.value_of(other) })
  }
}

pub spec fn Slots.keeps_from(self, before: Slots<V>, start: Int) -> Bool {
  @keys == before.keys
    and every at in 0..@keys.size { at < start or identical(@values[at], before.values[at]) }
}

// The key's value, if it's in the slot at `start` or a later one.
pub spec fn Slots.value_from(self, key: Int, start: Int) -> V? {
  if @keys.find(key) is some(at) and at >= start { @values[at] } else { none }
}

spec fn filled<V: Exact>(values: [V?]) -> Int { values.size - values.count(value => value is none) }

// The value in the last pair that has this key.
pub spec fn last_value<V: Exact>(pairs: [(Int, V)], key: Int) -> V? {
  if pairs.find_last_where(pair => pair.0 == key) is some(at) { some(pairs[at].1) } else { none }
}
