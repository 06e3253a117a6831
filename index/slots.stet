// Ascending keys, each with a value or a hole where its value was.

must only panic explicitly

// The keys have a list of their own, so that a search reads as little memory as it can.
pub type Slots<V: Owned> { pub readonly keys: List<Int>, values: List<V?> }
  where values.size == keys.size

pub fn Slots.new() -> Slots<V> { Slots { keys: [], values: [] } }

// The pairs may come in any order. If a key is repeated, its last value wins.
pub fn Slots.of_pairs(take pairs: List<(Int, V)>) -> Slots<V> {
  pairs.sort_by_int(pair => pair.0)
  var slots = Slots<V>.new()
  for (key, value) in take pairs {
    if slots.keys.last() == key {
      slots.values[slots.keys.size - 1] = value
    } else {
      slots.push(key, value)
    }
  }

  slots
}

pub fn Slots.value_at(self, at: Size) -> edit V? {
  require at < @keys.size

  try @values[at]
}

// The key has to be greater than all the others.
pub fn Slots.push(edit self, key: Int, take value: V) {
  @keys.push(key)
  @values.push(value)
}

// Moves a range of the slots to new ones, and leaves holes behind.
pub fn Slots.move_out(edit self, start: Size, end: Size) -> Slots<V> {
  require start <= end <= @keys.size

  var values = List<V?>()
  values.reserve_exact(end - start)
  for at in start..end { values.push(@values[at].take()) }
  Slots { keys: copy @keys[start..end], values }
}
