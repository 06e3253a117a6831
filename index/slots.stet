// Ascending keys, each with a value or a hole where its value was.

must only panic explicitly

// The keys have a list of their own, so that a search reads as little memory as it can.
pub type Slots<V: Owned> { pub readonly keys: List<Int>, values: List<V?> }
  where values.size == keys.size

pub fn Slots.new() -> Slots<V> { Slots { keys: [], values: [] } }

// The pairs may come in any order. If a key is repeated, its last value wins.
pub fn Slots.of_pairs(take pairs: List<(Int, V)>) -> Slots<V> {
  pairs.sort_by_int(pair => pair.0)
  var slots = Slots<V>.new()
  for (key, value) in take pairs {
    if slots.keys.last() == key {
      slots.values[slots.keys.size - 1] = value
    } else {
      slots.push(key, value)
    }
  }

  slots
}

pub fn Slots.value_at(self, at: Size) -> edit V? {
  require at < @keys.size

  try @values[at]
}

// Counts the keys that are less than this one.
pub fn Slots.rank(self, key: Int) -> Size { @keys.partition_point(other => other < key) }

pub fn Slots.get(self, key: Int) -> edit V? {
  at = @rank(key)
  if @keys.get(at) == key { @value_at(at) } else { none }
}

// Returns what the slot held. Passing none leaves a hole.
pub fn Slots.replace_at(edit self, at: Size, take value: V?) -> V? {
  require at < @keys.size

  replace(edit @values[at], value)
}

pub fn Slots.put(edit self, key: Int, take value: V) -> V? {
  at = @rank(key)
  if @keys.get(at) == key { return @replace_at(at, value) }
  @keys.insert(at, key)
  @values.insert(at, value)
  none
}

// Removes the key's whole slot, so the later ones move down.
pub fn Slots.remove(edit self, key: Int) -> V? {
  at = @rank(key)
  if @keys.get(at) != key { return none }
  @keys.remove(at)
  @values.remove(at)
}

// The key has to be greater than all the others.
pub fn Slots.push(edit self, key: Int, take value: V) {
  @keys.push(key)
  @values.push(value)
}

// The new keys have to be greater than all the others.
pub fn Slots.append(edit self, take more: Slots<V>) {
  @keys.append(take more.keys)
  @values.append(take more.values)
}

// Moves one slot to the end of some others, unless it's a hole, and leaves a hole behind.
pub fn Slots.move_one(edit self, at: Size, edit out: Slots<V>) {
  require at < @keys.size

  if @values[at].take() is some(value) { out.push(@keys[at], value) }
}

// Moves a range of the slots to new ones, and leaves holes behind.
pub fn Slots.move_out(edit self, start: Size, end: Size) -> Slots<V> {
  require start <= end <= @keys.size

  var values = List<V?>()
  values.reserve_exact(end - start)
  for at in start..end { values.push(@values[at].take()) }
  Slots { keys: copy @keys[start..end], values }
}
