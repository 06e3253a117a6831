// The new entries that wait in a segment, in ascending order.

// The keys have a list of their own, so that a search reads as little memory as it can.
pub type Buffer<V: Owned> { pub keys: List<Int> = [], pub values: List<V> = [] }

// Counts the keys that are less than this one.
pub inline fn Buffer.rank(self, key: Int) -> Size { @keys.partition_point(other => other < key) }

pub fn Buffer.get(self, key: Int) -> edit V? {
  at = @rank(key)
  if @keys.get(at) == key { @values[at] } else { none }
}

// Asks memory for all of a buffer of the usual size.
pub inline fn Buffer.prefetch(self) {
  for at in 0..min(@keys.size, 64) by 8 {
    @keys.prefetch(at)
    @values.prefetch(at)
  }
}

pub inline fn Buffer.insert(edit self, at: Size, key: Int, take value: V) {
  if at == @keys.size {
    @keys.push(key)
    @values.push(value)
  } else {
    @keys.insert(at, key)
    @values.insert(at, value)
  }
}

pub fn Buffer.remove(edit self, key: Int) -> V? {
  at = @rank(key)
  if @keys.get(at) != key { return none }
  @keys.remove(at)
  @values.remove(at)
}

// The claims of other modules are written in these terms.

pub spec fn Buffer.is_valid(self) -> Bool {
  @values.size == @keys.size and every at in 1..@keys.size { @keys[at - 1] < @keys[at] }
}

pub spec fn Buffer.value_of(self, key: Int) -> V? {
  if @keys.find(key) is some(at) { some(@values[at]) } else { none }
}
