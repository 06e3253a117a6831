// The new entries that wait in a segment, in ascending order.

import ./ordered { is_ascending, is_rank, look_up }
import ./splicing { Splice, are_splices, spliced }
import ./values { Values }

// The keys have a list of their own, so that a search reads as little memory as it can.
pub type Buffer<V: Owned> { pub readonly keys: List<Int> = [], pub readonly values: List<V> = [] }
  claim @values.size == @keys.size and is_ascending(@keys)

pub fn Buffer.new() -> Buffer<V> { Buffer {} }

// Counts the keys that are less than this one.
pub inline fn Buffer.rank(self, key: Int) -> Size {
  claim result <= @keys.size
  claim is_rank(@keys, key, result)

  @keys.partition_point(other => other < key)
}

pub fn Buffer.get(self, key: Int) -> edit V? { @values[try @position_of(key)] }

// `get` lends a place, so its index can only rest on a plain test like the last one here.
inline fn Buffer.position_of(self, key: Int) -> Size? {
  claim if result is some(at) { at < @values.size }
  claim result == @keys.find(key)

  at = @rank(key)
  if @keys.get(at) != key { return none }
  if at < @values.size { at } else { never }
}

// Asks memory for all of a buffer of the usual size.
pub inline fn Buffer.prefetch(self) {
  for at in 0..min(@keys.size, 64) by 8 {
    @keys.prefetch(at)
    @values.prefetch(at)
  }
}

pub inline fn Buffer.insert(edit self, at: Size, key: Int, take value: V) {
  proved require is_rank(@keys, key, at), not @keys.has(key)
  claim @keys == (old @keys)[..at] + [key] + (old @keys)[at..]
  claim @differs_only_at(old self, key, some(old value))

  if at == @keys.size {
    @keys.push(key)
    @values.push(value)
  } else {
    @keys.insert(at, key)
    @values.insert(at, value)
  }
}

pub inline fn Buffer.replace(edit self, at: Size, take value: V) -> V {
  require at < @keys.size
  claim identical(some(result), (old self).value_of(@keys[at]))
  claim @differs_only_at(old self, @keys[at], some(old value))

  replace(edit @values[at], value)
}

pub inline fn Buffer.remove(edit self, key: Int) -> V? {
  claim identical(result, (old self).value_of(key)) and @differs_only_at(old self, key, none)
  claim if result is none { identical(self, old self) } else { @keys.size == old @keys.size - 1 }
  claim every other in @keys { (old @keys).has(other) }

  at = @rank(key)
  if @keys.get(at) != key { return none }
  @keys.remove(at)
  @values.remove(at)
}

pub fn Buffer.remove_range(edit self, start: Size, end: Size) {
  proved require start <= end <= @keys.size
  claim @keys.size == old @keys.size - (end - start)
  claim every key in @keys { (old @keys).has(key) }
  claim every key: Int {
    identical(
      @value_of(key),
      if start <= ((old @keys).find(key) else -1) < end { none } else { (old self).value_of(key) },
    )
  }

  // The prover only needs this for some types of value, so `--prune` would wrongly drop it.
  proof ordered.look_up_without(@keys, @values, start, end)
  @keys.remove_range(start, end)
  @values.remove_range(start, end)
}

// Moves all its values in among the fitted ones, and forgets their keys.
pub inline fn Buffer.move_into(edit self, edit fitted: Values<V>, splices: [Splice]) {
  proved require fitted.hole_count() == 0, are_splices(splices, fitted.items.size, @keys.size)
  claim @keys.is_empty() and fitted.hole_count() == 0
  claim identical(fitted.items, spliced(old fitted.items, old @values, splices))

  fitted.splice_in(splices, edit @values)
  @keys.clear()
}

pub fn Buffer.shrink_to_fit(edit self) {
  claim identical(self, old self)

  @keys.shrink_to_fit()
  @values.shrink_to_fit()
}

// The claims above are written in these terms.

pub spec fn Buffer.value_of(self, key: Int) -> V? { look_up(@keys, @values, key) }

pub spec fn Buffer.differs_only_at(self, before: Buffer<V>, key: Int, value: V?) -> Bool {
  every other: Int {
    identical(@value_of(other), if other == key { value } else { before.value_of(other) })
  }
}
