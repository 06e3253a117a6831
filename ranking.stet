// Counts entries by their order, and finds them by it.

part of predictmap

// Counts the entries that have smaller keys. The key itself needn't be in the map.
pub fn PredictMap.rank(self, key: Int) -> Size {
  at = @directory.owner_of(key)
  segment = @segments[at]
  cursor = segment.cursor_at(key)
  @count_before(key, at) + segment.count_before(cursor)
}

// Counts the entries that `between` would give.
pub fn PredictMap.count_between(self, low: Int, high: Int) -> Size {
  if low > high { return 0 }
  (first, last) = (@directory.owner_of(low), @directory.owner_of(high))
  (start, end) = (@segments[first].cursor_at(low), @segments[last].cursor_after(high))
  between = if first == last { 0 } else { @count_before(high, last) - @count_before(low, first) }
  between + @segments[last].count_before(end) - @segments[first].count_before(start)
}

// The entry that has this many others before it, or none if there aren't that many.
pub fn PredictMap.at_rank(self, rank: Int) -> Entry<V>? {
  if not 0 <= rank < @size { return none }
  (at, in_segment) = @tally.find(rank, @segments)
  @segments[at].entry_at(in_segment)
}

pub fn PredictMap.first(self) -> Entry<V>? { @at_or_after(Int.min_value()) }

pub fn PredictMap.last(self) -> Entry<V>? { @at_or_before(Int.max_value()) }

// The entry with the greatest key that's at most this one.
pub fn PredictMap.at_or_before(self, key: Int) -> Entry<V>? {
  at = @directory.owner_of(key)
  segment = @segments[at]
  segment.last_before(segment.cursor_after(key)) else @at_rank(@count_before(key, at) - 1)
}

// The entry with the least key that's at least this one.
pub fn PredictMap.at_or_after(self, key: Int) -> Entry<V>? {
  at = @directory.owner_of(key)
  segment = @segments[at]
  segment.first_after(segment.cursor_at(key)) else @at_rank(@count_before(key, at) + segment.size())
}

// Counts the entries before segment `at`, which owns the key.
inline fn PredictMap.count_before(self, key: Int, at: Size) -> Int {
  proved require at < @segments.size

  @tally.count_before(key, at, @segments)
}
