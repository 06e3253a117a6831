// Counts entries by their order, and finds them by it.

part of predictmap

// Counts the entries that have smaller keys. The key itself needn't be in the map.
pub fn PredictMap.rank(self, key: Int) -> Size {
  at = @directory.owner_of(key)
  segment = @segments[at]
  @count_before(key, at) + segment.count_before(segment.cursor_at(key))
}

// Counts the entries that `between` would give.
pub fn PredictMap.count_between(self, low: Int, high: Int) -> Size {
  if low > high { return 0 }
  (if high == Int.max_value() { @size } else { @rank(high + 1) }) - @rank(low)
}

// Counts the entries before segment `at`, which owns the key.
inline fn PredictMap.count_before(self, key: Int, at: Size) -> Int {
  proved require at < @segments.size

  @tally.count_before(key, at, @segments, segment => segment.size())
}
