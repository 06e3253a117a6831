// Counts entries by their order, and finds them by it.

part of predictmap

// Counts the entries that have smaller keys. The key itself needn't be in the map.
pub fn PredictMap.rank(self, key: Int) -> Size {
  claim result == @rank_of(key)

  proof @ranks_add_up(key)
  proof @ranks_rise()
  at = @index.directory.owner_of(key)
  cursor = @segments[at].cursor_at(key)
  @index.tally.count_before(key, at, @segments) + @segments[at].count_before(cursor)
}

// Counts the entries that `between` would give.
pub fn PredictMap.count_between(self, low: Int, high: Int) -> Size {
  claim result == @count_of(low, high)

  if low > high { return 0 }
  proof @ranks_add_up(low)
  proof @ranks_add_up(high)
  proof @ranks_rise()
  (first, last) = (@index.directory.owner_of(low), @index.directory.owner_of(high))
  (start, end) = (@segments[first].cursor_at(low), @segments[last].cursor_after(high))
  passed = if first == last {
    0
  } else {
    @index.tally.count_before(high, last, @segments)
      - @index.tally.count_before(low, first, @segments)
  }

  passed + @segments[last].count_before(end) - @segments[first].count_before(start)
}

// The entry that has this many others before it, or none if there's no such entry.
pub fn PredictMap.at_rank(self, rank: Int) -> Entry<V>? {
  claim (result is not none) == (0 <= rank < @size)
  claim if result is some(entry) { @holds(entry) and @rank_of(entry.key) == rank }

  if not 0 <= rank < @size { return none }
  (at, in_segment) = @index.tally.find(rank, @segments)
  entry = @segments[at].entry_at(in_segment)
  prove owner(@boundaries(), entry.key) == at
  proof @ranks_add_up(entry.key)
  entry
}

// The entry with the least key, or none if the map is empty.
pub fn PredictMap.first(self) -> Entry<V>? {
  claim @is_first_from(result, Int.min_value())

  @at_or_after(Int.min_value())
}

// The entry with the greatest key, or none if the map is empty.
pub fn PredictMap.last(self) -> Entry<V>? {
  claim @is_last_up_to(result, Int.max_value())

  @at_or_before(Int.max_value())
}

// The entry with the greatest key that's at most this one, if there is one.
pub fn PredictMap.at_or_before(self, key: Int) -> Entry<V>? {
  claim @is_last_up_to(result, key)

  segment = @segments[@index.directory.owner_of(key)]
  if segment.last_before(segment.cursor_after(key)) is some(entry) {
    prove segment.has_slot(entry.key) and entry.key <= key
    prove every other in entry.key..key + 1 {
      owner(@boundaries(), other) == owner(@boundaries(), key)
    }

    return entry
  }

  proof @ranks_rise()
  @at_rank(@count_between(Int.min_value(), key) - 1)
}

// The entry with the least key that's at least this one, if there is one.
pub fn PredictMap.at_or_after(self, key: Int) -> Entry<V>? {
  claim @is_first_from(result, key)

  segment = @segments[@index.directory.owner_of(key)]
  if segment.first_after(segment.cursor_at(key)) is some(entry) {
    prove segment.has_slot(entry.key) and entry.key >= key
    prove every other in key..entry.key + 1 {
      owner(@boundaries(), other) == owner(@boundaries(), key)
    }

    return entry
  }

  proof @ranks_rise()
  @at_rank(@rank(key))
}

// The claims above are written in these terms.

// Counts the smaller keys that have a value, by trying every one.
pub spec fn PredictMap.rank_of(self, key: Int) -> Int {
  decreases key - Int.min_value()

  if key <= Int.min_value() { 0 } else { @rank_of(key - 1) + Int(@value_of(key - 1) is not none) }
}

pub spec fn PredictMap.count_of(self, low: Int, high: Int) -> Int {
  if low > high { 0 } else { @rank_of(high + 1) - @rank_of(low) }
}

pub spec fn PredictMap.holds(self, entry: Entry<V>) -> Bool {
  identical(@value_of(entry.key), some(entry.value))
}

pub spec fn PredictMap.is_first_from(self, found: Entry<V>?, low: Int) -> Bool {
  if found is some(entry) {
    entry.key >= low and @holds(entry) and @has_none(low, entry.key - 1)
  } else {
    @has_none(low, Int.max_value())
  }
}

pub spec fn PredictMap.is_last_up_to(self, found: Entry<V>?, high: Int) -> Bool {
  if found is some(entry) {
    entry.key <= high and @holds(entry) and @has_none(entry.key + 1, high)
  } else {
    @has_none(Int.min_value(), high)
  }
}

pub spec fn PredictMap.has_none(self, low: Int, high: Int) -> Bool {
  every key: Int {
    if low <= key <= high { @value_of(key) is none }
  }
}

// A key's rank is the entries in the earlier segments, and then its rank in its own.
proof fn PredictMap.ranks_add_up(self, key: Int) {
  spec at = owner(@boundaries(), key)

  require Int.min_value() <= key <= Int.max_value()
  decreases key - Int.min_value()

  claim @rank_of(key) == sum_before(@index.tally.sizes, at) + @segments[at].rank_of(key)
  claim @rank_of(key + 1) == sum_before(@index.tally.sizes, at) + @segments[at].rank_of(key + 1)

  previous = owner(@boundaries(), key - 1)
  if key > Int.min_value() { @ranks_add_up(key - 1) }

  // At a boundary, all of one segment's entries are earlier, and none of the next one's.
  prove previous == at or (previous == at - 1 and @boundaries()[previous] == key)
  @segments[previous].outer_ranks(key)
  @segments[at].outer_ranks(key)
  @segments[at].one_more_key(key)
}

pub proof fn PredictMap.rank_stays(self, key: Int, later: Int) {
  require Int.min_value() <= key <= later <= Int.max_value() + 1, @has_none(key, later - 1)
  decreases later - key
  claim @rank_of(later) == @rank_of(key)

  if key < later { @rank_stays(key, later - 1) }
}

// Each entry adds one to the rank of every later key, and there are `size` of them.
pub proof fn PredictMap.ranks_rise(self) {
  claim @rank_of(Int.max_value() + 1) == @size
  claim every key in Int.min_value()..Int.max_value() + 2 {
    every later in key..Int.max_value() + 2 {
      0 <= @rank_of(key)
        and @rank_of(key) + Int(key < later and @value_of(key) is not none) <= @rank_of(later)
    }
  }

  last = @segments.size - 1
  @ranks_add_up(Int.max_value())
  @segments[last].outer_ranks(Int.max_value() + 1)
  sums.one_more_item(@index.tally.sizes, last)
}
