// Counts a segment's entries in order, and finds them by that count or by their neighbors.

part of segment

// Counts the entries before a place.
pub inline fn Segment.count_before(self, cursor: Cursor) -> Int {
  proved require @has_place(cursor)
  claim result == @values.rank_at(cursor.fitted) + cursor.added

  @values.count_before(cursor.fitted) + cursor.added
}

// Whether more than `limit` fitted entries lie between two places.
pub inline fn Segment.has_many_fitted(self, start: Cursor, end: Cursor, limit: Size) -> Bool {
  proved require @has_place(start), @has_place(end)

  end.fitted - start.fitted > limit
    and @values.count_before(end.fitted) - @values.count_before(start.fitted) > limit
}

// The entry that has this many others before it.
pub inline fn Segment.entry_at(self, rank: Size) -> Entry<V> {
  proved require rank < @size()
  claim identical(@value_of(result.key), some(result.value)) and @rank_of(result.key) == rank

  @values.items.prefetch(rank)
  waiting = if @added.keys.is_empty() { 0 } else { @waiting_among_first(rank) }
  proof @values.ranks_are_right()
  if rank - waiting < @values.items.size {
    at = @values.position_at(rank - waiting)
    if waiting == @added.keys.size or @keys.at(at) < @added.keys[waiting] {
      prove waiting == 0 or @added.keys[waiting - 1] < @keys.list()[at]
      prove rank_in(@added.keys, @keys.list()[at]) == waiting
      prove rank_in(@keys.list(), @keys.list()[at]) == at
      return @fitted_entry(at)
    }

    prove rank_in(@keys.list(), @added.keys[waiting]) <= at
  }

  prove rank_in(@added.keys, @added.keys[waiting]) == waiting
  @waiting_entry(waiting)
}

// The first entry after a place.
pub inline fn Segment.first_after(self, cursor: Cursor) -> Entry<V>? {
  proved require @has_place(cursor)
  claim if result is some(entry) {
    @is_after(cursor, entry.key)
      and identical(@value_of(entry.key), some(entry.value))
      and every key: Int {
        key >= entry.key or not @is_after(cursor, key) or @value_of(key) is none
      }
  }

  is_any_waiting = cursor.added < @added.keys.size
  if @values.first_from(cursor.fitted) is some(at)
      and (not is_any_waiting or @keys.at(at) < @added.keys[cursor.added]) {
    return @fitted_entry(at)
  }

  if is_any_waiting { @waiting_entry(cursor.added) } else { none }
}

// The last entry before a place.
pub inline fn Segment.last_before(self, cursor: Cursor) -> Entry<V>? {
  proved require @has_place(cursor)
  claim if result is some(entry) {
    not @is_after(cursor, entry.key)
      and identical(@value_of(entry.key), some(entry.value))
      and every key: Int {
        key <= entry.key or @is_after(cursor, key) or @value_of(key) is none
      }
  }

  is_any_waiting = cursor.added > 0
  if @values.last_before(cursor.fitted) is some(at)
      and (not is_any_waiting or @keys.at(at) > @added.keys[cursor.added - 1]) {
    return @fitted_entry(at)
  }

  if is_any_waiting { @waiting_entry(cursor.added - 1) } else { none }
}

inline fn Segment.fitted_entry(self, at: Size) -> Entry<V> {
  proved require at < @keys.size(), @values.list()[at] is not none
  claim result.key == @keys.list()[at] and identical(@value_of(result.key), some(result.value))

  Entry { key: @keys.at(at), value: @values.get(at) else never }
}

inline fn Segment.waiting_entry(self, at: Size) -> Entry<V> {
  proved require at < @added.keys.size
  claim result.key == @added.keys[at] and identical(@value_of(result.key), some(result.value))

  Entry { key: @added.keys[at], value: @added.values[at] }
}

// Counts the waiting keys among the first few entries.
inline fn Segment.waiting_among_first(self, count: Size) -> Size {
  proved require count < @size()
  claim result <= min(count, @added.keys.size) and count - result <= @values.items.size
  claim result == 0 or @waiting_rank(result - 1) < count
  claim result == @added.keys.size or @waiting_rank(result) >= count

  // The waiting edits only move an entry so far from its rank, and that's usually enough to settle
  // it.
  (earliest, latest) = (count - @added.keys.size, count + @values.hole_count())
  least = if earliest > 0 { @added.rank(@keys.at(earliest - 1)) } else { 0 }
  most = if latest < @keys.size() { @added.rank(@keys.at(latest)) } else { @added.keys.size }
  proof @values.ranks_are_right()
  prove least == 0 or rank_in(@keys.list(), @added.keys[least - 1]) < earliest
  prove most == @added.keys.size or rank_in(@keys.list(), @added.keys[most]) >= latest

  var low: Size = max(least, count - @values.items.size), high: Size = min(most, count)
  proof if high < low { @waiting_ranks_rise(high, low - 1) }
  while low < high {
    decreases high - low
    invariant count - @values.items.size <= low <= high <= min(count, @added.keys.size)
    invariant low == 0 or @waiting_rank(low - 1) < count
    invariant high == @added.keys.size or @waiting_rank(high) >= count

    middle = (low + high) / 2
    at = @values.position_at(count - middle - 1)
    prove (@added.keys[middle] < @keys.list()[at])
      == (rank_in(@keys.list(), @added.keys[middle]) <= at)
    if @added.keys[middle] < @keys.at(at) { low = middle + 1 } else { high = middle }
  }

  low
}

// The claims above, and the map's, are written in these terms.

// The number of entries that have smaller keys.
pub spec fn Segment.rank_of(self, key: Int) -> Int {
  @values.rank_at(rank_in(@keys.list(), key)) + rank_in(@added.keys, key)
}

spec fn Segment.waiting_rank(self, at: Int) -> Int {
  @values.rank_at(rank_in(@keys.list(), @added.keys.get(at) else 0)) + at
}

proof fn Segment.waiting_ranks_rise(self, at: Int, later: Int) {
  require 0 <= at <= later < @added.keys.size
  claim @waiting_rank(at) <= @waiting_rank(later)

  @values.ranks_are_right()
}

pub proof fn Segment.one_more_key(self, key: Int) {
  claim @rank_of(key + 1) == @rank_of(key) + Int(@value_of(key) is not none)

  ordered.one_more_key(@keys.list(), key)
  ordered.one_more_key(@added.keys, key)
}

pub proof fn Segment.outer_ranks(self, key: Int) {
  claim if every other: Int { other >= key or not @has_slot(other) } { @rank_of(key) == 0 }
  claim if every other: Int { other < key or not @has_slot(other) } { @rank_of(key) == @size() }

  @values.ranks_are_right()
  prove every other in @keys.list() { @has_slot(other) }
  prove every other in @added.keys { @has_slot(other) }
}
