// Counts a segment's entries in order, and finds them by that count.

part of segment

// Counts the entries before a place.
pub inline fn Segment.count_before(self, cursor: Cursor) -> Int {
  proved require @is_cut(cursor)

  @values.count_before(cursor.fitted) + cursor.added
}

// The entry that has this many others before it.
pub inline fn Segment.entry_at(self, rank: Size) -> Entry<V> {
  proved require rank < @size()

  @values.items.prefetch(rank)
  added = if @added.keys.is_empty() { 0 } else { @waiting_among_first(rank) }
  fitted = if rank - added < @values.items.size {
    @values.position_at(rank - added)
  } else {
    @keys.size()
  }

  @first_after(Cursor { fitted, added }) else panic("the rank is below the size")
}

// The first entry after a place.
pub inline fn Segment.first_after(self, cursor: Cursor) -> Entry<V>? {
  at = @values.first_from(cursor.fitted) else return @waiting_entry(cursor.added)
  if @added.keys.get(cursor.added) is some(key) and key < @keys.at(at) {
    return @waiting_entry(cursor.added)
  }

  @fitted_entry(at)
}

// The last entry before a place.
pub inline fn Segment.last_before(self, cursor: Cursor) -> Entry<V>? {
  at = @values.last_before(cursor.fitted) else return @waiting_entry(cursor.added - 1)
  if @added.keys.get(cursor.added - 1) is some(key) and key > @keys.at(at) {
    return @waiting_entry(cursor.added - 1)
  }

  @fitted_entry(at)
}

inline fn Segment.fitted_entry(self, at: Size) -> Entry<V>? {
  Entry { key: @keys.at(at), value: try @values.get(at) }
}

inline fn Segment.waiting_entry(self, at: Int) -> Entry<V>? {
  Entry { key: try @added.keys.get(at), value: @added.values[at] }
}

// Counts the waiting keys among the first few entries.
inline fn Segment.waiting_among_first(self, count: Size) -> Size {
  // The waiting edits only move an entry so far, and that's usually enough to settle it.
  (earliest, latest) = (count - @added.keys.size, count + @values.hole_count())
  var low: Size = if earliest > 0 { @added.rank(@keys.at(earliest - 1)) } else { 0 }
  var high: Size = if latest < @keys.size() {
    @added.rank(@keys.at(latest))
  } else {
    @added.keys.size
  }

  (low, high) = (max(low, count - @values.items.size), min(high, count))
  while low < high {
    middle = (low + high) / 2
    if @added.keys[middle] < @keys.at(@values.position_at(count - middle - 1)) {
      low = middle + 1
    } else {
      high = middle
    }
  }

  low
}
