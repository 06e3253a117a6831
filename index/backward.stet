// Goes through a segment's entries from last to first, a run at a time. Each run still ascends.

part of segment

// Asks memory for the end of a range all at once, so that a scan only waits once.
pub inline fn Segment.prefetch_back(self, low: Int, high: Int) {
  end = min(@guess(high) + 1, @keys.size())
  @prefetch_positions(max(@guess(low) - 1, end - most_prefetched), end)
}

// Returns the last entries from `start` up to the cursor, and moves the cursor back before them.
pub inline fn Segment.previous_run(self, start: Cursor, edit cursor: Cursor) -> Run<V>? {
  from self

  while cursor.fitted > start.fitted and @values.is_hole(cursor.fitted - 1) { cursor.fitted -= 1 }

  end = cursor.fitted
  var stop = start.fitted
  if cursor.added > start.added {
    waiting = @added.keys[cursor.added - 1]
    if end <= start.fitted or waiting > @keys.at(end - 1) {
      return @waiting_run_before(start, edit cursor)
    }

    stop = @keys.rank_from(waiting, @guess(waiting))
  }

  if stop < end { @fitted_run_before(stop, edit cursor) } else { none }
}

// The waiting entries that come after the previous fitted one.
inline fn Segment.waiting_run_before(self, start: Cursor, edit cursor: Cursor) -> Run<V> {
  from self

  (at, end) = (cursor.fitted, cursor.added)
  earlier = if at > start.fitted {
    @added.keys[start.added..end].partition_point(key => key < @keys.at(at - 1))
  } else {
    0
  }

  cursor.added = start.added + earlier
  Run {
    base: 0,
    offsets: @keys.offsets[..0],
    whole: @added.keys[cursor.added..end],
    values: @added.values[cursor.added..end],
  }
}

// Some fitted entries from `stop` on, which has to be after the previous waiting one.
inline fn Segment.fitted_run_before(self, stop: Size, edit cursor: Cursor) -> Run<V> {
  from self

  values = @values.run_before(stop, cursor.fitted)
  cursor.fitted -= values.size
  @run_at(cursor.fitted, values)
}
