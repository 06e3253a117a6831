// Removes all the entries in a range of keys.

part of predictmap

// Removes the entries that `between` would give, and returns how many there were.
pub fn PredictMap.remove_between(edit self, low: Int, high: Int) -> ignorable Size {
  count = @count_between(low, high)
  if count == 0 { return 0 }

  // This also clears away any distant segments that single removals have left empty.
  if count == @size {
    self = PredictMap.new(@error, @options)
    return count
  }

  (first, last) = (@directory.owner_of(low), @directory.owner_of(high))
  if last > first + 1 { @drop_between(low, high) }

  // A refit renumbers the later segments, so these places are counted from the end.
  after_last = @segments.size - min(last, first + 1) - 1
  is_last_worn = last > first and @trim(high, low, high)
  after_first = @segments.size - first - 1
  is_first_worn = @trim(low, low, high)
  if is_first_worn or is_last_worn or last > first + 1 {
    @join_scraps(first, @segments.size - after_first, @segments.size - after_last)
  }

  count
}

// Drops the segments between the two that own these keys. The earlier one takes over their stretch.
fn PredictMap.drop_between(edit self, low: Int, high: Int) {
  (first, last) = (@directory.owner_of(low), @directory.owner_of(high))
  lost: Size = @count_before(high, last) - @count_before(low, first) - @segments[first].size()
  (@gap, @next_removal) = (Gap {}, (0, 0))
  @size -= lost
  @directory.replace(first, last - 1, [])
  @segments.remove_range(first + 1, last)
  @tally.replace(first, last, lost, @segments, @directory.boundaries)
}

// Removes a range's entries from the segment that owns `key`. Returns whether that refitted the
// segment or emptied it.
fn PredictMap.trim(edit self, key: Int, low: Int, high: Int) -> Bool {
  at = @directory.owner_of(key)
  (start, end) = (@segments[at].cursor_at(low), @segments[at].cursor_after(high))
  values = @segments[at].values

  // That many holes would only be closed again at once.
  if end.fitted - start.fitted > @options.buffer_size
      and values.count_before(end.fitted) - values.count_before(start.fitted)
        > @options.buffer_size {
    @refit_without(at, at + 1, @options.refit_size, low, high)
    return true
  }

  lost = @segments[at].remove_range(start, end)
  @gap = Gap {}
  @size -= lost
  @tally.subtract(key, lost)
  if not @segments[at].needs_refit(@options.buffer_size) {
    return lost > 0 and @segments[at].size() == 0
  }

  @refit_range(at, at + 1, @options.refit_size)
  true
}

// Joins short segments where one line fits both, or what removals leave would pile up. The two
// trimmed segments are now those from `start` up to `seam`, and from there up to `end`.
fn PredictMap.join_scraps(edit self, start: Size, seam: Size, end: Size) {
  @join_if_short(end)
  if seam < end { @join_if_short(seam) }
  @join_if_short(start)
}

// Tries this segment, if there is one, with the one before it.
fn PredictMap.join_if_short(edit self, at: Size) {
  if 0 < at < @segments.size and @is_short(at - 1) and @is_short(at) and @can_join(at - 1) {
    @refit_range(at - 1, at + 1, @options.refit_size)
  }
}
