// Removes all the entries in a range of keys.

part of predictmap

// Removes the entries that `between` would give, and returns how many there were.
pub fn PredictMap.remove_between(edit self, low: Int, high: Int) -> ignorable Size {
  claim @is_without(old self, low, high)
  claim result == (old self).count_of(low, high) and @size == old @size - result
  claim @keeps_to_refit_size(old self)
  claim if result == 0 {
    identical(self, old self)
  } else {
    @keeps_segments_beyond(old self, low, high)
  }

  claim if @size == 0 and (old self).uses_every_segment() { @segments.size == 1 }

  count = @count_between(low, high)
  proof @ranks_rise()
  if count == 0 { return 0 }
  @cut_out(low, high)
  proof @ranks_rise()
  proof @removal_lowers_ranks(old self, low, high, Int.max_value() + 1)
  count
}

// Drops the segments that lie inside the range, and trims the one at each end.
fn PredictMap.cut_out(edit self, low: Int, high: Int) {
  proved require low <= high
  claim @is_without(old self, low, high) and @keeps_segments_beyond(old self, low, high)
  claim @has_no_new_long_segment(old self, may_grow: false)
  claim if (old self).has_small_buffers() { @has_small_buffers() }
  claim if (old self).uses_every_segment() { @uses_every_segment() }

  (first, last) = (@index.directory.owner_of(low), @index.directory.owner_of(high))
  if last > first + 1 { @drop_between(low, high) }
  spec dropped = self
  prove owner(@boundaries(), low) == first
  prove owner(@boundaries(), high) == min(last, first + 1)
  prove every key: Int {
    low <= key <= high or identical(@value_of(key), (old self).value_of(key))
  }

  prove every key in low..=high { first <= owner(@boundaries(), key) <= min(last, first + 1) }

  // A refit renumbers the later segments, so these places are counted from the end.
  after_last = @segments.size - min(last, first + 1) - 1
  is_last_refitted = last > first and @trim(high, low, high)
  spec trimmed = self
  proof @refit_size_stays_kept(dropped, old self)
  prove every key in low..=high {
    (owner(@boundaries(), key) == first) == (owner(dropped.boundaries(), key) == first)
  }

  prove owner(@boundaries(), low) == first
  prove every key: Int {
    identical(
      @value_of(key),
      if low <= key <= high and owner(@boundaries(), key) != first {
        none
      } else {
        dropped.value_of(key)
      },
    )
  }

  prove if (old self).uses_every_segment() { @segments.size == 1 or @segments[first].is_used() }
  after_first = @segments.size - first - 1
  is_first_refitted = @trim(low, low, high)
  prove @is_without(old self, low, high) and @only_replaced(old self, first, last + 1)
  proof @refit_size_stays_kept(trimmed, old self)
  spec cut = self

  // A range that only left a few holes is like so many single removals. Those wait, and a join
  // would refit them early.
  if is_first_refitted or is_last_refitted or last > first + 1 {
    @join_at_cut(first, @segments.size - after_first, @segments.size - after_last)
  }

  proof @refit_size_stays_kept(cut, old self)
}

// Drops the segments between the two that own these keys. The earlier one takes over their stretch.
fn PredictMap.drop_between(edit self, low: Int, high: Int) {
  spec limits = (old self).boundaries()
  spec start = owner(limits, low)
  spec end = owner(limits, high)
  proved require start + 1 < end
  claim identical(@segments, (old @segments)[..start + 1] + (old @segments)[end..])
  claim @boundaries() == limits[..start] + limits[end - 1..]
  claim @is_without(old self, limits[start], limits[end - 1] - 1)
  claim @has_no_new_long_segment(old self, may_grow: false)
  claim if (old self).has_small_buffers() { @has_small_buffers() }

  (first, last) = (@index.directory.owner_of(low), @index.directory.owner_of(high))
  proof sizes_add_up(@segments, first, last)
  passed = @index.tally.count_before(high, last, @segments)
    - @index.tally.count_before(low, first, @segments)
  @drop_segments(first + 1, last, passed - @segments[first].size())
}

// Removes a range's entries from the segment that owns `key`. Returns whether that refitted the
// segment.
fn PredictMap.trim(edit self, key: Int, low: Int, high: Int) -> Bool {
  spec limits = (old self).boundaries()
  spec own = owner(limits, key)
  proved require low <= high
  claim every other: Int {
    identical(
      @value_of(other),
      if low <= other <= high and owner(limits, other) == own {
        none
      } else {
        (old self).value_of(other)
      },
    )
  }

  claim @only_replaced(old self, own, own + 1) and limits[..own].is_prefix_of(@boundaries())
  claim @has_no_new_long_segment(old self, may_grow: false)
  claim if (old self).has_small_buffers() { @has_small_buffers() }
  claim @has_no_empty_piece(old self, own, own + 1)
  claim if (old @segments)[own].is_used() {
    @segments[own].is_used() or (result and @segments[own].size() == 0)
  }

  at = @index.directory.owner_of(key)
  (start, end) = (@segments[at].cursor_at(low), @segments[at].cursor_after(high))
  if @segments[at].has_many_fitted(start, end, @options.buffer_size) {
    // That many holes would only be closed again at once.
    @refit_range(at, at + 1, @options.refit_size, without: KeyRange { low, high })
    return true
  }

  lost = @segments[at].remove_range(start, end)
  @index.gap = Gap {}
  @index.tally.subtract(key, lost)
  @size -= lost
  if not @segments[at].needs_refit(@options.buffer_size) { return false }
  @refit_range(at, at + 1, @options.refit_size)
  true
}

// The claims above are written in these terms.

// Whether it has the same entries, apart from those in the range.
pub spec fn PredictMap.is_without(self, before: PredictMap<V>, low: Int, high: Int) -> Bool {
  every key: Int {
    identical(@value_of(key), if low <= key <= high { none } else { before.value_of(key) })
  }
}

// Whether all the segments are as they were, with their lines, entries and waiting edits, apart
// from those that owned part of the range and one on either side.
pub spec fn PredictMap.keeps_segments_beyond(
  self,
  before: PredictMap<V>,
  low: Int,
  high: Int,
) -> Bool {
  limits = before.boundaries()
  @only_replaced(before, owner(limits, low) - 1, owner(limits, high) + 2)
}

proof fn PredictMap.removal_lowers_ranks(
  self,
  before: PredictMap<V>,
  low: Int,
  high: Int,
  key: Int,
) {
  require @is_without(before, low, high), Int.min_value() <= low <= high, key <= Int.max_value() + 1
  decreases key - Int.min_value()
  claim @rank_of(key) == before.rank_of(key) - before.count_of(low, min(high, key - 1))

  if key > Int.min_value() { @removal_lowers_ranks(before, low, high, key - 1) }
}

proof fn PredictMap.refit_size_stays_kept(self, since: PredictMap<V>, before: PredictMap<V>) {
  require @has_no_new_long_segment(since, may_grow: false), @options == since.options
  require since.has_no_new_long_segment(before, may_grow: false)
  claim @has_no_new_long_segment(before, may_grow: false)
}
