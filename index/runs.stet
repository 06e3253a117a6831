// Goes through a segment's entries in order, a run at a time.

part of segment

// A place in a segment's order: the number of fitted slots and of added ones that come before it.
pub data Cursor { fitted: Size = 0, added: Size = 0 }

pub data Entry<V: Owned> { key: Int, value: read V }

// Some entries in a row, whose values are side by side. As in Keys, one list of keys is empty.
pub data Run<V: Owned> { base: Int, offsets: [u32], whole: [Int], values: [V] }

// Past this many entries, the processor has seen for itself that a scan is coming.
const most_prefetched = 256

// The place just before the first key that's at least this one.
pub inline fn Segment.cursor_at(self, key: Int) -> Cursor {
  claim @is_cut(result) and @is_place_of(result, key)
  claim every other: Int {
    @is_after(result, other) == (@has_slot(other) and other >= key)
  }

  Cursor { fitted: @keys.rank_near(key, @guess(key)), added: @added.rank(key) }
}

// The place just after the last key that's at most this one.
pub inline fn Segment.cursor_after(self, key: Int) -> Cursor {
  claim @is_cut(result) and @is_place_of(result, key + 1)
  claim every other: Int {
    @is_after(result, other) == (@has_slot(other) and other > key)
  }

  if key == Int.max_value() { @end() } else { @cursor_at(key + 1) }
}

pub inline fn Segment.end(self) -> Cursor {
  Cursor { fitted: @keys.size(), added: @added.keys.size }
}

// Asks memory for the start of a range all at once, so that a scan only waits once.
pub inline fn Segment.prefetch(self, low: Int, high: Int) {
  start = @guess(low) - 1
  @prefetch_positions(start, min(min(@guess(high) + 1, start + most_prefetched), @keys.size()))
}

inline fn Segment.prefetch_positions(self, start: Int, end: Int) {
  require -(1 << 60) <= start <= 1 << 60, -(1 << 60) <= end <= 1 << 60

  for at in start..end + 16 by 16 {
    @keys.offsets.prefetch(min(at, end))
    @values.items.prefetch(min(at, end))
    @values.items.prefetch(min(at + 8, end))
  }
}

// Returns the first entries from the cursor up to `end`, and moves the cursor past them.
pub inline fn Segment.next_run(self, edit cursor: Cursor, end: Cursor) -> Run<V>? {
  from self
  proved require @is_cut(end)
  claim if result is some(run) {
    run.is_valid() and run.values.size > 0 and @is_first_run(run, old cursor, cursor, end)
  } else {
    every key: Int { @value_between(old cursor, end, key) is none }
  }

  while cursor.fitted < end.fitted and @values.is_hole(cursor.fitted) { cursor.fitted += 1 }

  prove every key: Int {
    identical(@value_between(cursor, end, key), @value_between(old cursor, end, key))
  }

  at = cursor.fitted
  var stop = end.fitted
  if cursor.added < end.added {
    waiting = @added.keys[cursor.added]
    if at >= end.fitted or waiting < @keys.at(at) { return @waiting_run(edit cursor, end) }
    stop = @keys.rank_from(waiting, @guess(waiting))
  }

  if at < stop { @fitted_run(edit cursor, stop, proof_only(end)) } else { none }
}

// The waiting entries that come before the next fitted one.
inline fn Segment.waiting_run(self, edit cursor: Cursor, end: Cursor) -> Run<V> {
  from self
  proved require @is_cut(end), cursor.added < end.added
  proved require cursor.fitted >= end.fitted
    or @added.keys[cursor.added] < @keys.list()[cursor.fitted]
  claim result.is_valid()
    and result.values.size > 0
    and @is_first_run(result, old cursor, cursor, end)

  at = cursor.fitted
  waiting = @added.keys[cursor.added..end.added]
  count = if at < end.fitted {
    waiting.partition_point(key => key < @keys.at(at))
  } else {
    waiting.size
  }

  values = @added.values[cursor.added..][..count]
  cursor.added += count
  run = Run { base: 0, offsets: @keys.offsets[..0], whole: waiting[..count], values }
  prove count > 0 and run.keys() == @added.keys[old cursor.added..cursor.added]
  prove every key: Int {
    identical(
      run.value_of(key),
      if waiting[0] <= key <= waiting[count - 1] { @added.value_of(key) } else { none },
    )
  }

  // The prover only needs this for some types of value, so `--prune` would wrongly drop it.
  prove every key in @keys.list() {
    key > waiting[count - 1] or @is_after(end, key) or not @is_after(old cursor, key)
  }

  // The same goes for this one.
  prove every key in waiting[..count] {
    @is_after(old cursor, key)
      and not @is_after(end, key)
      and identical(@value_of(key), @added.value_of(key))
  }

  run
}

// Some fitted entries before `stop`, which has to be before the next waiting one.
inline fn Segment.fitted_run(
  self,
  edit cursor: Cursor,
  stop: Size,
  end: ProofOnly<Cursor>,
) -> Run<V> {
  from self
  proved require @is_cut(end),
    cursor.fitted < stop <= end.fitted,
    @values.list()[cursor.fitted] is not none
  proved require cursor.added >= end.added or @keys.list()[stop - 1] < @added.keys[cursor.added]
  claim result.is_valid()
    and result.values.size > 0
    and @is_first_run(result, old cursor, cursor, end)

  at = cursor.fitted
  values = @values.run(at, stop)
  cursor.fitted += values.size
  @run_at(at, values)
}

// Pairs some values with the fitted keys from `at` on.
inline fn Segment.run_at(self, at: Size, values: [V]) -> Run<V> {
  spec last = at + values.size - 1
  proved require at <= last < @keys.size()
  proved require every i in 0..values.size { identical(@values.list()[at + i], some(values[i])) }
  claim result.is_valid() and identical(result.values, values)
  claim result.keys() == @keys.list()[at..last + 1]
  claim every key: Int {
    identical(
      result.value_of(key),
      if @keys.list()[at] <= key <= @keys.list()[last] { @fitted_value_of(key) } else { none },
    )
  }

  end = at + values.size
  run = if @keys.whole.is_empty() {
    Run { base: @keys.base, offsets: @keys.offsets[at..end], whole: @keys.whole, values }
  } else {
    Run { base: 0, offsets: @keys.offsets, whole: @keys.whole[at..end], values }
  }

  prove run.keys() == @keys.list()[at..end]
  prove every i in at..end {
    identical(@values.list()[i], some(values[i - at])) and run.keys()[i - at] == @keys.list()[i]
  }

  run
}

// The claims above, and a scan's, are written in these terms.

pub spec fn Segment.is_after(self, cursor: Cursor, key: Int) -> Bool {
  (@keys.list().find(key) else -1) >= cursor.fitted
    or (@added.keys.find(key) else -1) >= cursor.added
}

// Whether just the keys that are less than this one come before the place.
pub spec fn Segment.is_place_of(self, cursor: Cursor, key: Int) -> Bool {
  cursor.fitted == rank_in(@keys.list(), key) and cursor.added == rank_in(@added.keys, key)
}

pub spec fn Segment.has_place(self, cursor: Cursor) -> Bool {
  cursor.fitted <= @keys.size() and cursor.added <= @added.keys.size
}

// Whether no waiting key before this place is above a fitted key that's after it.
pub spec fn Segment.is_cut(self, cursor: Cursor) -> Bool {
  @has_place(cursor)
    and (cursor.added == 0
      or cursor.fitted == @keys.size()
      or @added.keys[cursor.added - 1] < @keys.list()[cursor.fitted])
}

pub spec fn Segment.value_between(self, start: Cursor, end: Cursor, key: Int) -> V? {
  if @is_after(start, key) and not @is_after(end, key) { @value_of(key) } else { none }
}

// Whether the entries from `start` are those of the run, and then those from `next`.
pub spec fn Segment.is_first_run(
  self,
  run: Run<V>,
  start: Cursor,
  next: Cursor,
  end: Cursor,
) -> Bool {
  every key: Int {
    run.comes_first(key, @value_between(start, end, key), @value_between(next, end, key))
  }
}

pub spec fn Run.keys(self) -> [Int] { listed(@base, @offsets, @whole) }

pub spec fn Run.value_of(self, key: Int) -> V? { look_up(@keys(), @values, key) }

pub spec fn Run.is_valid(self) -> Bool {
  (@offsets.is_empty() or @whole.is_empty())
    and @keys().size == @values.size
    and is_ascending(@keys())
    and every key in @keys() { key <= Int.max_value() }
}

pub spec fn Run.reaches(self, key: Int) -> Bool { @keys().last() is some(last) and key <= last }

// Whether a key's value in a whole range is split rightly between this run and the rest.
pub spec fn Run.comes_first(self, key: Int, in_all: V?, in_rest: V?) -> Bool {
  if @reaches(key) {
    identical(in_all, @value_of(key)) and in_rest is none
  } else {
    identical(in_all, in_rest)
  }
}
