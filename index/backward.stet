// Goes through a segment's entries from last to first, a run at a time. Each run still ascends.

part of segment

// Asks memory for the end of a range all at once, so that a scan only waits once.
pub inline fn Segment.prefetch_back(self, low: Int, high: Int) {
  end = min(@guess(high) + 1, @keys.size())
  @prefetch_positions(max(@guess(low) - 1, end - most_prefetched), end)
}

// Returns the last entries from `start` up to the cursor, and moves the cursor back before them.
pub inline fn Segment.previous_run(self, start: Cursor, edit cursor: Cursor) -> Run<V>? {
  from self
  proved require @is_back_cut(start), @has_place(cursor)
  claim @has_place(cursor)
  claim if result is some(run) {
    @is_last_run(run, start, cursor, old cursor)
  } else {
    every key: Int { @value_between(start, old cursor, key) is none }
  }

  while cursor.fitted > start.fitted and @values.is_hole(cursor.fitted - 1) { cursor.fitted -= 1 }

  prove every key: Int {
    identical(@value_between(start, cursor, key), @value_between(start, old cursor, key))
  }

  end = cursor.fitted
  var stop = start.fitted
  if cursor.added > start.added {
    waiting = @added.keys[cursor.added - 1]
    if end <= start.fitted or waiting > @keys.at(end - 1) {
      return @waiting_run_before(start, edit cursor)
    }

    stop = @keys.rank_from(waiting, @guess(waiting))
  }

  if stop < end { @fitted_run_before(stop, edit cursor, proof_only(start)) } else { none }
}

// The waiting entries that come after the previous fitted one.
inline fn Segment.waiting_run_before(self, start: Cursor, edit cursor: Cursor) -> Run<V> {
  from self
  proved require @is_back_cut(start), @has_place(cursor), cursor.added > start.added
  proved require cursor.fitted <= start.fitted
    or @added.keys[cursor.added - 1] > @keys.list()[cursor.fitted - 1]
  claim @has_place(cursor) and @is_last_run(result, start, cursor, old cursor)

  (at, end) = (cursor.fitted, cursor.added)
  earlier = if at > start.fitted {
    @added.keys[start.added..end].partition_point(key => key < @keys.at(at - 1))
  } else {
    0
  }

  cursor.added = start.added + earlier
  (whole, values) = (@added.keys[cursor.added..end], @added.values[cursor.added..end])
  run = Run { base: 0, offsets: @keys.offsets[..0], whole, values }
  prove cursor.added < end and run.keys() == whole
  prove every key: Int {
    identical(
      run.value_of(key),
      if whole[0] <= key <= whole[whole.size - 1] { @added.value_of(key) } else { none },
    )
  }

  // The prover only needs this for some types of value, so `--prune` would wrongly drop it.
  prove every key in @keys.list() {
    key < whole[0] or @is_after(old cursor, key) or not @is_after(start, key)
  }

  // The same goes for this one.
  prove every key in whole {
    @is_after(start, key)
      and not @is_after(old cursor, key)
      and identical(@value_of(key), @added.value_of(key))
  }

  run
}

// Some fitted entries from `stop` on, which has to be after the previous waiting one.
inline fn Segment.fitted_run_before(
  self,
  stop: Size,
  edit cursor: Cursor,
  start: ProofOnly<Cursor>,
) -> Run<V> {
  from self
  proved require @is_back_cut(start), @has_place(cursor), start.fitted <= stop < cursor.fitted
  proved require @values.list()[cursor.fitted - 1] is not none
  proved require cursor.added <= start.added or @keys.list()[stop] > @added.keys[cursor.added - 1]
  claim @has_place(cursor) and @is_last_run(result, start, cursor, old cursor)

  values = @values.run_before(stop, cursor.fitted)
  cursor.fitted -= values.size
  @run_at(cursor.fitted, values)
}

// The claims above, and a backward scan's, are written in these terms.

// Whether no fitted key before this place is above a waiting key that's after it.
pub spec fn Segment.is_back_cut(self, cursor: Cursor) -> Bool {
  @has_place(cursor)
    and (cursor.fitted == 0
      or cursor.added == @added.keys.size
      or @keys.list()[cursor.fitted - 1] < @added.keys[cursor.added])
}

// Whether the entries up to `end` are those up to `previous`, and then those of the run.
pub spec fn Segment.is_last_run(
  self,
  run: Run<V>,
  start: Cursor,
  previous: Cursor,
  end: Cursor,
) -> Bool {
  run.is_valid() and run.values.size > 0 and every key: Int {
    run.comes_last(key, @value_between(start, end, key), @value_between(start, previous, key))
  }
}

pub spec fn Run.reaches_back(self, key: Int) -> Bool {
  @keys().first() is some(first) and key >= first
}

// Whether a key's value in a whole range is split rightly between the rest and this run.
pub spec fn Run.comes_last(self, key: Int, in_all: V?, in_rest: V?) -> Bool {
  if @reaches_back(key) {
    identical(in_all, @value_of(key)) and in_rest is none
  } else {
    identical(in_all, in_rest)
  }
}
