// Goes through a range of keys in order.

part of predictmap

// A key, and its value borrowed from the map.
pub type Entry<V: Owned> = segment.Entry<V>

// The entries of a range, in ascending order. It borrows the map, which can't change meanwhile.
pub type Scan<V: Owned> { map: read PredictMap<V>, run: segment.Run<V>, taken: Size, rest: Span }

// The entries from a place in one segment up to a place in the same one or a later one.
data Span { at: Size, cursor: Cursor, last: Size, end: Cursor }

// Scans the entries from `low` to `high`. Both are included, so that a scan can reach the greatest
// Int. There are none if `low` is above `high`.
pub inline fn PredictMap.between(self, low: Int, high: Int) -> Scan<V> {
  tested claim every key: Int {
    identical(result.value_ahead(key), if low <= key <= high { @value_of(key) } else { none })
  }

  run = segment.Run<V> { base: 0, offsets: [], whole: [], values: [] }
  Scan { map: self, run, taken: 0, rest: @span(low, high) }
}

// Scans every entry.
pub fn PredictMap.iter(self) -> Scan<V> {
  tested claim every key: Int { identical(result.value_ahead(key), @value_of(key)) }

  @between(Int.min_value(), Int.max_value())
}

pub Scan<V> is Iterator {
  inline fn next(edit self) -> Entry<V>? {
    // It returns the least of the entries that were ahead, and leaves the rest.
    tested claim if result is some(entry) {
      identical((old self).value_ahead(entry.key), some(entry.value))
    }

    tested claim every key: Int {
      if result is some(entry) and key >= entry.key {
        identical(
          @value_ahead(key),
          if key == entry.key { none } else { (old self).value_ahead(key) },
        )
      } else {
        (old self).value_ahead(key) is none and @value_ahead(key) is none
      }
    }

    // Most entries need only this one test, which is inlined in the caller's loop.
    if @taken >= @run.offsets.size {
      if @taken >= @run.whole.size {
        (@run, @rest) = try @map.split_run(@rest)
        @taken = 0
      }

      if @run.offsets.is_empty() {
        @taken += 1
        return Entry { key: @run.whole[@taken - 1], value: @run.values[@taken - 1] }
      }
    }

    @taken += 1
    Entry { key: @run.base + @run.offsets[@taken - 1], value: @run.values[@taken - 1] }
  }
}

fn PredictMap.span(self, low: Int, high: Int) -> Span {
  if low > high {
    return Span { at: 0, cursor: Cursor {}, last: 0, end: Cursor {} }
  }

  at = @directory.owner_of(low)
  @segments[at].prefetch(low, high)
  last = @directory.owner_of(high)
  Span { at, cursor: @segments[at].cursor_at(low), last, end: @segments[last].cursor_after(high) }
}

// Returns a span's first run and what comes after it. It's given a copy of the span, so that the
// scan itself can stay in registers.
fn PredictMap.split_run(self, span: Span) -> (segment.Run<V>, Span)? {
  var rest = span
  loop {
    end = if rest.at == rest.last { rest.end } else { @segments[rest.at].end() }
    if @segments[rest.at].next_run(edit rest.cursor, end) is some(run) { return (run, rest) }
    if rest.at == rest.last { return none }
    (rest.at, rest.cursor) = (rest.at + 1, Cursor {})
  }
}

// The key's value, if the scan has yet to return it.
pub spec fn Scan.value_ahead(self, key: Int) -> V? {
  at = owner(@map.directory.boundaries, key)
  is_in_run = any i in @taken..@run.values.size {
    key == if @run.offsets.is_empty() { @run.whole[i] } else { @run.base + @run.offsets[i] }
  }

  is_in_rest = @rest.at <= at <= @rest.last
    and (at > @rest.at or @map.segments[at].is_after(@rest.cursor, key))
    and (at < @rest.last or not @map.segments[at].is_after(@rest.end, key))
  if is_in_run or is_in_rest { @map.value_of(key) } else { none }
}
