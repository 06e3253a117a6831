// Goes through a range of keys in order.

part of predictmap

// A key, and its value borrowed from the map.
pub type Entry<V: Owned> = segment.Entry<V>

// The entries of a range, in ascending order. It borrows the map, which can't change meanwhile.
pub type Scan<V: Owned> { map: read PredictMap<V>, run: segment.Run<V>, taken: Size, rest: Span }
  claim @run.is_valid() and @map.has_span(@rest)
  claim every key: Int {
    if @run.reaches(key) { @map.value_in(@rest, key) is none }
  }

// The entries from a place in one segment up to a place in the same one or a later one.
data Span { at: Size, cursor: Cursor, last: Size, end: Cursor }

type Order = ascending | descending

// Scans the entries from `low` to `high`. Both are included, so that a scan can reach the greatest
// Int. There are none if `low` is above `high`.
pub inline fn PredictMap.between(self, low: Int, high: Int) -> Scan<V> {
  claim every key: Int {
    identical(result.value_ahead(key), if low <= key <= high { @value_of(key) } else { none })
  }

  run = segment.Run<V> { base: 0, offsets: [], whole: [], values: [] }
  Scan { map: self, run, taken: 0, rest: @span(low, high, :ascending) }
}

// Scans every entry.
pub fn PredictMap.iter(self) -> Scan<V> {
  claim every key: Int { identical(result.value_ahead(key), @value_of(key)) }

  @between(Int.min_value(), Int.max_value())
}

pub Scan<V> is Iterator {
  inline fn next(edit self) -> Entry<V>? {
    // It returns the least of the entries that were ahead, and leaves the rest.
    claim if result is some(entry) {
      identical((old self).value_ahead(entry.key), some(entry.value))
    }

    claim every key: Int {
      if result is some(entry) and key >= entry.key {
        identical(
          @value_ahead(key),
          if key == entry.key { none } else { (old self).value_ahead(key) },
        )
      } else {
        (old self).value_ahead(key) is none and @value_ahead(key) is none
      }
    }

    // Most entries need only this one test, which is inlined in the caller's loop.
    if @taken >= @run.offsets.size {
      if @taken >= @run.whole.size {
        (@run, @rest) = try @map.split_run(@rest)
        @taken = 0
      }

      if @run.offsets.is_empty() {
        @taken += 1
        return Entry { key: @run.whole[@taken - 1], value: @run.values[@taken - 1] }
      }
    }

    @taken += 1
    Entry { key: @run.base + @run.offsets[@taken - 1], value: @run.values[@taken - 1] }
  }
}

fn PredictMap.span(self, low: Int, high: Int, order: Order) -> Span {
  claim @has_span(result) and @has_backward_span(result)
  claim every key: Int {
    identical(@value_in(result, key), if low <= key <= high { @value_of(key) } else { none })
  }

  if low > high {
    return Span { at: 0, cursor: Cursor {}, last: 0, end: Cursor {} }
  }

  at = @index.directory.owner_of(low)
  if order is :ascending { @segments[at].prefetch(low, high) }
  last = @index.directory.owner_of(high)
  if order is :descending { @segments[last].prefetch_back(low, high) }
  Span { at, cursor: @segments[at].cursor_at(low), last, end: @segments[last].cursor_after(high) }
}

// Returns a span's first run and what comes after it. It's given a copy of the span, so that the
// scan itself can stay in registers.
fn PredictMap.split_run(self, span: Span) -> (segment.Run<V>, Span)? {
  proved require @has_span(span)
  claim if result is some((run, rest)) {
    run.is_valid() and run.values.size > 0 and @has_span(rest) and every key: Int {
      run.comes_first(key, @value_in(span, key), @value_in(rest, key))
    }
  } else {
    every key: Int { @value_in(span, key) is none }
  }

  var rest = span
  loop {
    decreases rest.last - rest.at
    invariant @has_span(rest)
    invariant every key: Int { identical(@value_in(rest, key), @value_in(span, key)) }

    end = if rest.at == rest.last { rest.end } else { @segments[rest.at].end() }
    if @segments[rest.at].next_run(edit rest.cursor, end) is some(run) {
      prove every key in run.keys() {
        run.value_of(key) is not none and @segments[rest.at].has_slot(key)
      }

      prove every key in run.keys() { owns(@boundaries(), rest.at, key) }
      return (run, rest)
    }

    if rest.at == rest.last { return none }
    (rest.at, rest.cursor) = (rest.at + 1, Cursor {})
  }
}

// The claims above are written in these terms.

// The key's value, if the scan has yet to return it.
pub spec fn Scan.value_ahead(self, key: Int) -> V? {
  if (@run.keys().find(key) else -1) >= @taken {
    @run.value_of(key)
  } else {
    @map.value_in(@rest, key)
  }
}

spec fn PredictMap.has_span(self, span: Span) -> Bool {
  span.at <= span.last < @segments.size and @segments[span.last].is_cut(span.end)
}

spec fn PredictMap.value_in(self, span: Span, key: Int) -> V? {
  opaque

  at = owner(@boundaries(), key)
  start = if at == span.at { span.cursor } else { Cursor {} }
  end = if at == span.last { span.end } else { @segments[at].end() }
  if span.at <= at <= span.last { @segments[at].value_between(start, end, key) } else { none }
}
