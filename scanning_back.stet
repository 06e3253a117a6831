// Goes through a range of keys from the greatest to the least.

part of predictmap

// The entries of a range, in descending order. It borrows the map, which can't change meanwhile.
pub type BackwardScan<V: Owned> {
  map: read PredictMap<V>,
  run: segment.Run<V>,
  left: Size,  // How many of the run's entries have yet to be returned.
  rest: Span,
}
  claim @run.is_valid() and @left <= @run.values.size and @map.has_backward_span(@rest)
  claim every key: Int {
    if @run.reaches_back(key) { @map.value_in(@rest, key) is none }
  }

// Scans the entries that `between` would, from `high` down to `low`.
pub inline fn PredictMap.backward_between(self, low: Int, high: Int) -> BackwardScan<V> {
  claim every key: Int {
    identical(result.value_ahead(key), if low <= key <= high { @value_of(key) } else { none })
  }

  run = segment.Run<V> { base: 0, offsets: [], whole: [], values: [] }
  BackwardScan { map: self, run, left: 0, rest: @span(low, high, :descending) }
}

// Scans every entry, from the last to the first.
pub fn PredictMap.backward(self) -> BackwardScan<V> {
  claim every key: Int { identical(result.value_ahead(key), @value_of(key)) }

  @backward_between(Int.min_value(), Int.max_value())
}

pub BackwardScan<V> is Iterator {
  inline fn next(edit self) -> Entry<V>? {
    // It returns the greatest of the entries that were ahead, and leaves the rest.
    claim if result is some(entry) {
      identical((old self).value_ahead(entry.key), some(entry.value))
    }

    claim every key: Int {
      if result is some(entry) and key <= entry.key {
        identical(
          @value_ahead(key),
          if key == entry.key { none } else { (old self).value_ahead(key) },
        )
      } else {
        (old self).value_ahead(key) is none and @value_ahead(key) is none
      }
    }

    if @left == 0 {
      (@run, @rest) = try @map.split_last_run(@rest)
      @left = @run.values.size
    }

    @left -= 1
    key = if @left < @run.offsets.size {
      @run.base + @run.offsets[@left]
    } else {
      @run.whole[@left]
    }

    Entry { key, value: @run.values[@left] }
  }
}

// Returns a span's last run and what comes before it.
fn PredictMap.split_last_run(self, span: Span) -> (segment.Run<V>, Span)? {
  proved require @has_backward_span(span)
  claim if result is some((run, rest)) {
    run.is_valid() and run.values.size > 0 and @has_backward_span(rest) and every key: Int {
      run.comes_last(key, @value_in(span, key), @value_in(rest, key))
    }
  } else {
    every key: Int { @value_in(span, key) is none }
  }

  var rest = span
  loop {
    decreases rest.last - rest.at
    invariant @has_backward_span(rest)
    invariant every key: Int { identical(@value_in(rest, key), @value_in(span, key)) }

    start = if rest.at == rest.last { rest.cursor } else { Cursor {} }
    if @segments[rest.last].previous_run(start, edit rest.end) is some(run) {
      prove every key in run.keys() {
        run.value_of(key) is not none and @segments[rest.last].has_slot(key)
      }

      prove every key in run.keys() { owns(@boundaries(), rest.last, key) }
      return (run, rest)
    }

    if rest.at == rest.last { return none }
    rest.last -= 1
    rest.end = @segments[rest.last].end()
  }
}

// The claims above are written in these terms.

// The key's value, if the scan has yet to return it.
pub spec fn BackwardScan.value_ahead(self, key: Int) -> V? {
  if (@run.keys().find(key) else @left) < @left {
    @run.value_of(key)
  } else {
    @map.value_in(@rest, key)
  }
}

spec fn PredictMap.has_backward_span(self, span: Span) -> Bool {
  span.at <= span.last < @segments.size
    and @segments[span.at].is_back_cut(span.cursor)
    and @segments[span.last].has_place(span.end)
}
