// Goes through a range of keys from the greatest to the least.

part of predictmap

// The entries of a range, in descending order. It borrows the map, which can't change meanwhile.
pub type BackwardScan<V: Owned> {
  map: read PredictMap<V>,
  run: segment.Run<V>,
  left: Size,  // How many of the run's entries have yet to be returned.
  rest: Span,
}

// Scans the entries that `between` would, from `high` down to `low`.
pub inline fn PredictMap.backward_between(self, low: Int, high: Int) -> BackwardScan<V> {
  run = segment.Run<V> { base: 0, offsets: [], whole: [], values: [] }
  BackwardScan { map: self, run, left: 0, rest: @span(low, high, :descending) }
}

// Scans every entry, from the last to the first.
pub fn PredictMap.backward(self) -> BackwardScan<V> {
  @backward_between(Int.min_value(), Int.max_value())
}

pub BackwardScan<V> is Iterator {
  inline fn next(edit self) -> Entry<V>? {
    if @left == 0 {
      (@run, @rest) = try @map.split_last_run(@rest)
      @left = @run.values.size
    }

    @left -= 1
    key = if @left < @run.offsets.size {
      @run.base + @run.offsets[@left]
    } else {
      @run.whole[@left]
    }

    Entry { key, value: @run.values[@left] }
  }
}

// Returns a span's last run and what comes before it.
fn PredictMap.split_last_run(self, span: Span) -> (segment.Run<V>, Span)? {
  var rest = span
  loop {
    decreases rest.last - rest.at

    start = if rest.at == rest.last { rest.cursor } else { Cursor {} }
    if @segments[rest.last].previous_run(start, edit rest.end) is some(run) { return (run, rest) }
    if rest.at == rest.last { return none }
    rest.last -= 1
    rest.end = @segments[rest.last].end()
  }
}
