// Replaces a few segments in a row with newly fitted ones.

part of predictmap

fn PredictMap.refit_if_needed(edit self, at: Size) {
  require at < @segments.size
  tested claim @has_same_entries(old self) and @keeps_distant_segments(old self, at)
  tested claim if every other, segment in old @segments {
    other == at or segment.pending() <= @options.buffer_size
  } {
    @has_small_buffers()
  }

  if @segments[at].needs_refit(@options.buffer_size) { _ = @refit_around(at) }
}

// Refits a segment, and returns the position of the first one that it changed. A short neighbor is
// taken in too, or the scraps that refits and removals leave would pile up.
fn PredictMap.refit_around(edit self, at: Size) -> Size {
  require at < @segments.size
  tested claim @has_same_entries(old self)
  tested claim at - 1 <= result <= at
  tested claim result < @segments.size
  tested claim @only_refitted(old self, result, at + 1) or @only_refitted(old self, result, at + 2)

  if @segments[at].extend_along_line() { return at }
  start = if at > 0 and @is_short(at - 1) { at - 1 } else { at }
  end = if at + 1 < @segments.size and @is_short(at + 1) { at + 2 } else { at + 1 }
  @refit_range(start, end, @options.refit_size)
  start
}

fn PredictMap.is_short(self, at: Size) -> Bool {
  require at < @segments.size

  @segments[at].fitted.keys.size * 2 <= @options.refit_size
}

// Replaces some segments with new ones, which own the same stretch of keys.
fn PredictMap.refit_range(edit self, start: Size, end: Size, max_size: Size) {
  require start < end <= @segments.size, max_size > 0
  tested claim @has_same_entries(old self)
  tested claim @only_refitted(old self, start, end)

  slots = gather(edit @segments[start..end], @boundaries[start..end - 1])

  part = PredictMap.fit(slots, @error, @options, max_size)

  @boundaries.replace_range(start, end - 1, take part.boundaries)
  @segments.replace_range(start, end, take part.segments)
}

// Cuts the slots into as few segments as the error and the size allow.
fn PredictMap.fit(
  take slots: Slots<V>,
  error: Size,
  options: Options,
  max_size: Size,
) -> PredictMap<V> {
  require max_size > 0
  proved require slots.is_full()
  tested claim result.error == error
    and result.options == options
    and result.size == old slots.keys.size
  tested claim every key: Int { identical(result.value_of(key), (old slots).value_of(key)) }
  tested claim every segment in result.segments { segment.pending() == 0 }
  tested claim every segment in result.segments {
    every key: Int {
      if segment.has_slot(key) { (old slots.keys).has(key) }
    }
  }

  tested claim every boundary in result.boundaries {
    (old slots.keys).has(boundary) and old slots.keys[0] < boundary
  }

  var boundaries = List<Int>(), segments = List<Box<Segment<V>>>(), start: Size = 0
  keys = Keys.of(slots.keys, key => key) else panic("the keys are ascending")
  for piece in fit.cut(keys, error, max_size) {
    if start > 0 { boundaries.push(slots.keys[start]) }
    segments.push(Box.of(Segment.fit(edit slots, start, error, piece)))
    start += piece.size
  }

  PredictMap { error, options, size: slots.keys.size, boundaries, segments }
}

// Moves the entries out of some segments in a row.
fn gather<V: Owned>(edit segments: [Box<Segment<V>>], boundaries: [Int]) -> Slots<V> {
  proved require segments.size == boundaries.size + 1 and is_ascending(boundaries)
  proved require every at, segment in segments { keeps_to(segment, boundaries, at) }
  tested claim result.is_full() and result.keys.size == total_size(old segments)
  tested claim every key: Int {
    identical(result.value_of(key), (old segments)[owner(boundaries, key)].value_of(key))
  }

  tested claim every key in result.keys { (old segments)[owner(boundaries, key)].has_slot(key) }

  var slots = Slots<V>.new()
  for at in 0..segments.size { segments[at].move_all(edit slots) }

  slots
}

// The claims above are written in these terms.

// Whether a range of the segments was replaced by ones with no waiting edits, and the rest are as
// they were.
spec fn PredictMap.only_refitted(self, before: PredictMap<V>, start: Int, end: Int) -> Bool {
  growth = @segments.size - before.segments.size
  0 <= start < end <= before.segments.size
    and start < end + growth
    and (every at in 0..start { identical(@segments[at], before.segments[at]) })
    and (every at in start..end + growth { @segments[at].pending() == 0 })
    and (every at in end + growth..@segments.size {
      identical(@segments[at], before.segments[at - growth])
    })
}
