// Replaces a few segments in a row with newly fitted ones, as it must when too many edits wait.
// joining.stet decides which neighbors join in, and row.stet drops any segment that's left empty.

part of predictmap

// It includes both ends.
type KeyRange { low: Int, high: Int }
  claim @low <= @high

inline fn PredictMap.refit_if_needed(edit self, at: Size) {
  require at < @segments.size
  claim @is_tidied(old self, at)

  if @segments[at].needs_refit(@options.buffer_size) { @refit_or_drop(at) }
}

// Refits a segment, and drops it if that leaves it empty.
fn PredictMap.refit_or_drop(edit self, at: Size) {
  require at < @segments.size
  claim @is_tidied(old self, at)

  first = @refit_around(at)
  prove @keeps_distant_segments(old self, at)
  prove @has_small_buffers() or not (old self).has_small_buffers_but(at)
  @drop_if_empty(first)
}

// Absorbs one segment's waiting edits, which may cut it into several.
fn PredictMap.absorb(edit self, at: Size) {
  proved require at < @segments.size
  claim @is_refit_of(old self, at, at, at + 1)

  @index.gap = Gap {}
  if not @segments[at].extend_along_line(@error) { @refit_range(at, at + 1, @options.refit_size) }
}

// Replaces some segments with new ones, which own the same stretch of keys. It can also leave out
// their entries in a range of keys.
fn PredictMap.refit_range(
  edit self,
  start: Size,
  end: Size,
  max_size: Size,
  without: KeyRange? = none,
) {
  require start < end <= @segments.size, max_size > 0
  claim if without is some(range) {
    every key: Int {
      identical(
        @value_of(key),
        if range.low <= key <= range.high and spans((old self).boundaries(), start, end, key) {
          none
        } else {
          (old self).value_of(key)
        },
      )
    }
  } else {
    @has_same_entries(old self)
  }

  claim @only_refitted(old self, start, end)
  claim (old self).boundaries()[..start].is_prefix_of(@boundaries())
  claim every at in start..end + @segments.size - old @segments.size {
    @segments[at].keys.size() <= max_size
  }

  claim @has_no_empty_piece(old self, start, end)
  claim if end < old @segments.size { @has_same_end(old self) }
  claim if without is none and any at in start..end { (old @segments)[at].is_used() } {
    @segments[start].is_used()
  }

  spec (before, limits) = (@segments, @index.directory.boundaries)
  var all = gather(edit @segments, start, end, proof_only(limits))
  lost = if without is some(range) { all.remove_between(range.low, range.high) } else { 0 }
  spec (keys, values) = (all.keys.list(), all.values)
  var others = @segments[start].refit(all, @error, max_size)
  inner = first_keys(others)

  spec fresh = [@segments[start]] + others
  spec after = before[..start] + fresh + before[end..]
  spec cuts = limits[..start] + inner + limits[end - 1..]
  prove keys_in(fresh) == keys and identical(values_in(fresh), values)
  proof cutting_keeps_entries(fresh, inner)
  proof splice_keeps_layout(before, limits, start, end, fresh, inner, after, cuts)
  @segments.replace_range(start + 1, end, others)
  prove identical(@segments, after)
  proof splice_suits_tally(@index.tally, before, start, end, fresh, inner, @segments, cuts)
  @size -= lost
  @index.replace(start, end, inner, lost, @segments)
  @shrink_if_roomy()
}

// Moves the entries out of some segments in a row.
fn gather<V: Owned>(
  edit segments: [Box<Segment<V>>],
  start: Size,
  end: Size,
  boundaries: ProofOnly<List<Int>>,
) -> Entries<V> {
  require start < end <= segments.size
  proved require is_laid_out(segments, boundaries)
  claim are_emptied(segments, old segments, start, end)
  claim are_entries_of(result, old segments, boundaries, start, end)

  var all = segments[start].take_entries()
  for at in start + 1..end {
    invariant are_emptied(segments, old segments, start, at)
    invariant are_entries_of(all, old segments, boundaries, start, at)

    all.append(segments[at].take_entries())
  }

  all
}

fn first_keys<V: Owned>(segments: [Box<Segment<V>>]) -> List<Int> {
  proved require every segment in segments { segment.keys.size() > 0 }
  claim result.size == segments.size
  claim every at, key in result { segments[at].keys.list().first() == key }

  segments.map(segment => segment.keys.at(0))
}

// The claims above are written in these terms.

// Whether all is well again after an edit of this segment.
spec fn PredictMap.is_tidied(self, before: PredictMap<V>, at: Int) -> Bool {
  require 0 <= at < before.segments.size

  was_used =
    before.uses_all_but(at) and (before.segments.size == 1 or before.segments[at].keys.size() > 0)
  @keeps_to_refit_size(before)
    and @has_same_entries(before)
    and @keeps_distant_segments(before, at)
    and (@has_small_buffers() or not before.has_small_buffers_but(at))
    and (@uses_every_segment() or not was_used)
}

spec fn PredictMap.has_small_buffers_but(self, at: Int) -> Bool {
  every other, segment in @segments { other == at or segment.pending() <= @options.buffer_size }
}

// Whether segment `at` was refitted, along with those from `start` and perhaps the one after it.
spec fn PredictMap.is_refitted_around(self, before: PredictMap<V>, at: Int, start: Int) -> Bool {
  at - 1 <= start <= at
    and (@is_refit_of(before, at, start, at + 1) or @is_refit_of(before, at, start, at + 2))
}

// Whether the edits of segment `at` were absorbed, by refitting those from `start` up to `end`.
spec fn PredictMap.is_refit_of(self, before: PredictMap<V>, at: Int, start: Int, end: Int) -> Bool {
  start <= at < end
    and @only_refitted(before, start, end)
    and @has_same_entries(before)
    and @has_no_empty_piece(before, start, end)
    and (@segments[start].is_used() or not before.segments[start].is_used())
    and (end == before.segments.size or @has_same_end(before))
    and every other in start..end + @segments.size - before.segments.size {
      @segments[other].keys.size() <= @options.refit_size
        or @segments[other].carries_on(before.segments[at])
    }
}

// Whether just this range of the segments was replaced, and by ones with no waiting edits.
spec fn PredictMap.only_refitted(self, before: PredictMap<V>, start: Int, end: Int) -> Bool {
  0 <= start
    and end <= before.segments.size
    and @only_replaced(before, start, end)
    and every at in start..end + @segments.size - before.segments.size {
      @segments[at].pending() == 0
    }
}

// Whether a range of the segments was replaced by just one, or else by ones that all have entries.
spec fn PredictMap.has_no_empty_piece(self, before: PredictMap<V>, start: Int, end: Int) -> Bool {
  next = end + @segments.size - before.segments.size
  next == start + 1 or every at, segment in @segments {
    if start <= at < next { segment.is_used() }
  }
}

// Whether each segment has a fitted entry, apart from this one.
spec fn PredictMap.uses_all_but(self, at: Int) -> Bool {
  every other, segment in @segments { other == at or segment.is_used() }
}

// Whether the last segment is as it was, and owns the same keys.
spec fn PredictMap.has_same_end(self, before: PredictMap<V>) -> Bool {
  identical(@segments[@segments.size - 1], before.segments[before.segments.size - 1])
    and @boundaries().last() == before.boundaries().last()
}

spec fn are_emptied<V: Owned>(
  segments: [Box<Segment<V>>],
  before: [Box<Segment<V>>],
  start: Int,
  end: Int,
) -> Bool {
  segments.size == before.size and every at, segment in segments {
    if start <= at < end {
      segment.pending() == 0 and segment.error == before[at].error
    } else {
      identical(segment, before[at])
    }
  }
}

spec fn are_entries_of<V: Owned>(
  all: Entries<V>,
  segments: [Box<Segment<V>>],
  boundaries: [Int],
  start: Int,
  end: Int,
) -> Bool {
  require 0 <= start <= end <= segments.size, segments.size == boundaries.size + 1

  all.is_paired()
    and all.values.size == total_size(segments[start..end])
    and (every key in all.keys.list() { spans(boundaries, start, end, key) })
    and every key: Int {
      identical(
        all.value_of(key),
        if spans(boundaries, start, end, key) {
          value_among(segments, boundaries, key)
        } else {
          none
        },
      )
    }
}
