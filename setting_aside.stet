// Keeps the segments that `refit` has finished with out of the way of its later local refits, each
// of which would otherwise shift them all.

part of predictmap

// The last segments of a map, and the boundary before each. Both lists go from last to first.
type Aside<V: Owned> { segments: List<Box<Segment<V>>> = [], boundaries: List<Int> = [] }

// Taking segments back means indexing the whole map again, which fewer refits wouldn't pay for.
const refits_in_a_row = 64

// Moves out the segments from `start` on. The one before them owns their stretch meanwhile.
fn PredictMap.set_aside(edit self, start: Size, edit aside: Aside<V>) {
  proved require 0 < start < @segments.size
  claim identical(@segments, (old @segments)[..start])
  claim identical(aside.segments, old aside.segments + (old @segments)[start..].reversed())
  claim identical(@segments_with(aside), (old self).segments_with(old aside))
  claim @boundaries_with(aside) == (old self).boundaries_with(old aside)

  spec (before, limits) = (@segments, @directory.boundaries)
  end = @segments.size
  spec (kept, after, cuts) = (before[start - 1..start], before[..start], limits[..start - 1])
  proof sizes_add_up(before, start - 1, end)
  prove total_size(before[start - 1..end]) == total_size(kept) + total_size(before[start..])
  proof splice_keeps_layout(before, limits, start - 1, end, kept, [], after, cuts)
  proof splice_suits_tally(@tally, before, start - 1, end, kept, [], after, cuts)
  lost: Size = @segments[start..].sum(segment => segment.size())

  (@gap, @next_removal) = (Gap {}, (0, 0))
  aside.boundaries.append(@directory.boundaries[start - 1..].reversed())
  @directory.replace(start - 1, end - 1, [])
  var later = @segments.split_off(start)
  later.reverse()
  aside.segments.append(later)
  @size -= lost
  @tally.replace(start - 1, end, lost, @segments, @directory.boundaries)
}

// Puts the segments back at the map's end. It then has `size` entries.
fn PredictMap.take_back(edit self, take aside: Aside<V>, size: Size) {
  proved require is_laid_out(@segments_with(aside), @boundaries_with(aside))
  proved require size == total_size(@segments_with(aside))
  proved require every segment in aside.segments { segment.error <= @error }
  claim identical(@segments, (old self).segments_with(old aside))
  claim @directory.boundaries == (old self).boundaries_with(old aside)
  claim @error == old @error and @options == old @options

  if aside.segments.is_empty() { return }
  var segments = @segments.take()
  aside.segments.reverse()
  segments.append(take aside.segments)
  boundaries = @directory.boundaries + aside.boundaries.reversed()
  self = PredictMap.of_segments(segments, boundaries, size, @error, @options)
}

// The claims above are written in these terms.

spec fn PredictMap.segments_with(self, aside: Aside<V>) -> [Box<Segment<V>>] {
  @segments + aside.segments.reversed()
}

spec fn PredictMap.boundaries_with(self, aside: Aside<V>) -> [Int] {
  @directory.boundaries + aside.boundaries.reversed()
}

// Whether it would have the same entries if it took these segments back.
spec fn PredictMap.has_same_entries_with(self, aside: Aside<V>, before: PredictMap<V>) -> Bool {
  (segments, boundaries) = (@segments_with(aside), @boundaries_with(aside))
  is_laid_out(segments, boundaries)
    and holds_the_same(segments, boundaries, before.segments, before.directory.boundaries)
}

// A refit that leaves the last segment alone can't clash with those that were set aside.
proof fn PredictMap.refit_suits_aside(
  self,
  since: PredictMap<V>,
  aside: Aside<V>,
  before: PredictMap<V>,
) {
  require since.has_same_entries_with(aside, before), @has_same_entries(since)
  require aside.segments.is_empty() or @has_same_end(since)
  claim @has_same_entries_with(aside, before)
}

spec fn PredictMap.has_same_end(self, before: PredictMap<V>) -> Bool {
  identical(@segments[@segments.size - 1], before.segments[before.segments.size - 1])
    and @directory.boundaries.last() == before.directory.boundaries.last()
}
