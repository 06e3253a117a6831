// Keeps a map's index in step with its row of segments.
//
// After you replace a few segments, call `Index.replace` and then `shrink_if_roomy`, as
// `drop_segments` does. After you make a whole new row, give the map a new index by `Index.of`.

part of predictmap

// All that a map keeps about its segments by their positions in the row.
type Index {
  directory: Directory,  // Finds a key's segment.
  tally: Tally,          // Counts the entries before a segment.
  room: Size,            // The most segments that the map's lists have held since this was made.

  // Keys often arrive in order and leave in order, so each edit notes the next one's place.
  gap: Gap = Gap {},
  gap_owner: Size = 0,
  next_removal: (Size, Size) = (0, 0),  // A segment and a position, which are only a guess.
}

// Indexes a whole row afresh. It has `size` entries.
fn Index.of<V: Owned>(
  segments: [Box<Segment<V>>],
  take boundaries: List<Int>,
  size: Size,
) -> Index {
  proved require is_laid_out(segments, boundaries), size == total_size(segments)
  claim result.directory.boundaries == old boundaries
  claim result.is_ready_for(segments) and result.tally.total() == size

  proof sizes_add_up(segments, 0, segments.size)
  proof sums.sums_never_fall(sizes_of(segments))
  proof sums.no_more_items(sizes_of(segments))
  tally = Tally.of(segments, boundaries, size)
  Index { directory: Directory.of(boundaries), tally, room: segments.size }
}

// Notes that the segments from `start` up to `end` have been replaced, by at least one. The new
// ones have the `inner` boundaries between them, and `lost` fewer entries in all.
fn Index.replace<V: Owned>(
  edit self,
  start: Size,
  end: Size,
  take inner: List<Int>,
  lost: Size,
  segments: [Box<Segment<V>>],
) {
  spec limits = old @directory.boundaries
  proved require start < end <= limits.size + 1
  spec boundaries = limits[..start] + old inner + limits[end - 1..]
  proved require @tally.is_replaced_by(sizes_of(segments), boundaries, start, end, lost)
  claim @directory.boundaries == boundaries and @is_ready_for(segments)

  // This follows from the claim above, but a release needs it to drop the callers' checks.
  claim @directory.boundaries.size
    == old @directory.boundaries.size + old inner.size - (end - 1 - start)

  (@gap, @next_removal) = (Gap {}, (0, 0))
  @directory.replace(start, end - 1, inner)
  @tally.replace(start, end, lost, segments, @directory.boundaries)
}

// Drops a segment that has no entries, unless it's the only one. Returns whether it did.
fn PredictMap.drop_if_empty(edit self, at: Size) -> ignorable Bool {
  require at < @segments.size
  claim result == (old @segments.size > 1 and (old @segments)[at].size() == 0)
  claim @has_same_entries(old self)
  claim identical(@segments, (old @segments)[..at] + (old @segments)[at + Int(result)..])

  if @segments.size == 1 or @segments[at].size() > 0 { return false }
  proof @segments[at].values.ranks_are_right()
  prove every key: Int { @segments[at].value_of(key) is none }
  @drop_segments(at, at + 1, 0)
  true
}

// Drops some of the segments, which have `lost` entries. The one before them takes over their
// stretch of keys, or else the one after. That needs no refit, however long that neighbor is.
fn PredictMap.drop_segments(edit self, start: Size, end: Size, lost: Size) {
  spec limits = (old self).boundaries()
  proved require start < end <= @segments.size, end - start < @segments.size
  proved require lost == total_size(@segments[start..end])
  claim identical(@segments, (old @segments)[..start] + (old @segments)[end..])
  claim @boundaries() == boundaries_without(limits, start, end) and @size == old @size - lost
  claim every key: Int {
    identical(
      @value_of(key),
      if spans(limits, start, end, key) { none } else { (old self).value_of(key) },
    )
  }

  proof @segments_can_go(start, end)
  @segments.remove_range(start, end)
  @size -= lost

  // To the index, the neighbor has replaced both them and itself.
  first = max(start - 1, 0)
  @index.replace(first, first + end - start + 1, [], lost, @segments)
  @shrink_if_roomy()
}

// Once enough segments have gone, gives back the room that they had in the map's own lists.
fn PredictMap.shrink_if_roomy(edit self) {
  claim identical(@segments, old @segments) and @boundaries() == (old self).boundaries()
  claim @size == old @size and @error == old @error and @options == old @options

  @index.room = max(@index.room, @segments.size)
  if not is_row_roomy(@index.room, @segments.size) { return }
  @segments.shrink_to_fit()
  @index = Index.of(@segments, copy @index.directory.boundaries, @size)
}

// The claims above are written in these terms.

// Whether its tally counts this row, and it has no notes left from earlier edits.
spec fn Index.is_ready_for<V: Owned>(self, segments: [Box<Segment<V>>]) -> Bool {
  @tally.boundaries == @directory.boundaries
    and @tally.sizes == sizes_of(segments)
    and @tally.is_at_rest()
    and @gap == Gap {}
    and @next_removal == (0, 0)
}

// The boundaries that are left when the segments from `start` up to `end` go.
spec fn boundaries_without(boundaries: [Int], start: Int, end: Int) -> [Int] {
  require 0 <= start < end <= boundaries.size + 1, end - start <= boundaries.size

  if start == 0 { boundaries[end..] } else { boundaries[..start - 1] + boundaries[end - 1..] }
}

// Taking out some segments loses just their entries, and is a change that the index can follow.
proof fn PredictMap.segments_can_go(self, start: Int, end: Int) {
  require 0 <= start < end <= @segments.size, end - start < @segments.size

  spec after = @segments[..start] + @segments[end..]
  spec cuts = boundaries_without(@boundaries(), start, end)
  spec lost = total_size(@segments[start..end])
  spec first = max(start - 1, 0)
  spec next = first + end - start + 1
  claim is_laid_out(after, cuts) and total_size(after) == @size - lost
  claim @index.tally.is_replaced_by(sizes_of(after), cuts, first, next, lost)
  claim sum_before(sizes_of(after), after.size) == @size - lost >= 0
  claim every key: Int {
    identical(
      value_among(after, cuts, key),
      if spans(@boundaries(), start, end, key) { none } else { @value_of(key) },
    )
  }

  kept = if start == 0 { @segments[end..end + 1] } else { @segments[start - 1..start] }
  sizes_add_up(@segments, start, end)
  prove total_size(@segments[first..next]) == total_size(kept) + lost
  splice_keeps_layout(@segments, @boundaries(), first, next, kept, [], after, cuts)
  splice_suits_tally(@index.tally, @segments, first, next, kept, [], after, cuts)
}
