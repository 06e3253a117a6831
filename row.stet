// Keeps a map's index in step with its row of segments.

part of predictmap

// All that a map keeps about its segments by their positions in the row.
type Index {
  directory: Directory,  // Finds a key's segment.
  tally: Tally,          // Counts the entries before a segment.
  room: Size,            // The most segments that the map's lists have held since this was made.

  // Keys often arrive in order and leave in order, so each edit notes the next one's place.
  gap: Gap = Gap {},
  gap_owner: Size = 0,
  next_removal: (Size, Size) = (0, 0),  // A segment and a position, which are only a guess.
}

// Indexes a whole row afresh. It has `size` entries.
fn Index.of<V: Owned>(
  segments: [Box<Segment<V>>],
  take boundaries: List<Int>,
  size: Size,
) -> Index {
  proved require is_laid_out(segments, boundaries), size == total_size(segments)
  claim result.is_ready_for(segments, old boundaries) and result.tally.total() == size

  proof sizes_add_up(segments, 0, segments.size)
  proof sums.sums_never_fall(sizes_of(segments))
  proof sums.no_more_items(sizes_of(segments))
  tally = Tally.of(segments, boundaries, size)
  Index { directory: Directory.of(boundaries), tally, room: segments.size }
}

// Follows each change to the number of segments. Once over half have gone, it gives back the room
// that they had in the map's own lists.
fn PredictMap.shrink_if_roomy(edit self) {
  claim identical(@segments, old @segments) and @boundaries() == (old self).boundaries()
  claim @size == old @size and @error == old @error and @options == old @options

  @index.room = max(@index.room, @segments.size)
  if @index.room <= 2 * @segments.size + 16 { return }
  @segments.shrink_to_fit()
  @index = Index.of(@segments, copy @index.directory.boundaries, @size)
}

// The claims above are written in these terms.

// Whether it describes this row, and has no notes left from earlier edits.
spec fn Index.is_ready_for<V: Owned>(self, segments: [Box<Segment<V>>], boundaries: [Int]) -> Bool {
  @directory.boundaries == boundaries
    and @tally.boundaries == boundaries
    and @tally.sizes == sizes_of(segments)
    and @tally.is_at_rest()
    and @gap == Gap {}
    and @next_removal == (0, 0)
}
