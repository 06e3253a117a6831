// Keeps the segments that `refit` has finished with out of the way of its later local refits, each
// of which would otherwise shift them all.

part of predictmap

// The last segments of a map, and the boundary before each. Both lists go from last to first.
type Aside<V: Owned> { segments: List<Box<Segment<V>>> = [], boundaries: List<Int> = [] }

// Taking segments back means indexing the whole map again, which fewer refits wouldn't pay for.
const refits_in_a_row = 64

// Moves out the segments from `start` on. The one before them owns their stretch meanwhile.
// Unlike `drop_segments`, it keeps their room, since they'll be back.
fn PredictMap.set_aside(edit self, start: Size, edit aside: Aside<V>) {
  proved require 0 < start < @segments.size
  claim @is_cut_short(old self, start, aside, old aside)

  (end, boundaries) = (@segments.size, @index.directory.boundaries[..])
  proof @segments_can_go(start, end)
  proof sizes_add_up(@segments, start, end)
  lost: Size = @size - @index.tally.count_before(boundaries[start - 1], start, @segments)

  aside.boundaries.append(boundaries[start - 1..].reversed())
  var later = @segments.split_off(start)
  later.reverse()
  aside.segments.append(later)
  @size -= lost
  @index.replace(start - 1, end, [], lost, @segments)
}

// Puts the segments back at the map's end. It then has `size` entries.
fn PredictMap.take_back(edit self, take aside: Aside<V>, size: Size) {
  proved require is_laid_out(@segments_with(aside), @boundaries_with(aside))
  proved require size == total_size(@segments_with(aside))
  proved require every segment in aside.segments { segment.error <= @error }
  claim identical(@segments, (old self).segments_with(old aside))
  claim @boundaries() == (old self).boundaries_with(old aside)

  if aside.segments.is_empty() { return }
  aside.segments.reverse()
  @segments.append(take aside.segments)
  boundaries = @index.directory.boundaries + aside.boundaries.reversed()
  (@index, @size) = (Index.of(@segments, boundaries, size), size)
}

// The claims above are written in these terms.

spec fn PredictMap.segments_with(self, aside: Aside<V>) -> [Box<Segment<V>>] {
  @segments + aside.segments.reversed()
}

spec fn PredictMap.boundaries_with(self, aside: Aside<V>) -> [Int] {
  @boundaries() + aside.boundaries.reversed()
}

// Whether it would have the same entries if it took these segments back.
spec fn PredictMap.has_same_entries_with(self, aside: Aside<V>, before: PredictMap<V>) -> Bool {
  (segments, boundaries) = (@segments_with(aside), @boundaries_with(aside))
  is_laid_out(segments, boundaries)
    and holds_the_same(segments, boundaries, before.segments, before.boundaries())
}

// Whether the segments from `start` on were added to those that had been set aside earlier.
spec fn PredictMap.is_cut_short(
  self,
  whole: PredictMap<V>,
  start: Int,
  aside: Aside<V>,
  earlier: Aside<V>,
) -> Bool {
  0 < start < whole.segments.size
    and identical(@segments, whole.segments[..start])
    and @boundaries() == whole.boundaries()[..start - 1]
    and identical(aside.segments, earlier.segments + whole.segments[start..].reversed())
    and aside.boundaries == earlier.boundaries + whole.boundaries()[start - 1..].reversed()
}

// Whether `refit` has kept its claims from segment `end` on, and has yet to touch the earlier ones.
spec fn PredictMap.is_refitted_from(self, end: Int, done: Aside<V>, before: PredictMap<V>) -> Bool {
  0 <= end <= min(@segments.size, before.segments.size)
    and (done.segments.is_empty() or end + 1 < @segments.size)
    and @error == before.error
    and @options == before.options
    and @has_same_entries_with(done, before)
    and (@uses_every_segment() or not before.uses_every_segment())
    and (every at in 0..end { identical(@segments[at], before.segments[at]) })
    and (every at in end..@segments.size { before.may_leave(@segments[at]) })
    and (every segment in done.segments {
      before.may_leave(segment) and (segment.is_used() or not before.uses_every_segment())
    })
    and every at in end..before.segments.size {
      not is_far_from_edits(before.segments, at)
        or is_among(before.segments[at], @segments, min(at, end + 1))
        or is_among(before.segments[at], done.segments, 0)
    }
}

// Whether a `refit` of this map may leave such a segment.
spec fn PredictMap.may_leave(self, later: Segment<V>) -> Bool {
  later.pending() == 0
    and later.error <= @error
    and (later.keys.size() <= @options.refit_size
      or any segment in @segments { later.carries_on(segment) })
}

proof fn PredictMap.refit_makes_progress(
  self,
  since: PredictMap<V>,
  at: Int,
  start: Int,
  done: Aside<V>,
  before: PredictMap<V>,
) {
  require since.is_refitted_from(at + 1, done, before), @is_refitted_around(since, at, start)
  require since.segments[at].pending() > 0, @error == since.error, @options == since.options
  claim @is_refitted_from(start, done, before)

  @refit_suits_aside(since, done, before)
  growth = @segments.size - since.segments.size
  prove every other in at + 2..since.segments.size {
    other + growth > start and identical(@segments[other + growth], since.segments[other])
  }
}

proof fn PredictMap.aside_keeps_progress(
  self,
  whole: PredictMap<V>,
  end: Int,
  done: Aside<V>,
  earlier: Aside<V>,
  before: PredictMap<V>,
) {
  require whole.is_refitted_from(end, earlier, before), @is_cut_short(whole, end + 2, done, earlier)
  require @error == whole.error, @options == whole.options
  claim @is_refitted_from(end, done, before)

  prove identical(@segments_with(done), whole.segments_with(earlier))
  prove @boundaries_with(done) == whole.boundaries_with(earlier)
}

// A refit that leaves the last segment alone can't clash with those that were set aside.
proof fn PredictMap.refit_suits_aside(
  self,
  since: PredictMap<V>,
  aside: Aside<V>,
  before: PredictMap<V>,
) {
  require since.has_same_entries_with(aside, before), @has_same_entries(since)
  require aside.segments.is_empty() or @has_same_end(since)
  claim @has_same_entries_with(aside, before)
}
