// Joins short segments, or the scraps that refits and removals leave would pile up.
//
// Every join goes through `join_to_previous`. A refit and the removal of a range differ in which
// pairs of segments they offer it, and each says why.

part of predictmap

// Refits a segment, and returns the position of the first one that it changed. Each short neighbor
// then tries the piece beside it. That piece may be long, since a refit is allowed the time to go
// over all of its keys.
fn PredictMap.refit_around(edit self, at: Size) -> Size {
  require at < @segments.size
  claim @is_refitted_around(old self, at, result)

  // The order shows when there's only room for one neighbor. The later goes first, since that
  // doesn't renumber the earlier.
  @refit_with_next(at)
  if at == 0 or not @is_short(at - 1) { return at }

  // A run of appends tries this seam again and again, and leaves the keys around it alone.
  if @join_to_previous(at, remembers_obstacle: true) { at - 1 } else { at }
}

fn PredictMap.refit_with_next(edit self, at: Size) {
  require at < @segments.size
  claim @is_refitted_around(old self, at, at)

  later = @segments.size - at - 1
  @absorb(at)
  next = @segments.size - later
  if later > 0 and @is_short(next) { @join_to_previous(next) }
}

// Tries the three seams where a range has been removed. The two trimmed segments are now those from
// `start` up to `seam`, and from there up to `end`.
fn PredictMap.join_at_cut(edit self, start: Size, seam: Size, end: Size) {
  proved require start < seam <= end <= @segments.size
  claim @has_same_entries(old self)
  claim @has_no_new_long_segment(old self, may_grow: false)
  claim if (old self).has_small_buffers() { @has_small_buffers() }
  claim @only_replaced(old self, start - 1, end + 1)
  claim if every at, segment in old @segments {
    segment.is_used()
      or (segment.size() == 0
        and ((at == start and seam == at + 1) or (at == seam and end == at + 1)))
  } {
    @uses_every_segment()
  }

  @drop_empty_or_join(end)
  if seam < end { @drop_empty_or_join(seam) }
  @drop_empty_or_join(start)
}

// Tries the seam before this segment, if there is one. An emptied segment on either side just goes,
// even beside a long one. Otherwise both have to be short, since the removal may not have refitted
// either, and a join would then be the only reason to go over a long one's keys.
fn PredictMap.drop_empty_or_join(edit self, at: Size) {
  proved require at <= @segments.size
  claim @has_same_entries(old self)
  claim @has_no_new_long_segment(old self, may_grow: false)
  claim if (old self).has_small_buffers() { @has_small_buffers() }
  claim @only_replaced(old self, at - 1, at + 1)
  claim @segments.size >= at
  claim if 0 < at < old @segments.size {
    (left, right) = ((old @segments)[at - 1], (old @segments)[at])
    if left.size() == 0 or right.size() == 0 {
      @segments.size == old @segments.size - 1
        and identical(@segments[at - 1], if right.size() == 0 { left } else { right })
    } else {
      @segments[at - 1].is_used() or not left.is_used()
    }
  }

  claim identical(@segments, old @segments)
    or (0 < at < old @segments.size and @has_no_empty_piece(old self, at - 1, at + 1))

  if not 0 < at < @segments.size { return }
  if @drop_if_empty(at) or @drop_if_empty(at - 1) { return }
  if @is_short(at - 1) and @is_short(at) { @join_to_previous(at) }
}

// Makes a single segment of this one and the one before it, if it can. Returns whether it did.
// Taking in only part of one would just leave a scrap on its far side.
//
// Remembering what kept them apart spares the next try from going over both again. That only pays
// where the obstacle is likely to last, and doing it at every seam slows the removal of old keys.
fn PredictMap.join_to_previous(
  edit self,
  at: Size,
  remembers_obstacle: Bool = false,
) -> ignorable Bool {
  require 0 < at < @segments.size
  claim @has_same_entries(old self)
  claim if at + 1 < old @segments.size { @has_same_end(old self) }
  claim if result {
    @only_refitted(old self, at - 1, at + 1)
      and @has_no_empty_piece(old self, at - 1, at + 1)
      and (@segments[at - 1].is_used() or not (old @segments)[at - 1].is_used())
      and every other in at - 1..at + 1 + @segments.size - old @segments.size {
        @segments[other].keys.size() <= @options.refit_size
      }
  } else if remembers_obstacle {
    @segments.size == old @segments.size
      and @keeps_segments_outside(old self, at, at + 1)
      and @segments[at].differs_only_in_obstacle((old @segments)[at])
  } else {
    identical(self, old self)
  }

  if @segments[at - 1].size() + @segments[at].size() > @options.refit_size { return false }
  if @segments[at].find_obstacle(@segments[at - 1], @error) is some(obstacle) {
    if remembers_obstacle { @segments[at].obstacle = obstacle }
    return false
  }

  @refit_range(at - 1, at + 1, @options.refit_size)
  true
}

fn PredictMap.is_short(self, at: Size) -> Bool {
  require at < @segments.size

  @segments[at].keys.size() * 2 <= @options.refit_size
}
