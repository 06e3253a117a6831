// Replaces a few segments in a row with newly fitted ones.

part of predictmap

// Refits a segment, and returns the position of the first one that it changed. A short neighbor is
// taken in too, or the scraps that refits and removals leave would pile up.
fn PredictMap.refit_around(edit self, at: Size) -> ignorable Size {
  require at < @segments.size
  tested claim @has_same_entries(old self)
  claim at - 1 <= result <= at
  claim result < @segments.size
  claim @only_refitted(old self, result, at + 1) or @only_refitted(old self, result, at + 2)

  @gap = Gap {}
  if @segments[at].extend_along_line(@error) { return at }
  start = if at > 0 and @is_short(at - 1) { at - 1 } else { at }
  end = if at + 1 < @segments.size and @is_short(at + 1) { at + 2 } else { at + 1 }
  @refit_range(start, end, @options.refit_size)
  start
}

fn PredictMap.is_short(self, at: Size) -> Bool {
  require at < @segments.size

  @segments[at].keys.size() * 2 <= @options.refit_size
}

// Replaces some segments with new ones, which own the same stretch of keys.
fn PredictMap.refit_range(edit self, start: Size, end: Size, max_size: Size) {
  require start < end <= @segments.size, max_size > 0
  tested claim @has_same_entries(old self)
  claim @only_refitted(old self, start, end)

  @gap = Gap {}
  all = gather(edit @segments[start..end])
  var others = @segments[start].refit(all, @error, max_size)

  // New keys mostly go to the last segment, so it gets the last empty buffer and the room in that.
  if edit others.last() is some(last) { last.swap_buffers(edit @segments[end - 1]) }
  @directory.replace(start, end - 1, others.map(segment => segment.keys.at(0)))
  @segments.replace_range(start + 1, end, others)
}

// Moves the entries out of some segments in a row.
fn gather<V: Owned>(edit segments: [Box<Segment<V>>]) -> Entries<V> {
  var all = segments[0].take_entries()
  for at in 1..segments.size { all.append(segments[at].take_entries()) }
  all
}

// The claims above are written in these terms.

// Whether a range of the segments was replaced by ones with no waiting edits, and the rest are as
// they were.
spec fn PredictMap.only_refitted(self, before: PredictMap<V>, start: Int, end: Int) -> Bool {
  growth = @segments.size - before.segments.size
  0 <= start < end <= before.segments.size
    and start < end + growth
    and (every at in 0..start { identical(@segments[at], before.segments[at]) })
    and (every at in start..end + growth { @segments[at].pending() == 0 })
    and (every at in end + growth..@segments.size {
      identical(@segments[at], before.segments[at - growth])
    })
}
