// A sorted map with Int keys, indexed by a few straight lines that predict where each key is.
//
// The keys are cut into segments, each with a line that predicts every key's position to within an
// error that you choose. A lookup finds the segment, and then searches only around the guess. New
// and removed keys wait in their segment, until there are enough of them to refit it.

pub module

import ./index/directory { Directory, owner, owns }
import ./index/entries { Entries }
import ./index/fit
import ./index/keys { Keys }
import ./index/line
import ./index/ordered { is_ascending, look_up }
import ./index/room { is_row_roomy }
import ./index/segment { Cursor, Gap, Segment, keys_in, values_in }
import ./index/sums { sum_before }
import ./index/tally { Tally, sizes_of }

part changing_error, joining, layout, loading, ranking, refitting, removing, row, scanning
part scanning_back, setting_aside

// No list is longer than this.
const any_size: Size = 1 << 56

// Every Int has a segment that owns it, so even an empty map has one. They're boxed so that adding
// one moves little memory.
pub type PredictMap<V: Owned> {
  pub readonly error: Size,
  pub readonly options: Options,
  pub readonly size: Size,
  segments: List<Box<Segment<V>>>,
  index: Index,
} where segments.size == index.directory.boundaries.size + 1
  claim every segment in @segments { segment.error <= @error }
  claim is_laid_out(@segments, @boundaries())
  claim @size == total_size(@segments)
  claim @index.gap.low >= @index.gap.high
    or is_gap_of(@segments, @boundaries(), @index.gap_owner, @index.gap)
  claim @index.tally.sizes == sizes_of(@segments) and @index.tally.total() == @size
  claim @index.tally.boundaries == @boundaries()
  claim (@index.gap.low >= @index.gap.high or @index.tally.growing == @index.gap_owner)
    and @index.tally.shrinking == @index.next_removal.0
  claim every pub method except [get, set_error] { @error == old @error }
  claim every pub method except [get] { @options == old @options }
  claim every pub method except [get] {
    if (old self).has_small_buffers() { @has_small_buffers() }
  }
  claim every pub method except [get] {
    if (old self).uses_every_segment() { @uses_every_segment() }
  }

pub data Options {
  // The most new and removed keys that may wait in one segment. One more sets off a refit.
  buffer_size: Size = 64,

  // The most keys that a local refit puts in one segment. It keeps the next refit there short. A
  // segment can still grow past it, by new keys at its end that its line already predicts.
  refit_size: Size = 2048,
} where refit_size > 0

// `predict(key)` gives its height at a key: (offset + rise * (key - origin)) / run, rounded down.
pub type Line = line.Line
pub type Offset = line.Offset
pub type Rise = line.Rise
pub type Run = line.Run

// Describes a segment. It owns the keys from `start` up to the next segment's, and `fitted` counts
// those that its line was fitted to, even if some have been removed since.
pub data Outline { start: Int, line: Line, fitted: Size, pending: Int }

// Where a fitted key was expected, and where it is. Positions count from its segment's first key.
pub data Prediction { segment: Size, predicted: Size, actual: Size }

// Makes an empty map. `error` is how many positions a prediction may be off by.
pub fn PredictMap.new(error: Size, options: Options = Options {}) -> PredictMap<V> {
  claim result.error == error and result.options == options and result.has_small_buffers()
  claim result.size == 0 and every key: Int { result.value_of(key) is none }
  claim result.segments.size == 1

  PredictMap.of_pairs([], error, options)
}

// Fits a map to some entries, with as few segments as the error allows. They may come in any order,
// and if a key is repeated, its last value wins.
pub fn PredictMap.of_pairs(
  take pairs: List<(Int, V)>,
  error: Size,
  options: Options = Options {},
) -> PredictMap<V> {
  claim result.error == error and result.options == options and result.has_small_buffers()
  claim result.size <= old pairs.size
  claim result.size > 0 or result.segments.size == 1
  claim result.uses_every_segment()
  claim every keys: List<Int> {
    if are_keys_of(keys, old pairs) { result.size == keys.size }
  }

  claim every key: Int { identical(result.value_of(key), last_value(old pairs, key)) }

  segments = segments_of(pairs, error)
  boundaries = first_keys(segments[1..])
  proof cutting_keeps_entries(segments, boundaries)
  prove are_keys_of(keys_in(segments), old pairs)
  prove every key in keys_in(segments) { Int.min_value() <= key <= Int.max_value() }
  prove every keys: List<Int> {
    if are_keys_of(keys, old pairs) { keys == keys_in(segments) }
  } by {
    same_members_sorted(keys, keys_in(segments), (a, b) => a < b)
  }

  prove segments.sum(segment => segment.keys.size()) == total_size(segments)
  size: Size = segments.sum(segment => segment.keys.size())
  index = Index.of(segments, boundaries, size)
  PredictMap { error, options, size, segments, index }
}

pub fn PredictMap.is_empty(self) -> Bool { @size == 0 }

// Returns the value itself and not a copy, so "if edit map.get(key) is some(value)" can change it.
pub fn PredictMap.get(self, key: Int) -> edit V? {
  @segments[@index.directory.owner_of(key)].get(key)
}

pub fn PredictMap.has(self, key: Int) -> Bool {
  claim result == (@value_of(key) is not none)

  proof @get_is_right(key)
  @get(key) is not none
}

// Sets a key's value. Returns the value that it replaces, or none if the key is new.
pub inline fn PredictMap.put(edit self, key: Int, take value: V) -> ignorable V? {
  claim identical(result, (old self).value_of(key))
  claim @differs_only_at(old self, key, some(old value))
  claim @size == old @size + Int(result is none)
  claim @keeps_distant_segments(old self, owner((old self).boundaries(), key))
  claim @keeps_to_refit_size(old self)

  if (key <= @index.gap.low) | (key >= @index.gap.high) { return @search_and_put(key, value) }
  @segments[@index.gap_owner].put_in_gap(edit @index.gap, key, value)
  @size += 1
  @index.tally.add_one()
  @refit_if_needed(@index.gap_owner)
  none
}

// Removes a key and returns its value, or returns none if it isn't there.
pub inline fn PredictMap.remove(edit self, key: Int) -> ignorable V? {
  claim identical(result, (old self).value_of(key))
  claim @differs_only_at(old self, key, none)
  claim @size == old @size - Int(result is not none)
  claim @keeps_distant_segments(old self, owner((old self).boundaries(), key))
  claim @keeps_to_refit_size(old self)

  (at, position) = @index.next_removal
  if at < @segments.size and @segments[at].keys.is_at(key, position) {
    @remove_fitted(at, position)
  } else {
    @search_and_remove(key)
  }
}

// Absorbs every waiting edit now, by a local refit wherever there is one.
pub fn PredictMap.refit(edit self) {
  claim @keeps_to_refit_size(old self)
  claim every at, segment in old @segments {
    if is_far_from_edits(old @segments, at) { is_among(segment, @segments, 0) }
  }

  claim @has_same_entries(old self)
  claim every segment in @segments { segment.pending() == 0 }

  // It goes backward, since a refit renumbers the later segments.
  size = @size
  var end = @segments.size, done = Aside<V> {}, in_a_row = 0
  while end > 0 {
    decreases end
    invariant @is_refitted_from(end, done, old self)

    end -= 1
    if @segments[end].pending() == 0 { continue }
    spec (since, at) = (self, end)
    end = @refit_around(end)
    proof @refit_makes_progress(since, at, end, done, old self)
    in_a_row += 1
    if in_a_row >= refits_in_a_row and end + 2 < @segments.size {
      spec (whole, earlier) = (self, done)
      @set_aside(end + 2, edit done)
      proof @aside_keeps_progress(whole, end, done, earlier, old self)
      in_a_row = 0
    }
  }

  @take_back(done, size)
}

// Fits the whole map again, with as few segments as the error allows.
pub fn PredictMap.rebuild(edit self) {
  claim @has_same_entries(old self)
  claim every segment in @segments { segment.pending() == 0 }

  @refit_range(0, @segments.size, any_size)
}

pub fn PredictMap.segment_count(self) -> Size { @segments.size }

// Describes each segment, in order.
pub fn PredictMap.outlines(self) -> List<Outline> {
  List.filled_by(@segments.size, at => Outline {
    start: if at == 0 { Int.min_value() } else { @index.directory.boundaries[at - 1] },
    line: @segments[at].line,
    fitted: @segments[at].keys.size(),
    pending: @segments[at].pending(),
  })
}

// The number of new and removed keys that are waiting for a refit.
pub fn PredictMap.pending(self) -> Int {
  claim result == @segments.sum(segment => segment.pending())

  var total = 0
  for segment in @segments {
    total = total.checked_add(segment.pending()) else panic("the edits fit in memory")
  }

  total
}

// Shows how well a key is predicted. It returns none if the key is absent, or is still waiting.
pub fn PredictMap.prediction(self, key: Int) -> Prediction? {
  claim if result is some(found) { (found.predicted - found.actual).abs() <= @error }
  claim if result is some(found) { @segments[found.segment].keys.at(found.actual) == key }

  claim (result is not none)
    == (@segments[owner(@boundaries(), key)].fitted_value_of(key) is not none)

  if not @has(key) { return none }
  at = @index.directory.owner_of(key)
  segment = @segments[at]
  Prediction { segment: at, predicted: segment.predict(key), actual: try segment.position_of(key) }
}

fn PredictMap.search_and_put(edit self, key: Int, take value: V) -> V? {
  claim identical(result, (old self).value_of(key))
  claim @differs_only_at(old self, key, some(old value))
  claim @keeps_distant_segments(old self, owner((old self).boundaries(), key))
  claim @keeps_to_refit_size(old self)
  claim @size == old @size + Int(result is none)
  claim if (old self).has_small_buffers() { @has_small_buffers() }
  claim if (old self).uses_every_segment() { @uses_every_segment() }

  at = @index.directory.owner_of(key)
  @index.tally.start_puts(key)
  (previous, gap) = @segments[at].put(key, value)
  if previous is none {
    @size += 1
    @index.tally.add_one()
  }

  next_start = @index.directory.boundaries.get(at) else gap.high
  @index.gap = Gap { ..gap, high: min(gap.high, next_start) }
  @index.gap_owner = at
  @refit_if_needed(at)
  previous
}

fn PredictMap.search_and_remove(edit self, key: Int) -> V? {
  claim identical(result, (old self).value_of(key))
  claim @differs_only_at(old self, key, none)
  claim @keeps_distant_segments(old self, owner((old self).boundaries(), key))
  claim @keeps_to_refit_size(old self)
  claim @size == old @size - Int(result is not none)
  claim if (old self).has_small_buffers() { @has_small_buffers() }
  claim if (old self).uses_every_segment() { @uses_every_segment() }

  at = @index.directory.owner_of(key)
  if @segments[at].position_of(key) is some(position) {
    @index.next_removal = (at, position)
    @index.tally.start_removals(key)
    return @remove_fitted(at, position)
  }

  previous = try @segments[at].remove_waiting(key)
  @size -= 1
  @index.tally.subtract(key, 1)
  @index.gap = Gap {}
  @refit_if_needed(at)
  previous
}

inline fn PredictMap.remove_fitted(edit self, at: Size, position: Size) -> V? {
  proved require at < @segments.size and position < @segments[at].keys.size()
  proved require at == @index.next_removal.0
  spec key = (old @segments)[at].keys.at(position)
  claim identical(result, (old self).value_of(key))
  claim @differs_only_at(old self, key, none)
  claim @keeps_distant_segments(old self, owner((old self).boundaries(), key))
  claim @keeps_to_refit_size(old self)
  claim @size == old @size - Int(result is not none)
  claim if (old self).has_small_buffers() { @has_small_buffers() }
  claim if (old self).uses_every_segment() { @uses_every_segment() }

  prove @segments[at].has_slot(@segments[at].keys.at(position))
  prove owner(@boundaries(), @segments[at].keys.at(position)) == at

  previous = try @segments[at].remove_fitted(position)
  @size -= 1
  @index.tally.remove_one()
  @index.next_removal = (at, position + 1)
  @refit_if_needed(at)
  previous
}

// The claims above are written in these terms.

// Each segment owns the keys from the boundary before it, up to the one after it.
spec fn PredictMap.boundaries(self) -> [Int] { @index.directory.boundaries }

// What `get` finds.
pub spec fn PredictMap.value_of(self, key: Int) -> V? { value_among(@segments, @boundaries(), key) }

pub spec fn PredictMap.differs_only_at(self, before: PredictMap<V>, key: Int, value: V?) -> Bool {
  every other: Int {
    identical(@value_of(other), if other == key { value } else { before.value_of(other) })
  }
}

pub spec fn PredictMap.has_same_entries(self, before: PredictMap<V>) -> Bool {
  @size == before.size and every key: Int { identical(@value_of(key), before.value_of(key)) }
}

// Whether the segments before `start`, and those that were from `end` on, are as they were, with
// their lines, entries and waiting edits. The range may reach past either end of the row.
spec fn PredictMap.keeps_segments_outside(
  self,
  before: PredictMap<V>,
  start: Int,
  end: Int,
) -> Bool {
  growth = @segments.size - before.segments.size
  max(start, 0) <= min(end, before.segments.size) + min(growth, 0)
    and (every at in 0..start { identical(@segments[at], before.segments[at]) })
    and every at in end + growth..@segments.size {
      identical(@segments[at], before.segments[at - growth])
    }
}

// The same, with at least one segment in the place of those in the range.
spec fn PredictMap.only_replaced(self, before: PredictMap<V>, start: Int, end: Int) -> Bool {
  growth = @segments.size - before.segments.size
  @keeps_segments_outside(before, start, end)
    and max(start, 0) < min(end, before.segments.size) + min(growth, 0)
}

// Whether all the segments but this one and its two neighbors are as they were.
pub spec fn PredictMap.keeps_distant_segments(self, before: PredictMap<V>, at: Int) -> Bool {
  @keeps_segments_outside(before, at - 1, at + 2)
}

pub spec fn PredictMap.has_small_buffers(self) -> Bool {
  every segment in @segments { segment.pending() <= @options.buffer_size }
}

// Whether each segment has a fitted entry, unless it's the only one.
pub spec fn PredictMap.uses_every_segment(self) -> Bool { are_all_used(@segments) }

// Whether each segment that's over `refit_size` was there already, and has at most grown along its
// line.
pub spec fn PredictMap.keeps_to_refit_size(self, before: PredictMap<V>) -> Bool {
  @has_no_new_long_segment(before, may_grow: true)
}

// The same, with a choice. Removing a range or changing the error never lets such a segment grow.
spec fn PredictMap.has_no_new_long_segment(self, before: PredictMap<V>, may_grow: Bool) -> Bool {
  every segment in @segments {
    segment.keys.size() <= @options.refit_size or any earlier in before.segments {
      if may_grow { segment.carries_on(earlier) } else { segment.has_fit_of(earlier) }
    }
  }
}

// Whether no edit is waiting in this segment or in the two beside it.
spec fn is_far_from_edits<V: Owned>(segments: [Box<Segment<V>>], at: Int) -> Bool {
  every other, segment in segments {
    if at - 1 <= other <= at + 1 { segment.pending() == 0 }
  }
}

spec fn is_among<V: Owned>(
  segment: Box<Segment<V>>,
  segments: [Box<Segment<V>>],
  start: Int,
) -> Bool {
  any at in 0..segments.size { at >= start and identical(segments[at], segment) }
}

// Whether these are the pairs' keys, each once and in order.
spec fn are_keys_of<V: Exact>(keys: [Int], pairs: [(Int, V)]) -> Bool {
  is_ascending(keys) and every key: Int { keys.has(key) == (last_value(pairs, key) is not none) }
}

// The value in the last pair that has this key.
spec fn last_value<V: Exact>(pairs: [(Int, V)], key: Int) -> V? {
  if pairs.find_last_where(pair => pair.0 == key) is some(at) { some(pairs[at].1) } else { none }
}

spec fn is_gap_of<V: Owned>(
  segments: [Box<Segment<V>>],
  boundaries: [Int],
  at: Int,
  gap: Gap,
) -> Bool {
  owns(boundaries, at, gap.low) and owns(boundaries, at, gap.high - 1) and segments[at].has_gap(gap)
}

pub proof fn PredictMap.get_is_right(self, key: Int) {
  claim identical(@get(key), @value_of(key))

  @segments[owner(@boundaries(), key)].get_is_right(key)
}

pub proof fn PredictMap.segments_never_outnumber_entries(self) {
  require @uses_every_segment()
  claim @segment_count() <= max(@size, 1)
}
