// A sorted map with Int keys, indexed by a few straight lines that predict where each key is.
//
// The keys are cut into segments, each with a line that predicts every key's position to within an
// error that you choose. A lookup finds the segment, and then searches only around the guess. New
// and removed keys wait in their segment, until there are enough of them to refit it.

pub module

must only panic explicitly

import ./index/line
import ./index/segment { Cursor, Segment }
import ./index/slots { Slots, is_ascending }

// No list is longer than this.
const any_size: Size = 1 << 56

// Each segment owns the keys from the boundary before it, up to but not including the one after it.
// So every Int has an owner, and even an empty map has one segment. They're boxed so that adding
// one moves little memory.
pub type PredictMap<V: Owned> {
  pub readonly error: Size,
  pub readonly options: Options,
  pub readonly size: Size,
  boundaries: List<Int>,
  segments: List<Box<Segment<V>>>,
} where segments.size == boundaries.size + 1
  claim is_ascending(@boundaries)
  claim every at, segment in @segments { keeps_to(segment, @boundaries, at) }
  claim every segment in @segments { segment.error == @error }
  claim @size == total_size(@segments)

pub data Options {
  // The most new and removed keys that may wait in one segment. One more sets off a refit.
  buffer_size: Size = 64,

  // The most keys that a local refit puts in one segment. It keeps the next refit there short. A
  // segment can still grow past it, by new keys at its end that its line already predicts.
  refit_size: Size = 2048,
} where refit_size > 0

// A key, and its value borrowed from the map.
pub type Entry<V: Owned> = segment.Entry<V>

// Goes through a range of entries in ascending order. It borrows the map, which can't change
// meanwhile.
pub type Scan<V: Owned> { segments: [Box<Segment<V>>], at: Size, cursor: Cursor, high: Int }

pub Scan<V> is Iterator {
  fn next(edit self) -> Entry<V>? {
    while @at < @segments.size {
      decreases @segments.size - @at

      if @segments[@at].next_entry(edit @cursor) is some(entry) {
        return if entry.key <= @high { entry } else { none }
      }

      @at += 1
      @cursor = Cursor {}
    }

    none
  }
}

// `predict(key)` gives its height at a key: (offset + rise * (key - origin)) / run, rounded down.
pub type Line = line.Line
pub type Offset = line.Offset
pub type Rise = line.Rise
pub type Run = line.Run

// Describes a segment. It owns the keys from `start` up to the next segment's, and `fitted` counts
// those that its line was fitted to, even if some have been removed since.
pub data Outline { start: Int, line: Line, fitted: Size, pending: Int }

// Where a fitted key was expected, and where it is. Positions count from its segment's first key.
pub data Prediction { segment: Size, predicted: Size, actual: Size }

// Makes an empty map. `error` is how many positions a prediction may be off by.
pub fn PredictMap.new(error: Size, options: Options = Options {}) -> PredictMap<V> {
  PredictMap.of_pairs([], error, options)
}

// Fits a map to some entries, with as few segments as the error allows. They may come in any order,
// and if a key is repeated, its last value wins.
pub fn PredictMap.of_pairs(
  take pairs: List<(Int, V)>,
  error: Size,
  options: Options = Options {},
) -> PredictMap<V> {
  PredictMap.fit(Slots.of_pairs(pairs), error, options, any_size)
}

pub fn PredictMap.is_empty(self) -> Bool { @size == 0 }

// Returns the value itself and not a copy, so "if edit map.get(key) is some(value)" can change it.
pub fn PredictMap.get(self, key: Int) -> edit V? { @segments[@owner_of(key)].get(key) }

pub fn PredictMap.has(self, key: Int) -> Bool { @get(key) is not none }

// Scans the entries from `low` to `high`. Both are included, so that a scan can reach the greatest
// Int. There are none if `low` is above `high`.
pub fn PredictMap.between(self, low: Int, high: Int) -> Scan<V> {
  at = @owner_of(low)
  Scan { segments: @segments, at, cursor: @segments[at].cursor_at(low), high }
}

// Scans every entry.
pub fn PredictMap.iter(self) -> Scan<V> { @between(Int.min_value(), Int.max_value()) }

// Sets a key's value. Returns the value that it replaces, or none if the key is new.
pub fn PredictMap.put(edit self, key: Int, take value: V) -> ignorable V? {
  claim identical(result, (old self).value_of(key))
  claim @differs_only_at(old self, key, some(old value))
  claim @size == old @size + Int(result is none)

  at = @owner_of(key)
  previous = @segments[at].put(key, value)
  if previous is none { @size += 1 }
  @refit_if_needed(at)
  previous
}

// Removes a key and returns its value, or returns none if it isn't there.
pub fn PredictMap.remove(edit self, key: Int) -> ignorable V? {
  claim identical(result, (old self).value_of(key))
  claim @differs_only_at(old self, key, none)
  claim @size == old @size - Int(result is not none)

  at = @owner_of(key)
  previous = try @segments[at].remove(key)
  @size -= 1
  @refit_if_needed(at)
  previous
}

// Absorbs every waiting edit now, by a local refit wherever there is one.
pub fn PredictMap.refit(edit self) {
  claim @has_same_entries(old self)
  claim every segment in @segments { segment.pending() == 0 }

  // It goes backward, since a refit renumbers the later segments.
  var end = @segments.size
  while end > 0 {
    decreases end
    invariant end <= @segments.size and @has_same_entries(old self)
    invariant every at in end..@segments.size { @segments[at].pending() == 0 }

    end -= 1
    if @segments[end].pending() > 0 { end = @refit_around(end) }
  }
}

// Fits the whole map again, with as few segments as the error allows.
pub fn PredictMap.rebuild(edit self) {
  claim @has_same_entries(old self)
  claim every segment in @segments { segment.pending() == 0 }

  @refit_range(0, @segments.size, any_size)
}

pub fn PredictMap.segment_count(self) -> Size { @segments.size }

// Describes each segment, in order.
pub fn PredictMap.outlines(self) -> List<Outline> {
  List.filled_by(@segments.size, at => Outline {
    start: if at == 0 { Int.min_value() } else { @boundaries[at - 1] },
    line: @segments[at].line,
    fitted: @segments[at].fitted.keys.size,
    pending: @segments[at].pending(),
  })
}

// The number of new and removed keys that are waiting for a refit.
pub fn PredictMap.pending(self) -> Int {
  var total = 0
  for segment in @segments {
    total = total.checked_add(segment.pending()) else panic("the edits fit in memory")
  }

  total
}

// Shows how well a key is predicted. It returns none if the key is absent, or is still waiting.
pub fn PredictMap.prediction(self, key: Int) -> Prediction? {
  if not @has(key) { return none }
  at = @owner_of(key)
  segment = @segments[at]
  Prediction { segment: at, predicted: segment.guess(key), actual: try segment.position_of(key) }
}

fn PredictMap.owner_of(self, key: Int) -> Size {
  claim result < @segments.size and owns(@boundaries, result, key)

  @boundaries.partition_point(boundary => boundary <= key)
}

fn PredictMap.refit_if_needed(edit self, at: Size) {
  require at < @segments.size
  claim @has_same_entries(old self)

  if @segments[at].needs_refit(@options.buffer_size) { _ = @refit_around(at) }
}

// Refits a segment, and returns the position of the first one that it changed. A short neighbor is
// taken in too, or the scraps that refits and removals leave would pile up.
fn PredictMap.refit_around(edit self, at: Size) -> Size {
  require at < @segments.size
  claim @has_same_entries(old self)
  claim at - 1 <= result <= at
  claim @only_refitted(old self, result, at + 1) or @only_refitted(old self, result, at + 2)

  if @segments[at].extend_along_line() { return at }
  start = if at > 0 and @is_short(at - 1) { at - 1 } else { at }
  end = if at + 1 < @segments.size and @is_short(at + 1) { at + 2 } else { at + 1 }
  @refit_range(start, end, @options.refit_size)
  start
}

fn PredictMap.is_short(self, at: Size) -> Bool {
  require at < @segments.size

  @segments[at].fitted.keys.size * 2 <= @options.refit_size
}

// Replaces some segments with new ones, which own the same stretch of keys.
fn PredictMap.refit_range(edit self, start: Size, end: Size, max_size: Size) {
  require start < end <= @segments.size, max_size > 0
  claim @has_same_entries(old self)
  claim @only_refitted(old self, start, end)

  spec before = self
  spec inner = @boundaries[start..end - 1]
  slots = gather(edit @segments[start..end], @boundaries[start..end - 1])
  prove every key in slots.keys { owns(before.boundaries, start + owner(inner, key), key) }
  prove every key in slots.keys { spans(before.boundaries, start, end, key) }
  prove every key: Int {
    if spans(before.boundaries, start, end, key) {
      owner(before.boundaries, key) == start + owner(inner, key)
    }
  }

  part = PredictMap.fit(slots, @error, @options, max_size)
  spec fresh = part
  prove every key in part.boundaries {
    (start == 0 or before.boundaries[start - 1] < key) and spans(before.boundaries, start, end, key)
  }

  prove every segment in part.segments {
    every key: Int {
      if segment.has_slot(key) { spans(before.boundaries, start, end, key) }
    }
  }

  @boundaries.replace_range(start, end - 1, take part.boundaries)
  @segments.replace_range(start, end, take part.segments)
  proof splice_keeps_owners(before.boundaries, start, end, fresh.boundaries, @boundaries)
  spec count = fresh.segments.size
  prove identical(@segments, before.segments[..start] + fresh.segments + before.segments[end..])
  prove total_size(fresh.segments) == total_size(before.segments[start..end])
  prove total_size(@segments)
    == total_size(before.segments[..start])
      + total_size(fresh.segments)
      + total_size(before.segments[end..])
  prove total_size(before.segments)
    == total_size(before.segments[..start])
      + total_size(before.segments[start..end])
      + total_size(before.segments[end..])
  prove every at in 0..start { identical(@segments[at], before.segments[at]) }
  prove every at in start..start + count { identical(@segments[at], fresh.segments[at - start]) }
  prove every at in start + count..@segments.size {
    identical(@segments[at], before.segments[at - start - count + end])
  }

  prove every at in 0..start { keeps_to(@segments[at], @boundaries, at) }
  prove every at in start..start + count { keeps_to(@segments[at], @boundaries, at) }
  prove every at in start + count..@segments.size { keeps_to(@segments[at], @boundaries, at) }
}

// Cuts the slots into as few segments as the error and the size allow.
fn PredictMap.fit(
  take slots: Slots<V>,
  error: Size,
  options: Options,
  max_size: Size,
) -> PredictMap<V> {
  require max_size > 0
  proved require slots.is_full()
  claim result.error == error and result.options == options and result.size == old slots.keys.size
  claim every key: Int { identical(result.value_of(key), (old slots).value_of(key)) }
  claim every segment in result.segments { segment.pending() == 0 }
  claim every segment in result.segments {
    every key: Int {
      if segment.has_slot(key) { (old slots.keys).has(key) }
    }
  }

  claim every boundary in result.boundaries {
    (old slots.keys).has(boundary) and old slots.keys[0] < boundary
  }

  var boundaries = List<Int>(), segments = List<Box<Segment<V>>>(), start: Size = 0
  loop {
    decreases slots.keys.size - start
    invariant start <= slots.keys.size and slots.keeps_from(old slots, start)
    invariant boundaries.size == segments.size and total_size(segments) == start
    invariant if segments.size == 0 {
      start == 0
    } else {
      0 < start < slots.keys.size and boundaries[boundaries.size - 1] == slots.keys[start]
    }

    invariant is_ascending(boundaries)
    invariant every boundary in boundaries { slots.keys.has(boundary) and slots.keys[0] < boundary }
    invariant every at, segment in segments { keeps_to(segment, boundaries, at) }
    invariant every segment in segments { segment.error == error and segment.pending() == 0 }
    invariant every segment in segments {
      every key: Int {
        if segment.has_slot(key) { slots.keys.has(key) }
      }
    }

    invariant every at, segment in segments {
      every key: Int {
        if owns(boundaries, at, key) { identical(segment.value_of(key), (old slots).value_of(key)) }
      }
    }

    segment = Segment.fit(edit slots, start, error, max_size)
    start += segment.fitted.keys.size
    segments.push(Box.of(segment))
    boundaries.push(slots.keys.get(start) else break)
  }

  PredictMap { error, options, size: slots.keys.size, boundaries, segments }
}

// Moves the entries out of some segments in a row.
fn gather<V: Owned>(edit segments: [Box<Segment<V>>], boundaries: [Int]) -> Slots<V> {
  proved require segments.size == boundaries.size + 1 and is_ascending(boundaries)
  proved require every at, segment in segments { keeps_to(segment, boundaries, at) }
  claim result.is_full() and result.keys.size == total_size(old segments)
  claim every key: Int {
    identical(result.value_of(key), (old segments)[owner(boundaries, key)].value_of(key))
  }

  claim every key in result.keys { (old segments)[owner(boundaries, key)].has_slot(key) }

  var slots = Slots<V>.new()
  for at in 0..segments.size {
    invariant every later in at..segments.size { identical(segments[later], (old segments)[later]) }
    invariant slots.is_full() and slots.keys.size == total_size((old segments)[..at])
    invariant every key: Int {
      identical(
        slots.value_of(key),
        if owner(boundaries, key) < at {
          (old segments)[owner(boundaries, key)].value_of(key)
        } else {
          none
        },
      )
    }

    prove every i in 0..slots.keys.size { slots.value_of(slots.keys[i]) is not none }
    prove every key in slots.keys { at > 0 and key < boundaries[at - 1] }
    prove keeps_to(segments[at], boundaries, at)
    prove every key: Int {
      if segments[at].value_of(key) is not none { owner(boundaries, key) == at }
    }

    segments[at].move_all(edit slots)
  }

  prove every i in 0..slots.keys.size { slots.value_of(slots.keys[i]) is not none }
  slots
}

// The claims above are written in these terms.

// What `get` finds.
pub spec fn PredictMap.value_of(self, key: Int) -> V? {
  @segments[owner(@boundaries, key)].value_of(key)
}

pub spec fn PredictMap.differs_only_at(self, before: PredictMap<V>, key: Int, value: V?) -> Bool {
  every other: Int {
    identical(@value_of(other), if other == key { value } else { before.value_of(other) })
  }
}

pub spec fn PredictMap.has_same_entries(self, before: PredictMap<V>) -> Bool {
  @size == before.size and every key: Int { identical(@value_of(key), before.value_of(key)) }
}

// Whether a range of the segments was replaced by ones with no waiting edits, and the rest are as
// they were.
spec fn PredictMap.only_refitted(self, before: PredictMap<V>, start: Int, end: Int) -> Bool {
  growth = @segments.size - before.segments.size
  0 <= start < end <= before.segments.size
    and start < end + growth
    and (every at in 0..start { identical(@segments[at], before.segments[at]) })
    and (every at in start..end + growth { @segments[at].pending() == 0 })
    and (every at in end + growth..@segments.size {
      identical(@segments[at], before.segments[at - growth])
    })
}

spec fn owner(boundaries: [Int], key: Int) -> Int {
  claim 0 <= result <= boundaries.size
  claim if is_ascending(boundaries) { owns(boundaries, result, key) }

  boundaries.find_where(boundary => key < boundary) else boundaries.size
}

spec fn owns(boundaries: [Int], at: Int, key: Int) -> Bool {
  0 <= at <= boundaries.size
    and (at == 0 or boundaries[at - 1] <= key)
    and (at == boundaries.size or key < boundaries[at])
}

spec fn keeps_to<V: Owned>(segment: Segment<V>, boundaries: [Int], at: Int) -> Bool {
  every key: Int {
    if segment.has_slot(key) { owns(boundaries, at, key) }
  }
}

spec fn total_size<V: Owned>(segments: [Box<Segment<V>>]) -> Int {
  segments.sum(segment => segment.size())
}

pub proof fn PredictMap.get_is_right(self, key: Int) {
  claim identical(@get(key), @value_of(key))

  @segments[owner(@boundaries, key)].get_is_right(key)
}

// Whether one of the segments from `start` up to `end` owns the key.
spec fn spans(boundaries: [Int], start: Int, end: Int, key: Int) -> Bool {
  0 <= start < end <= boundaries.size + 1
    and (start == 0 or boundaries[start - 1] <= key)
    and (end > boundaries.size or key < boundaries[end - 1])
}

proof fn splice_keeps_owners(before: [Int], start: Int, end: Int, inner: [Int], after: [Int]) {
  require 0 <= start < end <= before.size + 1, is_ascending(before), is_ascending(inner)
  require every key in inner {
    (start == 0 or before[start - 1] < key) and spans(before, start, end, key)
  }

  require after == before[..start] + inner + before[end - 1..]
  claim is_ascending(after)
  claim every key: Int {
    owner(after, key)
      == if spans(before, start, end, key) {
        start + owner(inner, key)
      } else if owner(before, key) < start {
        owner(before, key)
      } else {
        owner(before, key) + after.size - before.size
      }
  }
}
