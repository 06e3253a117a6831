// A sorted map with Int keys, indexed by a few straight lines that predict where each key is.
//
// The keys are cut into segments, each with a line that predicts every key's position to within an
// error that you choose. A lookup finds the segment, and then searches only around the guess. New
// and removed keys wait in their segment, until there are enough of them to refit it.

pub module

must only panic explicitly

import ./index/line
import ./index/segment { Cursor, Segment }
import ./index/slots { Slots }

pub type Run = line.Run

pub type Rise = line.Rise

pub type Offset = line.Offset

// No list is longer than this.
const any_size: Size = 1 << 56

// Each segment owns the keys from the boundary before it, up to but not including the one after it.
// So every Int has an owner, and even an empty map has one segment. They're boxed so that adding
// one moves little memory.
pub type PredictMap<V: Owned> {
  pub readonly error: Size,
  pub readonly options: Options,
  pub readonly size: Size,
  boundaries: List<Int>,
  segments: List<Box<Segment<V>>>,
} where segments.size == boundaries.size + 1

pub data Options {
  // The most new and removed keys that may wait in one segment. One more sets off a refit.
  buffer_size: Size = 64,

  // The most keys that a local refit puts in one segment. It keeps the next refit there short. A
  // segment can still grow past it, by new keys at its end that its line already predicts.
  refit_size: Size = 2048,
} where refit_size > 0

// A key, and its value borrowed from the map.
pub type Entry<V: Owned> = segment.Entry<V>

// Goes through a range of entries in ascending order. It borrows the map, which can't change
// meanwhile.
pub type Scan<V: Owned> { segments: [Box<Segment<V>>], at: Size, cursor: Cursor, high: Int }

pub Scan<V> is Iterator {
  fn next(edit self) -> Entry<V>? {
    while @at < @segments.size {
      decreases @segments.size - @at

      if @segments[@at].next_entry(edit @cursor) is some(entry) {
        return if entry.key <= @high { entry } else { none }
      }

      @at += 1
      @cursor = Cursor {}
    }

    none
  }
}

// `predict(key)` gives its height at a key: (offset + rise * (key - origin)) / run, rounded down.
pub type Line = line.Line

// Describes a segment. It owns the keys from `start` up to the next segment's, and `fitted` counts
// those that its line was fitted to, even if some have been removed since.
pub data Outline { start: Int, line: Line, fitted: Size, pending: Int }

// Where a fitted key was expected, and where it is. Positions count from its segment's first key.
pub data Prediction { segment: Size, predicted: Size, actual: Size }

// Makes an empty map. `error` is how many positions a prediction may be off by.
pub fn PredictMap.new(error: Size, options: Options = Options {}) -> PredictMap<V> {
  PredictMap.of_pairs([], error, options)
}

// Fits a map to some entries, with as few segments as the error allows. They may come in any order,
// and if a key is repeated, its last value wins.
pub fn PredictMap.of_pairs(
  take pairs: List<(Int, V)>,
  error: Size,
  options: Options = Options {},
) -> PredictMap<V> {
  PredictMap.fit(Slots.of_pairs(pairs), error, options, any_size)
}

pub fn PredictMap.is_empty(self) -> Bool { @size == 0 }

// Returns the value itself and not a copy, so "if edit map.get(key) is some(value)" can change it.
pub fn PredictMap.get(self, key: Int) -> edit V? { @segments[@owner_of(key)].get(key) }

pub fn PredictMap.has(self, key: Int) -> Bool { @get(key) is not none }

// Scans the entries from `low` to `high`. Both are included, so that a scan can reach the greatest
// Int. There are none if `low` is above `high`.
pub fn PredictMap.between(self, low: Int, high: Int) -> Scan<V> {
  at = @owner_of(low)
  Scan { segments: @segments, at, cursor: @segments[at].cursor_at(low), high }
}

// Scans every entry.
pub fn PredictMap.iter(self) -> Scan<V> { @between(Int.min_value(), Int.max_value()) }

// Sets a key's value. Returns the value that it replaces, or none if the key is new.
pub fn PredictMap.put(edit self, key: Int, take value: V) -> ignorable V? {
  at = @owner_of(key)
  previous = @segments[at].put(key, value)
  if previous is none { @size += 1 }
  @refit_if_needed(at)
  previous
}

// Removes a key and returns its value, or returns none if it isn't there.
pub fn PredictMap.remove(edit self, key: Int) -> ignorable V? {
  at = @owner_of(key)
  previous = try @segments[at].remove(key)
  @size -= 1
  @refit_if_needed(at)
  previous
}

// Absorbs every waiting edit now, by a local refit wherever there is one.
pub fn PredictMap.refit(edit self) {
  // It goes backward, since a refit renumbers the later segments.
  var end = @segments.size
  while end > 0 {
    end -= 1
    if @segments[end].pending() > 0 { end = @refit_around(end) }
  }
}

// Fits the whole map again, with as few segments as the error allows.
pub fn PredictMap.rebuild(edit self) { @refit_range(0, @segments.size, any_size) }

pub fn PredictMap.segment_count(self) -> Size { @segments.size }

// Describes each segment, in order.
pub fn PredictMap.outlines(self) -> List<Outline> {
  List.filled_by(@segments.size, at => Outline {
    start: if at == 0 { Int.min_value() } else { @boundaries[at - 1] },
    line: @segments[at].line,
    fitted: @segments[at].fitted.keys.size,
    pending: @segments[at].pending(),
  })
}

// The number of new and removed keys that are waiting for a refit.
pub fn PredictMap.pending(self) -> Int { @segments.sum(segment => segment.pending()) }

// Shows how well a key is predicted. It returns none if the key is absent, or is still waiting.
pub fn PredictMap.prediction(self, key: Int) -> Prediction? {
  if not @has(key) { return none }
  at = @owner_of(key)
  segment = @segments[at]
  Prediction { segment: at, predicted: segment.guess(key), actual: try segment.position_of(key) }
}

fn PredictMap.owner_of(self, key: Int) -> Size {
  @boundaries.partition_point(boundary => boundary <= key)
}

fn PredictMap.refit_if_needed(edit self, at: Size) {
  require at < @segments.size

  if @segments[at].needs_refit(@options.buffer_size) { _ = @refit_around(at) }
}

// Refits a segment, and returns the position of the first one that it changed. A short neighbor is
// taken in too, or the scraps that refits and removals leave would pile up.
fn PredictMap.refit_around(edit self, at: Size) -> Size {
  require at < @segments.size

  if @segments[at].extend_along_line() { return at }
  start = if at > 0 and @is_short(at - 1) { at - 1 } else { at }
  end = if at + 1 < @segments.size and @is_short(at + 1) { at + 2 } else { at + 1 }
  @refit_range(start, end, @options.refit_size)
  start
}

fn PredictMap.is_short(self, at: Size) -> Bool {
  require at < @segments.size

  @segments[at].fitted.keys.size * 2 <= @options.refit_size
}

// Replaces some segments with new ones, which own the same stretch of keys.
fn PredictMap.refit_range(edit self, start: Size, end: Size, max_size: Size) {
  require start < end <= @segments.size, max_size > 0

  var slots = Slots<V>.new()
  for at in start..end { @segments[at].move_all(edit slots) }
  part = PredictMap.fit(slots, @error, @options, max_size)
  @boundaries.replace_range(start, end - 1, take part.boundaries)
  @segments.replace_range(start, end, take part.segments)
}

// Cuts the slots into as few segments as the error and the size allow.
fn PredictMap.fit(
  take slots: Slots<V>,
  error: Size,
  options: Options,
  max_size: Size,
) -> PredictMap<V> {
  require max_size > 0

  var boundaries = List<Int>(), segments = List<Box<Segment<V>>>(), start: Size = 0
  loop {
    decreases slots.keys.size - start

    segment = Segment.fit(edit slots, start, error, max_size)
    start += segment.fitted.keys.size
    segments.push(Box.of(segment))
    boundaries.push(slots.keys.get(start) else break)
  }

  PredictMap { error, options, size: slots.keys.size, boundaries, segments }
}
