// A plain, slow model of the map's loads, single edits, scans, refits and changes of error. The
// real one has to give all the same answers, down to its segments and their lines. When a rule
// changes, change this from the rule's words, and share no logic with the real map.

import predictmap { Options, Prediction }
import ./fit { Line }
import ./segment { Cursor, Entry, Segment, Slots }

// No list is longer than this.
const any_size: Size = 1 << 56

// Each segment owns the keys from the boundary before it, up to but not including the one after it.
// So every Int has an owner, and even an empty map has one segment. They're boxed so that adding
// one moves little memory.
pub type PlainMap<V: Owned> {
  pub readonly error: Size,
  pub readonly options: Options,
  pub readonly size: Size,
  boundaries: List<Int>,
  segments: List<Box<Segment<V>>>,
} where segments.size == boundaries.size + 1

// Describes a segment. It owns the keys from `start` up to the next segment's, and `fitted` counts
// those that its line was fitted to, even if some have been removed since.
pub data Outline { start: Int, line: Line, fitted: Size, pending: Int }

// Makes an empty map. `error` is how many positions a prediction may be off by.
pub fn PlainMap.new(error: Size, options: Options = Options {}) -> PlainMap<V> {
  PlainMap.of_pairs([], error, options)
}

// Fits a map to some entries, with as few segments as the error allows. They may come in any order,
// and if a key is repeated, its last value wins.
pub fn PlainMap.of_pairs(
  take pairs: List<(Int, V)>,
  error: Size,
  options: Options = Options {},
) -> PlainMap<V> {
  PlainMap.fit(Slots.of_pairs(pairs), error, options, any_size)
}

pub fn PlainMap.is_empty(self) -> Bool { @size == 0 }

// Returns the value itself and not a copy, so "if edit map.get(key) is some(value)" can change it.
pub fn PlainMap.get(self, key: Int) -> edit V? { @segments[@owner_of(key)].get(key) }

pub fn PlainMap.has(self, key: Int) -> Bool { @get(key) is not none }

// Sets a key's value. Returns the value that it replaces, or none if the key is new.
pub fn PlainMap.put(edit self, key: Int, take value: V) -> ignorable V? {
  at = @owner_of(key)
  previous = @segments[at].put(key, value)
  if previous is none { @size += 1 }
  @refit_if_needed(at)
  previous
}

// Removes a key and returns its value, or returns none if it isn't there.
pub fn PlainMap.remove(edit self, key: Int) -> ignorable V? {
  at = @owner_of(key)
  previous = try @segments[at].remove(key)
  @size -= 1
  @refit_if_needed(at)
  previous
}

// Absorbs every waiting edit now, by a local refit wherever there is one.
pub fn PlainMap.refit(edit self) {
  // It goes backward, since a refit renumbers the later segments.
  var end = @segments.size
  while end > 0 {
    end -= 1
    if @segments[end].pending() > 0 { end = @refit_around(end) }
  }
}

// Fits the whole map again, with as few segments as the error allows.
pub fn PlainMap.rebuild(edit self) { @refit_range(0, @segments.size, any_size) }

// Only a segment whose line misses the new error is refitted.
pub fn PlainMap.set_error(edit self, error: Size) {
  @error = error
  for at in reverse 0..@segments.size {
    if not @segments[at].set_error(error) { @refit_range(at, at + 1, @options.refit_size) }
  }
}

pub fn PlainMap.segment_count(self) -> Size { @segments.size }

// Describes each segment, in order.
pub fn PlainMap.outlines(self) -> List<Outline> {
  List.filled_by(@segments.size, at => Outline {
    start: if at == 0 { Int.min_value() } else { @boundaries[at - 1] },
    line: @segments[at].line,
    fitted: @segments[at].fitted.keys.size,
    pending: @segments[at].pending(),
  })
}

// The number of new and removed keys that are waiting for a refit.
pub fn PlainMap.pending(self) -> Int {
  var total = 0
  for segment in @segments {
    total = total.checked_add(segment.pending()) else panic("the edits fit in memory")
  }

  total
}

// Shows how well a key is predicted. It returns none if the key is absent, or is still waiting.
pub fn PlainMap.prediction(self, key: Int) -> Prediction? {
  if not @has(key) { return none }
  at = @owner_of(key)
  segment = @segments[at]
  Prediction { segment: at, predicted: segment.guess(key), actual: try segment.position_of(key) }
}

fn PlainMap.owner_of(self, key: Int) -> Size {
  @boundaries.partition_point(boundary => boundary <= key)
}

fn PlainMap.refit_if_needed(edit self, at: Size) {
  require at < @segments.size

  if @segments[at].needs_refit(@options.buffer_size) { _ = @refit_around(at) }
  if at < @segments.size { @drop_if_empty(at) }
}

// Its stretch of keys goes to the segment before it, or else to the one after.
fn PlainMap.drop_if_empty(edit self, at: Size) {
  segment = @segments[at]
  if @segments.size == 1 or segment.fitted.keys.size + segment.added.keys.size > segment.holes {
    return
  }

  @boundaries.remove(max(at - 1, 0))
  _ = @segments.remove(at)
}

// Refits a segment, and returns the position of the first one that it changed. A short neighbor
// then joins the piece beside it, if one line fits both.
fn PlainMap.refit_around(edit self, at: Size) -> Size {
  require at < @segments.size

  count = @segments.size
  is_extended = @segments[at].extend_along_line()
  if not is_extended { @refit_range(at, at + 1, @options.refit_size) }
  last = at + @segments.size - count
  if last + 1 < @segments.size and @is_short(last + 1) { _ = @join(last) }
  if at > 0 and @is_short(at - 1) and @join(at - 1) { at - 1 } else { at }
}

// Makes one segment of this one and the next, if it can. Returns whether it did.
fn PlainMap.join(edit self, at: Size) -> Bool {
  high = if @boundaries.get(at + 1) is some(next) { next - 1 } else { Int.max_value() }
  keys = @between(@boundaries.get(at - 1) else Int.min_value(), high).map(entry => entry.key)
  if fit.first_piece(keys.first_items(@options.refit_size), @error).size < keys.size {
    return false
  }

  @refit_range(at, at + 2, @options.refit_size)
  true
}

fn PlainMap.is_short(self, at: Size) -> Bool {
  require at < @segments.size

  @segments[at].fitted.keys.size * 2 <= @options.refit_size
}

// Replaces some segments with new ones, which own the same stretch of keys.
fn PlainMap.refit_range(edit self, start: Size, end: Size, max_size: Size) {
  require start < end <= @segments.size, max_size > 0

  slots = gather(edit @segments[start..end], @boundaries[start..end - 1])

  part = PlainMap.fit(slots, @error, @options, max_size)
  @boundaries.replace_range(start, end - 1, take part.boundaries)
  @segments.replace_range(start, end, take part.segments)
}

// Cuts the slots into as few segments as the error and the size allow.
fn PlainMap.fit(
  take slots: Slots<V>,
  error: Size,
  options: Options,
  max_size: Size,
) -> PlainMap<V> {
  require max_size > 0

  var boundaries = List<Int>(), segments = List<Box<Segment<V>>>(), start: Size = 0
  loop {
    segment = Segment.fit(edit slots, start, error, max_size)
    start += segment.fitted.keys.size
    segments.push(Box.of(segment))
    boundaries.push(slots.keys.get(start) else break)
  }

  PlainMap { error, options, size: slots.keys.size, boundaries, segments }
}

// Moves the entries out of some segments in a row.
fn gather<V: Owned>(edit segments: [Box<Segment<V>>], boundaries: [Int]) -> Slots<V> {
  var slots = Slots<V>.new()
  for at in 0..segments.size { segments[at].move_all(edit slots) }

  slots
}

// The entries of a range, in ascending order. It borrows the map, which can't change meanwhile.
pub type Scan<V: Owned> { map: read PlainMap<V>, at: Size, cursor: Cursor, high: Int }

// Scans the entries from `low` to `high`. Both are included, so that a scan can reach the greatest
// Int. There are none if `low` is above `high`.
pub fn PlainMap.between(self, low: Int, high: Int) -> Scan<V> {
  at = @owner_of(low)
  Scan { map: self, at, cursor: @segments[at].cursor_at(low), high }
}

// Scans every entry.
pub fn PlainMap.iter(self) -> Scan<V> { @between(Int.min_value(), Int.max_value()) }

pub Scan<V> is Iterator {
  fn next(edit self) -> Entry<V>? {
    while @at < @map.segments.size {
      if @map.segments[@at].next_entry(edit @cursor) is some(entry) {
        return if entry.key <= @high { entry } else { none }
      }

      @at += 1
      @cursor = Cursor {}
    }

    none
  }
}
