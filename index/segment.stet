// One stretch of the map, whose keys are found by one line.

import ./buffer { Buffer }
import ./fit
import ./guide { Guide }
import ./keys { Keys }
import ./line { Line }
import ./values { Values }

// No edit moves a fitted key, so the line stays right until the next refit. A new key waits in
// `added`, and a removed one leaves a hole in `values`.
pub type Segment<V: Owned> {
  guide: Guide,
  pub readonly keys: Keys,
  pub readonly values: Values<V>,
  pub readonly added: Buffer<V> = Buffer {},
  pub readonly line: Line,
}

// A place in a segment's order: the number of fitted slots and of added ones that come before it.
pub data Cursor { fitted: Size = 0, added: Size = 0 }

// The segment has no keys strictly between `low` and `high`, and one would go at `place` in its
// buffer.
pub data Gap { low: Int = 0, high: Int = 0, place: Size = 0 }

pub data Entry<V: Owned> { key: Int, value: read V }

// Some entries in a row, whose values are side by side. As in Keys, one list of keys is empty.
pub data Run<V: Owned> { base: Int, offsets: [u32], whole: [Int], values: [V] }

// Past this many entries, the processor has seen for itself that a scan is coming.
const most_prefetched = 256

pub fn Segment.new(line: Line, take keys: Keys, take values: List<V>) -> Segment<V> {
  Segment { guide: Guide.new(line, keys), line, keys, values: Values.of(values) }
}

// The number of edits that are waiting for a refit.
pub inline fn Segment.pending(self) -> Int { @added.keys.size + @values.hole_count() }

// A segment that's mostly holes needs one too, or a short one would never be cleared away.
pub inline fn Segment.needs_refit(self, buffer_size: Size) -> Bool {
  @pending() > buffer_size or @values.hole_count() > @values.items.size
}

pub inline fn Segment.get(self, key: Int) -> edit V? {
  guess = @guide.guess(key)

  // The value is then on its way from memory while the keys are.
  @values.items.prefetch(guess - 1)
  @values.items.prefetch(guess + 1)
  if @keys.find_near(key, guess) is some(at) { @values.get(at) } else { @added.get(key) }
}

// Sets a key's value, and returns the old one. If the key has to wait, it also returns the gap
// after it.
pub inline fn Segment.put(edit self, key: Int, take value: V) -> (V?, Gap) {
  @added.prefetch()
  at = @keys.rank_from(key, @guide.guess(key))
  if @keys.is_at(key, at) { return (@values.put(at, value), Gap {}) }
  place = @added.rank(key)
  next = @added.keys.get(place)
  if next == key { return (replace(edit @added.values[place], value), Gap {}) }

  @added.insert(place, key, value)
  next_fitted = if at < @keys.size() { @keys.at(at) } else { Int.max_value() }
  (none, Gap { low: key, high: min(next_fitted, next else next_fitted), place: place + 1 })
}

// Adds a key that's in the gap, and leaves the gap after it.
pub inline fn Segment.put_in_gap(edit self, edit gap: Gap, key: Int, take value: V) {
  @added.insert(gap.place, key, value)
  (gap.low, gap.place) = (key, gap.place + 1)
}

pub inline fn Segment.remove_fitted(edit self, at: Size) -> V? { @values.remove(at) }

pub fn Segment.remove_waiting(edit self, key: Int) -> V? { @added.remove(key) }

// The place just before the first key that's at least this one.
pub inline fn Segment.cursor_at(self, key: Int) -> Cursor {
  Cursor { fitted: @keys.rank_near(key, @guide.guess(key)), added: @added.rank(key) }
}

// The place just after the last key that's at most this one.
pub inline fn Segment.cursor_after(self, key: Int) -> Cursor {
  if key == Int.max_value() { @end() } else { @cursor_at(key + 1) }
}

pub inline fn Segment.end(self) -> Cursor {
  Cursor { fitted: @keys.size(), added: @added.keys.size }
}

// Asks memory for the start of a range all at once, so that a scan only waits once.
pub inline fn Segment.prefetch(self, low: Int, high: Int) {
  start = @guide.guess(low) - 1
  end = min(min(@guide.guess(high) + 1, start + most_prefetched), @keys.size())
  for at in start..end + 16 by 16 {
    @keys.offsets.prefetch(min(at, end))
    @values.items.prefetch(min(at, end))
    @values.items.prefetch(min(at + 8, end))
  }
}

// Returns the first entries from the cursor up to `end`, and moves the cursor past them.
pub inline fn Segment.next_run(self, edit cursor: Cursor, end: Cursor) -> Run<V>? {
  from self

  while cursor.fitted < end.fitted and @values.is_hole(cursor.fitted) { cursor.fitted += 1 }
  at = cursor.fitted
  var stop = end.fitted
  if cursor.added < end.added {
    waiting = @added.keys[cursor.added..end.added]
    if at >= end.fitted or waiting[0] < @keys.at(at) {
      count = if at < end.fitted {
        waiting.partition_point(key => key < @keys.at(at))
      } else {
        waiting.size
      }

      values = @added.values[cursor.added..][..count]
      cursor.added += count
      return Run { base: 0, offsets: @keys.offsets[..0], whole: waiting[..count], values }
    }

    stop = @keys.rank_from(waiting[0], @guide.guess(waiting[0]))
  }

  if at >= stop { return none }
  values = @values.run(at, stop)
  cursor.fitted += values.size
  if @keys.whole.is_empty() {
    Run { base: @keys.base, offsets: @keys.offsets[at..cursor.fitted], whole: @keys.whole, values }
  } else {
    Run { base: 0, offsets: @keys.offsets, whole: @keys.whole[at..cursor.fitted], values }
  }
}

// Absorbs the waiting keys if they only carry on along the line, as new timestamps often do. That
// takes no longer in a long segment than in a short one. Returns whether it did.
pub fn Segment.extend_along_line(edit self, error: Size) -> Bool {
  claim if result { @pending() == 0 } else { identical(self, old self) }

  size = @keys.size()
  if size == 0 or @values.hole_count() > 0 { return false }
  if @added.keys.first() is some(first) and first < @keys.at(size - 1) { return false }
  if not @line.fits_all(@added.keys, size, error) { return false }
  @absorb_edits()
  @guide.measure(@keys)
  true
}

// Absorbs the waiting edits, takes all the entries of the segments that follow, and fits them
// again. It keeps the first piece, and returns segments for the others.
pub fn Segment.refit(
  edit self,
  edit following: [Box<Segment<V>>],
  error: Size,
  max_size: Size,
) -> List<Box<Segment<V>>> {
  claim @pending() == 0 and every segment in result { segment.pending() == 0 }

  @absorb_edits()
  for at in 0..following.size {
    invariant @pending() == 0
      and every earlier in 0..at { following[earlier].added.keys.is_empty() }

    edit next = following[at]
    next.absorb_edits()
    @keys.append(replace(edit next.keys, Keys.new()))
    @values.append(next.values.take_all())
  }

  pieces = fit.cut(@keys, error, max_size)
  var others = List<Box<Segment<V>>>(), end = @keys.size()
  for piece in reverse pieces[1..] {
    invariant @pending() == 0 and every segment in others { segment.pending() == 0 }

    start: Size = end - piece.size
    others.push(Box.of(Segment.new(piece.line, @keys.part(start, end), @values.split_off(start))))
    end = start
  }

  // New keys mostly go to the last segment, so it gets the last empty buffer and the room in that.
  if edit others.first() is some(last) {
    swap(
      edit last.added,
      edit if following.is_empty() { @added } else { following[following.size - 1].added },
    )
  }

  others.reverse()
  given_up = @keys.size() - end
  @keys.truncate(end)
  @line = pieces[0].line
  @guide = Guide.new(@line, @keys)

  // A segment that only gives up a few keys is likely to grow again, unless it's full.
  if given_up > 0 and (end == max_size or given_up > end / 4) {
    @keys.shrink_to_fit()
    @values.shrink_to_fit()
  }

  others
}

// This moves the keys, so the caller has to see that the line still fits them.
fn Segment.absorb_edits(edit self) {
  claim @pending() == 0

  count = @values.hole_count()
  if count > 0 and @values.close_leading_holes() {
    @keys.remove_first(count)
  } else if count > 0 {
    holes = @values.holes()
    @keys.remove_all(holes)
    @values.close_holes(holes)
  }

  if @added.keys.is_empty() { return }
  splices = @keys.merge(@added.keys)
  @values.splice_in(splices, edit @added.values)
  @added.keys.clear()
}

// Where the line expects a key to be among the fitted ones.
pub fn Segment.predict(self, key: Int) -> Size {
  Size(@line.predict(key).clamp(0, max(@keys.size() - 1, 0)))
}

// Edits roughen the keys, so this expects less of the guess than `get` does.
pub inline fn Segment.position_of(self, key: Int) -> Size? {
  guess = @guide.guess(key)
  @values.prefetch_for_removal(guess)
  at = @keys.rank_from(key, guess)
  if @keys.is_at(key, at) { at } else { none }
}

// The map's claims are written in these terms.

pub spec fn Segment.is_valid(self) -> Bool {
  @added.is_valid()
    and @values.size() == @keys.size()
    and every key in @added.keys { @keys.list().find(key) is none }
}

// Whether every fitted key is within the error of its predicted position.
pub spec fn Segment.is_within(self, error: Int) -> Bool {
  every at in 0..@keys.size() { @line.is_near(@keys.at(at), at, error) }
}

// Whether all its keys are from `low` to `high`.
pub spec fn Segment.lies_between(self, low: Int, high: Int) -> Bool {
  (every at in 0..@keys.size() { low <= @keys.at(at) <= high })
    and every key in @added.keys { low <= key <= high }
}

pub spec fn Segment.has_gap(self, gap: Gap) -> Bool {
  gap.place <= @added.keys.size
    and (every at in 0..@keys.size() { @keys.at(at) <= gap.low or gap.high <= @keys.at(at) })
    and every at, key in @added.keys {
      if at < gap.place { key <= gap.low } else { gap.high <= key }
    }
}

pub spec fn Segment.fitted_value_of(self, key: Int) -> V? {
  if @keys.list().find(key) is some(at) { @values.list()[at] } else { none }
}

pub spec fn Segment.value_of(self, key: Int) -> V? {
  @fitted_value_of(key) else @added.value_of(key)
}

pub spec fn Segment.is_after(self, cursor: Cursor, key: Int) -> Bool {
  (@keys.list().find(key) else -1) >= cursor.fitted
    or (@added.keys.find(key) else -1) >= cursor.added
}

pub spec fn Segment.size(self) -> Int { @values.items.size + @added.keys.size }
