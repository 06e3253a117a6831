// One stretch of the map, whose keys are found by one line.

must only panic explicitly

import ./fit
import ./line { Line }
import ./slots { Slots }

// No edit moves a fitted key, so the line stays right until the next refit. A new key waits in
// `added`, and a removed one leaves a hole.
pub type Segment<V: Owned> {
  pub readonly line: Line,
  error: Size,
  pub readonly fitted: Slots<V>,
  pub readonly added: Slots<V> = Slots.new(),
  holes: Size = 0,
}

// A place in a segment's order: the number of fitted slots and of added ones that come before it.
pub data Cursor { fitted: Size = 0, added: Size = 0 }

pub data Entry<V: Owned> { key: Int, value: read V }

// Cuts the slots into as few segments as the error and the size allow. There's always at least one.
pub fn fit_segments<V: Owned>(
  take slots: Slots<V>,
  error: Size,
  max_size: Size,
) -> List<Box<Segment<V>>> {
  require max_size > 0

  var segments = List<Box<Segment<V>>>(), start: Size = 0
  loop {
    decreases slots.keys.size - start

    piece = fit.first_piece(slots.keys[start..].first_items(max_size), error)
    fitted = slots.move_out(start, start + piece.size)
    segments.push(Box.of(Segment { line: piece.line, error, fitted }))
    start += piece.size
    if start == slots.keys.size { return segments }
  }
}

// The number of edits that are waiting for a refit.
pub fn Segment.pending(self) -> Int { @added.keys.size + @holes }

// A segment that's mostly holes needs one too, or a short one would never be cleared away.
pub fn Segment.needs_refit(self, buffer_size: Size) -> Bool {
  @pending() > buffer_size or @holes * 2 > @fitted.keys.size
}

pub fn Segment.get(self, key: Int) -> edit V? {
  if @position_of(key) is some(at) { @fitted.value_at(at) } else { @added.get(key) }
}

pub fn Segment.put(edit self, key: Int, take value: V) -> V? {
  at = @position_of(key) else return @added.put(key, value)
  previous = @fitted.replace_at(at, value)
  if previous is none { @holes -= 1 }
  previous
}

pub fn Segment.remove(edit self, key: Int) -> V? {
  at = @position_of(key) else return @added.remove(key)
  previous = @fitted.replace_at(at, none)
  if previous is not none { @holes += 1 }
  previous
}

// The place just before the first key that's at least this one.
pub fn Segment.cursor_at(self, key: Int) -> Cursor {
  Cursor { fitted: @rank(key), added: @added.rank(key) }
}

// Returns the first entry after the cursor, and moves the cursor past it.
pub fn Segment.next_entry(self, edit cursor: Cursor) -> Entry<V>? {
  loop {
    decreases @fitted.keys.size - cursor.fitted + @added.keys.size - cursor.added

    waiting = @added.keys.get(cursor.added)
    if @fitted.keys.get(cursor.fitted) is some(key) and key <= (waiting else key) {
      cursor.fitted += 1
      if @fitted.value_at(cursor.fitted - 1) is some(value) { return Entry { key, value } }
    } else {
      key = try waiting
      cursor.added += 1
      if @added.value_at(cursor.added - 1) is some(value) { return Entry { key, value } }
    }
  }
}

// Absorbs the waiting keys if they only carry on along the line, as new timestamps often do. That
// takes no longer in a long segment than in a short one. Returns whether it did.
pub fn Segment.extend_along_line(edit self) -> Bool {
  last = @fitted.keys.last() else return false
  if @holes > 0 or @added.keys.any(key => key < last) { return false }
  if @line.count_fitting(@added.keys, @fitted.keys.size, @error) < @added.keys.size { return false }
  @fitted.append(replace(edit @added, Slots.new()))
  true
}

// Moves every entry to the end of `out`, in order. The segment is only fit to be dropped afterward.
pub fn Segment.move_all(edit self, edit out: Slots<V>) {
  var next: Size = 0
  for at in 0..@added.keys.size {
    while next < @fitted.keys.size and @fitted.keys[next] < @added.keys[at] {
      @fitted.move_one(next, edit out)
      next += 1
    }

    @added.move_one(at, edit out)
  }

  for at in next..@fitted.keys.size { @fitted.move_one(at, edit out) }
}

// Where the line expects a key to be among the fitted ones.
pub fn Segment.guess(self, key: Int) -> Size {
  Size(@line.predict(key).clamp(0, max(@fitted.keys.size - 1, 0)))
}

pub fn Segment.position_of(self, key: Int) -> Size? {
  at = @rank(key)
  if @fitted.keys.get(at) == key { at } else { none }
}

// Counts the fitted keys that are less than this one, by searching only around the guess.
fn Segment.rank(self, key: Int) -> Size {
  guess = @guess(key)
  low = max(guess - @error, 0)
  high = min(guess + @error + 1, @fitted.keys.size)
  low + @fitted.keys[low..high].partition_point(other => other < key)
}
