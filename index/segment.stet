// One stretch of the map, whose keys are found by one line.

import ./fit
import ./line { Line }
import ./slots { Slots, is_rank }

// No edit moves a fitted key, so the line stays right until the next refit. A new key waits in
// `added`, and a removed one leaves a hole.
pub type Segment<V: Owned> {
  pub readonly line: Line,
  pub readonly error: Size,
  pub readonly fitted: Slots<V>,
  pub readonly added: Slots<V> = Slots.new(),
  pub readonly holes: Size = 0,
}
  // Every fitted key is within the error of its predicted position.
  tested claim every at, key in @fitted.keys { @line.is_near(key, at, @error) }

  tested claim every key in @added.keys { not @fitted.keys.has(key) }
  tested claim @added.is_full()
  tested claim @holes == @fitted.values.count(value => value is none)

// A place in a segment's order: the number of fitted slots and of added ones that come before it.
pub data Cursor { fitted: Size = 0, added: Size = 0 }

pub data Entry<V: Owned> { key: Int, value: read V }

// Moves a piece's slots, from `start` on, into a segment.
pub fn Segment.fit(edit slots: Slots<V>, start: Size, error: Size, piece: fit.Piece) -> Segment<V> {
  proved require piece.line.count_fitting(slots.keys[start..], 0, error) >= piece.size

  Segment { line: piece.line, error, fitted: slots.move_out(start, start + piece.size) }
}

// The number of edits that are waiting for a refit.
pub fn Segment.pending(self) -> Int { @added.keys.size + @holes }

// A segment that's mostly holes needs one too, or a short one would never be cleared away.
pub fn Segment.needs_refit(self, buffer_size: Size) -> Bool {
  @pending() > buffer_size or @holes * 2 > @fitted.keys.size
}

pub fn Segment.get(self, key: Int) -> edit V? {
  if @position_of(key) is some(at) { @fitted.value_at(at) } else { @added.get(key) }
}

pub fn Segment.put(edit self, key: Int, take value: V) -> V? {
  tested claim identical(result, (old self).value_of(key))
  tested claim @differs_only_at(old self, key, some(old value))
  tested claim @size() == (old self).size() + Int(result is none)
  tested claim every other: Int {
    if @has_slot(other) { other == key or (old self).has_slot(other) }
  }

  at = @position_of(key) else return @added.put(key, value)
  previous = @fitted.replace_at(at, value)
  if previous is none { @holes -= 1 }
  previous
}

pub fn Segment.remove(edit self, key: Int) -> V? {
  tested claim identical(result, (old self).value_of(key))
  tested claim @differs_only_at(old self, key, none)
  tested claim @size() == (old self).size() - Int(result is not none)
  tested claim if result is none { @pending() == (old self).pending() }
  tested claim every other: Int {
    if @has_slot(other) { (old self).has_slot(other) }
  }

  at = @position_of(key) else return @added.remove(key)
  previous = @fitted.replace_at(at, none)
  if previous is not none { @holes += 1 }
  previous
}

// The place just before the first key that's at least this one.
pub fn Segment.cursor_at(self, key: Int) -> Cursor {
  tested claim every other: Int {
    identical(@value_after(result, other), if other >= key { @value_of(other) } else { none })
  }

  Cursor { fitted: @rank(key), added: @added.rank(key) }
}

// Returns the first entry after the cursor, and moves the cursor past it.
pub fn Segment.next_entry(self, edit cursor: Cursor) -> Entry<V>? {
  tested claim if result is some(entry) {
    @has_slot(entry.key) and identical(@value_after(old cursor, entry.key), some(entry.value))
  }

  tested claim every key: Int {
    if result is some(entry) and key >= entry.key {
      identical(
        @value_after(cursor, key),
        if key == entry.key { none } else { @value_after(old cursor, key) },
      )
    } else {
      @value_after(old cursor, key) is none and @value_after(cursor, key) is none
    }
  }

  loop {
    decreases @fitted.keys.size - cursor.fitted + @added.keys.size - cursor.added

    waiting = @added.keys.get(cursor.added)
    if @fitted.keys.get(cursor.fitted) is some(key) and key <= (waiting else key) {
      cursor.fitted += 1
      if @fitted.value_at(cursor.fitted - 1) is some(value) { return Entry { key, value } }
    } else {
      key = try waiting
      cursor.added += 1
      if @added.value_at(cursor.added - 1) is some(value) { return Entry { key, value } }
    }
  }
}

// Absorbs the waiting keys if they only carry on along the line, as new timestamps often do. That
// takes no longer in a long segment than in a short one. Returns whether it did.
pub fn Segment.extend_along_line(edit self) -> Bool {
  tested claim if result { @pending() == 0 } else { identical(self, old self) }
  tested claim @size() == (old self).size()
  tested claim every key: Int { identical(@value_of(key), (old self).value_of(key)) }
  tested claim every key: Int {
    if @has_slot(key) { (old self).has_slot(key) }
  }

  last = @fitted.keys.last() else return false
  if @holes > 0 or @added.keys.any(key => key < last) { return false }
  if @line.count_fitting(@added.keys, @fitted.keys.size, @error) < @added.keys.size { return false }
  @fitted.append(replace(edit @added, Slots.new()))
  true
}

// Moves every entry to the end of `out`, in order, and leaves the segment empty.
pub fn Segment.move_all(edit self, edit out: Slots<V>) {
  proved require out.is_full()
  proved require every earlier in out.keys {
    every key: Int {
      if @has_slot(key) { earlier < key }
    }
  }

  tested claim out.is_full() and out.keys.size == old out.keys.size + (old self).size()
  tested claim every key: Int {
    identical(out.value_of(key), (old out).value_of(key) else (old self).value_of(key))
  }

  @holes = 0
  out.append_merged(replace(edit @fitted, Slots.new()), replace(edit @added, Slots.new()))
}

// Where the line expects a key to be among the fitted ones.
pub fn Segment.guess(self, key: Int) -> Size {
  Size(@line.predict(key).clamp(0, max(@fitted.keys.size - 1, 0)))
}

pub fn Segment.position_of(self, key: Int) -> Size? {
  tested claim if result is some(at) {
    at < @fitted.keys.size and @fitted.keys[at] == key
  } else {
    not @fitted.keys.has(key)
  }

  at = @rank(key)
  if @fitted.keys.get(at) == key { at } else { none }
}

// Counts the fitted keys that are less than this one, by searching only around the guess.
fn Segment.rank(self, key: Int) -> Size {
  tested claim is_rank(@fitted.keys, key, result)

  guess = @guess(key)
  low = max(guess - @error, 0)
  high = min(guess + @error + 1, @fitted.keys.size)

  low + @fitted.keys[low..high].partition_point(other => other < key)
}

// The claims above are written in these terms.

pub spec fn Segment.value_of(self, key: Int) -> V? {
  @fitted.value_of(key) else @added.value_of(key)
}

pub spec fn Segment.value_after(self, cursor: Cursor, key: Int) -> V? {
  @fitted.value_from(key, cursor.fitted) else @added.value_from(key, cursor.added)
}

pub spec fn Segment.has_slot(self, key: Int) -> Bool {
  @fitted.keys.has(key) or @added.keys.has(key)
}

pub spec fn Segment.size(self) -> Int {
  tested claim result >= 0

  @fitted.keys.size - @holes + @added.keys.size
}

pub spec fn Segment.differs_only_at(self, before: Segment<V>, key: Int, value: V?) -> Bool {
  every other: Int {
    identical(@value_of(other), if other == key { value } else { before.value_of(other) })
  }
}

pub proof fn Segment.get_is_right(self, key: Int) { claim identical(@get(key), @value_of(key)) }
