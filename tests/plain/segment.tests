// The plain segment, with whole keys, optional values and one way to search.

import ./fit { Line }

// The keys have a list of their own, so that a search reads as little memory as it can.
pub type Slots<V: Owned> { pub readonly keys: List<Int>, pub readonly values: List<V?> }
  where values.size == keys.size

pub fn Slots.new() -> Slots<V> { Slots { keys: [], values: [] } }

// The pairs may come in any order. If a key is repeated, its last value wins.
pub fn Slots.of_pairs(take pairs: List<(Int, V)>) -> Slots<V> {
  pairs.sort_by_int(pair => pair.0)

  var slots = Slots<V>.new()
  for at, (key, value) in take pairs {
    if slots.keys.last() == key {
      _ = slots.replace_at(slots.keys.size - 1, value)
    } else {
      slots.push(key, value)
    }
  }

  slots
}

pub fn Slots.value_at(self, at: Size) -> edit V? {
  require at < @keys.size

  try @values[at]
}

// Counts the keys that are less than this one.
pub fn Slots.rank(self, key: Int) -> Size { @keys.partition_point(other => other < key) }

pub fn Slots.get(self, key: Int) -> edit V? {
  at = @rank(key)
  if @keys.get(at) == key { @value_at(at) } else { none }
}

// Returns what the slot held. Passing none leaves a hole.
pub fn Slots.replace_at(edit self, at: Size, take value: V?) -> V? {
  require at < @keys.size

  replace(edit @values[at], value)
}

pub fn Slots.put(edit self, key: Int, take value: V) -> V? {
  at = @rank(key)
  if @keys.get(at) == key { return @replace_at(at, value) }
  @keys.insert(at, key)
  @values.insert(at, value)
  none
}

// Removes the key's whole slot, so the later ones move down.
pub fn Slots.remove(edit self, key: Int) -> V? {
  at = @rank(key)
  if @keys.get(at) != key { return none }
  @keys.remove(at)
  @values.remove(at)
}

fn Slots.push(edit self, key: Int, take value: V) {
  @keys.push(key)
  @values.push(value)
}

pub fn Slots.append(edit self, take more: Slots<V>) {
  @keys.append(take more.keys)
  @values.append(take more.values)
}

// Appends the entries of two others in order, and leaves out their holes.
pub fn Slots.append_merged(edit self, take left: Slots<V>, take right: Slots<V>) {
  var in_left: Size = 0, in_right: Size = 0
  while in_left < left.keys.size or in_right < right.keys.size {
    if in_right == right.keys.size
        or (in_left < left.keys.size and left.keys[in_left] < right.keys[in_right]) {
      if left.values[in_left].take() is some(value) { @push(left.keys[in_left], value) }
      in_left += 1
    } else {
      if right.values[in_right].take() is some(value) { @push(right.keys[in_right], value) }
      in_right += 1
    }
  }
}

// Moves a range of the slots to new ones, and leaves holes behind.
pub fn Slots.move_out(edit self, start: Size, end: Size) -> Slots<V> {
  require start <= end <= @keys.size

  var values = List<V?>()
  values.reserve_exact(end - start)
  for at in start..end { values.push(@values[at].take()) }
  Slots { keys: copy @keys[start..end], values }
}

// No edit moves a fitted key, so the line stays right until the next refit. A new key waits in
// `added`, and a removed one leaves a hole.
pub type Segment<V: Owned> {
  pub readonly line: Line,
  pub readonly error: Size,
  pub readonly fitted: Slots<V>,
  pub readonly added: Slots<V> = Slots.new(),
  pub readonly holes: Size = 0,
}

// A place in a segment's order: the number of fitted slots and of added ones that come before it.
pub data Cursor { fitted: Size = 0, added: Size = 0 }

pub data Entry<V: Owned> { key: Int, value: read V }

// Moves as many slots from `start` on into a segment as the error and the size allow.
pub fn Segment.fit(edit slots: Slots<V>, start: Size, error: Size, max_size: Size) -> Segment<V> {
  require start <= slots.keys.size, max_size > 0

  piece = fit.first_piece(slots.keys[start..].first_items(max_size), error)
  Segment { line: piece.line, error, fitted: slots.move_out(start, start + piece.size) }
}

// The number of edits that are waiting for a refit.
pub fn Segment.pending(self) -> Int { @added.keys.size + @holes }

// A segment that's mostly holes needs one too, or a short one would never be cleared away.
pub fn Segment.needs_refit(self, buffer_size: Size) -> Bool {
  @pending() > buffer_size or @holes * 2 > @fitted.keys.size
}

pub fn Segment.get(self, key: Int) -> edit V? {
  if @position_of(key) is some(at) { @fitted.value_at(at) } else { @added.get(key) }
}

pub fn Segment.put(edit self, key: Int, take value: V) -> V? {
  at = @position_of(key) else return @added.put(key, value)
  previous = @fitted.replace_at(at, value)
  if previous is none { @holes -= 1 }
  previous
}

pub fn Segment.remove(edit self, key: Int) -> V? {
  at = @position_of(key) else return @added.remove(key)
  previous = @fitted.replace_at(at, none)
  if previous is not none { @holes += 1 }
  previous
}

// The place just before the first key that's at least this one.
pub fn Segment.cursor_at(self, key: Int) -> Cursor {
  Cursor { fitted: @rank(key), added: @added.rank(key) }
}

// Returns the first entry after the cursor, and moves the cursor past it.
pub fn Segment.next_entry(self, edit cursor: Cursor) -> Entry<V>? {
  loop {
    waiting = @added.keys.get(cursor.added)
    if @fitted.keys.get(cursor.fitted) is some(key) and key <= (waiting else key) {
      cursor.fitted += 1
      if @fitted.value_at(cursor.fitted - 1) is some(value) { return Entry { key, value } }
    } else {
      key = try waiting
      cursor.added += 1
      if @added.value_at(cursor.added - 1) is some(value) { return Entry { key, value } }
    }
  }
}

// Absorbs the waiting keys if they only carry on along the line, as new timestamps often do. That
// takes no longer in a long segment than in a short one. Returns whether it did.
pub fn Segment.extend_along_line(edit self) -> Bool {
  last = @fitted.keys.last() else return false
  if @holes > 0 or @added.keys.any(key => key < last) { return false }
  if @line.count_fitting(@added.keys, @fitted.keys.size, @error) < @added.keys.size { return false }
  @fitted.append(replace(edit @added, Slots.new()))
  true
}

// Returns whether its line meets the new error. If it doesn't, the segment has to be refitted.
pub fn Segment.set_error(edit self, error: Size) -> Bool {
  @error = error
  @line.count_fitting(@fitted.keys, 0, error) == @fitted.keys.size
}

// Moves every entry to the end of `out`, in order, and leaves the segment empty.
pub fn Segment.move_all(edit self, edit out: Slots<V>) {
  @holes = 0
  out.append_merged(replace(edit @fitted, Slots.new()), replace(edit @added, Slots.new()))
}

// Where the line expects a key to be among the fitted ones.
pub fn Segment.guess(self, key: Int) -> Size {
  Size(@line.predict(key).clamp(0, max(@fitted.keys.size - 1, 0)))
}

pub fn Segment.position_of(self, key: Int) -> Size? {
  at = @rank(key)
  if @fitted.keys.get(at) == key { at } else { none }
}

// Counts the fitted keys that are less than this one, by searching only around the guess.
fn Segment.rank(self, key: Int) -> Size {
  guess = @guess(key)
  low = max(guess - @error, 0)
  high = min(guess + @error + 1, @fitted.keys.size)

  low + @fitted.keys[low..high].partition_point(other => other < key)
}
