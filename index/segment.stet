// One stretch of the map, whose keys are found by one line.

must only panic explicitly

import ./fit
import ./line { Line }
import ./slots { Slots }

pub type Segment<V: Owned> { pub readonly line: Line, error: Size, pub readonly fitted: Slots<V> }

// Cuts the slots into as few segments as the error allows. There's always at least one.
pub fn fit_segments<V: Owned>(take slots: Slots<V>, error: Size) -> List<Box<Segment<V>>> {
  var segments = List<Box<Segment<V>>>(), start: Size = 0
  loop {
    decreases slots.keys.size - start

    piece = fit.first_piece(slots.keys[start..], error)
    fitted = slots.move_out(start, start + piece.size)
    segments.push(Box.of(Segment { line: piece.line, error, fitted }))
    start += piece.size
    if start == slots.keys.size { return segments }
  }
}

pub fn Segment.get(self, key: Int) -> edit V? { @fitted.value_at(try @position_of(key)) }

// Where the line expects a key to be among the fitted ones.
pub fn Segment.guess(self, key: Int) -> Size {
  Size(@line.predict(key).clamp(0, max(@fitted.keys.size - 1, 0)))
}

pub fn Segment.position_of(self, key: Int) -> Size? {
  at = @rank(key)
  if @fitted.keys.get(at) == key { at } else { none }
}

// Counts the fitted keys that are less than this one, by searching only around the guess.
fn Segment.rank(self, key: Int) -> Size {
  guess = @guess(key)
  low = max(guess - @error, 0)
  high = min(guess + @error + 1, @fitted.keys.size)
  low + @fitted.keys[low..high].partition_point(other => other < key)
}
