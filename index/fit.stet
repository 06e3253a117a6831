// Cuts sorted keys into the fewest pieces that lines can predict within an error.
//
// Each key is a gate that a line has to pass through. The gate's bottom is the key's position minus
// the error. Predictions are rounded down, so its top is the position plus the error plus one, and
// the line has to stay strictly under that. O'Rourke's algorithm keeps the steepest and the
// shallowest line through all the gates so far, and stops at the first gate that lies outside both.
// It takes linear time.

must only panic explicitly

import ./line { Line, Rise, Run, flat_line }
import ./slots { is_ascending }

// Some keys in a row, and the line that predicts their positions, counting from the first of them.
pub data Piece { line: Line, size: Size }

// Takes as many keys from the front as one line can predict.
pub fn first_piece(keys: [Int], error: Size) -> Piece {
  proved require is_ascending(keys)
  tested claim min(keys.size, 1) <= result.size <= keys.size
  tested claim every at in 0..result.size { result.line.is_near(keys[at], at, error) }

  // Keys often follow their chord, and trying it costs far less than the search does.
  shortcut = chord(keys)
  if shortcut.count_fitting(keys, 0, error) == keys.size {
    return Piece { line: shortcut, size: keys.size }
  }

  // The piece only takes keys that are seen to fit, so the error holds whatever line is proposed.
  line = propose_line(keys, error)
  size = line.count_fitting(keys, 0, error)
  if size == 0 and keys.size > 0 { panic("a proposed line fits at least its first key") }
  Piece { line, size }
}

// The line from the first key to the last, raised by a half so that it rounds to the nearest.
fn chord(keys: [Int]) -> Line {
  if keys.size < 2 { return flat_line }
  run = Run.of(i128(keys[keys.size - 1]) - keys[0]) else panic("the keys are ascending")
  Line { origin: keys[0], offset: run / 2, rise: keys.size - 1, run }
}

fn propose_line(keys: [Int], error: Size) -> Line {
  if keys.size < 2 { return flat_line }

  origin = keys[0]
  first = gate(origin, origin, 0, error)
  second = gate(origin, keys[1], 1, error)

  // The shallowest line is the steepest one of a picture that's upside down.
  var steep = Steepest.new(first, second), shallow = Steepest.new(first.flipped(), second.flipped())
  for position in 2..keys.size {
    upright = gate(origin, keys[position], position, error)
    flipped = upright.flipped()
    if steep.passes_under(upright) or shallow.passes_under(flipped) { break }

    // A gate's bottom can only matter to one line later if it's in the other's way now.
    lowers_steep = steep.passes_over(upright)
    raises_shallow = shallow.passes_over(flipped)
    if lowers_steep { steep.lower_to(upright.top) }
    if raises_shallow { shallow.lower_to(flipped.top) }
    if raises_shallow { steep.add_bottom(upright.bottom) }
    if lowers_steep { shallow.add_bottom(flipped.bottom) }
  }

  line_between(origin, (steep.start, steep.end), (shallow.start.flipped(), shallow.end.flipped()))
}

// Averages two lines, each given by two points. Any average of lines that pass through the gates
// does too. Weighting each by its width keeps the fraction small, and predicts evenly spaced keys
// with no error at all.
fn line_between(origin: Int, steep: (Point, Point), shallow: (Point, Point)) -> Line {
  (a, b) = steep
  (c, d) = shallow
  rise = Rise.of(b.y - a.y + d.y - c.y) else panic("the errors in the two rises cancel out")
  run = Run.of(i128(b.x) - a.x + d.x - c.x) else panic("each line's points go from left to right")
  offset = i128(a.y) * b.x - i128(b.y) * a.x + i128(c.y) * d.x - i128(d.y) * c.x

  // The average only touches a top if the lines cross there. It then clears all the bottoms, so it
  // can be lowered by the smallest step.
  Line { origin, offset: if b == c { offset - 1 } else { offset }, rise, run }
}

type Height = Int where -(1 << 58) <= it <= 1 << 58

// x is the distance from the piece's first key, which needs all 64 bits.
data Point { x: u64, y: Height }
data Gate { bottom: Point, top: Point }

fn gate(origin: Int, key: Int, position: Size, error: Size) -> Gate {
  x = u64.of(i128(key) - origin) else panic("the keys are ascending")
  Gate { bottom: Point { x, y: position - error }, top: Point { x, y: position + error + 1 } }
}

fn Point.flipped(self) -> Point { Point { x: @x, y: -@y } }

fn Gate.flipped(self) -> Gate { Gate { bottom: @top.flipped(), top: @bottom.flipped() } }

// This is positive if the point is above the line from left to right, and negative if it's below.
fn Point.side(self, left: Point, right: Point) -> i128 {
  (i128(right.x) - left.x) * (@y - left.y) - (i128(@x) - left.x) * (right.y - left.y)
}

// The steepest line through some gates. It starts on one gate's bottom, and ends on a later one's
// top. `rests` is the convex hull of the bottoms after `start`, on which it may rest as it's
// lowered.
type Steepest { start: Point, end: Point, rests: Deque<Point> }

fn Steepest.new(first: Gate, second: Gate) -> Steepest {
  var steepest = Steepest { start: first.bottom, end: second.top, rests: Deque() }
  steepest.add_bottom(second.bottom)
  steepest
}

// Just touching is too little, since this line is only a limit. It touches a top itself.
fn Steepest.passes_under(self, next: Gate) -> Bool { next.bottom.side(@start, @end) >= 0 }

fn Steepest.passes_over(self, next: Gate) -> Bool { next.top.side(@start, @end) < 0 }

// Makes the line end at a lower point, and rolls it along the hull until it clears every bottom.
fn Steepest.lower_to(edit self, top: Point) {
  @end = top
  while @rests.first() is some(rest) and rest.side(@start, top) >= 0 {
    decreases @rests.size

    @start = rest
    _ = @rests.pop_front()
  }
}

fn Steepest.add_bottom(edit self, bottom: Point) {
  while @rests.last() is some(last) {
    decreases @rests.size

    previous = @rests.get(@rests.size - 2) else @start
    if last.side(previous, bottom) > 0 { break }
    _ = @rests.pop_back()
  }

  @rests.push_back(bottom)
}
