// Cuts sorted keys into the fewest pieces that lines can predict within an error.
//
// Each key is a gate that a line has to pass through. The gate's bottom is the key's position minus
// the error. Predictions are rounded down, so its top is the position plus the error plus one, and
// the line has to stay strictly under that. O'Rourke's algorithm keeps the steepest and the
// shallowest line through all the gates so far, and stops at the first gate that lies outside both.
//
// Only the four gates that those two lines touch decide the answer. So it's run on a sample of the
// gates, and both lines are then tested on every key, which is far quicker. The gates that they
// miss or touch join the sample, until there are no more. That ends with just the lines that it
// would have found by going through every gate.

import ./band { Band, SignedRise }
import ./keys { Keys }
import ./line { Line, Rise, Run, flat_line }

// Some keys in a row, and the line that predicts their positions, counting from the first of them.
pub data Piece { line: Line, size: Size }

// The first sample's gates are at most this far apart.
const longest_stride = 256

// After this many samples, every gate is taken, so that no keys make a search take many passes.
const most_rounds = 8

// A search looks this many times as far ahead as the piece is known to reach.
const look_ahead = 32

// Cuts the keys into as few pieces as the error and the size allow. There's always at least one.
pub fn cut(keys: Keys, error: Size, max_size: Size) -> List<Piece> {
  require max_size > 0

  var pieces = List<Piece>(), start: Size = 0
  loop {
    piece = first_piece(keys, start, start + min(keys.size() - start, max_size), error)
    pieces.push(piece)
    start += piece.size
    if start == keys.size() { return pieces }
  }
}

// Takes as many keys from `start` as one line can predict, stopping at `end`.
fn first_piece(keys: Keys, start: Size, end: Size, error: Size) -> Piece {
  size: Size = end - start
  if size < 2 { return Piece { line: flat_line, size } }

  // Keys often follow their chord, and trying it costs far less than the search does.
  line = chord(keys.at(start), keys.at(end - 1), size)
  middle = size / 2
  if line.fits(keys.at(start + middle), middle, error)
      and Band.around(line, error).holds(keys, start, end) {
    return Piece { line, size }
  }

  longest_piece(keys, start, end, error)
}

// The line from the first key to the last, raised by a half so that it rounds to the nearest.
fn chord(first: Int, last: Int, count: Size) -> Line {
  run = Run.of(i128(last) - first) else panic("the keys are ascending")
  Line { origin: first, offset: run / 2, rise: count - 1, run }
}

fn longest_piece(keys: Keys, start: Size, end: Size, error: Size) -> Piece {
  // A flat line takes this many keys, whatever they are.
  var known = 2 * error + 1
  loop {
    window: Size = min(look_ahead * min(known, end - start), end - start)
    piece = search(keys, start, window, error)
    if piece.size < window or window == end - start { return piece }
    known = window
  }
}

// Finds the longest piece of up to `window` keys, of which there are at least two.
fn search(keys: Keys, start: Size, window: Size, error: Size) -> Piece {
  var sample = List.filled(window.ceil_div(64), u64(0)), size = window
  var probe: Size = 2
  while probe < window {
    mark(edit sample, probe)
    probe += min(probe, longest_stride)
  }

  mark(edit sample, window - 1)
  sample[0] |= 0b11

  origin = keys.at(start)
  var corridor = Corridor {}
  for round in 1..=most_rounds {
    if round == most_rounds { sample.fill(u64.max_value()) }
    corridor.restart(gate(origin, origin, 0, error), gate(origin, keys.at(start + 1), 1, error))

    // `last` is the last gate that's been passed, and no line gets through the one at `size`.
    var last: Size = 1, passed: Size = 2
    while next_mark(sample, last + 1) is some(at) and at < size {
      if not corridor.pass(gate(origin, keys.at(start + at), at, error)) {
        size = at
        break
      }

      (last, passed) = (at, passed + 1)
    }

    while last + 1 < size {
      at = (last + size) / 2
      if corridor.pass(gate(origin, keys.at(start + at), at, error)) {
        mark(edit sample, at)
        (last, passed) = (at, passed + 1)
      } else {
        size = at
      }
    }

    if passed == size { break }
    (steep, shallow) = corridor.lines()
    end = start + size
    steep_missed = band_inside(origin, steep, error).mark_outliers(keys, start, end, edit sample)
    if not band_inside(origin, shallow, error).mark_outliers(keys, start, end, edit sample)
        and not steep_missed {
      break
    }
  }

  (steep, shallow) = corridor.lines()
  Piece { line: line_between(origin, steep, shallow), size }
}

inline fn mark(edit bits: [u64], at: Size) { bits[at / 64] |= u64(1) << (at % 64) }

inline fn next_mark(bits: [u64], from: Size) -> Size? {
  var index = from / 64, word = (try bits.get(index)) & (u64.max_value() <<% (from % 64))
  while word == 0 {
    index += 1
    word = try bits.get(index)
  }

  index * 64 + word.trailing_zeros()
}

// The band that holds the keys whose gates a line goes through without touching.
fn band_inside(origin: Int, line: (Point, Point), error: Size) -> Band {
  (a, b) = line
  rise: SignedRise = b.y - a.y
  run = Run.of(i128(b.x) - a.x) else panic("the points go from left to right")
  offset = run * (a.y + error) - i128(a.x) * rise - 1
  Band { origin, offset, rise, run, width: run * (2 * error + 1) - 1 }
}

// The steepest and the shallowest line through some gates. The shallowest is kept as the steepest
// line of a picture that's upside down.
type Corridor { steep: Steepest = Steepest {}, shallow: Steepest = Steepest {} }

fn Corridor.restart(edit self, first: Gate, second: Gate) {
  @steep.restart(first, second)
  @shallow.restart(first.flipped(), second.flipped())
}

// Narrows it to go through a later gate too. If no line can, it returns false and changes nothing.
inline fn Corridor.pass(edit self, upright: Gate) -> Bool {
  flipped = upright.flipped()
  if @steep.passes_under(upright) or @shallow.passes_under(flipped) { return false }

  // A gate's bottom can only matter to one line later if it's in the other's way now.
  lowers_steep = @steep.passes_over(upright)
  raises_shallow = @shallow.passes_over(flipped)
  if lowers_steep { @steep.lower_to(upright.top) }
  if raises_shallow { @shallow.lower_to(flipped.top) }
  if raises_shallow { @steep.add_bottom(upright.bottom) }
  if lowers_steep { @shallow.add_bottom(flipped.bottom) }
  true
}

fn Corridor.lines(self) -> ((Point, Point), (Point, Point)) {
  ((@steep.start, @steep.end), (@shallow.start.flipped(), @shallow.end.flipped()))
}

// Averages two lines, each given by two points. Any average of lines that pass through the gates
// does too. Weighting each by its width keeps the fraction small, and predicts evenly spaced keys
// with no error at all.
fn line_between(origin: Int, steep: (Point, Point), shallow: (Point, Point)) -> Line {
  (a, b) = steep
  (c, d) = shallow
  rise = Rise.of(b.y - a.y + d.y - c.y) else panic("the errors in the two rises cancel out")
  run = Run.of(i128(b.x) - a.x + d.x - c.x) else panic("each line's points go from left to right")
  offset = i128(a.y) * b.x - i128(b.y) * a.x + i128(c.y) * d.x - i128(d.y) * c.x

  // The average only touches a top if the lines cross there. It then clears all the bottoms, so it
  // can be lowered by the smallest step.
  Line { origin, offset: if b == c { offset - 1 } else { offset }, rise, run }
}

type Height = Int where -(1 << 58) <= it <= 1 << 58

// x is the distance from the piece's first key, which needs all 64 bits.
data Point { x: u64 = 0, y: Height = 0 }
data Gate { bottom: Point, top: Point }

fn gate(origin: Int, key: Int, position: Size, error: Size) -> Gate {
  x = u64.of(i128(key) - origin) else panic("the keys are ascending")
  Gate { bottom: Point { x, y: position - error }, top: Point { x, y: position + error + 1 } }
}

fn Point.flipped(self) -> Point { Point { x: @x, y: -@y } }

fn Gate.flipped(self) -> Gate { Gate { bottom: @top.flipped(), top: @bottom.flipped() } }

// This is positive if the point is above the line from left to right, and negative if it's below.
fn Point.side(self, left: Point, right: Point) -> i128 {
  (i128(right.x) - left.x) * (@y - left.y) - (i128(@x) - left.x) * (right.y - left.y)
}

// The steepest line through some gates. It starts on one gate's bottom, and ends on a later one's
// top. `rests` is the convex hull of the bottoms after `start`, on which it may rest as it's
// lowered.
type Steepest { start: Point = Point {}, end: Point = Point {}, rests: Deque<Point> = Deque() }

fn Steepest.restart(edit self, first: Gate, second: Gate) {
  (@start, @end) = (first.bottom, second.top)
  @rests.clear()
  @rests.push_back(second.bottom)
}

// Just touching is too little, since this line is only a limit. It touches a top itself.
fn Steepest.passes_under(self, next: Gate) -> Bool { next.bottom.side(@start, @end) >= 0 }

fn Steepest.passes_over(self, next: Gate) -> Bool { next.top.side(@start, @end) < 0 }

// Makes the line end at a lower point, and rolls it along the hull until it clears every bottom.
fn Steepest.lower_to(edit self, top: Point) {
  @end = top
  while @rests.first() is some(rest) and rest.side(@start, top) >= 0 {
    decreases @rests.size

    @start = rest
    _ = @rests.pop_front()
  }
}

fn Steepest.add_bottom(edit self, bottom: Point) {
  while @rests.last() is some(last) {
    decreases @rests.size

    previous = @rests.get(@rests.size - 2) else @start
    if last.side(previous, bottom) > 0 { break }
    _ = @rests.pop_back()
  }

  @rests.push_back(bottom)
}
