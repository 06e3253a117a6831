// The steepest and the shallowest line through some gates, by O'Rourke's algorithm.
//
// A gate's bottom is its key's position minus the error. Predictions are rounded down, so its top
// is the position plus the error plus one, and a line has to stay strictly under that.

import ./band { Band, SignedRise }
import ./line { Line, Rise, Run }
import ./obstacle { Obstacle }

// The shallowest line is kept as the steepest one of a picture that's upside down.
pub type Corridor {
  error: Size,
  is_small: Bool,
  steep: Steepest,
  shallow: Steepest,
  frame: ProofOnly<Frame>,
}
  claim if @is_small { @frame.is_small() and @frame.flipped().is_small() }
  claim @steep.hull.is_empty() or (@steep.is_in(@frame) and @shallow.is_in(@frame.flipped()))

// It's for up to `count` keys, from `low` to `high`.
pub fn Corridor.new(low: Int, high: Int, count: Size, error: Size) -> Corridor {
  claim result.is_for(low, high, count)

  is_small = (i128(high) - low) * (count + 2 * error + 1) <= Int.max_value()
  Corridor {
    error,
    is_small,
    steep: Steepest.new(),
    shallow: Steepest.new(),
    frame: proof_only(Frame { left: low, right: high, bottom: -error, top: count + error + 1 }),
  }
}

// Starts again, from the gates of the first two keys.
pub fn Corridor.restart(edit self, first_key: Int, second_key: Int) {
  proved require @is_for(first_key, second_key, 2), first_key < second_key
  claim @is_started()

  (first, second) = (@gate(first_key, 0), @gate(second_key, 1))
  @steep.restart(first, second)
  @shallow.restart(first.flipped(), second.flipped())
}

// Narrows it to go through a later key's gate too. If no line can, it returns false and changes
// nothing.
pub inline fn Corridor.pass(edit self, key: Int, position: Size) -> Bool {
  proved require @is_started(), @is_for(key, key, position + 1)
  claim @is_started()

  // Each call is compiled for its own width of arithmetic.
  upright = @gate(key, position)
  if @is_small { @pass_gate(upright, true) } else { @pass_gate(upright, false) }
}

// Shows why a gate can't be passed, by the two that hold the nearer line away from it.
pub fn Corridor.obstacle(self, key: Int, position: Size) -> Obstacle {
  nearer = if @steep.passes_under(@gate(key, position), false) { @steep } else { @shallow }
  [nearer.start.x, nearer.end.x, key]
}

// For each of the two lines, the band that holds the keys whose gates it goes through without
// touching.
pub fn Corridor.bands(self) -> (Band, Band) {
  (@band(@steep.start, @steep.end), @band(@shallow.start.flipped(), @shallow.end.flipped()))
}

// Averages the two lines. Any average of lines that pass through the gates does too. Weighting each
// by its width keeps the fraction small, and predicts evenly spaced keys with no error at all.
pub fn Corridor.middle_line(self, origin: Int) -> Line {
  (a, b, c, d) = (@steep.start, @steep.end, @shallow.start.flipped(), @shallow.end.flipped())
  rise = Rise.of(b.y - a.y + d.y - c.y) else panic("the errors in the two rises cancel out")
  run = Run.of(i128(b.x) - a.x + d.x - c.x) else panic("each line's points go from left to right")
  offset = a.cross(b, origin) + c.cross(d, origin)

  // The average only touches a top if the lines cross there. It then clears all the bottoms, so it
  // can be lowered by the smallest step.
  Line { origin, offset: if b == c { offset - 1 } else { offset }, rise, run }
}

inline fn Corridor.gate(self, key: Int, position: Size) -> Gate {
  Gate {
    bottom: Point { x: key, y: position - @error },
    top: Point { x: key, y: position + @error + 1 },
  }
}

inline fn Corridor.pass_gate(edit self, upright: Gate, is_small: Bool) -> Bool {
  proved require @is_started(), is_small == @is_small
  proved require @frame.has(upright.bottom), @frame.has(upright.top)
  claim @is_started()

  flipped = upright.flipped()
  if @steep.passes_under(upright, is_small) or @shallow.passes_under(flipped, is_small) {
    return false
  }

  // A gate's bottom can only matter to one line later if it's in the other's way now.
  lowers_steep = @steep.passes_over(upright, is_small)
  raises_shallow = @shallow.passes_over(flipped, is_small)
  if lowers_steep { @steep.lower_to(upright.top, is_small) }
  if raises_shallow {
    @shallow.lower_to(flipped.top, is_small)
    @steep.add_bottom(upright.bottom, is_small)
  }

  if lowers_steep { @shallow.add_bottom(flipped.bottom, is_small) }
  true
}

fn Corridor.band(self, left: Point, right: Point) -> Band {
  rise: SignedRise = right.y - left.y
  run = Run.of(i128(right.x) - left.x) else panic("the points go from left to right")
  offset = run * (left.y + @error) - 1
  Band { origin: left.x, offset, rise, run, width: run * (2 * @error + 1) - 1 }
}

type Height = Int where -(1 << 58) <= it <= 1 << 58

data Point { x: Int = 0, y: Height = 0 }
data Gate { bottom: Point, top: Point }

inline fn Point.flipped(self) -> Point { Point { x: @x, y: -@y } }

inline fn Gate.flipped(self) -> Gate { Gate { bottom: @top.flipped(), top: @bottom.flipped() } }

// The height at the origin of the line from here to the right, times the distance between the
// points.
fn Point.cross(self, right: Point, origin: Int) -> i128 {
  (i128(right.x) - origin) * @y - (i128(@x) - origin) * right.y
}

// Whether it's strictly below the line from left to right.
inline fn Point.is_below(self, left: Point, right: Point, is_small: Bool) -> Bool {
  proved require not is_small or is_small_triangle(self, left, right)

  if is_small {
    (right.x - left.x) * (@y - left.y) < (@x - left.x) * (right.y - left.y)
  } else {
    (i128(right.x) - left.x) * (@y - left.y) < (i128(@x) - left.x) * (right.y - left.y)
  }
}

// The steepest line through some gates. It starts on one gate's bottom, and ends on a later one's
// top. From `first` on, `hull` is the convex hull of the bottoms, beginning with `start`. The line
// may rest on those as it's lowered.
type Steepest { start: Point = Point {}, end: Point = Point {}, hull: List<Point>, first: Size = 0 }

fn Steepest.new() -> Steepest {
  var hull = List<Point>()
  hull.reserve(32)
  Steepest { hull }
}

fn Steepest.restart(edit self, first: Gate, second: Gate) {
  (@start, @end, @first) = (first.bottom, second.top, 0)
  @hull.clear()
  @hull.push(first.bottom)
  @hull.push(second.bottom)
}

// Just touching is too little, since this line is only a limit. It touches a top itself.
inline fn Steepest.passes_under(self, next: Gate, is_small: Bool) -> Bool {
  not next.bottom.is_below(@start, @end, is_small)
}

inline fn Steepest.passes_over(self, next: Gate, is_small: Bool) -> Bool {
  next.top.is_below(@start, @end, is_small)
}

// Makes the line end at a lower point, and rolls it along the hull until it clears every bottom.
inline fn Steepest.lower_to(edit self, top: Point, is_small: Bool) {
  @end = top
  while @hull.get(@first + 1) is some(rest) and not rest.is_below(@start, top, is_small) {
    @start = rest
    @first += 1
  }
}

inline fn Steepest.add_bottom(edit self, bottom: Point, is_small: Bool) {
  var size = @hull.size
  while size > @first + 1 and not bottom.is_below(@hull[size - 2], @hull[size - 1], is_small) {
    size -= 1
  }

  @hull.truncate(size)
  @hull.push(bottom)
}

// These show that 64 bits are enough wherever `is_small` says so.

// A rectangle around all the gates.
spec data Frame { left: Int, right: Int, bottom: Int, top: Int }

spec fn Frame.flipped(self) -> Frame { Frame { ..self, bottom: -@top, top: -@bottom } }

spec fn Frame.is_small(self) -> Bool {
  @bottom < @top and (@right - @left) * (@top - @bottom) <= Int.max_value()
}

spec fn Frame.has(self, point: Point) -> Bool {
  @left <= point.x <= @right and @bottom <= point.y <= @top
}

spec fn Steepest.is_in(self, frame: Frame) -> Bool {
  frame.has(@start) and frame.has(@end) and every point in @hull { frame.has(point) }
}

pub spec fn Corridor.is_for(self, low: Int, high: Int, count: Int) -> Bool {
  @frame.left <= low
    and high <= @frame.right
    and @frame.bottom <= -@error
    and count + @error <= @frame.top
}

pub spec fn Corridor.is_started(self) -> Bool { not @steep.hull.is_empty() }

spec fn is_small_triangle(point: Point, left: Point, right: Point) -> Bool {
  opaque

  (right.x - left.x).abs() <= Int.max_value()
    and (point.x - left.x).abs() <= Int.max_value()
    and ((right.x - left.x) * (point.y - left.y)).abs() <= Int.max_value()
    and ((point.x - left.x) * (right.y - left.y)).abs() <= Int.max_value()
}

proof fn product_is_bounded(x: Int, y: Int, width: Int, height: Int) {
  require x.abs() <= width, y.abs() <= height
  claim (x * y).abs() <= width * height
}

proof fn small_frame_has_small_triangles(frame: Frame, point: Point, left: Point, right: Point) {
  about frame.is_small(), is_small_triangle(point, left, right)
  claim if frame.is_small() and frame.has(point) and frame.has(left) and frame.has(right) {
    is_small_triangle(point, left, right)
  } by {
    (width, height) = (frame.right - frame.left, frame.top - frame.bottom)
    product_is_bounded(right.x - left.x, point.y - left.y, width, height)
  }
}
