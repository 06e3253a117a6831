// Tests many keys against one line, 16 at a time, in exact arithmetic.
//
// The keys ascend, so a block's first and last ones limit where the others can be. If the error is
// large, that's enough to pass most blocks.

import ./keys { Keys }
import ./line { Line, Run }

// A slope's rise may be negative here, since the shallowest line through a few gates falls.
pub type SignedRise = Int where -(1 << 60) <= it <= 1 << 60
pub type Wide = i128 where -(1 << 126) <= it <= 1 << 126

// The key at a position is inside the band if this is at least 0 and less than `width`:
//
//     offset + rise * (key - origin) - run * position
pub data Band { origin: Int, offset: Wide, rise: SignedRise, run: Run, width: Wide }

// The band that holds just the keys that a line predicts within an error.
pub fn Band.around(line: Line, error: Size) -> Band {
  claim every key: Int {
    every position: Size {
      result.has(key, position) == line.is_near(key, position, error)
    }
  }

  Band {
    origin: line.origin,
    offset: line.offset + line.run * error,
    rise: line.rise,
    run: line.run,
    width: line.run * (2 * error + 1),
  }
}

// Whether it holds all the keys from `start` up to `end`. Positions count from `start`.
pub fn Band.holds(self, keys: Keys, start: Size, end: Size) -> Bool {
  proved require start <= end <= keys.size()
  claim result == every at in 0..end - start { @has(keys.list()[start + at], at) }

  @visit_outliers(keys, start, end, (_, _) => false)
}

// Sets a bit for each position whose key is outside.
pub fn Band.mark_outliers(self, keys: Keys, start: Size, end: Size, edit marks: [u64]) {
  proved require start <= end <= keys.size(), end - start <= 64 * marks.size

  _ = @visit_outliers(keys, start, end, (first, outliers) => {
    marks[first / 64] |= u64(outliers) << (first % 64)
    true
  })
}

// Passes `visit` the first position of each block that has outliers, and a bit for each, for as
// long as it returns true. Returns whether there were none.
fn Band.visit_outliers(
  self,
  keys: Keys,
  start: Size,
  end: Size,
  visit: fn(Size, u16) -> Bool,
) -> Bool {
  proved require start <= end <= keys.size()
  claim result == every at in 0..end - start { @has(keys.list()[start + at], at) }

  count = end - start
  if 16 <= count <= most_small and keys.whole.is_empty() and @small(keys.base) is some(small) {
    return small.visit_outliers(keys.offsets[start..end], visit)
  }

  var holds_all = true
  for first in 0..count by 16 {
    last = min(first + 16, count) - 1
    if @rise >= 0
        and @height(keys.at(start + first), last) >= 0
        and @height(keys.at(start + last), first) < @width {
      prove every at in first..last + 1 { @has(keys.list()[start + at], at) } by {
        scaling_keeps_order(keys.list()[start + first], keys.list()[start + at], @rise)
        scaling_keeps_order(keys.list()[start + at], keys.list()[start + last], @rise)
      }

      continue
    }

    var outliers: u16 = 0
    for at in first..last + 1 {
      invariant (outliers == 0)
        == every other in first..at { @has(keys.list()[start + other], other) }

      height = @height(keys.at(start + at), at)
      outliers |= u16(Int((height < 0) | (height >= @width))) << (at - first)
    }

    if outliers == 0 { continue }
    if not visit(first, outliers) { return false }
    holds_all = false
  }

  holds_all
}

inline fn Band.height(self, key: Int, position: Int) -> i128 {
  @offset + (i128(key) - @origin) * @rise - @run * position
}

// A band for offsets from a base, whose arithmetic fits in a vector's 64-bit lanes. One that
// doesn't fit these ranges is tested in 128 bits instead.
data SmallBand { offset: Small, rise: SmallRise, run: SmallRun, width: SmallWidth }

type Small = Int where -(1 << 61) <= it <= 1 << 61
type SmallWidth = Int where 0 <= it <= 1 << 61
type SmallRise = u32 where it <= 1 << 28
type SmallRun = Int where -(1 << 33) <= it <= 1 << 33

const most_small = 1 << 27

fn Band.small(self, base: Int) -> SmallBand? {
  claim if result is some(small) { small.stands_for(self, base) }

  offset = try Small.of(@height(base, 0))
  rise = try SmallRise.of(@rise.abs())
  run = try SmallRun.of(@run)
  width = try SmallWidth.of(@width)
  if @rise >= 0 { return SmallBand { offset, rise, run, width } }

  // Unsigned lanes multiply faster, so a falling band is measured from its other side.
  SmallBand { offset: try Small.of(width - 1 - offset), rise, run: -run, width }
}

simd fn SmallBand.visit_outliers(self, offsets: [u32], visit: fn(Size, u16) -> Bool) -> Bool {
  require 16 <= offsets.size <= most_small
  proved require every j in 0..offsets.size {
    every i in 0..j { offsets[i] < offsets[j] }
  }

  claim result == every at, offset in offsets { @has(offset, at) }

  var steps: [Small; 16] = [0; 16]
  for k in 0..16 { steps[k] = k * @run }
  (least, most) = (max(15 * @run, 0), @width + min(15 * @run, 0))
  var holds_all = true
  for first in 0..offsets.size by 16 {
    invariant holds_all == every at in 0..min(first, offsets.size) { @has(offsets[at], at) }

    // A short last block is tested as the end of a whole one.
    from = min(first, offsets.size - 16)
    block = offsets[from..from + 16]
    level = @offset - from * @run
    if level + @lift(block[0]) >= least and level + @lift(block[15]) < most { continue }

    // A negative height wraps to a large one, so one test finds the outliers on both sides.
    var outliers: u16 = 0
    for k in 0..16 {
      invariant every j in 0..k { has_bit(outliers, j) or @has(offsets[from + j], from + j) }
      invariant outliers == 0 or any j in 0..k { not @has(offsets[from + j], from + j) }

      height = level + @lift(block[k]) - steps[k]
      outliers |= if u64.wrap(height) >= u64(@width) { u16(1) << k } else { 0 }
    }

    outliers >>= first - from
    if outliers == 0 { continue }
    if not visit(first, outliers) { return false }
    holds_all = false
  }

  holds_all
}

inline fn SmallBand.lift(self, offset: u32) -> Int { Int(u64(offset) * u64(@rise)) }

// The claims above are written in these terms.

pub spec fn Band.has(self, key: Int, position: Int) -> Bool {
  0 <= @offset + (key - @origin) * @rise - @run * position < @width
}

spec fn SmallBand.has(self, offset: Int, position: Int) -> Bool {
  0 <= @offset + offset * @rise - @run * position < @width
}

spec fn SmallBand.stands_for(self, band: Band, base: Int) -> Bool {
  every offset: u32 {
    every position: Size { @has(offset, position) == band.has(base + offset, position) }
  }
}
