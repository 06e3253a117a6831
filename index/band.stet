// Tests many keys against one line, 64 at a time, in exact arithmetic.

import ./keys { Keys }
import ./line { Line, Run }

// A slope's rise may be negative here, since the shallowest line through a few gates falls.
pub type SignedRise = Int where -(1 << 60) <= it <= 1 << 60

// The key at a position is inside the band if this is at least 0 and less than `width`:
//
//     offset + rise * (key - origin) - run * position
pub data Band { origin: Int, offset: i128, rise: SignedRise, run: Run, width: i128 }

// The band that holds just the keys that a line predicts within an error.
pub fn Band.around(line: Line, error: Size) -> Band {
  Band {
    origin: line.origin,
    offset: line.offset + line.run * error,
    rise: line.rise,
    run: line.run,
    width: line.run * (2 * error + 1),
  }
}

// Whether it holds all the keys from `start` up to `end`. Positions count from `start`.
pub fn Band.holds(self, keys: Keys, start: Size, end: Size) -> Bool {
  @visit_outliers(keys, start, end, (_, _) => false)
}

// Sets a bit for each position whose key is outside. Returns whether any of them is new.
pub fn Band.mark_outliers(self, keys: Keys, start: Size, end: Size, edit marks: [u64]) -> Bool {
  var unmarked: u64 = 0
  _ = @visit_outliers(keys, start, end, (block, outliers) => {
    unmarked |= outliers & ~marks[block]
    marks[block] |= outliers
    true
  })

  unmarked != 0
}

// Passes `visit` each block of 64 positions that has outliers, with a bit for each, for as long as
// it returns true. Returns whether it got to the end.
fn Band.visit_outliers(
  self,
  keys: Keys,
  start: Size,
  end: Size,
  visit: fn(Size, u64) -> Bool,
) -> Bool {
  count = end - start
  if 64 <= count <= most_small and keys.whole.is_empty() and @small(keys.base) is some(small) {
    return small.visit_outliers(keys.offsets[start..end], visit)
  }

  for first in 0..count by 64 {
    var outliers: u64 = 0, level = @run * first - @offset
    for bit in 0..min(count - first, 64) {
      height = (i128(keys.at(start + first + bit)) - @origin) * @rise - level
      outliers |= u64(Int((height < 0) | (height >= @width))) << bit
      level += @run
    }

    if outliers != 0 and not visit(first / 64, outliers) { return false }
  }

  true
}

// A band for offsets from a base, whose arithmetic fits in a vector's 64-bit lanes. One that
// doesn't fit these ranges is tested in 128 bits instead.
data SmallBand { offset: Small, rise: SmallRise, run: SmallRun, width: SmallWidth }

type Small = Int where -(1 << 61) <= it <= 1 << 61
type SmallWidth = Int where 0 <= it <= 1 << 61
type SmallRise = Int where 0 <= it <= 1 << 28
type SmallRun = Int where 0 <= it <= 1 << 33

const most_small = 1 << 27

fn Band.small(self, base: Int) -> SmallBand? {
  rise = try SmallRise.of(@rise)
  SmallBand {
    offset: try Small.of(@offset + (i128(base) - @origin) * rise),
    rise,
    run: try SmallRun.of(@run),
    width: try SmallWidth.of(@width),
  }
}

simd fn SmallBand.visit_outliers(self, offsets: [u32], visit: fn(Size, u64) -> Bool) -> Bool {
  require 64 <= offsets.size <= most_small

  var steps: [Small; 64] = [0; 64]
  for k in 0..64 { steps[k] = k * @run }
  for first in 0..offsets.size by 64 {
    // A short last block is tested as the end of a whole one.
    from = min(first, offsets.size - 64)
    block = offsets[from..from + 64]
    level = @offset - from * @run
    var outliers: u64 = 0
    for k in 0..64 {
      height = level + Int(block[k]) * @rise - steps[k]
      outliers |= if (height < 0) | (height >= @width) { u64(1) << k } else { 0 }
    }

    outliers >>= first - from
    if outliers != 0 and not visit(first / 64, outliers) { return false }
  }

  true
}
