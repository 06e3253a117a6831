// A straight line from keys to positions, in exact arithmetic.

must only panic explicitly

import ./ordered { is_ascending }

// These ranges hold any line that's drawn through Int keys, at positions and errors that are Sizes.
// They also keep every product below within an i128.
pub type Rise = Int where 0 <= it <= 1 << 60
pub type Run = i128 where 1 <= it <= 1 << 65
pub type Offset = i128 where -(1 << 125) <= it <= 1 << 125

// Its height at a key is the fraction (offset + rise * (key - origin)) / run. It never falls, which
// is what lets it place the keys that lie between the fitted ones.
pub data Line { origin: Int, offset: Offset, rise: Rise, run: Run }

pub const flat_line = Line { origin: 0, offset: 0, rise: 0, run: 1 }

// The line's height at a key, rounded down.
pub fn Line.predict(self, key: Int) -> i128 {
  claim result == @height(key)

  @numerator(key).floor_div(@run)
}

// Counts how many keys in a row are predicted within the error, if the first of them is at the
// given position.
pub fn Line.count_fitting(self, keys: [Int], first_position: Size, error: Size) -> Size {
  claim result <= keys.size
  claim every at in 0..result { @is_near(keys[at], first_position + at, error) }
  claim result == keys.size or not @is_near(keys[result], first_position + result, error)

  for at, key in keys {
    if not @fits(key, first_position + at, error) { return at }
  }

  keys.size
}

// Whether some ascending keys are all predicted within the error, if the first of them is at the
// given position.
internal fn Line.fits_all(self, keys: [Int], first_position: Size, error: Size) -> Bool {
  proved require is_ascending(keys)
  claim result == every at, key in keys { @is_near(key, first_position + at, error) }

  for first in 0..keys.size by 16 {
    // A block fits if each end would fit in the other's position.
    last = min(first + 16, keys.size) - 1
    if @fits(keys[first], first_position + last, error)
        and @fits(keys[last], first_position + first, error) {
      // The line never falls, so the keys in between are predicted between those two.
      prove every at in first..last + 1 { @is_near(keys[at], first_position + at, error) } by {
        never_falls(self, keys[first], keys[at])
        never_falls(self, keys[at], keys[last])
      }

      continue
    }

    for at in first..last + 1 {
      invariant every other in first..at { @is_near(keys[other], first_position + other, error) }

      if not @fits(keys[at], first_position + at, error) { return false }
    }
  }

  true
}

// This multiplies where `predict` divides, which is quicker and gives the same verdict.
internal fn Line.fits(self, key: Int, position: Int, error: Size) -> Bool {
  require 0 <= position <= 1 << 57
  claim result == @is_near(key, position, error)

  @run * (position - error) <= @numerator(key) < @run * (position + error + 1)
}

fn Line.numerator(self, key: Int) -> i128 { @offset + (i128(key) - @origin) * @rise }

// The same as `predict`, in numbers that have no limit.
pub spec fn Line.height(self, key: Int) -> Int {
  opaque

  claim result * @run <= @offset + (key - @origin) * @rise < (result + 1) * @run

  numerator = @offset + (key - @origin) * @rise
  if numerator >= 0 { numerator / @run } else { -((@run - 1 - numerator) / @run) }
}

pub spec fn Line.is_near(self, key: Int, position: Int, error: Int) -> Bool {
  position - error <= @height(key) <= position + error
}

// Whether it predicts every key's position within the error. A Guide also relies on its being no
// steeper than keys can be, and on its starting at the first key unless it's flat.
pub spec fn Line.is_fitted_to(self, keys: [Int], error: Int) -> Bool {
  (every at, key in keys { @is_near(key, at, error) })
    and @rise <= @run
    and (@rise == 0 or keys.is_empty() or keys[0] == @origin)
}

pub proof fn never_falls(line: Line, left: Int, right: Int) {
  claim if left <= right { line.height(left) <= line.height(right) }
}
