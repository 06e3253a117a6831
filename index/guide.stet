// A quick form of a segment's line, which says where to start a search.
//
// It multiplies where the line divides, so it may be a position or so from the line's prediction.
// No answer depends on it, since a search goes on until it has found the key.

import ./keys { Keys, distance }
import ./line { Line }

pub type Guide {
  origin: Int,
  intercept: i32,
  slope: u64,  // In units of 2^-64.

  // How far the keys are from the line, in each stretch of positions. Jitter adds up, so a long
  // segment's keys wander, and a search would otherwise wait for memory twice.
  drift: List<i16> = [],
}

const stretch_bits = 6
const stretch = 1 << stretch_bits

// In a segment of up to this many keys, they wander too little to be worth measuring.
const short_size = 4096

pub fn Guide.new(line: Line, keys: Keys) -> Guide {
  // Keys are at least one apart, so a slope of over 1 is no better than this.
  slope = if line.rise >= line.run {
    u64.max_value()
  } else {
    u64((i128(line.rise) << 64) / line.run)
  }

  intercept = if 0 <= line.offset < line.run { 0 } else { i32.of(line.offset / line.run) else 0 }
  var guide = Guide { origin: line.origin, intercept, slope }
  guide.measure(keys)
  guide
}

// Measures the drift of any stretches that are new.
pub fn Guide.measure(edit self, keys: Keys) {
  if keys.size() <= short_size { return }
  for index in @drift.size..keys.size().ceil_div(stretch) {
    at = min(index * stretch + stretch / 2, keys.size() - 1)
    @drift.push(i16.of(at - @height(keys.at(at))) else 0)
  }
}

// It may be outside the segment.
pub inline fn Guide.guess(self, key: Int) -> Int {
  height = @height(key)
  height + (@drift.get(height >> stretch_bits) else 0)
}

inline fn Guide.height(self, key: Int) -> Int {
  Int(min(distance(@origin, key).mul_high(@slope), 1 << 56)) + @intercept
}
