// A quick form of a segment's line, which says where to start a search.
//
// It multiplies where the line divides, so it may be a position or so from the line's prediction.
// No answer depends on it, since a search goes on until it has found the key.

import ./keys { Keys, distance }
import ./line { Line, never_falls }
import ./ordered { is_ascending, is_rank }

pub type Guide {
  origin: Int,
  intercept: Intercept,
  slope: u64,  // In units of 2^-64.

  // How far the keys are from the line, in each stretch of positions. Jitter adds up, so a long
  // segment's keys wander, and a search would otherwise wait for memory twice.
  drift: List<i16> = [],
}

// A fitted line starts within the error of 0.
type Intercept = Int where -(1 << 57) <= it <= 1 << 57

const stretch_bits = 6
const stretch = 1 << stretch_bits

// In a segment of up to this many keys, they wander too little to be worth measuring.
const short_size = 4096

pub fn Guide.new(line: Line, keys: Keys) -> Guide {
  claim result.follows(line) and result.covers(keys.size())
  claim every error: Size {
    if line.is_fitted_to(keys.list(), error) { result.drifts_within(error + 2) }
  }

  // Keys are at least one apart, so a slope of over 1 is no better than this.
  slope = if line.rise >= line.run {
    u64.max_value()
  } else {
    u64((i128(line.rise) << 64) / line.run)
  }

  intercept = if 0 <= line.offset < line.run {
    0
  } else {
    Intercept.of(line.offset / line.run) else 0
  }

  var guide = Guide { origin: line.origin, intercept, slope }
  prove every error: Size {
    if line.is_fitted_to(keys.list(), error) { guide.is_within(keys.list(), error + 2) }
  } by {
    stays_near_keys(guide, line, keys.list(), error)
  }

  guide.measure(keys)
  guide
}

// Measures the drift of any stretches that are new.
pub fn Guide.measure(edit self, keys: Keys) {
  claim @covers(keys.size())
  claim every limit: Int {
    if (old self).drifts_within(limit) and (old self).is_within(keys.list(), limit) {
      @drifts_within(limit)
    }
  }

  if keys.size() <= short_size { return }
  for index in @drift.size..keys.size().ceil_div(stretch) {
    at = min(index * stretch + stretch / 2, keys.size() - 1)
    @drift.push(i16.of(at - @height(keys.at(at))) else 0)
  }
}

// It may be outside the segment.
pub inline fn Guide.guess(self, key: Int) -> Int {
  claim -(1 << 58) <= result <= 1 << 58
  claim every limit: Size {
    if @drifts_within(limit + 2) { (result - @height_at(key)).abs() <= limit + 2 }
  }

  height = @height(key)
  height + (@drift.get(height >> stretch_bits) else 0)
}

inline fn Guide.height(self, key: Int) -> Int {
  claim result == @height_at(key)

  Int(min(distance(@origin, key).mul_high(@slope), 1 << 56)) + @intercept
}

// The claims above, and a segment's, are written in these terms.

// Whether it's this line, with its slope and its start rounded.
pub spec fn Guide.follows(self, line: Line) -> Bool {
  @origin == line.origin and is_rounded(line, @slope, @intercept)
}

spec fn is_rounded(line: Line, slope: Int, intercept: Int) -> Bool {
  opaque

  (line.rise > line.run or slope * line.run <= line.rise * (1 << 64) <= (slope + 1) * line.run)
    and (intercept == line.offset / line.run or not -(1 << 57) <= line.offset / line.run <= 1 << 57)
}

// Whether the drift has been measured for this many keys.
pub spec fn Guide.covers(self, size: Int) -> Bool { size <= max(short_size, @drift.size * stretch) }

pub spec fn Guide.drifts_within(self, limit: Int) -> Bool {
  every drift in @drift { -limit <= drift <= limit }
}

pub spec fn Guide.is_within(self, keys: [Int], limit: Int) -> Bool {
  every at, key in keys { at - limit <= @height_at(key) <= at + limit }
}

pub spec fn Guide.height_at(self, key: Int) -> Int {
  min(scaled(max(key - @origin, 0), @slope), 1 << 56) + @intercept
}

spec fn scaled(span: Int, slope: Int) -> Int {
  opaque

  span * slope / (1 << 64)
}

// Rounding costs at most two positions.
pub proof fn stays_near_keys(guide: Guide, line: Line, keys: [Int], error: Size) {
  require guide.follows(line), line.is_fitted_to(keys, error), is_ascending(keys)
  require keys.size <= 1 << 56, every key in keys { key <= Int.max_value() }
  claim guide.is_within(keys, error + 2)

  prove every at in 0..keys.size {
    at - error - 2 <= guide.height_at(keys[at]) <= at + error + 2
  } by {
    span = max(keys[at] - line.origin, 0)
    rounding_is_slight(line, guide.slope, guide.intercept, span)
  }
}

// The same goes for a key that isn't there, and the place where it would be.
pub proof fn stays_near_rank(guide: Guide, keys: [Int], limit: Int, key: Int, rank: Int) {
  require guide.is_within(keys, limit), is_rank(keys, key, rank)
  claim rank == 0 or guide.height_at(key) >= rank - 1 - limit
  claim rank == keys.size or guide.height_at(key) <= rank + limit
}

proof fn rounding_is_slight(line: Line, slope: Int, intercept: Int, span: Int) {
  require is_rounded(line, slope, intercept), line.rise <= line.run, slope >= 0, 0 <= span < 1 << 64
  require -(1 << 56) <= line.height(line.origin) <= 1 << 56
  claim 0 <= intercept - line.height(line.origin) <= 1
  claim -2 <= scaled(span, slope) + intercept - line.height(line.origin + span) <= 2

  (rough, start, exact) =
    (scaled(span, slope), line.height(line.origin), line.height(line.origin + span))
  prove rough * (1 << 64) <= span * slope < (rough + 1) * (1 << 64)
  scaling_keeps_order(slope * line.run, line.rise * (1 << 64), span)
  prove rough * line.run <= span * line.rise < (rough + 2) * line.run
}
