// Finds which segment owns a key, usually without a search.

import cost
import ./keys { distance }
import ./ordered { is_ascending }

// Each segment owns the keys from the boundary before it, up to but not including the one after it.
pub type Directory {
  pub readonly boundaries: List<Int>,
  buckets: Buckets,

  // How many segments have been added since the buckets were laid out.
  growth: Size = 0,
}
  claim is_ascending(@boundaries)
  claim @buckets.are_right(@boundaries)

// The keys are also cut into buckets of equal width, the first and last of which have no outer end.
// For each bucket and one more, `counts` has the number of boundaries in the earlier buckets.
type Buckets { low: Int, shift: Shift, counts: List<u32> } where counts.size >= 2

type Shift = Int where 0 <= it < 64

const buckets_per_boundary = 32

// This keeps the counts in the cache, and quick to change. Fuller buckets only take a longer
// search.
const most_buckets = 1 << 14

pub fn Directory.of(take boundaries: List<Int>) -> Directory {
  proved require is_ascending(boundaries)
  claim result.boundaries == old boundaries

  Directory { buckets: Buckets.of(boundaries), boundaries }
}

// The number of boundaries that are at or below the key.
pub inline fn Directory.owner_of(self, key: Int) -> Size {
  claim result <= @boundaries.size
  claim result == owner(@boundaries, key)

  bucket = @buckets.holding(key)
  first: Size = @buckets.counts[bucket]
  at = if @boundaries.get(first) is some(next) and next <= key {
    @search(bucket, key)
  } else {
    first
  }

  // The map's `get` lends a place, so its index can only rest on a plain test like this.
  if at <= @boundaries.size { at } else { never }
}

// Replaces the boundaries from `start` up to `end`.
pub fn Directory.replace(edit self, start: Size, end: Size, take boundaries: List<Int>) {
  require start <= end <= @boundaries.size
  proved require is_ascending(@boundaries[..start] + boundaries + @boundaries[end..])
  claim @boundaries == (old @boundaries)[..start] + old boundaries + (old @boundaries)[end..]

  if start == end and boundaries.is_empty() { return }
  first = if start > 0 { @buckets.holding(@boundaries[start - 1]) } else { 0 }
  last = @buckets.holding(@boundaries.get(end) else Int.max_value())
  change = boundaries.size - (end - start)
  @boundaries.replace_range(start, end, boundaries)

  if @growth + max(change, 0) > count_of(@boundaries) / 4 {
    (@buckets, @growth) = (Buckets.of(@boundaries), 0)
    return
  }

  spec (low, shift, counts) = (@buckets.low, @buckets.shift, @buckets.counts)
  proof buckets_ascend(low, shift, counts.size)
  prove every bucket, count in counts {
    is_count(low, shift, counts.size, old @boundaries, bucket, count)
  }

  prove every bucket in 0..first + 1 {
    is_count(low, shift, counts.size, @boundaries, bucket, counts[bucket])
  }

  @growth += max(change, 0)
  @buckets.recount(@boundaries, first, last)
  if change != 0 { add_to_each(edit @buckets.counts[last + 1..], change) }
}

fn Directory.search(self, bucket: Size, key: Int) -> Size {
  proved require bucket == bucket_of(@buckets.low, @buckets.shift, @buckets.counts.size, key)
  claim result <= @boundaries.size
  claim result == owner(@boundaries, key)

  first: Size = @buckets.counts[bucket]
  first + @boundaries[first..@buckets.counts[bucket + 1]].partition_point(other => other <= key)
}

simd fn add_to_each(edit counts: [u32], change: Int) {
  proved require counts.size > 0, every count in counts { 0 <= count + change <= u32.max_value() }
  claim every at, count in counts { count == (old counts)[at] + change }

  amount = u32(change.abs())
  if change > 0 {
    for edit count in counts { count += amount }
  } else {
    for edit count in counts { count -= amount }
  }
}

fn count_of(boundaries: [Int]) -> u32 {
  claim result == boundaries.size

  u32.of(boundaries.size) else panic("a map has at most 2^32 segments")
}

// Spreads the buckets from the first boundary to the last.
fn Buckets.of(boundaries: [Int]) -> Buckets {
  proved require is_ascending(boundaries)
  claim result.are_right(boundaries)

  total = count_of(boundaries)
  low = boundaries.first() else 0
  span = distance(low, boundaries.last() else 0)
  wanted = (boundaries.size * buckets_per_boundary).clamp(2, most_buckets)
  shift: Shift = min((span / u64(wanted)).bit_width(), 63)
  var buckets = Buckets { low, shift, counts: List.filled(Int(span >> shift) + 2, u32(0)) }
  buckets.recount(boundaries, 0, buckets.counts.size - 2)
  buckets.counts[buckets.counts.size - 1] = total
  buckets
}

inline fn Buckets.holding(self, key: Int) -> Size {
  claim result == bucket_of(@low, @shift, @counts.size, key)

  Size(min(distance(@low, key) >> @shift, u64(@counts.size - 2)))
}

// Works out the counts after bucket `first`, up to and including that of `last`.
fn Buckets.recount(edit self, boundaries: [Int], first: Size, last: Size) {
  require first <= last < @counts.size
  proved require boundaries.size <= u32.max_value(), is_ascending(boundaries)
  proved require @is_right(boundaries, first)
  claim @counts.size == old @counts.size
  claim every bucket, count in @counts {
    if first <= bucket <= last {
      @is_right(boundaries, bucket)
    } else {
      count == (old @counts)[bucket]
    }
  }

  // Its work is limited by the buckets, however many boundaries have crowded into one.
  claim cost.steps() <= 100 * (last - first)

  // Each pass skips one bucket's boundaries, and fills in the counts up to the next that has any.
  var done = first, count: Size = @counts[first]
  while done < last {
    decreases last - done
    invariant first <= done <= last and @counts.size == old @counts.size and count == @counts[done]
    invariant cost.steps() <= 100 * (done - first)

    count += boundaries[count..].partition_point(boundary => @holding(boundary) <= done)
    next = if boundaries.get(count) is some(boundary) {
      min(@holding(boundary), last)
    } else {
      last
    }

    @counts[done + 1..next + 1].fill(u32(count))
    done = next
  }
}

// The claims above, and the map's, are written in these terms.

pub spec fn owner(boundaries: [Int], key: Int) -> Int {
  opaque

  claim owns(boundaries, result, key)

  boundaries.find_where(boundary => key < boundary) else boundaries.size
}

pub spec fn owns(boundaries: [Int], at: Int, key: Int) -> Bool {
  0 <= at <= boundaries.size
    and (at == 0 or boundaries[at - 1] <= key)
    and (at == boundaries.size or key < boundaries[at])
}

spec fn Buckets.are_right(self, boundaries: [Int]) -> Bool {
  opaque

  every bucket in 0..@counts.size { @is_right(boundaries, bucket) }
}

spec fn Buckets.is_right(self, boundaries: [Int], bucket: Int) -> Bool {
  is_count(@low, @shift, @counts.size, boundaries, bucket, @counts[bucket])
}

// Whether just this many boundaries are in the earlier buckets.
spec fn is_count(
  low: Int,
  shift: Shift,
  size: Int,
  boundaries: [Int],
  bucket: Int,
  count: Int,
) -> Bool {
  0 <= count <= boundaries.size
    and (count == 0 or bucket_of(low, shift, size, boundaries[count - 1]) < bucket)
    and (count == boundaries.size or bucket_of(low, shift, size, boundaries[count]) >= bucket)
}

spec fn bucket_of(low: Int, shift: Shift, size: Int, key: Int) -> Int {
  opaque

  claim size < 2 or 0 <= result <= size - 2

  min(max(key - low, 0) >> shift, size - 2)
}

proof fn buckets_ascend(low: Int, shift: Shift, size: Int) {
  claim every left: Int {
    every right: Int {
      if left <= right {
        bucket_of(low, shift, size, left) <= bucket_of(low, shift, size, right)
      }
    }
  }
}
