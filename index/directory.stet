// Finds which segment owns a key, usually without a search.

import ./keys { distance }

// Each segment owns the keys from the boundary before it, up to but not including the one after it.
// The keys are also cut into buckets of equal width, the first and last of which have no outer end.
pub type Directory {
  pub readonly boundaries: List<Int>,
  low: Int = 0,
  shift: Shift = 0,

  // For each bucket and one more, the number of boundaries in the earlier buckets.
  counts: List<u32> = [0, 0],

  // How many segments have been added since the buckets were laid out.
  growth: Size = 0,
}

type Shift = Int where 0 <= it < 64

const buckets_per_boundary = 32

// This keeps the counts in the cache, and quick to change. Fuller buckets only take a longer
// search.
const most_buckets = 1 << 14

pub fn Directory.of(take boundaries: List<Int>) -> Directory {
  var directory = Directory { boundaries }
  directory.lay_out()
  directory
}

// The number of boundaries that are at or below the key.
pub inline fn Directory.owner_of(self, key: Int) -> Size {
  bucket = @bucket_of(key)
  first: Size = @counts[bucket]
  if @boundaries.get(first) is some(next) and next <= key { @search(bucket, key) } else { first }
}

// Replaces the boundaries from `start` up to `end`.
pub fn Directory.replace(edit self, start: Size, end: Size, take boundaries: List<Int>) {
  if start == end and boundaries.is_empty() { return }
  first = if start > 0 { @bucket_of(@boundaries[start - 1]) } else { 0 }
  last = @bucket_of(@boundaries.get(end) else Int.max_value())
  change = boundaries.size - (end - start)
  @boundaries.replace_range(start, end, boundaries)

  @growth += max(change, 0)
  if @growth > @boundaries.size / 4 { return @lay_out() }
  @recount(first, last)
  if change != 0 { add_to_each(edit @counts[last + 1..], i32(change)) }
}

simd fn add_to_each(edit counts: [u32], change: i32) {
  amount = u32(Int(change).abs())
  if change > 0 {
    for edit count in counts { count += amount }
  } else {
    for edit count in counts { count -= amount }
  }
}

inline fn Directory.bucket_of(self, key: Int) -> Size {
  Size(min(distance(@low, key) >> @shift, u64(@counts.size - 2)))
}

fn Directory.search(self, bucket: Size, key: Int) -> Size {
  first: Size = @counts[bucket]
  first + @boundaries[first..@counts[bucket + 1]].partition_point(boundary => boundary <= key)
}

// Spreads the buckets from the first boundary to the last.
fn Directory.lay_out(edit self) {
  @low = @boundaries.first() else 0
  span = distance(@low, @boundaries.last() else 0)
  wanted = (@boundaries.size * buckets_per_boundary).clamp(2, most_buckets)
  @shift = min((span / u64(wanted)).bit_width(), 63)
  @counts = List.filled(Int(span >> @shift) + 2, u32(0))
  @growth = 0
  @recount(0, @counts.size - 2)
  @counts[@counts.size - 1] = u32(@boundaries.size)
}

// Works out the counts after bucket `first`, up to and including that of `last`.
fn Directory.recount(edit self, first: Size, last: Size) {
  var count: Size = @counts[first]
  for bucket in first + 1..last + 1 {
    while @boundaries.get(count) is some(next) and @bucket_of(next) < bucket { count += 1 }
    @counts[bucket] = u32(count)
  }
}

// The map's claims are written in these terms.

pub spec fn Directory.is_valid(self) -> Bool {
  (every at in 1..@boundaries.size { @boundaries[at - 1] < @boundaries[at] })
    and @counts.size >= 2
    and every bucket, count in @counts {
      count <= @boundaries.size
        and (count == 0 or @bucket_of(@boundaries[count - 1]) < bucket)
        and (count == @boundaries.size or @bucket_of(@boundaries[count]) >= bucket)
    }
}
