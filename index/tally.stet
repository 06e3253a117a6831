// Counts the entries that come before any segment, in a time that hardly grows with the segments.
//
// It keeps a count for each group of a few segments, and adds up the rest as they're asked for. A
// count for each segment would slow every refit that renumbers them.

import ./counts { Counts }
import ./directory { Directory }

pub type Tally {
  starts: List<Int>,  // Each group's first segment, and then the number of segments.
  groups: Directory,  // Finds a key's group, since a search of `starts` would slow every edit.
  entries: Counts,    // In each group, apart from the two streaks.
  puts: Streak = Streak {},
  removals: Streak = Streak {},
}

// The latest edits of one kind, which were all in the same group. Keys often arrive in order and
// leave in order, and each of those edits then only has to add one here.
data Streak { group: Size = 0, count: Size = 0 }

const largest_group = 16

pub fn Tally.of<T>(segments: [T], boundaries: [Int], size_of: fn(T) -> Int) -> Tally {
  var tally = Tally {
    starts: [0, segments.size],
    groups: Directory.of([]),
    entries: Counts.of([0]),
  }

  tally.regroup(0, 1, segments, boundaries, size_of)
  tally
}

// Gets ready to count new keys in the segment that owns this one.
pub inline fn Tally.start_puts(edit self, key: Int) {
  @entries.add(@puts.group, @puts.count)
  @puts = Streak { group: @groups.owner_of(key) }
}

pub inline fn Tally.add_one(edit self) { @puts.count += 1 }

// Likewise for removed keys.
pub inline fn Tally.start_removals(edit self, key: Int) {
  @entries.add(@removals.group, -@removals.count)
  @removals = Streak { group: @groups.owner_of(key) }
}

pub inline fn Tally.remove_one(edit self) { @removals.count += 1 }

// Notes that the segment that owns this key has lost some entries, outside of any streak.
pub inline fn Tally.subtract(edit self, key: Int, count: Size) {
  @entries.add(@groups.owner_of(key), -count)
}

// Notes that the segments from `start` up to `end` have been replaced, by ones that have `lost`
// fewer entries in all.
pub fn Tally.replace<T>(
  edit self,
  start: Size,
  end: Size,
  lost: Size,
  segments: [T],
  boundaries: [Int],
  size_of: fn(T) -> Int,
) {
  @end_streaks()
  growth = segments.size - @starts[@starts.size - 1]
  if growth == 0 and end == start + 1 and lost == 0 { return }
  first = @starts.partition_point(other => other <= start) - 1
  next = if end <= @starts[first + 1] { first + 1 } else { @starts.partition_point(it => it < end) }
  if growth != 0 { add_to_each(edit @starts[next..], growth) }
  if next > first + 1 or @starts[next] - @starts[first] > largest_group {
    @regroup(first, next, segments, boundaries, size_of)
  } else {
    @entries.add(first, -lost)
  }
}

// Counts the entries before segment `at`, which owns the key.
pub inline fn Tally.count_before<T>(
  self,
  key: Int,
  at: Size,
  segments: [T],
  size_of: fn(T) -> Int,
) -> Int {
  group = @groups.owner_of(key)
  @entries.total_before(group) + @streaks_in(0, group) + segments[@starts[group]..at].sum(size_of)
}

// Returns the segment that holds the entry of this rank, and the entry's rank within it.
pub inline fn Tally.find<T>(
  self,
  rank: Size,
  segments: [T],
  size_of: fn(T) -> Int,
) -> (Size, Size) {
  (group, in_group) = @entries.find(rank, (sum, first, width) => sum + @streaks_in(first, width))
  var at: Size = @starts[group], left = in_group
  while left >= size_of(segments[at]) {
    left -= size_of(segments[at])
    at += 1
  }

  (at, left)
}

// What the streaks add to some groups in a row.
inline fn Tally.streaks_in(self, first: Int, width: Int) -> Int {
  Int((first <= @puts.group) & (@puts.group < first + width)) * @puts.count
    - Int((first <= @removals.group) & (@removals.group < first + width)) * @removals.count
}

fn Tally.end_streaks(edit self) {
  @entries.add(@puts.group, @puts.count)
  @entries.add(@removals.group, -@removals.count)
  (@puts, @removals) = (Streak {}, Streak {})
}

// Shares out the segments of the groups from `first` up to `next` evenly, among as few as it can.
fn Tally.regroup<T>(
  edit self,
  first: Size,
  next: Size,
  segments: [T],
  boundaries: [Int],
  size_of: fn(T) -> Int,
) {
  (start, end) = (@starts[first], @starts[next])
  count = (end - start).ceil_div(largest_group)
  width = (end - start).ceil_div(count)
  later = List.filled_by(count - 1, group => start + (group + 1) * width)
  @groups.replace(first, next - 1, later.map(at => boundaries[at - 1]))
  @starts.replace_range(first + 1, next, later)
  sizes =
    List.filled_by(count, at => segments[@starts[first + at]..@starts[first + at + 1]].sum(size_of))
  @entries.replace(first, next, sizes)
}

simd fn add_to_each(edit starts: [Int], change: Int) {
  for edit start in starts { start += change }
}
