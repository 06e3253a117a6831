// Counts the entries that come before any segment, in a time that hardly grows with the segments.
//
// It keeps a total for each group of a few segments, and adds up the rest as they're asked for. A
// total for each segment would make every refit that renumbers them several times slower.

import ./totals { Totals }

pub type Tally {
  starts: List<Int>,  // Each group's first segment.
  totals: Totals,     // The entries before each group, without the two streaks.
  puts: Streak = Streak {},
  removals: Streak = Streak {},
}

// The latest edits of one kind, which were all in the same segment. Keys often arrive at one end
// and leave at the other, and then an edit only has to add one here.
data Streak { at: Size = 0, count: Size = 0 }

const largest_group = 16

pub fn Tally.of<T>(segments: [T], size_of: fn(T) -> Int) -> Tally {
  var tally = Tally { starts: [0], totals: Totals.new() }
  tally.totals.append([0])
  tally.regroup(0, 1, segments, size_of)
  tally
}

pub inline fn Tally.add_one(edit self, at: Size) {
  if at != @puts.at { @restart_puts(at) }
  @puts.count += 1
}

pub inline fn Tally.remove_one(edit self, at: Size) {
  if at != @removals.at { @restart_removals(at) }
  @removals.count += 1
}

// Notes that the segments from `start` up to `end` are now `count` others, with the same entries.
pub fn Tally.replace<T>(
  edit self,
  start: Size,
  end: Size,
  count: Size,
  segments: [T],
  size_of: fn(T) -> Int,
) {
  proved require start < end, count > 0

  if end == start + 1 and count == 1 { return }
  @restart_puts(0)
  @restart_removals(0)
  (first, next) = (@group_of(start), @group_of(end - 1) + 1)
  add_to_each(edit @starts[next..], count - (end - start))
  if next > first + 1 or (@starts.get(next) else segments.size) - @starts[first] > largest_group {
    @regroup(first, next, segments, size_of)
  }
}

// Counts the entries in the segments before this one.
pub inline fn Tally.count_before<T>(self, at: Size, segments: [T], size_of: fn(T) -> Int) -> Int {
  proved require at < segments.size

  group = @group_of(at)
  var count = @totals.at(group) + @streaks_before(group)
  for segment in segments[@starts[group]..at] { count += size_of(segment) }
  count
}

// Returns the segment that holds the entry of this rank, and the entry's rank within it.
pub inline fn Tally.find<T>(
  self,
  rank: Size,
  segments: [T],
  size_of: fn(T) -> Int,
) -> (Size, Size) {
  (group, total) = @totals.last_where((group, total) => total + @streaks_before(group) <= rank)
  var at: Size = @starts[group], left: Size = rank - total - @streaks_before(group)
  while left >= size_of(segments[at]) {
    left -= size_of(segments[at])
    at += 1
  }

  (at, left)
}

inline fn Tally.group_of(self, at: Size) -> Size {
  @starts[1..].partition_point(start => start <= at)
}

inline fn Tally.streaks_before(self, group: Size) -> Int {
  start = @starts[group]
  Int(@puts.at < start) * @puts.count - Int(@removals.at < start) * @removals.count
}

fn Tally.restart_puts(edit self, at: Size) {
  @totals.add_from(@group_of(@puts.at) + 1, @puts.count)
  @puts = Streak { at }
}

fn Tally.restart_removals(edit self, at: Size) {
  @totals.add_from(@group_of(@removals.at) + 1, -@removals.count)
  @removals = Streak { at }
}

// Shares out the segments of the groups from `first` up to `next` evenly, among as few as it can.
fn Tally.regroup<T>(edit self, first: Size, next: Size, segments: [T], size_of: fn(T) -> Int) {
  (start, end) = (@starts[first], @starts.get(next) else segments.size)
  width = (end - start).ceil_div((end - start).ceil_div(largest_group))
  var starts = List<Int>(), totals = List<Int>(), total = @totals.at(first)
  for at in start + width..end by width {
    for segment in segments[at - width..at] { total += size_of(segment) }
    starts.push(at)
    totals.push(total)
  }

  var later = @totals.split_off(first + 1)
  later.replace_range(0, next - first - 1, totals)
  @totals.append(later)
  @starts.replace_range(first + 1, next, starts)
}

simd fn add_to_each(edit starts: [Int], change: Int) {
  for edit start in starts { start += change }
}
