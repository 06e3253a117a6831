// Counts the entries that come before any segment, in a time that hardly grows with the segments.
//
// It keeps a count for each group of a few segments, and adds up the rest as they're asked for. A
// count for each segment would slow every refit that renumbers them.

import ./counts { Counts }
import ./directory { Directory, owner, owns }
import ./ordered { is_ascending }
import ./segment { Segment }
import ./sums { sum_before }

pub type Tally {
  starts: List<Size>,  // Each group's first segment, and then the number of segments.
  groups: Directory,   // Finds a key's group, since a search of `starts` would slow every edit.
  entries: Counts,     // In each group, apart from the two streaks.
  puts: Streak = Streak {},
  removals: Streak = Streak {},

  // The segments that it's counting, and the two that the streaks are ready for.
  pub readonly sizes: ProofOnly<List<Int>>,
  pub readonly boundaries: ProofOnly<List<Int>>,
  pub readonly growing: ProofOnly<Size> = proof_only(0),
  pub readonly shrinking: ProofOnly<Size> = proof_only(0),
}
  claim are_segments(@sizes, @boundaries)
  claim @starts.size == @groups.boundaries.size + 2 and @starts.size == @entries.counts.size + 1
  claim is_ascending(@starts) and @starts[0] == 0 and @starts[@starts.size - 1] == @sizes.size
  claim every group, key in @groups.boundaries { key == @boundaries[@starts[group + 1] - 1] }
  claim holds(@starts, @puts.group, @growing) and holds(@starts, @removals.group, @shrinking)
  claim every group, start in @starts {
    @entries.total(group) + @puts.before(group) - @removals.before(group)
      == sum_before(@sizes, start)
  }

// The latest edits of one kind, which were all in the same group. Keys often arrive in order and
// leave in order, and each of those edits then only has to add one here.
data Streak { group: Size = 0, count: Size = 0 }

inline fn Streak.before(self, group: Size) -> Size {
  if @group < group { @count } else { 0 }
}

const largest_group = 32

pub fn Tally.of<V: Owned>(segments: [Box<Segment<V>>], boundaries: [Int], total: Size) -> Tally {
  spec sizes = sizes_of(segments)
  proved require are_segments(sizes, boundaries), total == sum_before(sizes, sizes.size)
  claim result.sizes == sizes and result.boundaries == boundaries and result.is_at_rest()

  var tally = Tally {
    starts: [0, segments.size],
    groups: Directory.of([]),
    entries: Counts.of(total),
    sizes: proof_only(sizes_of(segments)),
    boundaries: proof_only(copy boundaries),
  }

  tally.split(0, segments, boundaries)
  tally
}

// Gets ready to count new keys in the segment that owns this one.
pub inline fn Tally.start_puts(edit self, key: Int) {
  claim @growing == owner(@boundaries, key) and @shrinking == old @shrinking
  claim @sizes == old @sizes and @boundaries == old @boundaries

  group = @group_of(key)
  @entries.add(@puts.group, @puts.count)
  @puts = Streak { group }
  @growing = proof_only(owner(@boundaries, key))
}

pub inline fn Tally.add_one(edit self) {
  proved require @total() < 1 << 56
  claim @is_changed(old self, @growing, 1)

  proof sums.changing_an_item(@sizes, @growing, 1)
  @puts.count += 1
  @sizes = proof_only(@sizes.with_item_at(@growing, @sizes[@growing] + 1))
}

// Likewise for removed keys.
pub inline fn Tally.start_removals(edit self, key: Int) {
  claim @shrinking == owner(@boundaries, key) and @growing == old @growing
  claim @sizes == old @sizes and @boundaries == old @boundaries

  group = @group_of(key)
  @entries.add(@removals.group, -@removals.count)
  @removals = Streak { group }
  @shrinking = proof_only(owner(@boundaries, key))
}

pub inline fn Tally.remove_one(edit self) {
  proved require @sizes[@shrinking] > 0
  claim @is_changed(old self, @shrinking, -1)

  @removals.count += 1
  @sizes = proof_only(@sizes.with_item_at(@shrinking, @sizes[@shrinking] - 1))
}

// Notes that the segment that owns this key has lost some entries, outside of any streak.
pub inline fn Tally.subtract(edit self, key: Int, lost: Size) {
  spec at = owner(old @boundaries, key)
  proved require @sizes[at] >= lost
  claim @is_changed(old self, at, -lost)

  proof sums.changing_an_item(@sizes, at, -lost)
  proof sums.sums_never_fall(@sizes.with_item_at(at, @sizes[at] - lost))
  @entries.add(@group_of(key), -lost)
  @sizes = proof_only(@sizes.with_item_at(at, @sizes[at] - lost))
}

// Notes that the segments from `start` up to `end` have been replaced, by ones that have `lost`
// fewer entries in all.
pub fn Tally.replace<V: Owned>(
  edit self,
  start: Size,
  end: Size,
  lost: Size,
  segments: [Box<Segment<V>>],
  boundaries: [Int],
) {
  spec sizes = sizes_of(segments)
  proved require @is_replaced_by(sizes, boundaries, start, end, lost)
  claim @sizes == sizes and @boundaries == boundaries and @is_at_rest()

  @end_streaks()
  group = @merge(start, end)
  @resize(
    group,
    segments.size,
    lost,
    proof_only(start),
    proof_only(end),
    proof_only(sizes_of(segments)),
    proof_only(copy boundaries),
  )
  @split(group, segments, boundaries)
}

// Counts the entries before segment `at`, which owns the key.
pub inline fn Tally.count_before<V: Owned>(
  self,
  key: Int,
  at: Size,
  segments: [Box<Segment<V>>],
) -> Size {
  proved require @sizes == sizes_of(segments), at == owner(@boundaries, key)
  claim result == sum_before(@sizes, at)

  group = @group_of(key)
  before_group = @entries.total_before(group) + @puts.before(group) - @removals.before(group)
  before_group + size_between(segments, @starts[group], at)
}

// Returns the segment that holds the entry of this rank, and the entry's rank within it.
pub inline fn Tally.find<V: Owned>(self, rank: Size, segments: [Box<Segment<V>>]) -> (Size, Size) {
  proved require @sizes == sizes_of(segments), rank < @total()
  claim result.0 < segments.size and result.1 < @sizes[result.0]
  claim sum_before(@sizes, result.0) + result.1 == rank

  (puts, removals) = (@puts, @removals)
  (group, total) =
    @entries.last_where((it, total) => total + puts.before(it) - removals.before(it) <= rank)
  var at = @starts[group], left: Size = rank - (total + puts.before(group) - removals.before(group))
  while left >= segments[at].size() {
    invariant at < segments.size and sum_before(@sizes, at) + left == rank

    proof sums.one_more_item(@sizes, at)
    left -= segments[at].size()
    at += 1
  }

  (at, left)
}

inline fn Tally.group_of(self, key: Int) -> Size {
  claim holds(@starts, result, owner(@boundaries, key))

  @groups.owner_of(key)
}

fn Tally.end_streaks(edit self) {
  claim @sizes == old @sizes and @boundaries == old @boundaries and @is_at_rest()

  @entries.add(@puts.group, @puts.count)
  @entries.add(@removals.group, -@removals.count)
  (@puts, @removals) = (Streak {}, Streak {})
  (@growing, @shrinking) = (proof_only(0), proof_only(0))
}

// Puts the segments from `start` up to `end` in one group, and returns it.
fn Tally.merge(edit self, start: Size, end: Size) -> Size {
  proved require start < end <= @sizes.size, @is_at_rest()
  claim @sizes == old @sizes and @boundaries == old @boundaries and @is_at_rest()
  claim holds(@starts, result, start) and holds(@starts, result, end - 1)

  first = @starts.partition_point(other => other <= start) - 1
  if end <= @starts[first + 1] { return first }
  next = @starts.partition_point(other => other < end)
  count = @entries.total_before(next) - @entries.total_before(first)
  @entries.replace(first, next, [count])
  @groups.replace(first, next - 1, [])
  @starts.remove_range(first + 1, next)
  first
}

// Notes a replacement that's all in one group, after which there are `count` segments.
fn Tally.resize(
  edit self,
  group: Size,
  count: Size,
  lost: Size,
  start: ProofOnly<Size>,
  end: ProofOnly<Size>,
  sizes: ProofOnly<List<Int>>,
  boundaries: ProofOnly<List<Int>>,
) {
  proved require @is_replaced_by(sizes, boundaries, start, end, lost), count == sizes.size
  proved require holds(@starts, group, start), holds(@starts, group, end - 1), @is_at_rest()
  claim @sizes == sizes and @boundaries == boundaries and @is_at_rest()
  claim @starts.size == old @starts.size

  growth = count - @starts[@starts.size - 1]
  if growth != 0 { add_to_each(edit @starts[group + 1..], growth) }
  @entries.add(group, -lost)
  (@sizes, @boundaries) = (sizes, boundaries)
}

// Cuts a group that's too large into equal ones.
fn Tally.split<V: Owned>(edit self, group: Size, segments: [Box<Segment<V>>], boundaries: [Int]) {
  proved require @sizes == sizes_of(segments), @boundaries == boundaries
  proved require group + 1 < @starts.size, @is_at_rest()
  claim @sizes == old @sizes and @boundaries == old @boundaries and @is_at_rest()

  (start, end) = (@starts[group], @starts[group + 1])
  if end - start <= largest_group { return }
  cuts = even_cuts(start, end)
  counts = List.filled_by(cuts.size - 1, at => Int(size_between(segments, cuts[at], cuts[at + 1])))
  proof sums.steps_add_up(counts, cuts.map(cut => sum_before(@sizes, cut)))
  @entries.replace(group, group + 1, counts)
  @groups.replace(group, group, cuts[1..cuts.size - 1].map(cut => boundaries[cut - 1]))
  @starts.replace_range(group, group + 2, cuts)
}

// Where to cut some segments into as few groups as will do, including both ends.
fn even_cuts(start: Size, end: Size) -> List<Size> {
  proved require start < end
  claim result.size >= 2 and result[0] == start and result[result.size - 1] == end
  claim is_ascending(result)

  width = (end - start).ceil_div((end - start).ceil_div(largest_group))
  var cuts: List<Size> = [start], next = start + width
  while next < end {
    cuts.push(next)
    next += width
  }

  cuts.push(end)
  cuts
}

inline fn size_between<V: Owned>(segments: [Box<Segment<V>>], start: Size, end: Size) -> Size {
  spec sizes = sizes_of(segments)
  proved require start <= end <= segments.size, are_sizes(sizes)
  claim result == sum_before(sizes, end) - sum_before(sizes, start)

  var sum: Size = 0
  for at in start..end {
    invariant sum == sum_before(sizes, at) - sum_before(sizes, start)

    proof sums.one_more_item(sizes, at)
    sum += segments[at].size()
  }

  sum
}

simd fn add_to_each(edit starts: [Size], change: Int) {
  proved require every start in starts { 0 <= start + change <= 1 << 56 }
  claim every at, start in starts { start == (old starts)[at] + change }

  for edit start in starts { start += change }
}

// The claims above, and the map's, are written in these terms.

pub spec fn sizes_of<V: Owned>(segments: [Box<Segment<V>>]) -> [Int] {
  segments.map(segment => segment.size())
}

pub spec fn Tally.total(self) -> Int { sum_before(@sizes, @sizes.size) }

// Whether there are no streaks.
pub spec fn Tally.is_at_rest(self) -> Bool {
  @puts == Streak {} and @removals == Streak {} and @growing == 0 and @shrinking == 0
}

// Whether just one segment's size has changed, by this much.
pub spec fn Tally.is_changed(self, before: Tally, at: Int, change: Int) -> Bool {
  0 <= at < before.sizes.size
    and @sizes == before.sizes.with_item_at(at, before.sizes[at] + change)
    and @total() == before.total() + change
    and @boundaries == before.boundaries
    and @growing == before.growing
    and @shrinking == before.shrinking
}

// Whether these segments only differ from its own from `start` up to `end`.
pub spec fn Tally.is_replaced_by(
  self,
  sizes: [Int],
  boundaries: [Int],
  start: Int,
  end: Int,
  lost: Int,
) -> Bool {
  growth = sizes.size - @sizes.size
  are_segments(sizes, boundaries)
    and 0 <= start < end <= @sizes.size
    and start < end + growth
    and (every at in 0..start { boundaries[at] == @boundaries[at] })
    and (every at in end - 1..@boundaries.size { boundaries[at + growth] == @boundaries[at] })
    and (every at in 0..start + 1 { sum_before(sizes, at) == sum_before(@sizes, at) })
    and every at in end..@sizes.size + 1 {
      sum_before(sizes, at + growth) == sum_before(@sizes, at) - lost
    }
}

pub spec fn are_segments(sizes: [Int], boundaries: [Int]) -> Bool {
  sizes.size == boundaries.size + 1 and is_ascending(boundaries) and are_sizes(sizes)
}

spec fn are_sizes(sizes: [Int]) -> Bool {
  (every size in sizes { size >= 0 }) and every end: Int { 0 <= sum_before(sizes, end) <= 1 << 56 }
}

spec fn holds(starts: [Size], group: Int, at: Int) -> Bool {
  0 <= group < starts.size - 1 and starts[group] <= at < starts[group + 1]
}
