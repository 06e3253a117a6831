// A list of counts that can be added up quickly, however often they change.
//
// Most edits of the map change one, so that takes three additions and no branch. A Fenwick tree
// would be quicker to read, but it made random edits an eighth slower.

import ./sums { sum_before, sum_replaced }

// `middle` has the sum of each block of `counts`, and `top` has that of each block of `middle`.
pub type Counts { pub readonly counts: List<Int> = [], middle: List<Int> = [], top: List<Int> = [] }
  claim has_small_sums(@counts)
  claim are_block_sums(@counts, @middle) and are_block_sums(@middle, @top)

// This holds a few Sizes added together or taken away, and leaves room to do that again.
pub type Total = Int where -most_total <= it <= most_total

pub const most_total = 1 << 58

const block = 32

pub fn Counts.of(count: Size) -> Counts {
  claim result.counts == [count] and result.total(1) == count

  Counts { counts: [count], middle: [count], top: [count] }
}

pub inline fn Counts.add(edit self, at: Size, change: Int) {
  proved require at < @counts.size
  proved require every end in at + 1..@counts.size + 1 { is_total(@total(end) + change) }
  claim @counts.size == old @counts.size
  claim every end: Int {
    @total(end) == (old self).total(end) + if at < end { change } else { 0 }
  }

  proof sums.no_more_items(@counts)
  proof sums.one_more_item(@counts, at)
  proof sums.one_more_item(@middle, at / block)
  proof sums.one_more_item(@top, at / block / block)
  proof sums.changing_an_item(@counts, at, change)
  proof sums.changing_an_item(@middle, at / block, change)
  proof sums.changing_an_item(@top, at / block / block, change)
  @counts[at] += change
  @middle[at / block] += change
  @top[at / block / block] += change
}

// Replaces the counts from `start` up to `end`, with ones that add up to the same.
pub fn Counts.replace(edit self, start: Size, end: Size, take fresh: List<Int>) {
  proved require start <= end <= @counts.size
  proved require sum_before(fresh, fresh.size) == @total(end) - @total(start)
  proved require every at in 0..fresh.size { is_total(@total(start) + sum_before(fresh, at)) }
  claim @counts.size == old @counts.size - (end - start) + old fresh.size
  claim every at: Int {
    @total(at) == sum_replaced(old @counts, start, end, old fresh, at)
  }

  proof sums.replacing_items(@counts, start, end, fresh)
  @counts.replace_range(start, end, fresh)
  sum_blocks(@counts, edit @middle, start / block)
  sum_blocks(@middle, edit @top, start / block / block)
}

// Adds up the counts before this one.
pub inline fn Counts.total_before(self, at: Size) -> Total {
  proved require at <= @counts.size
  claim result == @total(at)

  (middle, top) = (at / block, at / block / block)
  sum_between(@top, 0, top)
    + sum_between(@middle, top * block, middle)
    + sum_between(@counts, middle * block, at)
}

// Finds the last position that passes a test of it and the total before it, and returns both. The
// test should pass up to some position and fail after it, and isn't asked about the first.
pub inline fn Counts.last_where(self, passes: fn(Size, Total) -> Bool) -> (Size, Total) {
  proved require @counts.size > 0
  claim result.0 < @counts.size and result.1 == @total(result.0)
  claim result.0 == 0 or passes(result.0, result.1)

  in_top = @skip(@top, block * block, (0, 0), passes)
  in_middle = @skip(@middle, block, in_top, passes)
  @skip(@counts, 1, in_middle, passes)
}

// Goes on from a position and its total, in steps of `width` counts, whose sums are given.
inline fn Counts.skip(
  self,
  block_sums: [Int],
  width: Int,
  start: (Size, Total),
  passes: fn(Size, Total) -> Bool,
) -> (Size, Total) {
  proved require width == 1 or width == block or width == block * block
  proved require block_sums.size == @counts.size.ceil_div(width)
  proved require every at: Int { sum_before(block_sums, at) == @total(at * width) }
  proved require start.0 % width == 0 and start.0 < @counts.size and start.1 == @total(start.0)
  claim result.0 % width == 0 and result.0 < @counts.size and result.1 == @total(result.0)
  claim result == start or passes(result.0, result.1)

  var at: Size = start.0 / width, total = start.1
  while at + 1 < block_sums.size {
    invariant at < block_sums.size and total == sum_before(block_sums, at)
    invariant (at * width == start.0 and total == start.1) or passes(at * width, total)

    proof sums.one_more_item(block_sums, at)
    next: Total = total + block_sums[at]
    if not passes((at + 1) * width, next) { break }
    (at, total) = (at + 1, next)
  }

  (at * width, total)
}

// Works out the sums again, from that of block `first` on.
simd fn sum_blocks(counts: [Int], edit block_sums: List<Int>, first: Size) {
  proved require has_small_sums(counts), first <= block_sums.size, first * block <= counts.size
  proved require every at in 0..first + 1 {
    sum_before(block_sums, at) == sum_before(counts, at * block)
  }

  claim are_block_sums(counts, block_sums)
  claim every at in 0..first + 1 { sum_before(block_sums, at) == sum_before(old block_sums, at) }

  proof sums.no_more_items(counts)
  block_sums.truncate(first)
  for index in first..counts.size.ceil_div(block) {
    invariant block_sums.size == index
    invariant every at in 0..index + 1 {
      sum_before(block_sums, at) == sum_before(counts, at * block)
    }

    sum = sum_between(counts, index * block, min(index * block + block, counts.size))
    proof sums.replacing_items(block_sums, index, index, [sum])
    block_sums.push(sum)
    proof sums.one_more_item(block_sums, index)
  }

  proof sums.no_more_items(block_sums)
}

inline fn sum_between(counts: [Int], start: Size, end: Size) -> Int {
  proved require start <= end <= counts.size, has_small_sums(counts)
  claim result == sum_before(counts, end) - sum_before(counts, start)

  var sum = 0
  for at in start..end {
    invariant sum == sum_before(counts, at) - sum_before(counts, start)

    proof sums.one_more_item(counts, at)
    sum += counts[at]
  }

  sum
}

// The claims above are written in these terms.

pub spec fn Counts.total(self, end: Int) -> Int { sum_before(@counts, end) }

pub spec fn is_total(total: Int) -> Bool { -most_total <= total <= most_total }

spec fn has_small_sums(counts: [Int]) -> Bool {
  every end: Int { is_total(sum_before(counts, end)) }
}

spec fn are_block_sums(counts: [Int], block_sums: [Int]) -> Bool {
  block_sums.size == counts.size.ceil_div(block)
    and every at: Int { sum_before(block_sums, at) == sum_before(counts, at * block) }
}
