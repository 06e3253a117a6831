// A list of counts that can be added up quickly, however often they change.
//
// Most edits of the map change one, so that takes three additions and no branch. A Fenwick tree
// would be quicker to read, but it made random edits an eighth slower.

// `middle` has the sum of each block of `counts`, and `top` has that of each block of `middle`.
pub type Counts { pub readonly counts: List<Int> = [], middle: List<Int> = [], top: List<Int> = [] }

const block = 32

pub fn Counts.of(take counts: List<Int>) -> Counts {
  var all = Counts {}
  all.replace(0, 0, counts)
  all
}

pub inline fn Counts.add(edit self, at: Size, change: Int) {
  proved require at < @counts.size

  @counts[at] += change
  @middle[at / block] += change
  @top[at / block / block] += change
}

// Replaces the counts from `start` up to `end`.
pub fn Counts.replace(edit self, start: Size, end: Size, take fresh: List<Int>) {
  proved require start <= end <= @counts.size

  @counts.replace_range(start, end, fresh)
  sum_blocks(@counts, edit @middle, start / block)
  sum_blocks(@middle, edit @top, start / block / block)
}

// Adds up the counts before this one.
pub inline fn Counts.total_before(self, at: Size) -> Int {
  proved require at < @counts.size

  (middle, top) = (at / block, at / block / block)
  @top[..top].sum() + @middle[top * block..middle].sum() + @counts[middle * block..at].sum()
}

// Goes past counts for as long as their weights add up to at most `rank`, and returns where it
// stopped and how much of `rank` is left. `weigh` is given the sum of some counts in a row, where
// they start and how many there are.
pub inline fn Counts.find(self, rank: Size, weigh: fn(Int, Int, Int) -> Int) -> (Size, Size) {
  var left = rank
  top = skip(@top, block * block, 0, edit left, weigh)
  middle = skip(@middle, block, top * block, edit left, weigh)
  at = skip(@counts, 1, middle * block, edit left, weigh)
  (at, left)
}

inline fn skip(
  sums: [Int],
  width: Int,
  start: Size,
  edit left: Size,
  weigh: fn(Int, Int, Int) -> Int,
) -> Size {
  var at = start
  while at + 1 < sums.size {
    weight = weigh(sums[at], at * width, width)
    if weight > left { break }
    left -= weight
    at += 1
  }

  at
}

// Works out the sums again, from that of block `first` on.
simd fn sum_blocks(counts: [Int], edit sums: List<Int>, first: Size) {
  sums.truncate(first)
  for start in first * block..counts.size by block {
    sums.push(counts[start..].first_items(block).sum())
  }
}
