// Counts a segment's fitted values without their holes, in a time that hardly grows with either.

part of values

import ./sums

// Within a block, the holes are counted from their bits. A local refit at the default size leaves
// just one block, which needs no counts.
const block_bits = 11
const block_size = 1 << block_bits
const block_words = block_size / 64

// Counts the values before a position.
pub inline fn Values.count_before(self, at: Size) -> Size {
  proved require at <= @size()
  claim result == @rank_at(at)

  proof @holes_add_up()
  if @moved.is_empty() { at } else { at - @holes_before(at) }
}

// The position of the value that has this many others before it.
pub inline fn Values.position_at(self, rank: Size) -> Size {
  proved require rank < @items.size
  claim result < @size() and @rank_at(result) == rank and @list()[result] is not none

  proof @holes_add_up()
  if @moved.is_empty() { rank } else { @position_among_holes(rank) }
}

// The position of the first value from `start` on.
pub inline fn Values.first_from(self, start: Size) -> Size? {
  proved require start <= @size()
  claim if result is some(at) { start <= at < @size() and @list()[at] is not none }
  claim every at in start..(result else @size()) { @list()[at] is none }

  if start == @size() { return none }
  if not @is_hole(start) { return start }
  proof @ranks_are_right()
  rank = @count_before(start)
  if rank < @items.size { @position_at(rank) } else { none }
}

// The position of the last value before `end`.
pub inline fn Values.last_before(self, end: Size) -> Size? {
  proved require end <= @size()
  claim if result is some(at) { at < end and @list()[at] is not none }
  claim every at in (result else -1) + 1..end { @list()[at] is none }

  if end == 0 { return none }
  if not @is_hole(end - 1) { return end - 1 }
  proof @ranks_are_right()
  rank = @count_before(end)
  if rank > 0 { @position_at(rank - 1) } else { none }
}

simd fn Values.holes_before(self, at: Size) -> Int {
  claim result == count_marked(@hole_bits, at)

  proof @holes_add_up()
  if at / 64 >= @hole_bits.size { return @moved.size }
  block = at / block_size
  var holes: Int = if @hole_counts is some(counts) { counts.total_before(block) } else { 0 }
  for index in block * block_words..at / 64 {
    invariant holes == count_marked(@hole_bits, 64 * index)

    proof marks.marks_in_word(@hole_bits, index)
    holes += @hole_bits[index].count_ones()
  }

  proof marks.marks_in_low_bits(@hole_bits, at / 64, at % 64)
  holes + count_low_bits(@hole_bits[at / 64], at % 64)
}

// It narrows the position down to a block, then to a word, and then to a bit.
simd fn Values.position_among_holes(self, rank: Size) -> Size {
  proved require rank < @items.size
  claim result < @size() and not is_marked(@hole_bits, result)
  claim result - count_marked(@hole_bits, result) == rank

  proof @holes_add_up()
  if rank + @moved.size >= 64 * @hole_bits.size { return rank + @moved.size }
  (block, earlier) = if @hole_counts is some(counts) {
    counts.last_where((block, holes) => block <= (rank + holes) >> block_bits)
  } else {
    (0, 0)
  }

  var left = rank + earlier - block * block_size, index = block * block_words
  loop {
    invariant index >= 0
      and left >= 0
      and 64 * index - count_marked(@hole_bits, 64 * index) + left == rank

    proof marks.marks_in_word(@hole_bits, index)
    count = 64 - @hole_bits[index].count_ones()
    if left < count { break }
    left -= count
    index += 1
  }

  bit = clear_bit_at(@hole_bits[index], left)
  proof marks.marks_in_low_bits(@hole_bits, index, bit)
  64 * index + bit
}

// The clear bit that has this many others below it.
inline fn clear_bit_at(word: u64, rank: Int) -> Int {
  proved require 0 <= rank < 64 - word.count_ones()
  claim 0 <= result < 64 and not has_bit(word, result)
  claim result - count_low_bits(word, result) == rank

  var bit = 0
  for step in [32, 16, 8, 4, 2, 1] {
    bit += step * Int(bit + step - count_low_bits(word, bit + step) <= rank)
  }

  proof marks.one_more_bit(word, bit)
  bit
}

// Marks and counts a new hole, given how many there were.
inline fn add_hole(edit bits: List<u64>, edit hole_counts: Box<Counts>?, at: Size, holes: Size) {
  proved require not is_marked(bits, at),
    counts_blocks(hole_counts, bits),
    marks_add_up(bits, holes)
  claim adds_mark(old bits, bits, at) and counts_blocks(hole_counts, bits)

  block = at / block_size
  if block >= (hole_counts?.counts.size else 1) {
    add_blocks(edit hole_counts, block, holes, proof_only(bits))
  }

  if edit hole_counts is some(counts) { counts.add(block, 1) }
  mark(edit bits, at)
  prove every end in 0..block_size * block_count(hole_counts) + 1 {
    count_marked(bits, end) == count_marked(old bits, end) + Int(at < end)
  }
}

inline fn remove_hole(edit bits: List<u64>, edit hole_counts: Box<Counts>?, at: Size) {
  proved require is_marked(bits, at), counts_blocks(hole_counts, bits)
  claim adds_mark(bits, old bits, at) and counts_blocks(hole_counts, bits)

  unmark(edit bits, at)
  if edit hole_counts is some(counts) { counts.add(at / block_size, -1) }
}

fn add_blocks(edit hole_counts: Box<Counts>?, last: Size, holes: Size, bits: ProofOnly<List<u64>>) {
  proved require counts_blocks(hole_counts, bits), marks_add_up(bits, holes)
  proved require block_count(hole_counts) <= last < 1 << 56
  claim counts_blocks(hole_counts, bits) and block_count(hole_counts) == last + 1

  var counts = hole_counts.take() else Box.of(Counts.of(holes))
  size = counts.counts.size
  zeros = List.filled(last + 1 - size, 0)
  proof sums.steps_add_up(zeros, zeros + [0])
  counts.replace(size, size, zeros)
  hole_counts = counts
}

// The claims above, and a segment's, are written in these terms.

// The number of values before a position.
pub spec fn Values.rank_at(self, at: Int) -> Int { at - count_marked(@hole_bits, at) }

spec fn block_count(hole_counts: Box<Counts>?) -> Int {
  if hole_counts is some(counts) { counts.counts.size } else { 1 }
}

// Whether the counts cover all the bits, and agree with them.
spec fn counts_blocks(hole_counts: Box<Counts>?, bits: [u64]) -> Bool {
  block_count(hole_counts) > 0
    and bits.size <= block_words * block_count(hole_counts)
    and if hole_counts is some(counts) {
      every block in 0..counts.counts.size + 1 {
        counts.total(block) == count_marked(bits, block * block_size)
      }
    } else {
      true
    }
}

spec fn marks_add_up(bits: [u64], holes: Int) -> Bool {
  every end: Int {
    count_marked(bits, end) <= holes and (end < 64 * bits.size or count_marked(bits, end) == holes)
  }
}

proof fn Values.holes_add_up(self) {
  claim marks_add_up(@hole_bits, @moved.size) and count_marked(@hole_bits, @size()) == @moved.size

  marks.no_later_marks(@hole_bits, 64 * @hole_bits.size)
}

pub proof fn Values.ranks_are_right(self) {
  claim @rank_at(0) == 0 and @rank_at(@size()) == @items.size
  claim every start in 0..@size() + 1 {
    every end in start..@size() + 1 {
      @rank_at(end) - @rank_at(start) <= end - start
        and @rank_at(end) - @rank_at(start) >= Int(start < end and @list()[start] is not none)
    }
  }

  claim every at in 0..@size() + 1 { at - @hole_count() <= @rank_at(at) }
}
