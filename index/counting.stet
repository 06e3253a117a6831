// Counts a segment's fitted values without their holes, in a time that hardly grows with either.

part of values

// Within a block, the holes are counted from their bits. A local refit at the default size leaves
// just one block, which needs no counts.
const block_bits = 11
const block_size = 1 << block_bits
const block_words = block_size / 64

// Counts the values before a position.
pub inline fn Values.count_before(self, at: Size) -> Int {
  proved require at <= @size()

  if @moved.is_empty() { at } else { at - @holes_before(at) }
}

// The position of the value that has this many others before it.
pub inline fn Values.position_at(self, rank: Size) -> Size {
  proved require rank < @items.size

  if @moved.is_empty() { rank } else { @position_among_holes(rank) }
}

// The position of the first value from `start` on.
pub inline fn Values.first_from(self, start: Size) -> Size? {
  proved require start <= @size()

  if start == @size() { return none }
  if not @is_hole(start) { return start }
  rank = @count_before(start)
  if rank < @items.size { @position_at(rank) } else { none }
}

// The position of the last value before `end`.
pub inline fn Values.last_before(self, end: Size) -> Size? {
  proved require end <= @size()

  if end == 0 { return none }
  if not @is_hole(end - 1) { return end - 1 }
  rank = @count_before(end)
  if rank > 0 { @position_at(rank - 1) } else { none }
}

simd fn Values.holes_before(self, at: Size) -> Int {
  if at / 64 >= @hole_bits.size { return @moved.size }
  block = at / block_size
  var holes = if @hole_counts is some(counts) { counts.total_before(block) } else { 0 }
  for word in @hole_bits[block * block_words..at / 64] { holes += word.count_ones() }
  holes + count_low_bits(@hole_bits[at / 64], at % 64)
}

// It narrows the position down to a block, then to a word, and then to a bit.
simd fn Values.position_among_holes(self, rank: Size) -> Size {
  if rank + @moved.size >= 64 * @hole_bits.size { return rank + @moved.size }
  (block, earlier) = if @hole_counts is some(counts) {
    counts.last_where((block, holes) => block <= (rank + holes) >> block_bits)
  } else {
    (0, 0)
  }

  var left = rank + earlier - block * block_size, index = block * block_words
  loop {
    count = 64 - @hole_bits[index].count_ones()
    if left < count { break }
    left -= count
    index += 1
  }

  word = @hole_bits[index]
  var bit = 0
  for step in [32, 16, 8, 4, 2, 1] {
    bit += step * Int(bit + step - count_low_bits(word, bit + step) <= left)
  }

  64 * index + bit
}

// Notes a new hole, given how many there were.
inline fn count_hole(edit hole_counts: Box<Counts>?, at: Size, holes: Size) {
  block = at / block_size
  if block >= (hole_counts?.counts.size else 1) { add_blocks(edit hole_counts, block, holes) }
  if edit hole_counts is some(counts) { counts.add(block, 1) }
}

fn add_blocks(edit hole_counts: Box<Counts>?, last: Size, holes: Size) {
  var counts = hole_counts.take() else Box.of(Counts.of(holes))
  size = counts.counts.size
  counts.replace(size, size, List.filled(last + 1 - size, 0))
  hole_counts = counts
}

inline fn count_low_bits(word: u64, count: Int) -> Int {
  (word & ((u64(1) << count) - 1)).count_ones()
}
