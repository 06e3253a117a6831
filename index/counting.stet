// Counts a segment's fitted values without their holes, in a time that hardly grows with either.

part of values

// Within a block, the holes are counted from their bits. A local refit at the default size leaves
// just one block, which needs no totals.
const block_words = 32
const block_size = 64 * block_words

// Counts the values before a position.
pub inline fn Values.count_before(self, at: Size) -> Int {
  proved require at <= @size()

  if @moved.is_empty() { at } else { at - @holes_before(at) }
}

// The position of the value that has this many others before it.
pub inline fn Values.position_at(self, rank: Size) -> Size {
  proved require rank < @items.size

  if @moved.is_empty() { rank } else { @position_among_holes(rank) }
}

simd fn Values.holes_before(self, at: Size) -> Int {
  if at / 64 >= @hole_bits.size { return @moved.size }
  block = at / block_size
  var holes = if block > 0 { @hole_totals.at(block) } else { 0 }
  for word in @hole_bits[block * block_words..at / 64] { holes += word.count_ones() }
  holes + count_low_bits(@hole_bits[at / 64], at % 64)
}

// It narrows the position down to a block, then to a word, and then to a bit.
simd fn Values.position_among_holes(self, rank: Size) -> Size {
  if rank + @moved.size >= 64 * @hole_bits.size { return rank + @moved.size }
  (block, earlier) = if @hole_totals.size() > 0 {
    @hole_totals.last_where((block, holes) => block * block_size - holes <= rank)
  } else {
    (0, 0)
  }

  var left = rank - (block * block_size - earlier), index = block * block_words
  loop {
    count = 64 - @hole_bits[index].count_ones()
    if left < count { break }
    left -= count
    index += 1
  }

  word = @hole_bits[index]
  var bit = 0
  for step in [32, 16, 8, 4, 2, 1] {
    bit += step * Int(bit + step - count_low_bits(word, bit + step) <= left)
  }

  64 * index + bit
}

// Notes a new hole, given how many there were.
inline fn count_hole(edit totals: Totals, at: Size, holes: Size) {
  block = at / block_size
  if block > 0 and block >= totals.size() { add_blocks(edit totals, block, holes) }
  totals.add_from(block + 1, 1)
}

// All the holes so far are before the new blocks.
fn add_blocks(edit totals: Totals, last: Size, holes: Size) {
  start = totals.size()
  totals.append(List.filled_by(last + 1 - start, at => if start + at == 0 { 0 } else { holes }))
}

inline fn count_low_bits(word: u64, count: Int) -> Int {
  (word & ((u64(1) << count) - 1)).count_ones()
}
