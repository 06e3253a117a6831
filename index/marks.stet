// What a list of bits means, as a set of positions. Only `count_low_bits` is compiled.

import ./ordered { is_ascending, is_rank }

pub inline fn count_low_bits(word: u64, count: Int) -> Int {
  require 0 <= count < 64

  (word & ((u64(1) << count) - 1)).count_ones()
}

pub spec fn is_marked(bits: [u64], at: Int) -> Bool {
  opaque

  0 <= at < 64 * bits.size and has_bit(bits[at / 64], at % 64)
}

// Counts the marked positions below `end`.
pub spec fn count_marked(bits: [u64], end: Int) -> Int {
  decreases end
  claim 0 <= result <= max(end, 0)

  if end <= 0 { 0 } else { count_marked(bits, end - 1) + Int(is_marked(bits, end - 1)) }
}

// Whether `more` has just one more mark, at this position.
pub spec fn adds_mark(bits: [u64], more: [u64], at: Int) -> Bool {
  not is_marked(bits, at) and every other: Int {
    is_marked(more, other) == (other == at or is_marked(bits, other))
  }
}

pub proof fn one_more_mark(bits: [u64], more: [u64], at: Size, end: Int) {
  require adds_mark(bits, more, at), bits.size <= 1 << 56, more.size <= 1 << 56
  decreases end
  claim count_marked(more, end) == count_marked(bits, end) + Int(at < end)

  if end > 0 { one_more_mark(bits, more, at, end - 1) }
}

// If the first few positions account for all the marks, there are none after them.
pub proof fn leading_marks(bits: [u64], count: Size, end: Size) {
  require every at in 0..count { is_marked(bits, at) }
  decreases end
  claim count_marked(bits, end) >= min(count, end)
  claim count_marked(bits, end) > count or every at in count..end { not is_marked(bits, at) }

  if end > 0 { leading_marks(bits, count, end - 1) }
}

pub proof fn listed_marks(bits: [u64], marks: [Size], end: Size) {
  require is_ascending(marks), every at in 0..end { marks.has(at) == is_marked(bits, at) }
  decreases end
  claim is_rank(marks, end, count_marked(bits, end))

  if end > 0 { listed_marks(bits, marks, end - 1) }
}

pub proof fn bits_from(word: u64, bit: Int) {
  require 0 <= bit < 64
  claim every k in 0..64 {
    has_bit(word & ~((u64(1) << bit) - 1), k) == (k >= bit and has_bit(word, k))
  }
}

pub proof fn lowest_bit(word: u64) {
  claim every k in 0..64 {
    if has_bit(word, k) { word != 0 and k >= word.trailing_zeros() }
  }

  claim if word != 0 { has_bit(word, word.trailing_zeros()) }
}

pub proof fn no_later_marks(bits: [u64], start: Int) {
  require every at: Int { at < start or not is_marked(bits, at) }
  require 0 <= start <= Int.max_value()
  claim every end: Int {
    count_marked(bits, end) <= count_marked(bits, start)
      and (end < start or count_marked(bits, end) == count_marked(bits, start))
  }
}

pub proof fn one_more_bit(word: u64, bit: Int) {
  require 0 <= bit < 64
  claim count_low_bits(word, bit) + Int(has_bit(word, bit))
    == if bit == 63 { word.count_ones() } else { count_low_bits(word, bit + 1) }
}

pub proof fn marks_in_low_bits(bits: [u64], index: Int, count: Int) {
  require 0 <= index < bits.size, 0 <= count < 64
  decreases count
  claim count_marked(bits, 64 * index + count)
    == count_marked(bits, 64 * index) + count_low_bits(bits[index], count)

  if count > 0 {
    marks_in_low_bits(bits, index, count - 1)
    one_more_bit(bits[index], count - 1)
  }
}

pub proof fn marks_in_word(bits: [u64], index: Int) {
  require 0 <= index < bits.size
  claim count_marked(bits, 64 * index + 64)
    == count_marked(bits, 64 * index) + bits[index].count_ones()

  marks_in_low_bits(bits, index, 63)
  one_more_bit(bits[index], 63)
}

pub proof fn highest_bit(word: u64) {
  claim every k in 0..64 {
    if has_bit(word, k) { word != 0 and k < word.bit_width() }
  }

  claim if word != 0 { has_bit(word, word.bit_width() - 1) }
}
