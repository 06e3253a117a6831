// Decides when lists give back their spare room. README.md's promise on spare memory rests on these
// rules, so change both together.
//
// A list doubles as it grows, and doesn't say how much room it has. So its owner notes the most
// items that it has held since it was last cut to size, which is called its room here. It may
// really have space for twice as many.

// A list this short takes too little memory to be worth cutting.
const few_items = 16

// For a segment's fitted keys and values, as it's refitted. One that has only lost a fifth of its
// keys is likely to grow again, unless it's full. With doubling, that makes the promised 2.5 times.
pub inline fn is_roomy_after_refit(room: Int, keys: Size, is_full: Bool) -> Bool {
  claim result or 4 * room <= 5 * keys

  room > if is_full { keys } else { keys + keys / 4 }
}

// For all of a segment's lists, between refits. It waits until about three quarters of the entries
// have gone, since a buffer often fills again.
pub inline fn is_drained(room: Int, entries: Int) -> Bool {
  require 0 <= entries <= 1 << 60

  room > 4 * entries + few_items
}

// For the map's own lists. Cutting those means indexing the whole map again, so it waits until over
// half of the segments have gone.
pub inline fn is_row_roomy(room: Size, segments: Size) -> Bool { room > 2 * segments + few_items }

// For entries on their way to a refit, once a range has been left out. The refit would cut their
// lists too, but only after it had copied its pieces out of them. So this lowers the peak, and
// doesn't change what's kept.
pub inline fn is_mostly_removed(removed: Size, left: Size) -> Bool { removed > left }
