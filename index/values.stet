// Values by position, some of which have been removed and left holes.
//
// An optional would double the size of an Int, and a V can't be copied or made up to fill a hole.
// So a removal moves the list's last item into the gap, and notes where it went. Only the last few
// positions, one for each hole, are then away from their own slots.

import ./splicing { Splice }

pub type Values<V: Owned> {
  pub readonly items: List<V>,

  // For each position past the end of `items`, starting from the last, the slot that its item was
  // moved to. If that's past the end too, the item has been moved on from there.
  moved: List<Size> = [],

  // A bit for each hole. It may stop short after the last one.
  hole_bits: List<u64> = [],
}

// Up to this many splices, shifting the later items for each is faster than moving them one by one.
const few_splices = 12

const longest_run = 1024

pub fn Values.of(take items: List<V>) -> Values<V> { Values { items } }

// Counts the positions, including the holes.
pub fn Values.size(self) -> Size { @items.size + @moved.size }

pub fn Values.hole_count(self) -> Size { @moved.size }

pub inline fn Values.get(self, at: Size) -> edit V? {
  if @moved.is_empty() { @items[at] } else if @is_hole(at) { none } else { @items[@slot_of(at)] }
}

// Returns what the position held, or none if it was a hole.
pub fn Values.put(edit self, at: Size, take value: V) -> V? {
  if not @is_hole(at) { return replace(edit @items[@slot_of(at)], value) }
  @fill(at, value)
  none
}

// Leaves a hole, and returns what the position held.
pub inline fn Values.remove(edit self, at: Size) -> V? {
  if @is_hole(at) { return none }
  if at / 64 >= @hole_bits.size { @hole_bits.grow_to(at / 64 + 1, 0) }
  @hole_bits[at / 64] |= bit_of(at)
  slot = @slot_of(at)
  @moved.push(slot)
  @items.swap_remove(slot)
}

// Asks memory for all that a removal near this position will touch.
pub inline fn Values.prefetch_for_removal(self, near: Int) {
  for step in [-8, 0, 8] { @items.prefetch(near + step) }
  @items.prefetch(@items.size - 1)
  @hole_bits.prefetch(near >> 6)
  @moved.prefetch(@moved.size)
}

pub inline fn Values.is_hole(self, at: Size) -> Bool {
  @hole_bits.get(at / 64) is some(word) and (word & bit_of(at)) != 0
}

// Where a position's value is in `items`. It mustn't be a hole.
inline fn Values.slot_of(self, at: Size) -> Size {
  var slot = at
  while slot >= @items.size { slot = @moved[@size() - 1 - slot] }
  slot
}

// Some values from `at` on that are side by side in `items`, stopping before `end` or any hole.
// There's at least one, so `at` mustn't be a hole.
pub inline fn Values.run(self, at: Size, end: Size) -> [V] {
  if @moved.is_empty() { return @items[at..end] }
  if at >= @items.size { return @items[@slot_of(at)..][..1] }

  // It looks only so far for a hole, since the caller may not want many values.
  stop = min(min(end, @items.size), at + longest_run)
  for index in at / 64..min(stop.ceil_div(64), @hole_bits.size) {
    word = @hole_bits[index] & if index == at / 64 { ~(bit_of(at) - 1) } else { u64.max_value() }
    if word != 0 {
      return @items[at..min(index * 64 + word.trailing_zeros(), stop)]
    }
  }

  @items[at..stop]
}

// The holes' positions, in ascending order.
pub fn Values.holes(self) -> List<Size> {
  var holes = List<Size>()
  holes.reserve(@moved.size)
  for index, word in @hole_bits {
    var rest = word
    while rest != 0 {
      holes.push(index * 64 + rest.trailing_zeros())
      rest &= rest - 1
    }
  }

  holes
}

// Closes the holes if they came from removing the first values in order. Returns whether it did.
pub fn Values.close_leading_holes(edit self) -> Bool {
  count = @moved.size
  if count > @items.size or not count.all_below(at => @moved[at] == at and @is_hole(at)) {
    return false
  }

  // The holes hold the last values, backward.
  var rest = @items.split_off(count)
  @items.reverse()
  rest.reserve_exact(count)
  rest.append(@items.take())
  @items = rest
  @moved.clear()
  @hole_bits.clear()
  true
}

// Closes the holes, given the list of them.
pub fn Values.close_holes(edit self, holes: [Size]) {
  slots = List.filled_by(holes.size, i => {
    at = @items.size + i
    if @is_hole(at) { none } else { some(@slot_of(at)) }
  })

  var lodgers = List<V?>(), next_hole = holes.first() else @items.size
  lodgers.reserve(holes.size)
  start = min(next_hole, @items.size)
  for index, value in take @items.split_off(start) {
    if start + index == next_hole {
      lodgers.push(value)
      next_hole = holes.get(lodgers.size) else -1
    } else {
      @items.push(value)
    }
  }

  for found in slots {
    slot = found else continue
    lodger = lodgers[holes.partition_point(hole => hole < slot)].take()
    @items.push(lodger else panic("each hole holds one position's value"))
  }

  self = Values.of(@items.take())
}

// Moves all of `added` in. The splices go from its last items to its first.
pub fn Values.splice_in(edit self, splices: [Splice], edit added: List<V>) {
  require @hole_count() == 0

  if splices.size <= few_splices {
    for splice in splices {
      @items.replace_range(splice.at, splice.at, added.split_off(splice.first))
    }

    return
  }

  var left = splices.size, next_at = splices[left - 1].at
  (start, count) = (next_at, added.size)
  later = @items.split_off(start)
  @items.reserve_exact(later.size + count)
  added.reverse()
  for index, value in take later {
    if start + index == next_at {
      left -= 1
      next = splices.get(left - 1) else Splice { at: 0, first: count }
      next_at = next.at
      while added.size > count - next.first and added.pop() is some(item) { @items.push(item) }
    }

    @items.push(value)
  }

  while added.pop() is some(item) { @items.push(item) }
}

pub fn Values.append(edit self, take more: List<V>) {
  require @hole_count() == 0

  @items.append(more)
}

pub fn Values.split_off(edit self, at: Size) -> List<V> {
  require @hole_count() == 0

  @items.split_off(at)
}

pub fn Values.take_all(edit self) -> List<V> {
  require @hole_count() == 0

  @items.take()
}

pub fn Values.shrink_to_fit(edit self) { @items.shrink_to_fit() }

// Gives the list its last slot back, and then swaps the value to where its position will find it.
fn Values.fill(edit self, at: Size, take value: V) {
  last = @size() - 1
  for index in reverse 0..@moved.size {
    if @moved[index] >= @items.size { @moved[index] = @moved[last - @moved[index]] }
  }

  restored = @items.size
  away = @moved.pop() else panic("there's a hole to fill")
  slot = if @is_hole(restored) { restored } else { away }
  @items.push(value)
  @items.swap(restored, slot)
  @hole_bits[at / 64] &= ~bit_of(at)
  if at > restored {
    @moved[last - at] = slot
  } else {
    @items.swap(at, slot)
    for edit lodging in @moved {
      if lodging == at { lodging = slot }
    }
  }
}

inline fn bit_of(at: Size) -> u64 { u64(1) << (at % 64) }

// The claims of other modules are written in these terms.

// Each hole has a bit and a note, and each of the other positions has a slot of its own.
pub spec fn Values.is_valid(self) -> Bool {
  size = @items.size + @moved.size
  @hole_bits.sum(word => word.count_ones()) == @moved.size
    and (every at in size..@hole_bits.size * 64 { not @is_hole(at) })
    and (every index, slot in @moved { slot < size - index })
    and (every at in @items.size..size {
      @is_hole(at)
        or (@final_slot(at) is some(slot)
          and @is_hole(slot)
          and every other in @items.size..at { @is_hole(other) or @final_slot(other) != slot })
    })
}

pub spec fn Values.value_at(self, at: Int) -> V? {
  if not @is_hole(at) and @final_slot(at) is some(slot) { some(@items[slot]) } else { none }
}

spec fn Values.final_slot(self, at: Int) -> Int? {
  decreases at

  if at < @items.size { return at }
  next = try @moved.get(@items.size + @moved.size - 1 - at)
  if next < at { @final_slot(next) } else { none }
}
