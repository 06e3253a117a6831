// Values by position, some of which have been removed and left holes.
//
// An optional would double the size of an Int, and a V can't be copied or made up to fill a hole.
// So a removal moves the list's last item into the gap, and notes where it went. Only the last few
// positions, one for each hole, are then away from their own slots.

import ./counts { Counts }
import ./marks { adds_mark, count_low_bits, count_marked, is_marked }
import ./ordered { filled, is_ascending, is_rank }
import ./splicing { Splice, are_holes, are_splices, closed_part, closed_up, spliced, spliced_part }

part counting

pub type Values<V: Owned> {
  pub readonly items: List<V>,

  // For each position past the end of `items`, starting from the last, the slot that its item was
  // moved to. If that's past the end too, the item has been moved on from there.
  moved: List<Size> = [],

  // A bit for each hole. It may stop short after the last one.
  hole_bits: List<u64> = [],

  // The holes in each block of positions, once there has been one past the first block.
  hole_counts: Box<Counts>? = none,

  // The slot that each of `moved` leads to in the end, or -1 if that's gone too.
  final_slots: ProofOnly<List<Int>> = proof_only([]),
}
  claim @final_slots.size == @moved.size
  claim counts_holes(@hole_bits, @items.size + @moved.size, @moved.size)
  claim leads_to(@items.size, @moved, @final_slots)
  claim lodges_in_holes(@items.size, @final_slots, @hole_bits)
  claim counts_blocks(@hole_counts, @hole_bits)

// Up to this many splices, shifting the later items for each is faster than moving them one by one.
const few_splices = 12

const longest_run = 1024

pub fn Values.of(take items: List<V>) -> Values<V> {
  claim result.hole_count() == 0 and identical(result.items, old items)

  Values { items }
}

// Counts the positions, including the holes.
pub fn Values.size(self) -> Size { @items.size + @moved.size }

pub fn Values.hole_count(self) -> Size { @moved.size }

pub inline fn Values.get(self, at: Size) -> edit V? { @items[try @find_slot(at)] }

// `get` lends a place, so its index can only rest on a plain test like the last one here.
inline fn Values.find_slot(self, at: Size) -> Size? {
  claim if result is some(slot) { slot < @items.size }
  claim at >= @size()
    or identical(@list()[at], if result is some(slot) { some(@items[slot]) } else { none })

  if @moved.is_empty() and at < @items.size { return at }
  if at >= @size() or @is_hole(at) { return none }
  slot = @slot_of(at)
  if slot < @items.size { slot } else { never }
}

// Returns what the position held, or none if it was a hole.
pub fn Values.put(edit self, at: Size, take value: V) -> V? {
  proved require at < @size()
  claim identical(result, (old self).list()[at])
  claim identical(@list(), (old self).list().with_item_at(at, some(old value)))
  claim @items.size == old @items.size + Int(result is none)

  if not @is_hole(at) { return replace(edit @items[@slot_of(at)], value) }
  @fill(at, value)
  none
}

// Leaves a hole, and returns what the position held.
pub inline fn Values.remove(edit self, at: Size) -> V? {
  proved require at < @size()
  claim identical(result, (old self).list()[at])
  claim identical(@list(), (old self).list().with_item_at(at, none))
  claim if result is none { identical(self, old self) } else { @items.size == old @items.size - 1 }

  if @is_hole(at) { return none }
  slot = @slot_of(at)
  spec last = @items.size - 1
  spec size = @size()
  spec target = if slot == last { -1 } else { slot }
  proof @holes_add_up()
  add_hole(edit @hole_bits, edit @hole_counts, at, @moved.size)
  proof marks.one_more_mark(old @hole_bits, @hole_bits, at, size)
  proof if @moved.is_empty() { marks.listed_marks(old @hole_bits, [], size) }

  // Whatever led to the last slot now leads to the one that its item moves to.
  @final_slots = proof_only((@final_slots + [last]).map(it => if it == last { target } else { it }))
  @moved.push(slot)
  @items.swap_remove(slot)
}

// Leaves a hole at each position from `start` up to `end`.
pub fn Values.remove_range(edit self, start: Size, end: Size) {
  proved require start <= end <= @size()
  claim @is_cleared(old self, start, end)

  var at = start
  while at < end and @first_from(at) is some(next) and next < end {
    invariant start <= at <= end and @is_cleared(old self, start, at)

    _ = @remove(next)
    at = next + 1
  }
}

// Asks memory for all that a removal near this position will touch.
pub inline fn Values.prefetch_for_removal(self, near: Int) {
  require -(1 << 60) <= near <= 1 << 60

  for step in [-8, 0, 8] { @items.prefetch(near + step) }
  @items.prefetch(@items.size - 1)
  @hole_bits.prefetch(near >> 6)
  @moved.prefetch(@moved.size)
}

pub inline fn Values.is_hole(self, at: Size) -> Bool {
  claim result == is_marked(@hole_bits, at)
  claim if at < @size() { result == (@list()[at] is none) }

  @hole_bits.get(at / 64) is some(word) and (word & bit_of(at)) != 0
}

// Where a position's value is in `items`. It mustn't be a hole.
inline fn Values.slot_of(self, at: Size) -> Size {
  proved require at < @size(), not is_marked(@hole_bits, at)
  claim result < @items.size and result == final_slot(@items.size, @final_slots, at)

  var slot = at
  while slot >= @items.size {
    decreases slot
    invariant slot <= at
      and final_slot(@items.size, @final_slots, slot) == final_slot(@items.size, @final_slots, at)

    slot = @moved[@size() - 1 - slot]
  }

  slot
}

// Some values from `at` on that are side by side in `items`, stopping before `end` or any hole.
// There's at least one, so `at` mustn't be a hole.
pub inline fn Values.run(self, at: Size, end: Size) -> [V] {
  proved require at < end <= @size(), @list()[at] is not none
  claim 0 < result.size <= end - at
  claim every i in 0..result.size { identical(@list()[at + i], some(result[i])) }

  if @moved.is_empty() { return @items[at..end] }
  if at >= @items.size { return @items[@slot_of(at)..][..1] }

  // It looks only so far for a hole, since the caller may not want many values.
  stop = min(min(end, @items.size), at + longest_run)
  for index in at / 64..min(stop.ceil_div(64), @hole_bits.size) {
    invariant every other in at..64 * index { not is_marked(@hole_bits, other) }

    word = @hole_bits[index] & if index == at / 64 { ~(bit_of(at) - 1) } else { u64.max_value() }
    proof marks.bits_from(@hole_bits[index], at % 64)
    proof marks.lowest_bit(word)
    prove every other in max(at, 64 * index)..64 * index + 64 {
      is_marked(@hole_bits, other) == has_bit(word, other - 64 * index)
    }

    if word != 0 {
      return @items[at..min(index * 64 + word.trailing_zeros(), stop)]
    }
  }

  @items[at..stop]
}

// Likewise, some values that end just before `end`, and start no earlier than `start`.
pub inline fn Values.run_before(self, start: Size, end: Size) -> [V] {
  proved require start < end <= @size(), @list()[end - 1] is not none
  claim 0 < result.size <= end - start
  claim every i in 0..result.size { identical(@list()[end - result.size + i], some(result[i])) }

  if @moved.is_empty() { return @items[start..end] }
  at = end - 1
  if at >= @items.size { return @items[@slot_of(at)..][..1] }

  stop = max(start, end - longest_run)
  for index in reverse stop / 64..min(at / 64 + 1, @hole_bits.size) {
    invariant every other in 64 * index..end { not is_marked(@hole_bits, other) }

    word = @hole_bits[index] & if index == at / 64 { bit_of(at) - 1 } else { u64.max_value() }
    proof marks.highest_bit(word)
    prove every other in 64 * index..min(end, 64 * index + 64) {
      is_marked(@hole_bits, other) == has_bit(word, other - 64 * index)
    }

    if word != 0 { return @items[max(index * 64 + word.bit_width(), stop)..end] }
  }

  @items[stop..end]
}

// The holes' positions, in ascending order.
pub fn Values.holes(self) -> List<Size> {
  claim @has_holes_at(result)

  var holes = List<Size>()
  holes.reserve(@moved.size)
  for index, word in @hole_bits {
    var rest = word
    while rest != 0 {
      invariant is_ascending(holes)
        and every hole in holes { hole < 64 * index + 64 and is_marked(@hole_bits, hole) }
      invariant every k in 0..64 {
        if has_bit(rest, k) {
          has_bit(word, k) and every hole in holes { hole < 64 * index + k }
        }
      }

      invariant every at in 0..64 * index + 64 {
        if is_marked(@hole_bits, at) { holes.has(at) or has_bit(rest, at - 64 * index) }
      }

      holes.push(index * 64 + rest.trailing_zeros())
      rest &= rest - 1
    }
  }

  proof marks.listed_marks(@hole_bits, holes, @size())
  holes
}

// Closes the holes if they came from removing the first values in order. Returns whether it did.
pub fn Values.close_leading_holes(edit self) -> Bool {
  spec holes = (old self).hole_count()
  claim result or identical(self, old self)
  claim if result {
    @hole_count() == 0 and identical(filled(@items), (old self).list()[holes..])
  }

  claim if result {
    every at in 0..holes { (old self).list()[at] is none }
  }

  count = @moved.size
  if count > @items.size or not count.all_below(at => @moved[at] == at and @is_hole(at)) {
    return false
  }

  proof marks.leading_marks(@hole_bits, count, @size())

  // The holes hold the last values, backward.
  var rest = @items.split_off(count)
  @items.reverse()
  rest.reserve_exact(count)
  rest.append(@items.take())
  @items = rest
  @moved.clear()
  @final_slots = proof_only([])
  @hole_bits.clear()
  @hole_counts = none
  true
}

// Closes the holes, given the list of them.
pub fn Values.close_holes(edit self, holes: [Size]) {
  proved require @has_holes_at(holes)
  claim @hole_count() == 0 and @items.size == old @items.size
  claim identical(filled(@items), closed_up((old self).list(), holes))

  spec (all, count) = (@list(), @items.size)
  prove every at in 0..all.size { holes.has(at) == is_marked(@hole_bits, at) }

  slots = List.filled_by(holes.size, i => {
    at = @items.size + i
    if @is_hole(at) { none } else { some(@slot_of(at)) }
  })

  var lodgers = List<V?>(), next_hole = holes.first() else @items.size
  lodgers.reserve(holes.size)
  start = min(next_hole, @items.size)
  for index, value in take @items.split_off(start) {
    invariant is_rank(holes, start + index, lodgers.size)
    invariant holes.is_empty() or next_hole == (holes.get(lodgers.size) else -1)
    invariant @items.size + lodgers.size == start + index
    invariant identical(filled(@items), closed_part(all, holes, lodgers.size, start + index))
    invariant every i in 0..lodgers.size { identical(lodgers[i], some((old @items)[holes[i]])) }

    proof splicing.closing_step(all, holes, lodgers.size, start + index)
    if start + index == next_hole {
      lodgers.push(value)
      next_hole = holes.get(lodgers.size) else -1
    } else {
      @items.push(value)
    }
  }

  for index, found in slots {
    spec passed = count + index - @items.size

    invariant is_rank(holes, count, lodgers.size) and is_rank(holes, count + index, passed)
    invariant identical(filled(@items), closed_part(all, holes, passed, count + index))
    invariant every i in 0..lodgers.size {
      every later in index..slots.size {
        if slots[later] == holes[i] { identical(lodgers[i], some((old @items)[holes[i]])) }
      }
    }

    proof splicing.closing_step(all, holes, count + index - @items.size, count + index)
    slot = found else continue
    prove slot < count and holes.has(slot)
    rank = holes.partition_point(hole => hole < slot)
    prove rank < lodgers.size and holes[rank] == slot
    edit lodger = lodgers.get(rank) else never
    @items.push(lodger.take() else panic("each hole holds one position's value"))
  }

  self = Values.of(@items.take())
}

// Moves all of `added` in. The splices go from its last items to its first.
pub fn Values.splice_in(edit self, splices: [Splice], edit added: List<V>) {
  require @hole_count() == 0
  proved require are_splices(splices, @items.size, added.size)
  claim @hole_count() == 0 and added.is_empty()
  claim identical(@items, spliced(old @items, old added, splices))

  if splices.size <= few_splices {
    for next, splice in splices {
      spec end = if next == 0 { old @items.size } else { splices[next - 1].at }

      invariant end <= @items.size and identical(@items[..end], (old @items)[..end])
      invariant identical(added, (old added)[..added.size])
      invariant identical(
        spliced(old @items, old added, splices),
        spliced_part(old @items, old added, splices, next, end, added.size) + @items[end..],
      )

      @items.replace_range(splice.at, splice.at, added.split_off(splice.first))
    }

    return
  }

  var left = splices.size, next_at = splices[left - 1].at
  (start, count) = (next_at, added.size)
  later = @items.split_off(start)
  @items.reserve_exact(later.size + count)
  added.reverse()
  for index, value in take later {
    invariant left == splices.size or splices[left].at < start + index
    invariant if left == 0 {
      next_at == 0 and added.is_empty()
    } else {
      start + index <= next_at
        and next_at == splices[left - 1].at
        and count - added.size == splices[left - 1].first
    }

    invariant every i in 0..added.size { identical(added[i], (old added)[count - 1 - i]) }
    invariant identical(
      @items,
      spliced_part(old @items, old added, splices, left, start + index, count - added.size),
    )

    if start + index == next_at {
      left -= 1
      next = splices.get(left - 1) else Splice { at: 0, first: count }
      next_at = next.at
      pop_onto(edit @items, edit added, count - next.first)
    }

    @items.push(value)
  }

  pop_onto(edit @items, edit added, 0)
}

pub fn Values.take_all(edit self) -> List<V> {
  require @hole_count() == 0

  @items.take()
}

// Unlike a new list, this keeps the room that it has for holes.
pub fn Values.replace_all(edit self, take items: List<V>) {
  require @hole_count() == 0

  @items = items
}

pub fn Values.shrink_to_fit(edit self) {
  claim identical(self, old self)

  @items.shrink_to_fit()
}

// Gives the list its last slot back, and then swaps the value to where its position will find it.
fn Values.fill(edit self, at: Size, take value: V) {
  proved require is_marked(@hole_bits, at)
  claim identical(@list(), (old self).list().with_item_at(at, some(old value)))
  claim @items.size == old @items.size + 1

  @shorten_notes()
  (last, restored) = (@size() - 1, @items.size)
  slot = if @is_hole(restored) { restored } else { @moved[last - restored] }
  spec before = self
  @moved.pop()
  @items.push(value)
  @items.swap(restored, slot)
  remove_hole(edit @hole_bits, edit @hole_counts, at)
  proof marks.one_more_mark(@hole_bits, old @hole_bits, at, last + 1)
  proof marks.leading_marks(@hole_bits, 0, last + 1)
  if at > restored {
    @moved[last - at] = slot
  } else {
    @items.swap(at, slot)
    for edit lodging in @moved {
      if lodging == at { lodging = slot }
    }
  }

  @final_slots = proof_only(
    range_list(0, @moved.size)
      .map(i => if is_marked(@hole_bits, last - i) { -1 } else { @moved[i] })
  )
  prove every other in restored + 1..last + 1 {
    was = final_slot(restored, before.final_slots, other)
    final_slot(restored + 1, @final_slots, other)
      == if is_marked(@hole_bits, other) {
        -1
      } else if other == at or was == at {
        slot
      } else {
        was
      }
  }
}

// Makes each note lead straight to its final slot.
fn Values.shorten_notes(edit self) {
  claim every index, slot in @final_slots { slot < 0 or @moved[index] == slot }

  last = @size() - 1
  for index in reverse 0..@moved.size {
    if @moved[index] >= @items.size { @moved[index] = @moved[last - @moved[index]] }
  }
}

// Moves items from the end of `stack`, until it's down to this size.
inline fn pop_onto<V: Owned>(edit items: List<V>, edit stack: List<V>, size: Int) {
  proved require 0 <= size <= stack.size
  claim identical(stack, (old stack)[..size])
  claim identical(items, old items + (old stack)[size..].reversed())

  while stack.size > size and stack.pop() is some(item) { items.push(item) }
}

inline fn mark(edit bits: List<u64>, at: Size) {
  proved require not is_marked(bits, at)
  claim adds_mark(old bits, bits, at) and bits.size == max(old bits.size, at / 64 + 1)

  if at / 64 >= bits.size { bits.grow_to(at / 64 + 1, 0) }
  bits[at / 64] |= bit_of(at)
}

inline fn unmark(edit bits: List<u64>, at: Size) {
  proved require is_marked(bits, at)
  claim adds_mark(bits, old bits, at) and bits.size == old bits.size

  bits[at / 64] &= ~bit_of(at)
}

inline fn bit_of(at: Size) -> u64 { u64(1) << (at % 64) }

// The claims above are written in these terms.

// Each position's value, or none for a hole.
pub spec fn Values.list(self) -> [V?] {
  opaque

  claim result.size == @items.size + @moved.size
  claim every at in 0..result.size { identical(result[at], @value_at(at)) }

  range_list(0, @items.size + @moved.size).map(at => @value_at(at))
}

spec fn Values.value_at(self, at: Int) -> V? {
  slot = final_slot(@items.size, @final_slots, at)
  if is_marked(@hole_bits, at) or not 0 <= slot < @items.size { none } else { some(@items[slot]) }
}

// Whether there are now holes from `start` up to `end`, and nothing else has changed.
pub spec fn Values.is_cleared(self, before: Values<V>, start: Int, end: Int) -> Bool {
  @size() == before.size() and @items.size <= before.items.size and every at in 0..@size() {
    identical(@list()[at], if start <= at < end { none } else { before.list()[at] })
  }
}

pub spec fn Values.has_holes_at(self, holes: [Size]) -> Bool {
  holes.size == @moved.size and splicing.lists_holes(holes, @list())
}

// Where a position's value is, among `count` items.
spec fn final_slot(count: Int, final_slots: [Int], at: Int) -> Int {
  opaque

  claim if at < count { result == at }
  claim if count <= at < count + final_slots.size {
    result == final_slots[count + final_slots.size - 1 - at]
  }

  final_slots.get(count + final_slots.size - 1 - at) else at
}

spec fn counts_holes(bits: [u64], size: Int, holes: Int) -> Bool {
  (holes == 0 or count_marked(bits, size) == holes) and every at: Int {
    if is_marked(bits, at) { at < size and holes > 0 }
  }
}

// Whether each note leads to an earlier position, whose final slot is the same.
spec fn leads_to(count: Int, moved: [Size], final_slots: [Int]) -> Bool {
  every at in count..count + moved.size {
    next = moved[count + moved.size - 1 - at]
    slot = final_slot(count, final_slots, at)
    next <= at
      and slot < count
      and (slot < 0 or (next < at and final_slot(count, final_slots, next) == slot))
  }
}

// Whether each value that has moved has a hole's slot to itself.
spec fn lodges_in_holes(count: Int, final_slots: [Int], bits: [u64]) -> Bool {
  every at in count..count + final_slots.size {
    slot = final_slot(count, final_slots, at)
    is_marked(bits, at)
      or (slot >= 0 and is_marked(bits, slot) and every other in count..at {
        is_marked(bits, other) or final_slot(count, final_slots, other) != slot
      })
  }
}
