// Says how a refit moves items. Keys and values move by different code, and each claims to do just
// this, so every value stays with its key.

import ./ordered { is_ascending, look_up, look_up_joined, look_up_live }

// Some new items in a row that all go in before position `at`. They start at `first` in their list.
pub data Splice { at: Size, first: Size }

// Whether the splices go from last to first, and put `count` new items among `size` others.
pub spec fn are_splices(splices: [Splice], size: Int, count: Int) -> Bool {
  goes_backward(splices, size, count)
    and if splices.is_empty() { count == 0 } else { splices[splices.size - 1].first == 0 }
}

pub spec fn goes_backward(splices: [Splice], size: Int, count: Int) -> Bool {
  (every splice in splices { splice.at <= size and splice.first < count })
    and every j in 0..splices.size {
      every i in 0..j {
        splices[j].at < splices[i].at and splices[j].first < splices[i].first
      }
    }
}

// Whether each splice's keys belong between the two that it puts them between.
pub spec fn keeps_order(keys: [Int], added: [Int], splices: [Splice]) -> Bool {
  require goes_backward(splices, keys.size, added.size)

  every next, splice in splices {
    added_end = if next == 0 { added.size } else { splices[next - 1].first }
    (splice.at == 0 or keys[splice.at - 1] < added[splice.first])
      and (splice.at == keys.size or added[added_end - 1] < keys[splice.at])
  }
}

// Whether the two ends are where the splices before `next` leave off.
pub spec fn stops_before(
  splices: [Splice],
  next: Int,
  end: Int,
  added_end: Int,
  size: Int,
  count: Int,
) -> Bool {
  0 <= next <= splices.size
    and end == (if next == 0 { size } else { splices[next - 1].at })
    and added_end == (if next == 0 { count } else { splices[next - 1].first })
}

pub spec fn spliced<T: Exact>(items: [T], added: [T], splices: [Splice]) -> [T] {
  spliced_part(items, added, splices, 0, items.size, added.size)
}

// The same for just `items[..end]`, `added[..added_end]` and `splices[next..]`.
pub spec fn spliced_part<T: Exact>(
  items: [T],
  added: [T],
  splices: [Splice],
  next: Int,
  end: Int,
  added_end: Int,
) -> [T] {
  decreases splices.size - next

  splice = splices.get(next) else return stretch(items, 0, end)
  spliced_part(items, added, splices, next + 1, splice.at, splice.first)
    + stretch(added, splice.first, added_end)
    + stretch(items, splice.at, end)
}

// Whether these are ascending positions in a list of this size.
pub spec fn are_holes(holes: [Size], size: Int) -> Bool {
  is_ascending(holes) and every hole in holes { hole < size }
}

pub spec fn lists_holes<V: Owned>(holes: [Size], values: [V?]) -> Bool {
  are_holes(holes, values.size) and every at, value in values { holes.has(at) == (value is none) }
}

pub spec fn closed_up<T: Exact>(items: [T], holes: [Size]) -> [T] {
  closed_part(items, holes, holes.size, items.size)
}

// The same for just `items[..end]` and `holes[..count]`.
pub spec fn closed_part<T: Exact>(items: [T], holes: [Size], count: Int, end: Int) -> [T] {
  decreases count

  hole = holes.get(count - 1) else return stretch(items, 0, end)
  closed_part(items, holes, count - 1, hole) + stretch(items, hole + 1, end)
}

spec fn stretch<T: Exact>(items: [T], start: Int, end: Int) -> [T] {
  if 0 <= start <= end <= items.size { items[start..end] } else { [] }
}

pub proof fn splicing_keeps_order(
  keys: [Int],
  added: [Int],
  splices: [Splice],
  next: Int,
  end: Int,
  added_end: Int,
) {
  require is_ascending(keys), is_ascending(added), are_splices(splices, keys.size, added.size)
  require keeps_order(keys, added, splices)
  require stops_before(splices, next, end, added_end, keys.size, added.size)
  decreases splices.size - next

  spec all = spliced_part(keys, added, splices, next, end, added_end)
  claim is_ascending(all)
  claim every key in all {
    (end > 0 and key <= keys[end - 1]) or (added_end > 0 and key <= added[added_end - 1])
  }

  if splices.get(next) is some(splice) {
    splicing_keeps_order(keys, added, splices, next + 1, splice.at, splice.first)
  }
}

pub proof fn splicing_adds_no_others(
  keys: [Int],
  added: [Int],
  splices: [Splice],
  next: Int,
  end: Int,
  added_end: Int,
) {
  decreases splices.size - next
  claim every key in spliced_part(keys, added, splices, next, end, added_end) {
    keys.has(key) or added.has(key)
  }

  if splices.get(next) is some(splice) {
    splicing_adds_no_others(keys, added, splices, next + 1, splice.at, splice.first)
  }
}

pub proof fn splicing_keeps_entries<V: Owned>(
  keys: [Int],
  values: [V],
  added: [Int],
  more: [V],
  splices: [Splice],
  next: Int,
  end: Int,
  added_end: Int,
) {
  require keys.size == values.size,
    added.size == more.size,
    every key in added { not keys.has(key) }
  require are_splices(splices, keys.size, added.size)
  require stops_before(splices, next, end, added_end, keys.size, added.size)
  decreases splices.size - next

  spec all_keys = spliced_part(keys, added, splices, next, end, added_end)
  spec all_values = spliced_part(values, more, splices, next, end, added_end)
  claim all_keys.size == end + added_end and all_values.size == end + added_end
  claim every key: Int {
    identical(
      look_up(all_keys, all_values, key),
      look_up(keys[..end], values[..end], key)
        else look_up(added[..added_end], more[..added_end], key),
    )
  }

  if splices.get(next) is some(splice) {
    (at, first) = (splice.at, splice.first)
    splicing_keeps_entries(keys, values, added, more, splices, next + 1, at, first)
    first_keys = spliced_part(keys, added, splices, next + 1, at, first)
    first_values = spliced_part(values, more, splices, next + 1, at, first)
    (new_keys, new_values) = (added[first..added_end], more[first..added_end])
    look_up_joined(first_keys, first_values, new_keys, new_values)
    look_up_joined(first_keys + new_keys, first_values + new_values, keys[at..end], values[at..end])
  }
}

pub proof fn splicing_ignores_base(
  base: Int,
  offsets: [u32],
  more: [u32],
  keys: [Int],
  added: [Int],
  splices: [Splice],
  next: Int,
  end: Int,
  added_end: Int,
) {
  require are_offsets(base, offsets, keys), are_offsets(base, more, added)
  decreases splices.size - next
  claim are_offsets(
    base,
    spliced_part(offsets, more, splices, next, end, added_end),
    spliced_part(keys, added, splices, next, end, added_end),
  )

  if splices.get(next) is some(splice) {
    splicing_ignores_base(
      base,
      offsets,
      more,
      keys,
      added,
      splices,
      next + 1,
      splice.at,
      splice.first,
    )
  }
}

// What going on by one position adds.
pub proof fn closing_step<T: Exact>(items: [T], holes: [Size], count: Int, at: Int) {
  require 0 <= at < items.size, 0 <= count <= holes.size, count == 0 or holes[count - 1] < at

  spec so_far = closed_part(items, holes, count, at)
  claim if count < holes.size and holes[count] == at {
    identical(closed_part(items, holes, count + 1, at + 1), so_far)
  } else {
    identical(closed_part(items, holes, count, at + 1), so_far + [items[at]])
  }
}

pub proof fn closing_keeps_order(keys: [Int], holes: [Size], count: Int, end: Int) {
  require is_ascending(keys), are_holes(holes, keys.size), 0 <= count <= holes.size
  require end == (holes.get(count) else keys.size)
  decreases count

  spec rest = closed_part(keys, holes, count, end)
  claim is_ascending(rest) and every key in rest { end > 0 and key <= keys[end - 1] }

  if count > 0 {
    closing_keeps_order(keys, holes, count - 1, holes[count - 1])
  }
}

pub proof fn closing_adds_nothing(keys: [Int], holes: [Size], count: Int, end: Int) {
  decreases count
  claim every key in closed_part(keys, holes, count, end) { keys.has(key) }

  if holes.get(count - 1) is some(hole) { closing_adds_nothing(keys, holes, count - 1, hole) }
}

pub proof fn closing_keeps_entries<V: Owned>(
  keys: [Int],
  values: [V?],
  holes: [Size],
  count: Int,
  end: Int,
) {
  require is_ascending(keys), keys.size == values.size, lists_holes(holes, values)
  require 0 <= count <= holes.size, end == (holes.get(count) else keys.size)
  decreases count

  spec kept_keys = closed_part(keys, holes, count, end)
  spec kept_values = closed_part(values, holes, count, end)
  claim kept_keys.size == kept_values.size
  claim every key: Int {
    identical(
      look_up_live(kept_keys, kept_values, key),
      if end > 0 and key <= keys[end - 1] { look_up_live(keys, values, key) } else { none },
    )
  }

  if count > 0 {
    hole = holes[count - 1]
    closing_keeps_entries(keys, values, holes, count - 1, hole)
    closing_keeps_order(keys, holes, count - 1, hole)
  }
}

pub proof fn closing_ignores_base(
  base: Int,
  offsets: [u32],
  keys: [Int],
  holes: [Size],
  count: Int,
  end: Int,
) {
  require are_offsets(base, offsets, keys)
  decreases count
  claim are_offsets(
    base,
    closed_part(offsets, holes, count, end),
    closed_part(keys, holes, count, end),
  )

  if holes.get(count - 1) is some(hole) {
    closing_ignores_base(base, offsets, keys, holes, count - 1, hole)
  }
}

pub spec fn are_offsets(base: Int, offsets: [u32], keys: [Int]) -> Bool {
  offsets.size == keys.size and every at in 0..keys.size { keys[at] == base + offsets[at] }
}
