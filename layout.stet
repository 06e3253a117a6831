// Says how a row of segments shares out the keys, for the map's claims. None of this is compiled.

part of predictmap

// Whether each segment only has keys that it owns.
spec fn is_laid_out<V: Owned>(segments: [Box<Segment<V>>], boundaries: [Int]) -> Bool {
  segments.size == boundaries.size + 1
    and is_ascending(boundaries)
    and every at, segment in segments { keeps_to(segment, boundaries, at) }
}

spec fn keeps_to<V: Owned>(segment: Segment<V>, boundaries: [Int], at: Int) -> Bool {
  every key: Int {
    if segment.has_slot(key) { owns(boundaries, at, key) }
  }
}

spec fn value_among<V: Owned>(segments: [Box<Segment<V>>], boundaries: [Int], key: Int) -> V? {
  require segments.size == boundaries.size + 1

  segments[owner(boundaries, key)].value_of(key)
}

spec fn total_size<V: Owned>(segments: [Box<Segment<V>>]) -> Int {
  segments.sum(segment => segment.size())
}

spec fn are_all_used<V: Owned>(segments: [Box<Segment<V>>]) -> Bool {
  segments.size == 1 or every segment in segments { segment.is_used() }
}

// Whether one of the segments from `start` up to `end` owns the key.
spec fn spans(boundaries: [Int], start: Int, end: Int, key: Int) -> Bool {
  0 <= start < end <= boundaries.size + 1
    and (start == 0 or boundaries[start - 1] <= key)
    and (end > boundaries.size or key < boundaries[end - 1])
}

// Whether each boundary is the first key of the segment after it.
spec fn are_first_keys<V: Owned>(boundaries: [Int], segments: [Box<Segment<V>>]) -> Bool {
  segments.size == boundaries.size + 1
    and every at, boundary in boundaries { segments[at + 1].keys.list().first() == boundary }
}

// Whether two rows of segments have the same entries.
spec fn holds_the_same<V: Owned>(
  segments: [Box<Segment<V>>],
  boundaries: [Int],
  before: [Box<Segment<V>>],
  limits: [Int],
) -> Bool {
  require segments.size == boundaries.size + 1, before.size == limits.size + 1

  total_size(segments) == total_size(before) and every key: Int {
    identical(value_among(segments, boundaries, key), value_among(before, limits, key))
  }
}

// Whether some segments share out the entries of one, and keep within its keys.
spec fn are_cut_from<V: Owned>(fresh: [Box<Segment<V>>], inner: [Int], whole: Segment<V>) -> Bool {
  is_laid_out(fresh, inner)
    and total_size(fresh) == whole.size()
    and (every key: Int {
      identical(value_among(fresh, inner, key), whole.value_of(key))
    })
    and (every key in inner {
      whole.has_slot(key) and any lower: Int { whole.has_slot(lower) and lower < key }
    })
    and every segment in fresh {
      every key: Int {
        if segment.has_slot(key) { whole.has_slot(key) }
      }
    }
}

// Segments that were cut from some entries act as those entries do.
proof fn cutting_keeps_entries<V: Owned>(segments: [Box<Segment<V>>], boundaries: [Int]) {
  spec keys = keys_in(segments)

  require are_first_keys(boundaries, segments), is_ascending(keys)
  require every segment in segments { segment.pending() == 0 }
  require segments.size == 1 or segments[0].keys.size() > 0
  decreases segments.size

  claim total_size(segments) == keys.size and values_in(segments).size == keys.size
  claim every boundary in boundaries { keys.has(boundary) and keys[0] < boundary }
  claim every segment in segments {
    every key: Int {
      if segment.has_slot(key) { keys.has(key) }
    }
  }

  claim is_laid_out(segments, boundaries)
  claim every key: Int {
    identical(value_among(segments, boundaries, key), look_up(keys, values_in(segments), key))
  }

  count = boundaries.size
  (earlier, last) = (segments[..count], segments[count])
  (earlier_keys, last_keys) = (keys_in(earlier), last.keys.list())
  prove keys_in(segments) == earlier_keys + last_keys
  prove identical(values_in(segments), values_in(earlier) + last.values.items)
  prove total_size(segments) == total_size(earlier) + last_keys.size
  prove every key: Int {
    identical(last.value_of(key), look_up(last_keys, last.values.items, key))
  }

  ordered.parts_ascend(earlier_keys, last_keys)
  if count > 0 {
    cutting_keeps_entries(earlier, boundaries[..count - 1])
    ordered.look_up_joined(earlier_keys, values_in(earlier), last_keys, last.values.items)
    prove boundaries[count - 1] == last_keys[0] and earlier_keys.size > 0
    prove is_ascending(boundaries)
    prove every key: Int {
      owner(boundaries, key)
        == if key < last_keys[0] { owner(boundaries[..count - 1], key) } else { count }
    }
  }
}

// Replacing some segments in a row only affects the keys that they own.
proof fn splice_keeps_layout<V: Owned>(
  segments: [Box<Segment<V>>],
  boundaries: [Int],
  start: Int,
  end: Int,
  fresh: [Box<Segment<V>>],
  inner: [Int],
  after: [Box<Segment<V>>],
  after_boundaries: [Int],
) {
  require 0 <= start < end <= segments.size,
    is_laid_out(segments, boundaries),
    is_laid_out(fresh, inner)
  require every key in inner {
    (start == 0 or boundaries[start - 1] < key) and spans(boundaries, start, end, key)
  }

  require every segment in fresh {
    every key: Int {
      if segment.has_slot(key) { spans(boundaries, start, end, key) }
    }
  }

  require identical(after, segments[..start] + fresh + segments[end..])
  require after_boundaries == boundaries[..start] + inner + boundaries[end - 1..]
  claim is_laid_out(after, after_boundaries)
  claim total_size(after)
    == total_size(segments) - total_size(segments[start..end]) + total_size(fresh)
  claim every key: Int {
    identical(
      value_among(after, after_boundaries, key),
      if spans(boundaries, start, end, key) {
        value_among(fresh, inner, key)
      } else {
        value_among(segments, boundaries, key)
      },
    )
  }
}

// The pieces of one segment can take its place.
proof fn refit_keeps_layout<V: Owned>(
  segments: [Box<Segment<V>>],
  boundaries: [Int],
  at: Int,
  fresh: [Box<Segment<V>>],
  inner: [Int],
) {
  require 0 <= at < segments.size, is_laid_out(segments, boundaries)
  require are_cut_from(fresh, inner, segments[at])

  spec after = segments[..at] + fresh + segments[at + 1..]
  spec limits = boundaries[..at] + inner + boundaries[at..]
  claim is_laid_out(after, limits) and holds_the_same(after, limits, segments, boundaries)

  splice_keeps_layout(segments, boundaries, at, at + 1, fresh, inner, after, limits)
}

proof fn sizes_add_up<V: Owned>(segments: [Box<Segment<V>>], start: Int, end: Int) {
  require 0 <= start <= end <= segments.size
  decreases end
  claim sum_before(sizes_of(segments), end) - sum_before(sizes_of(segments), start)
    == total_size(segments[start..end])

  if start < end { sizes_add_up(segments, start, end - 1) }
}

// Replacing some segments in a row is a change that the tally can follow.
proof fn splice_suits_tally<V: Owned>(
  tally: Tally,
  segments: [Box<Segment<V>>],
  start: Int,
  end: Int,
  fresh: [Box<Segment<V>>],
  inner: [Int],
  after: [Box<Segment<V>>],
  after_boundaries: [Int],
) {
  spec lost = total_size(segments[start..end]) - total_size(fresh)

  require 0 <= start < end <= segments.size, tally.sizes == sizes_of(segments), lost >= 0
  require identical(after, segments[..start] + fresh + segments[end..]),
    fresh.size == inner.size + 1
  require after_boundaries == tally.boundaries[..start] + inner + tally.boundaries[end - 1..]
  require is_ascending(after_boundaries), segments.size <= any_size, after.size <= any_size

  claim tally.is_replaced_by(sizes_of(after), after_boundaries, start, end, lost)
  claim sum_before(sizes_of(after), after.size) == tally.total() - lost >= 0

  sizes_add_up(segments, start, end)
  sizes_add_up(fresh, 0, fresh.size)
  prove sizes_of(after) == tally.sizes[..start] + sizes_of(fresh) + tally.sizes[end..]
  sums.replacing_items(tally.sizes, start, end, sizes_of(fresh))
  sums.sums_never_fall(sizes_of(after))
  sums.no_more_items(sizes_of(after))
  prove every at in end..segments.size + 1 {
    sum_before(sizes_of(after), at + after.size - segments.size)
      == sum_before(tally.sizes, at) - lost
  }

  prove sum_before(sizes_of(after), after.size) == tally.total() - lost
}
