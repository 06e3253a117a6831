// Ascending keys and their values, on their way from old segments to new ones.

import ./buffer { Buffer }
import ./keys { Keys }
import ./ordered { is_ascending, look_up, look_up_live }
import ./room { is_mostly_removed }
import ./splicing
import ./values { Values }

pub type Entries<V: Owned> { pub keys: Keys, pub values: List<V> }

// Closes the holes among some fitted keys and values, and merges in the waiting ones.
pub fn absorb_edits<V: Owned>(edit keys: Keys, edit values: Values<V>, edit added: Buffer<V>) {
  proved require values.size() == keys.size(), every key in added.keys { not keys.list().has(key) }
  claim values.hole_count() == 0 and added.keys.is_empty()
  claim keys.size() == values.items.size
    and values.items.size == old values.items.size + old added.keys.size
  claim every key: Int {
    identical(
      look_up(keys.list(), values.items, key),
      look_up_live((old keys).list(), (old values).list(), key) else (old added).value_of(key),
    )
  }

  claim if (old values).hole_count() == 0 and is_ascending((old keys).list() + old added.keys) {
    keys.list() == (old keys).list() + old added.keys
  }

  if values.hole_count() > 0 { close_holes(edit keys, edit values) }
  if added.keys.is_empty() { return }
  prove every key in keys.list() { look_up(keys.list(), values.items, key) is not none }
  spec fitted = keys.list()
  splices = keys.merge(added.keys)
  proof splicing.splicing_keeps_entries(
    fitted,
    values.items,
    added.keys,
    added.values,
    splices,
    0,
    fitted.size,
    added.keys.size,
  )
  added.move_into(edit values, splices)
}

// The keys that `absorb_edits` would leave, without moving any values.
pub fn edited_keys(take keys: Keys, holes: [Size], added: [Int]) -> Keys {
  proved require splicing.are_holes(holes, keys.size()), is_ascending(added)
  proved require every key in added { not keys.list().has(key) }
  claim every key in result.list() { (old keys).list().has(key) or added.has(key) }

  proof splicing.closing_adds_nothing(keys.list(), holes, holes.size, keys.size())
  keys.remove_all(holes)
  spec kept = keys.list()
  splices = keys.merge(added)
  proof splicing.splicing_adds_no_others(kept, added, splices, 0, kept.size, added.size)
  keys
}

fn close_holes<V: Owned>(edit keys: Keys, edit values: Values<V>) {
  proved require values.size() == keys.size()
  claim values.hole_count() == 0
  claim keys.size() == values.items.size and values.items.size == old values.items.size
  claim every key: Int {
    identical(
      look_up(keys.list(), values.items, key),
      look_up_live((old keys).list(), (old values).list(), key),
    )
  }

  count = values.hole_count()
  if values.close_leading_holes() { return keys.remove_range(0, count) }
  holes = values.holes()
  proof splicing.closing_keeps_entries(keys.list(), values.list(), holes, holes.size, keys.size())
  keys.remove_all(holes)
  values.close_holes(holes)
}

// Adds entries whose keys are all greater than these.
pub fn Entries.append(edit self, take more: Entries<V>) {
  proved require @is_paired(), more.is_paired()
  proved require every key in @keys.list() {
    every later in more.keys.list() { key < later }
  }

  claim @is_paired() and @keys.list() == (old @keys).list() + (old more.keys).list()
  claim every key: Int {
    identical(@value_of(key), (old self).value_of(key) else (old more).value_of(key))
  }

  // The prover only needs this for some types of value, so `--prune` would wrongly drop it.
  proof ordered.look_up_joined(@keys.list(), @values, more.keys.list(), more.values)
  @keys.append(more.keys)
  @values.append(take more.values)
}

// Removes the entries from `low` to `high`, and returns how many there were.
pub fn Entries.remove_between(edit self, low: Int, high: Int) -> Size {
  proved require @is_paired(), low <= high
  claim @is_paired() and @values.size == old @values.size - result
  claim every key in @keys.list() { (old @keys).list().has(key) }
  claim every key: Int {
    identical(@value_of(key), if low <= key <= high { none } else { (old self).value_of(key) })
  }

  start = @keys.rank(low)
  end = if high == Int.max_value() { @keys.size() } else { @keys.rank(high + 1) }

  // The prover only needs this for some types of value, so `--prune` would wrongly drop it.
  proof ordered.look_up_without(@keys.list(), @values, start, end)
  @keys.remove_range(start, end)
  @values.remove_range(start, end)
  if is_mostly_removed(end - start, @values.size) {
    @keys.shrink_to_fit()
    @values.shrink_to_fit()
  }

  end - start
}

// The claims above are written in these terms.

pub spec fn Entries.is_paired(self) -> Bool { @keys.size() == @values.size }

pub spec fn Entries.value_of(self, key: Int) -> V? { look_up(@keys.list(), @values, key) }
