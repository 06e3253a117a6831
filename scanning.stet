// Goes through a range of keys in order.

part of predictmap

// A key, and its value borrowed from the map.
pub type Entry<V: Owned> = segment.Entry<V>

// Goes through a range of entries in ascending order. It borrows the map, which can't change
// meanwhile.
pub type Scan<V: Owned> { segments: [Box<Segment<V>>], at: Size, cursor: Cursor, high: Int }

pub Scan<V> is Iterator {
  fn next(edit self) -> Entry<V>? {
    while @at < @segments.size {
      decreases @segments.size - @at

      if @segments[@at].next_entry(edit @cursor) is some(entry) {
        return if entry.key <= @high { entry } else { none }
      }

      @at += 1
      @cursor = Cursor {}
    }

    none
  }
}

// Scans the entries from `low` to `high`. Both are included, so that a scan can reach the greatest
// Int. There are none if `low` is above `high`.
pub fn PredictMap.between(self, low: Int, high: Int) -> Scan<V> {
  at = @owner_of(low)
  Scan { segments: @segments, at, cursor: @segments[at].cursor_at(low), high }
}

// Scans every entry.
pub fn PredictMap.iter(self) -> Scan<V> { @between(Int.min_value(), Int.max_value()) }
