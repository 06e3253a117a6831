// Goes through a range of keys in order.

part of predictmap

// A key, and its value borrowed from the map.
pub type Entry<V: Owned> = segment.Entry<V>

// The entries of a range, in ascending order. It borrows the map, which can't change meanwhile.
pub type Scan<V: Owned> { map: read PredictMap<V>, at: Size, cursor: Cursor, high: Int }

// Scans the entries from `low` to `high`. Both are included, so that a scan can reach the greatest
// Int. There are none if `low` is above `high`.
pub fn PredictMap.between(self, low: Int, high: Int) -> Scan<V> {
  tested claim every key: Int {
    identical(result.value_ahead(key), if low <= key <= high { @value_of(key) } else { none })
  }

  at = @directory.owner_of(low)
  Scan { map: self, at, cursor: @segments[at].cursor_at(low), high }
}

// Scans every entry.
pub fn PredictMap.iter(self) -> Scan<V> {
  tested claim every key: Int { identical(result.value_ahead(key), @value_of(key)) }

  @between(Int.min_value(), Int.max_value())
}

pub Scan<V> is Iterator {
  fn next(edit self) -> Entry<V>? {
    // It returns the least of the entries that were ahead, and leaves the rest.
    tested claim if result is some(entry) {
      identical((old self).value_ahead(entry.key), some(entry.value))
    }

    tested claim every key: Int {
      if result is some(entry) and key >= entry.key {
        identical(
          @value_ahead(key),
          if key == entry.key { none } else { (old self).value_ahead(key) },
        )
      } else {
        (old self).value_ahead(key) is none and @value_ahead(key) is none
      }
    }

    while @at < @map.segments.size {
      decreases @map.segments.size - @at

      if @map.segments[@at].next_entry(edit @cursor) is some(entry) {
        return if entry.key <= @high { entry } else { none }
      }

      @at += 1
      @cursor = Cursor {}
    }

    none
  }
}

// The key's value, if the scan has yet to return it.
pub spec fn Scan.value_ahead(self, key: Int) -> V? {
  at = owner(@map.directory.boundaries, key)
  if key > @high or at < @at { return none }
  @map.segments[at].value_after(if at == @at { @cursor } else { Cursor {} }, key)
}
