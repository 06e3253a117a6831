// Counts a segment's entries in order, and finds them by that count.

part of segment

// Counts the entries before a place.
pub inline fn Segment.count_before(self, cursor: Cursor) -> Int {
  proved require @is_cut(cursor)

  @values.count_before(cursor.fitted) + cursor.added
}
