// Tells whether one line would fit two segments in a row.

part of segment

// Returns three keys that no line fits, among its entries and those of the segment before it, or
// none if one line fits them all. It goes over their keys only if its last obstacle has gone.
pub fn Segment.find_obstacle(self, earlier: Segment<V>, error: Size) -> Obstacle? {
  proved require earlier.size() + @size() <= 1 << 56
  proved require every key: Int {
    every later: Int {
      if earlier.has_slot(key) and @has_slot(later) { key < later }
    }
  }

  if @is_still_blocked(earlier, error) { return @obstacle }
  var keys = earlier.live_keys()
  keys.append(@live_keys())
  fit.find_obstacle(keys, error)
}

fn Segment.is_still_blocked(self, earlier: Segment<V>, error: Size) -> Bool {
  proved require earlier.size() + @size() <= 1 << 56

  @obstacle != no_obstacle
    and @point_from(@obstacle[0], earlier) is some(first)
    and @point_from(@obstacle[1], earlier) is some(middle)
    and @point_from(@obstacle[2], earlier) is some(last)
    and blocks_every_line(first, middle, last, error)
}

// The first of the two segments' entries from this key on, at the position that a join would give
// it.
fn Segment.point_from(self, key: Int, earlier: Segment<V>) -> Point? {
  proved require earlier.size() + @size() <= 1 << 56

  earlier.own_point_from(key, 0) else @own_point_from(key, earlier.size())
}

fn Segment.own_point_from(self, key: Int, first_position: Int) -> Point? {
  proved require 0 <= first_position <= (1 << 56) - @size()

  cursor = @cursor_at(key)
  entry = try @first_after(cursor)
  proof @values.ranks_are_right()
  Point { key: entry.key, position: first_position + @count_before(cursor) }
}
