// Fits segments to a whole list of pairs.

part of predictmap

// The pairs may come in any order. If a key is repeated, its last value wins.
fn segments_of<V: Owned>(take pairs: List<(Int, V)>, error: Size) -> List<Box<Segment<V>>> {
  keys = Keys.of(pairs, pair => pair.0) else {
    // The sort is stable, so this puts each key's last pair first.
    pairs.reverse()
    pairs.sort_by_int(pair => pair.0)
    pairs.dedup_by(pair => pair.0)
    Keys.of(pairs, pair => pair.0) else panic("the keys are now ascending")
  }

  pieces = fit.cut(keys, error, any_size)
  var segments = List<Box<Segment<V>>>(), start: Size = 0
  for at, values in take deal_values(pairs, pieces) {
    end = start + values.size
    segments.push(Box.of(Segment.new(pieces[at].line, keys.part(start, end), values)))
    start = end
  }

  segments
}

// Moves the values into a list for each piece.
fn deal_values<V: Owned>(take pairs: List<(Int, V)>, pieces: [fit.Piece]) -> List<List<V>> {
  var lists = List<List<V>>(), values = List<V>(), size = pieces[0].size
  values.reserve_exact(size)
  for (_, value) in take pairs {
    if values.size == size {
      lists.push(values.take())
      size = pieces[lists.size].size
      values.reserve_exact(size)
    }

    values.push(value)
  }

  lists.push(values)
  lists
}
