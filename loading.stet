// Fits segments to a whole list of pairs.

part of predictmap

// The keys are fitted about this many at a time, so that they stay in the cache and usually fit in
// offsets.
const batch_size: Size = 1 << 17

type Fitted { line: Line, keys: Keys }

// The pairs may come in any order. If a key is repeated, its last value wins.
fn segments_of<V: Owned>(take pairs: List<(Int, V)>, error: Size) -> List<Box<Segment<V>>> {
  var pieces = fit_keys(pairs, error, batch_size) else {
    // The sort is stable, so this puts each key's last pair first.
    pairs.reverse()
    pairs.sort_by_int(pair => pair.0)
    pairs.dedup_by(pair => pair.0)
    fit_keys(pairs, error, batch_size) else panic("the keys are now ascending")
  }

  var segments = List<Box<Segment<V>>>()
  segments.reserve_exact(pieces.size)
  for at, values in take deal_values(pairs, pieces) {
    keys = replace(edit pieces[at].keys, Keys.new())
    segments.push(Box.of(Segment.new(pieces[at].line, keys, values, error)))
  }

  segments
}

// Returns none unless each key is greater than the one before.
fn fit_keys<V: Owned>(pairs: [(Int, V)], error: Size, least_batch: Size) -> List<Fitted>? {
  require least_batch > 0

  var fitted = List<Fitted>(), start: Size = 0, wanted = least_batch
  loop {
    batch = pairs[start..].first_items(wanted)
    keys = try Keys.of(batch, pair => pair.0)
    is_last = start + batch.size == pairs.size
    var pieces = fit.cut(keys, error, any_size), used: Size = 0

    // The last piece may go on past the batch, so the next batch starts with it.
    if not is_last { pieces.pop() }
    for piece in pieces {
      fitted.push(Fitted { line: piece.line, keys: keys.part(used, used + piece.size) })
      used += piece.size
    }

    if is_last { return fitted }
    start += used
    wanted = max(least_batch, 4 * (batch.size - used))
  }
}

// Moves the values into a list for each piece.
fn deal_values<V: Owned>(take pairs: List<(Int, V)>, pieces: [Fitted]) -> List<List<V>> {
  var lists = List<List<V>>(), values = List<V>(), size = pieces[0].keys.size()
  values.reserve_exact(size)
  for (_, value) in take pairs {
    if values.size == size {
      lists.push(values.take())
      size = pieces[lists.size].keys.size()
      values.reserve_exact(size)
    }

    values.push(value)
  }

  lists.push(values)
  lists
}
