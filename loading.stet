// Fits segments to a whole list of pairs.

part of predictmap

// The keys are fitted about this many at a time, so that they stay in the cache and usually fit in
// offsets.
const batch_size: Size = 1 << 17

type Fitted { line: Line, keys: Keys }

// The pairs may come in any order. If a key is repeated, its last value wins.
fn segments_of<V: Owned>(take pairs: List<(Int, V)>, error: Size) -> List<Box<Segment<V>>> {
  claim result.size > 0 and is_ascending(keys_in(result)) and keys_in(result).size <= old pairs.size
  claim every segment in result {
    segment.is_fresh(error, any_size) and (segment.keys.size() > 0 or result.size == 1)
  }

  claim every key: Int {
    identical(look_up(keys_in(result), values_in(result), key), last_value(old pairs, key))
  }

  var pieces = fit_keys(pairs, error, batch_size) else {
    keep_last_pairs(edit pairs)
    fit_keys(pairs, error, batch_size) else panic("the keys are now ascending")
  }

  var segments = List<Box<Segment<V>>>()
  segments.reserve_exact(pieces.size)
  spec (sorted, fitted) = (pairs, pieces)
  lists = deal_values(pairs, pieces)
  spec dealt = lists
  for at, values in take lists {
    invariant keys_in(segments) == joined_keys(fitted[..at])
    invariant identical(values_in(segments), joined(dealt[..at]))

    keys = replace(edit pieces[at].keys, Keys.new())
    segments.push(Box.of(Segment.new(pieces[at].line, keys, values, error)))
  }

  proof look_up_in_pairs(sorted, values_in(segments))
  segments
}

// Sorts the pairs, and keeps only the last one for each key.
fn keep_last_pairs<V: Owned>(edit pairs: List<(Int, V)>) {
  claim pairs.size <= old pairs.size and is_ascending(keys_of(pairs))
  claim every key: Int {
    identical(last_value(pairs, key), last_value(old pairs, key))
  }

  // The sort is stable, so this puts each key's last pair first.
  pairs.reverse()
  sort_by_key(edit pairs)
  proof dedup_keeps_first_values(pairs)
  pairs.dedup_by(pair => pair.0)
}

fn sort_by_key<V: Owned>(edit pairs: List<(Int, V)>) {
  claim pairs.size == old pairs.size and never_falls(pairs)
  claim every key: Int {
    identical(first_value(pairs, key), first_value(old pairs, key))
  }

  // `sort_by_int` is quicker, but isn't proved stable for values that have a ProofOnly, as maps do.
  pairs.sort_by(pair => pair.0)
}

// Returns none unless each key is greater than the one before.
fn fit_keys<V: Owned>(pairs: [(Int, V)], error: Size, least_batch: Size) -> List<Fitted>? {
  require least_batch > 0
  claim if result is some(pieces) {
    pieces.size > 0
      and joined_keys(pieces) == keys_of(pairs)
      and is_ascending(keys_of(pairs))
      and every piece in pieces {
        piece.line.is_fitted_to(piece.keys.list(), error)
          and (piece.keys.size() > 0 or pieces.size == 1)
      }
  }

  var fitted = List<Fitted>(), start: Size = 0, wanted = least_batch
  loop {
    invariant start == 0 or is_ascending(keys_of(pairs)[..start + 1])
    invariant every piece in fitted {
      piece.line.is_fitted_to(piece.keys.list(), error) and piece.keys.size() > 0
    }

    batch = pairs[start..].first_items(wanted)
    keys = try Keys.of(batch, pair => pair.0)
    prove keys.list() == keys_of(pairs)[start..start + batch.size]
    pieces = fit.cut(keys, error, any_size)
    if start + batch.size == pairs.size {
      add_pieces(edit fitted, keys, pieces, pieces.size, proof_only(error))
      return fitted
    }

    // The last piece may go on past the batch, so the next batch starts with it.
    add_pieces(edit fitted, keys, pieces, pieces.size - 1, proof_only(error))
    last = pieces[pieces.size - 1]
    start += last.start
    wanted = max(least_batch, 4 * last.size)
  }
}

// Adds the first few pieces, each with a copy of its keys.
fn add_pieces(
  edit fitted: List<Fitted>,
  keys: Keys,
  pieces: [fit.Piece],
  count: Size,
  error: ProofOnly<Size>,
) {
  proved require fit.are_pieces_of(pieces, keys.list(), error), count <= pieces.size
  claim fitted.size == old fitted.size + count and identical(fitted[..old fitted.size], old fitted)
  claim joined_keys(fitted)
    == joined_keys(old fitted) + keys.list()[..pieces.get(count)?.start else keys.size()]
  claim every at in old fitted.size..fitted.size {
    fitted[at].line.is_fitted_to(fitted[at].keys.list(), error)
      and (fitted[at].keys.size() > 0 or keys.size() == 0)
  }

  for at in 0..count {
    piece = pieces[at]
    fitted.push(Fitted { line: piece.line, keys: keys.part(piece.start, piece.start + piece.size) })
  }
}

// Moves the values into a list for each piece.
fn deal_values<V: Owned>(take pairs: List<(Int, V)>, pieces: [Fitted]) -> List<List<V>> {
  proved require pieces.size > 0, joined_keys(pieces).size == pairs.size
  proved require every piece in pieces { piece.keys.size() > 0 or pieces.size == 1 }
  claim result.size == pieces.size
    and every at, list in result { list.size == pieces[at].keys.size() }
  claim identical(joined(result), values_of(old pairs))

  var lists = List<List<V>>(), values = List<V>(), size = pieces[0].keys.size()
  values.reserve_exact(size)
  for at, (_, value) in take pairs {
    invariant lists.size < pieces.size
      and values.size <= size
      and size == pieces[lists.size].keys.size()
    invariant joined_keys(pieces[..lists.size]).size + values.size == at and at <= old pairs.size
    invariant identical(joined(lists) + values, values_of(old pairs)[..at])

    if values.size == size {
      lists.push(values.take())
      size = pieces[lists.size].keys.size()
      values.reserve_exact(size)
    }

    values.push(value)
  }

  lists.push(values)
  lists
}

// The claims above are written in these terms.

spec fn keys_of<V: Owned>(pairs: [(Int, V)]) -> [Int] { pairs.map(pair => pair.0) }

spec fn values_of<V: Exact>(pairs: [(Int, V)]) -> [V] { pairs.map(pair => pair.1) }

spec fn joined_keys(pieces: [Fitted]) -> [Int] { pieces.flat_map(piece => piece.keys.list()) }

spec fn joined<V: Exact>(lists: [List<V>]) -> [V] { lists.flat_map(list => list) }

spec fn first_value<V: Exact>(pairs: [(Int, V)], key: Int) -> V? {
  if pairs.find_where(pair => pair.0 == key) is some(at) { some(pairs[at].1) } else { none }
}

spec fn never_falls<V: Owned>(pairs: [(Int, V)]) -> Bool {
  every j in 0..pairs.size {
    every i in 0..j { pairs[i].0 <= pairs[j].0 }
  }
}

proof fn look_up_in_pairs<V: Owned>(pairs: [(Int, V)], values: [V]) {
  require is_ascending(keys_of(pairs)), identical(values, values_of(pairs))
  claim every key: Int {
    identical(look_up(keys_of(pairs), values, key), last_value(pairs, key))
  }
}

proof fn dedup_keeps_first_values<V: Owned>(pairs: [(Int, V)]) {
  require never_falls(pairs)
  decreases pairs.size

  spec kept = pairs.deduped_by(pair => pair.0)
  claim pairs.is_empty() or kept[kept.size - 1].0 == pairs[pairs.size - 1].0
  claim every j in 0..kept.size {
    every i in 0..j { kept[i].0 < kept[j].0 }
  }

  claim every key: Int { identical(first_value(kept, key), first_value(pairs, key)) }

  if pairs.size > 0 { dedup_keeps_first_values(pairs[..pairs.size - 1]) }
}
