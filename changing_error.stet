// Changes the permitted error of a map that already has its segments.

part of predictmap

// Sets how many positions a prediction may be off by. Raising it touches no segment. Lowering it
// tests the lines on their keys, and refits just the segments whose lines miss the new error. The
// others keep their lines and waiting edits, so call `rebuild` if you want the fewest segments.
pub fn PredictMap.set_error(edit self, error: Size) {
  claim @error == error and @has_same_entries(old self) and @keeps_to_refit_size(old self)
  claim if error >= old @error { identical(@segments, old @segments) }
  claim if error == old @error { identical(self, old self) }
  claim every segment in old @segments {
    if segment.line.is_fitted_to(segment.keys.list(), error) {
      any kept in @segments { kept.has_contents_of(segment) }
    }
  }

  if error < @error {
    @lower_errors(error)
    if @segments.any(segment => segment.error > error) { @refit_above(error) }
  }

  @error = error
}

fn PredictMap.lower_errors(edit self, error: Size) {
  claim @has_same_entries(old self) and @segments.size == old @segments.size
  claim every at, segment in old @segments {
    @segments[at].has_contents_of(segment)
      and (@segments[at].error <= error
        or not segment.line.is_fitted_to(segment.keys.list(), error))
  }

  for at in 0..@segments.size { @segments[at].lower_error(error) }
}

// Refits each segment whose error is above this one, by itself. It makes a new list of segments,
// since a `refit_range` for each would shift all the later ones every time.
fn PredictMap.refit_above(edit self, error: Size) {
  proved require error <= @error
  claim @has_same_entries(old self)
  claim @has_no_new_long_segment(old self, may_grow: false)
  claim if (old self).has_small_buffers() { @has_small_buffers() }
  claim every segment in @segments { segment.error <= error }
  claim if (old self).uses_every_segment() { @uses_every_segment() }
  claim every segment in old @segments {
    if segment.error <= error { is_among(segment, @segments, 0) }
  }

  spec (before, limits) = (@segments, @boundaries())

  // The whole row as it stands: the segments that are done, and then the rest.
  spec var row: [Box<Segment<V>>] = before
  spec var cuts: [Int] = limits
  var segments = List<Box<Segment<V>>>(), boundaries = List<Int>()
  for at, segment in take @segments.take() {
    invariant identical(row, segments + before[at..])
    invariant cuts == boundaries + limits[min(at, limits.size)..]
    invariant is_laid_out(row, cuts) and holds_the_same(row, cuts, before, limits)
    invariant are_all_used(row) or not are_all_used(before)
    invariant every done in segments {
      done.is_fresh(error, @options.refit_size)
        or (done.error <= error and is_among(done, before, 0))
    }

    invariant every other in 0..at {
      if before[other].error <= error { is_among(before[other], segments, 0) }
    }

    if segment.error <= error {
      segments.push(segment)
    } else {
      (fresh, inner) = refit_alone(segment, error, @options.refit_size)
      spec place = segments.size
      proof refit_keeps_layout(row, cuts, place, fresh, inner)
      spec row = row[..place] + fresh + row[place + 1..]
      spec cuts = cuts[..place] + inner + cuts[place..]
      segments.append(fresh)
      boundaries.append(inner)
    }

    if @index.directory.boundaries.get(at) is some(next) { boundaries.push(next) }
  }

  prove identical(row, segments) and cuts == boundaries
  @index = Index.of(segments, boundaries, @size)
  @segments = segments
}

// Returns the segments that take its place, and the boundaries between them.
fn refit_alone<V: Owned>(
  take segment: Box<Segment<V>>,
  error: Size,
  max_size: Size,
) -> (List<Box<Segment<V>>>, List<Int>) {
  require max_size > 0
  claim are_cut_from(result.0, result.1, old segment)
  claim every piece in result.0 { piece.is_fresh(error, max_size) }
  claim are_all_used(result.0) and (result.0[0].is_used() or not (old segment).is_used())

  all = segment.take_entries()
  spec (keys, values) = (all.keys.list(), all.values)
  var fresh = segment.refit(all, error, max_size)
  inner = first_keys(fresh)
  spec in_order = [segment] + fresh
  prove keys_in(in_order) == keys and identical(values_in(in_order), values)
  proof cutting_keeps_entries(in_order, inner)
  fresh.insert(0, segment)
  prove identical(fresh, in_order)
  (fresh, inner)
}
