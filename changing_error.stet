// Changes the permitted error of a map that already has its segments.

part of predictmap

// Sets how many positions a prediction may be off by. Raising it takes no time. Lowering it tests
// the lines on their keys, and refits just the segments whose lines miss the new error. The others
// keep their lines and waiting edits, so call `rebuild` if you want the fewest segments.
pub fn PredictMap.set_error(edit self, error: Size) {
  claim @error == error and @has_same_entries(old self) and @keeps_to_refit_size(old self)

  if error < @error {
    for edit segment in @segments { segment.lower_error(error) }
    if @segments.any(segment => segment.error > error) { @refit_above(error) }
  }

  @error = error
}

// Refits each segment whose error is above this one, by itself. It makes a new list of segments,
// since a `refit_range` for each would shift all the later ones every time.
fn PredictMap.refit_above(edit self, error: Size) {
  var segments = List<Box<Segment<V>>>(), boundaries = List<Int>()
  for at, segment in take @segments.take() {
    if at > 0 { boundaries.push(@directory.boundaries[at - 1]) }
    segments.push(segment)
    edit last = segments[segments.size - 1]
    if last.error <= error { continue }
    all = last.take_entries()
    others = last.refit(all, error, @options.refit_size)
    boundaries.append(first_keys(others))
    segments.append(others)
  }

  (@gap, @next_removal) = (Gap {}, (0, 0))
  @tally = Tally.of(segments, boundaries, @size)
  (@segments, @directory) = (segments, Directory.of(boundaries))
}
