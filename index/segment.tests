import random
import ./keys { keys_of }

// The claims only keep a guess within twice the error. Quick lookups need it to be much closer.
fn Segment.expect_close_guesses(self) {
  misses = List.filled_by(@keys.size(), at => at - @guess(@keys.at(at)))
  expect misses.count(miss => -1 <= miss <= 2) > @keys.size() * 9 / 10
}

test "guesses stay close after a segment grows along its line, and after a refit" {
  var rng = random.new(1), key = 0
  keys = List.filled_by(20_000, _ => {
    key += rng.between(900, 1100)
    key
  })

  first = keys_of(keys[..10_000])
  line = fit.cut(first, 100, keys.size)[0].line
  var segment = Segment.new(line, first, copy keys[..10_000], 100)
  for later in keys[10_000..] { _ = segment.put(later, later) }
  expect segment.extend_along_line(100)
  segment.expect_close_guesses()

  for at in 0..50 { _ = segment.remove_fitted(at) }
  all = segment.take_entries()
  expect segment.refit(all, 100, keys.size).is_empty()
  segment.expect_close_guesses()
}

// Its line is exact for multiples of 10.
fn segment_of(keys: [Int], error: Size) -> Segment<Int> {
  Segment.new(Line { origin: 0, offset: 0, rise: 1, run: 10 }, keys_of(keys), copy keys, error)
}

test "a segment only takes on a lower error that its line meets, even at a hole" {
  // The key 2 is predicted two positions too low.
  var segment = segment_of([0, 1, 2, 30, 40], 8)
  if each(false, true) { _ = segment.remove_fitted(2) }
  for (asked, taken) in [(9, 8), (1, 8), (2, 2), (5, 2), (0, 2)] {
    segment.lower_error(asked)
    expect segment.error == taken
  }
}

test "a segment takes on the error that it grows by, or is refitted to" {
  var segment = segment_of([0, 10, 20], 0)
  _ = segment.put(50, 50)
  expect not segment.extend_along_line(1) and segment.error == 0
  expect segment.extend_along_line(2) and segment.error == 2

  all = segment.take_entries()
  _ = segment.refit(all, 1, 100)
  expect segment.error == 1
}
