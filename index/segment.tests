import random
import ./keys { keys_of }

// The claims only keep a guess within twice the error. Quick lookups need it to be much closer.
fn Segment.expect_close_guesses(self) {
  misses = List.filled_by(@keys.size(), at => at - @guess(@keys.at(at)))
  expect misses.count(miss => -1 <= miss <= 2) > @keys.size() * 9 / 10
}

test "guesses stay close after a segment grows along its line, and after a refit" {
  var rng = random.new(1), key = 0
  keys = List.filled_by(20_000, _ => {
    key += rng.between(900, 1100)
    key
  })

  first = keys_of(keys[..10_000])
  line = fit.cut(first, 100, keys.size)[0].line
  var segment = Segment.new(line, first, copy keys[..10_000], 100)
  for later in keys[10_000..] { _ = segment.put(later, later) }
  expect segment.extend_along_line(100)
  segment.expect_close_guesses()

  for at in 0..50 { _ = segment.remove_fitted(at) }
  all = segment.take_entries()
  expect segment.refit(all, 100, keys.size).is_empty()
  segment.expect_close_guesses()
}
