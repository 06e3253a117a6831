// Checks which segments join and which go, in cases that were worked out by hand.
import predictmap { Options, PredictMap }
import ../test/support/samples { burst_map, numbered }

fn fitted_counts(map: PredictMap<Int>) -> List<Int> {
  map.outlines().map(outline => Int(outline.fitted))
}

test "a refit joins its later neighbor first" {
  (refit_size, counts) = each((12, [4, 9][..]), (13, [13][..]))
  var map = burst_map(12, Options { refit_size })
  map.set_error(8)
  map.put(1500, 0)
  map.refit()
  expect fitted_counts(map) == counts
}

test "a refit only joins a neighbor that has at most half of refit_size" {
  (size, counts) = each((1024, [1029][..]), (1025, [1025, 5][..]))
  var map = numbered(List.filled_by(size, at => at) + [2000, 2001, 2002, 2003], 0)
  map.set_error(1000)
  map.put(2004, 0)
  map.refit()
  expect fitted_counts(map) == counts
}

test "a range that drops a segment joins those at its cut, and leaves distant ones alone" {
  var map = burst_map(28)
  map.set_error(8)
  map.put(6500, 0)
  before = map.outlines()
  expect map.remove_between(2002, 4001) == 8
  expect fitted_counts(map) == [4, 12, 4]
  expect map.outlines().first() == before.first() and map.outlines().last() == before.last()
  expect map.has(6500) and map.prediction(6500) is none
}

test "a range that drops no segment and refits none joins none" {
  var map = burst_map(28)
  map.set_error(8)
  expect map.remove_between(2002, 3001) == 4
  expect map.outlines().map(outline => outline.pending) == [0, 0, 2, 2, 0, 0, 0]
}

test "a long segment takes in a short neighbor at a refit, but not at a range's cut" {
  var map = numbered(List.filled_by(1200, at => at) + [2000, 2001, 2002, 2003], 0)
  map.set_error(1000)
  expect map.remove_between(1100, 1199) == 100
  expect fitted_counts(map) == [1100, 4]

  map.put(1100, 0)
  map.refit()
  expect fitted_counts(map) == [1105]
}

test "an emptied first segment leaves its stretch of keys to the next" {
  var map = burst_map(12)
  for key in 0..4 { map.remove(key) }
  expect fitted_counts(map) == [4, 4] and map.pending() == 0
  expect map.outlines().map(outline => outline.start) == [Int.min_value(), 2000]
}

// There are enough joins for `refit` to set segments aside and take them back.
test "edits and ranks are right after a refit has joined hundreds of segments" {
  var map = burst_map(4000)
  map.set_error(8)
  for key in 500..1_000_000 by 3000 { map.put(key, 0) }
  map.remove(0)
  map.refit()
  expect map.segment_count() == 334

  map.put(999_501, 0)
  map.remove(1)
  expect map.size == 4333 and map.pending() == 2
  expect map.first()?.key == 2 and map.at_rank(2000)?.key == 462_000 and map.rank(999_501) == 4332
}
