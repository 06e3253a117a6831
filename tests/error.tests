// Changes a map's permitted error, in cases that were worked out by hand.
import predictmap { Options, PredictMap }
import ../test/support/samples { burst_keys, burst_map, numbered }

const least = Int.min_value()
const most = Int.max_value()

// Each key has its value from `numbered`, and is within the error that the map reports.
fn expect_fitted(map: PredictMap<Int>, keys: [Int]) {
  for at, key in keys {
    expect map.get(key) == at
    expect map.prediction(key) is some(found)
      and (found.predicted - found.actual).abs() <= map.error
  }
}

fn expect_kept_at(edit map: PredictMap<Int>, error: Size) {
  (outlines, options) = (map.outlines(), map.options)
  map.set_error(error)
  expect map.error == error and map.outlines() == outlines and map.options == options
}

test "a higher error keeps the segments until a rebuild" {
  var map = numbered([0, 1, 2, 1000], 0)
  expect_kept_at(edit map, 8)
  expect map.segment_count() == 2 and map.get(1000) == 3
  map.rebuild()
  expect map.segment_count() == 1
}

test "setting the same error changes nothing" {
  var map = numbered(List.filled_by(1000, at => at * at), 0)
  for error in [0, 16, 16] { expect_kept_at(edit map, error) }
  expect map.segment_count() == 22
  map.rebuild()
  expect map.segment_count() == 4
}

test "waiting edits go on waiting" {
  var map = numbered(List.filled_by(10, at => 10 * at + 10), each(0, 9))
  map.put(35, 99)
  map.put(5, 98)
  map.remove(40)
  map.remove(100)
  expect_kept_at(edit map, 5)
  expect map.pending() == 4 and map.size == 10 and map.rank(50) == 5
  expect map.iter().map(entry => entry.key) == [5, 10, 20, 30, 35, 50, 60, 70, 80, 90]
}

test "an empty map fits its first keys to the new error" {
  (first, second, count) = each((0, 8, 1), (8, 0, 2))
  var map = PredictMap<Int>.new(first)
  expect_kept_at(edit map, second)
  for key in [0, 1, 2, 1000] { map.put(key, key) }
  map.refit()
  expect map.segment_count() == count
}

test "a local refit fits to the new error, and leaves distant segments alone" {
  var map = burst_map(400)
  before = map.outlines()
  map.set_error(8)
  map.put(each(50_500, 50_013, 50_012, 50_004), 0)
  map.refit()
  after = map.outlines()
  expect before.size == 100 and after.size == 98 and after[49].fitted == 13
  expect after[..49] == before[..49] and after[50..] == before[52..]
  map.rebuild()
  expect map.segment_count() == 1
}

test "a new last key joins the last two segments, even if the line already predicts it" {
  var map = burst_map(400)
  before = map.outlines()
  map.set_error(8)
  map.put(each(99_500, 99_004), 0)
  map.refit()
  expect map.segment_count() == 99 and map.outlines().starts_with(before[..98])
}

test "keys at the extremes are found at the greatest error, and at the least" {
  keys = [least, -1, 0, 1, most]
  var map = numbered(keys, 0)
  expect_kept_at(edit map, 1 << 56)
  expect map.segment_count() == 2
  expect_fitted(map, keys)

  map.rebuild()
  expect map.segment_count() == 1
  expect_fitted(map, keys)

  map.set_error(0)
  expect map.segment_count() == 2
  expect_fitted(map, keys)
}

test "a lower error keeps a long segment whose line meets it" {
  var map = numbered(List.filled_by(10_000, at => at * 1000), 32)
  map.put(1, 0)
  expect_kept_at(edit map, 0)
  expect map.segment_count() == 1 and map.pending() == 1
}

test "a lower error refits a segment as soon as its line misses it" {
  // The line predicts the key 2 at position 0.
  keys = [0, 1, 2, 1000]
  var map = numbered(keys, 8)
  expect_kept_at(edit map, 2)
  before = map.outlines()
  map.set_error(1)
  expect map.error == 1 and map.outlines() != before
  expect_fitted(map, keys)
}

test "a lower error leaves the neighbors of a segment that it refits alone" {
  // Only the middle four keys are uneven.
  keys = [-40, -30, -20, -10, 0, 1, 2, 1000, 1010, 1020, 1030, 1040]
  var map = PredictMap<Int>.new(8, Options { refit_size: 4 })
  for at, key in keys { map.put(key, at) }
  map.refit()
  for key in [-35, 3, 1015] { map.put(key, -1) }
  before = map.outlines()

  map.set_error(0)
  after = map.outlines()
  expect after.first() == before.first() and after.last() == before.last()
  expect after.map(outline => outline.pending) == [1, 0, 0, 1]
  expect_fitted(map, keys)
}

test "a removed key that comes back is within a lower error" {
  keys = [0, 1, 2, 1000]
  var map = numbered(keys, 8)
  map.remove(2)
  map.set_error(1)
  map.put(2, 2)
  map.refit()
  expect_fitted(map, keys)
}

test "keys that joined a line at a higher error are refitted when it's lowered again" {
  var map = numbered([0, 10, 20], 0)
  map.set_error(8)
  map.put(90, 3)
  map.refit()
  expect map.segment_count() == 1
  map.set_error(0)
  expect map.segment_count() == 2
  expect_fitted(map, [0, 10, 20, 90])
}

// It can't be copied, so this only compiles if the map moves its values.
unique type Ticket { number: Int }

test "values that can't be copied survive a change of error" {
  var map = PredictMap.of_pairs(burst_keys(40).map(key => (key, Ticket { number: key })), 8)
  map.set_error(each(0, 9))
  expect map.size == 40 and map.iter().all(entry => entry.value.number == entry.key)
}
