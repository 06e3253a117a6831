import random
import ./test/support/samples { numbered }

const least = Int.min_value()
const most = Int.max_value()

test "an empty map finds nothing" {
  map = PredictMap<Text>.new(4)
  expect map.is_empty() and not map.has(each(least, 0, most))
}

test "pairs may come in any order, and a repeated key keeps its last value" {
  map = PredictMap<Text>.of_pairs([(30, "c"), (10, "old"), (20, "b"), (10, "a")], 0)
  expect map.size == 3
  expect map.get(10) == "a" and map.get(20) == "b" and map.get(30) == "c" and not map.has(15)
}

test "a value can be changed in place" {
  var map = PredictMap<Text>.of_pairs([(1, "a")], 0)
  if edit map.get(1) is some(value) { value.add("b") }
  expect map.get(1) == "ab"
}

test "steady keys need one segment, and a change of rate starts another" {
  steady = List.filled_by(10_000, i => i * 60)
  expect numbered(steady, 0).segment_count() == 1

  map = numbered(steady + List.filled_by(10_000, i => 600_000 + i), 8)
  expect map.segment_count() == 2
  expect map.prediction(609_999)?.segment == 1 and map.prediction(1) is none
}

test "keys at the extremes are predicted within the error, and found" {
  keys = [least, least + 1, least + 2, -1, 0, 1, most - 2, most - 1, most]
  error = each(0, 1, 2, 1 << 56)
  map = numbered(keys, error)
  for at, key in keys {
    prediction = try map.prediction(key)
    expect (prediction.predicted - prediction.actual).abs() <= error
    expect map.get(key) == at
  }

  expect [least + 3, -2, 2, most - 3].all(key => not map.has(key))
}

test "a prediction is the line's height rounded down, and kept within the segment" {
  map = numbered([0, 10, 11, 12, 13, 14], 1)
  expect map.segment_count() == 1 and map.outlines()[0].line.predict(0) == -1
  expect map.prediction(0) == Prediction { segment: 0, predicted: 0, actual: 0 }
  expect map.prediction(14) == Prediction { segment: 0, predicted: 4, actual: 5 }
}

type SmallError = Int where 0 <= it <= 3

test "a fitted map agrees with a Map" (pairs: List<(Int, u8)>, other: Int, error: SmallError) {
  model = Map.of_pairs(pairs)
  map = PredictMap.of_pairs(pairs, error)
  expect map.size == model.size and map.get(other) == model.get(other)
  for key, value in model { expect map.get(key) == value }
}

test "a new key waits in the buffer, where it can be replaced or removed" {
  var map = numbered([10, 20, 30], 0)
  expect map.put(15, 7) is none and map.put(15, 8) == 7
  expect map.get(15) == 8 and map.size == 4 and map.pending() == 1 and map.prediction(15) is none
  expect map.remove(15) == 8 and map.remove(15) is none
  expect map.size == 3 and map.pending() == 0
}

test "a removed key keeps its place until a refit, and can come back to it" {
  var map = numbered([10, 20, 30], 0)
  expect map.remove(20) == 1 and map.remove(20) is none
  expect not map.has(20) and map.size == 2 and map.pending() == 1 and map.prediction(20) is none
  expect map.prediction(30) == Prediction { segment: 0, predicted: 2, actual: 2 }
  expect map.put(20, 9) is none and map.get(20) == 9 and map.pending() == 0
}

test "replacing a fitted key's value leaves nothing to refit" {
  var map = numbered([10, 20, 30], 0)
  expect map.put(20, 9) == 1 and map.get(20) == 9 and map.size == 3 and map.pending() == 0
}

test "the edit that overfills a buffer sets off a refit" {
  var map = PredictMap<Int>.new(0, Options { buffer_size: 3 })
  for key in [40, 10, 30] { map.put(key, key) }
  expect map.pending() == 3
  map.put(20, 20)
  expect map.pending() == 0
  expect map.prediction(30) == Prediction { segment: 0, predicted: 2, actual: 2 }
}

test "a segment is refitted once over half of its fitted keys have been removed" {
  var map = numbered(List.filled_by(10, at => 10 * at + 10), 0)
  for key in [10, 20, 30, 40, 50] { map.remove(key) }
  expect map.pending() == 5 and map.prediction(100)?.actual == 9
  map.remove(60)
  expect map.pending() == 0 and map.prediction(100)?.actual == 3
  expect map.outlines().map(outline => outline.fitted) == [4]
}

test "a refit cuts a long segment, and a rebuild joins it again" {
  var map = numbered(List.filled_by(10_000, i => i * 60), 4)
  map.put(1, 0)
  map.refit()
  expect map.outlines().map(outline => outline.fitted) == [2048, 2048, 2048, 2048, 1809]
  map.rebuild()
  expect map.segment_count() == 1 and map.size == 10_001
}

test "removing every key clears the segments away" {
  keys = List.filled_by(500, i => i * i)
  var map = numbered(keys, each(0, 2))
  expect map.segment_count() > 5
  for key in if each(true, false) { keys } else { keys.reversed() } { map.remove(key) }
  expect map.segment_count() == 1 and map.pending() == 0
}

test "scattered edits don't leave a pile of short segments" {
  var rng = random.new(1), map = PredictMap<Int>.new(4, Options { buffer_size: 8 })
  for _ in 0..10_000 { map.put(rng.below(1 << 40), 0) }
  after_edits = map.segment_count()
  map.rebuild()
  expect after_edits < 2 * map.segment_count()
}

test "keys that arrive newest first don't leave a pile of short segments" {
  var map = PredictMap<Int>.new(8, Options { buffer_size: each(64, 0) })
  for at in reverse 0..5000 { map.put(at * at, at) }
  after_edits = map.segment_count()
  map.rebuild()
  expect after_edits < 2 * map.segment_count()
}

// It can't be copied, so this only compiles if the map moves its values.
unique type Ticket { number: Int }

test "values that can't be copied survive a refit" {
  var map = PredictMap<Ticket>.new(0)
  for key in 0..100 { _ = map.put(key * key, Ticket { number: key }) }
  expect map.remove(49)?.number == 7
}

test "a scan includes both ends, merges waiting keys and skips removed ones" {
  var map = PredictMap<Text>.of_pairs([(10, "a"), (20, "b"), (30, "c"), (99, "d"), (100, "e")], 0)
  map.put(25, "new")
  map.remove(20)
  if each(true, false) { map.refit() }
  expect map.between(10, 99).map(entry => "{entry.key}{entry.value}")
    == ["10a", "25new", "30c", "99d"]
  expect map.between(11, 24).count() == 0 and map.between(30, 10).count() == 0
}

test "a scan reaches the least and the greatest Int" {
  map = numbered([least, 0, most], 0)
  expect map.iter().map(entry => entry.key) == [least, 0, most]
  expect map.between(most, most).count() == 1 and map.between(least, least).count() == 1
}

test "asking for a refit leaves the segments far from any edit alone" {
  var map = numbered(List.filled_by(400, i => i * i), 1)
  before = map.outlines()
  for key in before[5].start + 1..before[5].start + 20 { map.put(key, 0) }
  map.refit()
  after = map.outlines()
  expect after != before and after.starts_with(before[..4]) and after.ends_with(before[7..])
}

test "a refit leaves distant segments' lines and waiting edits alone" {
  var map = numbered(List.filled_by(400, i => i * i), 1)
  for outline in map.outlines()[1..] { map.put(outline.start + 1, 0) }
  before = map.outlines()

  // With the one that's waiting already, these just overfill the fifth segment's buffer.
  for key in before[5].start - 64..before[5].start { map.put(key, 0) }
  after = map.outlines()
  expect after.starts_with(before[..4]) and after.ends_with(before[5..])
  expect after.count(outline => outline.pending == 0) == after.size - (before.size - 2)
}

test "keys that keep arriving at a steady rate stay in one segment" {
  var map = PredictMap<Int>.new(0)
  for at in 0..10_000 { map.put(at * 60, at) }
  map.refit()
  expect map.segment_count() == 1
  expect map.prediction(599_940) == Prediction { segment: 0, predicted: 9999, actual: 9999 }
}

test "keys are fitted the same in batches of any size" (seed: u32, batch: SmallError) {
  var rng = random.new(seed), key = 0
  pairs = List.filled_by(rng.below(200), _ => {
    key += 1 + rng.below(1 << rng.below(4))
    (key, 0)
  })

  error = rng.below(4)
  in_batches = try fit_keys(pairs, error, 1 + 9 * batch)
  at_once = try fit_keys(pairs, error, 200)
  expect in_batches.map(it => (it.line, it.keys.size()))
    == at_once.map(it => (it.line, it.keys.size()))
}

test "a key that's out of order is noticed in any batch" {
  var pairs = List.filled_by(40, at => (at * at, 0))
  at = each(1..40)
  pairs[at].0 = pairs[at - 1].0
  expect fit_keys(pairs, 0, each(1, 5, 8)) is none
}
