// Checks the rules through the public calls, on segments far longer than generated steps make.
import predictmap { Options, PredictMap }
import random
import sim

const count = 100_000
const next_key = count * 60

fn steady_map(error: Size) -> PredictMap<Int> {
  PredictMap.of_pairs(List.filled_by(count, at => (at * 60, -at * 60)), error)
}

// Each value is its key's negative, and no edit is waiting.
fn expect_all_fitted(map: PredictMap<Int>, size: Int) {
  expect map.size == size and map.iter().count() == size
  for entry in map.iter() {
    expect entry.value == -entry.key
    expect map.prediction(entry.key) is some(found)
      and (found.predicted - found.actual).abs() <= map.error
  }
}

test "a long segment only takes the new keys that carry on along its line" {
  var map = steady_map(8)
  step = each(1, 60, 600)
  for at in 0..=64 { map.put(next_key + at * step, -next_key - at * step) }
  expect_all_fitted(map, count + 65)
  expect (map.segment_count() == 1) == (step == 60)
}

test "a long segment keeps its entries and its error through scattered edits" {
  var map = steady_map(8)
  for key in 0..next_key by 60_000 {
    map.remove(key)
    for extra in 1..=20 { map.put(key + extra, -key - extra) }
  }

  map.refit()
  expect_all_fitted(map, count + 100 * 19)
  expect map.outlines().all(outline => outline.fitted <= map.options.refit_size)
}

// There are more of these than a load fits in one batch.
test "a whole fit never cuts a long run of steady keys" {
  var map = PredictMap.of_pairs(List.filled_by(3 * count, at => (at * 60, 0)), 8)
  expect map.segment_count() == 1
  map.put(1, 0)
  map.refit()
  expect map.segment_count() > 100
  map.rebuild()
  expect map.segment_count() == 1
}

// With the larger buffer, the holes of thousands of keys in a row are left waiting.
test "a long segment keeps its order as ranges are removed and keys put back" {
  options = Options { buffer_size: each(64, count) }
  var rng = random.new(1), keys = List.filled_by(count, at => at * 60)
  var map = PredictMap.of_pairs(keys.map(key => (key, -key)), 8, options)
  for width in [1, 20, 3, 9000, 70, 30_000, 2500] {
    start = rng.below(keys.size - width)
    (low, high) = (keys[start], keys[start + width - 1])
    expect map.remove_between(low, high) == width
    keys.remove_range(start, start + width)
    expect map.at_or_before(high)?.key == keys.get(start - 1)
    expect map.at_or_after(low)?.key == keys.get(start)

    for key in [low + 1, low] {
      map.put(key, -key)
      keys.insert(start, key)
    }

    expect map.backward().map(entry => -entry.value) == keys.reversed()
    for rank, key in keys {
      expect map.rank(key) == rank and map.at_rank(rank)?.value == -key
    }
  }
}

// Trying a join in full copies the 4,000 bytes of the neighbor's keys.
test "appends beside a short neighbor don't go over its keys at each refit" {
  pairs = List.filled_by(1100, at => (at / 1000 * 1_000_000 + at, 0))
  var map = PredictMap.of_pairs(pairs, 8, Options { buffer_size: 0 })
  allocated = sim.bytes_allocated(() => {
    for key in 1_001_100..1_002_000 { map.put(key, 0) }
  })

  expect map.segment_count() == 2 and allocated < 900 * 400
}
