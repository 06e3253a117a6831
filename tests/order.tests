// Checks the calls that work by order, on cases that were worked out by hand.
import predictmap { Entry, Options, PredictMap }

const least = Int.min_value()
const most = Int.max_value()

// It has the keys 5, 10, 20, 30, 35, 50, 60, 70, 80 and 90, and four edits waiting.
fn edited_map() -> PredictMap<Int> {
  var map = PredictMap.of_pairs(List.filled_by(10, at => (10 * at + 10, at + 1)), 0)
  map.put(35, 99)
  map.put(5, 98)
  map.remove(40)
  map.remove(100)
  expect map.pending() == 4
  map
}

// The same entries, with those edits waiting or absorbed.
fn each_edited_map() -> PredictMap<Int> {
  var map = edited_map()
  match each(0, 1, 2) {
    1 => map.refit()
    2 => map.rebuild()
    else => {}
  }

  map
}

fn extreme_map() -> PredictMap<Int> {
  PredictMap.of_pairs([(least, 1), (-1, 2), (0, 3), (most, 4)], 0)
}

fn pair_of(found: Entry<Int>?) -> (Int, Int)? { found.map(entry => (entry.key, Int(entry.value))) }

test "a backward scan merges waiting keys and skips removed ones" {
  map = each_edited_map()
  expect map.backward_between(20, 60).map(entry => entry.key) == [60, 50, 35, 30, 20]
  expect map.backward_between(60, 20).count() == 0
}

test "a backward scan reaches the greatest and the least Int" {
  expect extreme_map().backward().map(entry => entry.key) == [most, 0, -1, least]
}

test "ranks and counts take in waiting keys and skip removed ones" {
  map = each_edited_map()
  expect [5, 35, 40, 50, 1000].map(key => map.rank(key)) == [0, 4, 5, 5, 10]
  expect map.count_between(30, 50) == 3
  expect map.count_between(36, 49) == 0 and map.count_between(50, 30) == 0
}

test "ranks and counts reach the least and the greatest Int" {
  map = extreme_map()
  expect map.rank(least) == 0 and map.rank(most) == 3 and map.count_between(least, most) == 4
}

test "the entry at a rank may be waiting, and there's none outside the map" {
  map = each_edited_map()
  expect pair_of(map.at_rank(4)) == (35, 99) and pair_of(map.at_rank(5)) == (50, 5)
  expect map.at_rank(each(10, most, -1, least)) is none
}

test "a neighbor may be waiting, and is never a removed key" {
  map = each_edited_map()
  expect pair_of(map.first()) == (5, 98) and pair_of(map.last()) == (90, 9)
  expect pair_of(map.at_or_before(49)) == (35, 99) and pair_of(map.at_or_before(50)) == (50, 5)
  expect pair_of(map.at_or_after(36)) == (50, 5)
  expect map.at_or_before(4) is none and map.at_or_after(91) is none
}

test "a neighbor may be far from the greatest or the least Int" {
  map = extreme_map()
  expect map.at_or_before(most - 1)?.key == 0 and map.at_or_after(least + 1)?.key == -1
}

test "reading by order leaves the edits waiting" {
  map = edited_map()
  expect map.at_rank(map.rank(40))?.key == map.at_or_after(40)?.key
  expect map.backward().count() == map.count_between(least, most) and map.pending() == 4
}

test "removing a range that holds nothing leaves the edits waiting" {
  var map = edited_map()
  before = map.outlines()
  expect map.remove_between(36, 49) == 0 and map.remove_between(60, 20) == 0
  expect map.pending() == 4 and map.outlines() == before
}

test "a range that has been removed takes new keys" {
  var map = edited_map()
  expect map.remove_between(30, 70) == 5
  expect map.iter().map(entry => entry.key) == [5, 10, 20, 80, 90] and map.size == 5
  expect map.rank(80) == 3
  expect map.put(50, 0) is none
  expect map.rank(80) == 4
}

test "removing ranges out to the greatest and the least Int leaves an empty map" {
  var map = extreme_map()
  expect map.remove_between(0, most) == 2 and map.remove_between(least, most) == 2
  expect map.segment_count() == 1
  expect map.first() is none and map.last() is none and map.at_rank(0) is none
  key = each(least, -1, 0, most)
  expect map.at_or_before(key) is none and map.at_or_after(key) is none and map.rank(key) == 0
}

test "removing a wide range leaves distant segments and their waiting edits alone" {
  var map = PredictMap.of_pairs(List.filled_by(100_000, at => (at * at, at)), 4)
  map.put(2, 0)
  before = map.outlines()
  (low, high) = (40_000 * 40_000, 59_999 * 59_999)
  expect map.remove_between(low, high) == 20_000
  expect map.rank(60_000 * 60_000) == 40_001
  expect map.at_or_before(50_000 * 50_000)?.key == 39_999 * 39_999
  expect map.has(2) and map.prediction(2) is none

  after = map.outlines()
  expect after.starts_with(before[..before.count(outline => outline.start <= low) - 2])
  expect after.ends_with(before[before.count(outline => outline.start <= high) + 1..])
  for entry in map.between(3, most) {
    expect map.prediction(entry.key) is some(found) and (found.predicted - found.actual).abs() <= 4
  }
}

unique type Ticket { number: Int }

test "values that can't be copied are found, scanned and removed by order" {
  var map = PredictMap<Ticket>.new(0)
  for key in 0..300 { _ = map.put(key * key, Ticket { number: key }) }
  expect map.remove_between(100, 40_000) == 191
  expect map.first()?.value.number == 0 and map.last()?.value.number == 299
  expect map.at_or_before(500)?.value.number == 9 and map.at_or_after(500)?.value.number == 201
  expect map.at_rank(10)?.value.number == 201
  expect map.backward_between(64, 41_000).map(entry => Int(entry.value.number)) == [202, 201, 9, 8]
}

test "single removals leave no empty segments, and removing the last entries leaves one" {
  var map = PredictMap.of_pairs([(0, 0), (10, 0), (20, 0)], 0, Options { refit_size: 1 })
  map.put(99, 0)
  map.refit()
  map.remove(10)
  for key in [11, 12] { map.put(key, 0) }
  for key in [0, 11, 12, 99] { map.remove(key) }
  expect map.outlines().map(outline => outline.fitted) == [1]
  expect map.remove_between(20, 20) == 1 and map.segment_count() == 1
}
