// Checks the calls that work by order, on cases that were worked out by hand.
import predictmap { Entry, PredictMap }

const least = Int.min_value()
const most = Int.max_value()

// It has the keys 5, 10, 20, 30, 35, 50, 60, 70, 80 and 90, and four edits waiting.
fn edited_map() -> PredictMap<Int> {
  var map = PredictMap.of_pairs(List.filled_by(10, at => (10 * at + 10, at + 1)), 0)
  map.put(35, 99)
  map.put(5, 98)
  map.remove(40)
  map.remove(100)
  expect map.pending() == 4
  map
}

// The same entries, with those edits waiting or absorbed.
fn each_edited_map() -> PredictMap<Int> {
  var map = edited_map()
  match each(0, 1, 2) {
    1 => map.refit()
    2 => map.rebuild()
    else => {}
  }

  map
}

fn extreme_map() -> PredictMap<Int> {
  PredictMap.of_pairs([(least, 1), (-1, 2), (0, 3), (most, 4)], 0)
}

fn pair_of(found: Entry<Int>?) -> (Int, Int)? { found.map(entry => (entry.key, Int(entry.value))) }

test "a backward scan merges waiting keys and skips removed ones" {
  map = each_edited_map()
  expect map.backward_between(20, 60).map(entry => entry.key) == [60, 50, 35, 30, 20]
  expect map.backward_between(60, 20).count() == 0
}

test "a backward scan reaches the greatest and the least Int" {
  expect extreme_map().backward().map(entry => entry.key) == [most, 0, -1, least]
}

test "ranks and counts take in waiting keys and skip removed ones" {
  map = each_edited_map()
  expect [5, 35, 40, 50, 1000].map(key => map.rank(key)) == [0, 4, 5, 5, 10]
  expect map.count_between(30, 50) == 3
  expect map.count_between(36, 49) == 0 and map.count_between(50, 30) == 0
}

test "ranks and counts reach the least and the greatest Int" {
  map = extreme_map()
  expect map.rank(least) == 0 and map.rank(most) == 3 and map.count_between(least, most) == 4
}

test "the entry at a rank may be waiting, and there's none outside the map" {
  map = each_edited_map()
  expect pair_of(map.at_rank(4)) == (35, 99) and pair_of(map.at_rank(5)) == (50, 5)
  expect map.at_rank(each(10, most, -1, least)) is none
}

test "a neighbor may be waiting, and is never a removed key" {
  map = each_edited_map()
  expect pair_of(map.first()) == (5, 98) and pair_of(map.last()) == (90, 9)
  expect pair_of(map.at_or_before(49)) == (35, 99) and pair_of(map.at_or_before(50)) == (50, 5)
  expect pair_of(map.at_or_after(36)) == (50, 5)
  expect map.at_or_before(4) is none and map.at_or_after(91) is none
}

test "a neighbor may be far from the greatest or the least Int" {
  map = extreme_map()
  expect map.at_or_before(most - 1)?.key == 0 and map.at_or_after(least + 1)?.key == -1
}

test "reading by order leaves the edits waiting" {
  map = edited_map()
  expect map.at_rank(map.rank(40))?.key == map.at_or_after(40)?.key
  expect map.backward().count() == map.count_between(least, most) and map.pending() == 4
}
