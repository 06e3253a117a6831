// This file is only here for its proofs. It restates the main rules through the calls that a user
// makes, and has no "pub module" line, so users can't import it.

// This covers the whole package. In the modules themselves, it would stop the release of a program
// that stores values of its own type, since many of the guards' proofs need the claims.
must only panic explicitly

import ./index/entries { Entries }
import ./index/keys { Keys }
import ./index/segment { Segment }
import ./predictmap { PredictMap }

// A whole scan gives just the entries that `get` finds in its range, each once and in order.
pub fn scan_all(map: PredictMap<Int>, low: Int, high: Int) -> List<(Int, Int)> {
  claim every j in 0..result.size {
    every i in 0..j { result[i].0 < result[j].0 }
  }

  claim every pair in result { low <= pair.0 <= high and map.get(pair.0) == pair.1 }
  claim every key in low..=high {
    if map.has(key) {
      any pair in result { pair.0 == key }
    }
  }

  prove every key: Int { identical(map.get(key), map.value_of(key)) }
  var scan = map.between(low, high), pairs = List<(Int, Int)>()
  loop {
    invariant every key: Int {
      if pairs.size > 0 and key <= pairs[pairs.size - 1].0 {
        scan.value_ahead(key) is none
          and (key < low or map.value_of(key) is none or any pair in pairs { pair.0 == key })
      } else {
        scan.value_ahead(key) == if low <= key <= high { map.value_of(key) } else { none }
      }
    }

    entry = scan.next() else return pairs
    pairs.push((entry.key, entry.value))
  }
}

// A backward scan gives those same entries, from the greatest to the least.
pub fn scan_all_backward(map: PredictMap<Int>, low: Int, high: Int) -> List<(Int, Int)> {
  claim every j in 0..result.size {
    every i in 0..j { result[i].0 > result[j].0 }
  }

  claim every pair in result { low <= pair.0 <= high and map.get(pair.0) == pair.1 }
  claim every key in low..=high {
    if map.has(key) {
      any pair in result { pair.0 == key }
    }
  }

  prove every key: Int { identical(map.get(key), map.value_of(key)) }
  var scan = map.backward_between(low, high), pairs = List<(Int, Int)>()
  loop {
    invariant every key: Int {
      if pairs.size > 0 and key >= pairs[pairs.size - 1].0 {
        scan.value_ahead(key) is none
          and (key > high or map.value_of(key) is none or any pair in pairs { pair.0 == key })
      } else {
        scan.value_ahead(key) == if low <= key <= high { map.value_of(key) } else { none }
      }
    }

    entry = scan.next() else return pairs
    pairs.push((entry.key, entry.value))
  }
}

// The entry at a rank is the one that a scan of everything gives after that many others, and its
// key has that rank.
pub fn scan_to_rank(map: PredictMap<Int>, rank: Size) -> (Int, Int)? {
  claim if result is some((key, value)) {
    map.at_rank(rank) is some(found)
      and found.key == key
      and found.value == value
      and map.rank(key) == rank
  } else {
    map.at_rank(rank) is none
  }

  proof map.ranks_rise()
  var scan = map.iter(), passed: Size = 0
  spec var low = Int.min_value()
  loop {
    invariant Int.min_value() <= low <= Int.max_value() + 1 and passed == map.rank_of(low) <= rank
    invariant every key: Int {
      scan.value_ahead(key) == if key >= low { map.value_of(key) } else { none }
    }

    entry = scan.next() else return none

    proof map.rank_stays(low, entry.key)
    if passed == rank { return (entry.key, entry.value) }
    passed += 1
    spec low = entry.key + 1
  }
}

pub type Change = put(Int, Text) | remove(Int) | refit | rebuild | set_error(Size)

// A stored value is still found after any edits to other keys, refits and changes of error.
pub fn put_then_change(edit map: PredictMap<Text>, key: Int, value: Text, changes: [Change]) {
  claim map.get(key) == value

  map.put(key, value)
  for change in changes {
    invariant map.value_of(key) == value

    match change {
      :put(other, text) => if other != key { map.put(other, text) }
      :remove(other) => if other != key { map.remove(other) }
      :refit => map.refit()
      :rebuild => map.rebuild()
      :set_error(error) => map.set_error(error)
    }
  }

  proof map.get_is_right(key)
}

// A change that's made through `get` reaches that key's value, and no other.
pub fn change_in_place(edit map: PredictMap<Text>, key: Int, value: Text) {
  claim map.differs_only_at(old map, key, if (old map).has(key) { some(value) } else { none })
  claim map.size == old map.size

  if edit map.get(key) is some(place) {
    place = value
    prove (old map).value_of(key) is not none by { (old map).get_is_right(key) }
    prove map.value_of(key) == value
    prove every other: Int {
      other == key or identical(map.value_of(other), (old map).value_of(other))
    }
  } else {
    proof map.get_is_right(key)
  }
}

// Whatever the call, a search for a key starts at its segment's guess for that key.
pub fn search_every_way(edit map: PredictMap<Int>, key: Int) {
  claim before Keys.rank_from(_, sought, guess) {
    last Segment<Int>.guess(_, sought) returned start and start == guess
  }

  // Only a refit searches all of a segment's keys.
  claim never uses Keys.rank except [Keys.merge, Entries.remove_between]

  _ = map.has(key)
  var scan = map.between(key, Int.max_value())
  _ = scan.next()
  var backward = map.backward_between(Int.min_value(), key)
  _ = backward.next()
  _ = (map.at_or_before(key), map.at_or_after(key), map.count_between(0, key))
  map.put(key, 0)
  map.remove(key)
  map.remove_between(0, key)
}
