// This file is only here for its claims. It restates the main rules through the calls that a user
// makes, and has no "pub module" line, so users can't import it.
import ./predictmap { PredictMap }

// A whole scan gives just the entries that `get` finds in its range, each once and in order.
pub fn scan_all(map: PredictMap<Int>, low: Int, high: Int) -> List<(Int, Int)> {
  tested claim every j in 0..result.size {
    every i in 0..j { result[i].0 < result[j].0 }
  }

  tested claim every pair in result { low <= pair.0 <= high and map.get(pair.0) == pair.1 }
  tested claim every key in low..=high {
    if map.has(key) {
      any pair in result { pair.0 == key }
    }
  }

  var scan = map.between(low, high), pairs = List<(Int, Int)>()
  loop {
    entry = scan.next() else return pairs
    pairs.push((entry.key, entry.value))
  }
}

pub type Change = put(Int, Text) | remove(Int) | refit | rebuild

// A stored value is still found after any edits to other keys, and any refits.
pub fn put_then_change(edit map: PredictMap<Text>, key: Int, value: Text, changes: [Change]) {
  tested claim map.get(key) == value

  map.put(key, value)
  for change in changes {
    match change {
      :put(other, text) => if other != key { map.put(other, text) }
      :remove(other) => if other != key { map.remove(other) }
      :refit => map.refit()
      :rebuild => map.rebuild()
    }
  }
}
