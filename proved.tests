// These run the functions beside them on maps that have entries, since a claim says nothing of a
// call that panics.

type Near = Int where 0 <= it < 30

test "a scan of an edited map" (
  keys: List<Near>,
  edits: List<(Near, Bool)>,
  low: Near,
  high: Near,
) {
  var map = PredictMap.of_pairs(keys.map(key => (Int(key), key + 100)), 0)
  for (key, is_put) in edits {
    if is_put { map.put(key, -key) } else { map.remove(key) }
  }

  in_range = List.filled_by(30, key => key).filter(key => low <= key <= high)
  expect scan_all(map, low, high) == in_range.filter_map(key => some((key, Int(try map.get(key)))))
  expect scan_all_backward(map, low, high) == scan_all(map, low, high).reversed()
  expect scan_to_rank(map, low) == scan_all(map, 0, 29).get(low)
}

test "a value among others" (keys: List<Near>, key: Near, changes: List<Change>) {
  var map = PredictMap<Text>.of_pairs(keys.map(other => (Int(other), "{other}")), 0)
  put_then_change(edit map, key, "kept", changes + keys.map(other => Change.remove(other)))
  expect map.get(key) == "kept"
}
