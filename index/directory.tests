import random

test "every key has the right owner after any replacements" (seed: u32) {
  var rng = random.new(seed)
  width = 1 << rng.below(56)
  ends: List<Int> = if rng.below(2) == 0 { [] } else { [Int.min_value(), Int.max_value()] }
  keys = Set.of(List.filled_by(100, _ => rng.between(-60, 60) * width) + ends).keys().sorted()

  var model = keys.filter(_ => rng.below(4) == 0), directory = Directory.of(model)
  for _ in 0..20 {
    low = rng.below(keys.size)
    stretch = keys[low..].first_items(1 + rng.below(20))
    start = model.count(key => key < stretch[0])
    end = start + stretch.count(key => model.has(key))
    fresh = stretch.filter(_ => rng.below(2) == 0)
    directory.replace(start, end, fresh)
    model.replace_range(start, end, fresh)

    expect directory.boundaries == model
    for key in keys + [Int.min_value(), -1, 1, Int.max_value()] {
      expect directory.owner_of(key) == model.partition_point(boundary => boundary <= key)
    }
  }
}
