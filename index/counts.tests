import random

// The longest of these have several sums at the top.
test "any changes act as they would on a list" (seed: u32) {
  var rng = random.new(seed), counts = Counts.of([]), model = List<Int>()
  for _ in 0..8 {
    start = rng.below(model.size + 1)
    end = min(start + rng.below(try rng.choice([2, 1500])), model.size)
    fresh = List.filled_by(rng.below(try rng.choice([3, 70, 1500])), _ => rng.below(3))
    counts.replace(start, end, fresh)
    model.replace_range(start, end, fresh)

    for _ in 0..min(model.size, 20) {
      (changed, at) = (rng.below(model.size), rng.below(model.size))
      change = rng.between(-model[changed], 2)
      counts.add(changed, change)
      model[changed] += change

      before = model[..at].sum()
      expect counts.total_before(at) == before
      for left in 0..model[at] {
        expect counts.find(before + left, (sum, _, _) => sum) == (at, left)
      }

      expect counts.find(before + at, (sum, _, width) => sum + width) == (at, 0)
    }
  }
}
